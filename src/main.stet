// A service that merges a vendor's revisions of a standard workflow into each client's customized
// version. NOTES.md lists the rules that must always hold, and README.md says what checks each.

import cores
import settings
import system
import server/auth
import server/config
import server/http
import server/members
import server/private_rows
import server/saved_state
import ./access
import ./accounts
import ./clients
import ./customizing
import ./history
import ./revisions
import ./rollout
import ./state { database, vendor_role }
import ./upgrading
import ./workflow

claim never uses private_rows.read_as except [
  access.own_workflow,
  access.own_version,
  access.own_diagram_before,
  access.workflow_to_change,
  access.version_for_change,
  access.workflow_for_rollout,
  access.progress,
  state.State.rules,
]

// The store's rules cover a change of revision. Nothing but the client's own request changes their
// diagram in any other way, so one who has conflicts keeps it.
claim never uses workflow.Workflow.edited except [customizing.replace_workflow]
claim never uses workflow.Workflow.restored except [history.restore]
claim never uses workflow.Workflow.new except [customizing.start]

// Apart from deleting the account, this is the only way to lose a pin.
claim never uses state.State.unpin except [history.unpin]

fn add_routes(edit router: http.Router<Text>) {
  accounts.add_routes(edit router)
  clients.add_routes(edit router)
  history.add_routes(edit router)
  router.with(http.Options { max_body: 1 << 20 }, group => {
    revisions.add_routes(edit group)
    customizing.add_routes(edit group)
    upgrading.add_routes(edit group)
  })

  rollout.add_workers(edit router)
  router.health("/healthz", () => true)
}

fn sign_in(request: http.SignInRequest) -> auth.SignIn<Text> {
  members.identify_caller(request, database.members())
}

fn main() {
  system.private_file_modes()  // so that this machine's other users can't read what it saves
  host = settings.host("HOST") else "127.0.0.1"
  port = settings.port("PORT") else 8080
  http_config = http.Config { max_body: 65_536, staff_role: vendor_role }

  // Check the settings first, since opening the data may upgrade it, and that can't be undone.
  http_config.validate(host)
  with saved_state.Store = database.open() {
    members.add_admin_from_env("VENDOR_NAME", "VENDOR_PASSWORD", database, role: vendor_role)
    cores.each(config.core_count(port), _ => {
      http.serve(
        host,
        port,
        http_config,
        sign_in,
        http.coded_errors,
        add_routes,
        store: database.upkeep(),
      )
    })
  }
}
