// The routes by which a client looks at an upgrade, settles its conflicts, and chooses whether
// upgrades wait for them.
import error
import json { Json }
import server/http { Request, Response, SignedIn }
import server/verbs { Verbs }
import ./access
import ./changes { Change }
import ./diagram { Diagram }
import ./disputes { Choices, Dispute }
import ./problems { Problem }
import ./replies { WorkflowReply }
import ./rollout
import ./state { UpgradeMode, database, without_key }
import ./workflow { Attempt, Conflicts, Settlement, Workflow }

pub fn add_routes(edit router: http.Router<Text>) {
  // The largest merge takes seconds. It's made in `database.read`, so other requests go on.
  router.with(http.Options { cpu: 30s }, group => {
    group.read("GET /workflow/upgrade", preview)
    group.write("POST /workflow/upgrade", apply)
  })

  router.write("PUT /workflow/settings", change_settings)
}

type Readiness = up_to_date | ready | conflicts

// `revision` and `version` are what a request to apply this upgrade has to send.
data Preview is Json {
  status: Readiness,
  revision: Int,
  version: Int,
  vendor_changes: List<Change>,
  changes: List<Change>,  // from the client's own diagram to the draft
  disputes: List<Dispute>,
  problems: List<Problem>,
  draft: Diagram,
}

fn preview(caller: SignedIn<Text>, request: Request) -> Preview {
  database.read(request, state => {
    workflow = access.own_workflow(state, caller)
    upgrade = state.upgrade_for(workflow, state.latest_revision())
    (status, found) = match workflow.upgraded(upgrade, :choices(Map())) {
      :already_applied => (Readiness.up_to_date, Conflicts { draft: workflow.accepted.diagram })
      :upgraded(next) => (Readiness.ready, Conflicts { draft: next.accepted.diagram })
      :blocked(conflicts) => (Readiness.conflicts, conflicts)
    }

    Preview {
      status,
      revision: upgrade.revision,
      version: workflow.version,
      vendor_changes: changes.between(upgrade.base, upgrade.standard),
      changes: changes.between(workflow.accepted.diagram, found.draft),
      disputes: found.disputes,
      problems: found.problems,
      draft: found.draft,
    }
  })
}

data Wanted is Json { revision: Int, version: Int, choices: Choices = Map(), diagram: Diagram? }

fn Wanted.settlement(self) -> Settlement {
  diagram = @diagram else return :choices(@choices)
  if not @choices.is_empty() {
    fail error.bad_request("send choices or a diagram, but not both")
  }

  :corrected(diagram)
}

type Effect = upgraded | already_applied
data Applied is Json { status: Effect, workflow: WorkflowReply }

data Blocked is Json {
  error: Text,
  message: Text,
  disputes: List<Dispute>,
  problems: List<Problem>,
  draft: Diagram,
}

// Other writers wait for a change, so the merge is worked out before it. The version then shows
// that the workflow is still the one that was merged.
fn apply(caller: SignedIn<Text>, request: Request, wanted: Wanted) -> Response {
  settlement = wanted.settlement()
  attempt = database.read(request, state => {
    workflow = access.own_workflow(state, caller)
    upgrade = state.upgrade_for(workflow, wanted.revision)
    Attempt(workflow, upgrade, settlement)
  })

  database.write(request, without_key(caller), (state, tx) => {
    (current, mode) = (access.workflow_to_change(state, tx), state.upgrade_mode(tx.user_id))

    // This comes before the version, so that a repeated request gets no error. If a restore has
    // undone it since, the version stops it.
    if current.revision >= wanted.revision { return applied(:already_applied, current, mode) }
    current.check_version(wanted.version)
    current.check_version(attempt.workflow.version)
    match attempt.outcome {
      :upgraded(next) => {
        state.save_upgrade(tx, attempt)
        rollout.retry_if_behind(state, edit tx, next.revision)
        applied(:upgraded, next, mode)
      }
      :blocked(conflicts) => blocked(conflicts)
      :already_applied => panic("a version is at only one revision")
    }
  })
}

fn applied(status: Effect, workflow: Workflow, mode: UpgradeMode) -> Response {
  http.json_of(200, Applied { status, workflow: replies.workflow(workflow, mode) })
}

fn blocked(conflicts: Conflicts) -> Response {
  Conflicts { draft, disputes, problems } = conflicts
  message = "The workflow stays as it is until these are settled."
  http.json(409, json.encode(Blocked { error: "conflicts", message, disputes, problems, draft }))
}

data Settings is Json { upgrades: UpgradeMode }

fn change_settings(caller: SignedIn<Text>, request: Request, wanted: Settings) -> Response {
  database.write(request, without_key(caller), (state, tx) => {
    workflow = access.workflow_to_change(state, tx)
    state.upgrade_modes.put(tx.user_id, wanted.upgrades)
    if wanted.upgrades is :automatic { rollout.retry_if_behind(state, edit tx, workflow.revision) }
    http.json_of(200, replies.workflow(workflow, wanted.upgrades))
  })
}
