// The route by which the vendor follows a rollout. It shows nothing of any client's diagram.
import json { Json }
import server/http { Request, Staff }
import server/verbs { Verbs }
import ./access { Progress }
import ./state { Holdup, UpgradeMode, database }

pub fn add_routes(edit router: http.Router<Text>) { router.read("GET /clients", list) }

type PageSize = Int where 1 <= it <= 200
data Wanted is http.Query { from: Text = "", limit: PageSize = 50 }

type Status = up_to_date | merging | ready | conflicts

// `name` is none for a client who has just left.
data Client { id: Text, name: Text? = none, revision: Int, status: Status, conflict_count: Int = 0 }
data Clients is Json { latest_revision: Int, clients: List<Client>, next: Text? }

fn list(vendor: Staff<Text>, request: Request, wanted: Wanted) -> Clients {
  var found = database.read(request, state => {
    latest_revision = state.latest_revision()
    page = state.workflows.all().page(wanted.from, wanted.limit, (id, stored) => {
      progress = access.progress(vendor, stored)
      describe(id, progress, state.upgrade_mode(id), state.holdups.get(id), latest_revision)
    })

    Clients { latest_revision, clients: page.items, next: page.next }
  })

  accounts = database.members()
  for edit client in found.clients { client.name = accounts.get(client.id)?.name }
  found
}

fn describe(
  id: Str,
  progress: Progress,
  mode: UpgradeMode,
  holdup: Holdup?,
  latest_revision: Int,
) -> Client {
  Progress { revision, version } = progress
  if revision == latest_revision { return Client { id, revision, status: :up_to_date } }
  if holdup is some(found) and found.revision == latest_revision and found.version == version {
    if found.conflict_count > 0 {
      return Client { id, revision, status: :conflicts, conflict_count: found.conflict_count }
    }

    if mode is :manual { return Client { id, revision, status: :ready } }
  }

  Client { id, revision, status: :merging }
}
