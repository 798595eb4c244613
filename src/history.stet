// The routes by which a client reads their workflow's versions, pins them, and goes back to one.
import error
import json { Json }
import server/http { Request, Response, SignedIn }
import server/verbs { Verbs }
import ./access
import ./changes { Change }
import ./diagram { Diagram, StepId }
import ./replies
import ./rollout
import ./state { State, database, without_key }
import ./workflow { Cause, Workflow }

pub fn add_routes(edit router: http.Router<Text>) {
  router.read("GET /workflow/versions", list)
  router.read("GET /workflow/versions/:number", show)
  router.write("PUT /workflow/versions/:number/pin", pin)
  router.write("DELETE /workflow/versions/:number/pin", unpin)
  router.write("POST /workflow/restore", restore)
}

data Entry { version: Int, revision: Int, saved_at: Moment?, cause: Cause }
Entry is Json { writes_null = true }

data Versions is Json { versions: List<Entry>, pinned: List<Int> }

fn list(caller: SignedIn<Text>, request: Request) -> Versions {
  database.read(request, state => own_versions(state, caller))
}

fn own_versions(state: State, caller: SignedIn<Text>) -> Versions {
  var versions = List<Entry>(), number = access.own_workflow(state, caller).version
  while access.own_version(state, caller, number) is some(kept) {
    versions.push(entry_for(kept))
    number -= 1
  }

  // The list has a gap at `number`, and only pinned versions are older than that.
  pinned = state.pinned(caller.id)
  for older in pinned.filter(it => it < number) {
    kept = access.own_version(state, caller, older) else panic("a pinned version is kept")
    versions.push(entry_for(kept))
  }

  Versions { versions, pinned }
}

fn entry_for(kept: Workflow) -> Entry {
  Entry {
    version: kept.version,
    revision: kept.revision,
    saved_at: kept.saved_at,
    cause: kept.cause,
  }
}

fn pin(caller: SignedIn<Text>, request: Request, number: Int) -> Response {
  database.write(request, without_key(caller), (state, tx) => {
    state.pin(tx, number)
    http.json_of(200, own_versions(state, caller))
  })
}

fn unpin(caller: SignedIn<Text>, request: Request, number: Int) -> Response {
  database.write(request, without_key(caller), (state, tx) => {
    state.unpin(tx, number)
    http.json_of(200, own_versions(state, caller))
  })
}

data VersionReply {
  version: Int,
  revision: Int,
  saved_at: Moment?,
  cause: Cause,
  diagram: Diagram,
  mandatory: List<StepId>,
  changes: List<Change>,  // from the version before it
}

VersionReply is Json { writes_null = true }

fn show(caller: SignedIn<Text>, request: Request, number: Int) -> VersionReply {
  database.read(request, state => {
    kept = error.found(access.own_version(state, caller, number))
    diagram = kept.accepted.diagram
    previous = access.own_diagram_before(state, caller, kept) else diagram
    VersionReply {
      version: kept.version,
      revision: kept.revision,
      saved_at: kept.saved_at,
      cause: kept.cause,
      diagram,
      mandatory: kept.mandatory.keys(),
      changes: changes.between(previous, diagram),
    }
  })
}

data Restore is Json { to: Int, version: Int }

fn restore(caller: SignedIn<Text>, request: Request, wanted: Restore) -> Response {
  database.write(request, without_key(caller), (state, tx) => {
    workflow = state.save_restore(tx, wanted.to, wanted.version)
    rollout.retry_if_behind(state, edit tx, workflow.revision)
    http.json_of(200, replies.workflow(workflow, state.upgrade_mode(tx.user_id)))
  })
}
