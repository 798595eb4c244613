// The routes for the vendor's standard workflow.
import error
import json { Json }
import server/http { Created, Request, Response, SignedIn, Staff }
import server/verbs { Verbs }
import ./changes { Change }
import ./diagram { Diagram }
import ./replies
import ./rollout
import ./soundness
import ./state { Revision, State, database }

pub fn add_routes(edit router: http.Router<Text>) {
  router.write("POST /revisions", publish)
  router.read("GET /revisions/latest", show_latest)
  router.read("GET /revisions/:number", show)
}

data NewRevision is Json { diagram: Diagram }
data Published is Json { revision: Int }

// Publishing the latest diagram again adds no revision.
fn publish(caller: Staff<Text>, request: Request, new: NewRevision) -> Response {
  standard = soundness.accept(new.diagram) catch e { return replies.unsound(e) }
  database.write(request, caller, (state, tx) => {
    latest = state.latest_revision()
    if state.revisions.get(latest) is some(current)
        and current.standard.diagram == standard.diagram {
      return http.json_of(200, Published { revision: latest })
    }

    state.revisions.insert(latest + 1, Revision { standard, published_at: tx.now })
    rollout.announce(edit tx)
    Created(Published { revision: latest + 1 }).respond()
  })
}

// `changes` is what the vendor did to the revision before this one.
data RevisionReply is Json {
  revision: Int,
  published_at: Moment,
  diagram: Diagram,
  changes: List<Change>,
}

fn show_latest(_: SignedIn<Text>, request: Request) -> RevisionReply {
  database.read(request, state => describe(state, state.latest_revision()))
}

fn show(_: SignedIn<Text>, request: Request, number: Int) -> RevisionReply {
  database.read(request, state => describe(state, number))
}

fn describe(state: State, number: Int) -> RevisionReply {
  Revision { standard, published_at } = error.found(state.revisions.get(number))
  previous = state.revisions.get(number - 1)?.standard else standard
  RevisionReply {
    revision: number,
    published_at,
    diagram: standard.diagram,
    changes: changes.between(previous.diagram, standard.diagram),
  }
}
