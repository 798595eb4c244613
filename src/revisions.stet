// The routes for the vendor's standard workflow.
import json { Json }
import server/http { Created, Request, Response, Staff }
import server/verbs { Verbs }
import ./diagram { Diagram }
import ./replies
import ./soundness
import ./state { Revision, database }

pub fn add_routes(edit router: http.Router<Text>) { router.write("POST /revisions", publish) }

data NewRevision is Json { diagram: Diagram }
data Published is Json { revision: Int }

// Publishing the latest diagram again adds no revision.
fn publish(caller: Staff<Text>, request: Request, new: NewRevision) -> Response {
  standard = soundness.accept(new.diagram) catch e { return replies.unsound(e) }
  database.write(request, caller, (state, tx) => {
    latest = state.latest_revision()
    if state.revisions.get(latest) is some(current)
        and current.standard.diagram == standard.diagram {
      return http.json_of(200, Published { revision: latest })
    }

    state.revisions.insert(latest + 1, Revision { standard, published_at: tx.now })
    Created(Published { revision: latest + 1 }).respond()
  })
}
