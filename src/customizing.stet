// The routes by which a client starts, reads and edits their own workflow.
import error
import json { Json }
import server/http { Created, Request, Response, SignedIn }
import server/verbs { Verbs }
import ./access
import ./changes { Change }
import ./diagram { Diagram, StepId }
import ./replies
import ./rollout
import ./soundness
import ./state { database, without_key }
import ./workflow { Workflow }

pub fn add_routes(edit router: http.Router<Text>) {
  router.write("POST /workflow", start)
  router.read("GET /workflow", show)
  router.write("PUT /workflow", replace_workflow)
  router.read("GET /workflow/customizations", list_customizations)
}

fn start(caller: SignedIn<Text>, request: Request) -> Response {
  database.write(request, caller, (state, tx) => {
    if state.workflows.has(tx.user_id) {
      fail error.conflict("you already have a workflow", code: "already_started")
    }

    revision = state.latest_revision()
    if revision == 0 {
      fail error.conflict("no standard has been published", code: "no_standard")
    }

    workflow = Workflow.new(revision, state.standard(revision))
    state.save_workflow(tx, workflow, :started)
    Created(replies.workflow(workflow, state.upgrade_mode(tx.user_id))).respond()
  })
}

fn show(caller: SignedIn<Text>, request: Request) -> replies.WorkflowReply {
  database.read(request, state => {
    replies.workflow(access.own_workflow(state, caller), state.upgrade_mode(caller.id))
  })
}

// `mandatory` has no default, so that forgetting it can't clear the marks.
data Edit is Json { version: Int, diagram: Diagram, mandatory: List<StepId> }

fn replace_workflow(caller: SignedIn<Text>, request: Request, wanted: Edit) -> Response {
  accepted = soundness.accept(wanted.diagram) catch e { return replies.unsound(e) }
  database.write(request, without_key(caller), (state, tx) => {
    current = access.workflow_to_change(state, tx)
    current.check_version(wanted.version)
    workflow = current.edited(accepted, Set.of(wanted.mandatory))
    state.save_workflow(tx, workflow, :edited)
    rollout.retry_if_behind(state, edit tx, workflow.revision)
    http.json_of(200, replies.workflow(workflow, state.upgrade_mode(tx.user_id)))
  })
}

data Customizations is Json { revision: Int, changes: List<Change> }

fn list_customizations(caller: SignedIn<Text>, request: Request) -> Customizations {
  database.read(request, state => {
    workflow = access.own_workflow(state, caller)
    base = state.standard(workflow.revision)
    Customizations {
      revision: workflow.revision,
      changes: changes.between(base.diagram, workflow.accepted.diagram),
    }
  })
}
