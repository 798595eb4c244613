// Who may look inside a stored workflow. main.stet claims that there's no other way.
import error
import server/http { SignedIn, Staff }
import server/private_rows { Private }
import server/saved_state { Operator, Tx }
import ./state { State }
import ./workflow { Workflow }

pub fn own_workflow(state: State, caller: SignedIn<Text>) -> Workflow {
  claim if succeeds { state.workflows.row(caller.id)?.owner == caller.id }

  stored = error.found(state.workflows.get(caller.id))
  stored.read(private_rows.read_as(caller.id)) else panic("a workflow is stored under its owner")
}

// The workflow of the client whom a change is for, which a handler can't choose.
pub fn workflow_to_change(state: State, tx: Tx) -> Workflow {
  claim if succeeds { state.workflows.row(tx.user_id)?.owner == tx.user_id }

  stored = error.found(state.workflows.get(tx.user_id))
  stored.read(private_rows.read_as(tx.user_id)) else panic("a workflow is stored under its owner")
}

// Only background work has an Operator.
pub fn workflow_for_rollout(state: State, _: Operator, client: Str) -> Workflow? {
  (try state.workflows.get(client)).read(private_rows.read_as(client))
}

// All that the vendor may know of a client's workflow.
pub data Progress { revision: Int, version: Int }

pub fn progress(_: Staff<Text>, stored: Private<Workflow>) -> Progress {
  workflow = stored.read(private_rows.read_as(stored.owner)) else panic("its owner can read it")
  Progress { revision: workflow.revision, version: workflow.version }
}
