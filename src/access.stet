// Who may look inside a stored workflow. main.stet claims that there's no other way.
import error
import server/http { SignedIn, Staff }
import server/private_rows { Private }
import server/saved_state { Operator, Tx }
import ./diagram { Diagram }
import ./state { State }
import ./workflow { Workflow }

pub fn own_workflow(state: State, caller: SignedIn<Text>) -> Workflow {
  claim if succeeds { state.workflows.row(caller.id)?.owner == caller.id }

  stored = error.found(state.workflows.get(caller.id))
  stored.read(private_rows.read_as(caller.id)) else panic("a workflow is stored under its owner")
}

// The workflow of the client whom a change is for, which a handler can't choose.
pub fn workflow_to_change(state: State, tx: Tx) -> Workflow {
  claim if succeeds { state.workflows.row(tx.user_id)?.owner == tx.user_id }

  stored = error.found(state.workflows.get(tx.user_id))
  stored.read(private_rows.read_as(tx.user_id)) else panic("a workflow is stored under its owner")
}

// Returns none if the caller has no such version, or it's no longer kept.
pub fn own_version(state: State, caller: SignedIn<Text>, number: Int) -> Workflow? {
  spec is_owner = state.workflows.row(caller.id)?.owner == caller.id
  claim identical(result, if is_owner { state.kept_version(caller.id, number) } else { none })

  kept_version(state, caller.id, number)
}

// The same, for the client whom a change is for.
pub fn version_for_change(state: State, tx: Tx, number: Int) -> Workflow? {
  kept_version(state, tx.user_id, number)
}

// The diagram that a version replaced, even if that one is no longer kept. Returns none for the
// version that the history begins with.
pub fn own_diagram_before(state: State, caller: SignedIn<Text>, kept: Workflow) -> Diagram? {
  earlier_version(state, caller.id, kept.version - 1)?.accepted.diagram
}

fn kept_version(state: State, client: Str, number: Int) -> Workflow? {
  stored = try state.workflows.get(client)
  current = try stored.read(private_rows.read_as(client))
  if number == current.version { return current }
  if number > current.version or not state.keeps(client, current.version, number) { return none }
  earlier_version(state, client, number)
}

fn earlier_version(state: State, client: Str, number: Int) -> Workflow? {
  (try state.earlier_versions.get((client, number))).read(private_rows.read_as(client))
}

// Only background work has an Operator.
pub fn workflow_for_rollout(state: State, _: Operator, client: Str) -> Workflow? {
  (try state.workflows.get(client)).read(private_rows.read_as(client))
}

// All that the vendor may know of a client's workflow.
pub data Progress { revision: Int, version: Int }

pub fn progress(_: Staff<Text>, stored: Private<Workflow>) -> Progress {
  workflow = stored.read(private_rows.read_as(stored.owner)) else panic("its owner can read it")
  Progress { revision: workflow.revision, version: workflow.version }
}
