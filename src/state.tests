// These tests break each rule in `State.rules` on purpose. The routes never do, so nothing else
// would notice if a rule were weakened or removed.
import ./sketches { sketch, standard }
import ./soundness

fn revision(diagram: Str) -> Revision {
  Revision { standard: soundness.accept(sketch(diagram)), published_at: Moment.epoch() }
}

fn row_of(owner: Str) -> Private<Workflow> {
  Private(owner, Workflow.new(1, revision(standard).standard))
}

// Whether the rules let this user make this edit, once revision 1 is published and Ann has a
// workflow.
fn is_allowed(user_id: Str, make_edit: fn(edit State)) -> Bool {
  var before = State {}
  before.revisions.put(1, revision(standard))
  before.workflows.put("ann", row_of("ann"))
  role = if user_id == "vendor" { vendor_role } else { 0 }
  var after = copy before, tx = saved_state.fake_tx(user_id, Moment.epoch(), role: role)
  make_edit(edit after)
  saved_state.run_rules(before, after, edit tx)
  tx.broken_rule is none
}

test "only the vendor publishes" {
  expect is_allowed("vendor", state => state.revisions.put(2, revision("done.")))
  expect not is_allowed("ann", state => state.revisions.put(2, revision("done.")))
}

test "a published revision never changes" {
  expect not is_allowed("vendor", state => state.revisions.put(1, revision("done.")))
  expect not is_allowed("vendor", state => state.revisions.remove(1))
}

test "a client changes only their own workflow" {
  expect is_allowed("ann", state => state.workflows.remove("ann"))
  expect is_allowed("bo", state => state.workflows.put("bo", row_of("bo")))
  expect not is_allowed(each("bo", "vendor"), state => state.workflows.remove("ann"))
  expect not is_allowed("bo", state => state.workflows.put("bo", row_of("ann")))
}

test "a client who leaves takes their workflow, and nobody else's" {
  var state = State {}, tx = saved_state.fake_tx("ann", Moment.epoch())
  for owner in ["ann", "bo"] { state.workflows.put(owner, row_of(owner)) }
  state.remove_member(edit tx, "ann")
  expect state.workflows.all().keys() == ["bo"]
}

// Ann's workflow after some edits, which begins at version 1.
fn anns(revision_number: Int, edit_count: Int) -> Private<Workflow> {
  var workflow = Workflow.new(revision_number, revision(standard).standard)
  for _ in 0..edit_count {
    workflow = workflow.edited(revision("done.").standard, Set())
  }

  Private("ann", workflow)
}

test "a workflow moves on a version at a time, and never back" {
  (next, skipping, older, unversioned) = (anns(1, 1), anns(1, 2), anns(0, 1), anns(2, 0))
  expect is_allowed("ann", state => state.workflows.put("ann", next))
  expect not is_allowed(
    "ann",
    state => state.workflows.put("ann", each(skipping, older, unversioned)),
  )
}
