// These tests break each rule in `State.rules` on purpose. The routes never do, so nothing else
// would notice if a rule were weakened or removed.
import ./sketches { sketch, standard }
import ./soundness

fn revision(diagram: Str) -> Revision {
  Revision { standard: soundness.accept(sketch(diagram)), published_at: Moment.epoch() }
}

fn row_of(owner: Str) -> Private<Workflow> {
  Private(owner, Workflow.new(1, revision(standard).standard))
}

// Revision 1 is published, and Ann has a workflow.
fn started(mode: UpgradeMode = :automatic) -> State {
  var state = State {}
  state.revisions.put(1, revision(standard))
  state.workflows.put("ann", row_of("ann"))
  state.upgrade_modes.put("ann", mode)
  state
}

fn request_by(user_id: Str) -> Tx {
  role = if user_id == "vendor" { vendor_role } else { 0 }
  saved_state.fake_tx(user_id, Moment.epoch(), role: role)
}

fn job_for(user_id: Str) -> Tx {
  var tx = request_by("")
  saved_state.act_as(edit tx, user_id)
  tx
}

fn keeps_rules(before: State, take tx: Tx, make_edit: fn(edit State)) -> Bool {
  var after = copy before
  make_edit(edit after)
  saved_state.run_rules(before, after, edit tx)
  tx.broken_rule is none
}

fn is_allowed(user_id: Str, make_edit: fn(edit State)) -> Bool {
  keeps_rules(started(), request_by(user_id), make_edit)
}

test "only the vendor publishes" {
  expect is_allowed("vendor", state => state.revisions.put(2, revision("done.")))
  expect not is_allowed("ann", state => state.revisions.put(2, revision("done.")))
}

test "a published revision never changes" {
  expect not is_allowed("vendor", state => state.revisions.put(1, revision("done.")))
  expect not is_allowed("vendor", state => state.revisions.remove(1))
}

test "a client changes only their own workflow" {
  expect is_allowed("ann", state => state.workflows.remove("ann"))
  expect is_allowed("bo", state => state.workflows.put("bo", row_of("bo")))
  expect not is_allowed(each("bo", "vendor"), state => state.workflows.remove("ann"))
  expect not is_allowed("bo", state => state.workflows.put("bo", row_of("ann")))
}

test "a client who leaves takes their workflow, and nobody else's" {
  var state = State {}, tx = saved_state.fake_tx("ann", Moment.epoch())
  for owner in ["ann", "bo"] {
    state.workflows.put(owner, row_of(owner))
    state.upgrade_modes.put(owner, :manual)
    for version in 1..=2 { state.earlier_versions.put((owner, version), row_of(owner)) }
    state.pins.put((owner, 1), ())
  }

  state.remove_member(edit tx, "ann")
  expect state.workflows.all().keys() == ["bo"] and state.upgrade_modes.all().keys() == ["bo"]
  expect state.earlier_versions.all().keys() == [("bo", 1), ("bo", 2)]
  expect state.pins.all().keys() == [("bo", 1)]
}

// Ann's workflow after some edits, which begins at version 1.
fn anns(revision_number: Int, edit_count: Int) -> Private<Workflow> {
  var workflow = Workflow.new(revision_number, revision(standard).standard)
  for _ in 0..edit_count {
    workflow = workflow.edited(revision("done.").standard, Set())
  }

  Private("ann", workflow)
}

test "a workflow moves on a version at a time, and only a restore goes back" {
  (next, skipping, older, unversioned) = (anns(1, 1), anns(1, 2), anns(0, 1), anns(2, 0))
  expect is_allowed("ann", state => state.workflows.put("ann", next))
  expect not is_allowed(
    "ann",
    state => state.workflows.put("ann", each(skipping, older, unversioned)),
  )

  first = Workflow.new(1, revision(standard).standard)
  restored = first.restored(Workflow.new(0, revision("done.").standard))
  (cause, mode) = (each(Cause.all), each(UpgradeMode.all))
  row = Private("ann", restored.stamped(cause, Moment.epoch()))
  expect keeps_rules(started(mode), request_by("ann"), state => state.workflows.put("ann", row))
    == (cause is :restored and mode is :manual)
}

test "only a manual client's own request changes their workflow" {
  (next, mode) = (anns(1, 1), each(UpgradeMode.all))
  expect keeps_rules(started(mode), request_by("ann"), state => state.workflows.put("ann", next))
  expect keeps_rules(started(mode), job_for("ann"), state => state.workflows.put("ann", next))
    == (mode is :automatic)
}

test "only a client's own request changes their setting" {
  before = started(:manual)
  expect keeps_rules(before, request_by("ann"), state => state.upgrade_modes.put("ann", :automatic))
  tx = each(job_for("ann"), request_by("bo"), request_by("vendor"))
  expect not keeps_rules(before, tx, state => state.upgrade_modes.remove("ann"))
}

test "a history only gains its client's own version, as it was saved" {
  (first, other) = (row_of("ann"), anns(1, 1))
  expect is_allowed("ann", state => state.earlier_versions.put(("ann", 1), first))
  expect not is_allowed("ann", state => state.earlier_versions.put(("ann", 1), other))
  expect not is_allowed("bo", state => state.earlier_versions.put(("ann", 1), first))

  var before = started()
  before.earlier_versions.put(("ann", 0), other)
  expect not keeps_rules(before, request_by("ann"), state => {
    state.earlier_versions.put(("ann", 0), first)
  })

  expect not keeps_rules(
    before,
    request_by("bo"),
    state => state.earlier_versions.remove(("ann", 0)),
  )
}

fn with_pin() -> State {
  var state = started()
  state.pins.put(("ann", 1), ())
  state
}

test "only a client's own request changes their pins" {
  expect is_allowed("ann", state => state.pins.put(("ann", 1), ()))
  expect keeps_rules(with_pin(), request_by("ann"), state => state.pins.remove(("ann", 1)))
  tx = each(job_for("ann"), request_by("bo"), request_by("vendor"))
  expect not keeps_rules(with_pin(), tx, state => {
    if each(true, false) { state.pins.put(("ann", 2), ()) } else { state.pins.remove(("ann", 1)) }
  })
}

type Number = Int where 0 <= it <= 12
type HistoryStep = pin(Number) | unpin(Number) | save(count: Number)

// The numbers are low, so that pins are often neighbors, and soon old.
test "just the kept versions are read, and only they and the one before each are stored" (
  steps: List<HistoryStep>,
) {
  var state = started(), pinned = Set<Int>(), current = Workflow.new(1, revision(standard).standard)
  tx = request_by("ann")
  for step in [HistoryStep.save(9)] + steps {
    was_kept = Set.of(kept_numbers(current.version, pinned))
    match step {
      :pin(number) => if not was_kept.has(number) {
        expect state.pin(tx, number) fails error.Error { status: 404, .. }
      } else if pinned.size == 5 and not pinned.has(number) {
        expect state.pin(tx, number) fails error.Error { status: 422, .. }
      } else {
        state.pin(tx, number)
        pinned.add(number)
      }
      :unpin(number) => if was_kept.has(number) {
        state.unpin(tx, number)
        pinned.retain(other => other != number)
      } else {
        expect state.unpin(tx, number) fails error.Error { status: 404, .. }
      }
      :save(count) => for _ in 0..count {
        current = current.edited(current.accepted, Set())
        state.save_workflow(tx, current, :edited)
      }
    }

    (all, kept) = (numbers_through(current.version), kept_numbers(current.version, pinned))
    expect all.filter_map(number => access.version_for_change(state, tx, number)?.version) == kept
    expect state.earlier_versions.all().keys().map(key => key.1) + [current.version]
      == all.filter(number => kept.has(number) or kept.has(number + 1))
  }
}

fn numbers_through(last: Int) -> List<Int> { List.filled_by(last, i => i + 1) }

fn kept_numbers(current: Int, pinned: Set<Int>) -> List<Int> {
  numbers_through(current).filter(number => current - number < 20 or pinned.has(number))
}
