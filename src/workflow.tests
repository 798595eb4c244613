import random
import ./diagram { Step, Transition }
import ./disputes { Side }
import ./paths { reached }
import ./problems { AtStep, AtTransition, WayAround }
import ./random_edits { Move, any_standard, edited, pick }
import ./sketches {
  approval, audit, express, orders, revising, sketch, small_revisions, standard, standard_with,
  with_edits, without_pack,
}

// The workflow of a client who has edited revision 1, `base`, into their `own` diagram.
pub fn workflow_of(base: Diagram, own: Diagram, mandatory: [StepId] = []) -> Workflow {
  Workflow.new(1, soundness.accept(base)).edited(soundness.accept(own), Set.of(mandatory))
}

// What comes of merging revision 2, `vendor`, into that workflow, with nothing chosen.
pub fn outcome_of(base: Diagram, own: Diagram, mandatory: [StepId], vendor: Diagram) -> Outcome {
  upgrade = Upgrade { revision: 2, base, standard: vendor }
  workflow_of(base, own, mandatory).upgraded(upgrade, :choices(Map()))
}

fn customized(edits: [Str], mandatory: [StepId] = []) -> Workflow {
  workflow_of(sketch(standard), sketch(standard_with(edits)), mandatory)
}

fn upgrade_by(edits: [Str]) -> Upgrade {
  Upgrade { revision: 2, base: sketch(standard), standard: sketch(standard_with(edits)) }
}

fn problems_with(
  workflow: Workflow,
  vendor: [Str],
  settlement: Settlement = :choices(Map()),
) -> List<Problem> {
  :blocked(conflicts) = workflow.upgraded(upgrade_by(vendor), settlement) else return []
  expect conflicts.disputes.is_empty()
  conflicts.problems
}

test "a clean merge moves the workflow on, and keeps its marks" {
  upgrade = upgrade_by(["paid>pack => paid>tax", "tax: ok>pack exempt>ship"])
  :upgraded(next) =
    customized(audit, ["audit"]).upgraded(upgrade, :choices(Map())) else panic("it's blocked")
  expect next.accepted.diagram
    == sketch(standard_with([audit[0], "audit: ok>tax", "tax: ok>pack exempt>ship"]))
  expect next.revision == 2 and next.version == 3 and next.mandatory.keys() == ["audit"]
}

test "a bypass is only a conflict if it goes around a mandatory step" {
  around: Problem = :mandatory_bypassed(WayAround { step: "audit", path: ["pay", "ship"] })
  expect problems_with(customized(audit), [express]).is_empty()
  expect problems_with(customized(audit, ["ship"]), [express]).is_empty()
  expect problems_with(customized(audit, ["audit"]), [express]) == [around]

  // A correction by hand is held to the marks too.
  corrected: Settlement = :corrected(sketch(standard_with(audit + [express])))
  expect problems_with(customized(audit, ["audit"]), [express], corrected) == [around]

  // The client may open that way themselves, and then the upgrade doesn't.
  expect problems_with(customized(audit + [express], ["audit"]), [express]).is_empty()
}

// The path around `approve` that holds up the vendor's edits, or "" if they go live. Revision 1 is
// `orders` with the edits in `first`, and the client has made `own` as well as `approval`.
fn way_past_approval(vendor: [Str], first: [Str] = [], own: [Str] = []) -> Text {
  way_past_approval_in(with_edits(orders, first), vendor, approval + own)
}

fn way_past_approval_in(base: Str, vendor: [Str], own: [Str]) -> Text {
  (client, revised) = (sketch(with_edits(base, own)), sketch(with_edits(base, vendor)))
  :blocked(conflicts) = outcome_of(sketch(base), client, ["approve"], revised) else return ""
  [:mandatory_bypassed(around)] = conflicts.problems else panic("it's another conflict")
  expect conflicts.disputes.is_empty() and around.step == "approve"
  around.path.join(" ")
}

const lost_parcels: [Str] = ["ship: => ship: lost>recv"]
const card_lane: [Str] = ["recv: => recv: card>capture", "capture: ok>pick"]

test "a client's exemption doesn't excuse the vendor's shortcut" {
  expect way_past_approval(["recv: => recv: prepaid>pick"]) == "recv pick"
  expect way_past_approval(["credit: => credit: override>pick"]) == "credit pick"
  expect way_past_approval(["ok>credit => ok>triage", "triage: new>credit known>pick"])
    == "recv triage pick"
}

test "a loop back to the start doesn't hide a shortcut" {
  expect way_past_approval(["recv: => recv: prepaid>ship"], lost_parcels) == "recv ship"
}

test "a new way into a lane that skips the step is a shortcut" {
  expect way_past_approval(["recv: => recv: wallet>capture"], card_lane) == "recv capture pick"
}

test "a new cancellation is a shortcut if the mandatory step can cancel too" {
  vendor = ["recv: => recv: duplicate>cancelled"]
  expect way_past_approval(vendor, own: ["approve: => approve: no>cancelled"]) == "recv cancelled"
  expect way_past_approval(vendor) == ""
}

test "a new transition that stays on one side of the step isn't a shortcut" {
  expect way_past_approval(["recv: => recv: phone>credit"]) == ""
  expect way_past_approval(["pick: => pick: partial>ship"]) == ""
  expect way_past_approval(lost_parcels) == ""
  expect way_past_approval(["ship: => ship: collected>done"], lost_parcels) == ""
}

test "a lane that already skips the step may be relabeled, lengthened or shortened" {
  expect way_past_approval(["card> => by_card>"], card_lane) == ""
  expect way_past_approval(["card>capture => card>verify", "verify: ok>capture"], card_lane) == ""
  expect way_past_approval(["card>capture => card>pick", "; capture: ok>pick => "], card_lane) == ""
}

const prepay: [Str] = ["fail>cancelled => fail>prepay", "prepay: paid>pick unpaid>cancelled"]
const notice: [Str] = ["fail>cancelled => fail>notify", "notify: sent>cancelled"]

test "a cancellation that's pointed past the step is a way around it" {
  expect way_past_approval(prepay) == "credit prepay pick"
  expect way_past_approval(prepay + ["fail> => declined>"]) == "credit prepay pick"
  expect way_past_approval(["fail>cancelled => fail>pick"]) == "credit pick"
  expect way_past_approval(["fail>cancelled => fail>capture"], card_lane) == "credit capture pick"
}

test "a lane that turned off may not rejoin past the step further along" {
  prepaid = "notify: => notify: prepaid>pick"
  expect way_past_approval([prepaid], notice) == "credit notify pick"
  expect way_past_approval([prepaid, "notify: => notify: retry>credit"], notice)
    == "credit notify pick"

  own = each("approve: => approve: redo>credit", "approve: => approve: no>notify")
  expect way_past_approval([prepaid], notice, [own]) == "credit notify pick"
}

test "an ending that now goes on past the step is a way around it" {
  refusal = ["fail>cancelled => fail>refused", "refused."]
  expect way_past_approval(["refused. => refused: prepaid>pick no>cancelled"], refusal)
    == "credit refused pick"
}

test "a lane that turned off may rejoin ahead of the step" {
  expect way_past_approval(prepay + ["paid>pick => paid>credit"]) == ""
  expect way_past_approval(["fail>cancelled => fail>recv"], lost_parcels) == ""
  expect way_past_approval(["notify: => notify: retry>credit"], notice) == ""
}

test "a lane that turned off may change within itself" {
  expect way_past_approval(["ship: => ship: damaged>pick"]) == ""
  expect way_past_approval(["sent>cancelled => sent>log", "log: ok>cancelled"], notice) == ""
  expect way_past_approval(
    ["; notify: sent>cancelled => ", "fail>notify => fail>cancelled"],
    notice,
  ) == ""
}

test "an exempt lane's new cancellation is a way around if the mandatory step can cancel too" {
  vendor = ["pick: => pick: out_of_stock>cancelled"]
  expect way_past_approval(vendor, own: ["approve: => approve: no>cancelled"])
    == "credit pick cancelled"
  expect way_past_approval(vendor) == ""
}

// This shows a limit that README.md gives.
test "a lane that could already get to a later step may get there in another way" {
  first = notice + ["notify: => notify: vip>pick"]
  expect way_past_approval(["sent>cancelled => sent>pick"], first) == ""
}

const prepaid_or_retry = "notify: => notify: prepaid>pick retry>credit"

test "a transition that's split in two doesn't hide a way around further along its lane" {
  split = "fail>notify => declined>notify expired>notify"
  around = each("notify: => notify: prepaid>pick", prepaid_or_retry)
  expect way_past_approval([split, around], notice) == "credit notify pick"
  expect way_past_approval([split, "notify: => notify: retry>credit"], notice) == ""
}

test "nor does moving the lane to another transition, or to the start" {
  moved = ["fail>notify => fail>cancelled", prepaid_or_retry]
  way_in = each("recv: => recv: risky>notify", "cancel>cancelled => cancel>notify")
  expect way_past_approval(moved[..] + [way_in], notice) == "recv notify pick"
  expect way_past_approval(moved[..] + ["recv: => vet: ok>recv risky>notify; recv:"], notice)
    == "vet notify pick"
}

test "a new way into a lane that skips the step isn't excused by a new way back" {
  vendor = ["recv: => recv: wallet>capture", "capture: => capture: failed>credit"]
  expect way_past_approval(vendor, card_lane) == "recv capture pick"
  expect way_past_approval(vendor[1..], card_lane) == ""
}

fn way_in_loop(vendor: [Str]) -> Text { way_past_approval_in(revising, vendor, [small_revisions]) }

test "a change in a loop, or after it, goes live if it keeps to one side of the step" {
  expect way_in_loop(["revise: => revise: escalate>approve"]) == ""
  expect way_in_loop(["revise: => revise: expired>cancelled"]) == ""
  expect way_in_loop(["again>approve => again>log", "log: ok>approve"]) == ""
  expect way_in_loop(["pick: => pick: partial>ship"]) == ""
  expect way_in_loop(["pick: => pick: no_stock>cancelled"]) == ""
}

// This shows a limit that README.md gives.
test "a new cancellation in a loop is a shortcut if the mandatory step can cancel too" {
  own = [small_revisions, "approve: => approve: void>cancelled"]
  expect way_past_approval_in(revising, ["revise: => revise: expired>cancelled"], own)
    == "revise cancelled"
}

test "the mandatory step's own transitions may be added or pointed elsewhere" {
  expect way_in_loop(["approve: => approve: urgent>ship"]) == ""
  expect way_in_loop(["no>revise => no>pick later>revise"]) == ""
  expect way_past_approval_in(
    revising.replace("no>revise", "no>cancelled later>revise"),
    ["no>cancelled => no>pick"],
    [small_revisions],
  ) == ""
}

// README.md gives the difference between this and the test above as a limit.
test "without an exemption, a refusal that led into a loop can't be pointed past the step" {
  expect way_past_approval_in(revising, ["no>revise => no>pick later>revise"], []) == "approve pick"
}

test "an exemption doesn't excuse a new step that forks off the way into a loop" {
  triage = "no>revise => no>triage"
  expect way_past_approval_in(revising, [triage, "triage: fix>revise rush>ship"], [])
    == "approve triage ship"
  expect way_in_loop([triage, "triage: fix>revise rush>ship"]) == "approve triage ship"
  expect way_in_loop([triage, "triage: fix>revise hopeless>cancelled"]) == ""
  expect way_in_loop(["yes>pick => yes>sort", "sort: goods>pick digital>ship"]) == ""
}

test "choosing the vendor's side doesn't remove a mandatory step" {
  choice: Settlement = :choices(Map.of_pairs([("removal:pack", Side.vendor)]))
  expect problems_with(customized([], ["pack"]), without_pack, choice)
    == [:mandatory_removed(AtStep { step: "pack" })]
}

test "changes that are each sound may break a path together" {
  base = sketch("a: left>b right>c; b: on>c out>z; c: on>b out>z; z.")
  client = sketch("a: left>b right>c; b: on>c; c: on>b out>z; z.")
  vendor = sketch("a: left>b right>c; b: on>c out>z; c: on>b; z.")
  :blocked(conflicts) = outcome_of(base, client, [], vendor) else panic("it isn't blocked")
  expect conflicts.problems.has(:cannot_end(AtStep { step: "a" }))
  expect conflicts.problems.has(:unreachable(AtStep { step: "z" }))
}

test "a client's transition to a step that the vendor removed is flagged" {
  vendor = ["failed>cancelled => ", "; cancelled. => "]
  expect problems_with(customized(["sent>done => sent>done lost>cancelled"]), vendor)
    == [:missing_step(AtTransition { from: "ship", label: "lost", to: "cancelled" })]
}

fn steps_before(target: Str, prefix: Str, count: Int) -> Text {
  List
    .filled_by(
      count,
      i => "{prefix}{i}: on>{if i + 1 < count { "{prefix}{i + 1}" } else { target }}",
    )
    .join("; ")
}

test "a merge that's too large is flagged" {
  client = customized(["paid>pack => paid>c0", steps_before("pack", "c", 200)])
  expect problems_with(client, ["sent>done => sent>v0", steps_before("done", "v", 200)])
    == [:too_large(soundness.limits)]
}

test "at most 50 steps are mandatory" {
  edits: List<Text> = ["paid>pack => paid>c0", steps_before("pack", "c", 51)]
  marked = List.filled_by(51, i => StepId("c{i}"))
  expect customized(edits.map(it => it[..]), marked[..50]).mandatory.size == 50
  expect customized(edits.map(it => it[..]), marked) fails error.Error { status: 422, .. }
}

test "a way around that's reported is a real path, which doesn't go through the step" (seed: u32) {
  var rng = random.new(seed)
  base = any_standard(edit rng)
  (vendor, client) = (edited(edit rng, base, "v", 4), edited(edit rng, base, "c", 2))
  :blocked(conflicts) = outcome_of(base, client, client.steps.keys(), vendor) else return
  for problem in conflicts.problems {
    :mandatory_bypassed(WayAround { step, path }) = problem else continue

    // It may set out along one of the step's own transitions.
    expect not path[1..].has(step)
    for i in 1..path.size {
      expect conflicts.draft.steps[path[i - 1]].transitions.any((_, target) => target == path[i])
    }
  }
}

test "steps that the vendor inserts or renames never hold up a client's own insertions" (
  seed: u32,
) {
  var rng = random.new(seed)
  base = any_standard(edit rng)
  vendor = edited(edit rng, base, "v", 6, [Move.insert, Move.rename])
  client = edited(edit rng, base, "c", 6, [Move.insert])
  expect outcome_of(base, client, client.steps.keys(), vendor) is :upgraded(_)
}

// Whether the upgrade is held up by a way around each of the marked steps, and by nothing else.
fn is_held_up(client: Diagram, marked: [StepId], base: Diagram, vendor: Diagram) -> Bool {
  :blocked(conflicts) = outcome_of(base, client, marked, vendor) else return false
  expect conflicts.disputes.is_empty() and conflicts.problems.size == marked.size
  conflicts.problems.all(problem => problem is :mandatory_bypassed(_))
}

// In the second kind, some steps are only reached through another that they lead back to.
fn standard_or_loop(edit rng: random.Rng) -> Diagram {
  if each(true, false) {
    any_standard(edit rng)
  } else {
    edited(edit rng, sketch(revising), "b", 3)
  }
}

test "a lane that jumps a mandatory step is held up, whatever exemptions the client draws" (
  seed: u32,
) {
  var rng = random.new(seed)
  base = standard_or_loop(edit rng)
  client = edited(edit rng, base, "c", 8, [Move.add_transition, Move.add_ending])
  step = pick(edit rng, base.steps.keys())
  for from, _ in base.steps {
    if from == step { continue }

    // In the standard, an order can only get from one to the other through the step.
    for to in reached(base, from).difference(reached(base, from, step)) {
      if to == step { continue }
      var vendor = copy base
      vendor.steps[from].transitions["lane"] = to
      expect is_held_up(client, [step], base, vendor)

      vendor.steps[from].transitions["lane"] = "fork"
      vendor.steps["fork"] = Step { name: "fork" }
      vendor.steps["fork"].transitions = Map.of_pairs([("slow", step), ("fast", StepId(to))])
      expect is_held_up(client, [step], base, vendor)
    }
  }
}

test "a fork that's inserted on any transition can't jump a mandatory step either" (seed: u32) {
  var rng = random.new(seed)
  base = standard_or_loop(edit rng)
  client = edited(edit rng, base, "c", 8, [Move.add_transition, Move.add_ending])
  step = pick(edit rng, base.steps.keys())
  for (link, target) in base.links() {
    // In the standard, the link's orders can only get to these through the step.
    for to in reached(base, target).difference(reached(base, target, step)) {
      if to == step { continue }
      var vendor = copy base
      vendor.set_target(link, "fork")
      vendor.steps["fork"] = Step { name: "fork" }
      vendor.steps["fork"].transitions = Map.of_pairs([("slow", target), ("fast", StepId(to))])
      expect is_held_up(client, [step], base, vendor)
    }
  }
}

test "orders that turned off can't rejoin past a mandatory step, whatever exemptions there are" (
  seed: u32,
) {
  var rng = random.new(seed)
  base = standard_or_loop(edit rng)
  step = pick(edit rng, base.steps.keys())
  open = reached(base, base.start, step)
  for (link, target) in base.links() {
    :transition(Transition { from, .. }) = link else continue
    lane = reached(base, target)
    if from == step or not reached(base, from).has(step) or lane.has(step) { continue }

    // The client draws what they like, except in the lane.
    var client = edited(edit rng, base, "c", 8, [Move.add_transition])
    for id in lane { client.steps[id] = base.steps[id] }

    // In the standard, an order can only get to these through the step, from the start or from
    // here.
    for to in reached(base, step).difference(open).difference(reached(base, from, step)) {
      if to == step { continue }

      // The vendor forks the transition, or one further along its lane. The fork also leads back to
      // where the orders turned off, so the step is ahead of them again.
      further = base.links().filter(it => it.0 is :transition(inner) and lane.has(inner.from))
      (forked, next) = pick(edit rng, further + [(link, target)])
      var vendor = copy base
      vendor.set_target(forked, "fork")
      vendor.steps["fork"] = Step { name: "fork" }
      vendor.steps["fork"].transitions =
        Map.of_pairs([("on", next), ("back", from), ("rejoin", StepId(to))])
      expect is_held_up(client, [step], base, vendor)
    }
  }
}

test "a lane can't rejoin past a mandatory step, however the way into it is changed" (seed: u32) {
  var rng = random.new(seed)
  base =
    sketch(with_edits(orders, notice + ["cancel>cancelled => cancel>ack", "ack: ok>cancelled"]))
  var client = copy base
  client.steps["credit"].transitions["digital"] = "ship"
  workflow = workflow_of(base, client, ["pick"])

  // The ways into the two lanes are drawn afresh, and each lane may lead back or on.
  var now = copy client
  (ahead, lanes): ([StepId], [StepId]) = (["recv", "credit"], ["ack", "notify"])
  now.steps["recv"].transitions["cancel"] = pick(edit rng, lanes)
  now.steps["credit"].transitions.swap_remove("fail")
  for _ in 0..rng.below(4) {
    label = pick(edit rng, ["fail", "declined", "expired"])
    now.steps[pick(edit rng, ahead + lanes)].transitions[label] = pick(edit rng, lanes)
  }

  for id in lanes {
    if rng.below(4) > 0 { now.steps[id].transitions["retry"] = pick(edit rng, ahead) }
  }

  _ = soundness.accept(now) catch _ { return }
  upgrade = Upgrade { revision: 2, base, standard: base }
  expect workflow.upgraded(upgrade, :corrected(now)) is :upgraded(_)
  now.steps[pick(edit rng, lanes)].transitions["prepaid"] = pick(edit rng, ["ship", "done"])
  expect workflow.upgraded(upgrade, :corrected(now)) is :blocked(conflicts)
    and conflicts.problems is [:mandatory_bypassed(_)]
}

test "steps that only lead on are never a way around, whatever the client has drawn" (seed: u32) {
  var rng = random.new(seed)
  base = any_standard(edit rng)
  vendor = edited(edit rng, base, "v", 6, [Move.insert])
  client = edited(edit rng, base, "c", 8, [Move.insert, Move.add_transition, Move.add_ending])
  workflow = workflow_of(base, client, client.steps.keys())
  upgrade = Upgrade { revision: 2, base, standard: vendor }
  expect workflow.upgraded(upgrade, :choices(Map())) is :upgraded(_)

  // The same goes for steps on the client's own transitions.
  corrected = edited(edit rng, client, "s", 6, [Move.insert])
  expect workflow.upgraded(upgrade, :corrected(corrected)) is :upgraded(_)
}

test "an attempt is only for the workflow and the revisions that it was worked out from" {
  (workflow, upgrade) = (customized(audit, ["audit"]), upgrade_by([express]))
  attempt = Attempt(workflow, upgrade, :choices(Map()))
  expect attempt.is_for(workflow, upgrade)

  // These have the same version and revision numbers.
  expect not attempt.is_for(each(customized(audit, ["pack"]), customized([])), upgrade)
  expect not attempt.is_for(workflow, upgrade_by([]))
  expect not attempt.is_for(workflow, Upgrade { ..upgrade, base: upgrade.standard })
}
