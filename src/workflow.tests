import random
import ./diagram { Step, Transition }
import ./disputes { Side }
import ./paths { reached }
import ./problems { AtStep, AtTransition, WayAround }
import ./random_edits { Move, any_standard, edited, pick }
import ./sketches {
  notice, audit, express, orders, revising, sketch, small_revisions, standard, standard_with,
  with_edits, without_pack,
}

// The workflow of a client who has edited revision 1, `base`, into their `own` diagram.
pub fn workflow_of(base: Diagram, own: Diagram, mandatory: [StepId] = []) -> Workflow {
  Workflow.new(1, soundness.accept(base)).edited(soundness.accept(own), Set.of(mandatory))
}

// What comes of merging revision 2, `vendor`, into that workflow, with nothing chosen.
pub fn outcome_of(base: Diagram, own: Diagram, mandatory: [StepId], vendor: Diagram) -> Outcome {
  upgrade = Upgrade { revision: 2, base, standard: vendor }
  workflow_of(base, own, mandatory).upgraded(upgrade, :choices(Map()))
}

fn customized(edits: [Str], mandatory: [StepId] = []) -> Workflow {
  workflow_of(sketch(standard), sketch(standard_with(edits)), mandatory)
}

fn upgrade_by(edits: [Str]) -> Upgrade {
  Upgrade { revision: 2, base: sketch(standard), standard: sketch(standard_with(edits)) }
}

fn problems_with(
  workflow: Workflow,
  vendor: [Str],
  settlement: Settlement = :choices(Map()),
) -> List<Problem> {
  :blocked(conflicts) = workflow.upgraded(upgrade_by(vendor), settlement) else return []
  expect conflicts.disputes.is_empty()
  conflicts.problems
}

test "a clean merge moves the workflow on, and keeps its marks" {
  upgrade = upgrade_by(["paid>pack => paid>tax", "tax: ok>pack exempt>ship"])
  :upgraded(next) =
    customized(audit, ["audit"]).upgraded(upgrade, :choices(Map())) else panic("it's blocked")
  expect next.accepted.diagram
    == sketch(standard_with([audit[0], "audit: ok>tax", "tax: ok>pack exempt>ship"]))
  expect next.revision == 2 and next.version == 3 and next.mandatory.keys() == ["audit"]
}

test "a bypass is only a conflict if it goes around a mandatory step" {
  around: Problem = :mandatory_bypassed(WayAround { step: "audit", path: ["pay", "ship"] })
  expect problems_with(customized(audit), [express]).is_empty()
  expect problems_with(customized(audit, ["ship"]), [express]).is_empty()
  expect problems_with(customized(audit, ["audit"]), [express]) == [around]

  // A correction by hand is held to the marks too.
  corrected: Settlement = :corrected(sketch(standard_with(audit + [express])))
  expect problems_with(customized(audit, ["audit"]), [express], corrected) == [around]

  // The client may open that way themselves, and then the upgrade doesn't.
  expect problems_with(customized(audit + [express], ["audit"]), [express]).is_empty()
}

test "choosing the vendor's side doesn't remove a mandatory step" {
  choice: Settlement = :choices(Map.of_pairs([("removal:pack", Side.vendor)]))
  expect problems_with(customized([], ["pack"]), without_pack, choice)
    == [:mandatory_removed(AtStep { step: "pack" })]
}

test "changes that are each sound may break a path together" {
  base = sketch("a: left>b right>c; b: on>c out>z; c: on>b out>z; z.")
  client = sketch("a: left>b right>c; b: on>c; c: on>b out>z; z.")
  vendor = sketch("a: left>b right>c; b: on>c out>z; c: on>b; z.")
  :blocked(conflicts) = outcome_of(base, client, [], vendor) else panic("it isn't blocked")
  expect conflicts.problems.has(:cannot_end(AtStep { step: "a" }))
  expect conflicts.problems.has(:unreachable(AtStep { step: "z" }))
}

test "a client's transition to a step that the vendor removed is flagged" {
  vendor = ["failed>cancelled => ", "; cancelled. => "]
  expect problems_with(customized(["sent>done => sent>done lost>cancelled"]), vendor)
    == [:missing_step(AtTransition { from: "ship", label: "lost", to: "cancelled" })]
}

fn steps_before(target: Str, prefix: Str, count: Int) -> Text {
  List
    .filled_by(
      count,
      i => "{prefix}{i}: on>{if i + 1 < count { "{prefix}{i + 1}" } else { target }}",
    )
    .join("; ")
}

test "a merge that's too large is flagged" {
  client = customized(["paid>pack => paid>c0", steps_before("pack", "c", 200)])
  expect problems_with(client, ["sent>done => sent>v0", steps_before("done", "v", 200)])
    == [:too_large(soundness.limits)]
}

test "at most 50 steps are mandatory" {
  edits: List<Text> = ["paid>pack => paid>c0", steps_before("pack", "c", 51)]
  marked = List.filled_by(51, i => StepId("c{i}"))
  expect customized(edits.map(it => it[..]), marked[..50]).mandatory.size == 50
  expect customized(edits.map(it => it[..]), marked) fails error.Error { status: 422, .. }
}

test "a way around that's reported is a real path, which doesn't go through the step" (seed: u32) {
  var rng = random.new(seed)
  base = any_standard(edit rng)
  (vendor, client) = (edited(edit rng, base, "v", 4), edited(edit rng, base, "c", 2))
  :blocked(conflicts) = outcome_of(base, client, client.steps.keys(), vendor) else return
  for problem in conflicts.problems {
    :mandatory_bypassed(WayAround { step, path }) = problem else continue

    // It may set out along one of the step's own transitions.
    expect not path[1..].has(step)
    for i in 1..path.size {
      expect conflicts.draft.steps[path[i - 1]].transitions.any((_, target) => target == path[i])
    }
  }
}

test "steps that the vendor inserts or renames never hold up a client's own insertions" (
  seed: u32,
) {
  var rng = random.new(seed)
  base = any_standard(edit rng)
  vendor = edited(edit rng, base, "v", 6, [Move.insert, Move.rename])
  client = edited(edit rng, base, "c", 6, [Move.insert])
  expect outcome_of(base, client, client.steps.keys(), vendor) is :upgraded(_)
}

// Whether the upgrade is held up by a way around each of the marked steps, and by nothing else.
fn is_held_up(client: Diagram, marked: [StepId], base: Diagram, vendor: Diagram) -> Bool {
  :blocked(conflicts) = outcome_of(base, client, marked, vendor) else return false
  expect conflicts.disputes.is_empty() and conflicts.problems.size == marked.size
  conflicts.problems.all(problem => problem is :mandatory_bypassed(_))
}

// In the second kind, some steps are only reached through another that they lead back to.
fn standard_or_loop(edit rng: random.Rng) -> Diagram {
  if each(true, false) {
    any_standard(edit rng)
  } else {
    edited(edit rng, sketch(revising), "b", 3)
  }
}

test "a lane that jumps a mandatory step is held up, whatever exemptions the client draws" (
  seed: u32,
) {
  var rng = random.new(seed)
  base = standard_or_loop(edit rng)
  client = edited(edit rng, base, "c", 8, [Move.add_transition, Move.add_ending])
  step = pick(edit rng, base.steps.keys())
  for from, _ in base.steps {
    if from == step { continue }

    // In the standard, an order can only get from one to the other through the step.
    for to in reached(base, from).difference(reached(base, from, step)) {
      if to == step { continue }
      var vendor = copy base
      vendor.steps[from].transitions["lane"] = to
      expect is_held_up(client, [step], base, vendor)

      vendor.steps[from].transitions["lane"] = "fork"
      vendor.steps["fork"] = Step { name: "fork" }
      vendor.steps["fork"].transitions = Map.of_pairs([("slow", step), ("fast", StepId(to))])
      expect is_held_up(client, [step], base, vendor)
    }
  }
}

test "a fork that's inserted on any transition can't jump a mandatory step either" (seed: u32) {
  var rng = random.new(seed)
  base = standard_or_loop(edit rng)
  client = edited(edit rng, base, "c", 8, [Move.add_transition, Move.add_ending])
  step = pick(edit rng, base.steps.keys())
  for (link, target) in base.links() {
    // In the standard, the link's orders can only get to these through the step.
    for to in reached(base, target).difference(reached(base, target, step)) {
      if to == step { continue }
      var vendor = copy base
      vendor.set_target(link, "fork")
      vendor.steps["fork"] = Step { name: "fork" }
      vendor.steps["fork"].transitions = Map.of_pairs([("slow", target), ("fast", StepId(to))])
      expect is_held_up(client, [step], base, vendor)
    }
  }
}

test "orders that turned off can't rejoin past a mandatory step, whatever exemptions there are" (
  seed: u32,
) {
  var rng = random.new(seed)
  base = standard_or_loop(edit rng)
  step = pick(edit rng, base.steps.keys())
  open = reached(base, base.start, step)
  for (link, target) in base.links() {
    :transition(Transition { from, .. }) = link else continue
    lane = reached(base, target)
    if from == step or not reached(base, from).has(step) or lane.has(step) { continue }

    // The client draws what they like, except in the lane.
    var client = edited(edit rng, base, "c", 8, [Move.add_transition])
    for id in lane { client.steps[id] = base.steps[id] }

    // In the standard, an order can only get to these through the step, from the start or from
    // here.
    for to in reached(base, step).difference(open).difference(reached(base, from, step)) {
      if to == step { continue }

      // The vendor forks the transition, or one further along its lane. The fork also leads back to
      // where the orders turned off, so the step is ahead of them again.
      further = base.links().filter(it => it.0 is :transition(inner) and lane.has(inner.from))
      (forked, next) = pick(edit rng, further + [(link, target)])
      var vendor = copy base
      vendor.set_target(forked, "fork")
      vendor.steps["fork"] = Step { name: "fork" }
      vendor.steps["fork"].transitions =
        Map.of_pairs([("on", next), ("back", from), ("rejoin", StepId(to))])
      expect is_held_up(client, [step], base, vendor)
    }
  }
}

test "a lane can't rejoin past a mandatory step, however the way into it is changed" (seed: u32) {
  var rng = random.new(seed)
  base =
    sketch(with_edits(orders, notice + ["cancel>cancelled => cancel>ack", "ack: ok>cancelled"]))
  var client = copy base
  client.steps["credit"].transitions["digital"] = "ship"
  workflow = workflow_of(base, client, ["pick"])

  // The ways into the two lanes are drawn afresh, and each lane may lead back or on.
  var now = copy client
  (ahead, lanes): ([StepId], [StepId]) = (["recv", "credit"], ["ack", "notify"])
  now.steps["recv"].transitions["cancel"] = pick(edit rng, lanes)
  now.steps["credit"].transitions.swap_remove("fail")
  for _ in 0..rng.below(4) {
    label = pick(edit rng, ["fail", "declined", "expired"])
    now.steps[pick(edit rng, ahead + lanes)].transitions[label] = pick(edit rng, lanes)
  }

  for id in lanes {
    if rng.below(4) > 0 { now.steps[id].transitions["retry"] = pick(edit rng, ahead) }
  }

  _ = soundness.accept(now) catch _ { return }
  upgrade = Upgrade { revision: 2, base, standard: base }
  expect workflow.upgraded(upgrade, :corrected(now)) is :upgraded(_)
  now.steps[pick(edit rng, lanes)].transitions["prepaid"] = pick(edit rng, ["ship", "done"])
  expect workflow.upgraded(upgrade, :corrected(now)) is :blocked(conflicts)
    and conflicts.problems is [:mandatory_bypassed(_)]
}

test "steps that only lead on are never a way around, whatever the client has drawn" (seed: u32) {
  var rng = random.new(seed)
  base = any_standard(edit rng)
  vendor = edited(edit rng, base, "v", 6, [Move.insert])
  client = edited(edit rng, base, "c", 8, [Move.insert, Move.add_transition, Move.add_ending])
  workflow = workflow_of(base, client, client.steps.keys())
  upgrade = Upgrade { revision: 2, base, standard: vendor }
  expect workflow.upgraded(upgrade, :choices(Map())) is :upgraded(_)

  // The same goes for steps on the client's own transitions.
  corrected = edited(edit rng, client, "s", 6, [Move.insert])
  expect workflow.upgraded(upgrade, :corrected(corrected)) is :upgraded(_)
}

test "an attempt is only for the workflow and the revisions that it was worked out from" {
  (workflow, upgrade) = (customized(audit, ["audit"]), upgrade_by([express]))
  attempt = Attempt(workflow, upgrade, :choices(Map()))
  expect attempt.is_for(workflow, upgrade)

  // These have the same version and revision numbers.
  expect not attempt.is_for(each(customized(audit, ["pack"]), customized([])), upgrade)
  expect not attempt.is_for(workflow, upgrade_by([]))
  expect not attempt.is_for(workflow, Upgrade { ..upgrade, base: upgrade.standard })
}
