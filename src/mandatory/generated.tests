// Ways around a mandatory step, in generated upgrades.
import random
import ../diagram { Diagram, Step, StepId, Transition }
import ../mandatory
import ../paths { reached }
import ../problems { WayAround }
import ../random_edits { Move, any_standard, edited, pick }
import ../sketches { notice, orders, revising, sketch, with_edits }
import ../soundness
import ../workflow { Upgrade, outcome_of, workflow_of }

// Whether the upgrade is held up by a way around each of the marked steps, and by nothing else.
fn is_held_up(client: Diagram, marked: [StepId], base: Diagram, vendor: Diagram) -> Bool {
  :blocked(conflicts) = outcome_of(base, client, marked, vendor) else return false
  expect conflicts.disputes.is_empty() and conflicts.problems.size == marked.size
  conflicts.problems.all(problem => problem is :mandatory_bypassed(_))
}

// In the second kind, some steps are only reached through another that they lead back to.
fn standard_or_loop(edit rng: random.Rng) -> Diagram {
  if each(true, false) {
    any_standard(edit rng)
  } else {
    edited(edit rng, sketch(revising), "b", 3)
  }
}

test "a way around that's reported is a real path, which doesn't go through the step" (seed: u32) {
  var rng = random.new(seed)
  base = any_standard(edit rng)
  (vendor, client) = (edited(edit rng, base, "v", 4), edited(edit rng, base, "c", 2))
  :blocked(conflicts) = outcome_of(base, client, client.steps.keys(), vendor) else return
  for problem in conflicts.problems {
    :mandatory_bypassed(WayAround { step, path }) = problem else continue

    // It may set out along one of the step's own transitions.
    expect not path[1..].has(step)
    for i in 1..path.size {
      expect conflicts.draft.steps[path[i - 1]].transitions.any((_, target) => target == path[i])
    }
  }
}

test "a way around is never one that the client already had" (seed: u32) {
  var rng = random.new(seed)
  was = edited(edit rng, any_standard(edit rng), "c", 20, [:add_transition])
  now = edited(edit rng, was, "v", 3, [:redirect, :relabel])
  for problem in mandatory.problems(was, now, Set.of(was.steps.keys())) {
    :mandatory_bypassed(WayAround { path, .. }) = problem else panic("no step was removed")
    has_new_start = now.start != was.start and path[0] == now.start
    expect has_new_start or path.any(id => now.steps[id] != was.steps[id])
  }
}

test "steps that the vendor inserts or renames never hold up a client's own insertions" (
  seed: u32,
) {
  var rng = random.new(seed)
  base = any_standard(edit rng)
  vendor = edited(edit rng, base, "v", 6, [Move.insert, Move.rename])
  client = edited(edit rng, base, "c", 6, [Move.insert])
  expect outcome_of(base, client, client.steps.keys(), vendor) is :upgraded(_)
}

test "a lane that jumps a mandatory step is held up, whatever exemptions the client draws" (
  seed: u32,
) {
  var rng = random.new(seed)
  base = standard_or_loop(edit rng)
  client = edited(edit rng, base, "c", 8, [Move.add_transition, Move.add_ending])
  step = pick(edit rng, base.steps.keys())
  for from, _ in base.steps {
    if from == step { continue }

    // In the standard, an order can only get from one to the other through the step.
    for to in reached(base, from).difference(reached(base, from, step)) {
      if to == step { continue }
      var vendor = copy base
      vendor.steps[from].transitions["lane"] = to
      expect is_held_up(client, [step], base, vendor)

      vendor.steps[from].transitions["lane"] = "fork"
      vendor.steps["fork"] = Step { name: "fork" }
      vendor.steps["fork"].transitions = Map.of_pairs([("slow", step), ("fast", StepId(to))])
      expect is_held_up(client, [step], base, vendor)
    }
  }
}

test "a fork that's inserted on any transition can't jump a mandatory step either" (seed: u32) {
  var rng = random.new(seed)
  base = standard_or_loop(edit rng)
  client = edited(edit rng, base, "c", 8, [Move.add_transition, Move.add_ending])
  step = pick(edit rng, base.steps.keys())
  for (link, target) in base.links() {
    // In the standard, the link's orders can only get to these through the step.
    for to in reached(base, target).difference(reached(base, target, step)) {
      if to == step { continue }
      var vendor = copy base
      vendor.set_target(link, "fork")
      vendor.steps["fork"] = Step { name: "fork" }
      vendor.steps["fork"].transitions = Map.of_pairs([("slow", target), ("fast", StepId(to))])
      expect is_held_up(client, [step], base, vendor)
    }
  }
}

test "orders that turned off can't rejoin past a mandatory step, whatever exemptions there are" (
  seed: u32,
) {
  var rng = random.new(seed)
  base = standard_or_loop(edit rng)
  step = pick(edit rng, base.steps.keys())
  open = reached(base, base.start, step)
  for (link, target) in base.links() {
    :transition(Transition { from, .. }) = link else continue
    lane = reached(base, target)
    if from == step or not reached(base, from).has(step) or lane.has(step) { continue }

    // The client draws what they like, except in the lane.
    var client = edited(edit rng, base, "c", 8, [Move.add_transition])
    for id in lane { client.steps[id] = base.steps[id] }

    // In the standard, an order can only get to these through the step, from the start or from
    // here.
    for to in reached(base, step).difference(open).difference(reached(base, from, step)) {
      if to == step { continue }

      // The vendor forks the transition, or one further along its lane. The fork also leads back to
      // where the orders turned off, so the step is ahead of them again.
      further = base.links().filter(it => it.0 is :transition(inner) and lane.has(inner.from))
      (forked, next) = pick(edit rng, further + [(link, target)])
      var vendor = copy base
      vendor.set_target(forked, "fork")
      vendor.steps["fork"] = Step { name: "fork" }
      vendor.steps["fork"].transitions =
        Map.of_pairs([("on", next), ("back", from), ("rejoin", StepId(to))])
      expect is_held_up(client, [step], base, vendor)
    }
  }
}

test "a lane can't rejoin past a mandatory step, however the way into it is changed" (seed: u32) {
  var rng = random.new(seed)
  base =
    sketch(with_edits(orders, notice + ["cancel>cancelled => cancel>ack", "ack: ok>cancelled"]))
  var client = copy base
  client.steps["credit"].transitions["digital"] = "ship"
  workflow = workflow_of(base, client, ["pick"])

  // The ways into the two lanes are drawn afresh, and each lane may lead back or on.
  var now = copy client
  (ahead, lanes): ([StepId], [StepId]) = (["recv", "credit"], ["ack", "notify"])
  now.steps["recv"].transitions["cancel"] = pick(edit rng, lanes)
  now.steps["credit"].transitions.swap_remove("fail")
  for _ in 0..rng.below(4) {
    label = pick(edit rng, ["fail", "declined", "expired"])
    now.steps[pick(edit rng, ahead + lanes)].transitions[label] = pick(edit rng, lanes)
  }

  for id in lanes {
    if rng.below(4) > 0 { now.steps[id].transitions["retry"] = pick(edit rng, ahead) }
  }

  _ = soundness.accept(now) catch _ { return }
  upgrade = Upgrade { revision: 2, base, standard: base }
  expect workflow.upgraded(upgrade, :corrected(now)) is :upgraded(_)
  now.steps[pick(edit rng, lanes)].transitions["prepaid"] = pick(edit rng, ["ship", "done"])
  expect workflow.upgraded(upgrade, :corrected(now)) is :blocked(conflicts)
    and conflicts.problems is [:mandatory_bypassed(_)]
}

test "steps that only lead on are never a way around, whatever the client has drawn" (seed: u32) {
  var rng = random.new(seed)
  base = any_standard(edit rng)
  vendor = edited(edit rng, base, "v", 6, [Move.insert])
  client = edited(edit rng, base, "c", 8, [Move.insert, Move.add_transition, Move.add_ending])
  workflow = workflow_of(base, client, client.steps.keys())
  upgrade = Upgrade { revision: 2, base, standard: vendor }
  expect workflow.upgraded(upgrade, :choices(Map())) is :upgraded(_)

  // The same goes for steps on the client's own transitions.
  corrected = edited(edit rng, client, "s", 6, [Move.insert])
  expect workflow.upgraded(upgrade, :corrected(corrected)) is :upgraded(_)
}
