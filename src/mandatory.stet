// Whether an upgrade opens a way around a mandatory step. `was` is the client's diagram, and `now`
// is the one that would replace it.
part mandatory/false_alarms

import ./diagram { Diagram, Label, Link, Step, StepId, Transition, new_steps }
import ./paths { Path, has_transition, is_path, leads, reached }
import ./problems { AtStep, Problem, WayAround }
import ./rejoins
import ./relabels { Relabeled, are_old_targets, former_target, old_target_of }
import ./shortcuts
import ./side_ways { is_side_way, lands_at }
import ./step_order { comes_after, comes_before }

// All that an upgrade owes a mandatory step.
pub spec fn is_respected(was: Diagram, now: Diagram, step: Str) -> Bool {
  stays_mandatory(was, now, step)
    and shortcuts.has_none(was, now, step)
    and rejoins.has_none(was, now, step)
}

// The step is still there, and an order has to pass it wherever it had to before. Nor can an order
// end anywhere new without passing it.
pub spec fn stays_mandatory(was: Diagram, now: Diagram, step: Str) -> Bool {
  stays_on_every_way = every old_from: Text {
    every new_from: Text {
      if is_origin(was, now, old_from, new_from) {
        stays_on_the_way(was, now, step, old_from, new_from)
      }
    }
  }

  now.steps.has(step) and stays_on_every_way and opens_no_ending(was, now, step)
}

// The harm that a mark is there to prevent: if no order could end without the step, none can now.
pub proof fn no_order_ends_without_it(was: Diagram, now: Diagram, step: Str) {
  require stays_mandatory(was, now, step)
  require every id, last in was.steps { not (last.is_ending and leads(was, was.start, id, step)) }

  claim every id, last in now.steps { not (last.is_ending and leads(now, now.start, id, step)) }
}

// The same harm where the client has exemptions, however the upgrade splits or moves transitions.
// One of their routes, from any step, passes the mandatory one on its way to `to`, which a new
// order needn't pass first. If a link from where the route begins now gets there only by steps that
// never led to the mandatory one, then it's an old link that already led to one of the two.
pub proof fn no_side_way_opens(
  was: Diagram,
  now: Diagram,
  route: [Text],
  step_at: Int,
  link: Link,
  way: [Text],
  to: Str,
) {
  require 0 < step_at < route.size - 1, is_respected(was, now, route[step_at])
  require is_path(was, route, route[0], to, none), was.steps.has(to)
  require leads(was, was.start, route[step_at], to)
  require every i in 0..route.size {
    every j in 0..i { route[i] != route[j] }
  }

  require link is :transition(it) and it.from == route[0]
  require now.target(link) is some(first) and is_path(now, way, first, to, none)
  require every i in 0..way.size - 1 { not leads(was, way[i], route[step_at], none) }
  claim former_target(was, now, link) is some(target)
    and (leads(was, target, route[step_at], none) or leads(was, target, to, none))

  (from, step) = (route[0], route[step_at])
  paths.is_witness(was, Path { steps: route[..step_at + 1] }, from, step, to)
  paths.is_witness(was, Path { steps: route[step_at..] }, step, to, from)
  side_ways.shows_a_landing(was, now, step, Path { steps: way }, way[0], to)
  paths.leads_to_itself(now, to, none)
  prove rejoins.is_later(was, step, from, to) and comes_before(now, step, to, to)

  // A new link would be a shortcut, and one that led to neither would be a rejoin.
  prove if former_target(was, now, link) is none { shortcuts.is_landing(was, now, step, link, to) }
  prove not rejoins.is_rejoin(was, now, step, link)
}

// An order may set out from a step or along a link, even one that was relabeled. That puts it at
// `old_from` in the old diagram, and at `new_from` in the new.
pub spec fn is_origin(was: Diagram, now: Diagram, old_from: Str, new_from: Str) -> Bool {
  (old_from == new_from and was.steps.has(old_from)) or any link: Link {
    former_target(was, now, link) == old_from and now.target(link) == new_from
  }
}

// Wherever an order could get from `old_from` only through the step, it can't get from `new_from`
// without it.
pub spec fn stays_on_the_way(
  was: Diagram,
  now: Diagram,
  step: Str,
  old_from: Str,
  new_from: Str,
) -> Bool {
  every to: Text {
    if leads(was, old_from, to, none) and not leads(was, old_from, to, step) {
      not leads(now, new_from, to, step)
    }
  }
}

pub spec fn opens_no_ending(was: Diagram, now: Diagram, step: Str) -> Bool {
  every id, last in now.steps {
    if last.is_ending and leads(now, now.start, id, step) {
      was.steps.get(id)?.is_ending == true and leads(was, was.start, id, step)
    }
  }
}

// One problem for each of the steps that doesn't stay mandatory, that a shortcut goes past, or
// beyond which orders that had turned off rejoin.
pub fn problems(was: Diagram, now: Diagram, steps: Set<StepId>) -> List<Problem> {
  claim result.is_empty() == every step in steps { is_respected(was, now, step) }
  claim every problem in result {
    any step in steps {
      is_about(problem, now, step) and not is_respected(was, now, step)
    }
  }

  claim every step in steps {
    is_respected(was, now, step) or any problem in result { is_about(problem, now, step) }
  }

  relabeled = relabels.old_targets(was, now)
  origins = origins_to_compare(was, now, relabeled)
  var found = List<Problem>()
  for step in steps {
    if problem_with(was, now, step, origins, relabeled) is some(problem) { found.push(problem) }
  }

  found
}

pub spec fn is_about(problem: Problem, now: Diagram, step: Str) -> Bool {
  match problem {
    :mandatory_removed(it) => it.step == step and not now.steps.has(step)
    :mandatory_bypassed(it) => it.step == step and now.steps.has(step)
    else => false
  }
}

fn problem_with(
  was: Diagram,
  now: Diagram,
  step: Str,
  origins: Set<(Text, Text)>,
  relabeled: Relabeled,
) -> Problem? {
  proved require are_origins(origins, was, now), are_old_targets(relabeled, was, now)
  claim (result is none) == is_respected(was, now, step)
  claim if result is some(problem) { is_about(problem, now, step) }

  if not now.steps.has(step) { return :mandatory_removed(AtStep { step }) }
  path = way_around(was, now, relabeled, step, origins)
    else shortcuts.find(was, now, relabeled, step)
    else rejoins.find(was, now, relabeled, step)
  :mandatory_bypassed(WayAround { step, path: try path })
}

spec fn are_origins(origins: Set<(Text, Text)>, was: Diagram, now: Diagram) -> Bool {
  every old_from: Text {
    every new_from: Text {
      origins.has((old_from, new_from)) == is_origin(was, now, old_from, new_from)
    }
  }
}

// Their order decides which way around is reported.
fn origins_to_compare(was: Diagram, now: Diagram, relabeled: Relabeled) -> Set<(Text, Text)> {
  proved require are_old_targets(relabeled, was, now)
  claim are_origins(result, was, now)

  var origins = Set<(Text, Text)>()
  for link, _ in relabeled {
    invariant every origin in origins { is_origin(was, now, origin.0, origin.1) }
    invariant every done, _ in relabeled {
      _rest.has(done) or has_origin_of(origins, was, now, done)
    }

    add_origin(edit origins, was, now, link, relabeled[link])
  }

  add_origin(edit origins, was, now, :start, was.start)
  for id, source in was.steps {
    invariant every origin in origins { is_origin(was, now, origin.0, origin.1) }
    invariant every done, _ in was.steps { _rest.has(done) or origins.has((done, done)) }
    invariant every link: Link {
      has_origin_of(origins, was, now, link)
        or (link is :transition(it) and _rest.has(it.from) and was.target(link) is not none)
    }

    origins.add((id, id))
    spec earlier = origins
    for label, target in source.transitions {
      invariant every origin in origins { is_origin(was, now, origin.0, origin.1) }

      invariant every origin in earlier { origins.has(origin) }
      invariant every done, _ in source.transitions {
        _rest.has(done)
          or has_origin_of(origins, was, now, :transition(Transition { from: id, label: done }))
      }

      add_origin(edit origins, was, now, :transition(Transition { from: id, label }), target)
    }
  }

  origins
}

fn add_origin(
  edit origins: Set<(Text, Text)>,
  was: Diagram,
  now: Diagram,
  link: Link,
  old_target: Str,
) {
  proved require former_target(was, now, link) == old_target
  claim has_origin_of(origins, was, now, link)
  claim every origin in old origins { origins.has(origin) }
  claim every origin in origins {
    (old origins).has(origin) or is_origin(was, now, origin.0, origin.1)
  }

  if now.target(link) is some(new_target) { origins.add((old_target, new_target)) }
}

spec fn has_origin_of(origins: Set<(Text, Text)>, was: Diagram, now: Diagram, link: Link) -> Bool {
  old_from = former_target(was, now, link) else return true
  new_from = now.target(link) else return true
  origins.has((old_from, new_from))
}

fn way_around(
  was: Diagram,
  now: Diagram,
  relabeled: Relabeled,
  step: Str,
  origins: Set<(Text, Text)>,
) -> List<Text>? {
  claim (result is none)
    == (opens_no_ending(was, now, step)
      and every origin in origins { stays_on_the_way(was, now, step, origin.0, origin.1) })

  for (old_from, new_from) in origins {
    if opened_step(was, now, step, old_from, new_from) is some(to) {
      return lead_in(was, now, relabeled, old_from, new_from) + path_around(now, step, new_from, to)
    }
  }

  path_around(now, step, now.start, try opened_ending(was, now, step))
}

// If the origin is a transition that was pointed elsewhere, the path begins with its step, so that
// the client can tell which one it is.
fn lead_in(
  was: Diagram,
  now: Diagram,
  relabeled: Relabeled,
  old_from: Str,
  new_from: Str,
) -> List<Text> {
  if old_from == new_from or (old_from == was.start and new_from == now.start) { return [] }
  for (link, target) in now.links() {
    :transition(Transition { from, .. }) = link else continue
    if target == new_from and old_target_of(was, relabeled, link) == old_from { return [from] }
  }

  panic("any other origin is a transition")
}

fn path_around(diagram: Diagram, step: Str, from: Str, to: Str) -> List<Text> {
  paths.shortest_path(diagram, from, to, step) else panic("a search has just found this path")
}

// The nearest step that was behind the mandatory one, and no longer is.
fn opened_step(was: Diagram, now: Diagram, step: Str, old_from: Str, new_from: Str) -> Text? {
  claim (result is none) == stays_on_the_way(was, now, step, old_from, new_from)

  open_before = reached(was, old_from, step)
  opened = reached(now, new_from, step).filter(to => not open_before.has(to))
  if opened.is_empty() { return none }  // This saves a search.

  ahead = reached(was, old_from)
  for to in opened {
    if ahead.has(to) { return to }
  }

  none
}

fn opened_ending(was: Diagram, now: Diagram, step: Str) -> Text? {
  claim (result is none) == opens_no_ending(was, now, step)

  (open_before, open_now) = (reached(was, was.start, step), reached(now, now.start, step))
  for id, last in now.steps {
    was_open_ending = was.steps.get(id)?.is_ending == true and open_before.has(id)
    if last.is_ending and open_now.has(id) and not was_open_ending { return id }
  }

  none
}
