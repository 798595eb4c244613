// Whether an upgrade lets orders that had turned off ahead of a mandatory step rejoin the workflow
// beyond it. `was` is the client's diagram, and `now` is the one that would replace it. A
// transition's lane is its old target, and every step that orders could reach from there.
import ./diagram { Diagram, Link, StepId, Transition }
import ./paths { Path, is_path, leads, reached }
import ./relabels { Relabeled, are_old_targets, former_target }
import ./shortcuts { comes_after, comes_before }

pub spec fn has_none(was: Diagram, now: Diagram, step: Str) -> Bool {
  every link: Link { not is_rejoin(was, now, step, link) }
}

// The harm that this is there to prevent. One of the client's routes passes the mandatory step on
// its way to `to`, and orders that turned off it earlier could get to neither. Whichever `way` now
// takes them to `to`, the mandatory step is still ahead of them where they rejoin.
pub proof fn orders_only_rejoin_ahead_of_it(
  was: Diagram,
  now: Diagram,
  route: [Text],
  turn_at: Int,
  step_at: Int,
  link: Link,
  way: [Text],
  to: Str,
) {
  require 0 <= turn_at < step_at < route.size - 1, has_none(was, now, route[step_at])
  require is_path(was, route, was.start, to, none), was.steps.has(to)
  require every i in 0..route.size {
    every j in 0..i { route[i] != route[j] }
  }

  require link is :transition(it) and it.from == route[turn_at]
  require now.target(link) is some(first) and is_path(now, way, first, to, none)
  require former_target(was, now, link) is some(target)
    and not leads(was, target, route[step_at], none)
    and not leads(was, target, to, none)
  claim former_target(was, now, link) is some(target)
    and way.find_where(id => was.steps.has(id) and not leads(was, target, id, none)) is some(at)
    and leads(now, way[at], route[step_at], to)

  (from, step) = (route[turn_at], route[step_at])
  paths.is_witness(was, Path { steps: route[..turn_at + 1] }, was.start, from, step)
  paths.is_witness(was, Path { steps: route[..step_at + 1] }, was.start, step, to)
  paths.is_witness(was, Path { steps: route[turn_at..step_at + 1] }, from, step, to)
  paths.is_witness(was, Path { steps: route[step_at..] }, step, to, from)
  old_target = shortcuts.origin_of(was, now, link)
  prove is_later(was, step, from, to) and turns_off(was, step, from, old_target)
  if way.find_where(id => was.steps.has(id) and not leads(was, old_target, id, none))
      is some(back) {
    way_in = Path { steps: way[..back + 1] }
    paths.is_witness(now, way_in, way[0], way[back], none)
    paths.is_witness(now, Path { steps: way[back..] }, way[back], to, none)
    prove lands_at(was, now, old_target, way[0], way[back])
    prove not goes_around(was, now, step, from, old_target, way[back])
    prove not comes_before(now, step, way[back], to)
  }
}

// The link is one of the client's transitions, changed or not. It turned off ahead of the step, and
// now goes around it.
pub spec fn is_rejoin(was: Diagram, now: Diagram, step: Str, link: Link) -> Bool {
  :transition(transition) = link else return false
  old_target = former_target(was, now, link) else return false
  first = now.target(link) else return false
  turns_off(was, step, transition.from, old_target) and any landing: Text {
    lands_at(was, now, old_target, first, landing)
      and goes_around(was, now, step, transition.from, old_target, landing)
  }
}

// An order can get to `from` without the step, and can't get to the step from `target`.
pub spec fn turns_off(diagram: Diagram, step: Str, from: Str, target: Str) -> Bool {
  leads(diagram, diagram.start, from, step) and not leads(diagram, target, step, none)
}

// From `first`, an order can now leave the lane at `landing`, after only its steps and new ones.
pub spec fn lands_at(
  was: Diagram,
  now: Diagram,
  old_target: Str,
  first: Str,
  landing: Str,
) -> Bool {
  is_outside(was, old_target, landing)
    and any path: Path { is_way_out(was, now, old_target, path.steps, first, landing) }
}

pub spec fn is_way_out(
  was: Diagram,
  now: Diagram,
  old_target: Str,
  steps: [Text],
  first: Str,
  landing: Str,
) -> Bool {
  is_path(now, steps, first, landing, none)
    and every i in 0..steps.size - 1 { not is_outside(was, old_target, steps[i]) }
}

// It's one of the client's steps, and isn't in the lane.
pub spec fn is_outside(was: Diagram, old_target: Str, id: Str) -> Bool {
  was.steps.has(id) and not leads(was, old_target, id, none)
}

// From the landing, some later step outside the lane comes before the mandatory one.
pub spec fn goes_around(
  was: Diagram,
  now: Diagram,
  step: Str,
  from: Str,
  old_target: Str,
  landing: Str,
) -> Bool {
  any to: Text {
    is_later(was, step, from, to)
      and not leads(was, old_target, to, none)
      and comes_before(now, step, landing, to)
  }
}

// It comes after the step for an order at `from`, and an order from the start needn't pass it
// first.
pub spec fn is_later(diagram: Diagram, step: Str, from: Str, to: Str) -> Bool {
  comes_after(diagram, step, from, to) and leads(diagram, diagram.start, step, to)
}

// One of the client's transitions, whose orders can now leave its lane at each of the `landings`.
pub data Exit { link: Link, from: Text, first: Text, lane: Set<Text>, landings: Set<Text> }

// The exits that turn off ahead of any of the mandatory steps, in the order of the new diagram.
// Following a lane is slow, so it's done once for all of those steps.
pub fn exits_before(
  was: Diagram,
  now: Diagram,
  relabeled: Relabeled,
  steps: Set<StepId>,
) -> List<Exit> {
  proved require are_old_targets(relabeled, was, now)
  claim every step in steps { are_exits(was, now, step, result) }

  upstream = steps.map(step => paths.upstream_of(was, step))
  var exits = List<Exit>()
  links = now.links()
  for at, (link, first) in links {
    invariant every exit in exits { is_exit(was, now, exit) }
    invariant every i in 0..at {
      every step in steps {
        if is_rejoin(was, now, step, links[i].0) {
          any exit in exits { exit.link == links[i].0 }
        }
      }
    }

    :transition(Transition { from, .. }) = link else continue
    prove (was.target(link) else relabeled.get(link)) == former_target(was, now, link)
    old_target = (was.target(link) else relabeled.get(link)) else continue
    if not upstream.any(ids => ids.has(from) and not ids.has(old_target)) {
      // Without this, the search for the invariant's proof is long and only just succeeds.
      prove every step in steps { not is_rejoin(was, now, step, link) } by {
        prove not leads(was, from, step, none) or leads(was, old_target, step, none)
        rejoin_turns_off(was, now, step, link)
      }

      continue
    }

    lane = reached(was, old_target)
    landings = landings_from(was, now, old_target, lane, first)
    if not landings.is_empty() { exits.push(Exit { link, from, first, lane, landings }) }
  }

  exits
}

// Each is an exit, and none that rejoins beyond the step is missing.
pub spec fn are_exits(was: Diagram, now: Diagram, step: Str, exits: [Exit]) -> Bool {
  are_real = every exit in exits { is_exit(was, now, exit) }
  are_real and every link: Link {
    if is_rejoin(was, now, step, link) {
      any exit in exits { exit.link == link }
    }
  }
}

pub spec fn is_exit(was: Diagram, now: Diagram, exit: Exit) -> Bool {
  :transition(transition) = exit.link else return false
  old_target = former_target(was, now, exit.link) else return false
  first = now.target(exit.link) else return false
  has_lane = every id: Text { exit.lane.has(id) == leads(was, old_target, id, none) }
  exit.from == transition.from and has_lane and every id: Text {
    exit.landings.has(id) == lands_at(was, now, old_target, first, id)
  }
}

fn landings_from(
  was: Diagram,
  now: Diagram,
  old_target: Str,
  lane: Set<Text>,
  first: Str,
) -> Set<Text> {
  proved require every id: Text { lane.has(id) == leads(was, old_target, id, none) }
  claim every id: Text { result.has(id) == lands_at(was, now, old_target, first, id) }

  reached(lane_and_new_steps(was, now, lane), first)
    .filter(id => was.steps.has(id) and not lane.has(id))
}

// Only these steps, so a path stops where it lands at one of the client's outside the lane.
fn lane_and_new_steps(was: Diagram, now: Diagram, lane: Set<Text>) -> Diagram {
  claim every id: Text {
    identical(
      result.steps.get(id),
      if lane.has(id) or not was.steps.has(id) { now.steps.get(id) } else { none },
    )
  }

  Diagram {
    start: now.start,
    steps: now.steps.filter((id, _) => lane.has(id) or not was.steps.has(id)),
  }
}

// The path along the first exit that rejoins beyond the step, to the nearest step that shows it.
pub fn find(was: Diagram, now: Diagram, step: Str, exits: [Exit]) -> List<Text>? {
  proved require are_exits(was, now, step, exits)
  claim (result is none) == has_none(was, now, step)

  open = reached(was, was.start, step)
  prove every exit in exits {
    if is_rejoin(was, now, step, exit.link) { exit.turns_off(open, step) }
  }

  if not exits.any(exit => exit.turns_off(open, step)) { return none }  // This saves the searches.

  var landings = Set<Text>()
  for at, exit in exits {
    invariant every i in 0..at {
      if exits[i].turns_off(open, step) { landings.has_all(exits[i].landings) }
    }

    if exit.turns_off(open, step) { landings.add_all(exit.landings) }
  }

  beyond = reached(was, step)
  sources = paths.leading_to(was, step, beyond)
  early = shortcuts.early_steps(now, step, beyond, landings)
  for at, exit in exits {
    invariant every i in 0..at { not is_rejoin(was, now, step, exits[i].link) }

    if not exit.turns_off(open, step) { continue }
    later = later_steps(was, step, exit, sources)
    prove every landing in exit.landings { early.has(landing) }
    prove every to in later { beyond.has(to) }
    proof shows_a_rejoin(was, now, step, exit, later, beyond, early)
    if exit.landings.any(landing => early[landing].has_any(later)) {
      through = lane_and_new_steps(was, now, exit.lane)
      way = shortcuts.nearest_way(through, now, exit.first, exit.landings, early, later)
      return [exit.from] + way
    }
  }

  none
}

// `open` has the steps that an order can get to without the mandatory one.
fn Exit.turns_off(self, open: Set<Text>, step: Str) -> Bool {
  open.has(@from) and not @lane.has(step)
}

// The later steps outside the exit's lane. `sources` says which steps lead to the mandatory one
// without each of those beyond it.
fn later_steps(was: Diagram, step: Str, exit: Exit, sources: Map<Text, Set<Text>>) -> Set<Text> {
  proved require every id, found in sources {
    every from: Text { found.has(from) == leads(was, from, step, id) }
  }

  proved require every to: Text { sources.has(to) == leads(was, step, to, none) }
  claim every to: Text {
    result.has(to) == (is_later(was, step, exit.from, to) and not exit.lane.has(to))
  }

  claim every to in result { sources.has(to) }

  shortcuts.steps_after(was, step, exit.from, sources)
    .filter(to => sources[to].has(was.start) and not exit.lane.has(to))
}

// An exit that turns off is a rejoin exactly when a later step is early for one of its landings.
proof fn shows_a_rejoin(
  was: Diagram,
  now: Diagram,
  step: Str,
  exit: Exit,
  later: Set<Text>,
  beyond: Set<Text>,
  early: Map<Text, Set<Text>>,
) {
  require is_exit(was, now, exit), leads(was, was.start, exit.from, step), not exit.lane.has(step)
  require every to: Text {
    later.has(to) == (is_later(was, step, exit.from, to) and not exit.lane.has(to))
  }

  require every to in later { beyond.has(to) }
  require every landing in exit.landings { early.has(landing) }
  require every landing, found in early {
    every to: Text {
      found.has(to) == (beyond.has(to) and comes_before(now, step, landing, to))
    }
  }

  claim is_rejoin(was, now, step, exit.link)
    == any landing in exit.landings { early[landing].has_any(later) }

  old_target = shortcuts.origin_of(was, now, exit.link)
  prove every landing in exit.landings {
    early[landing].has_any(later) == goes_around(was, now, step, exit.from, old_target, landing)
  }

  // Without these, the search for this proof is long and only just succeeds.
  first = now.target(exit.link) else return
  prove is_rejoin(was, now, step, exit.link) == any landing: Text {
    lands_at(was, now, old_target, first, landing)
      and goes_around(was, now, step, exit.from, old_target, landing)
  }

  prove every landing: Text {
    if lands_at(was, now, old_target, first, landing)
        and goes_around(was, now, step, exit.from, old_target, landing) {
      exit.landings.has(landing) and early[landing].has_any(later)
    }
  }
}

proof fn rejoin_turns_off(was: Diagram, now: Diagram, step: Str, link: Link) {
  claim if is_rejoin(was, now, step, link) {
    link is :transition(it)
      and leads(was, it.from, step, none)
      and former_target(was, now, link) is some(target)
      and not leads(was, target, step, none)
  }
}

pub proof fn shows_a_landing(
  was: Diagram,
  now: Diagram,
  old_target: Str,
  way: Path,
  first: Str,
  landing: Str,
) {
  require is_outside(was, old_target, landing),
    is_way_out(was, now, old_target, way.steps, first, landing)
  claim lands_at(was, now, old_target, first, landing)
}
