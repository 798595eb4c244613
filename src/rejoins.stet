// Whether an upgrade lets orders that had turned off ahead of a mandatory step rejoin the workflow
// beyond it. `was` is the client's diagram, and `now` is the one that would replace it. A
// transition's lane is its old target, and every step that orders could reach from there.
import ./diagram { Diagram, Link, Transition }
import ./paths { Path, is_path, leads, reached }
import ./relabels { Relabeled, are_old_targets, former_target, old_target_of }
import ./side_ways { are_side_steps, lands_at }
import ./step_order { StepOrder, comes_after, comes_before }

pub spec fn has_none(was: Diagram, now: Diagram, step: Str) -> Bool {
  every link: Link { not is_rejoin(was, now, step, link) }
}

// The harm that this is there to prevent. One of the client's routes, from any step, passes the
// mandatory one on its way to `to`, which a new order needn't pass first. Orders that turned off
// where the route begins could get to neither. Whichever `way` now takes them to `to`, the
// mandatory step is still ahead of them where they rejoin.
pub proof fn orders_only_rejoin_ahead_of_it(
  was: Diagram,
  now: Diagram,
  route: [Text],
  step_at: Int,
  link: Link,
  way: [Text],
  to: Str,
) {
  require 0 < step_at < route.size - 1, has_none(was, now, route[step_at])
  require is_path(was, route, route[0], to, none), was.steps.has(to)
  require leads(was, was.start, route[step_at], to)
  require every i in 0..route.size {
    every j in 0..i { route[i] != route[j] }
  }

  require link is :transition(it) and it.from == route[0]
  require now.target(link) is some(first) and is_path(now, way, first, to, none)
  require former_target(was, now, link) is some(target)
    and not leads(was, target, route[step_at], none)
    and not leads(was, target, to, none)
  claim former_target(was, now, link) is some(target)
    and way.find_where(id => was.steps.has(id) and not leads(was, target, id, none)) is some(at)
    and leads(now, way[at], route[step_at], to)

  (from, step) = (route[0], route[step_at])
  paths.is_witness(was, Path { steps: route[..step_at + 1] }, from, step, to)
  paths.is_witness(was, Path { steps: route[step_at..] }, step, to, from)
  old_target = former_target(was, now, link) else return
  prove is_later(was, step, from, to) and turns_off(was, step, from, old_target)
  if way.find_where(id => was.steps.has(id) and not leads(was, old_target, id, none))
      is some(back) {
    way_in = Path { steps: way[..back + 1] }
    paths.is_witness(now, Path { steps: way[back..] }, way[back], to, none)

    // The steps before that are new or in the lane, so they're side steps.
    prove every i in 0..back { not leads(was, way[i], step, none) } by {
      if was.steps.has(way[i]) and leads(was, way[i], step, none) {
        paths.leads_on(was, old_target, way[i], step)
      }
    }

    side_ways.shows_a_landing(was, now, step, way_in, way[0], way[back])
    prove not comes_out_past(was, now, step, from, old_target, way[back])
    prove not comes_before(now, step, way[back], to)
  }
}

// The link is one of the client's transitions, changed or not. It turned off ahead of the step, and
// now goes around it.
pub spec fn is_rejoin(was: Diagram, now: Diagram, step: Str, link: Link) -> Bool {
  :transition(transition) = link else return false
  old_target = former_target(was, now, link) else return false
  first = now.target(link) else return false
  turns_off(was, step, transition.from, old_target) and any landing: Text {
    leaves_lane_at(was, now, step, old_target, first, landing)
      and comes_out_past(was, now, step, transition.from, old_target, landing)
  }
}

// `from` is another step than the mandatory one, and an order can't get to that from `target`.
pub spec fn turns_off(diagram: Diagram, step: Str, from: Str, target: Str) -> Bool {
  from != step and not leads(diagram, target, step, none)
}

// From `first`, an order can now get to this step outside the lane, after only side steps.
pub spec fn leaves_lane_at(
  was: Diagram,
  now: Diagram,
  step: Str,
  old_target: Str,
  first: Str,
  landing: Str,
) -> Bool {
  lands_at(was, now, step, first, landing) and not leads(was, old_target, landing, none)
}

// From the landing, some later step outside the lane comes before the mandatory one.
pub spec fn comes_out_past(
  was: Diagram,
  now: Diagram,
  step: Str,
  from: Str,
  old_target: Str,
  landing: Str,
) -> Bool {
  any to: Text {
    is_later(was, step, from, to)
      and not leads(was, old_target, to, none)
      and comes_before(now, step, landing, to)
  }
}

// It comes after the step for an order at `from`, and an order from the start needn't pass it
// first.
pub spec fn is_later(diagram: Diagram, step: Str, from: Str, to: Str) -> Bool {
  comes_after(diagram, step, from, to) and leads(diagram, diagram.start, step, to)
}

// A transition that turned off, and whose orders can now leave its lane for each of the `landings`.
data Exit { link: Link, from: Text, first: Text, lane: Set<Text>, landings: Set<Text> }

// The exits ahead of the mandatory step, in the order of the new diagram.
fn exits_before(
  was: Diagram,
  now: Diagram,
  relabeled: Relabeled,
  step: Str,
  side: Diagram,
) -> List<Exit> {
  proved require are_old_targets(relabeled, was, now), are_side_steps(side, was, now, step)
  claim every exit in result { is_exit(was, now, step, exit) }
  claim every link: Link {
    if is_rejoin(was, now, step, link) {
      any exit in result { exit.link == link }
    }
  }

  upstream = paths.upstream_of(was, step)
  var exits = List<Exit>()
  links = now.links()
  for at, (link, first) in links {
    invariant every exit in exits { is_exit(was, now, step, exit) }
    invariant every i in 0..at {
      if is_rejoin(was, now, step, links[i].0) {
        any exit in exits { exit.link == links[i].0 }
      }
    }

    :transition(Transition { from, .. }) = link else continue
    prove old_target_of(was, relabeled, link) == former_target(was, now, link)
    old_target = old_target_of(was, relabeled, link) else continue
    proof rejoin_turns_off(was, now, step, link)
    if from == step or not upstream.has(from) or upstream.has(old_target) { continue }

    lane = reached(was, old_target)
    landings = side_ways.landings_from(was, now, step, side, first).difference(lane)
    if not landings.is_empty() { exits.push(Exit { link, from, first, lane, landings }) }
  }

  exits
}

spec fn is_exit(was: Diagram, now: Diagram, step: Str, exit: Exit) -> Bool {
  :transition(transition) = exit.link else return false
  old_target = former_target(was, now, exit.link) else return false
  first = now.target(exit.link) else return false
  has_lane = every id: Text { exit.lane.has(id) == leads(was, old_target, id, none) }
  is_turnoff = exit.from == transition.from and turns_off(was, step, exit.from, old_target)
  is_turnoff and has_lane and every id: Text {
    exit.landings.has(id) == leaves_lane_at(was, now, step, old_target, first, id)
  }
}

// The path along the first exit that rejoins beyond the step, to the nearest step that shows it.
pub fn find(was: Diagram, now: Diagram, relabeled: Relabeled, step: Str) -> List<Text>? {
  proved require are_old_targets(relabeled, was, now)
  claim (result is none) == has_none(was, now, step)

  side = side_ways.side_steps(was, now, step)
  exits = exits_before(was, now, relabeled, step, side)
  if exits.is_empty() { return none }  // This saves the searches below.

  order = step_order.search(was, now, step, exits, it => it.landings)
  for at, exit in exits {
    invariant every i in 0..at { not is_rejoin(was, now, step, exits[i].link) }

    later = later_steps(was, step, exit, order)
    proof shows_a_rejoin(was, now, step, exit, later, order)
    if order.is_any_early(exit.landings, later) {
      return [exit.from] + order.nearest_way(side, now, exit.first, exit.landings, later)
    }
  }

  none
}

// The later steps outside the exit's lane.
fn later_steps(was: Diagram, step: Str, exit: Exit, order: StepOrder) -> Set<Text> {
  proved require order.has_sources(was, step)
  claim every to: Text {
    result.has(to) == (is_later(was, step, exit.from, to) and not exit.lane.has(to))
  }

  claim every to in result { leads(was, step, to, none) }

  order.steps_after(was, step, exit.from)
    .filter(to => order.sources[to].has(was.start) and not exit.lane.has(to))
}

// An exit is a rejoin exactly when a later step is early for one of its landings.
proof fn shows_a_rejoin(
  was: Diagram,
  now: Diagram,
  step: Str,
  exit: Exit,
  later: Set<Text>,
  order: StepOrder,
) {
  require is_exit(was, now, step, exit)
  require every to: Text {
    later.has(to) == (is_later(was, step, exit.from, to) and not exit.lane.has(to))
  }

  require every to in later { leads(was, step, to, none) }
  require every landing in exit.landings { order.early.has(landing) }
  require order.has_early_steps(was, now, step)
  claim is_rejoin(was, now, step, exit.link)
    == any landing in exit.landings { order.early[landing].has_any(later) }

  old_target = former_target(was, now, exit.link) else return
  prove every landing in exit.landings {
    order.early[landing].has_any(later)
      == comes_out_past(was, now, step, exit.from, old_target, landing)
  }

  // Without these, the search for this proof is long and only just succeeds.
  first = now.target(exit.link) else return
  prove is_rejoin(was, now, step, exit.link) == any landing: Text {
    leaves_lane_at(was, now, step, old_target, first, landing)
      and comes_out_past(was, now, step, exit.from, old_target, landing)
  }

  prove every landing: Text {
    if leaves_lane_at(was, now, step, old_target, first, landing)
        and comes_out_past(was, now, step, exit.from, old_target, landing) {
      exit.landings.has(landing) and order.early[landing].has_any(later)
    }
  }
}

proof fn rejoin_turns_off(was: Diagram, now: Diagram, step: Str, link: Link) {
  claim if is_rejoin(was, now, step, link) {
    link is :transition(it)
      and leads(was, it.from, step, none)
      and former_target(was, now, link) is some(target)
      and not leads(was, target, step, none)
  }
}
