// Whether an upgrade adds a shortcut past a mandatory step. Each link is judged by where it lands,
// so a way around that the client already has excuses no other. `was` is the client's diagram, and
// `now` is the one that would replace it.
import ./diagram { Diagram, Link }
import ./paths { Path, is_path, leads }
import ./relabels { Relabeled, are_old_targets, former_target, old_target_of }
import ./side_ways { are_side_steps, lands_at }
import ./step_order { comes_after, comes_before }

pub spec fn has_none(was: Diagram, now: Diagram, step: Str) -> Bool {
  every link: Link {
    every landing: Text {
      if is_landing(was, now, step, link, landing) {
        not lands_past(was, now, step, origin_of(was, now, link), landing)
      }
    }
  }
}

// The harm that this is there to prevent: if one route has the step somewhere in its middle, no
// transition is added from its first step to its last. The client's other routes don't matter, and
// nor does how orders get to this one.
pub proof fn no_new_transition_jumps_it(
  was: Diagram,
  now: Diagram,
  route: [Text],
  at: Int,
  link: Link,
  to: Str,
) {
  require 0 < at < route.size - 1, has_none(was, now, route[at])
  require is_path(was, route, route[0], to, none), was.steps.has(to)
  require every i in 0..route.size {
    every j in 0..i { route[i] != route[j] }
  }

  require link is :transition(it) and it.from == route[0]
  require former_target(was, now, link) is none
  claim now.target(link) != to

  paths.is_witness(was, Path { steps: route[..at + 1] }, route[0], route[at], to)
  paths.is_witness(was, Path { steps: route[at..] }, route[at], to, route[0])
  if now.target(link) == to {
    side_ways.shows_a_landing(was, now, route[at], Path { steps: [to] }, to, to)
  }

  prove comes_after(was, route[at], route[0], to) and comes_before(now, route[at], to, to)
}

// The link now lands at this step of the client's, directly or through side steps. Its old target
// doesn't count.
pub spec fn is_landing(was: Diagram, now: Diagram, step: Str, link: Link, landing: Str) -> Bool {
  first = now.target(link) else return false
  is_checked(was, now, step, link, first)
    and former_target(was, now, link) != landing
    and lands_at(was, now, step, first, landing)
}

// The link is the start, or leaves a step of the client's. A mark doesn't protect the step's own
// verdict, so one of its transitions only counts if it forks, and still lands at its old target.
pub spec fn is_checked(was: Diagram, now: Diagram, step: Str, link: Link, first: Str) -> Bool {
  :transition(it) = link else return true
  if it.from != step { return was.steps.has(it.from) }
  former_target(was, now, link) is some(target) and lands_at(was, now, step, first, target)
}

// The link's old target, or the step that it leaves if the upgrade adds it.
pub spec fn origin_of(was: Diagram, now: Diagram, link: Link) -> Text {
  match link {
    :start => was.start
    :transition(it) => former_target(was, now, link) else it.from
  }
}

// Some step that came after the mandatory one, from the origin, comes before it from the landing.
pub spec fn lands_past(was: Diagram, now: Diagram, step: Str, origin: Str, landing: Str) -> Bool {
  any to: Text {
    comes_after(was, step, origin, to) and comes_before(now, step, landing, to)
  }
}

// A link that now lands at steps other than its old target. `origin` is that target, or the step
// that the link leaves if it had none.
data ChangedLink { link: Link, origin: Text, first: Text, landings: Set<Text> }

// The path along the first link that's a shortcut, as far as the nearest step that shows it.
pub fn find(was: Diagram, now: Diagram, relabeled: Relabeled, step: Str) -> List<Text>? {
  proved require are_old_targets(relabeled, was, now)
  claim (result is none) == has_none(was, now, step)

  side = side_ways.side_steps(was, now, step)
  changes = changed_links(was, now, relabeled, step, side)
  if changes.is_empty() { return none }  // This saves the searches below.

  order = step_order.search(was, now, step, changes, it => it.landings)
  for at, changed in changes {
    invariant every i in 0..at {
      every landing in changes[i].landings {
        not lands_past(was, now, step, changes[i].origin, landing)
      }
    }

    after = order.steps_after(was, step, changed.origin)
    prove every landing in changed.landings { order.early.has(landing) }
    prove every to in after { leads(was, step, to, none) }
    prove every landing in changed.landings {
      order.early[landing].has_any(after) == lands_past(was, now, step, changed.origin, landing)
    }

    if order.is_any_early(changed.landings, after) {
      source: List<Text> = if changed.link is :transition(it) { [it.from] } else { [] }
      return source + order.nearest_way(side, now, changed.first, changed.landings, after)
    }
  }

  none
}

// The changed links whose orders had the mandatory step ahead of them, in the order of the new
// diagram.
fn changed_links(
  was: Diagram,
  now: Diagram,
  relabeled: Relabeled,
  step: Str,
  side: Diagram,
) -> List<ChangedLink> {
  proved require are_old_targets(relabeled, was, now), are_side_steps(side, was, now, step)
  claim every changed in result { is_changed_link(was, now, step, changed) }
  claim every link: Link {
    every landing: Text {
      if is_landing(was, now, step, link, landing)
          and leads(was, origin_of(was, now, link), step, none) {
        any changed in result { changed.link == link }
      }
    }
  }

  upstream = paths.upstream_of(was, step)
  var changes = List<ChangedLink>()
  links = now.links()
  for at, (link, first) in links {
    invariant every changed in changes { is_changed_link(was, now, step, changed) }
    invariant every i in 0..at {
      every landing: Text {
        if is_landing(was, now, step, links[i].0, landing)
            and leads(was, origin_of(was, now, links[i].0), step, none) {
          any changed in changes { changed.link == links[i].0 }
        }
      }
    }

    if not was.has_source_of(link) { continue }
    old_target = old_target_of(was, relabeled, link)
    prove old_target == former_target(was, now, link)
    origin = old_target else if link is :transition(it) { it.from } else { was.start }
    if not upstream.has(origin) { continue }

    all_landings = side_ways.landings_from(was, now, step, side, first)
    if is_new_verdict(step, link, old_target, all_landings) { continue }

    landings = all_landings.filter(id => old_target != id)
    prove every landing: Text {
      landings.has(landing) == is_landing(was, now, step, link, landing)
    }

    if landings.is_empty() { continue }
    changes.push(ChangedLink { link, origin, first, landings })
  }

  changes
}

// Whether the link is one of the mandatory step's own transitions, and was added or pointed
// elsewhere. Its orders have just passed the step, and a mark doesn't protect what it decided. One
// that still lands at its old target has only gained a fork, which may be a shortcut.
fn is_new_verdict(step: Str, link: Link, old_target: Text?, landings: Set<Text>) -> Bool {
  keeps_target = old_target is some(target) and landings.has(target)
  link is :transition(it) and it.from == step and not keeps_target
}

spec fn is_changed_link(was: Diagram, now: Diagram, step: Str, changed: ChangedLink) -> Bool {
  changed.origin == origin_of(was, now, changed.link) and every landing: Text {
    changed.landings.has(landing) == is_landing(was, now, step, changed.link, landing)
  }
}
