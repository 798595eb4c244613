// Whether an upgrade lets orders that had turned off ahead of a mandatory step rejoin the workflow
// beyond it. `was` is the client's diagram, and `now` is the one that would replace it. A
// transition's lane is its old target, and every step that orders could reach from there.
import ./diagram { Diagram, Link }
import ./paths { Path, is_path, leads }
import ./shortcuts { Relabeled, comes_after, comes_before }

pub spec fn has_none(was: Diagram, now: Diagram, relabeled: Relabeled, step: Str) -> Bool {
  every link: Link { not is_rejoin(was, now, relabeled, step, link) }
}

// The link is one of the client's transitions, changed or not. It turned off ahead of the step, and
// now goes around it.
pub spec fn is_rejoin(
  was: Diagram,
  now: Diagram,
  relabeled: Relabeled,
  step: Str,
  link: Link,
) -> Bool {
  :transition(transition) = link else return false
  old_target = (was.target(link) else relabeled.get(link)) else return false
  first = now.target(link) else return false
  turns_off(was, step, transition.from, old_target) and any landing: Text {
    lands_at(was, now, old_target, first, landing)
      and goes_around(was, now, step, transition.from, old_target, landing)
  }
}

// An order can get to `from` without the step, and can't get to the step from `target`.
pub spec fn turns_off(diagram: Diagram, step: Str, from: Str, target: Str) -> Bool {
  leads(diagram, diagram.start, from, step) and not leads(diagram, target, step, none)
}

// From `first`, an order can now leave the lane at `landing`, after only its steps and new ones.
pub spec fn lands_at(
  was: Diagram,
  now: Diagram,
  old_target: Str,
  first: Str,
  landing: Str,
) -> Bool {
  is_outside(was, old_target, landing) and any path: Path {
    is_path(now, path.steps, first, landing, none)
      and every i in 0..path.steps.size - 1 { not is_outside(was, old_target, path.steps[i]) }
  }
}

// It's one of the client's steps, and isn't in the lane.
pub spec fn is_outside(was: Diagram, old_target: Str, id: Str) -> Bool {
  was.steps.has(id) and not leads(was, old_target, id, none)
}

// From the landing, some later step outside the lane comes before the mandatory one.
pub spec fn goes_around(
  was: Diagram,
  now: Diagram,
  step: Str,
  from: Str,
  old_target: Str,
  landing: Str,
) -> Bool {
  any to: Text {
    is_later(was, step, from, to)
      and not leads(was, old_target, to, none)
      and comes_before(now, step, landing, to)
  }
}

// It comes after the step for an order at `from`, and an order from the start needn't pass it
// first.
pub spec fn is_later(diagram: Diagram, step: Str, from: Str, to: Str) -> Bool {
  comes_after(diagram, step, from, to) and leads(diagram, diagram.start, step, to)
}
