// Where an order can get to while it's off the way to a mandatory step. `was` is the client's
// diagram, and `now` is the one that would replace it.
//
// A side step is a new one, or one of the client's that didn't lead to the mandatory step. An
// upgrade may give it a way back, but that doesn't excuse its other ways on. So the checks follow
// an order through every side step.
import ./diagram { Diagram }
import ./paths { Path, is_path, leads, reached }

// From `first`, an order can now get to this step of the client's after only side steps.
pub spec fn lands_at(was: Diagram, now: Diagram, step: Str, first: Str, landing: Str) -> Bool {
  was.steps.has(landing)
    and any path: Path { is_side_way(was, now, step, path.steps, first, landing) }
}

pub spec fn is_side_way(
  was: Diagram,
  now: Diagram,
  step: Str,
  steps: [Text],
  first: Str,
  landing: Str,
) -> Bool {
  is_path(now, steps, first, landing, none)
    and every i in 0..steps.size - 1 { not leads(was, steps[i], step, none) }
}

// Only the side steps, so a path stops where it lands at any other.
pub fn side_steps(was: Diagram, now: Diagram, step: Str) -> Diagram {
  claim are_side_steps(result, was, now, step)

  upstream = paths.upstream_of(was, step)
  Diagram { start: now.start, steps: now.steps.filter((id, _) => not upstream.has(id)) }
}

pub spec fn are_side_steps(side: Diagram, was: Diagram, now: Diagram, step: Str) -> Bool {
  every id: Text {
    identical(side.steps.get(id), if leads(was, id, step, none) { none } else { now.steps.get(id) })
  }
}

// Nearest first.
pub fn landings_from(
  was: Diagram,
  now: Diagram,
  step: Str,
  side: Diagram,
  first: Str,
) -> Set<Text> {
  proved require are_side_steps(side, was, now, step)
  claim every id: Text { result.has(id) == lands_at(was, now, step, first, id) }

  reached(side, first).filter(id => was.steps.has(id))
}

pub proof fn shows_a_landing(
  was: Diagram,
  now: Diagram,
  step: Str,
  way: Path,
  first: Str,
  landing: Str,
) {
  require was.steps.has(landing), is_side_way(was, now, step, way.steps, first, landing)
  claim lands_at(was, now, step, first, landing)
}
