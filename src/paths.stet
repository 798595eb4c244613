// Paths through a diagram. The spec functions say what a path is, and the search is proved to find
// the steps that some path leads to, and no others.
import ./diagram { Diagram, Step, StepId }

pub spec data Path { steps: List<Text> }

pub spec fn has_transition(diagram: Diagram, from: Str, to: Str) -> Bool {
  diagram.steps.get(from) is some(step) and any _, target in step.transitions { target == to }
}

pub spec fn is_path(diagram: Diagram, steps: [Text], from: Str, to: Str, avoided: Str?) -> Bool {
  if steps.size == 0 or steps[0] != from or steps[steps.size - 1] != to { return false }
  is_connected = every i in 1..steps.size { has_transition(diagram, steps[i - 1], steps[i]) }
  is_connected and every step in steps { avoided != step }
}

// Whether an order can get from one step to another without being at `avoided`, even at either end.
pub spec fn leads(diagram: Diagram, from: Str, to: Str, avoided: Str?) -> Bool {
  any path: Path { is_path(diagram, path.steps, from, to, avoided) }
}

// The start is one of its steps, and so is each transition's target.
pub spec fn is_closed(diagram: Diagram) -> Bool {
  diagram.steps.has(diagram.start) and every _, step in diagram.steps {
    every _, target in step.transitions { diagram.steps.has(target) }
  }
}

// The steps that an order can get to without being at `avoided`, nearest first.
pub fn reached(diagram: Diagram, from: Str, avoided: Str? = none) -> Set<Text> {
  claim every to: Text { result.has(to) == leads(diagram, from, to, avoided) }

  var starts = Set<Text>()
  if avoided == from { return starts }
  starts.add(from)
  reached_from_any(diagram, starts, avoided)
}

spec fn any_leads(diagram: Diagram, starts: Set<Text>, to: Str, avoided: Str?) -> Bool {
  any from in starts { leads(diagram, from, to, avoided) }
}

fn reached_from_any(diagram: Diagram, starts: Set<Text>, avoided: Str?) -> Set<Text> {
  proved require every from in starts { avoided != from }
  claim every to: Text { result.has(to) == any_leads(diagram, starts, to, avoided) }

  var found = copy starts, done = 0
  prove every from in starts { leads(diagram, from, from, avoided) } by {
    leads_to_itself(diagram, from, avoided)
  }

  while done < found.size {
    invariant 0 <= done <= found.size and found.has_all(starts)
    invariant every id in found { any_leads(diagram, starts, id, avoided) }
    invariant every i in 0..done { has_successors(diagram, found, found.key_at(i), avoided) }

    spec current = found.key_at(done)
    if diagram.steps.get(found.key_at(done)) is some(step) {
      for _, target in step.transitions {
        invariant done < found.size and found.has_all(starts) and found.key_at(done) == current
        invariant every id in found { any_leads(diagram, starts, id, avoided) }
        invariant every i in 0..done { has_successors(diagram, found, found.key_at(i), avoided) }
        invariant every other, next in step.transitions {
          _rest.has(other) or avoided == next or found.has(next)
        }

        if avoided != target {
          prove every from in starts {
            if leads(diagram, from, current, avoided) { leads(diagram, from, target, avoided) }
          } by {
            leads_further(diagram, from, current, target, avoided)
          }

          found.add(target)
        }
      }
    }

    done += 1
  }

  prove every from in starts {
    every to: Text {
      if leads(diagram, from, to, avoided) { found.has(to) }
    }
  } by {
    no_path_leaves(diagram, found, from, avoided)
  }

  found
}

// The steps from which an order can get to `to`.
pub fn upstream_of(diagram: Diagram, to: Str) -> Set<Text> {
  claim every from: Text { result.has(from) == leads(diagram, from, to, none) }

  var targets = Set<Text>()
  targets.add(to)
  upstream_of_any(diagram, targets)
}

pub fn upstream_of_any(diagram: Diagram, targets: Set<Text>) -> Set<Text> {
  claim every from: Text {
    result.has(from) == any to in targets { leads(diagram, from, to, none) }
  }

  backward = reversed(diagram)
  prove every from: Text {
    every to in targets {
      leads(backward, to, from, none) == leads(diagram, from, to, none)
    }
  } by {
    // A path in either diagram, read backward, is a path in the other.
    leads_back(diagram, backward, from, to, none)
    leads_back(backward, diagram, to, from, none)
  }

  reached_from_any(backward, targets, none)
}

// For each step in `avoided`, the steps from which an order can get to `to` without being at it.
pub fn leading_to(diagram: Diagram, to: Str, avoided: Set<Text>) -> Map<Text, Set<Text>> {
  claim every id: Text { result.has(id) == avoided.has(id) }
  claim every id, sources in result {
    every from: Text { sources.has(from) == leads(diagram, from, to, id) }
  }

  backward = reversed(diagram)
  var found = Map<Text, Set<Text>>()
  for id in avoided {
    prove every from: Text {
      leads(backward, to, from, id) == leads(diagram, from, to, id)
    } by {
      // A path in either diagram, read backward, is a path in the other.
      leads_back(diagram, backward, from, to, id)
      leads_back(backward, diagram, to, from, id)
    }

    found[id] = reached(backward, to, id)
  }

  found
}

// Each transition is turned around, and labeled with the step that it then leads to.
fn reversed(diagram: Diagram) -> Diagram {
  claim is_reverse(diagram, result)

  var backward = Diagram { start: diagram.start, steps: Map() }
  for id, step in diagram.steps {
    invariant is_labeled_by_target(backward)
    invariant every from: Text {
      every to: Text {
        has_transition(backward, to, from)
          == (has_transition(diagram, from, to) and not _rest.has(from))
      }
    }

    add_ways_back(edit backward, id, step)
  }

  backward
}

fn add_ways_back(edit backward: Diagram, id: StepId, step: Step) {
  proved require is_labeled_by_target(backward)
  claim is_labeled_by_target(backward)
  claim every from: Text {
    every to: Text {
      has_transition(backward, to, from)
        == (has_transition(old backward, to, from)
          or (from == id and any _, target in step.transitions { target == to }))
    }
  }

  for _, target in step.transitions {
    invariant is_labeled_by_target(backward)
    invariant every from: Text {
      every to: Text {
        has_transition(backward, to, from)
          == (has_transition(old backward, to, from)
            or (from == id
              and any label, seen in step.transitions { seen == to and not _rest.has(label) }))
      }
    }

    backward.steps.get_or_insert(target, Step { name: target }).transitions[id] = id
  }
}

spec fn is_labeled_by_target(diagram: Diagram) -> Bool {
  every _, step in diagram.steps {
    every label, target in step.transitions { label == target }
  }
}

spec fn is_reverse(diagram: Diagram, backward: Diagram) -> Bool {
  every from: Text {
    every to: Text {
      has_transition(backward, to, from) == has_transition(diagram, from, to)
    }
  }
}

// A path with the fewest steps, including both of its ends.
pub fn shortest_path(diagram: Diagram, from: Str, to: Str, avoided: Str? = none) -> List<Text>? {
  nearest_first = reached(diagram, from, avoided)
  if not nearest_first.has(to) { return none }

  var previous = Map<Text, Text>()
  for id in nearest_first {
    step = diagram.steps.get(id) else continue
    for _, target in step.transitions { _ = previous.get_or_insert(target, id) }
  }

  var path: List<Text> = [to]
  while path[path.size - 1] != from { path.push(previous[path[path.size - 1]]) }
  path.reversed()
}

spec fn has_successors(diagram: Diagram, set: Set<Text>, id: Str, avoided: Str?) -> Bool {
  step = diagram.steps.get(id) else return true
  every _, target in step.transitions { avoided == target or set.has(target) }
}

pub proof fn is_witness(diagram: Diagram, path: Path, from: Str, to: Str, avoided: Str?) {
  require is_path(diagram, path.steps, from, to, avoided)
  claim leads(diagram, from, to, avoided)
}

pub proof fn leads_to_itself(diagram: Diagram, id: Str, avoided: Str?) {
  require avoided != id
  claim leads(diagram, id, id, avoided)

  is_witness(diagram, Path { steps: [id] }, id, id, avoided)
}

proof fn leads_further(diagram: Diagram, from: Str, via: Str, to: Str, avoided: Str?) {
  require leads(diagram, from, via, avoided), has_transition(diagram, via, to), avoided != to
  claim leads(diagram, from, to, avoided)
  prove every path: Path {
    if is_path(diagram, path.steps, from, via, avoided) { leads(diagram, from, to, avoided) }
  } by {
    is_witness(diagram, Path { steps: path.steps + [to] }, from, to, avoided)
  }
}

pub proof fn leads_from(diagram: Diagram, from: Str, via: Str, to: Str, avoided: Str?) {
  require has_transition(diagram, from, via), leads(diagram, via, to, avoided), avoided != from
  claim leads(diagram, from, to, avoided)

  prove every path: Path {
    if is_path(diagram, path.steps, via, to, avoided) { leads(diagram, from, to, avoided) }
  } by {
    is_witness(diagram, Path { steps: [from] + path.steps }, from, to, avoided)
  }
}

pub proof fn leads_on(diagram: Diagram, from: Str, via: Str, to: Str) {
  require leads(diagram, from, via, none), leads(diagram, via, to, none)
  claim leads(diagram, from, to, none)

  prove every there: Path {
    every onward: Path {
      if is_path(diagram, there.steps, from, via, none)
          and is_path(diagram, onward.steps, via, to, none) {
        leads(diagram, from, to, none)
      }
    }
  } by {
    is_witness(diagram, Path { steps: there.steps + onward.steps[1..] }, from, to, none)
  }
}

pub proof fn ends_at_steps(diagram: Diagram, from: Str, to: Str, avoided: Str?) {
  require is_closed(diagram), diagram.steps.has(from), leads(diagram, from, to, avoided)
  claim diagram.steps.has(to)

  prove every path: Path {
    if is_path(diagram, path.steps, from, to, avoided) { diagram.steps.has(to) }
  } by {
    if path.steps.size > 1 {
      points_at_a_step(diagram, path.steps[path.steps.size - 2], to)
    }
  }
}

proof fn points_at_a_step(diagram: Diagram, from: Str, to: Str) {
  require is_closed(diagram), has_transition(diagram, from, to)
  claim diagram.steps.has(to)
}

proof fn leads_back(diagram: Diagram, backward: Diagram, from: Str, to: Str, avoided: Str?) {
  require is_reverse(diagram, backward)
  claim if leads(diagram, from, to, avoided) { leads(backward, to, from, avoided) }

  prove every path: Path {
    if is_path(diagram, path.steps, from, to, avoided) { leads(backward, to, from, avoided) }
  } by {
    is_witness(backward, Path { steps: path.steps.reversed() }, to, from, avoided)
  }
}

proof fn no_path_leaves(diagram: Diagram, set: Set<Text>, from: Str, avoided: Str?) {
  require set.has(from), every id in set { has_successors(diagram, set, id, avoided) }
  claim every to: Text {
    if leads(diagram, from, to, avoided) { set.has(to) }
  }

  prove every to: Text {
    every path: Path {
      if is_path(diagram, path.steps, from, to, avoided) { set.has(to) }
    }
  } by {
    stays_inside(diagram, set, path.steps, from, to, avoided)
  }
}

proof fn stays_inside(
  diagram: Diagram,
  set: Set<Text>,
  steps: [Text],
  from: Str,
  to: Str,
  avoided: Str?,
) {
  require set.has(from), every id in set { has_successors(diagram, set, id, avoided) }
  require is_path(diagram, steps, from, to, avoided)
  claim set.has(to)
  decreases steps.size

  if steps.size > 1 {
    stays_inside(diagram, set, steps[..steps.size - 1], from, steps[steps.size - 2], avoided)
  }
}
