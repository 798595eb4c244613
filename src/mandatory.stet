// Whether an upgrade opens a way around a mandatory step. `was` is the client's diagram, and `now`
// is the one that would replace it.
import ./relabels
import ./diagram { Diagram, Step, StepId, Transition }
import ./paths { leads, reached }
import ./problems { AtStep, Problem, WayAround }
import ./rejoins
import ./shortcuts

// The step is still there, and an order has to pass it wherever it had to before. Nor can an order
// end anywhere new without passing it.
pub spec fn stays_mandatory(was: Diagram, now: Diagram, step: Str) -> Bool {
  stays_on_every_way = every old_from: Text {
    every new_from: Text {
      if is_origin(was, now, old_from, new_from) {
        stays_on_the_way(was, now, step, old_from, new_from)
      }
    }
  }

  now.steps.has(step) and stays_on_every_way and opens_no_ending(was, now, step)
}

// The harm that a mark is there to prevent: if no order could end without the step, none can now.
pub proof fn no_order_ends_without_it(was: Diagram, now: Diagram, step: Str) {
  require stays_mandatory(was, now, step)
  require every id, last in was.steps { not (last.is_ending and leads(was, was.start, id, step)) }

  claim every id, last in now.steps { not (last.is_ending and leads(now, now.start, id, step)) }
}

// An order may set out from the start, from a step or along a transition. That puts it at
// `old_from` in the old diagram, and at `new_from` in the new.
pub spec fn is_origin(was: Diagram, now: Diagram, old_from: Str, new_from: Str) -> Bool {
  (old_from == was.start and new_from == now.start)
    or any id, source in was.steps { is_origin_at(id, source, now, old_from, new_from) }
}

pub spec fn is_origin_at(
  id: Str,
  source: Step,
  now: Diagram,
  old_from: Str,
  new_from: Str,
) -> Bool {
  if old_from == id and new_from == id { return true }
  kept = now.steps.get(id) else return false
  any label, target in source.transitions {
    old_from == target
      and kept.transitions.get(label) is some(new_target)
      and new_from == new_target
  }
}

// Wherever an order could get from `old_from` only through the step, it can't get from `new_from`
// without it.
pub spec fn stays_on_the_way(
  was: Diagram,
  now: Diagram,
  step: Str,
  old_from: Str,
  new_from: Str,
) -> Bool {
  every to: Text {
    if leads(was, old_from, to, none) and not leads(was, old_from, to, step) {
      not leads(now, new_from, to, step)
    }
  }
}

pub spec fn opens_no_ending(was: Diagram, now: Diagram, step: Str) -> Bool {
  every id, last in now.steps {
    if last.is_ending and leads(now, now.start, id, step) {
      was.steps.get(id)?.is_ending == true and leads(was, was.start, id, step)
    }
  }
}

// One problem for each of the steps that doesn't stay mandatory, that a shortcut goes past, or
// beyond which orders that had turned off rejoin.
pub fn problems(was: Diagram, now: Diagram, steps: Set<StepId>) -> List<Problem> {
  claim if result.is_empty() {
    every step in steps { stays_mandatory(was, now, step) }
  }

  claim if result.is_empty() {
    relabeled = shortcuts.relabeled(was, now)
    every step in steps { shortcuts.has_none(was, now, relabeled, step) }
  }

  claim if result.is_empty() {
    relabeled = shortcuts.relabeled(was, now)
    every step in steps { rejoins.has_none(was, now, relabeled, step) }
  }

  (origins, relabeled) = (origins_to_compare(was, now), shortcuts.relabeled(was, now))
  exits = rejoins.exits_before(was, now, relabeled, steps)
  var found = List<Problem>()
  for step in steps {
    invariant if found.is_empty() {
      every done in steps { _rest.has(done) or stays_mandatory(was, now, done) }
    }

    invariant if found.is_empty() {
      every done in steps {
        _rest.has(done) or shortcuts.has_none(was, now, relabeled, done)
      }
    }

    invariant if found.is_empty() {
      every done in steps {
        _rest.has(done) or rejoins.has_none(was, now, relabeled, done)
      }
    }

    if not now.steps.has(step) {
      found.push(:mandatory_removed(AtStep { step }))
    } else if way_around(was, now, step, origins) is some(path) {
      found.push(:mandatory_bypassed(WayAround { step, path }))
    } else if shortcuts.find(was, now, relabeled, step) is some(path) {
      found.push(:mandatory_bypassed(WayAround { step, path }))
    } else if rejoins.find(was, now, proof_only(relabeled), step, exits) is some(path) {
      found.push(:mandatory_bypassed(WayAround { step, path }))
    }
  }

  found
}

// It also has each transition that was relabeled, which `is_origin` takes for a different one.
fn origins_to_compare(was: Diagram, now: Diagram) -> Set<(Text, Text)> {
  claim every old_from: Text {
    every new_from: Text {
      if is_origin(was, now, old_from, new_from) { result.has((old_from, new_from)) }
    }
  }

  var origins = relabeled_origins(was, now)
  origins.add((was.start, now.start))
  for id, source in was.steps {
    invariant origins.has((was.start, now.start))
    invariant every done, seen in was.steps {
      _rest.has(done) or has_origins_at(origins, done, seen, now)
    }

    origins.add_all(origins_at(id, source, now))
  }

  origins
}

spec fn has_origins_at(origins: Set<(Text, Text)>, id: Str, source: Step, now: Diagram) -> Bool {
  every old_from: Text {
    every new_from: Text {
      if is_origin_at(id, source, now, old_from, new_from) { origins.has((old_from, new_from)) }
    }
  }
}

fn origins_at(id: Str, source: Step, now: Diagram) -> Set<(Text, Text)> {
  claim has_origins_at(result, id, source, now)

  var origins = Set<(Text, Text)>()
  origins.add((id, id))
  kept = now.steps.get(id) else return origins
  for label, target in source.transitions {
    invariant origins.has((id, id))
    invariant every done, seen in source.transitions {
      if not _rest.has(done) and kept.transitions.get(done) is some(next) {
        origins.has((seen, next))
      }
    }

    if kept.transitions.get(label) is some(new_target) { origins.add((target, new_target)) }
  }

  origins
}

fn relabeled_origins(was: Diagram, now: Diagram) -> Set<(Text, Text)> {
  var origins = Set<(Text, Text)>()
  for relabel in relabels.between(was, now) {
    Transition { from, label } = relabel.transition
    origins.add(
      (was.steps[from].transitions[label], now.steps[from].transitions[relabel.new_label])
    )
  }

  origins
}

fn way_around(was: Diagram, now: Diagram, step: Str, origins: Set<(Text, Text)>) -> List<Text>? {
  claim if result is none {
    opens_no_ending(was, now, step)
      and every origin in origins { stays_on_the_way(was, now, step, origin.0, origin.1) }
  }

  for (old_from, new_from) in origins {
    if opened_step(was, now, step, old_from, new_from) is some(to) {
      return lead_in(was, now, old_from, new_from) + path_around(now, step, new_from, to)
    }
  }

  path_around(now, step, now.start, try opened_ending(was, now, step))
}

// If the origin is a transition that was pointed elsewhere, the path begins with its step, so that
// the client can tell which one it is.
fn lead_in(was: Diagram, now: Diagram, old_from: Str, new_from: Str) -> List<Text> {
  if old_from == new_from or (old_from == was.start and new_from == now.start) { return [] }
  for id, source in was.steps {
    kept = now.steps.get(id) else continue
    led_there = source.transitions.any((_, target) => target == old_from)
    if led_there and kept.transitions.any((_, target) => target == new_from) { return [id] }
  }

  panic("any other origin is a transition")
}

fn path_around(diagram: Diagram, step: Str, from: Str, to: Str) -> List<Text> {
  paths.shortest_path(diagram, from, to, step) else panic("a search has just found this path")
}

// The nearest step that was behind the mandatory one, and no longer is.
fn opened_step(was: Diagram, now: Diagram, step: Str, old_from: Str, new_from: Str) -> Text? {
  claim (result is none) == stays_on_the_way(was, now, step, old_from, new_from)

  open_before = reached(was, old_from, step)
  opened = reached(now, new_from, step).filter(to => not open_before.has(to))
  if opened.is_empty() { return none }  // This saves a search.

  ahead = reached(was, old_from)
  for to in opened {
    if ahead.has(to) { return to }
  }

  none
}

fn opened_ending(was: Diagram, now: Diagram, step: Str) -> Text? {
  claim (result is none) == opens_no_ending(was, now, step)

  (open_before, open_now) = (reached(was, was.start, step), reached(now, now.start, step))
  for id, last in now.steps {
    was_open_ending = was.steps.get(id)?.is_ending == true and open_before.has(id)
    if last.is_ending and open_now.has(id) and not was_open_ending { return id }
  }

  none
}
