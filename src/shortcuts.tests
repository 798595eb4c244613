import random
import ./diagram { Transition }
import ./random_edits { any_standard, edited, pick }
import ./slow_paths { distance, gets_to, is_side_step }

// A slow model of the rule: each step that shows the link to be a shortcut, and how far it is from
// the link's new target.
fn evidence(was: Diagram, now: Diagram, step: Str, link: Link, first: Str) -> List<(Int, Text)> {
  var old_target = was.target(link), origin = copy was.start
  if link is :transition(Transition { from, label }) {
    if not was.steps.has(from) { return [] }
    for relabel in relabels.between(was, now) {
      if relabel.transition.from == from and relabel.new_label == label {
        old_target = was.target(:transition(relabel.transition))
      }
    }

    origin = old_target else from
    if from == step {
      target = old_target else return []
      if distance(now, first, target, id => is_side_step(was, step, id)) is none { return [] }
    }
  }

  var found = List<(Int, Text)>()
  for landing, _ in was.steps {
    if old_target == landing { continue }
    way_in = distance(now, first, landing, id => is_side_step(was, step, id)) else continue
    for to, _ in was.steps {
      if not gets_to(was, origin, step, to) or gets_to(now, landing, step, to) { continue }
      if distance(was, step, to, id => id == step or id != origin) is none { continue }
      if distance(now, landing, to, _ => true) is some(way_on) { found.push((way_in + way_on, to)) }
    }
  }

  found
}

test "the path follows the first shortcut to the nearest step that shows it" (seed: u32) {
  var rng = random.new(seed)
  was = edited(edit rng, any_standard(edit rng), "c", 6, [:insert, :add_transition])
  var now =
    edited(edit rng, was, "v", 5, [:insert, :relabel, :add_transition, :redirect, :add_ending])

  // New steps fork, so that one link lands in several places.
  ids = now.steps.keys()
  for id, edit added in now.steps {
    if was.steps.has(id) { continue }
    for i in 0..rng.below(4) { added.transitions["fork{i}"] = pick(edit rng, ids) }
  }

  for step, _ in was.steps {
    reported = find(was, now, relabels.old_targets(was, now), step)
    (link, first) = now.links()
        .first_where(it => not evidence(was, now, step, it.0, it.1).is_empty()) else {
      expect reported is none
      continue
    }

    var path = reported else panic("a shortcut was missed")
    if link is :transition(it) { expect path.remove(0) == it.from }
    found = evidence(was, now, step, link, first)
    expect path[0] == first and found.has((path.size - 1, path[path.size - 1]))
    expect found.all(it => it.0 >= path.size - 1)
    for i in 1..path.size {
      expect now.steps[path[i - 1]].transitions.any((_, target) => target == path[i])
    }
  }
}
