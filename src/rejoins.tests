import random
import ./relabels
import ./random_edits { edited, pick }
import ./sketches { sketch }
import ./slow_paths { distance, gets_to, is_side_step }

// A slow model of the rule: each step that shows the link to go around the mandatory one, and how
// far it is from the link's new target.
fn evidence(was: Diagram, now: Diagram, step: Str, link: Link, first: Str) -> List<(Int, Text)> {
  :transition(Transition { from, label }) = link else return []
  var old_link = copy link
  for relabel in relabels.between(was, now) {
    if relabel.transition.from == from and relabel.new_label == label {
      old_link = :transition(relabel.transition)
    }
  }

  target = was.target(old_link) else return []
  outside = was.steps.keys().filter(id => distance(was, target, id, _ => true) is none)
  if from == step or not outside.has(step) { return [] }

  later = outside.filter(to => {
    gets_to(was, was.start, step, to)
      and gets_to(was, from, step, to)
      and gets_to(was, step, to, from)
  })

  var found = List<(Int, Text)>()
  for landing in outside {
    way_in = distance(now, first, landing, id => is_side_step(was, step, id)) else continue
    for to in later {
      if gets_to(now, landing, step, to) { continue }
      if distance(now, landing, to, _ => true) is some(way_on) { found.push((way_in + way_on, to)) }
    }
  }

  found
}

// Several lanes turn off its main line, which has a loop.
const turning_off = "a: on>b off>x; b: on>c off>y; c: on>d off>y; d: on>e back>b; e: on>f; f.; "
  + "x: on>y; y: on>z; z."

test "the path follows the first rejoin to the nearest step that shows it" (seed: u32) {
  var rng = random.new(seed)
  was = edited(edit rng, sketch(turning_off), "c", 3, [:add_transition, :redirect])
  var now = edited(edit rng, was, "v", 4, [:insert, :relabel, :redirect, :cut_out])

  // Steps fork, so that one lane lands in several places.
  ids = now.steps.keys()
  for i in 0..rng.below(8) {
    now.steps[pick(edit rng, ids)].transitions["fork{i}"] = pick(edit rng, ids)
  }

  for step, _ in was.steps {
    reported = find(was, now, relabels.old_targets(was, now), step)
    (link, first) = now.links()
        .first_where(it => not evidence(was, now, step, it.0, it.1).is_empty()) else {
      expect reported is none
      continue
    }

    var path = reported else panic("a rejoin was missed")
    expect link is :transition(it) and path.remove(0) == it.from
    found = evidence(was, now, step, link, first)
    expect path[0] == first and found.has((path.size - 1, path[path.size - 1]))
    expect found.all(it => it.0 >= path.size - 1)
    for i in 1..path.size {
      expect now.steps[path[i - 1]].transitions.any((_, target) => target == path[i])
    }
  }
}
