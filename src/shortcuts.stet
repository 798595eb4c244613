// Whether an upgrade adds a shortcut past a mandatory step. Each link is judged by where it lands,
// so a way around that the client already has excuses no other. `was` is the client's diagram, and
// `now` is the one that would replace it.
import ./changes
import ./diagram { Diagram, Link, StepId, Transition }
import ./paths { leads }

// The old target of each transition that was relabeled, under its new label.
pub type Relabeled = Map<Link, StepId>

pub fn relabeled(was: Diagram, now: Diagram) -> Relabeled {
  Map.of(changes.relabels(was, now), relabel => {
    Transition { from, label } = relabel.transition
    link: Link = :transition(Transition { from, label: relabel.new_label })
    (link, was.steps[from].transitions[label])
  })
}

pub spec fn has_none(was: Diagram, now: Diagram, relabeled: Relabeled, step: Str) -> Bool {
  every link: Link { not is_shortcut(was, now, relabeled, step, link) }
}

// An order that takes the link used to have the mandatory step ahead of it, and now lands where it
// can't get there until it has been at a step that used to come afterwards.
pub spec fn is_shortcut(
  was: Diagram,
  now: Diagram,
  relabeled: Relabeled,
  step: Str,
  link: Link,
) -> Bool {
  first = now.target(link) else return false
  if link is :transition(it) and not leads(was, was.start, it.from, step) { return false }

  old_target = was.target(link) else relabeled.get(link)
  origin = old_target else if link is :transition(it) { it.from } else { was.start }
  any landing, _ in was.steps {
    old_target != landing
      and leads(new_steps(was, now), first, landing, none)
      and any to, _ in was.steps {
        comes_after(was, step, origin, to) and comes_before(now, step, landing, to)
      }
  }
}

// An order at `from` can get to the step without passing `to`, and on to `to` without coming back.
pub spec fn comes_after(diagram: Diagram, step: Str, from: Str, to: Str) -> Bool {
  leads(diagram, from, step, to)
    and leads(diagram, step, to, if from == step { none } else { from })
}

// An order at `from` is at `to` or can get there, but can't get to the step first.
pub spec fn comes_before(diagram: Diagram, step: Str, from: Str, to: Str) -> Bool {
  leads(diagram, from, to, none) and not leads(diagram, from, step, to)
}

// Only the steps that the upgrade adds, so a path stops where it lands at one of the client's.
pub fn new_steps(was: Diagram, now: Diagram) -> Diagram {
  claim every id: Text {
    identical(result.steps.get(id), if was.steps.has(id) { none } else { now.steps.get(id) })
  }

  Diagram { start: now.start, steps: now.steps.filter((id, _) => not was.steps.has(id)) }
}
