// Which transitions were relabeled between two diagrams, `was` and `now`. The merge and the checks
// on mandatory steps both follow a transition through its change of label.
import ./diagram { Diagram, Label, Link, Step, StepId, Transition, new_steps }
import ./paths { leads, reached }

pub data Relabel { transition: Transition, new_label: Label }

// The two labels match each other, and neither matches a third.
pub spec fn is_relabel(
  was: Diagram,
  now: Diagram,
  from: StepId,
  label: Label,
  new_label: Label,
) -> Bool {
  is_only_new = every other: Label {
    other == new_label or not is_match(was, now, from, label, other)
  }

  is_only_old = every other: Label {
    other == label or not is_match(was, now, from, other, new_label)
  }

  is_match(was, now, from, label, new_label) and is_only_new and is_only_old
}

// The step has lost one label and gained the other, which leads to the same place, perhaps through
// new steps.
pub spec fn is_match(
  was: Diagram,
  now: Diagram,
  from: StepId,
  label: Label,
  new_label: Label,
) -> Bool {
  before = was.steps.get(from) else return false
  after = now.steps.get(from) else return false
  old_target = before.transitions.get(label) else return false
  first = after.transitions.get(new_label) else return false
  not after.transitions.has(label)
    and not before.transitions.has(new_label)
    and was.steps.has(old_target)
    and leads(new_steps(was, now), first, old_target, none)
}

// Where a link pointed in `was`, under its old label if it was relabeled. It's none for a new link.
pub spec fn former_target(was: Diagram, now: Diagram, link: Link) -> StepId? {
  opaque

  claim if was.target(link) is not none { result == was.target(link) }
  claim if link is :transition(it) {
    every label: Label {
      if is_relabel(was, now, it.from, label, it.label) {
        result == was.steps[it.from].transitions.get(label)
      }
    }
  }

  claim if was.target(link) is none and result is not none {
    link is :transition(it) and any label: Label { is_relabel(was, now, it.from, label, it.label) }
  }

  if was.target(link) is some(target) { return target }
  :transition(it) = link else return none
  source = try was.steps.get(it.from)
  label = try source.transitions.keys()
    .first_where(label => is_relabel(was, now, it.from, label, it.label))
  source.transitions.get(label)
}

// The old target of each transition that was relabeled, under its new label.
pub type Relabeled = Map<Link, StepId>

pub spec fn are_old_targets(relabeled: Relabeled, was: Diagram, now: Diagram) -> Bool {
  every link: Link {
    relabeled.get(link)
      == if was.target(link) is none { former_target(was, now, link) } else { none }
  }
}

pub fn old_targets(was: Diagram, now: Diagram) -> Relabeled {
  claim are_old_targets(result, was, now)

  var targets: Relabeled = Map()
  found = between(was, now)
  for at, relabel in found {
    invariant every link, target in targets {
      was.target(link) is none and former_target(was, now, link) == target
    }

    invariant every i in 0..at { targets.has(found[i].new_link()) }

    Transition { from, label } = relabel.transition
    targets[relabel.new_link()] = was.steps[from].transitions[label]
  }

  prove every link: Link {
    every label: Label {
      if link is :transition(it) and is_relabel(was, now, it.from, label, it.label) {
        targets.has(link)
      }
    }
  } by {
    if link is :transition(it) {
      prove found.has(Relabel {
        transition: Transition { from: it.from, label },
        new_label: it.label,
      })
    }
  }

  targets
}

// Looks up the link's `former_target`, given what `old_targets` found.
pub fn old_target_of(was: Diagram, relabeled: Relabeled, link: Link) -> StepId? {
  was.target(link) else relabeled.get(link)
}

pub fn Relabel.new_transition(self) -> Transition {
  Transition { from: @transition.from, label: @new_label }
}

pub fn Relabel.new_link(self) -> Link { :transition(@new_transition()) }

pub fn between(was: Diagram, now: Diagram) -> List<Relabel> {
  claim every it in result {
    is_relabel(was, now, it.transition.from, it.transition.label, it.new_label)
  }

  claim every it: Relabel {
    if is_relabel(was, now, it.transition.from, it.transition.label, it.new_label) {
      result.has(it)
    }
  }

  added = new_steps(was, now)
  var found = List<Relabel>()
  for from, _ in was.steps {
    invariant every it in found {
      is_relabel(was, now, it.transition.from, it.transition.label, it.new_label)
    }

    invariant every it: Relabel {
      if is_relabel(was, now, it.transition.from, it.transition.label, it.new_label) {
        _rest.has(it.transition.from) or found.has(it)
      }
    }

    for new_label, label in old_labels(was, now, added, from) {
      found.push(Relabel { transition: Transition { from, label }, new_label })
    }
  }

  found
}

// The old label of each of the step's relabeled transitions, under its new one.
fn old_labels(was: Diagram, now: Diagram, added: Diagram, from: StepId) -> Map<Label, Label> {
  proved require identical(added, new_steps(was, now))
  claim every label: Label {
    every new_label: Label {
      (result.get(new_label) == label) == is_relabel(was, now, from, label, new_label)
    }
  }

  var found = Map<Label, Label>()
  before = was.steps.get(from) else return found
  after = now.steps.get(from) else return found
  gone = before.transitions.filter(
    (label, target) => not after.transitions.has(label) and was.steps.has(target)
  )
  ahead = ahead_of_new_labels(before, after, added)
  prove every label: Label {
    every new_label: Label {
      is_match(was, now, from, label, new_label) == is_pair(gone, ahead, label, new_label)
    }
  }

  for new_label, _ in ahead {
    invariant every done, label in found { is_relabel(was, now, from, label, done) }
    invariant every label: Label {
      every done: Label {
        if is_relabel(was, now, from, label, done) { _rest.has(done) or found.get(done) == label }
      }
    }

    matched = old_label(gone, ahead, new_label)
    prove every label: Label {
      (matched == label) == is_relabel(was, now, from, label, new_label)
    } by {
      prove (matched == label) == is_sole_pair(gone, ahead, label, new_label)
      prove is_sole_pair(gone, ahead, label, new_label)
        == is_relabel(was, now, from, label, new_label)
    }

    if matched is some(label) { found[new_label] = label }
  }

  found
}

fn old_label(gone: Map<Label, StepId>, ahead: Map<Label, Set<Text>>, new_label: Label) -> Label? {
  require ahead.has(new_label)
  claim every label: Label {
    (result == label) == is_sole_pair(gone, ahead, label, new_label)
  }

  ids = ahead[new_label]
  label = try sole_label(gone, target => ids.has(target))
  old_target = gone[label]
  if sole_label(ahead, others => others.has(old_target)) is none { none } else { label }
}

spec fn is_sole_pair(
  gone: Map<Label, StepId>,
  ahead: Map<Label, Set<Text>>,
  label: Label,
  new_label: Label,
) -> Bool {
  is_only_new = every other: Label { other == new_label or not is_pair(gone, ahead, label, other) }
  is_only_old = every other: Label { other == label or not is_pair(gone, ahead, other, new_label) }
  is_pair(gone, ahead, label, new_label) and is_only_new and is_only_old
}

spec fn is_pair(
  gone: Map<Label, StepId>,
  ahead: Map<Label, Set<Text>>,
  label: Label,
  new_label: Label,
) -> Bool {
  gone.get(label) is some(target) and ahead.get(new_label) is some(ids) and ids.has(target)
}

// For each label that the step has gained, the steps that it leads to through those in `added`.
fn ahead_of_new_labels(before: Step, after: Step, added: Diagram) -> Map<Label, Set<Text>> {
  claim every label: Label {
    result.has(label) == (after.transitions.has(label) and not before.transitions.has(label))
  }

  claim every label, ids in result {
    every to: Text {
      ids.has(to) == leads(added, after.transitions[label], to, none)
    }
  }

  var ahead = Map<Label, Set<Text>>()
  for label, first in after.transitions {
    invariant every done: Label {
      ahead.has(done)
        == (after.transitions.has(done)
          and not before.transitions.has(done)
          and not _rest.has(done))
    }

    if not before.transitions.has(label) { ahead[label] = reached(added, first) }
  }

  ahead
}

// Returns none unless exactly one label's value passes the test.
fn sole_label<T>(values: Map<Label, T>, passes: fn(T) -> Bool) -> Label? {
  claim if result is some(sole) {
    values.has(sole) and every label, value in values { passes(value) == (label == sole) }
  }

  claim if result is none {
    every label, value in values {
      if passes(value) {
        any other, its in values { other != label and passes(its) }
      }
    }
  }

  var found: Label? = none
  for label, value in values {
    invariant if found is some(sole) { values.has(sole) and not _rest.has(sole) }
    invariant every done, seen in values { _rest.has(done) or passes(seen) == (found == done) }

    if not passes(value) { continue }
    if found is not none { return none }
    found = label
  }

  found
}
