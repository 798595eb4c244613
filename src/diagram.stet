// A workflow diagram: steps, and labeled transitions between them. A Diagram may be broken, as a
// request's or a half-finished merge's can be.
import json { Json }

// A step keeps its id through every revision and in every client's version. That's how a renamed
// step is told from a new one.
pub type StepId = Text
  where is_step_id(it), "must be 1 to 64 ASCII letters, digits, hyphens or underscores"

pub type Name = Text where not it.is_blank() and it.size <= 200, "must be 1 to 200 bytes, not blank"

pub type Label = Text
  where not it.is_blank() and it.size <= 100, "must be 1 to 100 bytes, not blank"

fn is_step_id(text: Str) -> Bool {
  1 <= text.size <= 64 and text.bytes.all(b => b.is_letter() or b.is_digit() or b is '-' | '_')
}

// `transitions` says which step each label leads to.
pub data Step { name: Name, is_ending: Bool = false, transitions: Map<Label, StepId> = Map() }

pub data Diagram { start: StepId, steps: Map<StepId, Step> }
pub Diagram is Json

// Something that points at a step. The start is one, so that a step can be inserted there too.
pub type Link = start | transition(Transition)
pub Link is Json { tag = :member("kind") }

pub data Transition { from: StepId, label: Label }

// Returns none if the diagram has no such link.
pub fn Diagram.target(self, link: Link) -> StepId? {
  match link {
    :start => @start
    :transition(transition) => (try @steps.get(transition.from)).transitions.get(transition.label)
  }
}

// Points a link at a step, unless the diagram lacks the step that it would leave from.
pub fn Diagram.set_target(edit self, link: Link, target: StepId) {
  match link {
    :start => @start = target
    :transition(transition) => if edit @steps.get(transition.from) is some(step) {
      step.transitions[transition.label] = target
    }
  }
}

// Whether the diagram has the step that the link would leave from.
pub fn Diagram.has_source_of(self, link: Link) -> Bool {
  if link is :transition(transition) { @steps.has(transition.from) } else { true }
}

// Each link, with the step that it points at.
pub fn Diagram.links(self) -> List<(Link, StepId)> {
  claim every entry in result { @target(entry.0) == entry.1 }
  claim every link: Link {
    if @target(link) is some(target) { result.has((link, target)) }
  }

  var links: List<(Link, StepId)> = [(:start, @start)]
  for from, step in @steps {
    invariant every link: Link {
      if @target(link) is some(to) and not (link is :transition(it) and _rest.has(it.from)) {
        links.has((link, to))
      }
    }

    for label, target in step.transitions {
      links.push((:transition(Transition { from, label }), target))
    }
  }

  links
}

// Gives a transition another label, if it exists.
pub fn Diagram.relabel(edit self, transition: Transition, new_label: Label) {
  edit step = @steps.get(transition.from) else return
  target = step.transitions.swap_remove(transition.label) else return
  step.transitions[new_label] = target
}

// Only the steps that `now` added, so a path stops where it lands at an old one.
pub fn new_steps(was: Diagram, now: Diagram) -> Diagram {
  claim every id: Text {
    identical(result.steps.get(id), if was.steps.has(id) { none } else { now.steps.get(id) })
  }

  Diagram { start: now.start, steps: now.steps.filter((id, _) => not was.steps.has(id)) }
}

// Only the steps that `now` removed, so a path stops where it lands at one that's kept.
pub fn removed_steps(was: Diagram, now: Diagram) -> Diagram {
  claim every id: Text {
    identical(result.steps.get(id), if now.steps.has(id) { none } else { was.steps.get(id) })
  }

  Diagram { start: was.start, steps: was.steps.filter((id, _) => not now.steps.has(id)) }
}
