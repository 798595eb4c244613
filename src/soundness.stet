// Which diagrams are accepted.
import server/store
import ./diagram { Diagram, Step }
import ./paths { leads, reached }
import ./problems { AtStep, AtTransition, Limits, Problem }

// Checking an upgrade takes a few searches from each step.
pub const limits = Limits { max_steps: 250, max_transitions: 1_000 }

// A diagram in which no order can get lost. Only these are stored.
pub type Accepted { pub readonly diagram: Diagram }
  claim is_sound(@diagram)

pub Accepted is StandIn {
  fn stand_in(self) -> Diagram { copy @diagram }

  fn from_stand_in(take diagram: Diagram) -> Accepted? {
    if path_problems(diagram).is_empty() { Accepted { diagram } } else { none }
  }
}

pub Accepted is store.Row

pub data Unsound { problems: List<Problem> }

pub fn accept(take diagram: Diagram) -> Accepted {
  claim succeeds == (fits(old diagram) and is_sound(old diagram))
  claim if succeeds { identical(result.diagram, old diagram) }

  if not fits(diagram) { fail Unsound { problems: [:too_large(limits)] } }
  problems = path_problems(diagram)
  if not problems.is_empty() { fail Unsound { problems } }
  Accepted { diagram }
}

pub fn fits(diagram: Diagram) -> Bool {
  diagram.steps.size <= limits.max_steps
    and diagram.steps.map((_, step) => step.transitions.size).sum() <= limits.max_transitions
}

pub spec fn is_sound(diagram: Diagram) -> Bool {
  diagram.steps.has(diagram.start) and every id, step in diagram.steps {
    leads(diagram, diagram.start, id, none) and can_go_on(diagram, id, step)
  }
}

pub spec fn can_go_on(diagram: Diagram, id: Str, step: Step) -> Bool {
  has_real_targets = every _, target in step.transitions { diagram.steps.has(target) }
  stops_if_ending = not step.is_ending or step.transitions.is_empty()
  leads_to_ending(diagram, id) and has_real_targets and stops_if_ending
}

pub spec fn leads_to_ending(diagram: Diagram, id: Str) -> Bool {
  any other, last in diagram.steps { last.is_ending and leads(diagram, id, other, none) }
}

fn path_problems(diagram: Diagram) -> List<Problem> {
  claim result.is_empty() == is_sound(diagram)

  if not diagram.steps.has(diagram.start) {
    return [:missing_start(AtStep { step: diagram.start })]
  }

  (reachable, can_end) = (reached(diagram, diagram.start), steps_that_can_end(diagram))
  var problems = List<Problem>()
  for id, step in diagram.steps {
    invariant problems.is_empty() == every done, seen in diagram.steps {
      _rest.has(done) or (reachable.has(done) and can_go_on(diagram, done, seen))
    }

    if not reachable.has(id) { problems.push(:unreachable(AtStep { step: id })) }
    problems.append(onward_problems(diagram, id, step, can_end.has(id)))
  }

  problems
}

// It's one search back from all the endings, since each stored diagram is checked at every start.
fn steps_that_can_end(diagram: Diagram) -> Set<Text> {
  claim every id: Text { result.has(id) == leads_to_ending(diagram, id) }

  var endings = Set<Text>()
  for id, step in diagram.steps {
    invariant every done: Text {
      endings.has(done) == (diagram.steps.get(done)?.is_ending == true and not _rest.has(done))
    }

    if step.is_ending { endings.add(id) }
  }

  paths.upstream_of_any(diagram, endings)
}

fn onward_problems(diagram: Diagram, id: Str, step: Step, can_end: Bool) -> List<Problem> {
  proved require can_end == leads_to_ending(diagram, id)
  claim result.is_empty() == can_go_on(diagram, id, step)

  var problems = List<Problem>()
  for label, to in step.transitions {
    if not diagram.steps.has(to) {
      problems.push(:missing_step(AtTransition { from: id, label, to }))
    }
  }

  if step.is_ending and not step.transitions.is_empty() {
    problems.push(:ending_continues(AtStep { step: id }))
  }

  if not can_end { problems.push(:cannot_end(AtStep { step: id })) }
  problems
}
