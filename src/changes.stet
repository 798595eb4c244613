// Recognizes what someone did to a diagram, from how it was (`base`) and how it is (`edited`).
import graph
import json { Json }
import ./diagram { Diagram, Label, Link, StepId, Transition }
import ./paths
import ./relabels { Relabel }

pub type Change =
  | step_inserted(Insertion)
  | step_added(OfStep)
  | step_removed(OfStep)
  | step_renamed(Rename)
  | ending_changed(OfStep)
  | bypass(Bypass)
  | relabeled(Relabel)
  | transition_added(OfLink)
  | transition_removed(OfLink)
  | redirected(OfLink)

pub Change is Json { tag = :member("kind") }

// New steps that lie along a link, before the step that it used to point at.
pub data Insertion { steps: List<StepId>, along: Link, before: StepId }
pub data OfStep { step: StepId }
pub data Rename { step: StepId, old_name: Text, new_name: Text }
pub data Bypass { link: Link, to: StepId, skips: List<Text> }
pub data OfLink { link: Link, to: StepId }

pub fn between(base: Diagram, edited: Diagram) -> List<Change> {
  var changes = List<Change>(), relabeled_base = copy base
  for relabel in relabels.between(base, edited) {
    relabeled_base.relabel(relabel.transition, relabel.new_label)
    changes.push(:relabeled(relabel))
  }

  var inserted = Set<StepId>()
  for change in link_changes(relabeled_base, edited) {
    if change is :step_inserted(found) { inserted.extend(found.steps) }
    changes.push(change)
  }

  for id, step in edited.steps {
    if base.steps.get(id) is some(was) {
      if step.name != was.name {
        changes.push(:step_renamed(Rename { step: id, old_name: was.name, new_name: step.name }))
      }

      if step.is_ending != was.is_ending { changes.push(:ending_changed(OfStep { step: id })) }
    } else if not inserted.has(id) {
      changes.push(:step_added(OfStep { step: id }))
    }
  }

  for id, _ in base.steps {
    if not edited.steps.has(id) { changes.push(:step_removed(OfStep { step: id })) }
  }

  changes
}

// The transitions of a step that was added or removed are part of that change, so they're left out.
fn link_changes(base: Diagram, edited: Diagram) -> List<Change> {
  var changes = List<Change>()
  for (link, to) in edited.links() {
    if not base.has_source_of(link) or base.target(link) == to { continue }
    if insertion(base, edited, link) is some(found) {
      changes.push(:step_inserted(found))
    } else if skipped_steps(base, link, to) is some(skips) {
      changes.push(:bypass(Bypass { link, to, skips }))
    } else if base.target(link) is none {
      changes.push(:transition_added(OfLink { link, to }))
    } else {
      changes.push(:redirected(OfLink { link, to }))
    }
  }

  for (link, to) in base.links() {
    if edited.has_source_of(link) and edited.target(link) is none {
      changes.push(:transition_removed(OfLink { link, to }))
    }
  }

  changes
}

// Returns none unless the link now leads through new steps to where it led before.
pub fn insertion(base: Diagram, edited: Diagram, link: Link) -> Insertion? {
  claim if result is some(found) {
    edited.target(link) is some(first)
      and not base.steps.has(first)
      and every id in found.steps { not base.steps.has(id) }
  }

  before = try base.target(link)
  detour = detour_from(base, edited, try edited.target(link))
  if detour.new_steps.is_empty() or not detour.landings.has(before) { return none }

  // A side branch, such as a new way to cancel, isn't along the link.
  var sources = Map<StepId, List<StepId>>()
  for id in detour.new_steps {
    for _, target in edited.steps[id].transitions { sources.get_or_insert(target, []).push(id) }
  }

  on_the_way = graph.reachable([before], id => sources.get(id) else [])
  Insertion { steps: detour.new_steps.filter(id => on_the_way.has(id)).keys(), along: link, before }
}

// The new steps that an order may pass, and the old ones at which it may land after them.
data Detour { new_steps: Set<StepId> = Set(), landings: Set<StepId> = Set() }

fn detour_from(base: Diagram, edited: Diagram, first: StepId) -> Detour {
  claim every id in result.new_steps { not base.steps.has(id) }
  claim if base.steps.has(first) { result.new_steps.is_empty() }

  var detour = Detour {}, waiting: List<StepId> = [first]
  while waiting.pop() is some(id) {
    invariant every added in detour.new_steps { not base.steps.has(added) }
    invariant if base.steps.has(first) {
      detour.new_steps.is_empty() and every next in waiting { next == first }
    }

    if base.steps.has(id) {
      detour.landings.add(id)
    } else if edited.steps.get(id) is some(step) and detour.new_steps.add(id) {
      waiting.append(step.transitions.values())
    }
  }

  detour
}

// The steps that an order used to pass on its shortest way from the link to `to`, if there were
// any.
fn skipped_steps(base: Diagram, link: Link, to: Str) -> List<Text>? {
  var path = match (base.target(link), link) {
    (some(first), _) => try paths.shortest_path(base, first, to)
    (none, :transition(added)) => copy (try paths.shortest_path(base, added.from, to))[1..]
    (none, :start) => panic("every diagram has a start")
  }

  _ = path.pop()
  if path.is_empty() { none } else { path }
}
