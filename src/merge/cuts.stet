// Finds the steps that one side cut out, where the other side only inserted steps after them. If B
// is cut out of A -> B -> C, those inserted steps can be carried to between A and C.
import ../changes { Insertion }
import ../diagram { Diagram, Link, StepId, Transition, new_steps, removed_steps }
import ../paths

// The other side's steps after `step` begin at `first`, and lead on to `next`. They belong on each
// of the `links`, whose orders used to pass the step and still go on to `next`.
pub data Cut { step: StepId, first: StepId, next: StepId, links: List<CutLink> }

pub data CutLink { link: Link, others_change: OthersChange }

// What the other side did to a link that led to the step.
pub type OthersChange = unchanged | inserted(Insertion) | redirected_or_removed

// One side's removals. The first three diagrams have their labels aligned, and the last two are the
// base and that side as they were before.
pub data Removals {
  base: read Diagram,
  remover: read Diagram,
  other: read Diagram,
  unaligned_base: read Diagram,
  unaligned_remover: read Diagram,
  staying: read Set<StepId>,  // Their removal is always disputed.
}

// A removal that isn't among these is left for a dispute, if the other side changed the step.
pub fn Removals.cuts(self) -> List<Cut> {
  claim every cut in result { @is_about_removed_steps(cut) }

  var cuts = List<Cut>()
  for step, _ in @base.steps {
    if @remover.steps.has(step) or @staying.has(step) { continue }
    insertion = sole_insertion(@base, @other, step) else continue
    first = @other.target(insertion.along) else panic("an insertion is along a link")
    if @remover.steps.has(first) { continue }  // The remover has those steps too.

    if @verdict_on(step, insertion.before) is :carried(links) {
      cuts.push(Cut { step, first, next: insertion.before, links })
    }
  }

  cuts
}

// Returns none unless the only change to the step is an insertion along one of its transitions.
fn sole_insertion(base: Diagram, edited: Diagram, id: StepId) -> Insertion? {
  was = base.steps[id]
  var step = try edited.steps.get(id)
  changed = was.transitions.filter((label, target) => step.transitions.get(label) != target)
  [label] = changed.keys() else return none
  step.transitions[label] = was.transitions[label]
  if step != was { return none }
  changes.insertion(base, edited, :transition(Transition { from: id, label }))
}

type Verdict =
  | carried(List<CutLink>)
  | not_cut_out  // No link into the step now goes straight to the next one.
  | in_doubt(Doubt)

// Why a link's orders might get to the next step without passing the carried ones.
type Doubt =
  | has_new_label          // The link is gone, and a new label at its step leads there.
  | goes_by_old_step       // It now leads there through another old step.
  | came_by_other_removal  // It came through a removed step that's disputed, or also led elsewhere.

fn Removals.verdict_on(self, step: StepId, next: StepId) -> Verdict {
  proved require not @remover.steps.has(step)
  claim if result is :carried(links) {
    every it in links {
      @led_to_removed_step(it.link) and it.has_only_new_steps(@base)
    }
  }

  ways_in = @ways_into(step)
  if not ways_in.links.any(link => @goes_straight_past(link, step, next)) { return :not_cut_out }

  ways_on = @ways_on(ways_in.links, next)
  for link in ways_in.links {
    if @doubt_about(link, ways_in, ways_on) is some(doubt) { return :in_doubt(doubt) }
  }

  going_on = ways_in.links.filter(link => ways_on.is_direct(@remover.target(link)))
  :carried(going_on.map(link => CutLink { link, others_change: @others_change(link) }))
}

// How orders used to get to a removed step.
data WaysIn {
  step: StepId,
  removed: Diagram,     // all of the removed steps
  upstream: Set<Text>,  // this one, and the removed steps that led to it
  links: List<Link>,    // from a kept step into those, unless both sides now agree on the link
}

fn Removals.ways_into(self, step: StepId) -> WaysIn {
  proved require not @remover.steps.has(step)
  claim every link in result.links { @led_to_removed_step(link) }

  removed = removed_steps(@base, @remover)
  upstream = paths.upstream_of(removed, step)
  entries = @base.links().filter(((link, target)) => {
    upstream.has(target)
      and @remover.has_source_of(link)
      and @remover.target(link) != @other.target(link)
  })

  WaysIn { step, removed, upstream, links: entries.map(((link, _)) => link) }
}

// This is what shows that the step was cut out, and not replaced or dropped.
fn Removals.goes_straight_past(self, link: Link, step: StepId, next: StepId) -> Bool {
  @base.target(link) == step
    and @remover.target(link) == next
    and @others_change(link) is not :redirected_or_removed
}

fn Removals.others_change(self, link: Link) -> OthersChange {
  claim if result is :inserted(ahead) {
    every id in ahead.steps { not @base.steps.has(id) }
  }

  if @other.target(link) == @base.target(link) { return :unchanged }
  :inserted(changes.insertion(@base, @other, link) else return :redirected_or_removed)
}

// The steps of the remover's from which an order now gets to the next one.
data WaysOn {
  direct: Set<Text>,       // through new steps alone
  by_old_step: Set<Text>,  // through another old step
}

fn WaysOn.is_direct(self, target: StepId?) -> Bool { target is some(id) and @direct.has(id) }

fn Removals.ways_on(self, ways_in: [Link], next: StepId) -> WaysOn {
  // An order that comes to the source of a way in has its way chosen afresh, so it doesn't count.
  var onward = copy @remover
  for link in ways_in {
    if link is :transition(it) { onward.steps.swap_remove(it.from) }
  }

  old_steps = paths.upstream_of(onward, next).filter(id => @base.steps.has(id) and id != next)
  added = new_steps(@base, @remover)
  WaysOn {
    direct: paths.upstream_of(added, next),
    by_old_step: paths.upstream_of_any(added, old_steps),
  }
}

fn Removals.doubt_about(self, link: Link, ways_in: WaysIn, ways_on: WaysOn) -> Doubt? {
  target = @remover.target(link) else {
    // Its orders may now take any new label, even one that counts as another transition's.
    leads_on =
      @targets_of_new_labels(link).any(to => ways_on.direct.has(to) or ways_on.by_old_step.has(to))
    return if leads_on { :has_new_label } else { none }
  }

  if ways_on.by_old_step.has(target) { return :goes_by_old_step }
  if ways_on.direct.has(target) and not @came_only_by_cuts(link, ways_in) {
    return :came_by_other_removal
  }

  none
}

// Where the labels lead that the remover added to the step that the link leaves.
fn Removals.targets_of_new_labels(self, link: Link) -> List<StepId> {
  :transition(Transition { from, .. }) = link else panic("the start can't be removed")
  old_labels = @unaligned_base.steps[from].transitions
  @unaligned_remover.steps[from].transitions
    .filter((label, _) => not old_labels.has(label))
    .values()
}

// Whether any removed steps on the link's way to the step go without a dispute, and led nowhere
// else.
fn Removals.came_only_by_cuts(self, link: Link, ways_in: WaysIn) -> Bool {
  old_target = @base.target(link) else panic("a way in is a link of the base")
  paths.reached(ways_in.removed, old_target, ways_in.step).all(id => {
    ways_in.upstream.has(id)
      and not @staying.has(id)
      and @other.steps.get(id) == @base.steps.get(id)
  })
}

// Carrying the cut only touches a removed step, links that led to one, and the other side's new
// steps.
pub spec fn Removals.is_about_removed_steps(self, cut: Cut) -> Bool {
  @base.steps.has(cut.step) and not @remover.steps.has(cut.step) and every it in cut.links {
    @led_to_removed_step(it.link) and it.has_only_new_steps(@base)
  }
}

pub spec fn Removals.led_to_removed_step(self, link: Link) -> Bool {
  @base.target(link) is some(target) and not @remover.steps.has(target)
}

pub spec fn CutLink.has_only_new_steps(self, base: Diagram) -> Bool {
  :inserted(ahead) = @others_change else return true
  every id in ahead.steps { not base.steps.has(id) }
}
