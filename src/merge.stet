// A three-way merge of diagrams. It proposes a draft, whose paths are for others to check.
//
// The early passes rewrite the two sides so that they agree wherever their changes can be combined.
// The last pass takes each part from whichever side changed it.
part merge/additions, merge/insertions, merge/labels, merge/promises, merge/removals

import ./changes { Insertion }
import ./diagram { Diagram, Label, Link, Step, StepId, Transition, new_steps }
import ./disputes { Choices, Dispute, Referee, Side, Subject }
import ./merge/cuts { Cut, CutLink, Removals }
import ./paths
import ./relabels { Relabel, is_relabel }

// `base` is the revision of the standard that both the vendor and the client changed.
pub data Sides { base: Diagram, vendor: Diagram, client: Diagram }

pub data Draft { diagram: Diagram, disputes: List<Dispute> }

pub fn merge(take sides: Sides, mandatory: Set<StepId>, choices: Choices) -> Draft {
  // No step that the client added is lost, whatever is chosen.
  claim every id, _ in old sides.client.steps {
    (old sides.base).steps.has(id) or result.diagram.steps.has(id)
  }

  // Whatever else is in dispute, a change that only one side made comes through.
  claim every id: StepId {
    if (old sides).is_kept(id) { (old sides).takes_step_changes(id, result.diagram) }
  }

  claim every link: Link {
    if (old sides).has_kept_ends(link) and not (old sides).is_relabeled(link) {
      (old sides).takes_link_change(link, result.diagram)
    }
  }

  claim (old sides).has_vendors_steps(result.diagram)

  // The client's step stays on its link even if the vendor redirects or removes that.
  claim every link: Link {
    if (old sides).has_kept_ends(link)
        and not (old sides).is_relabeled(link)
        and (old sides).has_only_clients_step(link)
        and never_picks_vendor(choices) {
      result.diagram.target(link) == (old sides).client.target(link)
    }
  }

  given = copy sides
  var referee = Referee { choices }
  late_labels = sides.align_labels(edit referee)
  sides.carry_insertions(remover: :vendor, staying: mandatory, unaligned: given)
  sides.carry_insertions(remover: :client, staying: Set(), unaligned: given)
  sides.settle_removals(mandatory, edit referee)
  spec settled = sides
  prove keeps_steps(given, settled)
  prove every link: Link {
    if given.has_kept_ends(link) and not given.is_relabeled(link) {
      keeps_link(given, settled, link) and settled.has_kept_source(link)
    }
  }

  sides.chain_insertions()
  prove keeps_steps(given, sides) and identical(referee.choices, choices)
  var diagram = sides.combine(given.clashing_ids(), edit referee)
  give_labels(edit diagram, late_labels)
  Draft { diagram, disputes: referee.unsettled }
}

spec fn keeps_client_additions(before: Sides, after: Sides) -> Bool {
  every id: StepId {
    if before.is_client_addition(id) { after.is_client_addition(id) }
  }
}

spec fn Sides.is_client_addition(self, id: StepId) -> Bool {
  @client.steps.has(id) and not @base.steps.has(id)
}

fn Sides.of(self, side: Side) -> edit Diagram {
  match side {
    :vendor => @vendor
    :client => @client
  }
}

// The side whose value goes into the merge, or none if they changed it in different ways.
fn changed_side<T: Equal>(base: T, vendor: T, client: T) -> Side? {
  if vendor == base or vendor == client { :client } else if client == base { :vendor } else { none }
}

fn Sides.combine(self, clashing_ids: Set<StepId>, edit referee: Referee) -> Diagram {
  claim every id: StepId {
    if @is_client_addition(id) { result.steps.has(id) }
  }

  claim every id: StepId {
    if @is_kept(id) { @takes_step_changes(id, result) }
  }

  claim every link: Link {
    if @has_kept_source(link) { @is_combined(link, old referee.choices, result.target(link)) }
  }

  claim @has_vendors_steps(result)

  start = @combine_link(:start, edit referee) else panic("both sides have a start")
  var steps = Map<StepId, Step>()
  for id, step in @client.steps {
    invariant identical(referee.choices, old referee.choices)
    invariant every done: StepId {
      if @is_client_addition(done) { _rest.has(done) or steps.has(done) }
    }

    invariant every done: StepId {
      if @is_kept(done) {
        _rest.has(done)
          or (steps.get(done) is some(made) and @is_combined_step(done, old referee.choices, made))
      }
    }

    if @vendor.steps.get(id) is some(vendors) {
      steps[id] = @combine_step(id, vendors, step, clashing_ids.has(id), edit referee)
    } else if not @base.steps.has(id) {
      steps[id] = step
    }
  }

  @with_vendors_steps(Diagram { start, steps })
}

// A new step of the vendor's is left out if the client chose against every way to it.
fn Sides.with_vendors_steps(self, take merged: Diagram) -> Diagram {
  claim result.start == old merged.start and @has_vendors_steps(result)
  claim every id, step in old merged.steps { identical(result.steps.get(id), some(step)) }

  var waiting = merged.links().map(((_, target)) => target)
  while waiting.pop() is some(id) {
    invariant merged.start == old merged.start
    invariant every kept, step in old merged.steps { identical(merged.steps.get(kept), some(step)) }
    invariant every link: Link {
      if merged.target(link) is some(to) and @vendor.steps.has(to) and not @base.steps.has(to) {
        merged.steps.has(to) or waiting.has(to)
      }
    }

    if merged.steps.has(id) or @base.steps.has(id) { continue }
    step = @vendor.steps.get(id) else continue
    waiting.append(step.transitions.values())
    merged.steps[id] = step
  }

  merged
}

fn Sides.combine_step(
  self,
  id: StepId,
  vendor: Step,
  client: Step,
  is_clash: Bool,
  edit referee: Referee,
) -> Step {
  proved require identical(@vendor.steps.get(id), some(vendor)),
    identical(@client.steps.get(id), some(client))
  claim identical(referee.choices, old referee.choices)
  claim if @is_kept(id) { @is_combined_step(id, old referee.choices, result) }

  base = @base.steps.get(id) else {
    // Two new steps may share an id by chance, so their parts are never mixed.
    subject = Subject { kind: :addition, step: id }
    if is_clash {
      referee.refuse(subject, adding(vendor), adding(client), clash_advice)
      return client
    }

    if vendor == client { return client }
    return @of(referee.decide(subject, adding(vendor), adding(client))).steps[id]
  }

  naming_side = changed_side(base.name, vendor.name, client.name) else referee.decide(
    Subject { kind: :name, step: id },
    "named it {vendor.name}",
    "named it {client.name}",
  )

  var step = Step {
    name: @of(naming_side).steps[id].name,
    is_ending: if client.is_ending == base.is_ending { vendor.is_ending } else { client.is_ending },
  }

  spec named = step
  labels = Set.of(client.transitions.keys() + vendor.transitions.keys())
  prove every label: Label {
    labels.has(label) == (client.transitions.has(label) or vendor.transitions.has(label))
  }

  for label in labels {
    invariant identical(referee.choices, old referee.choices)
    invariant step.name == named.name and step.is_ending == named.is_ending
    invariant every done: Label {
      if _rest.has(done) or not labels.has(done) {
        not step.transitions.has(done)
      } else {
        @is_combined(
          :transition(Transition { from: id, label: done }),
          old referee.choices,
          step.transitions.get(done),
        )
      }
    }

    link: Link = :transition(Transition { from: id, label })
    if @combine_link(link, edit referee) is some(target) { step.transitions[label] = target }
  }

  step
}

// Returns none if the merge has no such link.
fn Sides.combine_link(self, link: Link, edit referee: Referee) -> StepId? {
  claim identical(referee.choices, old referee.choices)
  claim @is_combined(link, old referee.choices, result)

  (vendor, client) = (@vendor.target(link), @client.target(link))
  side = changed_side(@base.target(link), vendor, client)
    else referee.decide(disputes.link_subject(link), pointing(vendor), pointing(client))
  @of(side).target(link)
}

fn pointing(target: StepId?) -> Text {
  if target is some(id) { "pointed it at {id}" } else { "removed it" }
}

fn adding(step: Step) -> Text {
  if step.is_ending { return "added {step.name}, an ending" }
  transitions = step.transitions.map((label, target) => "{label} to {target}").join(", ")
  "added {step.name}, with transitions {transitions}"
}
