// A three-way merge of diagrams. It proposes a draft, whose paths are for others to check.
//
// The early passes rewrite the two sides so that they agree wherever their changes can be combined.
// The last pass takes each part from whichever side changed it.
part merge/insertions, merge/labels, merge/removals

import ./changes { Insertion }
import ./diagram { Diagram, Label, Link, Step, StepId, Transition }
import ./disputes { Choices, Dispute, Referee, Side, Subject }
import ./relabels

// `base` is the revision of the standard that both the vendor and the client changed.
pub data Sides { base: Diagram, vendor: Diagram, client: Diagram }

pub data Draft { diagram: Diagram, disputes: List<Dispute> }

pub fn merge(take sides: Sides, mandatory: Set<StepId>, choices: Choices) -> Draft {
  // No step that the client added is lost, whatever is chosen.
  claim every id, _ in old sides.client.steps {
    (old sides.base).steps.has(id) or result.diagram.steps.has(id)
  }

  var referee = Referee { choices }
  sides.align_labels(edit referee)
  sides.carry_insertions(remover: :vendor, staying: mandatory)
  sides.carry_insertions(remover: :client, staying: Set())
  sides.settle_removals(mandatory, edit referee)
  sides.chain_insertions()
  diagram = sides.combine(edit referee)
  Draft { diagram, disputes: referee.unsettled }
}

spec fn keeps_client_additions(before: Sides, after: Sides) -> Bool {
  every id: StepId {
    if before.is_client_addition(id) { after.is_client_addition(id) }
  }
}

spec fn Sides.is_client_addition(self, id: StepId) -> Bool {
  @client.steps.has(id) and not @base.steps.has(id)
}

fn Sides.of(self, side: Side) -> edit Diagram {
  match side {
    :vendor => @vendor
    :client => @client
  }
}

// The side whose value goes into the merge, or none if they changed it in different ways.
fn changed_side<T: Equal>(base: T, vendor: T, client: T) -> Side? {
  if vendor == base or vendor == client { :client } else if client == base { :vendor } else { none }
}

fn Sides.combine(self, edit referee: Referee) -> Diagram {
  claim every id: StepId {
    if @is_client_addition(id) { result.steps.has(id) }
  }

  start = @combine_link(:start, edit referee) else panic("both sides have a start")
  var steps = Map<StepId, Step>()
  for id, step in @client.steps {
    if @vendor.steps.get(id) is some(vendors) {
      steps[id] = @combine_step(id, vendors, step, edit referee)
    } else if not @base.steps.has(id) {
      steps[id] = step
    }
  }

  // A new step of the vendor's is left out if the client chose against every way to it.
  var waiting = Diagram { start, steps }.links().map(((_, target)) => target)
  while waiting.pop() is some(id) {
    if steps.has(id) or @base.steps.has(id) { continue }
    step = @vendor.steps.get(id) else continue
    waiting.append(step.transitions.values())
    steps[id] = step
  }

  Diagram { start, steps }
}

fn Sides.combine_step(self, id: StepId, vendor: Step, client: Step, edit referee: Referee) -> Step {
  base = @base.steps.get(id) else {
    // Two new steps may share an id by chance, so their parts are never mixed.
    if vendor == client { return client }
    side = referee.decide(Subject { kind: :addition, step: id }, adding(vendor), adding(client))
    return @of(side).steps[id]
  }

  naming_side = changed_side(base.name, vendor.name, client.name) else referee.decide(
    Subject { kind: :name, step: id },
    "named it {vendor.name}",
    "named it {client.name}",
  )

  var step = Step {
    name: @of(naming_side).steps[id].name,
    is_ending: if client.is_ending == base.is_ending { vendor.is_ending } else { client.is_ending },
  }

  for label in Set.of(client.transitions.keys() + vendor.transitions.keys()) {
    link: Link = :transition(Transition { from: id, label })
    if @combine_link(link, edit referee) is some(target) { step.transitions[label] = target }
  }

  step
}

// Returns none if the merge has no such link.
fn Sides.combine_link(self, link: Link, edit referee: Referee) -> StepId? {
  (vendor, client) = (@vendor.target(link), @client.target(link))
  side = changed_side(@base.target(link), vendor, client)
    else referee.decide(disputes.link_subject(link), pointing(vendor), pointing(client))
  @of(side).target(link)
}

fn pointing(target: StepId?) -> Text {
  if target is some(id) { "pointed it at {id}" } else { "removed it" }
}

fn adding(step: Step) -> Text {
  if step.is_ending { return "added {step.name}, an ending" }
  transitions = step.transitions.map((label, target) => "{label} to {target}").join(", ")
  "added {step.name}, with transitions {transitions}"
}
