// New steps, which both sides may have added under one id.
part of merge

const clash_advice = "No choice settles this, since one of the two steps needs another id. "
  + "Change yours by editing your workflow, or send a corrected diagram."

// What the draft has under the id of one of the client's new steps. The vendor's may share it by
// chance, so the two steps' parts are never mixed.
fn Sides.choose_addition(
  self,
  id: StepId,
  clashing_ids: Set<StepId>,
  edit referee: Referee,
) -> Step {
  proved require @is_client_addition(id)
  claim identical(referee.choices, old referee.choices)

  client = @client.steps[id]
  vendor = @vendor.steps.get(id) else return client
  subject = Subject { kind: :addition, step: id }
  if clashing_ids.has(id) {
    referee.refuse(subject, adding(vendor), adding(client), clash_advice)
    return client
  }

  if vendor == client { return client }
  @of(referee.decide(subject, adding(vendor), adding(client))).steps[id]
}

fn adding(step: Step) -> Text {
  if step.is_ending { return "added {step.name}, an ending" }
  transitions = step.transitions.map((label, target) => "{label} to {target}").join(", ")
  "added {step.name}, with transitions {transitions}"
}

// An id clashes if its two steps are on different transitions, and also lead on to different steps.
// If either step stood in for the other, it would send that one's orders somewhere else.
fn Sides.clashing_ids(self) -> Set<StepId> {
  parting = @client.steps.filter((id, clients) => {
    vendors = @vendor.steps.get(id) else return false
    not @base.steps.has(id) and next_steps(vendors) != next_steps(clients)
  })

  if parting.is_empty() { return Set() }  // This saves the searches below.
  (vendor, client) = (with_old_labels(@base, @vendor), with_old_labels(@base, @client))
  Set.of(parting.keys())
    .filter(id => links_to(@base, vendor, client, id) != links_to(@base, client, vendor, id))
}

fn next_steps(step: Step) -> Set<StepId> { Set.of(step.transitions.values()) }

fn with_old_labels(base: Diagram, edited: Diagram) -> Diagram {
  var diagram = copy edited
  for Transition { from, label }, new_label in new_labels(base, edited) {
    diagram.relabel(Transition { from, label: new_label }, label)
  }

  diagram
}

// The links that a new step is on, which are those that lead to it directly or through other new
// steps. If it's inserted along links, it doesn't matter which of its own steps a side put first.
fn links_to(base: Diagram, own: Diagram, other: Diagram, id: StepId) -> Set<Link> {
  added = new_steps(base, own)
  (upstream, onward) = (paths.upstream_of(added, id), paths.reached(added, id))
  links = own.links().filter(((_, target)) => upstream.has(target)).map(((link, _)) => link)
  is_inserted = links.all(link => {
    not base.has_source_of(link) or (base.target(link) is some(target) and onward.has(target))
  })

  Set.of(links.filter(link => {
    :transition(Transition { from, .. }) = link else return true
    if base.steps.has(from) { return true }

    // A way back from the step, such as a retry, brings it no other orders.
    not onward.has(from) and (other.steps.has(from) or not is_inserted)
  }))
}
