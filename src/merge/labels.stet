// Transitions that a side relabeled.
part of merge

// Gives a relabeled transition its new label in all three diagrams, so that the other passes know
// it for the same one.
fn Sides.align_labels(edit self, edit referee: Referee) {
  claim keeps_client_additions(old self, self)

  by_vendor = Map.of(relabels.between(@base, @vendor), it => (it.transition, it.new_label))
  by_client = Map.of(relabels.between(@base, @client), it => (it.transition, it.new_label))
  for transition in Set.of(by_vendor.keys() + by_client.keys()) {
    Transition { from, label } = transition
    vendors = label_in(@vendor, transition, by_vendor)
    clients = label_in(@client, transition, by_client)
    subject = Subject { kind: :label, step: from, label }
    side = changed_side(some(label), vendors, clients)
      else referee.decide(subject, labeling(vendors), labeling(clients))
    (winning, losing) = if side is :vendor { (vendors, clients) } else { (clients, vendors) }

    // Against a removal, the relabeled transition counts as a new one, which stays or goes.
    old_label = losing else continue
    new_label = winning else {
      @of(side.other()).steps[from].transitions.swap_remove(old_label)
      continue
    }

    // If the other side has that label on another transition, the two are left to be disputed.
    link: Link = :transition(Transition { from, label: new_label })
    if old_label != new_label and @of(side.other()).target(link) is not none { continue }

    @base.relabel(transition, new_label)
    @of(side.other()).relabel(Transition { from, label: old_label }, new_label)
  }
}

// Returns none if this side removed the transition, but kept its step.
fn label_in(
  diagram: Diagram,
  transition: Transition,
  new_labels: Map<Transition, Label>,
) -> Label? {
  if new_labels.get(transition) is some(new_label) { return new_label }
  step = diagram.steps.get(transition.from) else return transition.label
  if step.transitions.has(transition.label) { transition.label } else { none }
}

fn labeling(label: Label?) -> Text {
  if label is some(text) { "labeled it {text}" } else { "removed it" }
}
