// Transitions that a side relabeled.
part of merge

// Gives a relabeled transition its new label in all three diagrams, so that the other passes know
// it for the same one.
fn Sides.align_labels(edit self, edit referee: Referee) {
  claim keeps_client_additions(old self, self)
  claim keeps_steps(old self, self) and keeps_unrelabeled_links(old self, self)
  claim identical(referee.choices, old referee.choices)

  (by_vendor, by_client) = (new_labels(@base, @vendor), new_labels(@base, @client))
  var clashes = List<(Side, Transition, Label)>()
  for transition in Set.of(by_vendor.keys() + by_client.keys()) {
    invariant every clash in clashes { (old self).is_relabeled(:transition(clash.1)) }

    Transition { from, label } = transition
    vendors = label_in(@vendor, transition, by_vendor)
    clients = label_in(@client, transition, by_client)
    prove by_vendor.has(transition) or by_client.has(transition)
    prove (old self).is_relabeled(:transition(transition))
    prove if vendors is some(it) {
      (old self).is_relabeled(:transition(Transition { from, label: it }))
    }

    prove if clients is some(it) {
      (old self).is_relabeled(:transition(Transition { from, label: it }))
    }

    subject = Subject { kind: :label, step: from, label }
    side = changed_side(some(label), vendors, clients)
      else referee.decide(subject, labeling(vendors), labeling(clients))
    (winning, losing) = if side is :vendor { (vendors, clients) } else { (clients, vendors) }

    // Against a removal, the relabeled transition counts as a new one, which stays or goes.
    old_label = losing else continue
    new_label = winning else {
      remove_transition(edit @of(side.other()), Transition { from, label: old_label })
      continue
    }

    // If the other side has that label on another transition, the two are left to be disputed.
    link: Link = :transition(Transition { from, label: new_label })
    if old_label != new_label and @of(side.other()).target(link) is not none {
      clashes.extend([(side, transition, new_label), (side.other(), transition, old_label)])
      continue
    }

    relabel(edit @base, transition, new_label)
    relabel(edit @of(side.other()), Transition { from, label: old_label }, new_label)
  }

  for (side, transition, label) in clashes { @fall_back(side, transition, label, referee) }
}

// If this side's label for the transition goes to another of the other side's, it has its old one
// again, so that it isn't lost with the dispute.
fn Sides.fall_back(edit self, side: Side, transition: Transition, label: Label, referee: Referee) {
  claim keeps_client_additions(old self, self) and keeps_steps(old self, self)
  claim every it: Link {
    it == :transition(transition) or keeps_link(old self, self, it)
  }

  link: Link = :transition(Transition { from: transition.from, label })
  own = @of(side).target(link) else return
  others = @of(side.other()).target(link) else return
  if own != others and referee.winner(disputes.link_subject(link)) != side {
    @of(side).set_target(:transition(transition), own)
  }
}

fn new_labels(base: Diagram, edited: Diagram) -> Map<Transition, Label> {
  claim every it, new_label in result { is_relabel(base, edited, it.from, it.label, new_label) }

  Map.of(relabels.between(base, edited), it => (it.transition, it.new_label))
}

fn relabel(edit diagram: Diagram, transition: Transition, new_label: Label) {
  claim every id: StepId { keeps_step(old diagram, diagram, id) }
  claim every link: Link {
    diagram.target(link) == (old diagram).target(link)
      or (link is :transition(it)
        and it.from == transition.from
        and (it.label == transition.label or it.label == new_label))
  }

  diagram.relabel(transition, new_label)
}

fn remove_transition(edit diagram: Diagram, transition: Transition) {
  claim every id: StepId { keeps_step(old diagram, diagram, id) }
  claim every link: Link {
    diagram.target(link) == (old diagram).target(link) or link == :transition(transition)
  }

  diagram.steps[transition.from].transitions.swap_remove(transition.label)
}

// Returns none if this side removed the transition, but kept its step.
fn label_in(diagram: Diagram, transition: Transition, relabeled: Map<Transition, Label>) -> Label? {
  if relabeled.get(transition) is some(new_label) { return new_label }
  step = diagram.steps.get(transition.from) else return transition.label
  if step.transitions.has(transition.label) { transition.label } else { none }
}

fn labeling(label: Label?) -> Text {
  if label is some(text) { "labeled it {text}" } else { "removed it" }
}
