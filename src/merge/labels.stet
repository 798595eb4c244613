// Transitions that a side relabeled.
part of merge

// Gives a relabeled transition the same label in all three diagrams, so that the other passes know
// it for the same one. That's its new label, unless the label is taken, which means that the other
// side has it on another transition. It's then merged under its old one, and returned if it's to
// get the new one late, from `give_late_labels`.
fn Sides.align_labels(edit self, edit referee: Referee) -> List<Relabel> {
  claim keeps_client_additions(old self, self)
  claim keeps_steps(old self, self) and keeps_unrelabeled_links(old self, self)
  claim identical(referee.choices, old referee.choices)
  claim every it in result { (old self).has_relabel(it) }

  var taken = List<(Side, Relabel)>()
  for (side, it) in @choose_labels(edit referee) {
    invariant every entry in taken { (old self).has_relabel(entry.1) }

    others = @of(side.other()).target(it.new_link())
    if others is none {
      relabel(edit @base, it.transition, it.new_label)
      relabel(edit @of(side.other()), it.transition, it.new_label)
    } else if others != @of(side).target(it.new_link()) {
      taken.push((side, it))
    }
  }

  @settle_taken_labels(taken, edit referee)
}

// Decides which label each transition is to have. If it's only one side's, the other is left with
// the old label, so one that was turned down is gone for good. Returns those, with their sides.
fn Sides.choose_labels(edit self, edit referee: Referee) -> List<(Side, Relabel)> {
  claim keeps_client_additions(old self, self)
  claim keeps_steps(old self, self) and keeps_unrelabeled_links(old self, self)
  claim identical(referee.choices, old referee.choices)
  claim every it in result { (old self).has_relabel(it.1) }

  (by_vendor, by_client) = (new_labels(@base, @vendor), new_labels(@base, @client))
  var chosen = List<(Side, Relabel)>()
  for transition in Set.of(by_vendor.keys() + by_client.keys()) {
    invariant every it in chosen { (old self).has_relabel(it.1) }

    Transition { from, label } = transition
    vendors = label_in(@vendor, transition, by_vendor)
    clients = label_in(@client, transition, by_client)
    prove by_vendor.has(transition) or by_client.has(transition)
    prove (old self).is_relabeled(:transition(transition))
    prove if vendors is some(it) {
      (old self).is_relabeled(:transition(Transition { from, label: it }))
    }

    prove if clients is some(it) {
      (old self).is_relabeled(:transition(Transition { from, label: it }))
    }

    subject = Subject { kind: :label, step: from, label }
    side = changed_side(some(label), vendors, clients)
      else referee.decide(subject, labeling(vendors), labeling(clients))
    (winning, losing) = if side is :vendor { (vendors, clients) } else { (clients, vendors) }

    // Against a removal, the relabeled transition counts as a new one, which stays or goes.
    loser = Transition { from, label: losing else continue }
    new_label = winning else {
      remove_transition(edit @of(side.other()), loser)
      continue
    }

    if loser.label == new_label {
      relabel(edit @base, transition, new_label)
      continue
    }

    if loser != transition { relabel(edit @of(side.other()), loser, label) }
    chosen.push((side, Relabel { transition, new_label }))
  }

  chosen
}

// Each of these new labels is also on another transition of the other side's, which is a dispute.
// A relabeled transition that loses keeps its old label, and an added one goes. Returns the
// winners.
fn Sides.settle_taken_labels(
  edit self,
  taken: [(Side, Relabel)],
  edit referee: Referee,
) -> List<Relabel> {
  claim keeps_client_additions(old self, self) and keeps_steps(old self, self)
  claim identical(referee.choices, old referee.choices)
  claim every link: Link {
    keeps_link(old self, self, link) or any entry in taken { changes_link(entry.1, link) }
  }

  claim every it in result {
    any entry in taken { entry.1 == it }
  }

  var winners = Map<Link, Side>()
  for (_, it) in taken {
    link = it.new_link()
    if winners.has(link) { continue }
    (vendors, clients) = (pointing(@vendor.target(link)), pointing(@client.target(link)))
    winners[link] = referee.decide(disputes.link_subject(link), vendors, clients)
  }

  for (side, it) in taken {
    relabel(edit @of(side), it.new_transition(), it.transition.label)
  }

  var won = List<Relabel>()
  for (side, it) in taken {
    if winners[it.new_link()] != side { continue }
    remove_transition(edit @of(side.other()), it.new_transition())
    won.push(it)
  }

  won
}

// Gives the transitions that were merged under their old labels their new ones.
fn give_late_labels(edit merged: Diagram, late: [Relabel]) {
  claim every id: StepId { keeps_step(old merged, merged, id) }
  claim every link: Link {
    merged.target(link) == (old merged).target(link) or any it in late { changes_link(it, link) }
  }

  claim points_nowhere_new(old merged, merged)

  for it in late { relabel(edit merged, it.transition, it.new_label) }
}

fn new_labels(base: Diagram, edited: Diagram) -> Map<Transition, Label> {
  claim every it, new_label in result { is_relabel(base, edited, it.from, it.label, new_label) }

  Map.of(relabels.between(base, edited), it => (it.transition, it.new_label))
}

// This only adds claims to `Diagram.relabel`. They're in the merge's own terms, which diagram.stet
// doesn't know, and the proofs of the passes rest on them.
fn relabel(edit diagram: Diagram, transition: Transition, new_label: Label) {
  claim every id: StepId { keeps_step(old diagram, diagram, id) }
  claim every link: Link {
    diagram.target(link) == (old diagram).target(link)
      or (link is :transition(it)
        and it.from == transition.from
        and (it.label == transition.label or it.label == new_label))
  }

  claim points_nowhere_new(old diagram, diagram)

  diagram.relabel(transition, new_label)
  prove every link: Link {
    diagram.target(link) == (old diagram).target(link)
      or diagram.target(link) == (old diagram).target(:transition(transition))
      or diagram.target(link) is none
  }
}

fn remove_transition(edit diagram: Diagram, transition: Transition) {
  claim every id: StepId { keeps_step(old diagram, diagram, id) }
  claim every link: Link {
    diagram.target(link) == (old diagram).target(link) or link == :transition(transition)
  }

  diagram.steps[transition.from].transitions.swap_remove(transition.label)
}

// Returns none if this side removed the transition, but kept its step.
fn label_in(diagram: Diagram, transition: Transition, relabeled: Map<Transition, Label>) -> Label? {
  if relabeled.get(transition) is some(new_label) { return new_label }
  step = diagram.steps.get(transition.from) else return transition.label
  if step.transitions.has(transition.label) { transition.label } else { none }
}

fn labeling(label: Label?) -> Text {
  if label is some(text) { "labeled it {text}" } else { "removed it" }
}
