// Transitions that a side relabeled.
part of merge

// Gives a relabeled transition its new label in all three diagrams, so that the other passes know
// it for the same one.
fn Sides.align_labels(edit self, edit referee: Referee) {
  claim keeps_client_additions(old self, self)

  by_vendor = Map.of(changes.relabels(@base, @vendor), it => (it.transition, it.new_label))
  by_client = Map.of(changes.relabels(@base, @client), it => (it.transition, it.new_label))
  for transition in Set.of(by_vendor.keys() + by_client.keys()) {
    Transition { from, label } = transition
    (vendors, clients) =
      (by_vendor.get(transition) else label, by_client.get(transition) else label)
    side = changed_side(label, vendors, clients) else referee.decide(
      Subject { kind: :label, step: from, label },
      "labeled it {vendors}",
      "labeled it {clients}",
    )

    // If a side has that label on another transition, the two are left to be disputed.
    new_label = if side is :vendor { vendors } else { clients }
    link: Link = :transition(Transition { from, label: new_label })
    if vendors != new_label and @vendor.target(link) is not none { continue }
    if clients != new_label and @client.target(link) is not none { continue }

    @base.relabel(transition, new_label)
    @vendor.relabel(Transition { from, label: vendors }, new_label)
    @client.relabel(Transition { from, label: clients }, new_label)
  }
}
