// Steps that one side removed.
part of merge

// Carries the other side's inserted steps past each step that the remover cut out. That step is
// then as it was in the base, so its removal raises no dispute. The steps in `staying` are left for
// one.
fn Sides.carry_insertions(edit self, remover: Side, staying: Set<StepId>, unaligned: Sides) {
  claim keeps_client_additions(old self, self)
  claim keeps_steps(old self, self) and keeps_links_with_kept_ends(old self, self)

  found = Removals {
    base: @base,
    remover: @of(remover),
    other: @of(remover.other()),
    unaligned_base: unaligned.base,
    unaligned_remover: unaligned.of(remover),
    staying,
  }.cuts()

  for cut in found {
    invariant keeps_steps(old self, self) and keeps_links_with_kept_ends(old self, self)

    for it in cut.links { @carry(remover, cut, it) }

    @of(remover.other()).steps[cut.step] = @base.steps[cut.step]
  }
}

// Makes the cut in the base and on the other side too, as an earlier revision would have. The
// carried steps are then an insertion along the link, so the later passes see which links share
// them.
fn Sides.carry(edit self, remover: Side, cut: Cut, along: CutLink) {
  proved require along.has_only_new_steps(@base)
  claim every id: StepId {
    keeps_step((old self).base, @base, id)
      and keeps_step((old self).vendor, @vendor, id)
      and keeps_step((old self).client, @client, id)
  }

  claim every it: Link {
    keeps_link(old self, self, it) or it == along.link or not (old self).base.has_source_of(it)
  }

  link = along.link
  match along.others_change {
    :unchanged => {
      @base.set_target(link, cut.next)
      @of(remover.other()).set_target(link, cut.first)
    }
    :inserted(ahead) => {
      @base.set_target(link, cut.next)
      lead_on(edit @of(remover.other()), ahead, cut.first)
    }

    // Both sides changed the link, so this only counts if the remover's side is chosen.
    :redirected_or_removed => if @of(remover).target(link) == cut.next {
      @of(remover).set_target(link, cut.first)
    }
  }
}

// A removal is disputed if the other side changed the step, or marked it mandatory. If the step is
// to stay, its removal is undone here. Any that's left takes effect.
fn Sides.settle_removals(edit self, mandatory: Set<StepId>, edit referee: Referee) {
  claim keeps_client_additions(old self, self)
  claim keeps_steps(old self, self) and keeps_links_with_kept_ends(old self, self)
  claim identical(referee.choices, old referee.choices)

  base = copy @base
  var undone = List<(Side, StepId)>()
  for id, was in base.steps {
    invariant every it in undone { base.steps.has(it.1) and not @is_kept(it.1) }

    subject = Subject { kind: :removal, step: id }
    if not @vendor.steps.has(id) and @client.steps.get(id) is some(step) {
      if step == was and not mandatory.has(id) { continue }
      objection = if mandatory.has(id) { "marked it mandatory" } else { "changed it" }
      if referee.decide(subject, "removed it", objection) is :client { undone.push((:vendor, id)) }
    } else if not @client.steps.has(id) and @vendor.steps.get(id) is some(step) and step != was {
      if referee.decide(subject, "changed it", "removed it") is :vendor {
        undone.push((:client, id))
      }
    }
  }

  for (remover, id) in undone { undo_removal(edit @of(remover), base, id) }
}

// Puts a step back, along with the links that led to it.
fn undo_removal(edit diagram: Diagram, base: Diagram, id: StepId) {
  claim every other: StepId { other == id or keeps_step(old diagram, diagram, other) }
  claim every it: Link {
    diagram.target(it) == (old diagram).target(it)
      or base.target(it) == id
      or (it is :transition(transition) and transition.from == id)
  }

  diagram.steps[id] = base.steps[id]
  for (link, target) in base.links() {
    invariant every other: StepId { other == id or keeps_step(old diagram, diagram, other) }
    invariant every it: Link {
      diagram.target(it) == (old diagram).target(it)
        or base.target(it) == id
        or (it is :transition(transition) and transition.from == id)
    }

    if target == id { diagram.set_target(link, id) }
  }
}
