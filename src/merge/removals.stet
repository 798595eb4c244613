// Steps that one side removed.
part of merge

// If one side cut B out of A -> B -> C, and the other only inserted steps between B and C, those go
// between A and C. The steps in `staying` are left for a dispute.
fn Sides.carry_insertions(edit self, remover: Side, staying: Set<StepId>) {
  claim keeps_client_additions(old self, self)
  claim keeps_steps(old self, self) and keeps_links_with_kept_ends(old self, self)

  before = copy self
  (cut, other) = (before.of(remover), before.of(remover.other()))
  base_links = before.base.links()
  for id, was in before.base.steps {
    invariant keeps_steps(old self, self) and keeps_links_with_kept_ends(old self, self)

    if cut.steps.has(id) or staying.has(id) { continue }
    insertion = sole_insertion(before.base, other, id) else continue
    first = other.target(insertion.along) else panic("an insertion is along a link")
    if cut.steps.has(first) { continue }

    for (link, target) in base_links {
      if target != id or cut.target(link) != insertion.before { continue }
      @of(remover).set_target(link, first)
      @of(remover.other()).steps[id] = was
    }
  }
}

// Returns none unless the only change to the step is an insertion along one of its transitions.
fn sole_insertion(base: Diagram, edited: Diagram, id: StepId) -> Insertion? {
  was = base.steps[id]
  var step = try edited.steps.get(id)
  changed = was.transitions.filter((label, target) => step.transitions.get(label) != target)
  [label] = changed.keys() else return none
  step.transitions[label] = was.transitions[label]
  if step != was { return none }
  changes.insertion(base, edited, :transition(Transition { from: id, label }))
}

// A removal is disputed if the other side changed the step, or marked it mandatory. If the step is
// to stay, its removal is undone here. Any that's left takes effect.
fn Sides.settle_removals(edit self, mandatory: Set<StepId>, edit referee: Referee) {
  claim keeps_client_additions(old self, self)
  claim keeps_steps(old self, self) and keeps_links_with_kept_ends(old self, self)
  claim identical(referee.choices, old referee.choices)

  base = copy @base
  var undone = List<(Side, StepId)>()
  for id, was in base.steps {
    invariant every it in undone { base.steps.has(it.1) and not @is_kept(it.1) }

    subject = Subject { kind: :removal, step: id }
    if not @vendor.steps.has(id) and @client.steps.get(id) is some(step) {
      if step == was and not mandatory.has(id) { continue }
      objection = if mandatory.has(id) { "marked it mandatory" } else { "changed it" }
      if referee.decide(subject, "removed it", objection) is :client { undone.push((:vendor, id)) }
    } else if not @client.steps.has(id) and @vendor.steps.get(id) is some(step) and step != was {
      if referee.decide(subject, "changed it", "removed it") is :vendor {
        undone.push((:client, id))
      }
    }
  }

  for (remover, id) in undone { restore(edit @of(remover), base, id) }
}

// Puts a step back, along with the links that led to it.
fn restore(edit diagram: Diagram, base: Diagram, id: StepId) {
  claim every other: StepId { other == id or keeps_step(old diagram, diagram, other) }
  claim every it: Link {
    diagram.target(it) == (old diagram).target(it)
      or base.target(it) == id
      or (it is :transition(transition) and transition.from == id)
  }

  diagram.steps[id] = base.steps[id]
  for (link, target) in base.links() {
    invariant every other: StepId { other == id or keeps_step(old diagram, diagram, other) }
    invariant every it: Link {
      diagram.target(it) == (old diagram).target(it)
        or base.target(it) == id
        or (it is :transition(transition) and transition.from == id)
    }

    if target == id { diagram.set_target(link, id) }
  }
}
