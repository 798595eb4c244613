// Steps that one side removed.
part of merge

// If one side cut B out of A -> B -> C, and the other only inserted steps between B and C, those go
// between A and C. The steps in `staying` are left for a dispute. `given` has the labels as
// they were before they were aligned.
fn Sides.carry_insertions(edit self, given: Sides, remover: Side, staying: Set<StepId>) {
  claim keeps_client_additions(old self, self)
  claim keeps_steps(old self, self) and keeps_links_with_kept_ends(old self, self)

  before = copy self
  (cut, other) = (before.of(remover), before.of(remover.other()))
  for id, was in before.base.steps {
    invariant keeps_steps(old self, self) and keeps_links_with_kept_ends(old self, self)

    if cut.steps.has(id) or staying.has(id) { continue }
    insertion = sole_insertion(before.base, other, id) else continue
    first = other.target(insertion.along) else panic("an insertion is along a link")
    if cut.steps.has(first) { continue }

    links = before.links_to_carry(given, remover, id, insertion.before, staying) else continue
    for link in links {
      invariant keeps_steps(old self, self) and keeps_links_with_kept_ends(old self, self)

      @carry(before, remover, link, first, insertion.before)
    }

    @of(remover.other()).steps[id] = was
  }
}

// The links whose orders used to pass the removed step, and now go on to `next`, perhaps through
// new steps. Returns none if the removal is left for a dispute, because no link goes straight past
// the step, or some of its orders might get to `next` by a way that can't be carried.
fn Sides.links_to_carry(
  self,
  given: Sides,
  remover: Side,
  id: StepId,
  next: StepId,
  staying: Set<StepId>,
) -> List<Link>? {
  proved require not @of(remover).steps.has(id)
  claim if result is some(links) {
    every link in links { not @has_kept_ends(link) }
  }

  (cut, other) = (@of(remover), @of(remover.other()))
  removed = new_steps(cut, @base)
  upstream = paths.upstream_of(removed, id)
  ways_in = @base.links().filter(((link, target)) => {
    upstream.has(target) and cut.has_source_of(link) and cut.target(link) != other.target(link)
  })

  is_cut_out = ways_in.any(((link, target)) => {
    target == id and cut.target(link) == next and keeps_way(@base, other, link)
  })

  if not is_cut_out { return none }
  going_on = paths.upstream_of(new_steps(@base, cut), next)
  straying = straying_steps(@base, cut, ways_in.map(((link, _)) => link), next)
  var links = List<Link>()
  for (link, target) in ways_in {
    invariant every done in links { not @has_kept_ends(done) }

    first = cut.target(link) else {
      // Its orders may now take any new label, even one that counts as another transition's.
      relabeled = targets_of_new_labels(given.base, given.of(remover), link)
      if relabeled.any(to => going_on.has(to) or straying.has(to)) { return none }
      continue
    }

    if straying.has(first) { return none }
    if not going_on.has(first) { continue }

    // Any removed steps on the way have to go without a dispute, and lead nowhere else.
    all_passed = paths.reached(removed, target, id).all(on => {
      upstream.has(on) and not staying.has(on) and other.steps.get(on) == @base.steps.get(on)
    })

    if not all_passed { return none }
    links.push(link)
  }

  links
}

// The steps from which an order gets to `next` by way of another old step. It doesn't count if the
// order comes to a step that one of these links leaves, since its way is chosen afresh there.
fn straying_steps(base: Diagram, cut: Diagram, links: [Link], next: StepId) -> Set<Text> {
  var onward = copy cut
  for link in links {
    if link is :transition(it) { onward.steps.swap_remove(it.from) }
  }

  old_steps = paths.upstream_of(onward, next).filter(id => base.steps.has(id) and id != next)
  paths.upstream_of_any(new_steps(base, cut), old_steps)
}

// Where the labels lead that were added to the step that the link leaves.
fn targets_of_new_labels(base: Diagram, edited: Diagram, link: Link) -> List<StepId> {
  :transition(Transition { from, .. }) = link else panic("the start can't be removed")
  old_labels = base.steps[from].transitions
  edited.steps[from].transitions.filter((label, _) => not old_labels.has(label)).values()
}

// Whether the link still leads to its old target, perhaps through inserted steps.
fn keeps_way(base: Diagram, edited: Diagram, link: Link) -> Bool {
  edited.target(link) == base.target(link) or changes.insertion(base, edited, link) is not none
}

// Makes the cut in the base and on the other side too, as an earlier revision would have. The steps
// from `first` are then an insertion along the link, so the later passes see which links share
// them.
fn Sides.carry(edit self, before: Sides, remover: Side, link: Link, first: StepId, next: StepId) {
  claim every id: StepId {
    keeps_step((old self).base, @base, id)
      and keeps_step((old self).vendor, @vendor, id)
      and keeps_step((old self).client, @client, id)
  }

  claim every it: Link {
    keeps_link(old self, self, it) or it == link or not before.base.has_source_of(it)
  }

  other = before.of(remover.other())
  if not keeps_way(before.base, other, link) {
    // Both sides changed the link, so this only counts if the remover's side is chosen.
    if before.of(remover).target(link) == next { @of(remover).set_target(link, first) }
    return
  }

  @base.set_target(link, next)
  if changes.insertion(before.base, other, link) is some(ahead) {
    lead_on(edit @of(remover.other()), ahead, first)
  } else {
    @of(remover.other()).set_target(link, first)
  }
}

// Returns none unless the only change to the step is an insertion along one of its transitions.
fn sole_insertion(base: Diagram, edited: Diagram, id: StepId) -> Insertion? {
  was = base.steps[id]
  var step = try edited.steps.get(id)
  changed = was.transitions.filter((label, target) => step.transitions.get(label) != target)
  [label] = changed.keys() else return none
  step.transitions[label] = was.transitions[label]
  if step != was { return none }
  changes.insertion(base, edited, :transition(Transition { from: id, label }))
}

// A removal is disputed if the other side changed the step, or marked it mandatory. If the step is
// to stay, its removal is undone here. Any that's left takes effect.
fn Sides.settle_removals(edit self, mandatory: Set<StepId>, edit referee: Referee) {
  claim keeps_client_additions(old self, self)
  claim keeps_steps(old self, self) and keeps_links_with_kept_ends(old self, self)
  claim identical(referee.choices, old referee.choices)

  base = copy @base
  var undone = List<(Side, StepId)>()
  for id, was in base.steps {
    invariant every it in undone { base.steps.has(it.1) and not @is_kept(it.1) }

    subject = Subject { kind: :removal, step: id }
    if not @vendor.steps.has(id) and @client.steps.get(id) is some(step) {
      if step == was and not mandatory.has(id) { continue }
      objection = if mandatory.has(id) { "marked it mandatory" } else { "changed it" }
      if referee.decide(subject, "removed it", objection) is :client { undone.push((:vendor, id)) }
    } else if not @client.steps.has(id) and @vendor.steps.get(id) is some(step) and step != was {
      if referee.decide(subject, "changed it", "removed it") is :vendor {
        undone.push((:client, id))
      }
    }
  }

  for (remover, id) in undone { restore(edit @of(remover), base, id) }
}

// Puts a step back, along with the links that led to it.
fn restore(edit diagram: Diagram, base: Diagram, id: StepId) {
  claim every other: StepId { other == id or keeps_step(old diagram, diagram, other) }
  claim every it: Link {
    diagram.target(it) == (old diagram).target(it)
      or base.target(it) == id
      or (it is :transition(transition) and transition.from == id)
  }

  diagram.steps[id] = base.steps[id]
  for (link, target) in base.links() {
    invariant every other: StepId { other == id or keeps_step(old diagram, diagram, other) }
    invariant every it: Link {
      diagram.target(it) == (old diagram).target(it)
        or base.target(it) == id
        or (it is :transition(transition) and transition.from == id)
    }

    if target == id { diagram.set_target(link, id) }
  }
}
