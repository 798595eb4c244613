// Links that both sides changed, where at least one did so by inserting steps.
part of merge

// Keeps the inserted steps on the link, and has them lead on to wherever the other side pointed it.
// The client's steps go first if they can, so that no way out of the vendor's goes around them.
fn Sides.chain_insertions(edit self) {
  claim keeps_client_additions(old self, self)
  claim keeps_steps(old self, self) and chains_fairly(old self, self)

  before = copy self
  for (link, old_target) in before.base.links() {
    invariant keeps_steps(old self, self) and chains_fairly(old self, self)

    vendors = before.vendor.target(link) else continue
    clients = before.client.target(link) else continue
    if changed_side(old_target, vendors, clients) is not none { continue }

    if before.passes_through(:client, link, vendors) {
      @vendor.set_target(link, clients)
    } else if before.passes_through(:vendor, link, clients) {
      @client.set_target(link, vendors)
    } else if before.movable_insertion(:client, link) is some(insertion) {
      lead_on(edit @client, insertion, vendors)
      @vendor.set_target(link, clients)
    } else if before.movable_insertion(:vendor, link) is some(insertion) {
      lead_on(edit @vendor, insertion, clients)
      @client.set_target(link, vendors)
    }
  }
}

// Whether this side inserted that step along the link too, behind others of its own.
fn Sides.passes_through(self, side: Side, link: Link, step: StepId) -> Bool {
  claim if result {
    @of(side).target(link) is some(first) and not @base.steps.has(first)
  }

  changes.insertion(@base, @of(side), link) is some(insertion) and insertion.steps.has(step)
}

// The side's insertion along the link, if it can lead on to the other side's target without sending
// there any order that comes into it by another link.
fn Sides.movable_insertion(self, side: Side, link: Link) -> Insertion? {
  claim if result is some(found) {
    @of(side).target(link) is some(first)
      and not @base.steps.has(first)
      and every id in found.steps { not @base.steps.has(id) }
  }

  (own, other) = (@of(side), @of(side.other()))
  insertion = try changes.insertion(@base, own, link)
  steps = Set.of(insertion.steps)
  if steps.any(id => other.steps.has(id)) { return none }

  for (entry, target) in own.links() {
    is_inside = entry is :transition(transition) and steps.has(transition.from)
    if is_inside or not steps.has(target) { continue }
    if @base.target(entry) != insertion.before or other.target(entry) != other.target(link) {
      return none
    }
  }

  insertion
}

fn lead_on(edit diagram: Diagram, insertion: Insertion, new_target: StepId) {
  claim every other: StepId { keeps_step(old diagram, diagram, other) }
  claim every link: Link {
    diagram.target(link) == (old diagram).target(link)
      or (link is :transition(it) and insertion.steps.has(it.from))
  }

  for id in insertion.steps {
    for _, edit target in diagram.steps[id].transitions {
      if target == insertion.before { target = new_target }
    }
  }
}
