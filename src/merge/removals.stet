// Steps that one side removed.
part of merge

// A removal is disputed if the other side changed the step, or marked it mandatory. If the step is
// to stay, its removal is undone here. Any that's left takes effect.
fn Sides.settle_removals(edit self, mandatory: Set<StepId>, edit referee: Referee) {
  base = copy @base
  var undone = List<(Side, StepId)>()
  for id, was in base.steps {
    subject = Subject { kind: :removal, step: id }
    match (@vendor.steps.get(id), @client.steps.get(id)) {
      (none, some(step)) if step != was or mandatory.has(id) => {
        objection = if mandatory.has(id) { "marked it mandatory" } else { "changed it" }
        if referee.decide(subject, "removed it", objection) is :client {
          undone.push((:vendor, id))
        }
      }
      (some(step), none) if step != was => {
        if referee.decide(subject, "changed it", "removed it") is :vendor {
          undone.push((:client, id))
        }
      }
      else => {}
    }
  }

  for (remover, id) in undone { restore(edit @of(remover), base, id) }
}

// Puts a step back, along with the links that led to it.
fn restore(edit diagram: Diagram, base: Diagram, id: StepId) {
  diagram.steps[id] = base.steps[id]
  for (link, target) in base.links() {
    if target == id { diagram.set_target(link, id) }
  }
}
