// The pass that builds the draft, by taking each part from whichever side changed it.
part of merge

fn Sides.combine(self, clashing_ids: Set<StepId>, edit referee: Referee) -> Diagram {
  claim every id: StepId {
    if @is_client_addition(id) { result.steps.has(id) }
  }

  claim every id: StepId {
    if @is_kept(id) { @takes_step_changes(id, result) }
  }

  claim every link: Link {
    if @has_kept_source(link) { @is_combined(link, old referee.choices, result.target(link)) }
  }

  claim @has_vendors_steps(result)

  start = @combine_link(:start, edit referee) else panic("both sides have a start")
  var steps = Map<StepId, Step>()
  for id, _ in @client.steps {
    invariant identical(referee.choices, old referee.choices)
    invariant every done: StepId {
      if @is_client_addition(done) { _rest.has(done) or steps.has(done) }
    }

    invariant every done: StepId {
      if @is_kept(done) {
        _rest.has(done)
          or (steps.get(done) is some(made) and @is_combined_step(done, old referee.choices, made))
      }
    }

    if not @base.steps.has(id) {
      steps[id] = @choose_addition(id, clashing_ids, edit referee)
    } else if @vendor.steps.has(id) {
      steps[id] = @combine_step(id, edit referee)
    }
  }

  @with_vendors_steps(Diagram { start, steps })
}

// Combines both sides' changes to a step that neither removed.
fn Sides.combine_step(self, id: StepId, edit referee: Referee) -> Step {
  proved require @is_kept(id)
  claim identical(referee.choices, old referee.choices)
  claim @is_combined_step(id, old referee.choices, result)

  (base, vendor, client) = (@base.steps[id], @vendor.steps[id], @client.steps[id])
  naming_side = changed_side(base.name, vendor.name, client.name) else referee.decide(
    Subject { kind: :name, step: id },
    "named it {vendor.name}",
    "named it {client.name}",
  )

  var step = Step {
    name: @of(naming_side).steps[id].name,
    is_ending: if client.is_ending == base.is_ending { vendor.is_ending } else { client.is_ending },
  }

  spec named = step
  labels = Set.of(client.transitions.keys() + vendor.transitions.keys())
  prove every label: Label {
    labels.has(label) == (client.transitions.has(label) or vendor.transitions.has(label))
  }

  for label in labels {
    invariant identical(referee.choices, old referee.choices)
    invariant step.name == named.name and step.is_ending == named.is_ending
    invariant every done: Label {
      if _rest.has(done) or not labels.has(done) {
        not step.transitions.has(done)
      } else {
        @is_combined(
          :transition(Transition { from: id, label: done }),
          old referee.choices,
          step.transitions.get(done),
        )
      }
    }

    link: Link = :transition(Transition { from: id, label })
    if @combine_link(link, edit referee) is some(target) { step.transitions[label] = target }
  }

  step
}

// Returns none if the merge has no such link.
fn Sides.combine_link(self, link: Link, edit referee: Referee) -> StepId? {
  claim identical(referee.choices, old referee.choices)
  claim @is_combined(link, old referee.choices, result)

  (vendor, client) = (@vendor.target(link), @client.target(link))
  side = changed_side(@base.target(link), vendor, client)
    else referee.decide(disputes.link_subject(link), pointing(vendor), pointing(client))
  @of(side).target(link)
}

// A new step of the vendor's is left out if the client chose against every way to it.
fn Sides.with_vendors_steps(self, take merged: Diagram) -> Diagram {
  claim result.start == old merged.start and @has_vendors_steps(result)
  claim every id, step in old merged.steps { identical(result.steps.get(id), some(step)) }

  var waiting = merged.links().map(((_, target)) => target)
  while waiting.pop() is some(id) {
    invariant merged.start == old merged.start
    invariant every kept, step in old merged.steps { identical(merged.steps.get(kept), some(step)) }
    invariant every link: Link {
      if merged.target(link) is some(to) and @vendor.steps.has(to) and not @base.steps.has(to) {
        merged.steps.has(to) or waiting.has(to)
      }
    }

    if merged.steps.has(id) or @base.steps.has(id) { continue }
    step = @vendor.steps.get(id) else continue
    waiting.append(step.transitions.values())
    merged.steps[id] = step
  }

  merged
}

fn pointing(target: StepId?) -> Text {
  if target is some(id) { "pointed it at {id}" } else { "removed it" }
}
