// The terms of the merge's claims, and what each pass leaves alone on the way to them.
part of merge

// The vendor's change arrives if the client made none, and otherwise the client's stays if the
// vendor made none, or the same one.
pub spec fn takes_change<T: Equal + Exact>(base: T, vendor: T, client: T, merged: T) -> Bool {
  (client != base or merged == vendor)
    and ((vendor != base and vendor != client) or merged == client)
}

pub spec fn Sides.takes_step_changes(self, id: StepId, merged: Diagram) -> Bool {
  (base, vendor, client) = (@base.steps.get(id), @vendor.steps.get(id), @client.steps.get(id))
  step = merged.steps.get(id)
  step is not none
    and takes_change(base?.name, vendor?.name, client?.name, step?.name)
    and takes_change(base?.is_ending, vendor?.is_ending, client?.is_ending, step?.is_ending)
}

pub spec fn Sides.takes_link_change(self, link: Link, merged: Diagram) -> Bool {
  takes_change(@base.target(link), @vendor.target(link), @client.target(link), merged.target(link))
}

// It's a step of the standard that neither side removed.
pub spec fn Sides.is_kept(self, id: StepId) -> Bool {
  @base.steps.has(id) and @vendor.steps.has(id) and @client.steps.has(id)
}

// Neither side removed the step that the link leaves, or the one that it pointed at.
pub spec fn Sides.has_kept_ends(self, link: Link) -> Bool {
  @has_kept_source(link)
    and (@base.target(link) is none or (@base.target(link) is some(id) and @is_kept(id)))
}

pub spec fn Sides.has_kept_source(self, link: Link) -> Bool {
  if link is :transition(it) { @is_kept(it.from) } else { true }
}

// Either side relabeled a transition from this label, or to it.
pub spec fn Sides.is_relabeled(self, link: Link) -> Bool {
  :transition(Transition { from, label }) = link else return false
  any other: Label {
    is_relabel(@base, @vendor, from, label, other)
      or is_relabel(@base, @vendor, from, other, label)
      or is_relabel(@base, @client, from, label, other)
      or is_relabel(@base, @client, from, other, label)
  }
}

// The client put a new step on the link, and the vendor didn't.
pub spec fn Sides.has_only_clients_step(self, link: Link) -> Bool {
  @client.target(link) is some(first)
    and not @base.steps.has(first)
    and @client.target(link) != @base.target(link)
    and (@vendor.target(link) is none or (@vendor.target(link) is some(id) and @base.steps.has(id)))
}

// Each of the vendor's new steps that the merge points at is in it.
pub spec fn Sides.has_vendors_steps(self, merged: Diagram) -> Bool {
  every link: Link {
    if merged.target(link) is some(id) and @vendor.steps.has(id) and not @base.steps.has(id) {
      merged.steps.has(id)
    }
  }
}

pub spec fn never_picks_vendor(choices: Choices) -> Bool {
  every _, side in choices { side is :client }
}

spec fn keeps_client_additions(before: Sides, after: Sides) -> Bool {
  every id: StepId {
    if before.is_client_addition(id) { after.is_client_addition(id) }
  }
}

spec fn Sides.is_client_addition(self, id: StepId) -> Bool {
  @client.steps.has(id) and not @base.steps.has(id)
}

// Steps that are kept or new still have their names, and are endings if they were.
spec fn keeps_steps(before: Sides, after: Sides) -> Bool {
  every id: StepId {
    keeps_step(before.base, after.base, id)
      and ((before.base.steps.has(id) and not before.is_kept(id))
        or (keeps_step(before.vendor, after.vendor, id)
          and keeps_step(before.client, after.client, id)))
  }
}

spec fn keeps_step(before: Diagram, after: Diagram, id: StepId) -> Bool {
  (was, now) = (before.steps.get(id), after.steps.get(id))
  now?.name == was?.name and now?.is_ending == was?.is_ending
}

spec fn keeps_link(before: Sides, after: Sides, link: Link) -> Bool {
  after.base.target(link) == before.base.target(link)
    and after.vendor.target(link) == before.vendor.target(link)
    and after.client.target(link) == before.client.target(link)
}

spec fn keeps_unrelabeled_links(before: Sides, after: Sides) -> Bool {
  every link: Link { before.is_relabeled(link) or keeps_link(before, after, link) }
}

spec fn Sides.has_relabel(self, relabel: Relabel) -> Bool {
  @is_relabeled(:transition(relabel.transition)) and @is_relabeled(relabel.new_link())
}

spec fn changes_link(relabel: Relabel, link: Link) -> Bool {
  link == :transition(relabel.transition) or link == relabel.new_link()
}

spec fn points_nowhere_new(before: Diagram, after: Diagram) -> Bool {
  every link: Link {
    after.target(link) is none or any earlier: Link { before.target(earlier) == after.target(link) }
  }
}

spec fn keeps_links_with_kept_ends(before: Sides, after: Sides) -> Bool {
  every link: Link {
    not before.has_kept_ends(link) or keeps_link(before, after, link)
  }
}

// Only links that both sides changed are chained, and the client's step isn't moved off one unless
// the vendor has new steps there too.
spec fn chains_fairly(before: Sides, after: Sides) -> Bool {
  every link: Link {
    if before.has_kept_source(link) {
      (base, vendor, client) =
        (before.base.target(link), before.vendor.target(link), before.client.target(link))
      (keeps_link(before, after, link) or (vendor != base and client != base and vendor != client))
        and after.base.target(link) == base
        and (not before.has_only_clients_step(link) or after.client.target(link) == client)
    }
  }
}

spec fn Sides.is_combined(self, link: Link, choices: Choices, target: StepId?) -> Bool {
  (base, vendor, client) = (@base.target(link), @vendor.target(link), @client.target(link))
  takes_change(base, vendor, client, target)
    and (client == base or target == client or not never_picks_vendor(choices))
}

spec fn Sides.is_combined_step(self, id: StepId, choices: Choices, step: Step) -> Bool {
  (base, vendor, client) = (@base.steps.get(id), @vendor.steps.get(id), @client.steps.get(id))
  takes_change(base?.name, vendor?.name, client?.name, some(step.name))
    and takes_change(base?.is_ending, vendor?.is_ending, client?.is_ending, some(step.is_ending))
    and every label: Label {
      @is_combined(
        :transition(Transition { from: id, label }),
        choices,
        step.transitions.get(label),
      )
    }
}
