// Proves that harmless changes are never taken for a way around a mandatory step. Nothing here
// runs.
part of mandatory

pub proof fn no_change_is_no_way_around(was: Diagram, step: Str) {
  require was.steps.has(step), paths.is_closed(was)
  claim is_respected(was, was, step)
}

// Whatever else the upgrade does. So by repeating this, it may insert any number of such steps.
pub proof fn a_step_that_only_leads_on_is_no_way_around(
  was: Diagram,
  now: Diagram,
  longer: Diagram,
  step: Str,
  inserted: Inserted,
) {
  require was.steps.has(step), paths.is_closed(was), not was.steps.has(inserted.id)
  require inserts(now, longer, inserted), is_respected(was, now, step)
  claim is_respected(was, longer, step)

  keeps_former_targets(was, now, longer, inserted)
  still_mandatory(was, now, longer, step, inserted)
  still_no_shortcut(was, now, longer, step, inserted)
  still_no_rejoin(was, now, longer, step, inserted)
}

// A new step, whose transitions all lead to `next`.
pub spec data Inserted { id: Text, next: Text }

// `longer` is `now` with that step, on any of the links that pointed at the next one.
pub spec fn inserts(now: Diagram, longer: Diagram, inserted: Inserted) -> Bool {
  Inserted { id, next } = inserted
  added = longer.steps.get(id) else return false
  only_leads_on = not added.is_ending
    and not added.transitions.is_empty()
    and every _, target in added.transitions { target == next }
  is_only_new_step = not now.steps.has(id)
    and id != next
    and every other, _ in longer.steps { other == id or now.steps.has(other) }
  keeps_the_rest = every from, step in now.steps {
    longer.steps.get(from) is some(kept)
      and kept.is_ending == step.is_ending
      and every label: Label {
        inserted.is_on_the_way(step.transitions.get(label), kept.transitions.get(label))
      }
  }

  only_leads_on
    and is_only_new_step
    and keeps_the_rest
    and inserted.is_on_the_way(now.start, longer.start)
}

// A link is as it was, or now gets to its target by the new step.
pub spec fn Inserted.is_on_the_way(self, target: StepId?, new_target: StepId?) -> Bool {
  target != @id and (new_target == target or (new_target == @id and target == @next))
}

// Where an order at this step of the longer diagram would be in the shorter.
spec fn Inserted.skipped(self, id: Text) -> Text {
  if id == @id { @next } else { id }
}

// What `inserts` does to the transitions, whatever their labels.
spec fn stretches(short: Diagram, long: Diagram, inserted: Inserted) -> Bool {
  opaque
  Inserted { id, next } = inserted
  leads_on = every to: Text {
    has_transition(long, id, to) == (to == next) and not has_transition(short, id, to)
  }

  id != next and leads_on and every from: Text {
    every to: Text {
      from == id
        or has_transition(short, from, to)
          == (to != id
            and (has_transition(long, from, to) or (to == next and has_transition(long, from, id))))
    }
  }
}

proof fn inserting_stretches(now: Diagram, longer: Diagram, inserted: Inserted) {
  require inserts(now, longer, inserted)
  claim stretches(now, longer, inserted)

  prove has_transition(longer, inserted.id, inserted.next) by {
    prove longer.steps[inserted.id].transitions.value_at(0) == inserted.next
  }
}

proof fn leads_alike(
  short: Diagram,
  long: Diagram,
  inserted: Inserted,
  from: Text,
  to: Text,
  avoided: Str?,
) {
  require stretches(short, long, inserted), to != inserted.id, avoided != inserted.id
  claim leads(long, from, to, avoided) == leads(short, inserted.skipped(from), to, avoided)

  prove every path: Path {
    if is_path(long, path.steps, from, to, avoided) {
      leads(short, inserted.skipped(from), to, avoided)
    }
  } by {
    shortened(short, long, inserted, path.steps, from, to, avoided)
  }

  prove every path: Path {
    if is_path(short, path.steps, inserted.skipped(from), to, avoided) {
      leads(long, from, to, avoided)
    }
  } by {
    lengthened(short, long, inserted, path.steps, inserted.skipped(from), to, avoided)
    if from == inserted.id { paths.leads_from(long, from, inserted.next, to, avoided) }
  }
}

proof fn shortened(
  short: Diagram,
  long: Diagram,
  inserted: Inserted,
  steps: [Text],
  from: Text,
  to: Text,
  avoided: Str?,
) {
  require stretches(short, long, inserted), to != inserted.id
  require is_path(long, steps, from, to, avoided)
  claim leads(short, inserted.skipped(from), to, avoided)
  decreases steps.size

  if steps.size == 1 { return }

  shortened(short, long, inserted, steps[1..], steps[1], to, avoided)
  if from != inserted.id {
    paths.leads_from(short, from, inserted.skipped(steps[1]), to, avoided)
  }
}

proof fn lengthened(
  short: Diagram,
  long: Diagram,
  inserted: Inserted,
  steps: [Text],
  from: Text,
  to: Text,
  avoided: Str?,
) {
  require stretches(short, long, inserted), avoided != inserted.id
  require is_path(short, steps, from, to, avoided)
  claim leads(long, from, to, avoided)
  decreases steps.size

  if steps.size == 1 { return }

  lengthened(short, long, inserted, steps[1..], steps[1], to, avoided)
  if has_transition(long, from, steps[1]) {
    paths.leads_from(long, from, steps[1], to, avoided)
  } else {
    // This transition now goes by the new step.
    paths.leads_from(long, inserted.id, steps[1], to, avoided)
    paths.leads_from(long, from, inserted.id, to, avoided)
  }
}

proof fn keeps_former_targets(was: Diagram, now: Diagram, longer: Diagram, inserted: Inserted) {
  require inserts(now, longer, inserted), not was.steps.has(inserted.id)
  claim every link: Link {
    former_target(was, longer, link) == former_target(was, now, link)
  }

  prove every from: StepId {
    every label: Label {
      every new_label: Label {
        relabels.is_match(was, longer, from, label, new_label)
          == relabels.is_match(was, now, from, label, new_label)
      }
    }
  } by {
    matches_alike(was, now, longer, inserted, from, label, new_label)
  }

  prove every from: StepId {
    every label: Label {
      every new_label: Label {
        relabels.is_relabel(was, longer, from, label, new_label)
          == relabels.is_relabel(was, now, from, label, new_label)
      }
    }
  }
}

proof fn matches_alike(
  was: Diagram,
  now: Diagram,
  longer: Diagram,
  inserted: Inserted,
  from: StepId,
  label: Label,
  new_label: Label,
) {
  require inserts(now, longer, inserted), not was.steps.has(inserted.id)
  claim relabels.is_match(was, longer, from, label, new_label)
    == relabels.is_match(was, now, from, label, new_label)

  old_target = was.steps.get(from)?.transitions.get(label) else return
  first = longer.steps.get(from)?.transitions.get(new_label) else return
  if not was.steps.has(old_target) { return }
  inserting_stretches(now, longer, inserted)
  leads_alike(new_steps(was, now), new_steps(was, longer), inserted, first, old_target, none)
}

// Each link of the client's, or from one of their steps, is as it was but for the new step.
proof fn links_alike(was: Diagram, now: Diagram, longer: Diagram, inserted: Inserted, link: Link) {
  require inserts(now, longer, inserted), not was.steps.has(inserted.id), was.has_source_of(link)
  claim inserted.is_on_the_way(now.target(link), longer.target(link))
}

proof fn still_mandatory(
  was: Diagram,
  now: Diagram,
  longer: Diagram,
  step: Str,
  inserted: Inserted,
) {
  require was.steps.has(step), paths.is_closed(was), not was.steps.has(inserted.id)
  require inserts(now, longer, inserted), stays_mandatory(was, now, step)
  require every link: Link {
    former_target(was, longer, link) == former_target(was, now, link)
  }

  claim stays_mandatory(was, longer, step)

  inserting_stretches(now, longer, inserted)
  prove every link: Link {
    if former_target(was, now, link) is some(target) {
      was.steps.has(target) and inserted.is_on_the_way(now.target(link), longer.target(link))
    }
  } by {
    links_alike(was, now, longer, inserted, link)
  }

  prove every old_from: Text {
    every new_from: Text {
      if is_origin(was, longer, old_from, new_from) {
        stays_on_the_way(was, longer, step, old_from, new_from)
      }
    }
  } by {
    prove was.steps.has(old_from) and is_origin(was, now, old_from, inserted.skipped(new_from))
    prove stays_on_the_way(was, now, step, old_from, inserted.skipped(new_from))
    prove every to: Text {
      if leads(was, old_from, to, none) {
        leads(longer, new_from, to, step) == leads(now, inserted.skipped(new_from), to, step)
      }
    } by {
      paths.ends_at_steps(was, old_from, to, none)
      leads_alike(now, longer, inserted, new_from, to, step)
    }
  }

  prove every id, last in longer.steps {
    if last.is_ending {
      leads(longer, longer.start, id, step) == leads(now, now.start, id, step)
    }
  } by {
    leads_alike(now, longer, inserted, longer.start, id, step)
  }
}

proof fn comes_before_alike(
  now: Diagram,
  longer: Diagram,
  inserted: Inserted,
  step: Text,
  from: Text,
  to: Text,
) {
  require inserts(now, longer, inserted),
    step != inserted.id,
    from != inserted.id,
    to != inserted.id
  claim comes_before(longer, step, from, to) == comes_before(now, step, from, to)

  inserting_stretches(now, longer, inserted)
  leads_alike(now, longer, inserted, from, to, none)
  leads_alike(now, longer, inserted, from, step, to)
}

proof fn still_no_shortcut(
  was: Diagram,
  now: Diagram,
  longer: Diagram,
  step: Str,
  inserted: Inserted,
) {
  require was.steps.has(step), paths.is_closed(was), not was.steps.has(inserted.id)
  require inserts(now, longer, inserted), shortcuts.has_none(was, now, step)
  require every link: Link {
    former_target(was, longer, link) == former_target(was, now, link)
  }

  claim shortcuts.has_none(was, longer, step)

  inserting_stretches(now, longer, inserted)
  prove every link: Link {
    every landing: Text {
      if shortcuts.is_landing(was, longer, step, link, landing) {
        not shortcuts.lands_past(was, longer, step, shortcuts.origin_of(was, longer, link), landing)
      }
    }
  } by {
    links_alike(was, now, longer, inserted, link)
    if longer.target(link) is some(first) {
      lands_alike(was, now, longer, step, inserted, first, landing)
      if former_target(was, now, link) is some(target)
          and lands_at(was, longer, step, first, target) {
        lands_alike(was, now, longer, step, inserted, first, target)
      }
    }

    origin = shortcuts.origin_of(was, now, link)
    prove every to: Text {
      if comes_after(was, step, origin, to) { not comes_before(longer, step, landing, to) }
    } by {
      comes_before_alike(now, longer, inserted, step, landing, to)
    }
  }
}

proof fn still_no_rejoin(
  was: Diagram,
  now: Diagram,
  longer: Diagram,
  step: Str,
  inserted: Inserted,
) {
  require was.steps.has(step), paths.is_closed(was), not was.steps.has(inserted.id)
  require inserts(now, longer, inserted), rejoins.has_none(was, now, step)
  require every link: Link {
    former_target(was, longer, link) == former_target(was, now, link)
  }

  claim rejoins.has_none(was, longer, step)

  prove every link: Link { not rejoins.is_rejoin(was, longer, step, link) } by {
    rejoins_alike(was, now, longer, step, inserted, link)
  }
}

proof fn rejoins_alike(
  was: Diagram,
  now: Diagram,
  longer: Diagram,
  step: Str,
  inserted: Inserted,
  link: Link,
) {
  require was.steps.has(step), paths.is_closed(was), not was.steps.has(inserted.id)
  require inserts(now, longer, inserted),
    former_target(was, longer, link) == former_target(was, now, link)
  claim if rejoins.is_rejoin(was, longer, step, link) { rejoins.is_rejoin(was, now, step, link) }

  :transition(Transition { from, .. }) = link else return
  old_target = former_target(was, now, link) else return
  first = longer.target(link) else return
  links_alike(was, now, longer, inserted, link)
  inserting_stretches(now, longer, inserted)
  prove every landing: Text {
    if rejoins.leaves_lane_at(was, longer, step, old_target, first, landing) {
      rejoins.leaves_lane_at(was, now, step, old_target, inserted.skipped(first), landing)
    }
  } by {
    lands_alike(was, now, longer, step, inserted, first, landing)
  }

  prove every landing: Text {
    if was.steps.has(landing)
        and rejoins.comes_out_past(was, longer, step, from, old_target, landing) {
      rejoins.comes_out_past(was, now, step, from, old_target, landing)
    }
  } by {
    prove every to: Text {
      if rejoins.is_later(was, step, from, to) {
        comes_before(longer, step, landing, to) == comes_before(now, step, landing, to)
      }
    } by {
      paths.ends_at_steps(was, step, to, if from == step { none } else { from })
      comes_before_alike(now, longer, inserted, step, landing, to)
    }
  }
}

proof fn lands_alike(
  was: Diagram,
  now: Diagram,
  longer: Diagram,
  step: Str,
  inserted: Inserted,
  first: Text,
  landing: Text,
) {
  require stretches(now, longer, inserted), not was.steps.has(inserted.id)
  require lands_at(was, longer, step, first, landing)
  claim lands_at(was, now, step, inserted.skipped(first), landing)

  prove every path: Path {
    if is_side_way(was, longer, step, path.steps, first, landing) {
      lands_at(was, now, step, inserted.skipped(first), landing)
    }
  } by {
    side_way_shortened(was, now, longer, step, inserted, path.steps, first, landing)
  }
}

proof fn side_way_shortened(
  was: Diagram,
  now: Diagram,
  longer: Diagram,
  step: Str,
  inserted: Inserted,
  steps: [Text],
  first: Text,
  landing: Text,
) {
  require stretches(now, longer, inserted), not was.steps.has(inserted.id)
  require was.steps.has(landing), is_side_way(was, longer, step, steps, first, landing)
  claim lands_at(was, now, step, inserted.skipped(first), landing)
  decreases steps.size

  if steps.size == 1 { return }

  side_way_shortened(was, now, longer, step, inserted, steps[1..], steps[1], landing)
  if first == inserted.id { return }
  prove every path: Path {
    if is_side_way(was, now, step, path.steps, inserted.skipped(steps[1]), landing) {
      lands_at(was, now, step, first, landing)
    }
  } by {
    side_ways.shows_a_landing(was, now, step, Path { steps: [first] + path.steps }, first, landing)
  }
}

// This shows that `inserts` is what it's meant to be, and so that the proof above applies.
pub fn inserting_on_a_link_counts(
  now: Diagram,
  link: Link,
  id: StepId,
  label: Label,
) -> ProofOnly<Bool> {
  claim if paths.is_closed(now) and not now.steps.has(id) { result }

  next = now.target(link) else return proof_only(true)
  var longer = copy now, added = Step { name: "New" }
  added.transitions[label] = copy next
  longer.set_target(link, id)
  longer.steps[id] = added
  proof_only(inserts(now, longer, Inserted { id, next }))
}
