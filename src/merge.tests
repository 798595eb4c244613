import random
import ./random_edits { Move, any_standard, cut_out, edited, pick }
import ./soundness
import ./sketches {
  audit_then_tax, name_box, name_wrap, sketch, standard, standard_with, tax, with_edits,
  without_pack,
}

fn draft_of(vendor: [Str], client: [Str], choices: Choices = Map()) -> Draft {
  sides = Sides {
    base: sketch(standard),
    vendor: sketch(standard_with(vendor)),
    client: sketch(standard_with(client)),
  }

  merge(sides, Set(), choices)
}

fn clean(edits: [Str]) -> Draft {
  Draft { diagram: sketch(standard_with(edits)), disputes: [] }
}

// Expects just this dispute, and that choosing a side gives that side's diagram.
fn expect_dispute(id: Str, vendor: [Str], client: [Str]) {
  expect draft_of(vendor, client).disputes.map(dispute => dispute.id) == [id]
  expect draft_of(vendor, client, Map.of_pairs([(id, Side.client)])) == clean(client)
  expect draft_of(vendor, client, Map.of_pairs([(id, Side.vendor)])) == clean(vendor)
}

test "changes to different things are all kept" {
  vendor = [name_wrap, "sent>done => sent>bill", "bill: ok>done"]
  client = ["packed>ship => packed>weigh lost>cancelled", "weigh: ok>ship"]
  expect draft_of(vendor, client) == clean(vendor[..] + client)
}

test "a change that both made is made once" {
  edits = [name_wrap, "sent>done => sent>bill", "bill: ok>done"]
  expect draft_of(edits, edits) == clean(edits)
}

test "a step that either removed stays removed" {
  other = ["ship: => ship=Send:"]
  expect draft_of(without_pack, other) == clean(without_pack + other)
  expect draft_of(other, without_pack) == clean(without_pack + other)
}

test "two names for a step" {
  (vendor, client) = ([name_wrap], [name_box])
  expect_dispute("name:pack", vendor, client)
  expect draft_of(vendor, client).disputes[0].vendor == "named it Wrap"
}

test "two targets for a transition, or for the start" {
  expect_dispute("transition:pay:paid", ["paid>pack => paid>ship"], ["paid>pack => paid>done"])
  (vendor, client) = (["pay: => a: on>pack; pay:"], ["pay: => b: on>ship; pay:"])
  expect draft_of(vendor, client).disputes.map(dispute => dispute.id) == ["start"]
}

test "a step that's inserted along a transition that the client removed" {
  vendor = ["failed>cancelled => failed>notify", "notify: ok>cancelled"]
  expect_dispute("transition:pay:failed", vendor, ["failed>cancelled => "])
}

test "two different steps with one id" {
  along = "paid>pack => paid>check"
  expect_dispute("addition:check", [along, "check: ok>pack"], [along, "check: passed>pack"])
}

// Whether the dispute over `check` is still there once a side has been chosen.
fn needs_another_id(one: [Str], other: [Str]) -> Bool {
  (vendor, client) = each((one, other), (other, one))
  choice: Choices = Map.of_pairs([("addition:check", each(Side.all))])
  dispute = draft_of(vendor, client).disputes.first_where(it => it.id == "addition:check")
    else panic("the two steps differ")
  is_left = draft_of(vendor, client, choice).disputes.has(dispute)
  expect is_left == (dispute.advice is not none)
  is_left
}

const paid_check: [Str] = ["paid>pack => paid>check", "check: ok>pack"]

test "no choice settles two steps with one id that differ in their ways in and their ways on" {
  other: List<Str> = each(
    ["failed>cancelled => failed>check", "check: ok>cancelled"],
    ["failed>cancelled => failed>check", "check: ok>cancelled paid>pack"],
    [paid_check[0], "failed>cancelled => failed>check", "check: ok>pack bad>cancelled"],
    ["paid>pack => paid>vet", "vet: ok>pack bad>check", "check: ok>cancelled"],
  )

  expect needs_another_id(paid_check, other)
}

test "a label or a new step that both sides have doesn't make two transitions the same" {
  (paid, failed): (List<Str>, List<Str>) = each(
    (["paid>pack => new>check"], ["failed>cancelled => new>check"]),
    (
      ["paid>pack => paid>log", "log: ok>check"],
      ["failed>cancelled => failed>log", "log: ok>check"],
    ),
  )

  expect needs_another_id(paid + ["check: ok>pack"], failed + ["check: ok>cancelled"])
}

test "two steps are on the same transition despite a new label, a step ahead or a retry" {
  other: List<Str> = each(
    ["paid>pack => settled>check", "check: ok>pack bad>cancelled"],
    ["paid>pack => paid>vet", "vet: ok>check bad>cancelled", "check: ok>pack bad>cancelled"],
    [paid_check[0], "check: ok>pack bad>fix", "fix: done>check"],
  )

  expect not needs_another_id(paid_check, other)
}

test "a step that one removed and the other changed" {
  expect_dispute("removal:pack", without_pack, [name_box])
  expect_dispute("removal:pack", [name_box], without_pack)
}

test "the removal of a mandatory step is disputed" {
  (base, vendor) = (sketch(standard), sketch(standard_with(without_pack)))
  draft = merge(Sides { base, vendor, client: base }, Set.of(["pack"]), Map())
  expect draft.disputes.map(dispute => dispute.client) == ["marked it mandatory"]
  expect draft.diagram == base
}

const audit_or_cancel: [Str] = ["paid>pack => paid>audit", "audit: ok>pack bad>cancelled"]

test "steps that both inserted along a transition are chained, with the client's first" {
  chained = ["paid>pack => paid>audit", "audit: ok>tax bad>cancelled", "tax: ok>pack"]
  expect draft_of(tax, audit_or_cancel) == clean(chained)
}

test "steps that both inserted at the start are chained" {
  draft = draft_of(["pay: => quote: ok>pay; pay:"], ["pay: => vet: ok>pay; pay:"])
  expect draft == clean(["pay: => vet: ok>quote; quote: ok>pay; pay:"])
}

test "an inserted step stays on a transition that the other side pointed elsewhere" {
  expected = clean(["paid>pack => paid>audit", "audit: ok>ship bad>cancelled", without_pack[1]])
  expect draft_of(without_pack, audit_or_cancel) == expected
  expect draft_of(audit_or_cancel, without_pack) == expected
}

test "a client's step that other transitions share goes second, so that those skip the vendor's" {
  client = ["paid>pack => paid>audit credit>audit", "audit: ok>pack"]
  expect draft_of(tax, client)
    == clean(["paid>pack => paid>tax credit>audit", "tax: ok>audit", "audit: ok>pack"])
}

test "insertions that are both shared are disputed" {
  client = ["paid>pack => paid>audit credit>audit", "audit: ok>pack"]
  vendor = ["paid>pack => paid>tax voucher>tax", "tax: ok>pack"]
  expect draft_of(vendor, client).disputes.map(dispute => dispute.id) == ["transition:pay:paid"]
}

test "a step that the other side already has along the transition isn't inserted again" {
  expect draft_of(tax, audit_then_tax) == clean(audit_then_tax)
  expect draft_of(audit_then_tax, tax) == clean(audit_then_tax)
}

test "a step stays on a transition that the other side relabeled" {
  expected = clean(["paid>pack => settled>audit", audit_or_cancel[1]])
  expect draft_of(["paid>pack => settled>pack"], audit_or_cancel) == expected
  expect draft_of(audit_or_cancel, ["paid>pack => settled>pack"]) == expected
}

test "a step that's inserted under a new label is chained too" {
  draft = draft_of(tax, ["paid>pack => check>audit", "audit: ok>pack"])
  expect draft == clean(["paid>pack => check>audit", "audit: ok>tax", "tax: ok>pack"])
}

test "two labels for a transition" {
  expect_dispute("label:pay:paid", ["paid>pack => settled>pack"], ["paid>pack => cleared>pack"])
}

// It may as well be a transition of that side's own, which the removal mustn't take with it.
test "a new label for a transition that the other side removed" {
  (removal, relabel) = (["failed>cancelled => "], ["failed>cancelled => declined>cancelled"])
  expect_dispute("label:pay:failed", removal, relabel)
  expect_dispute("label:pay:failed", relabel, removal)
}

test "a new label doesn't overwrite the other side's own transition" {
  draft = draft_of(["paid>pack => ok>pack"], ["paid>pack => paid>pack ok>ship"])
  expect draft.disputes.map(dispute => dispute.id) == ["transition:pay:ok"]
}

test "a transition whose new label is turned down keeps its old one" {
  (relabel, own) = (["paid>pack => ok>pack"], ["paid>pack => paid>pack ok>ship"])
  expect_dispute("transition:pay:ok", relabel, own)
  expect_dispute("transition:pay:ok", own, relabel)
  expect_dispute("transition:pay:ok", relabel, ["failed>cancelled => ok>cancelled"])
}

test "a transition that wins a taken label gets the other side's changes" {
  (relabel, own) = (["paid>pack => ok>pack"], ["paid>audit => paid>audit ok>ship"])
  choice: Choices = Map.of_pairs([("transition:pay:ok", Side.vendor)])
  expect draft_of(relabel, audit_or_cancel + own, choice)
    == clean(["paid>pack => ok>audit", audit_or_cancel[1]])
}

test "a dispute over such a transition's target goes by its old label" {
  client = ["paid>pack => ok>audit", "sent>done => sent>done redo>audit", "audit: ok>pack"]
  vendor = ["paid>pack => paid>ship ok>done", "sent>done => sent>done back>pack"]
  expect draft_of(vendor, client).disputes.map(dispute => dispute.id)
    == ["transition:pay:ok", "transition:pay:paid"]

  choices: Choices =
    Map.of_pairs([("transition:pay:ok", Side.client), ("transition:pay:paid", Side.vendor)])
  expect draft_of(vendor, client, choices).diagram.steps["pay"].transitions
    == sketch("pay: ok>ship failed>cancelled").steps["pay"].transitions
}

const weigh: [Str] = ["packed>ship => packed>weigh", "weigh: ok>ship"]

test "a step that's inserted after one that the other side cut out takes its place" {
  expected = clean(["paid>pack => paid>weigh", without_pack[1], weigh[1]])
  expect draft_of(without_pack, weigh) == expected
  expect draft_of(weigh, without_pack) == expected
}

test "steps on both sides of one that's cut out are joined up" {
  expected = clean([audit_or_cancel[0], "audit: ok>weigh bad>cancelled", without_pack[1], weigh[1]])
  expect draft_of(without_pack, audit_or_cancel + weigh) == expected
  expect draft_of(audit_or_cancel + weigh, without_pack) == expected
}

test "a disputed transition past a step that's cut out gets the steps that came after it" {
  base = "pay: card>pack cash>pack failed>void; pack: packed>ship; ship.; void."
  client = with_edits(base, ["cash>pack => cash>void"] + weigh)
  vendor = "pay: card>ship cash>ship failed>void; ship.; void."
  choice: Choices = Map.of_pairs([("transition:pay:cash", Side.vendor)])
  expect merged(sketch(base), sketch(vendor), sketch(client), choice) == Draft {
    diagram: sketch("pay: card>weigh cash>weigh failed>void; weigh: ok>ship; ship.; void."),
    disputes: [],
  }
}

// Several transitions lead to `pack`: straight there, by `wrap`, or for some orders by `sort`.
// Others get to `ship` without it.
const packing = "pay: card>pack cash>pack bulk>wrap cheque>ship gift>ship odd>hold other>sort "
  + "failed>void; sort: large>pack small>ship; wrap: on>pack; hold: freed>ship; "
  + "pack: packed>ship; ship.; void."

// One side weighs every order after `pack`, and the other cuts it out and makes these edits.
fn draft_without_pack(edits: [Str], own: [Str] = []) -> Draft {
  weighed = sketch(with_edits(packing, weigh + own))
  cut = sketch(
    with_edits(packing.replace("pack: packed>ship; ", "").replace(">pack", ">ship"), edits)
  )
  (vendor, client) = each((cut, weighed), (weighed, cut))
  merged(sketch(packing), vendor, client)
}

fn weighed_draft(edits: [Str]) -> Draft {
  weighed = packing.replace("pack: packed>ship", weigh[1]).replace(">pack", ">weigh")
  Draft { diagram: sketch(with_edits(weighed, edits)), disputes: [] }
}

const without_wrap: [Str] = ["bulk>wrap => bulk>ship", "wrap: on>ship; => "]

test "orders that passed several steps that are cut out keep the steps after the last" {
  expect draft_without_pack(without_wrap)
    == weighed_draft(["bulk>wrap => bulk>weigh", "wrap: on>weigh; => "])
}

test "a step that's inserted ahead of the carried ones keeps its other ways on" {
  expect draft_without_pack(["cash>ship => cash>count", "count: ok>ship short>void redo>pay"])
    == weighed_draft(["cash>weigh => cash>count", "count: ok>weigh short>void redo>pay"])
}

test "only the orders that passed a step that's cut out get the steps after it" {
  expect draft_without_pack(["cash>ship => cash>void"])
    == weighed_draft(["cash>weigh => cash>void"])
  expect draft_without_pack(["cash>ship => cash>wrap"])
    == weighed_draft(["cash>weigh => cash>wrap"])
  expect draft_without_pack(["cash>ship => "]) == weighed_draft(["cash>weigh => "])
  expect draft_without_pack(["pay: => pay: new>ship"]) == weighed_draft(["pay: => pay: new>ship"])
}

test "it's a dispute if orders that passed a step that's cut out might miss the steps after it" {
  (edits, own, ids): (List<Str>, List<Str>, List<Str>) = each(
    // They go on through an old step, or through a new one that other orders share.
    (["cash>ship => cash>hold"], [], ["removal:pack"]),
    (["cash>ship => cash>n", "gift>ship => gift>n", "n: ok>ship"], [], ["transition:pay:cash"]),

    // `notes` counts as the new label of `gift`, but may as well be that of `cash`.
    (["cash>ship => ", "gift>ship => notes>ship"], [], ["removal:pack"]),

    // The other side changed a step that they passed on the way.
    (copy without_wrap, ["wrap: => wrap=Box:"], ["removal:wrap", "removal:pack"]),
  )

  expect draft_without_pack(edits, own).disputes.map(dispute => dispute.id[..]) == ids
}

test "it's a dispute if only some of a transition's orders passed a step that's cut out" {
  base = "pay: card>pack other>sort; sort: large>pack small>ship; pack: packed>ship; ship."
  (cut, weighed) = (sketch("pay: card>ship other>ship; ship."), sketch(with_edits(base, weigh)))
  expect merged(sketch(base), cut, weighed).disputes.map(dispute => dispute.id) == ["removal:pack"]
}

test "a step that's cut out is still disputed if it has other changes" {
  expect_dispute("removal:pack", weigh + [name_box], without_pack)
}

fn merged(base: Diagram, vendor: Diagram, client: Diagram, choices: Choices = Map()) -> Draft {
  merge(Sides { base, vendor, client }, Set(), choices)
}

test "changes that only one side made, or that both made, come through whole" (seed: u32) {
  var rng = random.new(seed)
  base = any_standard(edit rng)
  changed = edited(edit rng, base, "n", 6)
  whole = Draft { diagram: changed, disputes: [] }
  expect merged(base, changed, base) == whole
  expect merged(base, base, changed) == whole
  expect merged(base, changed, changed) == whole
}

// The new steps that an order may pass, in order if none forks, and the old ones where it may land.
data Route { new_steps: List<StepId> = [], landings: Set<StepId> = Set() }

// Follows an order from the link until it's back at a step of `base`, other than one that's
// `skipped`. The route is empty if the link is gone.
fn route(base: Diagram, diagram: Diagram, link: Link, skipped: [StepId] = []) -> Route {
  var found = Route {}, passed = Set<StepId>()
  var waiting: List<StepId> = [diagram.target(link) else return found]
  while waiting.pop() is some(id) {
    if base.steps.has(id) and not skipped.has(id) {
      found.landings.add(id)
    } else if diagram.steps.get(id) is some(step) and passed.add(id) {
      if not base.steps.has(id) { found.new_steps.push(id) }
      waiting.append(step.transitions.values())
    }
  }

  found
}

test "along each link, an order passes the client's inserted steps and then the vendor's" (
  seed: u32,
) {
  var rng = random.new(seed)
  base = any_standard(edit rng)
  vendor = edited(edit rng, base, "v", 6, [Move.insert, Move.rename])
  client = edited(edit rng, base, "c", 6, [Move.insert])
  draft = merged(base, vendor, client)
  expect draft.disputes.is_empty()
  for (link, target) in base.links() {
    expect route(base, draft.diagram, link) == Route {
      new_steps: route(base, client, link).new_steps + route(base, vendor, link).new_steps,
      landings: Set.of([target]),
    }
  }
}

fn settled_at_random(
  edit rng: random.Rng,
  base: Diagram,
  vendor: Diagram,
  client: Diagram,
) -> Diagram {
  // A choice may bring up another dispute, but never one that's been settled. Only two new steps
  // that lead on to different steps may be beyond any choice.
  var choices: Choices = Map()
  loop {
    draft = merged(base, vendor, client, choices)
    dispute = draft.disputes.first_where(it => {
      id = it.subject.step else return true
      it.advice is none
        or base.steps.has(id)
        or next_steps(vendor.steps[id]) == next_steps(client.steps[id])
    }) else return draft.diagram

    expect not choices.has(dispute.id)
    choices[dispute.id] = pick(edit rng, Side.all)
  }
}

test "a choice for each dispute settles them all, but for a clash of ids" (seed: u32) {
  var rng = random.new(seed)
  base = any_standard(edit rng)
  vendor = edited(edit rng, base, pick(edit rng, ["v", "c"]), 6)
  client = edited(edit rng, base, "c", 6)
  _ = settled_at_random(edit rng, base, vendor, client)
}

test "whatever is chosen, a transition that neither side removed still gets to its target" (
  seed: u32,
) {
  var rng = random.new(seed)
  base = any_standard(edit rng)

  // The sides' new labels may be the same, but their new steps' ids aren't.
  moves = [Move.relabel, Move.add_transition]
  (vendors, clients) =
    (edited(edit rng, base, "x", 6, moves), edited(edit rng, base, "x", 6, moves))
  vendor = edited(edit rng, vendors, "v", 2, [Move.insert])
  client = edited(edit rng, clients, "c", 2, [Move.insert])

  draft = settled_at_random(edit rng, base, vendor, client)
  for (link, target) in base.links() {
    :transition(transition) = link else continue
    vendors_label = label_in(vendor, transition, new_labels(base, vendor)) else continue
    clients_label = label_in(client, transition, new_labels(base, client)) else continue
    expect [transition.label, vendors_label, clients_label].any(label => {
      route(base, draft, sketches.link(transition.from, label)).landings.has(target)
    })
  }
}

test "merging the vendor's changes into their own merge changes nothing" (seed: u32) {
  var rng = random.new(seed)
  base = any_standard(edit rng)
  (vendor, client) = (edited(edit rng, base, "v", 4), edited(edit rng, base, "c", 4))
  once = merged(base, vendor, client)
  if not once.disputes.is_empty() { return }
  _ = soundness.accept(once.diagram) catch _ { return }
  twice = merged(base, vendor, once.diagram)
  expect not twice.disputes.is_empty() or twice.diagram == once.diagram
}

// Unlike the merge's claims, this covers transitions that were relabeled or lead to removed steps.
test "without a dispute, a client's inserted step stays on its transition, whatever the vendor did" (
  seed: u32,
) {
  var rng = random.new(seed)
  base = any_standard(edit rng)
  vendor = edited(edit rng, base, "v", 5)
  client = edited(edit rng, base, "c", 4, [Move.insert, Move.rename, Move.add_transition])
  draft = merged(base, vendor, client)
  if not draft.disputes.is_empty() { return }

  found = relabels.between(base, vendor)
  for (link, _) in base.links() {
    if not vendor.has_source_of(link) { continue }
    relabel = found.first_where(it => link == :transition(it.transition))
    new_link: Link = if relabel is some(it) {
      :transition(Transition { from: it.transition.from, label: it.new_label })
    } else {
      link
    }

    along = route(base, draft.diagram, new_link).new_steps
    expect route(base, client, link).new_steps.all(id => along.has(id))
    expect route(base, vendor, new_link).new_steps.all(id => along.has(id))
  }
}

test "edits to different steps are never in dispute, and each step is as its side left it" (
  seed: u32,
) {
  var rng = random.new(seed)
  base = any_standard(edit rng)
  (vendor, client) = (edited(edit rng, base, "v", 3), edited(edit rng, base, "c", 2))
  if vendor.start != base.start and client.start != base.start { return }
  if base.steps.any((id, was) => vendor.steps.get(id) != was and client.steps.get(id) != was) {
    return
  }

  draft = merged(base, vendor, client)
  expect draft.disputes.is_empty()
  expect draft.diagram.start == if client.start == base.start { vendor.start } else { client.start }
  for id in base.steps.keys() + vendor.steps.keys() + client.steps.keys() {
    side = if client.steps.get(id) == base.steps.get(id) { vendor } else { client }
    expect draft.diagram.steps.get(id) == side.steps.get(id)
  }
}

// One side cut steps out and changed other things, and the other only inserted steps.
data CutMerge { base: Diagram, cut: Diagram, longer: Diagram, draft: Diagram }

// Such merges, by either side, that would go live. There are many, since most changes don't meet.
fn clean_cut_merges(seed: u32, moves: [Move]) -> List<CutMerge> {
  var rng = random.new(seed), found = List<CutMerge>()
  base = sketch(packing)
  weighed = sketch(with_edits(packing, weigh))
  for _ in 0..50 {
    var shorter = copy base
    if rng.below(2) == 0 { cut_out(edit shorter, "wrap", "pack") }
    cut_out(edit shorter, "pack", "ship")
    cut = edited(edit rng, shorter, "x", 3, moves)
    longer = edited(edit rng, weighed, "y", 4, [Move.insert, Move.share])
    draft = if rng.below(2) == 0 { merged(base, cut, longer) } else { merged(base, longer, cut) }
    if not draft.disputes.is_empty() { continue }
    accepted = soundness.accept(draft.diagram) catch _ { continue }
    found.push(CutMerge { base, cut, longer, draft: accepted.diagram })
  }

  found
}

// The route through new steps and those that were cut out, none of which forks.
fn CutMerge.route(self, diagram: Diagram, link: Link) -> Route {
  found =
    route(@base, diagram, link, skipped: @base.steps.keys().filter(id => not @cut.steps.has(id)))
  expect found.landings.size == 1
  found
}

test "when a step is cut out, orders follow no change but those to their own way" (seed: u32) {
  for it in clean_cut_merges(seed, [Move.insert, Move.share, Move.redirect]) {
    for (link, _) in it.base.links() {
      if not it.cut.has_source_of(link) { continue }
      (cut, longer) = (it.route(it.cut, link), it.route(it.longer, link))
      drafted = it.route(it.draft, link)
      expect drafted.landings == cut.landings
      expect Set.of(cut.new_steps + longer.new_steps).has_all(Set.of(drafted.new_steps))
    }
  }
}

test "when a step is cut out, its orders that go on to its target keep the steps after it" (
  seed: u32,
) {
  for it in clean_cut_merges(seed, [Move.insert, Move.share, Move.redirect]) {
    for (link, _) in it.base.links() {
      if not it.cut.has_source_of(link) { continue }
      (cut, longer) = (it.route(it.cut, link), it.route(it.longer, link))
      if cut.landings != longer.landings { continue }
      expect Set.of(it.route(it.draft, link).new_steps) == Set.of(cut.new_steps + longer.new_steps)
    }
  }
}

test "when a step is cut out, no new label takes its orders around the steps after it" (seed: u32) {
  for it in clean_cut_merges(seed, [Move.insert, Move.relabel]) {
    for from, step in it.draft.steps {
      was = it.base.steps.get(from) else continue

      // However the transitions are now labeled, as many of them are weighed as before.
      expect step.transitions.count((label, _) => it.is_weighed(it.draft, from, label))
        == was.transitions.count((label, _) => it.is_weighed(it.longer, from, label))
    }
  }
}

fn CutMerge.is_weighed(self, diagram: Diagram, from: Str, label: Str) -> Bool {
  @route(diagram, sketches.link(from, label)).new_steps.has("weigh")
}

test "whatever is chosen, steps that share an id send no order to a new place" (seed: u32) {
  var rng = random.new(seed)
  base = sketch("a: one>b two>b three>z four>z; b: one>y two>y three>z; y.; z.")

  // Both sides draw on the same ids, and neither changes where an order lands.
  vendor = edited(edit rng, base, "x", 3, [Move.insert, Move.share])
  client = edited(edit rng, base, "x", 3, [Move.insert, Move.share])
  choices: Choices =
    Map.of(merged(base, vendor, client).disputes, it => (it.id, pick(edit rng, Side.all)))
  draft = merged(base, vendor, client, choices)
  if not draft.disputes.is_empty() { return }
  _ = soundness.accept(draft.diagram) catch _ { return }
  for (link, target) in base.links() {
    expect route(base, draft.diagram, link).landings.has(target)
  }
}

// Relabels some transitions and adds others, with labels that the other side may use too.
fn with_common_labels(edit rng: random.Rng, base: Diagram, ending: StepId) -> Diagram {
  var diagram = copy base, labels: List<Label> = ["p", "q", "r", "s"]
  rng.shuffle(edit labels)
  for at, label in base.steps["a"].transitions.keys() {
    if rng.below(3) > 0 { diagram.relabel(Transition { from: "a", label }, labels[at]) }
  }

  diagram.steps["a"].transitions[labels[3]] = ending
  diagram.steps[ending] = Step { name: ending, is_ending: true }
  edited(edit rng, diagram, ending, 3, [Move.insert])
}

test "whatever is chosen, a relabeled transition stays one, with both sides' steps on it" (
  seed: u32,
) {
  var rng = random.new(seed)
  base = sketch("a: one>x two>y three>z; x.; y.; z.")
  vendor = with_common_labels(edit rng, base, "v")
  client = with_common_labels(edit rng, base, "c")
  draft = settled_at_random(edit rng, base, vendor, client)
  for _, ending in base.steps["a"].transitions {
    ways = ways_to(base, draft, ending)
    expect ways.size == 1
    expect ways[0] == ways_to(base, client, ending)[0] + ways_to(base, vendor, ending)[0]
  }
}

// The new steps along each of the transitions from `a` that lead to this ending.
fn ways_to(base: Diagram, diagram: Diagram, ending: StepId) -> List<List<StepId>> {
  diagram.steps["a"].transitions.keys().filter_map(label => {
    way = route(base, diagram, sketches.link("a", label))
    if way.landings.has(ending) { way.new_steps } else { none }
  })
}
