import random
import ./merge { Sides }
import ./random_edits { any_standard, edited, pick }
import ./sketches { link, name_wrap, sketch, standard, standard_with, without_pack }

fn changes_after(edits: [Str]) -> List<Change> {
  between(sketch(standard), sketch(standard_with(edits)))
}

expect changes_after([]).is_empty()

test "steps that are inserted along a transition" {
  changes = changes_after(["paid>pack => paid>a", "a: ok>b bad>cancelled", "b: ok>pack redo>a"])
  along = link("pay", "paid")
  expect changes == [:step_inserted(Insertion { steps: ["a", "b"], along, before: "pack" })]
}

test "a side branch isn't part of an insertion" {
  changes = changes_after(["paid>pack => paid>a", "a: ok>pack bad>refused", "refused."])
  expect changes == [
    :step_inserted(Insertion { steps: ["a"], along: link("pay", "paid"), before: "pack" }),
    :step_added(OfStep { step: "refused" }),
  ]
}

test "a step that's inserted at the start" {
  changes = changes_after(["pay: => quote: ok>pay; pay:"])
  expect changes == [:step_inserted(Insertion { steps: ["quote"], along: :start, before: "pay" })]
}

test "a new transition that skips steps is a bypass" {
  bypass = Bypass { link: link("pay", "digital"), to: "done", skips: ["pack", "ship"] }
  expect changes_after(["paid>pack => paid>pack digital>done"]) == [:bypass(bypass)]
}

test "a step that's cut out is bypassed and removed" {
  bypass = Bypass { link: link("pay", "paid"), to: "ship", skips: ["pack"] }
  changes = changes_after(without_pack)
  expect changes == [:bypass(bypass), :step_removed(OfStep { step: "pack" })]
}

test "a renamed step" {
  rename = Rename { step: "pack", old_name: "pack", new_name: "Wrap" }
  expect changes_after([name_wrap]) == [:step_renamed(rename)]
}

test "a relabeled transition, with or without a step along it" {
  relabel = Relabel { transition: Transition { from: "pay", label: "paid" }, new_label: "ok" }
  inserted = Insertion { steps: ["a"], along: link("pay", "ok"), before: "pack" }
  expect changes_after(["paid>pack => ok>pack"]) == [:relabeled(relabel)]
  expect changes_after(["paid>pack => ok>a", "a: on>pack"])
    == [:relabeled(relabel), :step_inserted(inserted)]
}

test "a transition that's split in two isn't relabeled" {
  changes = changes_after(["paid>pack => cash>pack card>pack"])
  expect changes == [
    :transition_added(OfLink { link: link("pay", "cash"), to: "pack" }),
    :transition_added(OfLink { link: link("pay", "card"), to: "pack" }),
    :transition_removed(OfLink { link: link("pay", "paid"), to: "pack" }),
  ]
}

test "a redirected transition, a new branch and a former ending" {
  changes = changes_after(["failed>cancelled => failed>pay", "done. => done: return>back", "back."])
  expect changes == [
    :redirected(OfLink { link: link("pay", "failed"), to: "pay" }),
    :transition_added(OfLink { link: link("done", "return"), to: "back" }),
    :ending_changed(OfStep { step: "done" }),
    :step_added(OfStep { step: "back" }),
  ]
}

// A preview lists these, and its draft may have broken paths.
test "a draft has changes exactly when it differs from the client's diagram" (seed: u32) {
  var rng = random.new(seed)
  base = any_standard(edit rng)
  vendor = edited(edit rng, base, pick(edit rng, ["v", "c"]), 6)
  client = edited(edit rng, base, "c", 6)
  draft = merge.merge(Sides { base, vendor, client }, Set(), Map()).diagram
  expect between(client, draft).is_empty() == (draft == client)
}

test "a draft that points at a missing step" {
  expect changes_after(["paid>pack => paid>gone"])
    == [:redirected(OfLink { link: link("pay", "paid"), to: "gone" })]
  expect changes_after(["pack: packed>ship;  => "]) == [:step_removed(OfStep { step: "pack" })]
}
