import random
import ./random_edits { any_standard, edited }
import ./sketches { approval, orders, sketch, standard, standard_with, with_edits }

// The path around `step` that's reported, or "" if there's none.
fn way(was: Str, now: Str, step: StepId) -> Text {
  found = problems(sketch(was), sketch(now), Set.of([step]))
  if found.is_empty() { return "" }
  [:mandatory_bypassed(around)] = found else panic("it's another problem")
  expect around.step == step
  around.path.join(" ")
}

fn way_around_pack(edits: [Str]) -> Text { way(standard, standard_with(edits), "pack") }

// An order could always be cancelled without it.
expect way_around_pack([]) == ""

expect way_around_pack(["failed>cancelled => failed>retry", "retry: again>pay quit>cancelled"])
  == ""

expect way_around_pack(["sent>done => sent>done lost>refunded", "refunded."]) == ""

expect way_around_pack(["paid>pack => paid>pack digital>done"]) == "pay done"
expect way_around_pack(["paid>pack => paid>a", "a: ok>pack skip>ship"]) == "pay a ship"
expect way_around_pack(["pay: => a: ok>pay rush>ship; pay:"]) == "a ship"
expect way_around_pack(["cancelled. => cancelled: reopen>ship"]) == "pay cancelled ship"

test "a new ending that's reached without the step is a way around it" {
  expect way_around_pack(["paid>pack => paid>pack digital>sent", "sent."]) == "pay sent"
  expect way("a: on>b; b: on>m; m: on>z; z.", "a: on>b go>m; b.; m: on>z; z.", "m") == "a b"
}

test "moving a later step ahead of it is a way around it" {
  expect way(standard, "pay: paid>ship; ship: sent>pack; pack: packed>done; done.", "pack")
    == "pay ship"
}

test "a step on one branch stays mandatory for that branch" {
  rest = "vet: ok>m; m: ok>ship; ship."
  was = "sort: small>ship large>vet; {rest}"
  expect way(was, "sort: small>a large>vet; a: ok>ship; {rest}", "m") == ""
  expect way(was, was.replace("ok>m", "ok>m trusted>ship"), "m") == "vet ship"
  expect way(was, "sort: small>vet large>ship; {rest}", "m") == "sort ship"
  expect way(was, "sort: small>ship big>a; a: ok>vet skip>ship; {rest}", "m") == "sort a ship"
}

test "a redirected transition isn't mistaken for an exemption at another step" {
  was =
    "recv: big>vet free>ship other>sort; sort: small>ship large>vet; vet: ok>m; m: ok>ship; ship."
  expect way(was, was.replace("large>vet", "large>ship"), "m") == "sort ship"
}

// The client has an exemption, and has made the edits in `own` too.
fn way_around_approval(edits: [Str], own: [Str] = []) -> Text {
  was = with_edits(orders, approval + own)
  way(was, with_edits(was, edits), "approve")
}

test "a shortcut may begin at the start, or on a transition that was relabeled" {
  expect way_around_approval(["recv: => a: ok>recv rush>ship; recv:"]) == "a ship"
  expect way_around_approval(["ok>credit => go>a", "a: new>credit known>pick"]) == "recv a pick"
  expect way_around_approval(["pass>approve => pass>a", "a: big>approve known>pick"])
    == "credit a pick"
}

test "a shortcut's path ends at the nearest step, and doesn't borrow the client's exemption" {
  far = ["ok>credit => ok>a", "a: new>credit known>b", "b: on>c", "c: on>pick"]
  expect way_around_approval(far) == "recv a b c pick"

  lane = ["recv: => recv: card>x", "x: on>y", "y: on>z", "z: on>pick"]
  expect way_around_approval(["recv: => recv: fast>a", "a: card>x paid>b", "b: on>ship"], lane)
    == "recv a b ship"
}

test "a step that could only be reached through the mandatory one is reported before a shortcut" {
  own = ["yes>pick => yes>file", "file: filed>pick"]
  expect way_around_approval(["recv: => recv: prepaid>pick", "credit: => credit: late>file"], own)
    == "recv credit file"
}

test "a shortcut is reported before a rejoin, and of several rejoins the first is" {
  fail_on = "fail>cancelled => fail>pick"
  expect way_around_approval([fail_on, "credit: => credit: late>ship"]) == "credit ship"
  expect way_around_approval([fail_on, "cancel>cancelled => cancel>ship"]) == "recv ship"
}

test "a rejoin's path follows the lane, and doesn't borrow the client's exemption" {
  own = ["fail>cancelled => fail>x", "x: on>y", "y: on>z", "z: on>cancelled"]
  expect way_around_approval(["x: => x: retry>credit", "z: => z: paid>pick"], own)
    == "credit x y z pick"
}

test "an exempt lane may be shortened, but not moved back to a step that it skipped" {
  own = ["credit: => credit: digital>ship"]
  expect way_around_approval(["digital>ship => digital>done"], own) == ""
  expect way_around_approval(["digital>ship => digital>pick"], own) == "credit pick"
}

test "each mandatory step is checked" {
  now = sketch("pay: paid>ship rush>done; ship: sent>done; done.")
  expect problems(sketch(standard), now, Set.of(["pay", "pack", "ship"])) == [
    :mandatory_removed(AtStep { step: "pack" }),
    :mandatory_bypassed(WayAround { step: "ship", path: ["pay", "done"] }),
  ]
}

test "a way around is never one that the client already had" (seed: u32) {
  var rng = random.new(seed)
  was = edited(edit rng, any_standard(edit rng), "c", 20, [:add_transition])
  now = edited(edit rng, was, "v", 3, [:redirect, :relabel])
  for problem in problems(was, now, Set.of(was.steps.keys())) {
    :mandatory_bypassed(WayAround { path, .. }) = problem else panic("no step was removed")
    has_new_start = now.start != was.start and path[0] == now.start
    expect has_new_start or path.any(id => now.steps[id] != was.steps[id])
  }
}
