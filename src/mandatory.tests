// Ways around a mandatory step, case by case. mandatory/generated.tests has the generated upgrades.
import ./sketches {
  approval, notice, orders, revising, sketch, small_revisions, standard, standard_with, with_edits,
}
import ./workflow { outcome_of }

// The path of the one way around `step`, or "" if there are no problems.
fn path_in(found: [Problem], step: StepId) -> Text {
  if found.is_empty() { return "" }
  [:mandatory_bypassed(around)] = found else panic("it's another problem")
  expect around.step == step
  around.path.join(" ")
}

// Compares two diagrams with no merge, as when the client sends a corrected one.
fn way(was: Str, now: Str, step: StepId) -> Text {
  path_in(problems(sketch(was), sketch(now), Set.of([step])), step)
}

// Merges the `vendor`'s edits to `base` with the client's `own`, who has marked `approve`.
fn way_around_approval(base: Str, own: [Str], vendor: [Str]) -> Text {
  (client, revised) = (sketch(with_edits(base, own)), sketch(with_edits(base, vendor)))
  :blocked(conflicts) = outcome_of(sketch(base), client, ["approve"], revised) else return ""
  expect conflicts.disputes.is_empty()
  path_in(conflicts.problems, "approve")
}

// Revision 1 is `orders` with the edits in `first`, and the client has `own` as well as `approval`.
fn way_in_orders(vendor: [Str], first: [Str] = [], own: [Str] = []) -> Text {
  way_around_approval(with_edits(orders, first), approval + own, vendor)
}

fn way_in_loop(vendor: [Str]) -> Text { way_around_approval(revising, [small_revisions], vendor) }

fn way_around_pack(edits: [Str]) -> Text { way(standard, standard_with(edits), "pack") }

const lost_parcels: [Str] = ["ship: => ship: lost>recv"]
const card_lane: [Str] = ["recv: => recv: card>capture", "capture: ok>pick"]
const prepay: [Str] = ["fail>cancelled => fail>prepay", "prepay: paid>pick unpaid>cancelled"]
const prepaid_or_retry = "notify: => notify: prepaid>pick retry>credit"

// Steps and endings that are newly open.

// An order could always be cancelled without it.
expect way_around_pack([]) == ""

expect way_around_pack(["failed>cancelled => failed>retry", "retry: again>pay quit>cancelled"])
  == ""

expect way_around_pack(["sent>done => sent>done lost>refunded", "refunded."]) == ""

expect way_around_pack(["paid>pack => paid>pack digital>done"]) == "pay done"
expect way_around_pack(["paid>pack => paid>a", "a: ok>pack skip>ship"]) == "pay a ship"
expect way_around_pack(["pay: => a: ok>pay rush>ship; pay:"]) == "a ship"
expect way_around_pack(["cancelled. => cancelled: reopen>ship"]) == "pay cancelled ship"

test "a new ending that's reached without the step is a way around it" {
  expect way_around_pack(["paid>pack => paid>pack digital>sent", "sent."]) == "pay sent"
  expect way("a: on>b; b: on>m; m: on>z; z.", "a: on>b go>m; b.; m: on>z; z.", "m") == "a b"
}

test "moving a later step ahead of it is a way around it" {
  expect way(standard, "pay: paid>ship; ship: sent>pack; pack: packed>done; done.", "pack")
    == "pay ship"
}

test "a step on one branch stays mandatory for that branch" {
  rest = "vet: ok>m; m: ok>ship; ship."
  was = "sort: small>ship large>vet; {rest}"
  expect way(was, "sort: small>a large>vet; a: ok>ship; {rest}", "m") == ""
  expect way(was, was.replace("ok>m", "ok>m trusted>ship"), "m") == "vet ship"
  expect way(was, "sort: small>vet large>ship; {rest}", "m") == "sort ship"
  expect way(was, "sort: small>ship big>a; a: ok>vet skip>ship; {rest}", "m") == "sort a ship"
}

test "a redirected transition isn't mistaken for an exemption at another step" {
  was =
    "recv: big>vet free>ship other>sort; sort: small>ship large>vet; vet: ok>m; m: ok>ship; ship."
  expect way(was, was.replace("large>vet", "large>ship"), "m") == "sort ship"
}

// Shortcuts.

test "a client's exemption doesn't excuse the vendor's shortcut" {
  expect way_in_orders(["recv: => recv: prepaid>pick"]) == "recv pick"
  expect way_in_orders(["credit: => credit: override>pick"]) == "credit pick"
  expect way_in_orders(["ok>credit => ok>triage", "triage: new>credit known>pick"])
    == "recv triage pick"
}

test "a loop back to the start doesn't hide a shortcut" {
  expect way_in_orders(["recv: => recv: prepaid>ship"], lost_parcels) == "recv ship"
}

test "a new way into a lane that skips the step is a shortcut" {
  expect way_in_orders(["recv: => recv: wallet>capture"], card_lane) == "recv capture pick"
}

test "a new way into a lane that skips the step isn't excused by a new way back" {
  vendor = ["recv: => recv: wallet>capture", "capture: => capture: failed>credit"]
  expect way_in_orders(vendor, card_lane) == "recv capture pick"
  expect way_in_orders(vendor[1..], card_lane) == ""
}

test "a new cancellation is a shortcut if the mandatory step can cancel too" {
  vendor = ["recv: => recv: duplicate>cancelled"]
  expect way_in_orders(vendor, own: ["approve: => approve: no>cancelled"]) == "recv cancelled"
  expect way_in_orders(vendor) == ""
}

test "a new transition that stays on one side of the step isn't a shortcut" {
  expect way_in_orders(["recv: => recv: phone>credit"]) == ""
  expect way_in_orders(["pick: => pick: partial>ship"]) == ""
  expect way_in_orders(lost_parcels) == ""
  expect way_in_orders(["ship: => ship: collected>done"], lost_parcels) == ""
}

test "a lane that already skips the step may be relabeled, lengthened or shortened" {
  expect way_in_orders(["card> => by_card>"], card_lane) == ""
  expect way_in_orders(["card>capture => card>verify", "verify: ok>capture"], card_lane) == ""
  expect way_in_orders(["card>capture => card>pick", "; capture: ok>pick => "], card_lane) == ""
}

test "a shortcut may begin at the start, or on a transition that was relabeled" {
  expect way_in_orders(["recv: => a: ok>recv rush>ship; recv:"]) == "a ship"
  expect way_in_orders(["ok>credit => go>a", "a: new>credit known>pick"]) == "recv a pick"
  own = with_edits(orders, approval)
  forked = with_edits(own, ["pass>approve => pass>a", "a: big>approve known>pick"])
  expect way(own, forked, "approve") == "credit a pick"
}

test "a transition that's split in two doesn't hide a way around further along its lane" {
  split = "fail>notify => declined>notify expired>notify"
  around = each("notify: => notify: prepaid>pick", prepaid_or_retry)
  expect way_in_orders([split, around], notice) == "credit notify pick"
  expect way_in_orders([split, "notify: => notify: retry>credit"], notice) == ""
}

test "nor does moving the lane to another transition, or to the start" {
  moved = ["fail>notify => fail>cancelled", prepaid_or_retry]
  way_in = each("recv: => recv: risky>notify", "cancel>cancelled => cancel>notify")
  expect way_in_orders(moved[..] + [way_in], notice) == "recv notify pick"
  expect way_in_orders(moved[..] + ["recv: => vet: ok>recv risky>notify; recv:"], notice)
    == "vet notify pick"
}

// Rejoins.

test "a cancellation that's pointed past the step is a way around it" {
  expect way_in_orders(prepay) == "credit prepay pick"
  expect way_in_orders(prepay + ["fail> => declined>"]) == "credit prepay pick"
  expect way_in_orders(["fail>cancelled => fail>pick"]) == "credit pick"
  expect way_in_orders(["fail>cancelled => fail>capture"], card_lane) == "credit capture pick"
}

test "a lane that turned off may not rejoin past the step further along" {
  prepaid = "notify: => notify: prepaid>pick"
  expect way_in_orders([prepaid], notice) == "credit notify pick"
  expect way_in_orders([prepaid, "notify: => notify: retry>credit"], notice) == "credit notify pick"

  own = each("approve: => approve: redo>credit", "approve: => approve: no>notify")
  expect way_in_orders([prepaid], notice, [own]) == "credit notify pick"
}

test "an ending that now goes on past the step is a way around it" {
  refusal = ["fail>cancelled => fail>refused", "refused."]
  expect way_in_orders(["refused. => refused: prepaid>pick no>cancelled"], refusal)
    == "credit refused pick"
}

test "a lane that turned off may rejoin ahead of the step" {
  expect way_in_orders(prepay + ["paid>pick => paid>credit"]) == ""
  expect way_in_orders(["fail>cancelled => fail>recv"], lost_parcels) == ""
  expect way_in_orders(["notify: => notify: retry>credit"], notice) == ""
}

test "a lane that turned off may change within itself" {
  expect way_in_orders(["ship: => ship: damaged>pick"]) == ""
  expect way_in_orders(["sent>cancelled => sent>log", "log: ok>cancelled"], notice) == ""
  expect way_in_orders(["; notify: sent>cancelled => ", "fail>notify => fail>cancelled"], notice)
    == ""
}

test "an exempt lane's new cancellation is a way around if the mandatory step can cancel too" {
  vendor = ["pick: => pick: out_of_stock>cancelled"]
  expect way_in_orders(vendor, own: ["approve: => approve: no>cancelled"])
    == "credit pick cancelled"
  expect way_in_orders(vendor) == ""
}

// This shows a limit that README.md gives.
test "a lane that could already get to a later step may get there in another way" {
  first = notice + ["notify: => notify: vip>pick"]
  expect way_in_orders(["sent>cancelled => sent>pick"], first) == ""
}

test "an exempt lane may be shortened, but not moved back to a step that it skipped" {
  lane = ["credit: => credit: digital>ship"]
  expect way_in_orders(["digital>ship => digital>done"], lane) == ""
  expect way_in_orders(["digital>ship => digital>pick"], lane) == "credit pick"
}

// Loops, and the mandatory step's own transitions.

test "a change in a loop, or after it, goes live if it keeps to one side of the step" {
  expect way_in_loop(["revise: => revise: escalate>approve"]) == ""
  expect way_in_loop(["revise: => revise: expired>cancelled"]) == ""
  expect way_in_loop(["again>approve => again>log", "log: ok>approve"]) == ""
  expect way_in_loop(["pick: => pick: partial>ship"]) == ""
  expect way_in_loop(["pick: => pick: no_stock>cancelled"]) == ""
}

// This shows a limit that README.md gives.
test "a new cancellation in a loop is a shortcut if the mandatory step can cancel too" {
  own = [small_revisions, "approve: => approve: void>cancelled"]
  expect way_around_approval(revising, own, ["revise: => revise: expired>cancelled"])
    == "revise cancelled"
}

test "the mandatory step's own transitions may be added or pointed elsewhere" {
  expect way_in_loop(["approve: => approve: urgent>ship"]) == ""
  expect way_in_loop(["no>revise => no>pick later>revise"]) == ""
  refusing = with_edits(revising, ["no>revise => no>cancelled later>revise"])
  expect way_around_approval(refusing, [small_revisions], ["no>cancelled => no>pick"]) == ""
}

// README.md gives the difference between this and the test above as a limit.
test "without an exemption, a refusal that led into a loop can't be pointed past the step" {
  expect way_around_approval(revising, [], ["no>revise => no>pick later>revise"]) == "approve pick"
}

test "an exemption doesn't excuse a new step that forks off the way into a loop" {
  triage = "no>revise => no>triage"
  expect way_around_approval(revising, [], [triage, "triage: fix>revise rush>ship"])
    == "approve triage ship"
  expect way_in_loop([triage, "triage: fix>revise rush>ship"]) == "approve triage ship"
  expect way_in_loop([triage, "triage: fix>revise hopeless>cancelled"]) == ""
  expect way_in_loop(["yes>pick => yes>sort", "sort: goods>pick digital>ship"]) == ""
}

// Which way around is reported.

test "a shortcut's path ends at the nearest step, and doesn't borrow the client's exemption" {
  far = ["ok>credit => ok>a", "a: new>credit known>b", "b: on>c", "c: on>pick"]
  expect way_in_orders(far) == "recv a b c pick"

  lane = ["recv: => recv: card>x", "x: on>y", "y: on>z", "z: on>pick"]
  expect way_in_orders(["recv: => recv: fast>a", "a: card>x paid>b", "b: on>ship"], lane)
    == "recv a b ship"
}

test "a rejoin's path follows the lane, and doesn't borrow the client's exemption" {
  lane = ["fail>cancelled => fail>x", "x: on>y", "y: on>z", "z: on>cancelled"]
  expect way_in_orders(["x: => x: retry>credit", "z: => z: paid>pick"], lane) == "credit x y z pick"
}

test "a step that could only be reached through the mandatory one is reported before a shortcut" {
  own = with_edits(orders, approval + ["yes>pick => yes>file", "file: filed>pick"])
  now = with_edits(own, ["recv: => recv: prepaid>pick", "credit: => credit: late>file"])
  expect way(own, now, "approve") == "recv credit file"
}

test "a shortcut is reported before a rejoin, and of several rejoins the first is" {
  own = with_edits(orders, approval)
  rejoined = with_edits(own, ["fail>cancelled => fail>pick"])
  expect way(own, with_edits(rejoined, ["credit: => credit: late>ship"]), "approve")
    == "credit ship"
  expect way(own, with_edits(rejoined, ["cancel>cancelled => cancel>ship"]), "approve")
    == "recv ship"
}

test "each mandatory step is checked" {
  now = sketch("pay: paid>ship rush>done; ship: sent>done; done.")
  expect problems(sketch(standard), now, Set.of(["pay", "pack", "ship"])) == [
    :mandatory_removed(AtStep { step: "pack" }),
    :mandatory_bypassed(WayAround { step: "ship", path: ["pay", "done"] }),
  ]
}
