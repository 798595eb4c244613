# Reviews

Bugs 1 to 4 have since been fixed, and a choice between two unrelated steps with one id is now
refused. The owner has kept the other questions as built.

## 2027-01-07, at 8c0084b

Three bugs, all in upgrades. I found none in pins, history, access or storage.

`pay: paid→ship` is a transition labeled `paid` from `pay` to `ship`. A diagram starts at its first
step, and a step with no transitions is an ending. Each case was run on the built server, afresh,
with an `automatic` client.

### 1. An exemption excuses a new way around a mandatory step, in a loop that leads back to it

Revision 1, in which a refused order is revised and sent for approval again:

    recv: ok→approve
    approve: yes→pick, no→revise
    revise: again→approve, drop→cancelled
    pick: picked→ship

The client adds `revise: small→pick`, and marks `approve` mandatory. Revision 2 adds
`revise: rush→ship`.

- **Right:** it's held up with `mandatory_bypassed`, as it is for a client without `small`, who gets
  the path `["revise","ship"]`. It's a shortcut as README.md defines one: orders at `revise` had
  `approve` ahead of them, and now land past it. README.md says that "a client's exemption excuses
  no shortcut", and rule 1 in NOTES.md says "whatever exemptions I've drawn myself".
- **Seen:** it goes live with no conflict, so refused orders of any size can ship.

It also goes live, only for the client with `small`, if revision 2 instead points `drop` at a new
`prepay: paid→pick, unpaid→cancelled`. That's against rule 8. I saw the same with a loop in which an
approved order is amended and has to be approved again.

The tickets that brought these two checks (f3b271f and 238eb69) asked only about steps that orders
can reach without the mandatory one. The rules in README.md and NOTES.md have no such limit.

### 2. When a step is cut out, some orders silently lose the step that was inserted after it

Revision 1:

    pay: card→pack, cash→pack
    pack: packed→ship

The client points `packed` at a new `weigh: ok→ship`, so every order is weighed, and marks nothing.
Revision 2 cuts out `pack`, and has `pay: card→ship, cash→count` and `count: ok→ship`.

- **Right:** cash orders still pass `weigh`, or there's a dispute. SPEC.md says that inserted steps
  are preserved, and NOTES.md that they go between the steps on either side of the one that's cut
  out. If `count` is on both transitions, or `cash` is the only one, `removal:pack` is disputed.
- **Seen:** it goes live as `pay: card→weigh, cash→count` and `count: ok→ship`. Cash orders are no
  longer weighed. (It's held up if `weigh` is mandatory.)

The same happens if revision 2 has `pay: card→ship, notes→ship`: `notes` skips `weigh`. With the
sides swapped, it's the vendor's new step that the client's cash orders silently miss.

### 3. A label that the client turned down arrives anyway, as a way around their step

Revision 1 has `pay: paid→ship`. The client has `pay: ok→audit` and `audit: ok→ship`, and marks
nothing. Revision 2 has `pay: settled→ship, ok→hold`. The disputes are `label:pay:paid` ("labeled it
settled" against "labeled it ok") and `transition:pay:ok`. The client chooses `client` for both.

- **Right:** `pay: ok→audit` alone. `settled` is the vendor's label for that same transition, and it
  lost. That's the answer when revision 2 lacks `ok→hold`.
- **Seen:** 200, with `pay: ok→audit, settled→ship`. The one transition has become two, and the
  second skips `audit`. The preview's draft does show it, but no choice was offered against it.

### For the owner to decide

README.md or NOTES.md allows each of these, and each went live with no conflict.

- **A transition that's replaced can be taken for a relabeled one.** The client has `dun` on
  `pay: failed→cancelled`. The vendor removes `failed`, and adds `held→review` with
  `review: ok→ship, bad→cancelled`. The merge has `held→dun` and `dun: sent→review`, so every held
  order is now dunned. Should that be a dispute?
- **An inserted step follows its label, even to the opposite outcome.** The client has `fraud` on
  `credit: yes→pick`. The vendor turns the question around, to `no→pick, yes→cancelled`. Only
  cancelled orders now get the fraud check, unless it's mandatory. Should that be a dispute?
- **A mark doesn't protect the step's own verdict.** With `approve` mandatory, the vendor can point
  `approve: no` at `pick`, since those orders did pass through it. Should refusals be protected?
- **One exemption opens a whole lane.** If `notify` has `vip→pick`, the vendor can point `sent` at
  `pick` too, and every order that fails the credit check ships unapproved.
- **The vendor can remove a client's step in two revisions,** by adding an identical one and then
  removing it, unless it's mandatory.
- **Restoring a version from before a mark releases the upgrade that the mark held up,** at once if
  the client is `automatic`. Should a restore that drops a mark make them `manual`?

### What else I tried, and found right

- About 30 merges by hand, and 15,000 random ones with random choices. None panicked, saved an
  unsound diagram, deleted a client's step or opened an ending past a mark. Repeats changed nothing.
- 3,000 random edits, upgrades, restores, pins and unpins against a model, with 29 kills among them.
- Sixteen pins at once, and sixteen restores. A rollout to 600 clients, killed five times.
- Strangers, a shared idempotency key, a deleted account's name taken again, a replaced vendor, odd
  labels, extreme version numbers, a second server on the same data, and a data file cut short.
- The largest diagrams. The slowest merge took 9 seconds, and eight merges at once held nobody else
  up. A list of `changes` can be 17 MB, and reading it took 0.2 to 0.3 seconds. None failed, but
  that's close to those routes' limit of 250 ms of CPU time, so one might on a slower machine.

## 2027-01-07, second review, at e41bd4c

One more bug, also in upgrades. The code hasn't changed, so the three above are still open. Cases
are written and run as they are above.

### 4. When a step is cut out, its orders can follow a change to another transition, and be cancelled

Revision 1:

    pay: card→pack, cheque→ship, gift→ship, failed→cancelled
    pack: packed→ship

The client points `packed` and `cheque` at one new step, `weigh: ok→ship`. Revision 2 cuts out
`pack`, and stops taking cheques:

    pay: card→ship, cheque→cancelled, gift→ship, failed→cancelled

- **Right:** card orders still ship, as they do in all three diagrams, and `transition:pay:cheque`
  is disputed. That's the answer if `pack` stays, or if the vendor makes the two changes in two
  revisions. NOTES.md says that `weigh` goes between `pay` and `ship`, and that transitions which
  share a client's step don't pick up the vendor's changes to another.
- **Seen:** it goes live with no conflict, as `pay: card→weigh, cheque→weigh` and
  `weigh: ok→cancelled`. **Every card order is now cancelled.** Marking `weigh` mandatory makes no
  difference.

If revision 2 has `cheque→clear` and `clear: ok→ship` instead, the merge has `weigh: ok→clear`, so
card orders wait for a cheque to clear. If `pack` stays, it rightly has `cheque→clear` and
`clear: ok→weigh`. Card orders are also cancelled with the sides swapped, so that the vendor adds
`weigh` and the client makes the other two changes.

### For the owner to decide

README.md or NOTES.md allows each of these.

- **Two new steps that share an id by chance have no right choice.** With
  `pay: paid→ship, gift→ship, failed→cancelled, void→cancelled`, the client inserts a `review` on
  `paid`, and the vendor inserts a `review` on `failed`. Choosing `client` ships the failed orders,
  and choosing `vendor` cancels the paid ones. Both get 200, even if `review` is mandatory. Only a
  corrected diagram keeps both steps. Should a choice be refused here?
- **A choice goes live unseen.** The preview's draft always takes the client's side, so nothing
  shows what `vendor` would give until it's saved. Should the preview take `choices`?
- **Keeping a removed step drops what the other side inserted in its place.** The vendor replaces
  `pack` with `tax`, and the client keeps `pack`, which they'd changed. `tax` never arrives.
  Likewise, if the client cut out `pack` and sends both `card` and `cash` through an unmarked
  `fraud`, taking the vendor's changed `pack` takes card orders off `fraud`. The dispute names
  neither step.
- **A step that was inserted for some orders can come to apply to all.** With
  `stock: in→ship, out→ship`, the client inserts `backorder` on `out`. The vendor cuts out `stock`,
  and every order now goes to `backorder`, with no conflict. Should that be a dispute?
- **Steps that both sides add after an ending become alternatives.** The client adds
  `ship: shipped→survey`, and the vendor `ship: sent→invoice`. Both go live, so an order is surveyed
  or invoiced, but never both. Should that be a dispute?
- **An exemption can be left as the only way on.** The client adds `small→pick` to
  `credit: ok→approve, bad→cancelled`, and marks `approve`. If the vendor removes `ok`, and
  `approve` can still be reached some other way, that goes live. Every order that gets from `credit`
  to `pick` then skips the approval.

### What else I tried, and found right

- 56,000 random merges. Each clean one was compared with a model of which inserted steps a
  transition's orders pass, and where they land. The differences that I read were bugs 2 and 4, and
  new labels that NOTES.md's rule matches in another way. I ran 16,000 again with their steps and
  transitions shuffled, and each gave the same draft. Another 27,000 had any disputes settled by
  random choices.
- 30,000 merges with branching steps, clashing ids and marks. Replaying each list of `changes` gave
  the new diagram's steps and transitions, and each reported way around was a real path. Stray
  choices were ignored, and no corrected diagram, however broken, caused a server error.
- Twelve clients editing, restoring, upgrading, changing their setting and leaving, while the vendor
  published 1,100 revisions. None was left `merging`, or with another revision's diagram.
- Repeated, unknown and null JSON fields; signing up with a `role`, or under a deleted vendor's name
  before a restart; paging through clients as some leave; and 3,000 idempotency keys on a refused
  `POST /workflow`, which stored nothing.
- Other shapes of the largest diagram, with replies of up to 26 MB. Each took under a second.
