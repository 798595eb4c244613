# Customized Workflow Upgrades

An HTTP service that merges a vendor's changes to a standard workflow diagram with each client's
customizations. When the vendor publishes a revision, each client gets the merged diagram, or keeps
their old one until they've settled specific conflicts. A client may choose to review each upgrade
first, see what each version changed, go back to an earlier one, and pin one so that it's kept.

## Running it

    stet build
    VENDOR_NAME=vendor VENDOR_PASSWORD='a long password' tmp/main

It listens on `HOST` and `PORT` (127.0.0.1:8080), and keeps its data in the folder `DATA` (data/).
The two other settings create the vendor's account. Clients sign up for their own.

To replace a vendor's account that was deleted, restart the server on the same data with a new
`VENDOR_NAME` and a `VENDOR_PASSWORD`. The name can't be a client's, or one that a vendor has had
before. The revisions and the clients' workflows stay as they were.

## An example

```sh
call() { curl -s -X "$2" "127.0.0.1:8080$3" -H "Authorization: Bearer $1" ${4:+--json "$4"}; echo; }
token() {
  curl -s "127.0.0.1:8080/$1" -d "name=$2&password=a long password" | sed 's/.*"token":"\([^"]*\)".*/\1/'
}
vendor=$(token login vendor) acme=$(token join acme)

call $vendor POST /revisions '{"diagram": {"start": "pay", "steps": {
  "pay":  {"name": "Take payment", "transitions": {"paid": "ship"}},
  "ship": {"name": "Ship", "is_ending": true}}}}'

# Acme inserts a fraud check, and marks it mandatory.
call $acme POST /workflow
call $acme PUT /workflow '{"version": 1, "mandatory": ["fraud"], "diagram": {"start": "pay", "steps": {
  "pay":   {"name": "Take payment", "transitions": {"paid": "fraud"}},
  "fraud": {"name": "Fraud check", "transitions": {"clear": "ship"}},
  "ship":  {"name": "Ship", "is_ending": true}}}}'

# The vendor inserts a tax step on the same transition, and adds an express lane.
call $vendor POST /revisions '{"diagram": {"start": "pay", "steps": {
  "pay":  {"name": "Take payment", "transitions": {"paid": "tax", "express": "ship"}},
  "tax":  {"name": "Add tax", "transitions": {"taxed": "ship"}},
  "ship": {"name": "Ship", "is_ending": true}}}}'

# The draft has pay → fraud → tax → ship, and one problem:
# {"kind":"mandatory_bypassed","step":"fraud","path":["pay","ship"]}
call $acme GET /workflow/upgrade

# Acme settles it by sending express orders through the check too.
call $acme POST /workflow/upgrade '{"revision": 2, "version": 2, "diagram": {"start": "pay", "steps": {
  "pay":   {"name": "Take payment", "transitions": {"paid": "fraud", "express": "fraud"}},
  "fraud": {"name": "Fraud check", "transitions": {"clear": "tax"}},
  "tax":   {"name": "Add tax", "transitions": {"taxed": "ship"}},
  "ship":  {"name": "Ship", "is_ending": true}}}}'
```

## Routes

| Route | Who | What it does |
|-|-|-|
| `POST /join`, `POST /login` | Anyone | Takes a `name` and a `password`, and gives a bearer `token` |
| `POST /logout`, `DELETE /me` | Signed in | Ends the session, or deletes the account |
| `POST /revisions` | Vendor | Publishes a `diagram`, and starts merging it into every client's |
| `GET /revisions/:number`, `GET /revisions/latest` | Signed in | A revision, and the changes that it made |
| `GET /clients` | Vendor | Each client's revision, status and count of conflicts. Pass a page's `next` as `?from=` |
| `POST /workflow` | Client | Starts their workflow from the latest revision |
| `GET /workflow` | Client | Their diagram, mandatory steps, revision, version and `upgrades` setting |
| `PUT /workflow` | Client | Replaces the `diagram` and `mandatory` of that `version` |
| `GET /workflow/customizations` | Client | How their diagram differs from the standard |
| `GET /workflow/upgrade` | Client | The merge with the latest revision: its `disputes`, `problems` and `draft`, and the `changes` from their diagram to that |
| `POST /workflow/upgrade` | Client | Applies a `revision` to a `version`, with `choices` or a corrected `diagram` |
| `PUT /workflow/settings` | Client | Sets `upgrades` to `automatic` or `manual` |
| `GET /workflow/versions` | Client | Their newest 20 versions and any older pinned ones, each with its `revision`, `saved_at` and `cause`, and the `pinned` numbers |
| `GET /workflow/versions/:number` | Client | One of those, with its `diagram`, `mandatory` and `changes` |
| `PUT /workflow/versions/:number/pin` | Client | Pins one of those, and answers as `GET /workflow/versions` then would |
| `DELETE /workflow/versions/:number/pin` | Client | Unpins one of those, and answers likewise |
| `POST /workflow/restore` | Client | Saves a copy of version `to`, if `version` is the current one |
| `GET /healthz` | Anyone | Whether the service is up |

An error is `{"error": CODE, "message": …}`. A diagram with broken paths gets 422 and its
`problems`. A request for an old `version` gets 409, as does an upgrade that still has conflicts.

A diagram has up to 250 steps and 1,000 transitions, and up to 50 steps can be mandatory. An id has
up to 64 letters, digits, hyphens or underscores, a label up to 100 bytes and a name up to 200.

## Reviewing first, and going back

Upgrades are `automatic` at first, so a clean merge goes live. A `manual` client is upgraded only by
their own `POST /workflow/upgrade`, to the revision that it names. The vendor sees each client as
`up_to_date`, `merging`, `conflicts`, or `ready` if a clean merge is waiting for them. Changing the
setting makes no version, and switching to `automatic` tries the merge.

A version's `cause` is `started`, `edited`, `upgraded`, `auto_upgraded` or `restored`, and its
`changes` are from the version before it. A workflow that was saved before histories were kept
begins with its version at that time, with the cause `unknown`, a null `saved_at` and no changes.

A restore saves a new version with the diagram, marks and revision of a kept one, so it can be
undone too. Like an edit, it may drop a mark or go around one. If it lowers the revision, `upgrades`
becomes `manual`, so that the upgrade doesn't come straight back. Otherwise the merge is tried
again.

## Pinning a version

A pinned version is kept as well as the newest 20, however old it gets, and is read and restored as
they are. The new version that a restore makes isn't pinned. `versions` and `pinned` are both newest
first. Unpinning a version that's no longer among the newest 20 drops it at once, for good.

A workflow has at most 5 pins, and a sixth gets 422 `too_many_pins`. A version that isn't kept gets
404 from both routes. Pinning one that's already pinned, or unpinning a kept one that isn't, changes
nothing. Neither route takes a body or makes a version.

## What an account can cost

Anyone who can reach the service may sign up and read the standard, and accounts aren't limited. One
stores up to 31 diagrams: the newest 20, 5 pinned ones, and the version before each pin and before
the oldest of the 20, for their `changes`. With the largest diagrams, one account:

- holds about 7 MB of diagrams, which take about 12 MB of memory, and for which the disk should have
  at least 35 MB free;
- adds about 35 ms to each start; and
- can add 10 to 15 seconds to each rollout, which the clients after it may wait for.

Memory and startup were measured with 15 such accounts. At that rate, 300 would take 3.6 GB, and 11
seconds to start. Once the disk is full, or three quarters of the memory limit (`STET_MEMORY`) is in
use, everyone's writes that add data get 507.

## Merges and conflicts

Changes to different things are all kept. Steps that are inserted along a transition stay on it if
the other side relabels it or points it elsewhere. If both insert steps there, the client's come
first. If the other side cuts out the step that they came after, they stay for its orders that still
go on to the same place, or else there's a dispute. NOTES.md has the finer rules. Two kinds of
conflict hold up an upgrade:

- **A dispute** is something that both sides changed in different ways: the `start`, a `transition`,
  a `label`, a `name`, or a step's `addition` or `removal`. Choose a side for each dispute's id, as
  in `"choices": {"name:ship": "client"}`. No choice settles two new steps with one id that are on
  different transitions, and also lead on to different steps. That dispute stays listed, with an
  `advice` that one of them needs another id. Edit your step's, or send a corrected `diagram`.
- **A problem** is in the merged paths, which are checked once there are no disputes. It's
  `unreachable`, `cannot_end`, `missing_step`, `missing_start`, `ending_continues`, `too_large`,
  `mandatory_removed` or `mandatory_bypassed`. Correct the `draft`, and send it as the `diagram`.

Editing the workflow can settle either kind, and the merge is then tried again. So to allow a way
around a mandatory step, unmark the step, or draw that way in your own diagram.

## Ways around a mandatory step

An upgrade, merged or corrected, is compared with the client's own diagram. It's held up with
`mandatory_bypassed` if:

- an order could get somewhere only through the step, and now can without it;
- an order can end somewhere new without the step;
- orders that had turned off ahead of the step can rejoin the workflow somewhere new beyond it; or
- it adds a shortcut. That's a new or redirected transition, or a new start, whose orders had the
  step ahead of them, and now land where they can't get to it before some step that came after it.

So a client's exemption excuses no shortcut. If small orders may skip the approval, a new lane from
receiving straight to picking is still held up. A new lane into the credit check isn't, since the
approval is still ahead of it. Nor is a new step that only leads on to its transition's old target.
A shortcut's `path` begins at the step that the transition leaves, or at the new start, and ends at
the nearest of those later steps.

Orders turn off when they take a transition from which they can't get to the mandatory step, as
rejected and exempt orders do. That transition's lane is its target in the client's diagram, and
every step that they could reach from there. An upgrade may change the lane within itself, add steps
to it, or lead it back to where the mandatory step is still ahead. It may not let those orders out
of the lane at a step from which they can get to a later one, outside the lane, with no way to the
mandatory step first. A step is later if orders can get to the mandatory one without it, both from
the start and from where they turned off, and then on to it without coming back there.

So if orders that fail the credit check were cancelled, they can't now prepay and go on to picking,
whether the vendor changes that transition or one further along its lane. They can prepay and go
back to the credit check. A rejoin's `path` begins at the step where the orders turned off, follows
the lane, and ends at the nearest of those later steps.

Both checks follow orders through new steps, and through any of the client's that didn't lead to the
mandatory one. So giving such a step a way back, such as a retry, excuses none of its other ways on.

Both apply at the start and at every other step, including those that orders only reach through the
mandatory one. If refused orders are revised and sent for approval again, a new lane from the
revising step to shipping is held up. Neither stops the mandatory step's own transitions from being
added or pointed elsewhere, since those orders have just passed it. But a new step that's inserted
along one of them may be a shortcut, as it is if it lets refused orders skip the revising and ship.

## Limits to know about

The service sees a diagram's shape, and not what its steps mean. A client who wants to catch the
cases below should set their upgrades to `manual`, and read each draft.

These changes merge with no conflict, unless they remove or go around a mandatory step:

- An inserted step follows its label. If the vendor swaps the targets of `yes` and `no`, a fraud
  check on `yes` now checks the orders that are cancelled.
- A replaced transition can be taken for a relabeled one. If the vendor drops `failed`, and adds
  `held` with a new step that can also cancel, the client's steps on `failed` move to `held`.
- A step for some orders can come to apply to all. If a client has `backorder` on one of two
  transitions from `stock` to `ship`, and the vendor cuts out `stock`, every order is backordered.
- Steps that both sides add after an ending, under different labels, become alternatives. An order
  passes one or the other, and never both.
- The vendor can remove a client's step in two revisions, by adding an identical step and then
  removing it.

A mark doesn't stop these:

- A mark doesn't protect the step's own verdict, so the vendor may point a refusal at picking. If
  the refusal led into a loop back to the step, that's still held up, but only for a client with no
  exemption in the loop.
- One exemption can let more orders through. If a few rejected orders may already go from `notify`
  to picking, the vendor may send all of them there.
- An exemption can be left as the only way on, if the vendor removes the transition beside it and
  the mandatory step can still be reached some other way.
- A client's own edit or restore may drop a mark or go around one. Restoring a version from before a
  mark releases the upgrade that the mark held up, at once if the client is still `automatic`.

A mark may hold up these harmless changes:

- If the mandatory step can lead to `cancelled`, a new way to cancel ahead of it is held up. So is
  one after picking, if the exempt orders that go there couldn't be cancelled before.
- Where a loop leads back to the step, a new transition that goes only part of the way back may be
  held up. So may a change after shipping, if lost parcels go back to the start.

There are a few other things to watch for:

- The preview's draft always takes the client's side of a dispute. Nothing shows what choosing
  `vendor` gives until it's saved, though a restore can undo it.
- Choosing to keep a removed step drops whatever the other side put in its place on the transitions
  that led to it. The dispute doesn't name those steps.
- The vendor may publish trial revisions, and a client's status and count of conflicts could then
  show which steps they've changed or marked.
- With the largest diagrams, a list of `changes` can be over 20 MB. Reading one takes close to the
  250 ms of CPU time that most routes allow, so it might fail on a slow machine.

## What's proved, and what's tested

Every upgrade and every saved diagram is checked. It's proved that the checks can't be skipped, and
that they enforce these rules:

- An upgrade keeps each mandatory step and its mark. Wherever an order had to pass that step to get
  from the start, a step or a transition to another step, it still has to, even if the transition
  is relabeled. No new ending can be reached without it.
- An upgrade adds no shortcut past a mandatory step, and lets no lane rejoin beyond it. Nothing else
  is reported as a shortcut or a rejoin. Take any path in the client's diagram, in a loop or outside
  one, that has the step in its middle and visits no step twice. Whatever exemptions they have, no
  added transition jumps from its first step to its last. If orders from the start can get to the
  mandatory step without passing that last one, then also:
  - If a transition turned off at the first step, and now leads to the last, which it couldn't reach
    before, its orders rejoin where the mandatory step is still ahead.
  - A detour from the first step to the last, made of new steps or ones that didn't lead to the
    mandatory one, can only begin with a transition that the client already had, perhaps under
    another label. That transition already led to the mandatory step, or to where the detour ends.
- In every stored diagram, each step can be reached from the start and can reach an ending. Every
  such diagram within the limits is accepted, unless it points at a missing step or leaves an
  ending.

It's also proved that:

- The search for relabeled transitions finds exactly those that NOTES.md describes, and the checks
  above follow each of them.
- An upgrade to a later revision is accepted exactly when its draft has no dispute, is within the
  limits, has sound paths and passes those checks. Once the paths are checked, a mandatory step is
  flagged exactly when it fails one of them.
- An unchanged diagram has no way around a mandatory step. Nor does a draft gain one from a new step
  that only leads on to its transition's target, whatever else the upgrade changes.
- For every route and job, a saved change of revision that isn't a restore keeps the client's marks
  and opens no way around them. What's saved is the upgrade of their stored workflow between those
  two published revisions, with no conflict left. This rests on a check at each save, that the
  upgrade was worked out from diagrams with the same steps and transitions as the stored ones.
- Only `POST /workflow` makes a new workflow, only `PUT /workflow` edits one, and only
  `POST /workflow/restore` restores one. So a client who has conflicts keeps their diagram.
- The rollout never upgrades a manual client, even one who became manual during the merge.
- For every route and job, a version stays just as it was saved, until the workflow is deleted, or
  there are 20 newer ones and it isn't pinned. The version before it stays stored for as long. Its
  `changes` are worked out from that when it's read, and are only tested, as is the list of
  versions.
- No edit, upgrade, restore or change of setting adds or drops a pin.
- A pin is accepted exactly when the version is kept, and either it's pinned already or the client
  has fewer than 5 pins. An unpin is accepted exactly when the version is kept. Each sets or clears
  that one pin, and leaves the workflow and its setting as they were.
- A restore is accepted exactly when it's for the current version and `to` is kept. The next version
  then has exactly that one's diagram, marks and revision. The client becomes manual if that lowers
  the revision, and otherwise keeps their setting.
- An upgrade to the client's current revision, or an earlier one, gives no new workflow, however
  it's settled.
- A merge that has a dispute gives no new workflow, and one that's held up names a conflict. Finding
  the disputes, and following the client's choices, are only tested.
- A merge keeps every step of the client's that isn't in their revision of the standard, and each
  new step of the vendor's that it points at.
- If only one side changed a step's name, whether it's an ending, a transition or the start, the
  merge has that change, whatever else is in dispute. So the vendor's changes arrive, and a client's
  inserted step stays on its transition. It stays there if the vendor removes the transition or
  points it at another old step too, unless the client chooses the vendor's side in some dispute.

  This leaves out a step that either side removed, a transition that led from or to one, and a
  transition that was relabeled. Those are only tested, as is what happens where both sides put new
  steps on one transition, and where a new step leads on to. So it's proved that an inserted step
  stays in the diagram, but not that the same orders pass it.

Checked as each change is saved: only the vendor publishes, revisions never change, a client changes
only their own workflow and history, and it moves on one version at a time. Only a restore takes it
to an older revision, and the client is then manual. Nothing but a client's own request changes
their setting or their pins, or their workflow while they're manual.

The proofs are about calls that return. That a merge doesn't panic or run out of time, that the
routes and the rollout do save a clean upgrade, and that they pass on the client's own choices and
version numbers, are only tested.

Also only tested: which changes are recognized; the `path` that's reported for a way around; that
edits to different steps raise no dispute; that orders whose step is cut out keep the steps after
it, and follow no other transition's changes; that a clash of labels neither loses a transition nor
doubles one; which disputes over a shared id no choice settles; the limits' values; the routes, and
that no reply to anyone else depends on a client's diagram or history, but for the revision, status
and count of conflicts that the vendor sees; that a client's edits, upgrades, restores, settings and
pins store no replies; that an upgrade or a restore changes nothing when it's sent again after going
back and forth; each version's cause and time; that a dropped version stops taking room; that a
history and its pins are deleted with their account; pins under races; unpins under crashes and disk
faults; and the rollout and restores under all three. The scripts in test/ run the largest diagrams
and a full history with every pin through the built program, open data from before histories and
from before pins, and time a restart. The slowest of those merges takes 10 to 15 seconds.
