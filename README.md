# Customized Workflow Upgrades

A software vendor publishes a standard order workflow, which is a diagram of steps and labeled
transitions. Each client edits their own copy. When the vendor publishes a new revision, this HTTP
service merges it into every client's copy, and keeps the steps that they inserted.

A clean merge goes live by itself. If there are conflicts, the client keeps their old diagram until
they've settled them. A client can also mark steps as mandatory so that no upgrade goes around them,
review each upgrade first, and go back to an earlier version.

## Running an upgrade

Build the service and start it. The two settings create the vendor's account.

```sh
stet build
VENDOR_NAME=vendor VENDOR_PASSWORD='a long password' tmp/main
```

It listens on 127.0.0.1:8080, and keeps its data in data/. `HOST`, `PORT` and `DATA` change those.
Run the rest in a second terminal. It needs curl 7.82 or later, and a server with no data yet.

```sh
sign_in() {
  curl -s "127.0.0.1:8080/$1" -d "name=$2&password=a+long+password" |
    sed 's/.*"token":"\([^"]*\)".*/\1/'
}
call() {
  token=$1 method=$2 route=$3; shift 3
  curl -s -X "$method" "127.0.0.1:8080$route" -H "Authorization: Bearer $token" "$@"; echo
}
vendor=$(sign_in login vendor)
acme=$(sign_in join acme)

# The vendor publishes revision 1.
call "$vendor" POST /revisions --json '{"diagram": {"start": "pay", "steps": {
  "pay":  {"name": "Take payment", "transitions": {"paid": "ship"}},
  "ship": {"name": "Ship", "is_ending": true}}}}'

# Acme starts from that, inserts a fraud check and marks it mandatory. This makes their version 2.
call "$acme" POST /workflow
call "$acme" PUT /workflow --json '{"version": 1, "mandatory": ["fraud"],
  "diagram": {"start": "pay", "steps": {
  "pay":   {"name": "Take payment", "transitions": {"paid": "fraud"}},
  "fraud": {"name": "Fraud check", "transitions": {"clear": "ship"}},
  "ship":  {"name": "Ship", "is_ending": true}}}}'

# Revision 2 inserts a tax step on the same transition, and lets express orders ship at once.
call "$vendor" POST /revisions --json '{"diagram": {"start": "pay", "steps": {
  "pay":  {"name": "Take payment", "transitions": {"paid": "tax", "express": "ship"}},
  "tax":  {"name": "Add tax", "transitions": {"taxed": "ship"}},
  "ship": {"name": "Ship", "is_ending": true}}}}'

# The merged draft goes from pay to fraud, tax and ship. Express orders would miss the check, so
# the upgrade is held up by {"kind":"mandatory_bypassed","step":"fraud","path":["pay","ship"]}.
call "$acme" GET /workflow/upgrade

# Acme sends express orders through the check too, and gets "status":"upgraded".
call "$acme" POST /workflow/upgrade --json '{"revision": 2, "version": 2,
  "diagram": {"start": "pay", "steps": {
  "pay":   {"name": "Take payment", "transitions": {"paid": "fraud", "express": "fraud"}},
  "fraud": {"name": "Fraud check", "transitions": {"clear": "tax"}},
  "tax":   {"name": "Add tax", "transitions": {"taxed": "ship"}},
  "ship":  {"name": "Ship", "is_ending": true}}}}'
```

## Merges and conflicts

A merge keeps both sides' changes to different things. An inserted step stays on its transition if
the other side relabels that or points it elsewhere. If both sides insert steps there, the client's
usually come first. NOTES.md has the finer rules. Two kinds of conflict hold up an upgrade.

**A dispute** is something that both sides changed in different ways: the `start`, a `transition`, a
`label`, a `name`, or a step's `addition` or `removal`. To settle it, send the upgrade request with
a side for each dispute's id, as in `"choices": {"name:ship": "client"}`. If two unrelated new steps
share an id, no choice helps, and the dispute's `advice` says to give one of them another id.

**A problem** is a fault in the merged paths, which are checked once there are no disputes. It's
`unreachable`, `cannot_end`, `missing_step`, `missing_start`, `ending_continues`, `too_large`,
`mandatory_removed` or `mandatory_bypassed`. To settle it, correct the `draft`, and send that as the
request's `diagram`.

A client can also settle either kind by editing their workflow, and the merge is then tried again.

## Mandatory steps

Say that a client's orders are received, credit-checked, approved, picked and shipped, and that the
approval is mandatory. The client may draw an exemption, such as letting small orders skip it. An
upgrade, merged or corrected, is held up with `mandatory_bypassed` if it adds a way around:

- Orders could only get somewhere through the approval, and now they can without it.
- Orders can end somewhere new without the approval.
- Orders that had the approval ahead of them can now jump past it, as from receiving straight to
  picking. This is called a shortcut, and the client's own exemption doesn't excuse it.
- Orders that had turned off before the approval can now come back in past it, as when those that
  failed the credit check may prepay and go on to picking. This is called a rejoin.

A new way into the credit check is fine, since the approval is still ahead. So is a new step that
only leads on to where its transition led before. To allow a way around, unmark the step, or draw
that way in your own diagram.

## Reviewing first, and going back

A client's `upgrades` are `automatic` at first. If they're `manual`, even a clean merge waits for
the client's own `POST /workflow/upgrade`. The vendor sees each client as `up_to_date`, `merging`,
`conflicts`, or `ready` if a clean merge is waiting for them.

Each edit, upgrade and restore saves a new version. A client keeps their newest 20, and can pin up
to 5 so that they're kept however old they get. A sixth pin gets 422 `too_many_pins`. Unpinning a
version that's no longer among the newest 20 drops it for good.

A restore saves a copy of a kept version's diagram, marks and revision, so it can be undone too. If
it lowers the revision, the client becomes `manual`, so that the upgrade doesn't come straight back.

## Routes

| Route | Who | What it does |
|-|-|-|
| `POST /join`, `POST /login` | Anyone | Takes a `name` and a `password`, and gives a bearer `token` |
| `POST /logout`, `DELETE /me` | Signed in | Ends the session, or deletes the account |
| `POST /revisions` | Vendor | Publishes a `diagram`, and starts merging it into every client's |
| `GET /revisions/:number`, `GET /revisions/latest` | Signed in | A revision, and the changes that it made |
| `GET /clients` | Vendor | Each client's revision, status and count of conflicts. `?limit=` is 1 to 200, and `?from=` takes a page's `next` |
| `POST /workflow` | Client | Starts their workflow from the latest revision |
| `GET /workflow` | Client | Their diagram, mandatory steps, revision, version and `upgrades` setting |
| `PUT /workflow` | Client | Replaces the `diagram` and `mandatory` of that `version` |
| `GET /workflow/customizations` | Client | How their diagram differs from the standard |
| `GET /workflow/upgrade` | Client | The merge with the latest revision: its `disputes`, `problems` and `draft`, and the `changes` from their diagram to that |
| `POST /workflow/upgrade` | Client | Applies a `revision` to a `version`, with `choices` or a corrected `diagram` |
| `PUT /workflow/settings` | Client | Sets `upgrades` to `automatic` or `manual` |
| `GET /workflow/versions` | Client | Their newest 20 versions and any older pinned ones, each with its `revision`, `saved_at` and `cause`, and the `pinned` numbers |
| `GET /workflow/versions/:number` | Client | One of those, with its `diagram`, `mandatory` and `changes` |
| `PUT /workflow/versions/:number/pin` | Client | Pins one of those, and answers as `GET /workflow/versions` then would |
| `DELETE /workflow/versions/:number/pin` | Client | Unpins one of those, and answers likewise |
| `POST /workflow/restore` | Client | Saves a copy of version `to`, if `version` is the current one |
| `GET /healthz` | Anyone | Whether the service is up |

An error is `{"error": CODE, "message": …}`. A diagram with broken paths gets 422 and its
`problems`. A request for an old `version` gets 409, as does an upgrade that still has conflicts.

A diagram has up to 250 steps and 1,000 transitions, and up to 50 steps can be mandatory. An id has
up to 64 letters, digits, hyphens or underscores, a label up to 100 bytes and a name up to 200.

## Limits to know about

The service sees a diagram's shape, and not what its steps mean. To catch the merges below, a
client can set their upgrades to `manual`, and read each draft.

These changes merge with no conflict, unless they remove or go around a mandatory step:

- An inserted step follows its label. If the vendor swaps the targets of `yes` and `no`, a fraud
  check on `yes` now checks the orders that are cancelled.
- A replaced transition can be taken for a relabeled one. If the vendor drops `failed`, and adds
  `held` with a new step that can also cancel, the client's steps on `failed` move to `held`.
- A step for some orders can come to apply to all. If a client has `backorder` on one of two
  transitions from `stock` to `ship`, and the vendor cuts out `stock`, every order is backordered.
- Steps that both sides add after an ending, under different labels, become alternatives. An order
  passes one or the other, and never both.
- The vendor can remove a client's step in two revisions, by adding an identical step and then
  removing it.

A mark doesn't stop these:

- A mark doesn't protect the step's own verdict, so the vendor may point a refusal at picking. If
  the refusal led into a loop back to the step, that's still held up, but only for a client with no
  exemption in the loop.
- One exemption can let more orders through. If a few rejected orders may already go from `notify`
  to picking, the vendor may send all of them there.
- An exemption can be left as the only way on, if the vendor removes the transition beside it and
  the mandatory step can still be reached some other way.
- A client's own edit or restore may drop a mark or go around one. Restoring a version from before a
  mark releases the upgrade that the mark held up, at once if the client is still `automatic`.

A mark may hold up these harmless changes:

- If the mandatory step can lead to `cancelled`, a new way to cancel ahead of it is held up. So is
  one after picking, if the exempt orders that go there couldn't be cancelled before.
- Where a loop leads back to the step, a new transition that goes only part of the way back may be
  held up. So may a change after shipping, if lost parcels go back to the start.

There are a few other things to watch for:

- The preview's draft always takes the client's side of a dispute. Nothing shows what choosing
  `vendor` gives until it's saved, though a restore can undo it.
- Choosing to keep a removed step drops whatever the other side put in its place on the transitions
  that led to it. The dispute doesn't name those steps.
- The vendor may publish trial revisions, and a client's status and count of conflicts could then
  show which steps they've changed or marked.
- With the largest diagrams, a reply with `changes` can be over 20 MB. Reading one can take close to
  the 250 ms of CPU time that most routes allow, so it might fail on a slow machine.

## What's proved, and what's tested

NOTES.md lists the rules that must always hold. `stet prove` proves the following, for every call
that returns.

- Every stored diagram has sound paths: each step can be reached from the start, and can reach an
  ending. Every such diagram within the limits is accepted, unless it points at a missing step or
  leaves an ending.
- An upgrade keeps each mandatory step and its mark, and adds none of the four ways around it.
  Nothing else is reported as a way around. In particular, an unchanged diagram never is, and nor is
  a new step that only leads on to its transition's target.
- Relabeled transitions are found exactly as NOTES.md describes, and those checks follow them.
- An upgrade to a later revision is accepted exactly when its draft has no dispute, is within the
  limits, has sound paths and respects the marks. One that's held up names a conflict. An upgrade to
  the current revision, or an earlier one, gives no new workflow.
- No route or job can skip those checks. Only a client's own edit or restore changes their diagram
  in any other way. This rests on a check at each save, that the upgrade was worked out from the
  stored diagrams.
- A merge keeps every step of the client's that isn't in their revision of the standard, and each
  new step of the vendor's that it points at.
- If only one side changed the start, a transition, a step's name or whether it's an ending, the
  merge has that change. A client's inserted step also stays on a transition that the vendor removes
  or points at another old step, unless the client chooses the vendor's side in some dispute.
  Neither proof covers a removed step, the transitions to and from one, or a relabeled transition.
- The rollout never upgrades a manual client, even one who became manual during the merge.
- A version stays just as it was saved, until the workflow is deleted, or there are 20 newer ones
  and it isn't pinned.
- A restore is accepted exactly when it's for the current version and `to` is kept. It gives exactly
  that one's diagram, marks and revision, and changes the setting only as described above.
- Any kept version can be unpinned, or pinned within the limit of 5, and no other can. That leaves
  the workflow and its setting alone. No edit, upgrade, restore or setting adds or drops a pin.

Some rules are checked as each change is saved. Only the vendor publishes, and revisions never
change. A client changes only their own workflow and history, one version at a time. Only a restore
goes to an older revision, and the client is then manual. Nothing but a client's own request changes
their setting or their pins, or their workflow while they're manual.

The rest is only tested, by `stet test --scripts`.

- Tests check that the same orders still pass an inserted step. That includes merges in which a step
  is cut out, a transition is relabeled, or both sides insert steps on one transition.
- They check which disputes a merge raises, that it follows the client's choices, and that a label
  which is turned down neither loses a transition nor doubles one.
- They check the lists of `changes` and of versions, and the `path` that's reported for a way
  around.
- They check the routes and the limits' values, and that a clean upgrade does get saved. A merge is
  only tested not to panic or run out of time.
- They check that nobody else's replies depend on a client's diagram or history, apart from the
  revision, status and count of conflicts that the vendor sees.
- They check that repeated requests change nothing, even after going back and forth, and that
  dropped versions and deleted accounts stop taking room.
- They run the rollout and restores under races, crashes and disk faults. Pins are run under races,
  and unpins under the other two.
- The scripts in test/ run the largest diagrams through the built program, open data that older
  builds saved, and time a restart.

## Operating it

Anyone who can reach the service may sign up and read the standard, and accounts aren't limited. One
account stores up to 31 diagrams. At the largest size, those take about 12 MB of memory, need 35 MB
of free disk, and add 35 ms to each start. Such an account can also add 10 to 15 seconds to each
rollout, which the clients after it may wait for. Once the disk is full, or three quarters of the
memory limit (`STET_MEMORY`) is in use, everyone's writes that add data get 507.

If the vendor deletes their account, nobody can publish until it's replaced. Restart the server on
the same data with a new `VENDOR_NAME` and a `VENDOR_PASSWORD`. The name can't be a client's, or one
that a vendor has had before. The revisions and the clients' workflows stay as they were.
