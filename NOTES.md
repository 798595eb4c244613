# Notes

## Rules that must always hold
1. No upgrade removes a step that I marked mandatory, or adds a way around it, whatever exemptions
   I've drawn myself, in a loop or outside one. That includes letting orders that had turned off
   ahead of the step rejoin the workflow somewhere new beyond it.
2. A new step that only leads on to its transition's old target is never taken for a way around.
3. In any diagram that was accepted, every step can be reached from the start and can reach an
   ending.
4. Applying the same upgrade twice changes nothing. However I go back and forth, nor does repeating
   an upgrade or restore request that saved a version.
5. I keep my old diagram until every conflict is settled.
6. While my upgrades are manual, nothing but my own request changes my diagram, marks or revision.
7. A merge never drops a step that I inserted, until the standard has that step too.
8. Unless there's a dispute, orders that passed a step that's cut out never follow a change to some
   other transition. Those that still go on to its old target keep the steps inserted after it.
9. A label that I choose against never arrives as a second transition.
10. Nobody else sees or changes my diagram or its history, and only the vendor publishes the
    standard. The one exception is that the vendor sees my revision, status and count of conflicts.
11. A kept version never changes, and restoring it gives me exactly its diagram, marks and revision.
12. A version that I pinned stays in my history until I unpin it or delete my account. Pinning and
    unpinning make no new version, and leave my diagram, marks, revision and setting as they are.

## Other rules

### Accounts and requests
- One account is one client. Deleting it deletes its workflow, history, pins and setting.
- Publishing the latest diagram again adds no revision, in whatever order its parts are listed.
- A client who is several revisions behind is merged straight to the latest. They may apply an
  earlier one by hand. After a restore, merges start from the restored revision.
- Changing the `upgrades` setting makes no version. Switching to `automatic` tries the merge again,
  as does a restore. The vendor sees a manual client as `merging` until their merge has been tried.
- Choices aren't saved. Each request sends them all, and one that names no dispute is ignored.
- Edits, upgrades, restores, settings and pins ignore an `idempotency-key` header. A repeat gets the
  answer that it would without one, such as `stale_version` or `already_applied`.
- `already_applied` ignores the request's `version`, and saves nothing. If a restore later makes
  that version at an earlier revision, the same request does upgrade.

### Versions
- A version's `cause` is `started`, `edited`, `upgraded`, `auto_upgraded` or `restored`. A workflow
  from before histories were kept begins with its version at that time, with the cause `unknown`, a
  null `saved_at` and no changes. `versions` and `pinned` are both newest first.
- Restoring the current version saves a new one too. The version that a restore makes isn't pinned.
- A pin counts toward the 5 even while its version is among the newest 20. Pinning a pinned version,
  or unpinning a kept one that isn't pinned, changes nothing. A version that isn't kept gets 404.
- A version's `changes` are from the one numbered just before it, even where the list has a gap.
  Unless that one is kept too, it can't be read, restored or pinned.

### Labels
- A transition is known by its step and its label. It counts as relabeled if it's gone, and exactly
  one new transition from that step leads to the same place, perhaps through new steps. That one
  mustn't also match another that's gone. Any other new label counts as an added transition, so it
  may be a shortcut.
- If the other side has a new label on another transition, and the client chooses that one, the
  relabeled transition keeps its old label. Whichever they choose, it has both sides' other changes,
  and a dispute over its target is named after its old label.

### New steps
- A step is the same step for as long as it keeps its id. A new id is a removal and an addition.
- If both sides insert steps on a transition, and other transitions share the client's, the vendor's
  go first, so that those transitions don't pick them up. If both sides' are shared, it's a dispute.
- Two new steps with one id are one step if they're identical, and otherwise a dispute. No choice
  settles it if they aren't on exactly the same transitions, and also don't lead on to exactly the
  same steps. The draft then has the client's step, whatever is chosen.
- For that rule, a step is on the transitions that lead to it, directly or through new steps, and it
  leads on to its own transitions' targets. A new label, a retry, or a step that just one side
  inserted ahead of it along the same transition makes no difference.
- A vendor's new step is left out if the client chose against every way to it. A client's is kept,
  and flagged as unreachable.

### Removed steps
- If one side cuts B out of A → B → C, and the other only inserted steps between B and C, those go
  between A and C. They're then on that transition, and shared with any other that they were on. Any
  other change to a removed step is a dispute, but a new label just goes with the step.
- If another transition into B now gets to C through new steps, B's inserted steps follow those.
  They also go on a transition whose orders all came to B through other steps that are cut out.
- B's removal is disputed instead if no transition into it now goes straight to C, or if some of its
  orders might get to C without the inserted steps. That's when a transition that led to B:
  - is gone, and a new label at its step leads to C;
  - now leads to C through an old step, unless that step had a way into B too; or
  - now leads to C, and came to B through a removed step that's disputed or also led elsewhere.
- Choosing to keep a removed step also brings back the transitions that led to it.

### Ways around a mandatory step
- A shortcut is a new or redirected transition, or a new start, whose orders had the mandatory step
  ahead of them, and now land where they can't get to it before some step that came after it.
- Orders turn off when they take a transition from which they can't get to the mandatory step. That
  transition's lane is its target in the client's diagram, and every step that it leads to. An
  upgrade may change a lane within itself, add steps to it, or lead it back ahead of the step.
- A rejoin lets those orders out of the lane at a step from which they can get to a later step,
  outside the lane, with no way to the mandatory one first. A step is later if orders can get to the
  mandatory one without it, both from the start and from where they turned off, and then on to it
  without coming back there.
- Both checks apply at the start and at every step, in a loop or outside one. They follow orders
  through new steps, and through any of the client's that didn't lead to the mandatory one. So
  giving such a step a way back, such as a retry, excuses none of its other ways on.
- Neither stops the mandatory step's own transitions from being added or pointed elsewhere. But a
  new step that's inserted along one of them may be a shortcut.
- Rule 2 covers only new steps. Pointing a transition at a rework step of the client's that comes
  after the mandatory one is a shortcut, even if it only leads back to the transition's old target.
- A mandatory step gets one `mandatory_bypassed` at most. A step or an ending that's newly open is
  reported first, then a shortcut, and then a rejoin. Of several shortcuts or several rejoins, it's
  the first in the draft's order.
- A shortcut's `path` begins at the step that the transition leaves, or at the new start. A rejoin's
  begins where the orders turned off, and follows the lane. Each ends at the nearest step that shows
  the way around.
