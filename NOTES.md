# Notes

## Open questions
- A mark doesn't protect the step's own verdict, so the vendor may point `approve: no` at `pick`. If
  `no` led into a loop back to `approve`, that's held up all the same, but only for a client with no
  exemption in the loop. Both stay as built. Should it be held up for every client?

## Rules that must always hold
1. No upgrade adds a way around a step that I marked mandatory, whatever exemptions I've drawn
   myself, in a loop or outside one, or removes that step. README.md says what a way around is.
2. In any diagram that was accepted, every step can be reached from the start and can reach an
   ending.
3. Applying the same upgrade twice changes nothing.
4. I keep my old diagram until every conflict is settled.
5. A merge never drops a step that I inserted, until the standard has that step too.
6. Nobody else sees or changes my diagram or its history, and only the vendor publishes the
   standard. The one exception is that the vendor sees my revision, status and count of conflicts.
7. A new step that only leads on to its transition's old target is never taken for a way around.
8. No upgrade lets orders that had turned off ahead of my mandatory step rejoin the workflow
   somewhere new beyond it.
9. While my upgrades are manual, nothing but my own request changes my diagram, marks or revision.
10. A kept version never changes, and restoring it gives me exactly its diagram, marks and revision.
11. However I go back and forth, sending the same upgrade or restore request again after it
    succeeded changes nothing. An upgrade request has succeeded only if it saved a version.
12. A version that I pinned stays in my history until I unpin it or delete my account.
13. Pinning and unpinning make no new version, and leave my diagram, marks, revision and setting as
    they are.
14. Unless there's a dispute, orders that passed a step that's cut out never follow a change to some
    other transition. Those that still go on to its old target keep the steps inserted after it.
15. A label that I choose against never arrives as a second transition.

## Other rules
- One account is one client, and anyone who can reach the service may sign up and read the standard.
- Accounts aren't limited. README.md says what one can cost.
- The vendor may delete their own account. Nobody can then publish until it's replaced.
- The vendor may publish trial revisions, though a client's status and count of conflicts could then
  show which steps they've changed or marked.
- A clean merge goes live without the client's consent, unless their upgrades are `manual`. A merge
  that's under way when they choose that doesn't go live either.
- The vendor sees a manual client as `merging` until their merge has been tried.
- Rule 7 covers only new steps. Pointing a transition at a rework step of the client's that comes
  after the mandatory one is a shortcut, even if it only leads back to the transition's old target.
- For rule 8, a step isn't somewhere new if the lane could already get there. If `notify` already
  has `vip→pick`, pointing `sent` at `pick` in place of `cancelled` goes live.
- If one revision adds a step that's identical to the client's, and a later one removes it, it goes
  without a dispute unless it's mandatory.
- A step is the same step for as long as it keeps its id. A new id is a removal and an addition.
- A transition is known by its step and its label. It counts as relabeled if it's gone, and exactly
  one new transition from that step leads to the same place, perhaps through new steps. That one
  mustn't also match another that's gone.
- If a new label clashes with another transition of the other side's, and the client chooses that
  one, the relabeled transition keeps its old label. Whichever they choose, it has both sides' other
  changes, and a dispute over its target is named after its old label.
- If other transitions share the client's inserted steps, the vendor's go first instead, so that
  those transitions don't pick them up. If both sides' steps are shared, it's a dispute.
- If one side cuts B out of A → B → C, and the other only inserted steps between B and C, those go
  between A and C. They're then on that transition, and shared with any other that they were on. Any
  other change to a removed step is a dispute, but a new label just goes with the step.
- If another transition into B now gets to C through new steps, B's inserted steps follow those.
  They also go on a transition whose orders all came to B through other steps that are cut out.
- B's removal is disputed instead if no transition into it now goes straight to C, or if some of its
  orders might get to C without the inserted steps. That's when a transition that led to B:
  - is gone, and a new label at its step leads to C;
  - now leads to C through an old step, unless that step had a way into B too; or
  - now leads to C, and came to B through a removed step that's disputed or also led elsewhere.
- Choosing to keep a removed step also brings back the transitions that led to it.
- Two new steps with one id are one step if they're identical, and otherwise a dispute. No choice
  settles it if they aren't on exactly the same transitions, and also don't lead on to exactly the
  same steps. The draft then has the client's step, whatever is chosen.
- For that rule, a step is on the transitions that lead to it, directly or through new steps, and it
  leads on to its own transitions' targets. A new label, a retry, or a step that just one side
  inserted ahead of it along the same transition makes no difference.
- A vendor's new step is left out if the client chose against every way to it. A client's is kept,
  and flagged as unreachable.
- A mandatory step gets one `mandatory_bypassed` at most. A step or an ending that's newly open is
  reported first, then a shortcut, and then a rejoin. Of several shortcuts or several rejoins, it's
  the first in the draft's order.
- A transition whose new label can't be matched with an old one counts as added, so it may be a
  shortcut.
- Choices aren't saved. Each request sends them all, and one that names no dispute is ignored.
- A client's own edit or restore may drop a mark or go around one. A diagram that settles an upgrade
  may not.
- A client who is several revisions behind is merged straight to the latest. They may apply an
  earlier one by hand. Only a restore goes back, and later merges start from the restored revision.
- Restoring the current version saves a new one too.
- Publishing the latest diagram again adds no revision. Revisions are never changed or removed.
- Edits, upgrades, restores, settings and pins ignore an `idempotency-key` header. A repeat gets the
  answer that it would without one, such as `stale_version` or `already_applied`.
- `already_applied` ignores the request's `version`, and saves nothing, so rule 11 doesn't cover it.
  If a restore later makes that version at an earlier revision, the same request does upgrade.
- A workflow keeps its newest 20 versions, and up to 5 pinned ones however old they are. A pin
  counts toward the 5 even while its version is among the newest 20.
- A version's `changes` are always from the one numbered just before it, even where the list has a
  gap. That one stays stored for as long as they can be read. Unless it's kept too, it can't be
  read, restored or pinned.
- Deleting an account deletes its workflow, its history, its pins and its setting.
