# Notes

## Open questions
SPEC.md is a short brief. These are the decisions that its owner is most likely to want to review.

- **Is a step "somewhere new" if the lane could already get there?** Here it isn't. If `notify`
  already has `vip→pick`, pointing `sent` at `pick` in place of `cancelled` goes live.
- **Is my step still mine once the standard has it too?** Here it isn't, so rule 5 stops there. If
  one revision adds a step that's identical to the client's, and a later one removes it, it goes
  without a dispute unless it's mandatory. Keeping it would mean storing who added each step.
- **May the vendor see how many conflicts a client has?** Here they may, as well as the client's
  revision. By publishing trial revisions, they could learn from that count which steps a client
  has changed or marked, though rule 6 says that nobody else sees the diagram.
- **May the vendor delete their own account?** Here they may. Nobody can then publish until the
  server is started with another `VENDOR_NAME`.
- **Should accounts be limited?** Here they aren't. Each can store a diagram of about 250 KB, and add
  seconds to every rollout, which the clients after it wait for.

## Rules that must always hold
1. No upgrade adds a way around a step that I marked mandatory, whatever exemptions I've drawn
   myself, or removes that step. README.md says what a way around is.
2. In any diagram that was accepted, every step can be reached from the start and can reach an
   ending.
3. Applying the same upgrade twice changes nothing.
4. I keep my old diagram until every conflict is settled.
5. A merge never drops a step that I inserted.
6. Nobody else sees or changes my diagram, and only the vendor publishes the standard.
7. A new step that only leads on to its transition's old target is never taken for a way around.
8. No upgrade lets orders that had turned off ahead of my mandatory step rejoin the workflow
   somewhere new beyond it.

## Other rules
- One account is one client, and anyone who can reach the service may sign up and read the standard.
- A clean merge goes live without the client's consent.
- Rule 7 covers only new steps. Pointing a transition at a rework step of the client's that comes
  after the mandatory one is a shortcut, even if it only leads back to the transition's old target.
- A step is the same step for as long as it keeps its id. A new id is a removal and an addition.
- A transition is known by its step and its label. It counts as relabeled if it's gone, and exactly
  one new transition from that step leads to the same place, perhaps through new steps. That one
  mustn't also match another that's gone.
- If a new label clashes with another transition of the other side's, and the client chooses that
  one, the relabeled transition keeps its old label.
- If other transitions share the client's inserted steps, the vendor's go first instead, so that
  those transitions don't pick them up. If both sides' steps are shared, it's a dispute.
- If one side cuts B out of A → B → C, and the other only inserted steps between B and C, those go
  between A and C. Any other change to a removed step is a dispute, but a new label just goes with
  the step.
- Choosing to keep a removed step also brings back the transitions that led to it.
- Two new steps with one id are one step if they're identical, and otherwise a dispute.
- A vendor's new step is left out if the client chose against every way to it. A client's is kept,
  and flagged as unreachable.
- A mandatory step gets one `mandatory_bypassed` at most. A step or an ending that's newly open is
  reported first, then a shortcut, and then a rejoin. Of several shortcuts or several rejoins, it's
  the first in the draft's order.
- A transition whose new label can't be matched with an old one counts as added, so it may be a
  shortcut.
- Choices aren't saved. Each request sends them all, and one that names no dispute is ignored.
- A client's own edit may go around their mandatory step. A diagram that settles an upgrade may not.
- A client who is several revisions behind is merged straight to the latest. They may apply an
  earlier one by hand, and can never go back.
- Publishing the latest diagram again adds no revision. Revisions are never changed or removed.
- `PUT /workflow` and `POST /workflow/upgrade` ignore an `idempotency-key` header. A repeat gets
  `stale_version` or `already_applied`, as it does without one.
- Deleting an account deletes its workflow. Earlier versions of a workflow aren't kept.
