# Notes

## Open questions
SPEC.md is a short brief. These are the decisions that its owner is most likely to want to review.

- **What is a path around a mandatory step?** Order workflows often let an order be canceled before
  any check, so "every path passes it" would be too strict. Here a mark holds an upgrade to the
  client's own diagram. If an order had to pass the step to get from some point (the start, a step
  or a transition) to some step, it still has to. And no new ending may be reachable without it.
  So where the client's diagram already leads from A to B without the step, a second transition
  from A to B is not a new path around it. Should it be?
- **Does a clean merge go live without the client's consent?** Here it does, soon after the vendor
  publishes. Only conflicts wait for the client.
- **Who is a client?** Here one account is one client, and anyone who can reach the service may
  sign up and read the vendor's standard. Several administrators would share an account.

## Rules that must always hold
1. No upgrade opens a way around a step that I marked mandatory, or removes that step.
2. In any diagram that was accepted, every step can be reached from the start and can reach an
   ending.
3. Applying the same upgrade twice changes nothing.
4. I keep my old diagram until every conflict is settled.
5. A merge never drops a step that I inserted.
6. Nobody else sees or changes my diagram, and only the vendor publishes the standard.

## Other rules
