import ./disputes { Side }
import ./problems { AtStep, AtTransition, WayAround }
import ./sketches { audit, express, sketch, standard, standard_with, without_pack }

// The workflow of a client who has edited revision 1, `base`, into their `own` diagram.
pub fn workflow_of(base: Diagram, own: Diagram, mandatory: [StepId] = []) -> Workflow {
  Workflow.new(1, soundness.accept(base)).edited(soundness.accept(own), Set.of(mandatory))
}

// What comes of merging revision 2, `vendor`, into that workflow, with nothing chosen.
pub fn outcome_of(base: Diagram, own: Diagram, mandatory: [StepId], vendor: Diagram) -> Outcome {
  upgrade = Upgrade { revision: 2, base, standard: vendor }
  workflow_of(base, own, mandatory).upgraded(upgrade, :choices(Map()))
}

fn customized(edits: [Str], mandatory: [StepId] = []) -> Workflow {
  workflow_of(sketch(standard), sketch(standard_with(edits)), mandatory)
}

fn upgrade_by(edits: [Str]) -> Upgrade {
  Upgrade { revision: 2, base: sketch(standard), standard: sketch(standard_with(edits)) }
}

fn problems_with(
  workflow: Workflow,
  vendor: [Str],
  settlement: Settlement = :choices(Map()),
) -> List<Problem> {
  :blocked(conflicts) = workflow.upgraded(upgrade_by(vendor), settlement) else return []
  expect conflicts.disputes.is_empty()
  conflicts.problems
}

test "a clean merge moves the workflow on, and keeps its marks" {
  upgrade = upgrade_by(["paid>pack => paid>tax", "tax: ok>pack exempt>ship"])
  :upgraded(next) =
    customized(audit, ["audit"]).upgraded(upgrade, :choices(Map())) else panic("it's blocked")
  expect next.accepted.diagram
    == sketch(standard_with([audit[0], "audit: ok>tax", "tax: ok>pack exempt>ship"]))
  expect next.revision == 2 and next.version == 3 and next.mandatory.keys() == ["audit"]
}

test "a bypass is only a conflict if it goes around a mandatory step" {
  around: Problem = :mandatory_bypassed(WayAround { step: "audit", path: ["pay", "ship"] })
  expect problems_with(customized(audit), [express]).is_empty()
  expect problems_with(customized(audit, ["ship"]), [express]).is_empty()
  expect problems_with(customized(audit, ["audit"]), [express]) == [around]

  // A correction by hand is held to the marks too.
  corrected: Settlement = :corrected(sketch(standard_with(audit + [express])))
  expect problems_with(customized(audit, ["audit"]), [express], corrected) == [around]

  // The client may open that way themselves, and then the upgrade doesn't.
  expect problems_with(customized(audit + [express], ["audit"]), [express]).is_empty()
}

test "choosing the vendor's side doesn't remove a mandatory step" {
  choice: Settlement = :choices(Map.of_pairs([("removal:pack", Side.vendor)]))
  expect problems_with(customized([], ["pack"]), without_pack, choice)
    == [:mandatory_removed(AtStep { step: "pack" })]
}

test "changes that are each sound may break a path together" {
  base = sketch("a: left>b right>c; b: on>c out>z; c: on>b out>z; z.")
  client = sketch("a: left>b right>c; b: on>c; c: on>b out>z; z.")
  vendor = sketch("a: left>b right>c; b: on>c out>z; c: on>b; z.")
  :blocked(conflicts) = outcome_of(base, client, [], vendor) else panic("it isn't blocked")
  expect conflicts.problems.has(:cannot_end(AtStep { step: "a" }))
  expect conflicts.problems.has(:unreachable(AtStep { step: "z" }))
}

test "a client's transition to a step that the vendor removed is flagged" {
  vendor = ["failed>cancelled => ", "; cancelled. => "]
  expect problems_with(customized(["sent>done => sent>done lost>cancelled"]), vendor)
    == [:missing_step(AtTransition { from: "ship", label: "lost", to: "cancelled" })]
}

fn steps_before(target: Str, prefix: Str, count: Int) -> Text {
  List
    .filled_by(
      count,
      i => "{prefix}{i}: on>{if i + 1 < count { "{prefix}{i + 1}" } else { target }}",
    )
    .join("; ")
}

test "a merge that's too large is flagged" {
  client = customized(["paid>pack => paid>c0", steps_before("pack", "c", 200)])
  expect problems_with(client, ["sent>done => sent>v0", steps_before("done", "v", 200)])
    == [:too_large(soundness.limits)]
}

test "at most 50 steps are mandatory" {
  edits: List<Text> = ["paid>pack => paid>c0", steps_before("pack", "c", 51)]
  marked = List.filled_by(51, i => StepId("c{i}"))
  expect customized(edits.map(it => it[..]), marked[..50]).mandatory.size == 50
  expect customized(edits.map(it => it[..]), marked) fails error.Error { status: 422, .. }
}

test "an attempt is only for the workflow and the revisions that it was worked out from" {
  (workflow, upgrade) = (customized(audit, ["audit"]), upgrade_by([express]))
  attempt = Attempt(workflow, upgrade, :choices(Map()))
  expect attempt.is_for(workflow, upgrade)

  // These have the same version and revision numbers.
  expect not attempt.is_for(each(customized(audit, ["pack"]), customized([])), upgrade)
  expect not attempt.is_for(workflow, upgrade_by([]))
  expect not attempt.is_for(workflow, Upgrade { ..upgrade, base: upgrade.standard })
}
