// One client's version of the workflow.
import error
import json { Json }
import server/store
import ./diagram { Diagram, StepId }
import ./disputes { Choices, Dispute }
import ./mandatory as marks { is_respected }
import ./merge { Draft, Sides }
import ./problems { Problem }
import ./soundness { Accepted }

// Checking an upgrade takes a few searches from each step, for each mandatory step.
const max_mandatory = 50

// How many of their newest versions a client can read without a pin, counting the current one.
pub const kept_version_count = 20

// Why a version was saved. It's `unknown` if that was before histories were kept.
pub type Cause = started | edited | upgraded | auto_upgraded | restored | unknown
pub Cause is Json

pub type Workflow {
  pub readonly revision: Int,  // of the standard, which the client's customizations are made to
  pub readonly version: Int,   // goes up with each edit, upgrade and restore
  pub readonly accepted: Accepted,
  pub readonly mandatory: Set<StepId>,
  pub readonly cause: Cause = :unknown,  // These two are set as it's saved.
  pub readonly saved_at: Moment? = none,
}

pub Workflow is store.Row, Equal

pub fn Workflow.new(revision: Int, take standard: Accepted) -> Workflow {
  Workflow { revision, version: 1, accepted: standard, mandatory: Set() }
}

pub fn Workflow.stamped(take self, cause: Cause, saved_at: Moment) -> Workflow {
  Workflow { ..self, cause, saved_at }
}

// The same diagram, marks and revision, each in the same order.
pub spec fn Workflow.has_contents_of(self, other: Workflow) -> Bool {
  identical(@accepted, other.accepted)
    and identical(@mandatory, other.mandatory)
    and @revision == other.revision
}

// A client's own edit may go around a mandatory step. It's upgrades that the marks hold back.
pub fn Workflow.edited(self, take accepted: Accepted, take mandatory: Set<StepId>) -> Workflow {
  claim if succeeds {
    result.revision == @revision and result.version == @version + 1
  }

  claim if succeeds {
    identical(result.accepted, old accepted) and identical(result.mandatory, old mandatory)
  }

  if not mandatory.all(id => accepted.diagram.steps.has(id)) {
    fail error.new(422, "each mandatory step has to be in the diagram", code: "unknown_step")
  }

  if mandatory.size > max_mandatory {
    fail error.new(422, "at most 50 steps can be mandatory", code: "too_many_marks")
  }

  Workflow { revision: @revision, version: @version + 1, accepted, mandatory }
}

// The next version, as a copy of a kept one. Like an edit, it may drop a mark or go around one.
pub fn Workflow.restored(self, take kept: Workflow) -> Workflow {
  Workflow { ..kept, version: @version + 1 }
}

// Refuses a request that was made from an earlier version, since it could undo what came after.
pub fn Workflow.check_version(self, version: Int) {
  if version != @version {
    fail error.conflict("the workflow has changed, so read it again", code: "stale_version")
  }
}

// The standard at the client's revision (`base`), and at the one that they're to move to.
pub data Upgrade { revision: Int, base: Diagram, standard: Diagram }

// The client settles conflicts by choosing sides, or by drawing the merged diagram themselves.
pub type Settlement = choices(Choices) | corrected(Diagram)

pub type Outcome = already_applied | upgraded(Workflow) | blocked(Conflicts)

// The paths are only checked once there are no disputes, since those decide what the paths are.
pub data Conflicts { draft: Diagram, disputes: List<Dispute> = [], problems: List<Problem> = [] }

// Apart from a restore, this is the only way that a workflow moves to another revision.
pub fn Workflow.upgraded(self, upgrade: Upgrade, settlement: Settlement) -> Outcome {
  claim (result is :already_applied) == (upgrade.revision <= @revision)
  claim if result is :blocked(conflicts) { conflicts.disputes.size + conflicts.problems.size > 0 }
  claim if result is :upgraded(next) {
    next.revision == upgrade.revision
      and next.version == @version + 1
      and next.mandatory == @mandatory
  }

  claim if result is :upgraded(next) {
    every step in @mandatory { is_respected(@accepted.diagram, next.accepted.diagram, step) }
  }

  claim if result is :upgraded(next) {
    draft = @draft(upgrade, settlement)
    draft.disputes.is_empty() and next.accepted.diagram == draft.diagram
  }

  // A clean upgrade goes live.
  claim if upgrade.revision > @revision {
    draft = @draft(upgrade, settlement)
    (result is :upgraded(_)) == (draft.disputes.is_empty() and @may_become(draft.diagram))
  }

  // One that's held up shows the client the merge, and all of its disputes.
  claim if result is :blocked(conflicts) {
    draft = @draft(upgrade, settlement)
    identical(conflicts.draft, draft.diagram) and conflicts.disputes == draft.disputes
  }

  if upgrade.revision <= @revision { return :already_applied }
  Draft { diagram: draft, disputes } = @draft(upgrade, settlement)
  if not disputes.is_empty() { return :blocked(Conflicts { draft, disputes }) }

  // The marks of a draft that's too large would take too long to check.
  if not soundness.fits(draft) {
    return :blocked(Conflicts { draft, problems: [:too_large(soundness.limits)] })
  }

  ways_around = marks.problems(@accepted.diagram, draft, @mandatory)
  accepted = soundness.accept(draft) catch e {
    return :blocked(Conflicts { draft, problems: ways_around + e.problems })
  }

  if not ways_around.is_empty() { return :blocked(Conflicts { draft, problems: ways_around }) }
  :upgraded(Workflow {
    revision: upgrade.revision,
    version: @version + 1,
    accepted,
    mandatory: @mandatory,
  })
}

pub spec fn Workflow.may_become(self, draft: Diagram) -> Bool {
  soundness.fits(draft)
    and soundness.is_sound(draft)
    and every step in @mandatory { is_respected(@accepted.diagram, draft, step) }
}

pub fn Workflow.draft(self, upgrade: Upgrade, settlement: Settlement) -> Draft {
  match settlement {
    :corrected(diagram) => Draft { diagram, disputes: [] }
    :choices(choices) => {
      sides = Sides { base: upgrade.base, vendor: upgrade.standard, client: @accepted.diagram }
      merge.merge(sides, @mandatory, choices)
    }
  }
}

// What came of an upgrade, along with all that it was worked out from. A merge is too slow to make
// or check while a change is being saved, so this carries the proof there.
pub type Attempt {
  pub readonly workflow: Workflow,
  pub readonly upgrade: Upgrade,
  pub readonly settlement: Settlement,
  pub readonly outcome: Outcome,
}
  claim @workflow.upgraded(@upgrade, @settlement) returns _
  claim identical(@outcome, @workflow.upgraded(@upgrade, @settlement))

pub fn Attempt.new(
  take workflow: Workflow,
  take upgrade: Upgrade,
  take settlement: Settlement,
) -> Attempt {
  outcome = workflow.upgraded(upgrade, settlement)
  Attempt { workflow, upgrade, settlement, outcome }
}

pub fn Attempt.is_for(self, workflow: Workflow, upgrade: Upgrade) -> Bool {
  @workflow == workflow and @upgrade == upgrade
}

// However it's settled the second time.
pub proof fn a_second_upgrade_changes_nothing(
  workflow: Workflow,
  upgrade: Upgrade,
  first: Settlement,
  second: Settlement,
) {
  claim if workflow.upgraded(upgrade, first) is :upgraded(next) {
    next.upgraded(upgrade, second) is :already_applied
  }
}
