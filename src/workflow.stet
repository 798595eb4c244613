// One client's version of the workflow.
import error
import server/store
import ./diagram { StepId }
import ./soundness { Accepted }

pub type Workflow {
  pub readonly revision: Int,  // of the standard, which the client's customizations are made to
  pub readonly version: Int,   // goes up with each edit and upgrade
  pub readonly accepted: Accepted,
  pub readonly mandatory: Set<StepId>,
}

pub Workflow is store.Row, Equal

pub fn Workflow.new(revision: Int, take standard: Accepted) -> Workflow {
  Workflow { revision, version: 1, accepted: standard, mandatory: Set() }
}

// A client's own edit may go around a mandatory step. It's upgrades that the marks hold back.
pub fn Workflow.edited(self, take accepted: Accepted, take mandatory: Set<StepId>) -> Workflow {
  claim if succeeds {
    result.revision == @revision and result.version == @version + 1
  }

  if not mandatory.all(id => accepted.diagram.steps.has(id)) {
    fail error.new(422, "each mandatory step has to be in the diagram", code: "unknown_step")
  }

  Workflow { revision: @revision, version: @version + 1, accepted, mandatory }
}

// Refuses a request that was made from an earlier version, since it could undo what came after.
pub fn Workflow.check_version(self, version: Int) {
  if version != @version {
    fail error.conflict("the workflow has changed, so read it again", code: "stale_version")
  }
}
