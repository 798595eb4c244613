// Replies that several routes share.
import json { Json }
import server/http { Response }
import ./diagram { Diagram, StepId }
import ./problems { Problem }
import ./soundness { Unsound }
import ./state { UpgradeMode }
import ./workflow { Workflow }

data Refusal is Json { error: Text, message: Text, problems: List<Problem> }

pub fn unsound(failure: Unsound) -> Response {
  message = "The diagram can't be accepted."
  http.json(422, json.encode(Refusal {
    error: "broken_paths",
    message,
    problems: failure.problems,
  }))
}

pub data WorkflowReply {
  revision: Int,
  version: Int,
  diagram: Diagram,
  mandatory: List<StepId>,
  upgrades: UpgradeMode,
}

pub WorkflowReply is Json

pub fn workflow(stored: Workflow, upgrades: UpgradeMode) -> WorkflowReply {
  WorkflowReply {
    revision: stored.revision,
    version: stored.version,
    diagram: stored.accepted.diagram,
    mandatory: stored.mandatory.keys(),
    upgrades,
  }
}
