// Replies that several routes share.
import json { Json }
import server/http { Response }
import ./problems { Problem }
import ./soundness { Unsound }

data Refusal is Json { error: Text, message: Text, problems: List<Problem> }

pub fn unsound(failure: Unsound) -> Response {
  message = "The diagram can't be accepted."
  http.json(422, json.encode(Refusal {
    error: "broken_paths",
    message,
    problems: failure.problems,
  }))
}
