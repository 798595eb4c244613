// Runs the built server on the largest diagrams in the shapes that are slowest for steps that are
// cut out, and for new steps that share an id.
import json { Json }
import web
import /src/diagram { Diagram }
import ./harness { Workflow, check, diagram_of, publish, sign_in, start, stop }

// The start leads by many transitions to each of 124 steps, or past it if it's cut out. Each may
// have a new step after it.
fn fan(is_cut: Bool, has_new_steps: Bool) -> Diagram {
  var ends: List<(Int, Int)> = [(0, 0)]
  for i in 0..751 {
    ends.push((0, if is_cut { 249 } else { 1 + i % 124 }))
  }

  if not is_cut {
    for i in 1..=124 {
      ends.push((i, if has_new_steps { i + 124 } else { 249 }))
    }
  }

  if has_new_steps {
    for i in 125..=248 { ends.push((i, 249)) }
  }

  diagram_of(ends)
}

// One loop of 248 new steps, which is entered by the start's transitions from `first` on.
fn ring(stride: Int, first: Int) -> Diagram {
  var ends: List<(Int, Int)> = [(0, 0)]
  for i in 0..503 {
    ends.push((0, if i < first { 249 } else { 1 + i % 248 }))
  }

  for i in 1..=248 { ends.extend([(i, 1 + (i + stride) % 248), (i, 249)]) }
  diagram_of(ends)
}

data Dispute is Json { advice: Text? }
data Preview is Json { disputes: List<Dispute>, draft: Diagram }

fn preview(
  vendor: web.Client,
  name: Str,
  first: Diagram,
  own: Diagram,
  second: Diagram,
) -> Preview {
  client = sign_in("/join", name)
  publish(vendor, first)
  _ = client.post_json<Workflow>("/workflow", "\{}")
  body = json.object().put("version", 1).put("diagram", own).put("mandatory", List<Text>())
  _ = client.request("/workflow", web.Request { method: "PUT", body: :json(body.finish()) })
  publish(vendor, second)
  client.get_json<Preview>("/workflow/upgrade")
}

fn main() {
  server = start()
  vendor = sign_in("/login", "vendor")
  cut = preview(vendor, "ann", fan(false, false), fan(false, true), fan(true, false))
  check(cut.disputes.is_empty() and cut.draft.steps.size == 126, "the merge is wrong")

  plain = diagram_of(List.filled_by(504, i => (0, if i == 0 { 0 } else { 249 })))
  clashes = preview(vendor, "bo", plain, ring(0, 1), ring(2, 2))
  check(clashes.disputes.count(it => it.advice is not none) == 248, "disputes are missing")
  stop(server)
}
