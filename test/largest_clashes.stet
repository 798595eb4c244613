// Runs the built server on the largest diagrams in the shapes that are slowest for steps that are
// cut out, and for new steps that share an id.
import web
import /src/diagram { Diagram }
import ./harness {
  Preview, Workflow, check, customize, diagram_of, ending, publish, sign_in, start, stop,
}

// The start leads by many transitions to each of 124 steps, or past it if it's cut out. Each may
// have a new step after it.
fn fan(is_cut: Bool, has_new_steps: Bool) -> Diagram {
  var ends: List<(Int, Int)> = [(0, 0)]
  for i in 0..751 {
    ends.push((0, if is_cut { ending } else { 1 + i % 124 }))
  }

  if not is_cut {
    for i in 1..=124 {
      ends.push((i, if has_new_steps { i + 124 } else { ending }))
    }
  }

  if has_new_steps {
    for i in 125..=248 { ends.push((i, ending)) }
  }

  diagram_of(ends)
}

// One loop of 248 new steps, which is entered by the start's transitions from `first` on.
fn ring(stride: Int, first: Int) -> Diagram {
  var ends: List<(Int, Int)> = [(0, 0)]
  for i in 0..503 {
    ends.push((0, if i < first { ending } else { 1 + i % 248 }))
  }

  for i in 1..=248 { ends.extend([(i, 1 + (i + stride) % 248), (i, ending)]) }
  diagram_of(ends)
}

fn preview(
  vendor: web.Client,
  name: Str,
  first: Diagram,
  own: Diagram,
  second: Diagram,
) -> Preview {
  client = sign_in("/join", name)
  publish(vendor, first)
  _ = client.post_json<Workflow>("/workflow", "\{}")
  customize(client, 1, own, mandatory: [])
  publish(vendor, second)
  client.get_json<Preview>("/workflow/upgrade")
}

fn main() {
  server = start()
  vendor = sign_in("/login", "vendor")
  cut = preview(vendor, "ann", fan(false, false), fan(false, true), fan(true, false))
  check(cut.disputes.is_empty() and cut.draft.steps.size == 126, "the merge is wrong")

  plain = diagram_of(List.filled_by(504, i => (0, if i == 0 { 0 } else { ending })))
  clashes = preview(vendor, "bo", plain, ring(0, 1), ring(2, 2))
  check(clashes.disputes.count(it => it.advice is not none) == 248, "disputes are missing")
  stop(server)
}
