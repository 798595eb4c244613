// Runs the built server on the largest diagrams that it accepts, in the shapes that are slowest to
// check, and kills it in the middle of a rollout.
//
// It starts in an empty folder, with the program's path in PROGRAM, a free port in PORT, and its
// address in URL.
import exec
import json { Json }
import random
import settings
import tasks
import unix
import web
import /src/diagram { Diagram, Step, StepId }

const loop_size = 199
const mark_count = 50

fn step_id(number: Int) -> StepId { "{number}".pad_start(64, 's') }

fn marks() -> List<StepId> { List.filled_by(mark_count, i => step_id(loop_size + i)) }

// 250 steps and 1,000 transitions. The marked steps are side exits from one tangled loop, so no
// search is cut short, and another seed points most transitions elsewhere without going around any.
fn tangle(seed: Int) -> Diagram {
  var rng = random.new(seed)
  var ends = List.filled_by(loop_size, i => (i, (i + 1) % loop_size))
  for i in 0..mark_count { ends.extend([(i, loop_size + i), (loop_size + i, 249)]) }
  while ends.size < 1_000 { ends.push((ends.size % loop_size, rng.below(loop_size))) }
  diagram_of(ends)
}

// A loop of 60 steps and the marked ones, whose exit leads to a second loop. The hub is a new step
// that the first 60 all lead to, and that lands at every step of the second loop. None of those
// ways is a shortcut, so each has to be compared in full.
fn two_loops(has_hub: Bool) -> Diagram {
  var ends = List.filled_by(197, i => (i, i + 1))
  ends.extend([(59, loop_size), (248, 0), (197, 60), (197, 249)])
  for i in loop_size..248 { ends.push((i, i + 1)) }
  if has_hub {
    for i in 60..198 { ends.push((198, i)) }
    while ends.size < 1_000 { ends.push((ends.size % 60, 198)) }
  }

  diagram_of(ends)
}

fn diagram_of(ends: [(Int, Int)]) -> Diagram {
  var steps = Map<StepId, Step>()
  for i in 0..250 {
    if not ends.any(((_, to)) => to == i) { continue }

    // allow(slow-guard): it only builds the input.
    steps[step_id(i)] = Step { name: "n".repeat(200), is_ending: i == 249 }
  }

  for i, (from, to) in ends {
    // allow(slow-guard): it only builds the input.
    steps[step_id(from)].transitions["{i}".pad_start(100, 'l')] = step_id(to)
  }

  Diagram { start: step_id(0), steps }
}

fn start() -> exec.Child {
  program = settings.program("PROGRAM") else panic("PROGRAM isn't set")
  options = exec.Start {
    output: :pipe,
    error: :inherit,
    overrides: exec.any_environment(),
    env: [
      exec.Variable { name: "VENDOR_NAME", value: "vendor" },
      exec.Variable { name: "VENDOR_PASSWORD", value: "a long password" },
    ],
  }

  :started(server) = exec.start(program, options) else panic("the server didn't start")
  if Exec.stream(server, :output)?.next() is none { panic("the server didn't start") }
  server
}

data Login is Json { name: Text, password: Text }
data Session is Json { token: Text }

fn sign_in(path: Url, name: Str) -> web.Client {
  url = settings.url("URL") else panic("URL isn't set")
  var client = web.Client { site: web.site(url), timeout: 1m }
  session =
    client.post_json<Session>(path, json.encode(Login { name, password: "a long password" }))
  client.auth = web.bearer_from_secret(copy session.token, url)
  client
}

data Published is Json { revision: Int }
data Workflow is Json { revision: Int, version: Int, diagram: Diagram }
data Applied is Json { workflow: Workflow }
data Dispute is Json { id: Text }
data Preview is Json { version: Int, disputes: List<Dispute> }
data Changes is Json { changes: List<json.RawJson> }

fn publish(vendor: web.Client, diagram: Diagram) {
  _ = vendor.post_json<Published>("/revisions", json.object().put("diagram", diagram).finish())
}

fn customize(client: web.Client, version: Int, diagram: Diagram) {
  body = json.object().put("version", version).put("diagram", diagram).put("mandatory", marks())
  _ = client.request("/workflow", web.Request { method: "PUT", body: :json(body.finish()) })
}

fn check(holds: Bool, complaint: Literal) {
  if not holds { panic(complaint) }
}

fn wait_for_revision(client: web.Client, revision: Int) {
  deadline = Clock.monotonic() + 2m
  while client.get_json<Workflow>("/workflow").revision < revision {
    check(Clock.monotonic() < deadline, "the rollout didn't finish")
    _ = tasks.sleep(200ms)
  }
}

fn main() {
  var server = start()
  (vendor, ann) = (sign_in("/login", "vendor"), sign_in("/join", "ann"))
  publish(vendor, tangle(1))
  _ = ann.post_json<Workflow>("/workflow", "\{}")
  customize(ann, 1, tangle(1))

  // The rollout is on the disk, and goes on after a crash.
  publish(vendor, tangle(2))
  _ = exec.stop(server, :kill, 0s)
  server = start()
  wait_for_revision(ann, 2)
  check(ann.get_json<Workflow>("/workflow").diagram == tangle(2), "the merge is wrong")
  check(ann.get_json<Changes>("/revisions/2").changes.size > 600, "changes are missing")

  // Now both change nearly every transition, and Ann takes the vendor's side in each dispute.
  customize(ann, 3, tangle(3))
  check(ann.get_json<Changes>("/workflow/customizations").changes.size > 600, "edits are missing")
  publish(vendor, tangle(4))
  preview = ann.get_json<Preview>("/workflow/upgrade")
  check(preview.disputes.size > 600, "disputes are missing")
  choices = Map.of(preview.disputes, dispute => (dispute.id, "vendor"))
  body = json.object().put("revision", 3).put("version", preview.version).put("choices", choices)
  check(
    ann.post_json<Applied>("/workflow/upgrade", body.finish()).workflow.revision == 3,
    "it's blocked",
  )

  // This is the slowest search for shortcuts.
  publish(vendor, two_loops(has_hub: false))
  bo = sign_in("/join", "bo")
  _ = bo.post_json<Workflow>("/workflow", "\{}")
  customize(bo, 1, two_loops(has_hub: false))
  publish(vendor, two_loops(has_hub: true))
  wait_for_revision(bo, 5)
  check(bo.get_json<Workflow>("/workflow").diagram == two_loops(has_hub: true), "the hub is wrong")

  // On Windows, :term is a kill.
  stopped = exec.stop(server, :term, 10s)
  check(stopped is :exited(0) or Process.system() is :windows, "the server didn't stop cleanly")
}
