// What the scripts share: the largest diagrams' parts, and calls to the built server.
//
// A script starts in an empty folder, with the program's path in PROGRAM, a free port in PORT, and
// its address in URL.
import exec
import json { Json }
import settings
import tasks
import unix
import web
import /src/changes { Change }
import /src/diagram { Diagram, Step, StepId }

// The largest diagrams' steps are numbered from the start, 0, to their one ending. The steps that a
// client marks are the ones just before that.
pub const ending = 249
pub const mark_count = 50
pub const first_marked = ending - mark_count
pub const last_marked = ending - 1

fn step_id(number: Int) -> StepId { "{number}".pad_start(64, 's') }

pub fn marks() -> List<StepId> { List.filled_by(mark_count, i => step_id(first_marked + i)) }

// A diagram with a transition for each pair of step numbers, and the longest ids, names and labels.
pub fn diagram_of(ends: [(Int, Int)]) -> Diagram {
  var steps = Map<StepId, Step>()
  for i in 0..=ending {
    if not ends.any(((_, to)) => to == i) { continue }

    // allow(slow-guard): it only builds the input.
    steps[step_id(i)] = Step { name: "n".repeat(200), is_ending: i == ending }
  }

  for i, (from, to) in ends {
    // allow(slow-guard): it only builds the input.
    steps[step_id(from)].transitions["{i}".pad_start(100, 'l')] = step_id(to)
  }

  Diagram { start: step_id(0), steps }
}

pub fn start() -> exec.Child {
  program = settings.program("PROGRAM") else panic("PROGRAM isn't set")
  options = exec.Start {
    output: :pipe,
    error: :inherit,
    overrides: exec.any_environment(),
    env: [
      exec.Variable { name: "VENDOR_NAME", value: "vendor" },
      exec.Variable { name: "VENDOR_PASSWORD", value: "a long password" },
    ],
  }

  :started(server) = exec.start(program, options) else panic("the server didn't start")
  if Exec.stream(server, :output)?.next() is none { panic("the server didn't start") }
  server
}

data Login is Json { name: Text, password: Text }
data Session is Json { token: Text }

pub fn sign_in(path: Url, name: Str) -> web.Client {
  url = settings.url("URL") else panic("URL isn't set")
  var client = web.Client { site: web.site(url), timeout: 1m }
  session =
    client.post_json<Session>(path, json.encode(Login { name, password: "a long password" }))
  client.auth = web.bearer_from_secret(copy session.token, url)
  client
}

// The parts of the server's replies that the scripts read.
pub data Workflow {
  revision: Int,
  version: Int,
  diagram: Diagram,
  mandatory: List<StepId>,
  upgrades: Text,
}

pub Workflow is Json

pub data Dispute { id: Text, advice: Text? }
pub data Preview { version: Int, disputes: List<Dispute>, draft: Diagram }
pub Preview is Json

data Published is Json { revision: Int }
data Changes is Json { changes: List<Change> }
data Entry is Json { version: Int }
data History is Json { versions: List<Entry>, pinned: List<Int> }

// The `changes` of a revision, a version, a preview or the customizations.
pub fn changes_at(client: web.Client, path: Url) -> List<Change> {
  reply = client.request(path, web.Request { max_body: 32 << 20 })
  json.decode<Changes>(reply.full_body()).changes
}

pub fn publish(vendor: web.Client, diagram: Diagram) {
  _ = vendor.post_json<Published>("/revisions", json.object().put("diagram", diagram).finish())
}

pub fn customize(client: web.Client, version: Int, diagram: Diagram, mandatory: [StepId]) {
  body = json.object().put("version", version).put("diagram", diagram).put("mandatory", mandatory)
  _ = client.request("/workflow", web.Request { method: "PUT", body: :json(body.finish()) })
}

// Pins a version with "PUT" or unpins it with "DELETE", and returns the reply's status.
pub fn set_pin(client: web.Client, method: Literal, number: Int) -> Int {
  client.send("/workflow/versions/{number}/pin", web.Request { method }).status()
    else panic("the server didn't answer")
}

// The numbers of the kept versions, and of the pinned ones.
pub fn history_of(client: web.Client) -> (List<Int>, List<Int>) {
  history = client.get_json<History>("/workflow/versions")
  (history.versions.map(entry => entry.version), history.pinned)
}

pub fn newest_20(current: Int) -> List<Int> { List.filled_by(20, i => current - i) }

pub fn check(holds: Bool, complaint: Literal) {
  if not holds { panic(complaint) }
}

pub fn wait_for_revision(client: web.Client, revision: Int) {
  deadline = Clock.monotonic() + 2m
  while client.get_json<Workflow>("/workflow").revision < revision {
    check(Clock.monotonic() < deadline, "the rollout didn't finish")
    _ = tasks.sleep(200ms)
  }
}

pub fn stop(take server: exec.Child) {
  // On Windows, :term is a kill.
  stopped = exec.stop(server, :term, 10s)
  check(stopped is :exited(0) or Process.system() is :windows, "the server didn't stop cleanly")
}

// Starts a server, on which a client marks their steps in `first` and is upgraded to `second`.
pub fn roll_out(first: Diagram, second: Diagram) {
  server = start()
  (vendor, client) = (sign_in("/login", "vendor"), sign_in("/join", "bo"))
  publish(vendor, first)
  _ = client.post_json<Workflow>("/workflow", "\{}")
  customize(client, 1, first, marks())
  publish(vendor, second)
  wait_for_revision(client, 2)
  check(client.get_json<Workflow>("/workflow").diagram == second, "the merge is wrong")
  stop(server)
}
