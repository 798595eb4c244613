// Starts the built server on a full history that was saved before versions could be pinned.
//
// The build at f89af30 wrote old_history/. Acme is at version 22, and each of its versions from 3
// on only names `ship` after itself, as in `Ship3`. The journal's trailing zeros are cut off.
import io
import web
import /src/changes { Rename }
import ./harness {
  Workflow, changes_at, check, customize, history_of, newest_20, set_pin, sign_in, start, stop,
}

const saved_files = embed "old_history/"

fn rename_ship(client: web.Client) {
  var workflow = client.get_json<Workflow>("/workflow")
  workflow.diagram.steps["ship"].name = "Ship{workflow.version + 1}"
  customize(client, workflow.version, workflow.diagram, ["fraud"])
}

fn main() {
  io.make_folders("data")
  for (name, contents) in saved_files { io.save("data/{name}", contents) }
  server = start()
  acme = sign_in("/login", "acme")
  check(history_of(acme) == (newest_20(22), []), "the history begins wrongly")

  // Version 2 is still stored, for the changes of 3.
  check(set_pin(acme, "PUT", 2) == 404, "a version that isn't kept was pinned")
  check(set_pin(acme, "PUT", 3) == 200, "the oldest version wasn't pinned")
  for _ in 22..24 { rename_ship(acme) }
  check(history_of(acme) == (newest_20(24) + [3], [3]), "the pinned version wasn't kept")

  renamed = Rename { step: "ship", old_name: "ship", new_name: "Ship3" }
  changes = changes_at(acme, "/workflow/versions/3")
  check(changes == [:step_renamed(renamed)], "the pinned version's changes are wrong")
  stop(server)
}
