// Starts the built server on data that was saved before workflows had a setting or a history.
//
// The build at 660dcaa wrote old_data/. Revision 1 has `pay: paid→ship`, and Acme's version 2 has a
// mandatory `fraud` between the two. The journal's trailing zeros are cut off.
import io
import json { Json }
import web
import /src/changes { Insertion }
import /src/diagram { Diagram, Transition }
import ./harness {
  Workflow, changes_at, check, history_of, publish, sign_in, start, stop, wait_for_revision,
}

const saved_files = embed "old_data/"

const with_tax = `{"start":"pay","steps":{"pay":{"name":"pay","transitions":{"paid":"tax"}},`
  + `"tax":{"name":"tax","transitions":{"taxed":"ship"}},"ship":{"name":"ship","is_ending":true}}}`

// Each entry is left as it was sent, since this script checks its exact JSON.
data RawHistory is Json { versions: List<json.RawJson> }

fn main() {
  io.make_folders("data")
  for (name, contents) in saved_files { io.save("data/{name}", contents) }
  server = start()
  (vendor, acme) = (sign_in("/login", "vendor"), sign_in("/login", "acme"))

  saved = acme.get_json<Workflow>("/workflow")
  check(saved.upgrades == "automatic" and saved.mandatory == ["fraud"], "the workflow is wrong")
  check(
    json.encode(acme.get_json<RawHistory>("/workflow/versions").versions)
      == `[{"version":2,"revision":1,"saved_at":null,"cause":"unknown"}]`,
    "the history begins wrongly",
  )

  check(changes_at(acme, "/workflow/versions/2").is_empty(), "the first version has changes")
  publish(vendor, json.decode<Diagram>(with_tax))
  wait_for_revision(acme, 2)
  along = Transition { from: "fraud", label: "clear" }
  tax = Insertion { steps: ["tax"], along: :transition(along), before: "ship" }
  check(
    changes_at(acme, "/workflow/versions/3") == [:step_inserted(tax)],
    "the upgrade's changes are wrong",
  )
  check(changes_at(acme, "/workflow/versions/2").is_empty(), "the first version has gained changes")

  restored = acme.post_json<Workflow>("/workflow/restore", `{"to":2,"version":3}`)
  check(restored == Workflow { ..saved, version: 4, upgrades: "manual" }, "the restore is wrong")

  _ = acme.request("/me", web.Request { method: "DELETE" })
  newcomer = sign_in("/join", "acme")
  started = newcomer.post_json<Workflow>("/workflow", "\{}")
  (versions, _) = history_of(newcomer)
  check(started.upgrades == "automatic" and versions.size == 1, "the old account has left a trace")
  stop(server)
}
