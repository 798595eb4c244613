// Runs the built server on a full history of the largest diagrams, in the shape whose changes are
// longest: each of 750 new transitions skips nearly every step. It ends with every pin in use.
import json
import web
import /src/diagram { Diagram }
import ./harness {
  Workflow, changes_at, check, diagram_of, ending, history_of, newest_20, publish, set_pin, sign_in,
  start, stop,
}

fn chain(has_bypasses: Bool) -> Diagram {
  var ends = List.filled_by(ending, i => (i, i + 1)) + [(ending - 1, 0)]
  while has_bypasses and ends.size < 1_000 { ends.push((0, ending)) }
  diagram_of(ends)
}

fn lists_every_bypass(client: web.Client, path: Url) -> Bool {
  changes = changes_at(client, path)
  changes.size == 750 and changes.all(change => change is :bypass(it) and it.skips.size == 248)
}

fn restore(client: web.Client, to: Int, version: Int) -> Workflow {
  body = json.object().put("to", to).put("version", version)
  client.post_json<Workflow>("/workflow/restore", body.finish())
}

fn main() {
  var server = start()
  (vendor, ann) = (sign_in("/login", "vendor"), sign_in("/join", "ann"))
  publish(vendor, chain(has_bypasses: false))
  _ = ann.post_json<Workflow>("/workflow", "\{}")
  _ = ann.request("/workflow/settings", web.Request {
    method: "PUT",
    body: :json(`{"upgrades":"manual"}`),
  })

  publish(vendor, chain(has_bypasses: true))
  check(lists_every_bypass(ann, "/workflow/upgrade"), "the preview's changes are wrong")
  _ = ann.post("/workflow/upgrade", :json(`{"revision":2,"version":1}`))

  // From here on, the even versions have the bypasses.
  for version in 2..23 { _ = restore(ann, version - 1, version) }
  stop(server)
  server = start()
  check(history_of(ann) == (newest_20(23), []), "versions are missing")
  check(lists_every_bypass(ann, "/workflow/versions/4"), "the oldest version's changes are wrong")
  check(restore(ann, 4, 23).diagram == chain(has_bypasses: true), "the restore is wrong")

  // No two are neighbors, so each keeps two diagrams stored.
  pins: List<Int> = [24, 20, 16, 12, 8]
  for number in pins {
    check(set_pin(ann, "PUT", number) == 200, "a pin was refused")
  }

  for version in 24..46 { _ = restore(ann, version - 1, version) }
  stop(server)
  server = start()
  check(history_of(ann) == (newest_20(46) + pins, pins), "pinned versions are missing")
  check(lists_every_bypass(ann, "/workflow/versions/8"), "a pinned version's changes are wrong")
  check(restore(ann, 8, 46).diagram == chain(has_bypasses: true), "a pinned restore is wrong")
  for number in pins {
    check(set_pin(ann, "DELETE", number) == 200, "an unpin was refused")
  }

  check(history_of(ann) == (newest_20(47), []), "unpinned versions are still kept")
  stop(server)
}
