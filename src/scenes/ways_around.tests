// Upgrades that would go around a client's mandatory approval.
import json
import server/scenarios { TestClient, wait }
import ../diagram { Diagram }
import ../main { with_server }
import ../sketches { approval, orders, revising, sketch, small_revisions, with_edits }
import ./answers { after_rollout, has_diagram, reaches_revision }
import ./requests { customize, publish, upgrade }
import ./setup { client_with, roll_out, vendor_with }

// The client is still at version 2 with their `own` diagram. Revision 2's one conflict is this path
// around `approve`, both in the preview and when its draft is sent back unchanged.
fn expect_held_up(client: TestClient, own: Str, draft: Str, path: [Str]) {
  expect has_diagram(client, own) and client.get("/workflow").int_at("version") == 2
  problems = `[{"kind":"mandatory_bypassed","step":"approve","path":` + json.encode(path) + "}]"
  preview = client.get("/workflow/upgrade")
  expect preview.json_at("disputes") == "[]" and preview.json_at("problems") == problems
  expect json.decode<Diagram>(preview.json_at("draft")) == sketch(draft)

  refused = upgrade(client, 2, 2, diagram: draft)
  expect refused.status() == 409 and refused.json_at("problems") == problems
}

test "a shortcut waits until a client with an exemption reroutes it, or draws it themselves"
    with scenarios {
  with_server(() => {
    (vendor, own) = (vendor_with(orders), with_edits(orders, approval))
    (ann, bo) = (client_with("ann", own, ["approve"]), client_with("bo", own, ["approve"]))
    prepaid = ["recv: => recv: prepaid>pick"]
    _ = publish(vendor, with_edits(orders, prepaid))
    wait(1h)
    draft = with_edits(own, prepaid)
    expect_held_up(ann, own, draft, ["recv", "pick"])

    rerouted = with_edits(own, ["recv: => recv: prepaid>approve"])
    expect upgrade(ann, 2, 2, diagram: rerouted).text_at("status") == "upgraded"
    expect has_diagram(ann, rerouted)

    expect customize(bo, draft, ["approve"]).int_at("revision") == 1
    expect reaches_revision(bo, 2) and has_diagram(bo, draft)
    expect bo.get("/workflow").json_at("mandatory") == `["approve"]`
  })
}

test "a way for cancelled orders to ship waits until the client sends it through their approval"
    with scenarios {
  with_server(() => {
    (vendor, own) = (vendor_with(orders), with_edits(orders, approval))
    ann = client_with("ann", own, ["approve"])
    prepay = ["fail>cancelled => fail>prepay", "prepay: paid>pick unpaid>cancelled"]
    _ = publish(vendor, with_edits(orders, prepay))
    wait(1h)
    draft = with_edits(own, prepay)
    expect_held_up(ann, own, draft, ["credit", "prepay", "pick"])

    rerouted = with_edits(draft, ["paid>pick => paid>approve"])
    expect upgrade(ann, 2, 2, diagram: rerouted).text_at("status") == "upgraded"
    expect has_diagram(ann, rerouted)
  })
}

test "an exemption in a loop doesn't let refused orders ship without approval" with scenarios {
  with_server(() => {
    (edits, path): (List<Str>, List<Str>) = each(
      (["revise: => revise: rush>ship"], ["revise", "ship"]),
      (["revise: => revise: rush>pick"], ["revise", "pick"]),
      (
        ["drop>cancelled => drop>prepay", "prepay: paid>pick unpaid>cancelled"],
        ["revise", "prepay", "pick"],
      ),
    )

    (vendor, own) = (vendor_with(revising), with_edits(revising, [small_revisions]))
    ann = client_with("ann", own, ["approve"])
    roll_out(vendor, with_edits(revising, edits))
    expect_held_up(ann, own, with_edits(own, edits), path)
  })
}

test "a rework step that came after the approval is a way around it, but a new step isn't"
    with scenarios {
  with_server(() => {
    reworking = "recv: ok>credit; credit: pass>approve; approve: yes>ship no>fix; "
      + "fix: done>credit; ship."
    vendor = vendor_with(reworking)
    ann = client_with("ann", reworking, ["approve"])
    if each(true, false) {
      by_rework = with_edits(reworking, ["ok>credit => ok>fix"])
      roll_out(vendor, by_rework)
      expect_held_up(ann, reworking, by_rework, ["recv", "fix"])
    } else {
      by_log = with_edits(reworking, ["ok>credit => ok>log", "log: done>credit"])
      roll_out(vendor, by_log)
      expect after_rollout(ann) == "3 2 automatic" and has_diagram(ann, by_log)
    }
  })
}
