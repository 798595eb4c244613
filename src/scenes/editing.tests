// Starting and editing a client's workflow.
import json
import tasks
import server/scenarios { kill, start }
import ../main { with_server }
import ../sketches { audit, sketch, standard, standard_with }
import ./answers { fields_of, has_diagram }
import ./requests { customize, edit_body, log_in, publish, sign_up, version_of }
import ./setup { client_with, new_client, plain_order, vendor_with, with_fraud }

test "a client starts from the latest standard, and their edit outlasts a crash" with scenarios {
  with_server(() => {
    (vendor, ann) = (log_in("vendor"), sign_up("ann"))
    expect ann.post("/workflow", "").text_at("error") == "no_standard"
    _ = publish(vendor, "done.")
    _ = publish(vendor, standard)
    expect ann.get("/workflow").status() == 404
    expect ann.post("/workflow", "").int_at("revision") == 2
    expect customize(ann, standard_with(audit), ["audit"]).int_at("version") == 2
    expect ann.post("/workflow", "").text_at("error") == "already_started"

    kill()
    start([])
    expect has_diagram(ann, standard_with(audit))
      and ann.get("/workflow").text_at("mandatory.0") == "audit"
    expect ann.get("/workflow/customizations").text_at("changes.0.steps.0") == "audit"
  })
}

test "an edit is refused for a broken path, an unknown mark or a missing list of marks"
    with scenarios {
  with_server(() => {
    _ = vendor_with(standard)
    ann = new_client("ann")
    expect customize(ann, "pay: paid>pay").text_at("problems.0.kind") == "cannot_end"
    expect customize(ann, standard, ["audit"]).text_at("error") == "unknown_step"
    unmarked = json.object().put("version", 1).put("diagram", sketch(standard)).finish()
    expect ann.put("/workflow", unmarked).status() == 400
    expect ann.get("/workflow").int_at("version") == 1
  })
}

test "a repeated mark counts once, and an edit that only drops the marks makes a version"
    with scenarios {
  with_server(() => {
    _ = vendor_with(plain_order)
    ann = client_with("ann", with_fraud, ["fraud", "pay", "fraud"])
    expect ann.get("/workflow").json_at("mandatory") == `["fraud","pay"]`
    expect customize(ann, with_fraud).int_at("version") == 3
    expect fields_of(version_of(ann, 3), "", ["cause", "mandatory", "changes"]) == "edited [] []"
  })
}

test "of two edits to the same version, only one is saved" with scenarios {
  with_server(() => {
    _ = vendor_with(standard)
    ann = new_client("ann")
    statuses = simulate(only: [], () => {
      tasks.map_index(2, i => ann.put("/workflow", edit_body(1, "step{i}.", [])).status())
    })

    expect statuses.sorted() == [200, 409]
    expect has_diagram(ann, if statuses[0] == 200 { "step0." } else { "step1." })
  })
}
