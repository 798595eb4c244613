// Previewing an upgrade, and settling its conflicts.
import tasks
import server/scenarios
import ../main { with_server }
import ../sketches { audit, express, name_box, name_wrap, standard, standard_with }
import ./answers { after_rollout, dispute_ids, has_diagram }
import ./requests { publish, upgrade }
import ./setup {
  client_with, plain_order, roll_out, tax_change, vendor_and_acme, vendor_with, with_express,
}

test "a preview lists the changes from the client's own diagram to the draft" with scenarios {
  with_server(() => {
    (vendor, acme) = vendor_and_acme()
    expect acme.get("/workflow/upgrade").json_at("changes") == "[]"
    _ = publish(vendor, with_express)
    preview = acme.get("/workflow/upgrade")
    expect preview.text_at("status") == "conflicts" and preview.int_at("changes.size") == 2
    expect preview.text_at("changes.0.kind") == "bypass"
    expect preview.json_at("changes.0.skips") == `["fraud"]`
    expect "[{preview.json_at("changes.1")}]" == tax_change
  })
}

test "a client keeps their diagram until they settle a dispute, and a repeat changes nothing"
    with scenarios {
  with_server(() => {
    vendor = vendor_with(standard)
    ann = client_with("ann", standard_with([name_box]))
    expect ann.get("/workflow/upgrade").text_at("status") == "up_to_date"
    _ = publish(vendor, standard_with([name_wrap, express]))

    preview = ann.get("/workflow/upgrade")
    expect preview.text_at("status") == "conflicts" and preview.int_at("vendor_changes.size") == 2
    expect preview.text_at("disputes.0.id") == "name:pack"
    refused = upgrade(ann, 2, 2, [("name:ship", "client")])
    expect refused.status() == 409 and refused.json_at("disputes") == preview.json_at("disputes")
    expect has_diagram(ann, standard_with([name_box]))

    expect upgrade(ann, 2, 2, [("name:pack", "client")]).text_at("status") == "upgraded"
    expect has_diagram(ann, standard_with([name_box, express]))
    upgraded = ann.get("/workflow").body
    for revision in [2, 1] {
      expect upgrade(ann, revision, 2, [("name:pack", "vendor")]).text_at("status")
        == "already_applied"
      expect ann.get("/workflow").body == upgraded
    }
  })
}

test "a client settles a way around their mandatory step by correcting the draft" with scenarios {
  with_server(() => {
    vendor = vendor_with(standard)
    ann = client_with("ann", standard_with(audit), ["audit"])
    _ = publish(vendor, standard_with([name_wrap, express]))
    expect ann.get("/workflow/upgrade").json_at("problems")
      == `[{"kind":"mandatory_bypassed","step":"audit","path":["pay","ship"]}]`

    (bypassed, broken) = (standard_with(audit + [express]), standard_with(audit + ["stray."]))
    expect upgrade(ann, 2, 2, diagram: bypassed).text_at("error") == "conflicts"
    expect upgrade(ann, 2, 2, diagram: broken).text_at("problems.0.kind") == "unreachable"
    expect has_diagram(ann, standard_with(audit))

    corrected = standard_with(audit + [name_wrap])
    expect upgrade(ann, 2, 2, diagram: corrected).text_at("workflow.mandatory.0") == "audit"
    expect has_diagram(ann, corrected)
  })
}

test "a choice may leave out a new step of the vendor's, but never one of the client's"
    with scenarios {
  with_server(() => {
    own = "pay: paid>ship held>review; review: ok>ship; ship."
    vendor = vendor_with(plain_order)
    ann = client_with("ann", own)
    roll_out(vendor, "pay: paid>ship held>wait; wait: ok>ship; ship.")
    expect dispute_ids(ann.get("/workflow/upgrade")) == ["transition:pay:held"]

    refused = upgrade(ann, 2, 2, [("transition:pay:held", "vendor")])
    expect refused.status() == 409 and refused.json_at("disputes") == "[]"
    expect refused.json_at("problems") == `[{"kind":"unreachable","step":"review"}]`
    expect after_rollout(ann) == "2 1 automatic" and has_diagram(ann, own)

    expect upgrade(ann, 2, 2, [("transition:pay:held", "client")]).status() == 200
    expect after_rollout(ann) == "3 2 automatic" and has_diagram(ann, own)
  })
}

test "a settlement is refused for an old version, an unknown revision or two kinds at once"
    with scenarios {
  with_server(() => {
    vendor = vendor_with(standard)
    ann = client_with("ann", standard_with([name_box]))
    _ = publish(vendor, standard_with([name_wrap]))
    expect upgrade(ann, 2, 1, [("name:pack", "client")]).text_at("error") == "stale_version"
    expect upgrade(ann, each(0, 3), 2, [("name:pack", "client")]).status() == 404
    both = `{"revision":2,"version":2,"choices":{"a":"client"},"diagram":{"start":"a","steps":{}}}`
    expect ann.post("/workflow/upgrade", both).status() == 400
    expect ann.get("/workflow").int_at("revision") == 1
  })
}

test "two settlements at once upgrade a workflow once" with scenarios {
  with_server(() => {
    vendor = vendor_with(standard)
    ann = client_with("ann", standard_with([name_box]))
    _ = publish(vendor, standard_with([name_wrap]))
    statuses = simulate(only: [], () => {
      tasks.map_index(
        2,
        i => upgrade(ann, 2, 2, [("name:pack", ["vendor", "client"][i])]).text_at("status"),
      )
    })

    expect statuses.sorted() == ["already_applied", "upgraded"]
    expect has_diagram(ann, standard_with([
      if statuses[0] == "upgraded" { name_wrap } else { name_box },
    ]))
    expect ann.get("/workflow").int_at("version") == 3
  })
}
