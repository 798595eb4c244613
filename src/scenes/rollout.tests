// Merging each new revision into every client's workflow, in the background.
import tasks
import server/scenarios { becomes_true, wait }
import ../main { with_server }
import ../sketches {
  audit, audit_then_tax, express, name_box, name_wrap, standard, standard_with, tax,
}
import ./answers { has_diagram, reaches_revision }
import ./requests { customize, edit_body, publish, upgrade }
import ./setup { client_with, new_client, plain_order, roll_out, vendor_with }

test "a revision goes live for each client whose merge is clean, and waits for the others"
    with scenarios {
  with_server(() => {
    vendor = vendor_with(standard)
    ann = client_with("ann", standard_with(audit), ["audit"])
    (bo, cy) = (client_with("bo", standard_with([name_box])), client_with("cy", standard))
    revised = standard_with(tax + [name_wrap])
    _ = publish(vendor, revised)

    expect reaches_revision(ann, 2) and reaches_revision(cy, 2) and has_diagram(cy, revised)
    expect has_diagram(ann, standard_with(audit_then_tax + [name_wrap]))
    wait(1h)
    expect bo.get("/workflow").int_at("revision") == 1
      and has_diagram(bo, standard_with([name_box]))
  })
}

test "an edit or a later revision that clears the conflicts lets the upgrade through"
    with scenarios {
  with_server(() => {
    vendor = vendor_with(standard)
    (ann, bo) = (client_with("ann", standard, ["pack"]), client_with("bo", standard, ["pack"]))
    roll_out(vendor, standard_with([express]))
    expect customize(ann, standard, []).int_at("revision") == 1
    expect reaches_revision(ann, 2) and has_diagram(ann, standard_with([express]))

    _ = publish(vendor, standard_with([name_wrap]))
    expect reaches_revision(bo, 3) and has_diagram(bo, standard_with([name_wrap]))
  })
}

test "settling an older revision goes on to the latest" with scenarios {
  with_server(() => {
    vendor = vendor_with(standard)
    ann = client_with("ann", standard_with([name_box]))
    _ = publish(vendor, standard_with([name_wrap]))
    roll_out(vendor, standard_with([name_wrap, express]))
    expect upgrade(ann, 2, 2, [("name:pack", "client")]).text_at("status") == "upgraded"
    expect reaches_revision(ann, 3) and has_diagram(ann, standard_with([name_box, express]))
  })
}

test "a rollout loses no edit or revision that comes at the same time" with scenarios {
  with_server(() => {
    vendor = vendor_with(standard)
    ann = client_with("ann", standard)
    renamed_ship = "ship: => ship=Send:"
    statuses = simulate(only: [], () => {
      _ = publish(vendor, standard_with([name_wrap]))
      tasks.map_index(2, i => if i == 0 {
        ann.put("/workflow", edit_body(2, standard_with([renamed_ship]), [])).status()
      } else {
        publish(vendor, standard_with([name_wrap, express])).status()
      })
    })

    expect statuses[0] is 200 | 409 and reaches_revision(ann, 3)
    own_edit: List<Str> = if statuses[0] == 200 { [renamed_ship] } else { [] }
    expect has_diagram(ann, standard_with(own_edit + [name_wrap, express]))
  })
}

test "whatever fails, a published revision is merged exactly once" with scenarios {
  with_server(() => {
    vendor = vendor_with(standard)
    ann = client_with("ann", standard_with(audit), ["audit"])
    revised = standard_with(tax)
    reply = simulate(() => {
      sent = publish(vendor, revised)
      wait(5s)
      sent
    })

    if reply.end is not :status(201) { expect publish(vendor, revised).int_at("revision") == 2 }
    expect reaches_revision(ann, 2)
    wait(1h)
    expect ann.get("/workflow").int_at("version") == 3
    expect has_diagram(ann, standard_with(audit_then_tax))
  })
}

test "the vendor sees who is held up, and nothing of their diagrams" with scenarios {
  with_server(() => {
    vendor = vendor_with(standard)
    (ann, _) = (client_with("ann", standard_with([name_box])), client_with("bo", standard))
    roll_out(vendor, standard_with([name_wrap]))
    first = vendor.get("/clients?limit=1")
    second = vendor.get("/clients?limit=1&from={first.text_at("next")}")
    rows = [first, second][..].map(page => {
      ["name", "revision", "status", "conflict_count"]
        .map(field => page.json_at("clients.0.{field}"))
        .join(" ")
    })

    expect rows.sorted() == [`"ann" 1 "conflicts" 1`, `"bo" 2 "up_to_date" 0`]
    expect not vendor.get("/clients").contains("Box") and ann.get("/clients").status() == 403

    expect ann.delete("/me").status() == 204
    expect becomes_true(15m, () => vendor.get("/clients").int_at("clients.size") == 1)
  })
}

test "a page has 1 to 200 clients" with scenarios {
  with_server(() => {
    vendor = vendor_with(plain_order)
    _ = new_client("ann")
    for (limit, status) in [(0, 400), (1, 200), (200, 200), (201, 400)] {
      expect vendor.get("/clients?limit={limit}").status() == status
    }
  })
}
