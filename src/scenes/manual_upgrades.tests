// Clients who review each upgrade before it goes live.
import server/scenarios { kill, start }
import ../main { with_server }
import ./answers { after_rollout, has_diagram, seen_by, summary, versions_of }
import ./requests { customize, publish, restore, set_upgrades, upgrade }
import ./setup {
  tax_change, vendor_and_acme, with_both, with_dispatch, with_express, with_fraud, with_tax,
}

test "a manual client reviews a clean upgrade, and applies it themselves" with scenarios {
  with_server(() => {
    (vendor, acme) = vendor_and_acme()
    expect after_rollout(acme) == "2 1 automatic"
    expect summary(set_upgrades(acme, "manual")) == "2 1 manual"
    for body in [`{"upgrades":"never"}`, `{"upgrades":null}`, `{"upgrades":0}`, `{}`] {
      expect acme.put("/workflow/settings", body).status() == 400
    }

    _ = publish(vendor, with_tax)
    expect after_rollout(acme) == "2 1 manual" and seen_by(vendor) == "1 ready 0"
    kill()
    start([])
    expect after_rollout(acme) == "2 1 manual" and seen_by(vendor) == "1 ready 0"

    preview = acme.get("/workflow/upgrade")
    expect preview.text_at("status") == "ready" and preview.json_at("changes") == tax_change
    expect preview.json_at("vendor_changes")
      == tax_change.replace("fraud", "pay").replace("clear", "paid")

    for status in ["upgraded", "already_applied"] {
      reply = upgrade(acme, 2, 2)
      expect reply.text_at("status") == status and summary(reply, "workflow.") == "3 2 manual"
    }

    expect has_diagram(acme, with_both) and seen_by(vendor) == "2 up_to_date 0"
    expect versions_of(acme) == ["3 2 upgraded", "2 1 edited", "1 1 started"]
    expect acme.get("/workflow/upgrade").json_at("changes") == "[]"
  })
}

test "a manual client's edit makes their upgrade ready, and switching back applies it"
    with scenarios {
  with_server(() => {
    (vendor, acme) = vendor_and_acme()
    _ = set_upgrades(acme, "manual")
    _ = publish(vendor, with_express)
    expect after_rollout(acme) == "2 1 manual" and seen_by(vendor) == "1 conflicts 1"
    expect summary(customize(acme, with_fraud)) == "3 1 manual"
    expect after_rollout(acme) == "3 1 manual" and seen_by(vendor) == "1 ready 0"
    expect summary(set_upgrades(acme, "automatic")) == "3 1 automatic"
    expect after_rollout(acme) == "4 2 automatic" and versions_of(acme)[0] == "4 2 auto_upgraded"
  })
}

test "a manual client is only upgraded to the revision that they name, and only once"
    with scenarios {
  with_server(() => {
    (vendor, acme) = vendor_and_acme()
    _ = set_upgrades(acme, "manual")
    _ = publish(vendor, with_tax)
    _ = publish(vendor, with_dispatch)
    expect upgrade(acme, 2, 2).text_at("status") == "upgraded"
    expect after_rollout(acme) == "3 2 manual" and seen_by(vendor) == "2 ready 0"

    expect summary(restore(acme, 2, 3)) == "4 1 manual"
    repeat = upgrade(acme, 2, 2)
    expect repeat.status() == 409 and repeat.text_at("error") == "stale_version"
    expect after_rollout(acme) == "4 1 manual"
  })
}

test "a rollout that's under way stops for a client once they're told that they're manual"
    with scenarios {
  with_server(() => {
    (vendor, acme) = vendor_and_acme()
    answer = simulate(only: [], () => {
      _ = publish(vendor, with_tax)
      summary(set_upgrades(acme, "manual"))
    })

    expect after_rollout(acme) == answer
    expect (answer, seen_by(vendor)) is ("2 1 manual", "1 ready 0")
      | ("3 2 manual", "2 up_to_date 0")
  })
}

test "a rollout that's under way goes live for a client who switches to automatic" with scenarios {
  with_server(() => {
    (vendor, acme) = vendor_and_acme()
    _ = set_upgrades(acme, "manual")
    simulate(only: [], () => {
      _ = publish(vendor, with_tax)
      _ = set_upgrades(acme, "automatic")
    })

    expect after_rollout(acme) == "3 2 automatic"
  })
}
