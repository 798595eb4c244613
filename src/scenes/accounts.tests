// Deleting and replacing accounts, and what they keep stored.
import server/scenarios { anonymous, becomes_true, day, kill, start, wait }
import ../main { with_server }
import ../sketches { standard }
import ./answers { after_rollout, stored_bytes }
import ./requests {
  edit_body, log_in, pin, publish, restore, set_upgrades, sign_up, unpin, upgrade,
}
import ./setup { client_with, vendor_and_acme, vendor_with, with_tax }

test "an old session needs the password to delete the account" with scenarios {
  with_server(() => {
    ann = sign_up("ann")
    wait(day)
    expect ann.delete("/me").status() == 403
    expect ann.call("DELETE", "/me", `{"password":"ann password"}`).status() == 204
  })
}

test "a deleted account's history, pins and setting are erased" with scenarios {
  with_server(() => {
    (_, acme) = vendor_and_acme()
    _ = set_upgrades(acme, "manual")
    _ = pin(acme, 1)
    tables = ["workflows", "earlier_versions", "upgrade_modes", "pins"]
    expect tables.all(table => stored_bytes(table) > 0)
    expect acme.delete("/me").status() == 204
    expect becomes_true(15m, () => tables.all(table => stored_bytes(table) == 0))
  })
}

test "a deleted vendor's account is replaced under a name that hasn't been used" with scenarios {
  with_server(() => {
    (vendor, acme) = vendor_and_acme()
    expect vendor.delete("/me").status() == 204
    kill()
    start([])
    expect anonymous().post("/login", "name=vendor&password=vendor+password", :form).status() == 401

    kill()
    start(["VENDOR_NAME=acme", "VENDOR_PASSWORD=acme password"])
    expect publish(log_in("acme"), with_tax).status() == 403

    kill()
    start(["VENDOR_NAME=maker", "VENDOR_PASSWORD=maker password"])
    expect publish(log_in("maker"), with_tax).int_at("revision") == 2
    expect after_rollout(acme) == "3 2 automatic"
  })
}

// An edit or a restore does add a version to the history.
fn bytes_besides_history() -> Int { stored_bytes() - stored_bytes("earlier_versions") }

test "a client's writes take no more room for having idempotency keys" with scenarios {
  with_server(() => {
    _ = vendor_with(standard)
    ann = client_with("ann", standard)
    _ = set_upgrades(ann, "automatic")
    before = bytes_besides_history()
    for version in 2..8 by 2 {
      restoring = ann.with_header("idempotency-key", "restore-{version}")
      expect restore(restoring, 1, version).status() == 200
      expect restore(restoring, 1, version).status() == 409
      editing = ann.with_header("idempotency-key", "edit-{version}")
      expect editing.put("/workflow", edit_body(version + 1, standard, [])).status() == 200
      setting = ann.with_header("idempotency-key", "setting-{version}")
      expect set_upgrades(setting, "automatic").status() == 200
      upgrading = ann.with_header("idempotency-key", "upgrade-{version}")
      expect upgrade(upgrading, 1, 1, [("start", "client")]).text_at("status") == "already_applied"
      pinning = ann.with_header("idempotency-key", "pin-{version}")
      expect pin(pinning, 1).status() == 200 and unpin(pinning, 1).status() == 200
    }

    expect bytes_besides_history() == before
  })
}
