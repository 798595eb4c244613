// Reading a workflow's versions, and restoring one.
import json
import tasks
import time
import server/scenarios { Reply, TestClient, kill, start, wait }
import ../main { with_server }
import ../sketches { sketch, with_edits }
import ./answers {
  after_rollout, fields_of, has_diagram, seen_by, stored_version_count, summary, versions_of,
}
import ./requests { customize, publish, restore, upgrade, version_of }
import ./setup {
  new_client, plain_order, roll_out, tax_change, vendor_and_acme, vendor_with, with_both,
  with_dispatch, with_express, with_fraud, with_tax,
}

fn time_at(reply: Reply, field: Str) -> Moment {
  time.parse(reply.text_at(field)) else panic("it isn't a time")
}

// Acme has been upgraded in version 3, and has then edited until version 22.
fn acme_with_long_history() -> TestClient {
  (vendor, acme) = vendor_and_acme()
  _ = publish(vendor, with_tax)
  expect after_rollout(acme) == "3 2 automatic"
  for number in 4..=22 {
    _ = customize(acme, with_edits(with_both, ["tax: => tax=Tax{number}:"]))
  }

  acme
}

test "a client's history shows each version and what it changed, to them alone" with scenarios {
  with_server(() => {
    (vendor, acme) = vendor_and_acme()
    wait(1m)
    _ = publish(vendor, with_tax)
    expect after_rollout(acme) == "3 2 automatic"
    expect customize(acme, with_both, ["gone"]).status() == 422
    expect versions_of(acme) == ["3 2 auto_upgraded", "2 1 edited", "1 1 started"]

    (first, second, third) = (version_of(acme, 1), version_of(acme, 2), version_of(acme, 3))
    expect fields_of(third, "", ["version", "revision", "cause"]) == "3 2 auto_upgraded"
    expect third.json_at("changes") == tax_change
    expect second.json_at("diagram") == json.encode(sketch(with_fraud))
    expect second.json_at("mandatory") == `["fraud"]`
    expect first.json_at("mandatory") == "[]" and first.json_at("changes") == "[]"
    for number in [4, 0, -1, Int.min_value(), Int.max_value()] {
      expect version_of(acme, number).status() == 404
    }

    published_at = time_at(acme.get("/revisions/2"), "published_at")
    expect time_at(second, "saved_at") < published_at
    expect published_at <= time_at(third, "saved_at") <= published_at + 5s
    expect acme.get("/workflow/versions").json_at("versions.1.saved_at")
      == second.json_at("saved_at")

    bolt = new_client("bolt")
    expect versions_of(bolt) == ["1 2 started"] and version_of(bolt, 2).status() == 404
    expect vendor.get("/workflow/versions").status() == 404
  })
}

test "a history keeps the newest 20 versions, and the oldest one's changes" with scenarios {
  with_server(() => {
    acme = acme_with_long_history()
    versions = versions_of(acme)
    expect versions.size == 20
      and versions[0] == "22 2 edited"
      and versions[19] == "3 2 auto_upgraded"
    expect version_of(acme, 2).status() == 404
    expect version_of(acme, 3).json_at("changes") == tax_change

    expect restore(acme, 2, 22).status() == 404
    expect restore(acme, 2, 21).text_at("error") == "stale_version"
    expect summary(restore(acme, 3, 22)) == "23 2 automatic" and has_diagram(acme, with_both)
    later = versions_of(acme)
    expect later.size == 20 and later[0] == "23 2 restored" and later[19] == "4 2 edited"
    expect stored_version_count() == 20
  })
}

test "a client undoes an upgrade, which stays undone until they undo that" with scenarios {
  with_server(() => {
    (vendor, acme) = vendor_and_acme()
    _ = publish(vendor, with_tax)
    expect after_rollout(acme) == "3 2 automatic"

    reply = restore(acme, 2, 3)
    expect summary(reply) == "4 1 manual" and reply.json_at("mandatory") == `["fraud"]`
    expect reply.json_at("diagram") == version_of(acme, 2).json_at("diagram")
    expect versions_of(acme)[0] == "4 1 restored"
    repeat = restore(acme, 2, 3)
    expect repeat.status() == 409 and repeat.text_at("error") == "stale_version"
    expect acme.get("/workflow/customizations").json_at("changes")
      == `[{"kind":"step_inserted","steps":["fraud"],`
        + `"along":{"kind":"transition","from":"pay","label":"paid"},"before":"ship"}]`
    expect after_rollout(acme) == "4 1 manual" and seen_by(vendor) == "1 ready 0"

    _ = publish(vendor, with_dispatch)
    kill()
    start([])
    expect after_rollout(acme) == "4 1 manual"
    expect summary(restore(acme, 3, 4)) == "5 2 manual" and has_diagram(acme, with_both)
    expect summary(upgrade(acme, 3, 5), "workflow.") == "6 3 manual"
    expect version_of(acme, 6).json_at("changes")
      == `[{"kind":"step_renamed","step":"ship","old_name":"ship","new_name":"Dispatch"}]`
  })
}

test "a restore that drops a mark lets an automatic upgrade through" with scenarios {
  with_server(() => {
    (vendor, acme) = vendor_and_acme()
    _ = publish(vendor, with_express)
    expect after_rollout(acme) == "2 1 automatic"
    reply = restore(acme, 1, 2)
    expect summary(reply) == "3 1 automatic" and reply.json_at("mandatory") == "[]"
    expect after_rollout(acme) == "4 2 automatic" and versions_of(acme)[0] == "4 2 auto_upgraded"
    expect has_diagram(acme, with_express)
  })
}

test "a request that found its upgrade already applied may apply it after a restore"
    with scenarios {
  with_server(() => {
    (vendor, ann) = (vendor_with(plain_order), new_client("ann"))
    roll_out(vendor, with_fraud)
    early = upgrade(ann, 2, 3)
    expect early.status() == 200 and early.text_at("status") == "already_applied"
    expect after_rollout(ann) == "2 2 automatic"

    expect summary(restore(ann, 1, 2)) == "3 1 manual"
    again = upgrade(ann, 2, 3)
    expect again.status() == 200 and again.text_at("status") == "upgraded"
    expect after_rollout(ann) == "4 2 manual"
  })
}

test "a restore races with its repeat and a rollout, and only one of them is saved" with scenarios {
  with_server(() => {
    (vendor, acme) = vendor_and_acme()
    _ = publish(vendor, with_tax)
    expect after_rollout(acme) == "3 2 automatic"
    statuses = simulate(only: [], () => {
      _ = publish(vendor, with_dispatch)
      tasks.map_index(2, _ => restore(acme, 2, 3).status())
    })

    expect (statuses.sorted(), after_rollout(acme), seen_by(vendor)) is (
      [200, 409],
      "4 1 manual",
      "1 ready 0",
    ) | ([409, 409], "4 3 automatic", "3 up_to_date 0")
  })
}

test "whatever fails, a restore is saved once, along with its setting" with scenarios {
  with_server(() => {
    (vendor, acme) = vendor_and_acme()
    _ = publish(vendor, with_tax)
    expect after_rollout(acme) == "3 2 automatic"
    reply = simulate(() => restore(acme, 2, 3))
    repeat = restore(acme, 2, 3)
    if reply.end is :status(200) { expect repeat.status() == 409 }
    expect after_rollout(acme) == "4 1 manual" and has_diagram(acme, with_fraud)
    expect versions_of(acme) == ["4 1 restored", "3 2 auto_upgraded", "2 1 edited", "1 1 started"]
  })
}
