// Pinning and unpinning versions.
import json
import tasks
import server/scenarios { Reply, TestClient, kill, start }
import ../diagram { Diagram }
import ../main { with_server }
import ../sketches { sketch }
import ./answers {
  after_rollout, down_from, fields_of, pinned_in, pins_of, stored_version_count, summary,
  versions_of,
}
import ./requests { pin, publish, restore, unpin, version_of }
import ./setup { new_client, plain_order, vendor_and_acme, with_tax }

fn numbers_in(reply: Reply) -> List<Int> {
  List.filled_by(reply.int_at("versions.size"), i => reply.int_at("versions.{i}.version"))
}

// Each edit only gives `ship` a new name.
fn edit_until(client: TestClient, last_version: Int) {
  current = client.get("/workflow")
  var diagram = json.decode<Diagram>(current.json_at("diagram"))
  marks = json.decode<List<Text>>(current.json_at("mandatory"))
  for version in current.int_at("version")..last_version {
    diagram.steps["ship"].name = "Ship{version + 1}"
    body = json.object().put("version", version).put("diagram", diagram).put("mandatory", marks)
    expect client.put("/workflow", body.finish()).status() == 200
  }
}

test "pinning and unpinning answer with the history, and change nothing else" with scenarios {
  with_server(() => {
    (_, acme) = vendor_and_acme()
    workflow = acme.get("/workflow").body
    expect pins_of(acme) == []
    pinned = pin(acme, 2)
    expect pinned.status() == 200 and numbers_in(pinned) == [2, 1] and pinned_in(pinned) == [2]
    for reply in [acme.get("/workflow/versions"), pin(acme, 2), unpin(acme, 1)] {
      expect reply.status() == 200 and reply.body == pinned.body
    }

    for number in [3, 0, -1, Int.min_value(), Int.max_value()] {
      expect pin(acme, number).status() == 404 and unpin(acme, number).status() == 404
    }

    unpinned = unpin(acme, 2)
    expect unpinned.status() == 200 and numbers_in(unpinned) == [2, 1] and pinned_in(unpinned) == []
    expect after_rollout(acme) == "2 1 automatic" and acme.get("/workflow").body == workflow
  })
}

test "a workflow has at most 5 pins" with scenarios {
  with_server(() => {
    (_, acme) = vendor_and_acme()
    edit_until(acme, 8)
    for number in [3, 1, 8, 5, 2] { expect pin(acme, number).status() == 200 }
    expect pins_of(acme) == [8, 5, 3, 2, 1]
    refused = pin(acme, 4)
    expect refused.status() == 422 and refused.text_at("error") == "too_many_pins"
    expect pin(acme, 5).status() == 200 and pin(acme, 9).status() == 404
    _ = unpin(acme, 3)
    expect pinned_in(pin(acme, 4)) == [8, 5, 4, 2, 1]
  })
}

test "a pin that's sent again under its idempotency key is carried out again" with scenarios {
  with_server(() => {
    acme = vendor_and_acme().1.with_header("idempotency-key", "same")
    for _ in 0..2 {
      expect pinned_in(pin(acme, 2)) == [2] and pinned_in(unpin(acme, 2)) == []
    }
  })
}

test "each account has its own pins, and a new one under the same name has none" with scenarios {
  with_server(() => {
    (_, acme) = vendor_and_acme()
    _ = pin(acme, 2)
    bolt = new_client("bolt")
    expect pin(bolt, 2).status() == 404 and unpin(bolt, 2).status() == 404
    expect pinned_in(pin(bolt, 1)) == [1] and pins_of(acme) == [2]

    expect acme.delete("/me").status() == 204
    newcomer = new_client("acme")
    expect versions_of(newcomer) == ["1 1 started"] and pins_of(newcomer) == []
    expect pins_of(bolt) == [1]
  })
}

test "a pinned version outlasts the newest 20, and a restart" with scenarios {
  with_server(() => {
    (_, acme) = vendor_and_acme()
    _ = pin(acme, 1)
    edit_until(acme, 25)
    for _ in 0..2 {
      expect numbers_in(acme.get("/workflow/versions")) == down_from(25, 6) + [1]
      first = version_of(acme, 1)
      expect first.json_at("diagram") == json.encode(sketch(plain_order))
      expect fields_of(first, "", ["mandatory", "cause", "changes"]) == "[] started []"
      expect version_of(acme, 5).status() == 404 and pin(acme, 5).status() == 404
      kill()
      start([])
    }
  })
}

test "an old pinned version is read and restored, until it's unpinned" with scenarios {
  with_server(() => {
    (vendor, acme) = vendor_and_acme()
    signed_off = version_of(acme, 2)
    _ = pin(acme, 2)
    _ = publish(vendor, with_tax)
    expect after_rollout(acme) == "3 2 automatic"
    edit_until(acme, 25)
    expect version_of(acme, 2).body == signed_off.body and signed_off.int_at("changes.size") == 1
    expect version_of(acme, 1).status() == 404 and restore(acme, 1, 25).status() == 404

    restored = restore(acme, 2, 25)
    expect summary(restored) == "26 1 manual" and restored.json_at("mandatory") == `["fraud"]`
    expect restored.json_at("diagram") == signed_off.json_at("diagram")
    expect after_rollout(acme) == "26 1 manual" and pins_of(acme) == [2]
    expect numbers_in(acme.get("/workflow/versions")) == down_from(26, 7) + [2]

    unpinned = unpin(acme, 2)
    expect numbers_in(unpinned) == down_from(26, 7) and pinned_in(unpinned) == []
    for reply in [version_of(acme, 2), pin(acme, 2), unpin(acme, 2), restore(acme, 2, 26)] {
      expect reply.status() == 404
    }

    expect stored_version_count() == 20
  })
}

// At version 22, the newest 20 go down to 3, whose changes are from 2.
test "unpinning a version leaves its neighbors and their changes as they were" with scenarios {
  with_server(() => {
    (_, acme) = vendor_and_acme()
    edit_until(acme, 3)
    bodies = List.filled_by(3, i => version_of(acme, i + 1).body)
    for number in 1..=3 { _ = pin(acme, number) }
    (current, unpinned) = (each(22, 23, 30), each(1..=3))
    edit_until(acme, current)
    kept = [3, 2, 1][..].filter(number => number != unpinned or number > current - 20)
    expect numbers_in(unpin(acme, unpinned)) == down_from(current, max(current - 19, 4)) + kept
    for number in 1..=3 {
      reply = version_of(acme, number)
      expect if kept.has(number) { reply.body == bodies[number - 1] } else { reply.status() == 404 }
    }

    for number in kept { _ = unpin(acme, number) }
    expect stored_version_count() == 20
  })
}

test "of two pins at once for the last place, only one is saved" with scenarios {
  with_server(() => {
    (_, acme) = vendor_and_acme()
    edit_until(acme, 6)
    for number in 1..=4 { _ = pin(acme, number) }
    statuses = simulate(only: [], () => tasks.map_index(2, i => pin(acme, 5 + i).status()))
    expect statuses.sorted() == [200, 422]
    expect pins_of(acme) == [if statuses[0] == 200 { 5 } else { 6 }, 4, 3, 2, 1]
  })
}

test "a pin races with the upgrade that would drop its version, and holds if it's accepted"
    with scenarios {
  with_server(() => {
    (vendor, acme) = vendor_and_acme()
    signed_off = version_of(acme, 2).body
    edit_until(acme, 21)
    status = simulate(only: [], () => {
      _ = publish(vendor, with_tax)
      pin(acme, 2).status()
    })

    expect after_rollout(acme) == "22 2 automatic"
    expect (status, pins_of(acme), version_of(acme, 2).body == signed_off) is (200, [2], true)
      | (404, [], false)
  })
}

test "whatever fails, an old version goes along with its pin, or both stay" with scenarios {
  with_server(() => {
    (_, acme) = vendor_and_acme()
    signed_off = version_of(acme, 2).body
    _ = pin(acme, 2)
    edit_until(acme, 23)
    reply = simulate(() => unpin(acme, 2))
    if pins_of(acme) == [2] {
      expect reply.end is not :status(200) and version_of(acme, 2).body == signed_off
    } else {
      expect version_of(acme, 2).status() == 404 and stored_version_count() == 20
    }
  })
}
