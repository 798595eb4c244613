// These tests run the real server on a simulated network, disk and clock.
import json
import tasks
import server/access_test { Customer }
import server/request_search
import server/scenarios { Reply, TestClient, anonymous, kill, start, wait }
import server/two_worlds
import ./diagram { Diagram }
import ./scenes/answers {
  after_rollout, down_from, fields_of, has_diagram, pinned_in, pins_of, seen_by,
  stored_version_count, summary, versions_of,
}
import ./scenes/requests {
  customize, edit_body, log_in, pin, publish, restore, set_upgrades, sign_up, unpin, upgrade,
  upgrade_body, version_of,
}
import ./scenes/setup {
  client_with, new_client, plain_order, roll_out, vendor_and_acme, vendor_with, with_tax,
}
import ./sketches { audit, name_box, name_wrap, sketch, standard, standard_with }

pub fn with_server(scenario: fn()) {
  scenarios.run(main, settings: ["VENDOR_NAME=vendor", "VENDOR_PASSWORD=vendor password"], scenario)
}

test "settings, history, restores and pins need a sign-in and a workflow" with scenarios {
  with_server(() => {
    (vendor, _) = vendor_and_acme()
    for (caller, status) in [(anonymous(), 401), (sign_up("bolt"), 404), (vendor, 404)] {
      expect set_upgrades(caller, "manual").status() == status
      expect caller.get("/workflow/versions").status() == status
      expect version_of(caller, 1).status() == status and restore(caller, 1, 2).status() == status
      expect pin(caller, 1).status() == status and unpin(caller, 1).status() == status
    }
  })
}

fn numbers_in(reply: Reply) -> List<Int> {
  List.filled_by(reply.int_at("versions.size"), i => reply.int_at("versions.{i}.version"))
}

// Each edit only gives `ship` a new name.
fn edit_until(client: TestClient, last_version: Int) {
  current = client.get("/workflow")
  var diagram = json.decode<Diagram>(current.json_at("diagram"))
  marks = json.decode<List<Text>>(current.json_at("mandatory"))
  for version in current.int_at("version")..last_version {
    diagram.steps["ship"].name = "Ship{version + 1}"
    body = json.object().put("version", version).put("diagram", diagram).put("mandatory", marks)
    expect client.put("/workflow", body.finish()).status() == 200
  }
}

test "pinning and unpinning answer with the history, and change nothing else" with scenarios {
  with_server(() => {
    (_, acme) = vendor_and_acme()
    workflow = acme.get("/workflow").body
    expect pins_of(acme) == []
    pinned = pin(acme, 2)
    expect pinned.status() == 200 and numbers_in(pinned) == [2, 1] and pinned_in(pinned) == [2]
    for reply in [acme.get("/workflow/versions"), pin(acme, 2), unpin(acme, 1)] {
      expect reply.status() == 200 and reply.body == pinned.body
    }

    for number in [3, 0, -1, Int.min_value(), Int.max_value()] {
      expect pin(acme, number).status() == 404 and unpin(acme, number).status() == 404
    }

    unpinned = unpin(acme, 2)
    expect unpinned.status() == 200 and numbers_in(unpinned) == [2, 1] and pinned_in(unpinned) == []
    expect after_rollout(acme) == "2 1 automatic" and acme.get("/workflow").body == workflow
  })
}

test "a workflow has at most 5 pins" with scenarios {
  with_server(() => {
    (_, acme) = vendor_and_acme()
    edit_until(acme, 8)
    for number in [3, 1, 8, 5, 2] { expect pin(acme, number).status() == 200 }
    expect pins_of(acme) == [8, 5, 3, 2, 1]
    refused = pin(acme, 4)
    expect refused.status() == 422 and refused.text_at("error") == "too_many_pins"
    expect pin(acme, 5).status() == 200 and pin(acme, 9).status() == 404
    _ = unpin(acme, 3)
    expect pinned_in(pin(acme, 4)) == [8, 5, 4, 2, 1]
  })
}

test "a pin that's sent again under its idempotency key is carried out again" with scenarios {
  with_server(() => {
    acme = vendor_and_acme().1.with_header("idempotency-key", "same")
    for _ in 0..2 {
      expect pinned_in(pin(acme, 2)) == [2] and pinned_in(unpin(acme, 2)) == []
    }
  })
}

test "each account has its own pins, and a new one under the same name has none" with scenarios {
  with_server(() => {
    (_, acme) = vendor_and_acme()
    _ = pin(acme, 2)
    bolt = new_client("bolt")
    expect pin(bolt, 2).status() == 404 and unpin(bolt, 2).status() == 404
    expect pinned_in(pin(bolt, 1)) == [1] and pins_of(acme) == [2]

    expect acme.delete("/me").status() == 204
    newcomer = new_client("acme")
    expect versions_of(newcomer) == ["1 1 started"] and pins_of(newcomer) == []
    expect pins_of(bolt) == [1]
  })
}

test "a pinned version outlasts the newest 20, and a restart" with scenarios {
  with_server(() => {
    (_, acme) = vendor_and_acme()
    _ = pin(acme, 1)
    edit_until(acme, 25)
    for _ in 0..2 {
      expect numbers_in(acme.get("/workflow/versions")) == down_from(25, 6) + [1]
      first = version_of(acme, 1)
      expect first.json_at("diagram") == json.encode(sketch(plain_order))
      expect fields_of(first, "", ["mandatory", "cause", "changes"]) == "[] started []"
      expect version_of(acme, 5).status() == 404 and pin(acme, 5).status() == 404
      kill()
      start([])
    }
  })
}

test "an old pinned version is read and restored, until it's unpinned" with scenarios {
  with_server(() => {
    (vendor, acme) = vendor_and_acme()
    signed_off = version_of(acme, 2)
    _ = pin(acme, 2)
    _ = publish(vendor, with_tax)
    expect after_rollout(acme) == "3 2 automatic"
    edit_until(acme, 25)
    expect version_of(acme, 2).body == signed_off.body and signed_off.int_at("changes.size") == 1
    expect version_of(acme, 1).status() == 404 and restore(acme, 1, 25).status() == 404

    restored = restore(acme, 2, 25)
    expect summary(restored) == "26 1 manual" and restored.json_at("mandatory") == `["fraud"]`
    expect restored.json_at("diagram") == signed_off.json_at("diagram")
    expect after_rollout(acme) == "26 1 manual" and pins_of(acme) == [2]
    expect numbers_in(acme.get("/workflow/versions")) == down_from(26, 7) + [2]

    unpinned = unpin(acme, 2)
    expect numbers_in(unpinned) == down_from(26, 7) and pinned_in(unpinned) == []
    for reply in [version_of(acme, 2), pin(acme, 2), unpin(acme, 2), restore(acme, 2, 26)] {
      expect reply.status() == 404
    }

    expect stored_version_count() == 20
  })
}

// At version 22, the newest 20 go down to 3, whose changes are from 2.
test "unpinning a version leaves its neighbors and their changes as they were" with scenarios {
  with_server(() => {
    (_, acme) = vendor_and_acme()
    edit_until(acme, 3)
    bodies = List.filled_by(3, i => version_of(acme, i + 1).body)
    for number in 1..=3 { _ = pin(acme, number) }
    (current, unpinned) = (each(22, 23, 30), each(1..=3))
    edit_until(acme, current)
    kept = [3, 2, 1][..].filter(number => number != unpinned or number > current - 20)
    expect numbers_in(unpin(acme, unpinned)) == down_from(current, max(current - 19, 4)) + kept
    for number in 1..=3 {
      reply = version_of(acme, number)
      expect if kept.has(number) { reply.body == bodies[number - 1] } else { reply.status() == 404 }
    }

    for number in kept { _ = unpin(acme, number) }
    expect stored_version_count() == 20
  })
}

test "of two pins at once for the last place, only one is saved" with scenarios {
  with_server(() => {
    (_, acme) = vendor_and_acme()
    edit_until(acme, 6)
    for number in 1..=4 { _ = pin(acme, number) }
    statuses = simulate(only: [], () => tasks.map_index(2, i => pin(acme, 5 + i).status()))
    expect statuses.sorted() == [200, 422]
    expect pins_of(acme) == [if statuses[0] == 200 { 5 } else { 6 }, 4, 3, 2, 1]
  })
}

test "a pin races with the upgrade that would drop its version, and holds if it's accepted"
    with scenarios {
  with_server(() => {
    (vendor, acme) = vendor_and_acme()
    signed_off = version_of(acme, 2).body
    edit_until(acme, 21)
    status = simulate(only: [], () => {
      _ = publish(vendor, with_tax)
      pin(acme, 2).status()
    })

    expect after_rollout(acme) == "22 2 automatic"
    expect (status, pins_of(acme), version_of(acme, 2).body == signed_off) is (200, [2], true)
      | (404, [], false)
  })
}

test "whatever fails, an old version goes along with its pin, or both stay" with scenarios {
  with_server(() => {
    (_, acme) = vendor_and_acme()
    signed_off = version_of(acme, 2).body
    _ = pin(acme, 2)
    edit_until(acme, 23)
    reply = simulate(() => unpin(acme, 2))
    if pins_of(acme) == [2] {
      expect reply.end is not :status(200) and version_of(acme, 2).body == signed_off
    } else {
      expect version_of(acme, 2).status() == 404 and stored_version_count() == 20
    }
  })
}

// A model of one client's history. Each revision renames `pay`, and every third has an express
// lane. Each edit has a fraud check with a new name, and if that's marked, a new lane is a
// conflict.
data Contents { revision: Int, edit_number: Int = 0, is_marked: Bool = false }

fn has_express(revision: Int) -> Bool { revision % 3 == 0 }

fn Contents.diagram(self) -> Text {
  lane = if has_express(@revision) { "express>ship" } else { "" }
  if @edit_number == 0 { return "pay=Pay{@revision}: paid>ship {lane}; ship." }
  "pay=Pay{@revision}: paid>fraud {lane}; fraud=Check{@edit_number}: clear>ship; ship."
}

fn Contents.marks(self) -> List<Str> {
  if @is_marked { ["fraud"] } else { [] }
}

data Model {
  latest: Int = 1,
  is_manual: Bool = false,
  versions: List<(Contents, Text)> = [(Contents { revision: 1 }, "started")],  // none are dropped
  successes: List<(Text, Text)> = [],  // the path and body of each upgrade and restore
  pinned: Set<Int> = Set(),
}

// Newest first.
fn Model.kept(self) -> List<Int> {
  down_from(@versions.size, 1).filter(number => number > @versions.size - 20 or @pinned.has(number))
}

fn Model.current(self) -> Contents { @versions[@versions.size - 1].0 }

fn Model.can_upgrade_to(self, revision: Int) -> Bool {
  current = @current()
  is_bypassed = current.is_marked and has_express(revision) and not has_express(current.revision)
  revision > current.revision and not is_bypassed
}

type Distance = Int where 0 <= it <= 22

type Action =
  | publish
  | customize(is_marked: Bool)
  | customize_often
  | set_manual(Bool)
  | upgrade(is_to_latest: Bool)
  | restore(Distance)
  | pin(Distance)
  | unpin(Distance)
  | unpin_oldest
  | repeat_all
  | crash

type Actions = List<Action> where it.size <= 12

fn Model.act(edit self, action: Action, vendor: TestClient, client: TestClient) {
  (version, current) = (@versions.size, @current())
  match action {
    :publish => {
      @latest += 1
      expect publish(vendor, Contents { revision: @latest }.diagram()).status() == 201
    }
    :customize(is_marked) => {
      next = Contents { ..current, edit_number: version, is_marked }
      expect client.put("/workflow", edit_body(version, next.diagram(), next.marks())).status()
        == 200
      @versions.push((next, "edited"))
    }
    :customize_often => for _ in 0..10 { @act(:customize(current.is_marked), vendor, client) }
    :set_manual(is_manual) => {
      expect set_upgrades(client, if is_manual { "manual" } else { "automatic" }).status() == 200
      @is_manual = is_manual
    }
    :upgrade(is_to_latest) => {
      revision = if is_to_latest { @latest } else { min(current.revision + 1, @latest) }
      body = upgrade_body(revision, version)
      status = client.post("/workflow/upgrade", body).status()
      expect status
        == if revision == current.revision or @can_upgrade_to(revision) { 200 } else { 409 }
      if status == 200 { @successes.push(("/workflow/upgrade", body)) }
      if @can_upgrade_to(revision) {
        @versions.push((Contents { ..current, revision }, "upgraded"))
      }
    }
    :restore(distance) => {
      to = version - distance % (version + 1)
      body = json.object().put("to", to).put("version", version).finish()
      is_kept = @kept().has(to)
      expect client.post("/workflow/restore", body).status() == if is_kept { 200 } else { 404 }
      if is_kept {
        kept = @versions[to - 1].0
        if kept.revision < current.revision { @is_manual = true }
        @versions.push((kept, "restored"))
        @successes.push(("/workflow/restore", body))
      }
    }
    :pin(distance) => {
      number = version - distance % (version + 1)
      has_room = @pinned.has(number) or @pinned.size < 5
      status = if not @kept().has(number) { 404 } else if has_room { 200 } else { 422 }
      expect pin(client, number).status() == status
      if status == 200 { @pinned.add(number) }
    }
    :unpin(distance) => @unpin(client, version - distance % (version + 1))
    :unpin_oldest => @unpin(client, @pinned.keys().min() else 1)
    :repeat_all => for (path, body) in @successes {
      expect client.post(path, body).status() is 200 | 409
    }
    :crash => {
      kill()
      start([])
    }
  }

  if not @is_manual and @can_upgrade_to(@latest) {
    @versions.push((Contents { ..@current(), revision: @latest }, "auto_upgraded"))
  }
}

fn Model.unpin(edit self, client: TestClient, number: Int) {
  expect unpin(client, number).status() == if @kept().has(number) { 200 } else { 404 }
  @pinned.retain(other => other != number)
}

fn Model.vendors_view(self) -> Text {
  revision = @current().revision
  if revision == @latest { return "{revision} up_to_date 0" }
  if @can_upgrade_to(@latest) { "{revision} ready 0" } else { "{revision} conflicts 1" }
}

test "the server agrees with a plain list of versions" (actions: Actions) with scenarios {
  set_time_limit(5m)
  with_server(() => {
    var model = Model {}, first_replies = Map<Int, Text>()
    (vendor, acme) = (vendor_with(model.current().diagram()), new_client("acme"))
    for action in actions + [:repeat_all] {
      model.act(action, vendor, acme)
      (version, mode) = (model.versions.size, if model.is_manual { "manual" } else { "automatic" })
      expect after_rollout(acme) == "{version} {model.current().revision} {mode}"
      expect has_diagram(acme, model.current().diagram())
        and seen_by(vendor) == model.vendors_view()

      var listed = List<Text>()
      for number in model.kept() {
        ((contents, cause), reply) = (model.versions[number - 1], version_of(acme, number))
        expect json.decode<Diagram>(reply.json_at("diagram")) == sketch(contents.diagram())
        expect reply.json_at("mandatory") == json.encode(contents.marks())
        expect first_replies.get_or_insert(number, reply.body) == reply.body
        listed.push("{number} {contents.revision} {cause}")
      }

      expect versions_of(acme) == listed
        and pins_of(acme) == model.pinned.keys().sorted().reversed()
      for number in model.kept() + [version - 19] {
        if not model.kept().has(number - 1) { expect version_of(acme, number - 1).status() == 404 }
      }
    }
  })
}

fn set_up_customer(name: Str) -> Customer {
  vendor = vendor_with(standard)
  own = standard_with(["paid>pack => paid>{name}", "{name}: ok>pack"])
  (owner, spare) = (client_with(name, own, [name, "pay"]), log_in(name))
  _ = restore(owner, 2, 2)
  _ = pin(owner, 1)
  _ = unpin(owner, 1)
  _ = pin(owner, 2)
  for mode in ["manual", "automatic"] { _ = set_upgrades(owner, mode) }
  Customer {
    people: [owner],
    staff: [vendor],
    staff_only: ["POST /revisions", "GET /clients"],
    leavers: [(spare, spare.new_request("POST", "/logout", ""))],
  }
}

test "each route keeps clients apart" with scenarios {
  set_time_limit(5m)
  access_test.run(with_server, set_up_customer, [:shared("GET /revisions/*")])
}

// Ann and Bo are both held up by revision 2. The secret is one of two edits of Ann's, which leave
// her with as many conflicts. That count is all that the vendor may learn.
test "nobody else can tell what a client's diagram and marks are" with scenarios {
  set_time_limit(5m)
  two_worlds.run(with_server, worlds => {
    vendor = vendor_with(standard)
    (ann, bo) =
      (client_with("ann", standard_with([name_box])), client_with("bo", standard_with([name_box])))
    roll_out(vendor, standard_with([name_wrap]))

    plain = edit_body(2, standard_with(["pack: => pack=Crate:"]), [])
    marked = edit_body(2, standard_with(audit + [name_box]), ["audit"])
    reply = worlds.secretly_either(
      owner: ann,
      outsiders: [bo, vendor, anonymous()],
      () => ann.put("/workflow", plain),
      () => ann.put("/workflow", marked),
    )

    expect reply.status() == 200
    wait(1m)
    expect upgrade(bo, 2, 2, [("name:pack", "client")]).text_at("status") == "upgraded"
  })
}

test "no sequence of requests breaks a rule" (seed: request_search.Seed) with scenarios {
  request_search.run(with_server, seed, set_up_customer)
}
