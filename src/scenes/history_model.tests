// Runs generated actions on the server and on a model of one client's history, and compares them.
import json
import server/scenarios { TestClient, kill, start }
import ../diagram { Diagram }
import ../main { with_server }
import ../sketches { sketch }
import ./answers { after_rollout, down_from, has_diagram, pins_of, seen_by, versions_of }
import ./requests {
  edit_body, pin, publish, restore, set_upgrades, unpin, upgrade_body, version_of,
}
import ./setup { new_client, vendor_with }

// Each revision renames `pay`, and every third has an express lane. Each edit has a fraud check
// with a new name, and if that's marked, a new lane is a conflict.
data Contents { revision: Int, edit_number: Int = 0, is_marked: Bool = false }

fn has_express(revision: Int) -> Bool { revision % 3 == 0 }

fn Contents.diagram(self) -> Text {
  lane = if has_express(@revision) { "express>ship" } else { "" }
  if @edit_number == 0 { return "pay=Pay{@revision}: paid>ship {lane}; ship." }
  "pay=Pay{@revision}: paid>fraud {lane}; fraud=Check{@edit_number}: clear>ship; ship."
}

fn Contents.marks(self) -> List<Str> {
  if @is_marked { ["fraud"] } else { [] }
}

data Model {
  latest: Int = 1,
  is_manual: Bool = false,
  versions: List<(Contents, Text)> = [(Contents { revision: 1 }, "started")],  // none are dropped
  successes: List<(Text, Text)> = [],  // the path and body of each upgrade and restore
  pinned: Set<Int> = Set(),
}

// Newest first.
fn Model.kept(self) -> List<Int> {
  down_from(@versions.size, 1).filter(number => number > @versions.size - 20 or @pinned.has(number))
}

fn Model.current(self) -> Contents { @versions[@versions.size - 1].0 }

fn Model.can_upgrade_to(self, revision: Int) -> Bool {
  current = @current()
  is_bypassed = current.is_marked and has_express(revision) and not has_express(current.revision)
  revision > current.revision and not is_bypassed
}

type Distance = Int where 0 <= it <= 22

type Action =
  | publish
  | customize(is_marked: Bool)
  | customize_often
  | set_manual(Bool)
  | upgrade(is_to_latest: Bool)
  | restore(Distance)
  | pin(Distance)
  | unpin(Distance)
  | unpin_oldest
  | repeat_all
  | crash

type Actions = List<Action> where it.size <= 12

fn Model.act(edit self, action: Action, vendor: TestClient, client: TestClient) {
  (version, current) = (@versions.size, @current())
  match action {
    :publish => {
      @latest += 1
      expect publish(vendor, Contents { revision: @latest }.diagram()).status() == 201
    }
    :customize(is_marked) => {
      next = Contents { ..current, edit_number: version, is_marked }
      expect client.put("/workflow", edit_body(version, next.diagram(), next.marks())).status()
        == 200
      @versions.push((next, "edited"))
    }
    :customize_often => for _ in 0..10 { @act(:customize(current.is_marked), vendor, client) }
    :set_manual(is_manual) => {
      expect set_upgrades(client, if is_manual { "manual" } else { "automatic" }).status() == 200
      @is_manual = is_manual
    }
    :upgrade(is_to_latest) => {
      revision = if is_to_latest { @latest } else { min(current.revision + 1, @latest) }
      body = upgrade_body(revision, version)
      status = client.post("/workflow/upgrade", body).status()
      expect status
        == if revision == current.revision or @can_upgrade_to(revision) { 200 } else { 409 }
      if status == 200 { @successes.push(("/workflow/upgrade", body)) }
      if @can_upgrade_to(revision) {
        @versions.push((Contents { ..current, revision }, "upgraded"))
      }
    }
    :restore(distance) => {
      to = version - distance % (version + 1)
      body = json.object().put("to", to).put("version", version).finish()
      is_kept = @kept().has(to)
      expect client.post("/workflow/restore", body).status() == if is_kept { 200 } else { 404 }
      if is_kept {
        kept = @versions[to - 1].0
        if kept.revision < current.revision { @is_manual = true }
        @versions.push((kept, "restored"))
        @successes.push(("/workflow/restore", body))
      }
    }
    :pin(distance) => {
      number = version - distance % (version + 1)
      has_room = @pinned.has(number) or @pinned.size < 5
      status = if not @kept().has(number) { 404 } else if has_room { 200 } else { 422 }
      expect pin(client, number).status() == status
      if status == 200 { @pinned.add(number) }
    }
    :unpin(distance) => @unpin(client, version - distance % (version + 1))
    :unpin_oldest => @unpin(client, @pinned.keys().min() else 1)
    :repeat_all => for (path, body) in @successes {
      expect client.post(path, body).status() is 200 | 409
    }
    :crash => {
      kill()
      start([])
    }
  }

  if not @is_manual and @can_upgrade_to(@latest) {
    @versions.push((Contents { ..@current(), revision: @latest }, "auto_upgraded"))
  }
}

fn Model.unpin(edit self, client: TestClient, number: Int) {
  expect unpin(client, number).status() == if @kept().has(number) { 200 } else { 404 }
  @pinned.retain(other => other != number)
}

fn Model.vendors_view(self) -> Text {
  revision = @current().revision
  if revision == @latest { return "{revision} up_to_date 0" }
  if @can_upgrade_to(@latest) { "{revision} ready 0" } else { "{revision} conflicts 1" }
}

test "the server agrees with a plain list of versions" (actions: Actions) with scenarios {
  set_time_limit(5m)
  with_server(() => {
    var model = Model {}, first_replies = Map<Int, Text>()
    (vendor, acme) = (vendor_with(model.current().diagram()), new_client("acme"))
    for action in actions + [:repeat_all] {
      model.act(action, vendor, acme)
      (version, mode) = (model.versions.size, if model.is_manual { "manual" } else { "automatic" })
      expect after_rollout(acme) == "{version} {model.current().revision} {mode}"
      expect has_diagram(acme, model.current().diagram())
        and seen_by(vendor) == model.vendors_view()

      var listed = List<Text>()
      for number in model.kept() {
        ((contents, cause), reply) = (model.versions[number - 1], version_of(acme, number))
        expect json.decode<Diagram>(reply.json_at("diagram")) == sketch(contents.diagram())
        expect reply.json_at("mandatory") == json.encode(contents.marks())
        expect first_replies.get_or_insert(number, reply.body) == reply.body
        listed.push("{number} {contents.revision} {cause}")
      }

      expect versions_of(acme) == listed
        and pins_of(acme) == model.pinned.keys().sorted().reversed()
      for number in model.kept() + [version - 19] {
        if not model.kept().has(number - 1) { expect version_of(acme, number - 1).status() == 404 }
      }
    }
  })
}
