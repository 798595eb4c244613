// What the scenes read back from the server's replies, and from its store.
import json
import server/scenarios { Reply, TestClient, becomes_true, wait }
import ../diagram { Diagram }
import ../sketches { sketch }

pub fn has_diagram(client: TestClient, diagram: Str) -> Bool {
  json.decode<Diagram>(client.get("/workflow").json_at("diagram")) == sketch(diagram)
}

pub fn reaches_revision(client: TestClient, revision: Int) -> Bool {
  becomes_true(15m, () => client.get("/workflow").int_at("revision") == revision)
}

pub fn dispute_ids(reply: Reply) -> List<Text> {
  List.filled_by(reply.int_at("disputes.size"), i => reply.text_at("disputes.{i}.id"))
}

pub fn fields_of(reply: Reply, prefix: Str, fields: [Str]) -> Text {
  fields.map(field => reply.json_at("{prefix}{field}").replace(`"`, "")).join(" ")
}

// A workflow's version, revision and setting, such as "3 2 manual".
pub fn summary(reply: Reply, prefix: Str = "") -> Text {
  fields_of(reply, prefix, ["version", "revision", "upgrades"])
}

// The client's summary, once the rollout has finished.
pub fn after_rollout(client: TestClient) -> Text {
  wait(5s)
  summary(client.get("/workflow"))
}

// The first client's revision, status and count of conflicts, such as "1 ready 0".
pub fn seen_by(vendor: TestClient) -> Text {
  fields_of(vendor.get("/clients"), "clients.0.", ["revision", "status", "conflict_count"])
}

// Each kept version's number, revision and cause, such as "3 2 upgraded".
pub fn versions_of(client: TestClient) -> List<Text> {
  reply = client.get("/workflow/versions")
  List.filled_by(reply.int_at("versions.size"), i => {
    fields_of(reply, "versions.{i}.", ["version", "revision", "cause"])
  })
}

pub fn pinned_in(reply: Reply) -> List<Int> { json.decode<List<Int>>(reply.json_at("pinned")) }

pub fn pins_of(client: TestClient) -> List<Int> { pinned_in(client.get("/workflow/versions")) }

pub fn down_from(newest: Int, oldest: Int) -> List<Int> {
  List.filled_by(newest - oldest + 1, i => newest - i)
}

pub fn stored_bytes(table: Str = "") -> Int {
  scenarios.stored_rows(table).sum(row => row.value.size)
}

pub fn stored_version_count() -> Int { scenarios.stored_rows("earlier_versions").size }
