// The requests that the scenes send.
import json
import server/scenarios { Reply, TestClient, anonymous, as_user }
import ../sketches { sketch }

pub fn sign_up(name: Str) -> TestClient {
  as_user(name).with_login(anonymous().post("/join", "name={name}&password={name}+password", :form))
}

pub fn log_in(name: Str) -> TestClient {
  as_user(name)
    .with_login(anonymous().post("/login", "name={name}&password={name}+password", :form))
}

pub fn publish(vendor: TestClient, diagram: Str) -> Reply {
  vendor.post("/revisions", json.object().put("diagram", sketch(diagram)).finish())
}

pub fn edit_body(version: Int, diagram: Str, mandatory: [Str]) -> Text {
  json.object()
    .put("version", version)
    .put("diagram", sketch(diagram))
    .put("mandatory", mandatory)
    .finish()
}

pub fn customize(client: TestClient, diagram: Str, mandatory: [Str] = []) -> Reply {
  client.put("/workflow", edit_body(client.get("/workflow").int_at("version"), diagram, mandatory))
}

pub type Choice = (Str, Str)  // a dispute's id, and the side that's chosen

pub fn upgrade_body(
  revision: Int,
  version: Int,
  choices: [Choice] = [],
  diagram: Str? = none,
) -> Text {
  var body = json.object().put("revision", revision).put("version", version)
  if not choices.is_empty() {
    body = body.put("choices", Map.of(choices, it => (Text(it.0), it.1)))
  }

  if diagram is some(corrected) { body = body.put("diagram", sketch(corrected)) }
  body.finish()
}

pub fn upgrade(
  client: TestClient,
  revision: Int,
  version: Int,
  choices: [Choice] = [],
  diagram: Str? = none,
) -> Reply {
  client.post("/workflow/upgrade", upgrade_body(revision, version, choices, diagram))
}

pub fn set_upgrades(client: TestClient, mode: Str) -> Reply {
  client.put("/workflow/settings", json.object().put("upgrades", mode).finish())
}

pub fn version_of(client: TestClient, number: Int) -> Reply {
  client.get("/workflow/versions/{number}")
}

pub fn restore(client: TestClient, to: Int, version: Int) -> Reply {
  client.post("/workflow/restore", json.object().put("to", to).put("version", version).finish())
}

pub fn pin(client: TestClient, number: Int) -> Reply {
  client.put("/workflow/versions/{number}/pin", "")
}

pub fn unpin(client: TestClient, number: Int) -> Reply {
  client.delete("/workflow/versions/{number}/pin")
}
