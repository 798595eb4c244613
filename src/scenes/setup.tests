// How a scene gets its vendor and its clients.
import server/scenarios { TestClient, wait }
import ./requests { customize, log_in, publish, sign_up }

// The vendor, once they've published this as revision 1.
pub fn vendor_with(diagram: Str) -> TestClient {
  vendor = log_in("vendor")
  expect publish(vendor, diagram).int_at("revision") == 1
  vendor
}

// A client at version 1, which is the latest revision as it is.
pub fn new_client(name: Str) -> TestClient {
  client = sign_up(name)
  expect client.post("/workflow", "").status() == 201
  client
}

// A new client who has made one edit, and so is at version 2.
pub fn client_with(name: Str, diagram: Str, mandatory: [Str] = []) -> TestClient {
  client = new_client(name)
  expect customize(client, diagram, mandatory).int_at("version") == 2
  client
}

// Publishes a new revision, and waits until it has been tried for every client.
pub fn roll_out(vendor: TestClient, diagram: Str) {
  expect publish(vendor, diagram).status() == 201
  wait(1m)
}

// Acme is at version 2 of revision 1, with a mandatory fraud check.
pub fn vendor_and_acme() -> (TestClient, TestClient) {
  (vendor_with(plain_order), client_with("acme", with_fraud, ["fraud"]))
}

// The vendor's first revision in those scenes, and three later ones.
pub const plain_order = "pay: paid>ship; ship."
pub const with_tax = "pay: paid>tax; tax: taxed>ship; ship."
pub const with_express = "pay: paid>tax express>ship; tax: taxed>ship; ship."
pub const with_dispatch = "pay: paid>tax; tax: taxed>ship; ship=Dispatch."

// Acme's diagram, before and after it's merged with `with_tax`, and the change between the two.
pub const with_fraud = "pay: paid>fraud; fraud: clear>ship; ship."
pub const with_both = "pay: paid>fraud; fraud: clear>tax; tax: taxed>ship; ship."

pub const tax_change = `[{"kind":"step_inserted","steps":["tax"],`
  + `"along":{"kind":"transition","from":"fraud","label":"clear"},"before":"ship"}]`
