// Scenes run the real server on a simulated network, disk and clock. The ones here cover every
// route, and scenes/ has a file for each other subject. Their shared helpers are in
// scenes/setup.tests, scenes/requests.tests and scenes/answers.tests.
import server/access_test { Customer }
import server/request_search
import server/scenarios { anonymous, wait }
import server/two_worlds
import ./scenes/requests {
  edit_body, log_in, pin, restore, set_upgrades, sign_up, unpin, upgrade, version_of,
}
import ./scenes/setup { client_with, roll_out, vendor_and_acme, vendor_with }
import ./sketches { audit, name_box, name_wrap, standard, standard_with }

pub fn with_server(scenario: fn()) {
  scenarios.run(main, settings: ["VENDOR_NAME=vendor", "VENDOR_PASSWORD=vendor password"], scenario)
}

fn set_up_customer(name: Str) -> Customer {
  vendor = vendor_with(standard)
  own = standard_with(["paid>pack => paid>{name}", "{name}: ok>pack"])
  (owner, spare) = (client_with(name, own, [name, "pay"]), log_in(name))
  _ = restore(owner, 2, 2)
  _ = pin(owner, 1)
  _ = unpin(owner, 1)
  _ = pin(owner, 2)
  for mode in ["manual", "automatic"] { _ = set_upgrades(owner, mode) }
  Customer {
    people: [owner],
    staff: [vendor],
    staff_only: ["POST /revisions", "GET /clients"],
    leavers: [(spare, spare.new_request("POST", "/logout", ""))],
  }
}

test "settings, history, restores and pins need a sign-in and a workflow" with scenarios {
  with_server(() => {
    (vendor, _) = vendor_and_acme()
    for (caller, status) in [(anonymous(), 401), (sign_up("bolt"), 404), (vendor, 404)] {
      expect set_upgrades(caller, "manual").status() == status
      expect caller.get("/workflow/versions").status() == status
      expect version_of(caller, 1).status() == status and restore(caller, 1, 2).status() == status
      expect pin(caller, 1).status() == status and unpin(caller, 1).status() == status
    }
  })
}

test "each route keeps clients apart" with scenarios {
  set_time_limit(5m)
  access_test.run(with_server, set_up_customer, [:shared("GET /revisions/*")])
}

// Ann and Bo are both held up by revision 2. The secret is one of two edits of Ann's, which leave
// her with as many conflicts. That count is all that the vendor may learn.
test "nobody else can tell what a client's diagram and marks are" with scenarios {
  set_time_limit(5m)
  two_worlds.run(with_server, worlds => {
    vendor = vendor_with(standard)
    (ann, bo) =
      (client_with("ann", standard_with([name_box])), client_with("bo", standard_with([name_box])))
    roll_out(vendor, standard_with([name_wrap]))

    plain = edit_body(2, standard_with(["pack: => pack=Crate:"]), [])
    marked = edit_body(2, standard_with(audit + [name_box]), ["audit"])
    reply = worlds.secretly_either(
      owner: ann,
      outsiders: [bo, vendor, anonymous()],
      () => ann.put("/workflow", plain),
      () => ann.put("/workflow", marked),
    )

    expect reply.status() == 200
    wait(1m)
    expect upgrade(bo, 2, 2, [("name:pack", "client")]).text_at("status") == "upgraded"
  })
}

test "no sequence of requests breaks a rule" (seed: request_search.Seed) with scenarios {
  request_search.run(with_server, seed, set_up_customer)
}
