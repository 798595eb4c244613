// Publishing and reading the standard.
import json
import tasks
import server/scenarios { anonymous, kill, start }
import ../diagram { Diagram }
import ../main { with_server }
import ../sketches { sketch, standard, standard_with }
import ./requests { log_in, publish, sign_up }
import ./setup { vendor_with }

test "only the vendor publishes, and a repeated diagram adds no revision" with scenarios {
  with_server(() => {
    vendor = log_in("vendor")
    expect publish(anonymous(), standard).status() == 401
    expect publish(sign_up("ann"), standard).status() == 403
    expect publish(vendor, standard).status() == 201

    kill()
    start([])
    again = publish(vendor, standard)
    expect again.status() == 200 and again.int_at("revision") == 1
    expect publish(vendor, "pay: paid>done; done.").int_at("revision") == 2
  })
}

test "the latest diagram in another order adds no revision" with scenarios {
  with_server(() => {
    vendor = vendor_with("pay: paid>ship failed>cancelled; ship.; cancelled.")
    reversed = Diagram {
      ..sketch("cancelled.; ship.; pay: failed>cancelled paid>ship"),
      start: "pay",
    }

    again = vendor.post("/revisions", json.object().put("diagram", reversed).finish())
    expect again.status() == 200 and again.body == `{"revision":1}`
  })
}

test "a publication that's repeated under its idempotency key doesn't undo a later one"
    with scenarios {
  with_server(() => {
    vendor = log_in("vendor")
    retrying = vendor.with_header("idempotency-key", "first")
    expect publish(retrying, standard).int_at("revision") == 1
    expect publish(vendor, "done.").int_at("revision") == 2
    expect publish(retrying, standard).int_at("revision") == 1
  })
}

test "a revision with a broken path is refused, and the reply says where" with scenarios {
  with_server(() => {
    refused = publish(log_in("vendor"), "pay: paid>done; stray: on>done; done.")
    expect refused.status() == 422 and refused.text_at("error") == "broken_paths"
    expect refused.json_at("problems") == `[{"kind":"unreachable","step":"stray"}]`
  })
}

test "a client can read each revision, and what it changed" with scenarios {
  with_server(() => {
    (vendor, ann) = (log_in("vendor"), sign_up("ann"))
    expect ann.get("/revisions/latest").status() == 404
    _ = publish(vendor, standard)
    _ = publish(vendor, standard_with(["paid>pack => paid>tax", "tax: taxed>pack"]))

    expect ann.get("/revisions/1").int_at("changes.size") == 0
    expect ann.get("/revisions/1").json_at("diagram") == json.encode(sketch(standard))
    expect ann.get("/revisions/latest").text_at("changes.0.kind") == "step_inserted"
    expect ann.get("/revisions/3").status() == 404
    expect anonymous().get("/revisions/1").status() == 401
  })
}

test "revisions that are published at once get their own numbers" with scenarios {
  with_server(() => {
    vendor = log_in("vendor")
    numbers = simulate(only: [], () => {
      tasks.map_index(3, i => publish(vendor, "step{i}.").int_at("revision"))
    })

    expect numbers.sorted() == [1, 2, 3]
  })
}
