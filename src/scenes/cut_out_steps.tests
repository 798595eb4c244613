// Upgrades in which one side cuts a step out.
import server/scenarios
import ../main { with_server }
import ../sketches { with_edits }
import ./answers { after_rollout, dispute_ids, has_diagram }
import ./requests { upgrade }
import ./setup { client_with, plain_order, roll_out, vendor_with, with_fraud }

const cheques =
  "pay: card>pack cheque>ship gift>ship failed>cancelled; pack: packed>ship; ship.; cancelled."

const weighed_cheques = "pay: card>pack cheque>weigh gift>ship failed>cancelled; "
  + "pack: packed>weigh; weigh: ok>ship; ship.; cancelled."

const no_cheques = "pay: card>ship cheque>cancelled gift>ship failed>cancelled; ship.; cancelled."

fn weighed_cards(cheque: Str) -> Text {
  "pay: card>weigh cheque>{cheque} gift>ship failed>cancelled; weigh: ok>ship; ship.; cancelled."
}

const packed_orders = "pay: card>pack cash>pack; pack: packed>ship; ship."
const weighed_orders = "pay: card>pack cash>pack; pack: packed>weigh; weigh: ok>ship; ship."

test "orders whose step is cut out aren't cancelled along with another transition's"
    with scenarios {
  with_server(() => {
    (own, second) = each((weighed_cheques, no_cheques), (no_cheques, weighed_cheques))
    marks: List<Str> = if own == weighed_cheques and each(true, false) { ["weigh"] } else { [] }
    vendor = vendor_with(cheques)
    ann = client_with("ann", own, marks)
    roll_out(vendor, second)
    expect has_diagram(ann, own)
    expect dispute_ids(ann.get("/workflow/upgrade")) == ["transition:pay:cheque"]

    (side, chosen) = each(("vendor", second), ("client", own))
    expect upgrade(ann, 2, 2, [("transition:pay:cheque", side)]).status() == 200
    expect has_diagram(ann, weighed_cards(if chosen == no_cheques { "cancelled" } else { "weigh" }))
  })
}

test "orders whose step is cut out don't pick up a step from another transition" with scenarios {
  with_server(() => {
    cleared = with_edits(no_cheques, ["cheque>cancelled => cheque>clear", "clear: ok>ship"])
    (own, second) = each((weighed_cheques, cleared[..]), (cleared[..], weighed_cheques))
    vendor = vendor_with(cheques)
    ann = client_with("ann", own)
    roll_out(vendor, second)
    expect has_diagram(ann, with_edits(weighed_cards("clear"), ["clear: ok>weigh"]))
  })
}

test "orders are still weighed when their step is cut out and another is inserted" with scenarios {
  with_server(() => {
    counted = "pay: card>ship cash>count; count: ok>ship; ship."
    (own, second) = each((weighed_orders, counted), (counted, weighed_orders))
    marks: List<Str> = if own == weighed_orders and each(false, true) { ["weigh"] } else { [] }
    vendor = vendor_with(packed_orders)
    ann = client_with("ann", own, marks)
    roll_out(vendor, second)
    expect has_diagram(ann, "pay: card>weigh cash>count; count: ok>weigh; weigh: ok>ship; ship.")
  })
}

test "cutting a step out is disputed if its orders may now have another label" with scenarios {
  with_server(() => {
    notes = "pay: card>ship notes>ship; ship."
    (own, second) = each((weighed_orders, notes), (notes, weighed_orders))
    vendor = vendor_with(packed_orders)
    ann = client_with("ann", own)
    roll_out(vendor, second)
    expect has_diagram(ann, own) and dispute_ids(ann.get("/workflow/upgrade")) == ["removal:pack"]
  })
}

test "a client's step that the standard adopts goes when it's cut out, unless it's marked"
    with scenarios {
  with_server(() => {
    is_marked = each(false, true)
    vendor = vendor_with(plain_order)
    ann = client_with("ann", with_fraud, if is_marked { ["fraud"] } else { [] })
    roll_out(vendor, with_fraud)
    expect after_rollout(ann) == "3 2 automatic"
    expect ann.get("/workflow/customizations").json_at("changes") == "[]"

    roll_out(vendor, plain_order)
    if is_marked {
      expect after_rollout(ann) == "3 2 automatic" and has_diagram(ann, with_fraud)
      expect dispute_ids(ann.get("/workflow/upgrade")) == ["removal:fraud"]
    } else {
      expect after_rollout(ann) == "4 3 automatic" and has_diagram(ann, plain_order)
    }
  })
}

test "a new label goes with the step that's cut out" with scenarios {
  with_server(() => {
    vendor = vendor_with("pay: paid>pack; pack: packed>ship; ship.")
    ann = client_with("ann", "pay: paid>pack; pack: boxed>ship; ship.")
    roll_out(vendor, plain_order)
    expect after_rollout(ann) == "3 2 automatic" and has_diagram(ann, plain_order)
  })
}
