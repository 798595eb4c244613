// Upgrades in which both sides use one id or one label.
import json
import server/scenarios
import ../diagram { Diagram }
import ../main { with_server }
import ../sketches { sketch, with_edits }
import ./answers { after_rollout, dispute_ids, has_diagram, reaches_revision }
import ./requests { customize, upgrade }
import ./setup { client_with, plain_order, roll_out, vendor_with }

const payments = "pay: paid>ship gift>ship failed>cancelled void>cancelled; ship.; cancelled."
const paid_review: [Str] = ["paid>ship => paid>review", "review: ok>ship"]

test "no choice settles two unrelated steps with one id, but an edit or a correction does"
    with scenarios {
  with_server(() => {
    own = with_edits(payments, paid_review)
    failed_review: [Str] = ["failed>cancelled => failed>review", "review: ok>cancelled"]
    vendor = vendor_with(payments)
    ann = client_with("ann", own)
    roll_out(vendor, with_edits(payments, failed_review))
    preview = ann.get("/workflow/upgrade")
    expect dispute_ids(preview) == ["addition:review"]
    for side in ["client", "vendor"] {
      refused = upgrade(ann, 2, 2, [("addition:review", side)])
      expect refused.status() == 409 and refused.json_at("disputes") == preview.json_at("disputes")
      expect after_rollout(ann) == "2 1 automatic" and has_diagram(ann, own)
    }

    expect preview.text_at("disputes.0.advice").contains("needs another id")
    renamed = own.replace("review", "fraud")
    both = with_edits(renamed, failed_review)
    reply = if each(true, false) {
      customize(ann, renamed)
    } else {
      upgrade(ann, 2, 2, diagram: both)
    }

    expect reply.status() == 200 and reaches_revision(ann, 2) and has_diagram(ann, both)
  })
}

test "a choice settles two steps with one id if they have the same ways in, or on" with scenarios {
  with_server(() => {
    (way_in, step, gift) = each(
      ("paid>ship => paid>review", "review: ok>ship bad>cancelled", "gift>ship"),
      ("gift>ship => gift>review", "review=Gifts: ok>ship", "gift>review"),
    )

    vendor = vendor_with(payments)
    ann = client_with("ann", with_edits(payments, paid_review))
    roll_out(vendor, with_edits(payments, [way_in, step]))
    expect not ann.get("/workflow/upgrade").contains("another id")
    (side, chosen) = each(("client", paid_review[1]), ("vendor", step))
    expect upgrade(ann, 2, 2, [("addition:review", side)]).status() == 200
    expect has_diagram(ann, with_edits(payments, [paid_review[0], "gift>ship => {gift}", chosen]))
  })
}

test "a label that's turned down doesn't arrive as a second transition" with scenarios {
  with_server(() => {
    own = "pay: ok>audit; audit: ok>ship; ship."
    vendor = vendor_with(plain_order)
    ann = client_with("ann", own)
    roll_out(vendor, "pay: settled>ship ok>hold; ship.; hold.")
    preview = ann.get("/workflow/upgrade")
    expect dispute_ids(preview) == ["label:pay:paid", "transition:pay:ok"]
    expect json.decode<Diagram>(preview.json_at("draft")) == sketch(own)

    (label, transition, expected) = each(
      ("client", "client", own),
      ("client", "vendor", "pay: paid>audit ok>hold; audit: ok>ship; ship.; hold."),
      ("vendor", "vendor", "pay: settled>audit ok>hold; audit: ok>ship; ship.; hold."),
    )

    choices = [("label:pay:paid", label), ("transition:pay:ok", transition)]
    expect upgrade(ann, 2, 2, choices).status() == 200
    expect has_diagram(ann, expected)
  })
}
