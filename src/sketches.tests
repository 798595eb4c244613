// A short way to write diagrams in tests.
import ./diagram { Diagram, Link, Step, StepId, Transition }

// Reads lines such as "pay: paid>pack failed>cancelled", with semicolons between them. The first
// step is the start, and one with a full stop in place of the colon is an ending. A step is named
// after its id, unless it's written as "pay=Payment".
pub fn sketch(text: Str) -> Diagram {
  var steps = Map<StepId, Step>()
  for line in text.split(';') {
    (head, transitions) = line.trim().cut(':')
    (id, name) = head.trim_suffix(".").cut('=')
    var step = Step { name: name else id, is_ending: head.ends_with(".") }
    for transition in (transitions else "").words() {
      (label, target) = transition.cut('>')
      step.transitions[label] = target else panic("a transition needs a target")
    }

    steps[id] = step
  }

  Diagram { start: steps.key_at(0), steps }
}

pub const standard =
  "pay: paid>pack failed>cancelled; pack: packed>ship; ship: sent>done; done.; cancelled."

pub fn standard_with(edits: [Str]) -> Text { with_edits(standard, edits) }

// Edits to that standard, which several files use.
pub const audit: [Str] = ["paid>pack => paid>audit", "audit: ok>pack"]
pub const tax: [Str] = ["paid>pack => paid>tax", "tax: ok>pack"]
pub const audit_then_tax: [Str] = ["paid>pack => paid>audit", "audit: ok>tax", "tax: ok>pack"]
pub const without_pack: [Str] = ["paid>pack => paid>ship", "pack: packed>ship; => "]
pub const express = "failed>cancelled => failed>cancelled express>ship"

// These two are in dispute.
pub const name_wrap = "pack: => pack=Wrap:"
pub const name_box = "pack: => pack=Box:"

// A standard with a credit check, and a client's edits to it: an approval that small orders skip.
pub const orders = "recv: ok>credit cancel>cancelled; credit: pass>pick fail>cancelled; "
  + "pick: picked>ship; ship: shipped>done; done.; cancelled."

pub const approval: [Str] = ["pass>pick => pass>approve small>pick", "approve: yes>pick"]

// An edit that gives the orders which fail the credit check a longer lane.
pub const notice: [Str] = ["fail>cancelled => fail>notify", "notify: sent>cancelled"]

// A standard in which refused orders are revised and come back, and a client's exemption in it.
pub const revising = "recv: ok>approve; approve: yes>pick no>revise; "
  + "revise: again>approve drop>cancelled; pick: picked>ship; ship.; cancelled."

pub const small_revisions = "revise: => revise: small>pick"

// The sketch, after each edit such as "paid>pack => paid>audit" has been made to it.
pub fn with_edits(original: Str, edits: [Str]) -> Text {
  var text: Text = original
  for each_edit in edits {
    (part, replacement) = each_edit.cut_text(" => ")
    if replacement is some(new_part) {
      expect text.count(part) == 1
      text = text.replace(part, new_part)
    } else {
      text.add("; {part}")  // An edit with no arrow adds a step.
    }
  }

  text
}

pub fn link(from: Str, label: Str) -> Link { :transition(Transition { from, label }) }
