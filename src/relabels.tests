import ./sketches { sketch }

// What's relabeled when step a's transitions change. Steps x and y are new.
fn relabeled(before: Str, after: Str) -> Text {
  (rest, added) = ("b: on>c; c.", "x: on>b; y: left>b right>c")
  between(sketch("a: {before}; {rest}"), sketch("a: {after}; {rest}; {added}"))
    .map(it => "{it.transition.label} is {it.new_label}")
    .join(", ")
}

test relabeled {
  "p>b", "q>b"         => "p is q"
  "p>b", "q>x"         => "p is q"
  "p>b", "q>y"         => "p is q"
  "p>b r>c", "s>c q>b" => "r is s, p is q"
  "p>b r>b", "q>b r>b" => "p is q"
}

test "a new transition that leads elsewhere, or only gets there by an old step, isn't a relabel" {
  expect relabeled("p>b", "q>c") == ""
  expect relabeled("p>c", "q>b") == ""
}

test "labels that both diagrams have aren't relabels, even if they've changed places" {
  expect relabeled("p>b q>c", "p>c q>b") == ""
}

test "if a label could be matched in two ways, neither is" {
  expect relabeled("p>b", "q>b r>x") == ""
  expect relabeled("p>b r>b", "q>b") == ""
  expect relabeled("p>b r>c", "q>y") == ""
  expect relabeled("p>b r>c", "q>y s>c") == ""
}
