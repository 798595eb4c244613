import ./sketches { sketch, standard }

expect reached(sketch(standard), "pay").keys() == ["pay", "pack", "cancelled", "ship", "done"]
expect reached(sketch(standard), "pay", "pack").keys() == ["pay", "cancelled"]
expect reached(sketch(standard), "pay", "pay").is_empty()
expect reached(sketch("a: on>b; b: back>a again>b"), "b").keys() == ["b", "a"]
expect upstream_of(sketch(standard), "ship").keys() == ["ship", "pack", "pay"]

test "the shortest path" {
  diagram = sketch("a: long>b short>d; b: on>c back>a; c: on>e; d: on>e; e.")
  expect shortest_path(diagram, "a", "e")?.join(" ") == "a d e"
  expect shortest_path(diagram, "a", "e", "d")?.join(" ") == "a b c e"
  expect shortest_path(diagram, "a", "a")?.join(" ") == "a"
  expect shortest_path(diagram, "c", "a") is none
}

test "the steps that lead to one, without each of several others" {
  found = leading_to(
    sketch("a: left>b right>c; b: on>d; c: on>d back>a; d: on>e; e."),
    "d",
    Set.of(["a", "b", "d"]),
  )
  expect found["a"] == Set.of(["b", "c", "d"]) and found["b"] == Set.of(["a", "c", "d"])
  expect found["d"].is_empty()
}
