fn with_step(id: Str, step: Str) -> Text { `{"start":"a","steps":{"` + id + `":` + step + "}}" }

test "a diagram is read from JSON" {
  diagram = json.decode<Diagram>(with_step("a", `{"name":"Pack","transitions":{"packed":"b"}}`))
  expect diagram.steps["a"].transitions["packed"] == "b" and not diagram.steps["a"].is_ending
}

test "a bad id, name or label is refused" {
  text = each(
    with_step("", `{"name":"Pack"}`),
    with_step("a:b", `{"name":"Pack"}`),
    with_step("a", `{"name":" "}`),
    with_step("a", `{"name":"Pack","transitions":{"":"b"}}`),
    with_step("a", `{"name":"Pack","transitions":{"packed":"b c"}}`),
  )
  expect json.try_decode<Diagram>(text) is none
}

test "a step or a label that's given twice is refused" {
  text = each(
    with_step("a", `{"name":"Pack"},"a":{"name":"Ship"}`),
    with_step("a", `{"name":"Pack","transitions":{"packed":"b","packed":"c"}}`),
  )
  expect json.try_decode<Diagram>(text) is none
}
