import ./sketches { sketch, standard }

fn problems_of(take diagram: Diagram) -> List<Problem> {
  _ = accept(diagram) catch e { return e.problems }
  []
}

fn at(step: Str) -> AtStep { AtStep { step } }

expect problems_of(sketch(standard)).is_empty()
expect problems_of(sketch("done.")).is_empty()
expect problems_of(sketch("a: on>b; b: back>a on>done; done.")).is_empty()
expect problems_of(Diagram { start: "a", steps: Map() }) == [:missing_start(at("a"))]
expect problems_of(sketch("a: on>done; b: on>done; done.")) == [:unreachable(at("b"))]
expect problems_of(sketch("a: on>done off>b; b; done.")) == [:cannot_end(at("b"))]
expect problems_of(sketch("a.: on>done; done.")) == [:ending_continues(at("a"))]

test "a loop with no way out can't end" {
  problems = problems_of(sketch("a: on>done off>b; b: on>c; c: on>b; done."))
  expect problems == [:cannot_end(at("b")), :cannot_end(at("c"))]
}

test "a transition has to lead to a step" {
  problems = problems_of(sketch("a: on>done off>b; done."))
  expect problems == [:missing_step(AtTransition { from: "a", label: "off", to: "b" })]
}

fn chain(step_count: Int, transition_count: Int) -> Diagram {
  var text = ""
  for i in 1..step_count { text.add("s{i}: on>s{i + 1}; ") }
  var diagram = sketch("{text}s{step_count}.")
  for i in step_count..=transition_count { diagram.steps["s1"].transitions["t{i}"] = "s2" }
  diagram
}

expect problems_of(chain(250, 1_000)).is_empty()
expect problems_of(chain(251, 1_000)) == [:too_large(limits)]
expect problems_of(chain(250, 1_001)) == [:too_large(limits)]
