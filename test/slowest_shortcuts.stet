// Runs the built server on the largest diagram in the shape that's slowest to search for shortcuts.
import /src/diagram { Diagram }
import ./harness { diagram_of, ending, first_marked, last_marked, roll_out }

// A loop of 60 steps and the marked ones, whose exit leads to a second loop. The hub is a new step
// that the first 60 all lead to, and that lands at every step of the second loop. None of those
// ways is a shortcut, so each has to be compared in full.
fn two_loops(has_hub: Bool) -> Diagram {
  var ends = List.filled_by(197, i => (i, i + 1))
  ends.extend([(59, first_marked), (last_marked, 0), (197, 60), (197, ending)])
  for i in first_marked..last_marked { ends.push((i, i + 1)) }
  if has_hub {
    for i in 60..198 { ends.push((198, i)) }
    while ends.size < 1_000 { ends.push((ends.size % 60, 198)) }
  }

  diagram_of(ends)
}

fn main() {
  roll_out(two_loops(has_hub: false), two_loops(has_hub: true))
}
