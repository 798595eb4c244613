// Runs the built server on the largest diagram in the shape that's slowest to search for orders
// that rejoin.
import /src/diagram { Diagram }
import ./harness { diagram_of, ending, first_marked, last_marked, roll_out }

// The start leads into a loop through the marked steps, into a side loop, and by some 650
// transitions to a refusal. The hub is a new step in the refusal's lane, which lands at every step
// of the side loop. None of those is a later step, so each transition has to be compared in full.
fn refusals(has_hub: Bool) -> Diagram {
  var ends = List<(Int, Int)>()
  for i in 1..196 {
    ends.push((i, if i == 98 { 0 } else { i + 1 }))
  }

  for i in first_marked..last_marked { ends.push((i, i + 1)) }
  ends.extend([
    (0, first_marked),
    (last_marked, 1),
    (0, 99),
    (196, 99),
    (196, ending),
    (197, ending),
  ])
  while ends.size < 901 { ends.push((0, 197)) }
  if has_hub {
    ends.push((197, 198))
    for i in 99..197 { ends.push((198, i)) }
  }

  diagram_of(ends)
}

fn main() { roll_out(refusals(has_hub: false), refusals(has_hub: true)) }
