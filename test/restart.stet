// Restarts the built server with many of the largest diagrams, each of which is checked again as
// it's read. Revisions stand in for clients' workflows, since signing up takes much longer.
import /src/diagram { Diagram }
import ./harness { check, diagram_of, ending, publish, sign_in, start, stop }

fn tangle(shift: Int) -> Diagram {
  var ends = List.filled_by(ending, i => (i, i + 1))
  while ends.size < 1_000 {
    ends.push((ends.size % ending, (ends.size * 7 + shift) % ending))
  }

  diagram_of(ends)
}

fn main() {
  server = start()
  vendor = sign_in("/login", "vendor")
  for shift in 0..200 { publish(vendor, tangle(shift)) }
  stop(server)

  began = Clock.monotonic()
  restarted = start()
  took = Clock.monotonic() - began
  stop(restarted)
  Log.line("the restart took {took}")
  check(took < 4s, "the restart is too slow")
}
