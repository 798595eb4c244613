// Slow, plain searches for the tests' models.
import ./diagram { Diagram }

// How many transitions the shortest way takes, or none. It only goes on from the steps in
// `through`.
pub fn distance(diagram: Diagram, from: Str, to: Str, through: fn(Str) -> Bool) -> Int? {
  var seen = Set<Text>()
  seen.add(from)
  for length in 0..=diagram.steps.size {
    if seen.has(to) { return length }
    for id in seen.keys() {
      if not through(id) { continue }
      for _, target in diagram.steps[id].transitions { seen.add(target) }
    }
  }

  none
}

pub fn gets_to(diagram: Diagram, from: Str, to: Str, without: Str) -> Bool {
  to != without and distance(diagram, from, to, id => id != without) is not none
}

pub fn is_side_step(was: Diagram, mandatory: Str, id: Str) -> Bool {
  not was.steps.has(id) or distance(was, id, mandatory, _ => true) is none
}
