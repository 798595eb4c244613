// A workflow diagram: steps, and labeled transitions between them. A Diagram may be broken, as a
// request's or a half-finished merge's can be.
import json { Json }

// A step keeps its id through every revision and in every client's version. That's how a renamed
// step is told from a new one.
pub type StepId = Text
  where is_step_id(it), "must be 1 to 64 ASCII letters, digits, hyphens or underscores"

pub type Name = Text where not it.is_blank() and it.size <= 200, "must be 1 to 200 bytes, not blank"

pub type Label = Text
  where not it.is_blank() and it.size <= 100, "must be 1 to 100 bytes, not blank"

fn is_step_id(text: Str) -> Bool {
  1 <= text.size <= 64 and text.bytes.all(b => b.is_letter() or b.is_digit() or b is '-' | '_')
}

// `transitions` says which step each label leads to.
pub data Step { name: Name, is_ending: Bool = false, transitions: Map<Label, StepId> = Map() }

pub data Diagram { start: StepId, steps: Map<StepId, Step> }
pub Diagram is Json
