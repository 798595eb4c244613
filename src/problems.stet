// What can be wrong with the paths through a diagram.
import json { Json }

pub type Problem =
  | too_large(Limits)
  | missing_start(AtStep)
  | missing_step(AtTransition)
  | ending_continues(AtStep)
  | unreachable(AtStep)
  | cannot_end(AtStep)
  | mandatory_removed(AtStep)
  | mandatory_bypassed(WayAround)

pub Problem is Json { tag = :member("kind") }

pub data Limits { max_steps: Int, max_transitions: Int }
pub data AtStep { step: Text }
pub data AtTransition { from: Text, label: Text, to: Text }
pub data WayAround { step: Text, path: List<Text> }
