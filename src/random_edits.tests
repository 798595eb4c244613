// Makes up diagrams and edits for the generated tests.
import random { Rng }
import ./diagram { Diagram, Link, Step, StepId, Transition }
import ./sketches { sketch, standard }
import ./soundness

pub type Move =
  | insert
  | share
  | rename
  | relabel
  | add_transition
  | redirect
  | remove_transition
  | cut_out
  | add_ending

// Makes up to `count` of these moves, and skips any that would break a path. New ids, names and
// labels begin with `prefix`, so two sides' clash only if they share one.
pub fn edited(
  edit rng: Rng,
  base: Diagram,
  prefix: Str,
  count: Int,
  moves: [Move] = Move.all,
) -> Diagram {
  var diagram = copy base
  for i in 0..count {
    var next = copy diagram
    make_move(edit rng, edit next, pick(edit rng, moves), "{prefix}{i}")
    diagram = (soundness.accept(next) catch _ { continue }).diagram
  }

  diagram
}

pub fn any_standard(edit rng: Rng) -> Diagram {
  count = rng.below(8)
  edited(edit rng, sketch(standard), "b", count)
}

pub fn pick<T: Copy>(edit rng: Rng, items: [T]) -> T { rng.choice(items) else panic("it's empty") }

fn make_move(edit rng: Rng, edit diagram: Diagram, move: Move, word: Str) {
  (link, target) = pick(edit rng, diagram.links())
  (id, other) = (pick(edit rng, diagram.steps.keys()), pick(edit rng, diagram.steps.keys()))
  match move {
    :insert => {
      diagram.steps[word] = Step { name: word }
      diagram.steps[word].transitions["ok"] = target
      diagram.set_target(link, word)
    }
    :share => {
      inserted = diagram.steps.filter((_, step) => step.transitions.get("ok") == target).keys()
      if rng.choice(inserted) is some(shared) { diagram.set_target(link, shared) }
    }
    :rename => diagram.steps[id].name = word
    :relabel => if link is :transition(transition) { diagram.relabel(transition, word) }
    :add_transition => diagram.steps[id].transitions[word] = other
    :redirect => diagram.set_target(link, other)
    :remove_transition => if link is :transition(Transition { from, label }) {
      diagram.steps[from].transitions.swap_remove(label)
    }
    :cut_out => if diagram.steps[id].transitions.values() is [next, ..] {
      cut_out(edit diagram, id, next)
    }
    :add_ending => {
      diagram.steps[id].transitions[word] = word
      diagram.steps[word] = Step { name: word, is_ending: true }
    }
  }
}

pub fn cut_out(edit diagram: Diagram, id: StepId, next: StepId) {
  diagram.steps.swap_remove(id)
  for (entry, to) in diagram.links() {
    if to == id { diagram.set_target(entry, next) }
  }
}
