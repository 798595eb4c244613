// Which steps came after a mandatory one in `was`, the client's diagram, and which of those come
// before it in `now`, the one that would replace it. Shortcuts and rejoins both show as such steps.
import ./diagram { Diagram }
import ./paths { leads, reached }

// An order at `from` can get to the step without passing `to`, and on to `to` without coming back.
pub spec fn comes_after(diagram: Diagram, step: Str, from: Str, to: Str) -> Bool {
  leads(diagram, from, step, to)
    and leads(diagram, step, to, if from == step { none } else { from })
}

// An order at `from` is at `to` or can get there, but can't get to the step first.
pub spec fn comes_before(diagram: Diagram, step: Str, from: Str, to: Str) -> Bool {
  leads(diagram, from, to, none) and not leads(diagram, from, step, to)
}

// The searches that all the links share. A step is beyond the mandatory one if that led to it.
pub data StepOrder {
  // For each step beyond it, the steps that led to the mandatory one without passing that.
  sources: Map<Text, Set<Text>>,

  // For each landing, the steps beyond it that now come before it, nearest first.
  early: Map<Text, Set<Text>>,
}

pub spec fn StepOrder.has_sources(self, was: Diagram, step: Str) -> Bool {
  has_each_step = every to: Text { @sources.has(to) == leads(was, step, to, none) }
  has_each_step and every id, found in @sources {
    every from: Text { found.has(from) == leads(was, from, step, id) }
  }
}

pub spec fn StepOrder.has_early_steps(self, was: Diagram, now: Diagram, step: Str) -> Bool {
  every landing, found in @early {
    every to: Text {
      found.has(to) == (leads(was, step, to, none) and comes_before(now, step, landing, to))
    }
  }
}

// Makes the searches for every step at which one of the links lands.
pub fn search<T>(
  was: Diagram,
  now: Diagram,
  step: Str,
  links: [T],
  landings_of: fn(T) -> read Set<Text>,
) -> StepOrder {
  claim result.has_sources(was, step) and result.has_early_steps(was, now, step)
  claim every link in links {
    every landing in landings_of(link) { result.early.has(landing) }
  }

  var landings = Set<Text>()
  for at, link in links {
    invariant every i in 0..at { landings.has_all(landings_of(links[i])) }

    landings.add_all(landings_of(link))
  }

  beyond = reached(was, step)
  StepOrder {
    sources: paths.leading_to(was, step, beyond),
    early: early_steps(now, step, beyond, landings),
  }
}

fn early_steps(
  now: Diagram,
  step: Str,
  beyond: Set<Text>,
  landings: Set<Text>,
) -> Map<Text, Set<Text>> {
  claim every landing in landings { result.has(landing) }
  claim every landing, early in result {
    every to: Text {
      early.has(to) == (beyond.has(to) and comes_before(now, step, landing, to))
    }
  }

  sources = paths.leading_to(now, step, beyond)
  var found = Map<Text, Set<Text>>()
  for from in landings {
    invariant every landing, early in found {
      every to: Text {
        early.has(to) == (beyond.has(to) and comes_before(now, step, landing, to))
      }
    }

    found[from] = reached(now, from).filter(to => beyond.has(to) and not sources[to].has(from))
  }

  found
}

pub fn StepOrder.steps_after(self, was: Diagram, step: Str, origin: Str) -> Set<Text> {
  proved require @has_sources(was, step)
  claim every to: Text { result.has(to) == comes_after(was, step, origin, to) }

  reached(was, step, if origin == step { none } else { origin })
    .filter(to => @sources[to].has(origin))
}

// Whether any of these steps now comes before the mandatory one, from any of the landings.
pub fn StepOrder.is_any_early(self, landings: Set<Text>, steps: Set<Text>) -> Bool {
  landings.any(landing => @early[landing].has_any(steps))
}

// The shortest way that shows it. It goes from `first` to a landing by the `side` steps, and on to
// one of the `steps`.
pub fn StepOrder.nearest_way(
  self,
  side: Diagram,
  now: Diagram,
  first: Str,
  landings: Set<Text>,
  steps: Set<Text>,
) -> List<Text> {
  ways = landings.filter_map(landing => {
    to = try @early[landing].keys().first_where(id => steps.has(id))
    way_in = paths.shortest_path(side, first, landing) else panic("the link lands there")
    way_on = paths.shortest_path(now, landing, to) else panic("a search has found this path")
    way_in + way_on[1..]
  })

  ways.min_by(way => way.size) else panic("one of the steps is early")
}
