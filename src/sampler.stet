// Picks sample runs when none are given, by keeping the completed tries that show something new.
import ./program { Expression, Program }
import ./samples { MaxSteps, Sample }
import ./search { LineLimits, Search }
import ./tries { Tries }

const max_samples = 6

// What the runs that were kept have shown, and the edges that they haven't.
type Coverage { edges_left: List<(Int, Int)>, savings: Set<Expression> = Set() }

// Returns whether the sample took a new edge, or saved work on a new expression.
fn Coverage.add(edit self, code: Program, sample: Sample) -> Bool {
  (had_left, had_saved) = (@edges_left.size, @savings.size)
  @edges_left.retain(((from, to)) => not sample.before.path.takes(code, from, to))
  for expression, count in sample.before.evaluations {
    if sample.after.count(expression) < count { @savings.add(expression) }
  }

  @edges_left.size < had_left or @savings.size > had_saved
}

// Returns completed runs. If it finds none, it returns the first try, to show what goes wrong.
pub fn pick_samples(
  original: Program,
  new_code: Program,
  max_steps: MaxSteps,
  lines: LineLimits = LineLimits {},
) -> List<Sample> {
  claim every sample in result {
    sample.before.path.has_edges_of(original, sample.inputs, max_steps)
  }

  tries = Tries(original)
  var search = Search(original, tries, max_steps, lines)
  var coverage = Coverage { edges_left: original.edges() }, kept = List<Sample>()
  while kept.size < max_samples {
    inputs = search.next_completed() else break
    sample = samples.compare(original, new_code, inputs, max_steps)
    if coverage.add(original, sample) or kept.is_empty() { kept.push(sample) }
  }

  if kept.is_empty() {
    [samples.compare(original, new_code, tries.inputs(0), max_steps)]
  } else {
    kept
  }
}

// Returns each edge out of a branch that none of these runs took, in the order that it's written.
pub fn missed_edges(code: Program, shown: [Sample]) -> List<(Int, Int)> {
  code.edges().filter(((from, to)) => {
    code.blocks[from].exit is :branch(_, _, _)
      and not shown.any(sample => sample.before.path.takes(code, from, to))
  })
}
