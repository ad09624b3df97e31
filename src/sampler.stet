// Picks sample runs when none are given, by keeping the completed tries that show something new.
import ./machine { TakenEdges }
import ./program { Expression, Program }
import ./samples { MaxSteps, Sample }
import ./search { LineLimits, Search }
import ./tries { Tries }

const max_samples = 6

// What the runs that were kept have shown.
type Coverage { edges: TakenEdges, savings: Set<Expression> = Set() }

// Returns whether the sample took a new edge, or saved work on a new expression.
fn Coverage.add(edit self, sample: Sample) -> Bool {
  has_new_edge = @edges.add(sample.before.path)
  had_saved = @savings.size
  for expression, count in sample.before.evaluations {
    if sample.after.count(expression) < count { @savings.add(expression) }
  }

  has_new_edge or @savings.size > had_saved
}

// Returns completed runs. If it finds none, it returns the first try, to show what goes wrong.
pub fn pick_samples(
  original: Program,
  new_code: Program,
  max_steps: MaxSteps,
  lines: LineLimits = LineLimits {},
) -> List<Sample> {
  claim every sample in result {
    sample.before.path.has_edges_of(original, sample.inputs, max_steps)
  }

  tries = Tries(original)
  var search = Search(original, tries, max_steps, lines)
  var coverage = Coverage { edges: TakenEdges(original) }, kept = List<Sample>()
  while kept.size < max_samples {
    inputs = search.next_completed() else break
    sample = samples.compare(original, new_code, inputs, max_steps)
    if coverage.add(sample) or kept.is_empty() { kept.push(sample) }
  }

  if kept.is_empty() {
    [samples.compare(original, new_code, tries.inputs(0), max_steps)]
  } else {
    kept
  }
}

// Returns each edge out of a branch that none of these runs took, in the order that it's written.
pub fn missed_edges(code: Program, shown: [Sample]) -> List<(Int, Int)> {
  code.edges().filter(((from, to)) => {
    code.blocks[from].exit is :branch(_, _, _)
      and not shown.any(sample => sample.before.path.takes(code, from, to))
  })
}
