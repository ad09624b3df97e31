// Picks sample runs when none are given, by trying small inputs and keeping the runs that show
// something new. The same program always gets the same runs.
import random
import ./inputs { sorted_names }
import ./machine
import ./program { Expression, Program }
import ./samples { MaxSteps, Sample }

const max_samples = 6
const max_tries = 300

// A round of the search stops early if its runs are long, as they are in a loop that never ends.
const round_budget = 2_000_000

// Every try can take this many steps within one round's budget.
const first_limit = 1000

// A block can be any length, so the search limits lines as well as steps. In each round, every try
// may run the program's own number of lines and `per_try` more. Beyond that, the tries share
// `per_step` lines for each step that the round could take.
pub data LineLimits { per_try: Int = 30_000, per_step: Int = 5 }

fn numbers_in(code: Program) -> List<Int> {
  var numbers = Set<Int>()
  for expression in code.expressions() {
    if expression.left is :number(number) { numbers.add(number) }
    if expression.right is :number(number) { numbers.add(number) }
  }

  numbers.keys()
}

// A branch tests for 0, and a comparison often tests for one of the program's own numbers.
fn pick_value(edit rng: random.Rng, numbers: [Int]) -> Int {
  match rng.below(10) {
    0..=1 => 0
    2 => rng.between(-9, -1)
    3..=4 if not numbers.is_empty() => {
      number = numbers[rng.below(numbers.size)]
      number.checked_add(rng.between(-1, 1)) else number
    }
    else => rng.between(1, 9)
  }
}

// What the runs that were kept have shown, and the edges that they haven't.
type Coverage { edges_left: List<(Int, Int)>, savings: Set<Expression> = Set() }

// Returns whether the sample took a new edge, or saved work on a new expression.
fn Coverage.add(edit self, code: Program, sample: Sample) -> Bool {
  (had_left, had_saved) = (@edges_left.size, @savings.size)
  @edges_left.retain(((from, to)) => not sample.before.path.takes(code, from, to))
  for expression, count in sample.before.evaluations {
    if sample.after.count(expression) < count { @savings.add(expression) }
  }

  @edges_left.size < had_left or @savings.size > had_saved
}

// The inputs to try. Each item of `values` is one try, and has a number for each name.
type Tries { names: List<Text>, values: List<List<Int>> }

// The first try has no zeros, which make for a dull first example.
fn Tries.new(code: Program) -> Tries {
  names = sorted_names(code.blocks)
  numbers = numbers_in(code)
  var rng = random.new(1)
  values = List.filled_by(if names.is_empty() { 1 } else { max_tries }, attempt => {
    names.map(_ => if attempt == 0 { rng.between(2, 9) } else { pick_value(edit rng, numbers) })
  })

  Tries { names, values }
}

fn Tries.inputs(self, attempt: Int) -> Map<Text, Int> {
  var inputs = Map<Text, Int>()
  for at, name in @names { inputs[name] = @values[attempt][at] }

  inputs
}

// Returns completed runs. If it finds none, it returns the first try, to show what goes wrong.
//
// Each round gives the unfinished tries ten times as many steps as the last did. So tries that
// never end can't use up the budget before the short ones have had their turn.
pub fn pick_samples(
  original: Program,
  optimized: Program,
  max_steps: MaxSteps,
  lines: LineLimits = LineLimits {},
) -> List<Sample> {
  claim every sample in result {
    sample.before.path.has_edges_of(original, sample.inputs, max_steps)
  }

  tries = Tries(original)
  own_lines = original.blocks.sum(block => block.line_count()) + lines.per_try
  var waiting = List.filled_by(tries.values.size, attempt => attempt)
  var limit: Int = min(first_limit, max_steps)
  var coverage = Coverage { edges_left: original.edges() }, kept = List<Sample>()
  loop {
    var unfinished = List<Int>(), steps = 0
    var shared_lines = lines.per_step * (round_budget + limit)
    for attempt in waiting {
      inputs = tries.inputs(attempt)
      run = machine.run(original, inputs, limit, own_lines + shared_lines)
      shared_lines -= max(run.path.line_count - own_lines, 0)
      match run.ending {
        :returned(_) => {
          sample = samples.compare(original, optimized, inputs, max_steps)
          if coverage.add(original, sample) or kept.is_empty() { kept.push(sample) }
          if kept.size == max_samples { return kept }
        }
        :stopped(:out_of_steps | :out_of_lines) => unfinished.push(attempt)
        :stopped(_) => {}
      }

      // A try that's out of lines is charged all of its steps, so that the round reaches the same
      // tries as it would have if that one had run on.
      steps += if run.ending is :stopped(:out_of_steps | :out_of_lines) {
        limit
      } else {
        run.path.size
      }

      if steps >= round_budget { break }
    }

    if limit == max_steps { break }
    waiting = unfinished
    limit = min(10 * limit, max_steps)
  }

  if kept.is_empty() {
    [samples.compare(original, optimized, tries.inputs(0), max_steps)]
  } else {
    kept
  }
}

// Returns each edge out of a branch that none of these runs took, in the order that it's written.
pub fn missed_edges(code: Program, shown: [Sample]) -> List<(Int, Int)> {
  code.edges().filter(((from, to)) => {
    code.blocks[from].exit is :branch(_, _, _)
      and not shown.any(sample => sample.before.path.takes(code, from, to))
  })
}
