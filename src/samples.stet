// Runs the old program and the new one on the same inputs, and prints what each did.
import unicode
import ./listing
import ./machine { Ending, PathSummary, Run }
import ./program { Program }

pub type MaxSteps = Int where 1 <= it <= 100_000_000

pub data Sample { inputs: Map<Text, Int>, before: Run, after: Run }
pub data BadInputs { message: Text }

const separators = ascii_set(" ,")

// Reads values such as "a=1 b=-2" or "a=1,b=-2", for some of these variables.
pub fn parse_inputs(text: Str, variables: Set<Text>) -> Map<Text, Int> {
  var inputs = Map<Text, Int>()
  for word in text.split_in(separators) {
    if word.is_empty() { continue }
    (name, some(digits)) = word.cut('=')
      else fail BadInputs { message: "'{word}' isn't NAME=NUMBER" }
    value = digits.to_int()
      else fail BadInputs { message: "'{digits}' isn't a whole number that fits in 64 bits" }
    if not variables.has(name) {
      fail BadInputs { message: "the program has no variable '{name}'" }
    }

    if inputs.put(name, value) is not none { fail BadInputs { message: "'{name}' is given twice" } }
  }

  inputs
}

pub fn compare(
  original: Program,
  optimized: Program,
  inputs: Map<Text, Int>,
  max_steps: MaxSteps,
) -> Sample {
  claim result.before.path.has_edges_of(original, result.inputs, max_steps)

  before = machine.run(original, inputs, max_steps)

  // A split edge is one more step, which mustn't stop the new program from getting as far.
  new_max_steps = if before.ending is :stopped(:out_of_steps) { max_steps } else { 2 * max_steps }
  Sample { inputs, before, after: machine.run(optimized, inputs, new_max_steps) }
}

fn describe_ending(run: Run) -> Text {
  match run.ending {
    :returned([]) => "returns nothing"
    :returned(results) => "returns {results.map(result => "{result}").join(", ")}"
    :stopped(:no_value(name)) => "stops, since {name} has no value"
    :stopped(:division_by_zero) => "stops at a division by zero"
    :stopped(:overflow) => "stops at a number that doesn't fit in 64 bits"
    :stopped(:out_of_steps) =>
      "is still running after {run.path.size.with_noun("block", "blocks")} (see --max-steps)"
    :stopped(:out_of_lines) => panic("a run that's shown has no limit on its lines")
  }
}

fn describe_path(code: Program, path: PathSummary) -> Text {
  shown = path.first_blocks.map(at => code.blocks[at].label).join(" -> ")
  if path.size == path.first_blocks.size { return shown }
  "{shown} -> ... ({path.size.with_commas()} blocks in all)"
}

fn count_row(name: Str, before: Int, after: Int) -> List<Text> {
  [name, "{before}", "{after}", "{before - after}"]
}

fn count_table(code: Program, sample: Sample) -> Text {
  var rows: List<List<Text>> = [["evaluations", "before", "after", "saved"]]
  for expression in code.expressions() {
    (before, after) = (sample.before.count(expression), sample.after.count(expression))
    if before > 0 or after > 0 {
      rows.push(count_row(listing.expression(expression), before, after))
    }
  }

  rows.push(
    count_row(
      "total",
      sample.before.evaluations.values().sum(),
      sample.after.evaluations.values().sum(),
    )
  )

  unicode.format_table(rows, [:left, :right, :right, :right])
}

// The new program takes the same path and does the same calculations, but for those that it
// inserts. It has the steps to reach any fault that the old one did, so nothing else can change the
// ending.
fn explain_incomplete(sample: Sample) -> Text {
  no_counts = "The run didn't complete, so there are no counts to compare.\n"
  if sample.after.ending == sample.before.ending { return no_counts }
  "{no_counts}The endings differ because the new program stopped at an inserted calculation.\n"
}

pub fn render(code: Program, samples: [Sample]) -> Text {
  var text = ""
  for index, sample in samples {
    inputs = sample.inputs.map((name, value) => "{name}={value}").join(" ")
    text.add(
      "\n--- run {index + 1}: {if inputs.is_empty() { "no inputs" } else { inputs }} ---\n\n"
    )
    text.add("path    {describe_path(code, sample.before.path)}\n")
    text.add("before  {describe_ending(sample.before)}\n")
    text.add("after   {describe_ending(sample.after)}\n\n")
    text.add(match sample.before.ending {
      :returned(_) => count_table(code, sample)
      :stopped(_) => explain_incomplete(sample)
    })
  }

  text
}
