import random
import tasks
import ./generated
import ./optimizer
import ./parser

const diamond: [u8] = embed "../examples/diamond.txt"
const do_while: [u8] = embed "../examples/loop.txt"
const endless: [u8] = embed "../examples/endless.txt"

fn rendered(source: [u8], inputs: Str, max_steps: MaxSteps = 1000) -> Text {
  parsed = parser.parse(source.utf8_lossy())
  code = parsed.program
  optimized = optimizer.optimize(code, :may_not_end).program
  render(code, [compare(code, optimized, parse_inputs(inputs, parsed.variables), max_steps)])
}

test "a run shows its path, both results and the counts" {
  expect rendered(do_while, "a=2,b=-3 n=3") == """

    --- run 1: a=2 b=-3 n=3 ---

    path    entry -> body -> body -> body -> done
    before  returns -18
    after   returns -18

    evaluations  before  after  saved
    a * b             3      1      2
    sum + step        3      3      0
    n - 1             3      3      0
    n > 0             3      3      0
    total            12     10      2

    """
}

test "a long path is cut short" {
  expect rendered(do_while, "a=1 b=1 n=500").contains("body -> ... (502 blocks in all)\n")
}

// This is plenty for a small program, and too little to list every block of a long run.
const little_memory = tasks.Limits { memory: 256 << 10 }

test "several long runs fit in little memory" {
  code = parser.parse("s:\nif c goto s else d\nd:\nreturn").program
  report = tasks.isolated(limits: little_memory, () => {
    render(code, [1, 2, 3].map(c => compare(code, code, Map.of_pairs([("c", c)]), 50_000)))
  })

  expect report.count("(50,000 blocks in all)") == 3
}

test "any small program's run fits in little memory, however it goes and ends" (seed: u64) {
  var rng = random.new(seed)
  for code in generated.programs_with_loops(seed, count: 1) {
    new_code = optimizer.optimize(code, :may_not_end).program
    inputs = generated.random_inputs(edit rng)
    expect tasks.isolated(limits: little_memory, () => {
      render(code, [compare(code, new_code, inputs, 50_000)])
    }) succeeds
  }
}

test "several runs through every block of a larger program fit in little memory" {
  source = List.filled_by(2000, at => "b{at}:\nif c goto b{at + 1} else b2000\n").join("")
  code = parser.parse(source + "b2000:\nreturn").program
  report = tasks.isolated(limits: little_memory, () => {
    render(code, List.filled_by(10, c => compare(code, code, Map.of_pairs([("c", c + 1)]), 5000)))
  })

  expect report.count("(2,001 blocks in all)") == 10
}

test "a split edge doesn't use up the steps" {
  expect rendered(diamond, "a=1 b=2 c=0", max_steps: 2).contains("after   returns 3\n")
}

test "a run that never needs a division doesn't start to fail at one" {
  expect rendered(endless, "a=1 b=0 c=0 d=1").ends_with("""
    before  is still running after 1,000 blocks (see --max-steps)
    after   is still running after 1,000 blocks (see --max-steps)

    The run didn't complete, so there are no counts to compare.

    """)
}

test "each fault is named" {
  expect rendered(diamond, "").contains("before  stops, since c has no value\n")
  expect rendered(endless, "a=1 b=0 c=1").contains("before  stops at a division by zero\n")
  expect rendered(diamond, "a=9223372036854775807 b=1 c=1").contains("doesn't fit in 64 bits\n")
}

fn mistake_in(inputs: Str) -> Text {
  _ = rendered(diamond, inputs) catch BadInputs(bad) { return bad.message }
  "none"
}

test mistake_in {
  "a"       => "'a' isn't NAME=NUMBER"
  "a=1.5"   => "'1.5' isn't a whole number that fits in 64 bits"
  "z=1"     => "the program has no variable 'z'"
  "a=1 a=2" => "'a' is given twice"
}
