import random
import ./by_hand
import ./generated
import ./listing
import ./parser

const least = Int.min_value()
const greatest = Int.max_value()

test calculate {
  7, :add, 2            => 9
  7, :subtract, 9       => -2
  7, :multiply, -2      => -14
  -7, :divide, 2        => -3
  -7, :remainder, 2     => -1
  7, :divide, 0         => none
  7, :remainder, 0      => none
  greatest, :add, 1     => none
  least, :subtract, 1   => none
  least, :multiply, -1  => none
  least, :divide, -1    => none
  least, :remainder, -1 => 0
}

fn below_at_and_above(operator: Operator) -> List<Int> {
  [1, 2, 3].filter_map(left => calculate(left, operator, 2))
}

test below_at_and_above {
  :equal     => [0, 1, 0]
  :not_equal => [1, 0, 1]
  :at_most   => [1, 1, 0]
  :at_least  => [0, 1, 1]
  :less      => [1, 0, 0]
  :greater   => [0, 0, 1]
}

fn run_with(source: Str, n: Int, max_steps: Int = 100) -> Run {
  run(parser.parse(source).program, Map.of_pairs([("n", n)]), max_steps)
}

const countdown = "a:\ns = 0\ngoto b\nb:\ns = s + n\nn = n - 1\nif n goto b else c\nc:\nreturn s, n"

test "a run has its results, its path and a count for each expression" {
  result = run_with(countdown, 3)
  expect result.ending == :returned([6, 0]) and result.path.first_blocks == [0, 1, 1, 1, 2]
  expect result.evaluations.values() == [3, 3]
}

test "a path's summary agrees with the whole path, as it's followed by hand" (seed: u64) {
  var rng = random.new(seed)
  for code in generated.programs_with_loops(seed, count: 3) {
    (inputs, max_steps) = (generated.random_inputs(edit rng), rng.between(1, 40))
    whole = by_hand.run(listing.plain(code), inputs, max_steps).labels
    path = run(code, inputs, max_steps).path
    expect path.size == whole.size
    expect path.first_blocks.map(at => code.blocks[at].label) == whole.first_items(12)
    taken = code.edges().filter(((from, to)) => path.takes(code, from, to))
    expect Set.of(taken.map(((from, to)) => (code.blocks[from].label, code.blocks[to].label)))
      == Set.of(List.filled_by(whole.size - 1, at => (whole[at], whole[at + 1])))
  }
}

test "a run may use its last step, and no more" {
  expect run_with(countdown, 3, max_steps: 5).ending == :returned([6, 0])
  expect run_with(countdown, 3, max_steps: 4).ending == :stopped(:out_of_steps)
}

test "a run may use its last line, and enters no block that it hasn't the lines for" {
  code = parser.parse(countdown).program
  inputs: Map<Text, Int> = Map.of_pairs([("n", 3)])
  expect run(code, inputs, 100, max_lines: 12) == run(code, inputs, 100)

  (max_lines, block_count) = each((11, 4), (10, 3))
  expect run(code, inputs, 100, max_lines)
    == Run { ..run(code, inputs, block_count), ending: :stopped(:out_of_lines) }
}

test "a run stops at a fault" {
  expect run_with("a:\nx = 1 / n\nreturn", 0).ending == :stopped(:division_by_zero)
  expect run_with("a:\nx = n + 1\nreturn", greatest).ending == :stopped(:overflow)
  expect run_with("a:\nreturn n, x", 0).ending == :stopped(:no_value("x"))
}
