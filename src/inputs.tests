import random
import ./generated
import ./liveness
import ./parser
import ./program

test "an input is a variable that some path reads before it's assigned" {
  source = "e:\nx = 1\nn = n + x\nif c goto l else j\nl:\ny = 2\ngoto j\nj:\nz = 3\nreturn y, z"
  expect sorted_names(parser.parse(source).program.blocks) == ["c", "n", "y"]
}

fn check_inputs(blocks: [Block]) {
  expect sorted_names(blocks)
    == program.variables_in(blocks)
      .keys()
      .filter(name => { liveness.at_starts(blocks, name)[0] })
      .sorted()
}

test "the inputs are the variables that are live at the start, taken one by one" (seed: u64) {
  for code in generated.programs_with_loops(seed, count: 3) { check_inputs(code.blocks) }
}

test "the inputs are the variables that are live at the start, even past 64 of them" (seed: u64) {
  var rng = random.new(seed), lines = List<Text>()
  for _ in 0..20 {
    lines.push(List.filled_by(20, _ => "v{rng.below(200)} = v{rng.below(200)}").join("\n"))
  }

  check_inputs(parser.parse(generated.random_source(edit rng, 12, lines)).program.blocks)
}
