import random
import ./generated
import ./parser

fn live_at_starts(source: Str) -> List<Bool> {
  at_starts(parser.parse(source.replace("; ", "\n")).program.blocks, "x")
}

test live_at_starts {
  "e:; x = x + 1; goto z; z:; return"                     => [true, false]
  "e:; x = 1; goto z; z:; return x"                       => [false, true]
  "e:; if x goto z else z; z:; return 1"                  => [true, false]
  "e:; if c goto l else z; l:; goto l; z:; y = x; return" => [true, false, true]
}

fn check_inputs(blocks: [Block]) {
  expect inputs(blocks).sorted()
    == program.variables_in(blocks).keys().filter(name => { at_starts(blocks, name)[0] }).sorted()
}

test "the inputs are the variables that are live at the start, taken one by one" (seed: u64) {
  for code in generated.programs_with_loops(seed, count: 3) { check_inputs(code.blocks) }
}

test "so they are when there are more than 64" (seed: u64) {
  var rng = random.new(seed), lines = List<Text>()
  for _ in 0..20 {
    lines.push(List.filled_by(20, _ => "v{rng.below(200)} = v{rng.below(200)}").join("\n"))
  }

  check_inputs(parser.parse(generated.random_source(edit rng, 12, lines)).program.blocks)
}
