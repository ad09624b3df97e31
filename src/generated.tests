// Random programs for tests. They use few variables and expressions, so that those often repeat.
import random
import ./parser
import ./program { Program }

// `i` counts down, so that loops go round a few times and end. `t1` is a name that the optimizer
// might want for itself.
const assignments: List<Text> = [
  "x = a + b", "y = a + b", "x = a + b", "t1 = a + b", "a = a + b", "y = a / b", "t1 = a / b",
  "x = x * y", "a = y", "b = 2", "b = b - 1", "i = i - 1", "p = i > 0",
]

const conditions: List<Text> = ["p", "q", "i", "b", "x"]

pub fn random_program(edit rng: random.Rng, max_blocks: Int) -> Program {
  parser.parse(random_source(edit rng, max_blocks)).program
}

// It may have blocks that no path reaches, and jumps back to the first.
pub fn random_source(edit rng: random.Rng, max_blocks: Int) -> Text {
  count = rng.between(1, max_blocks)
  var source = ""
  for at in 0..count {
    source.add("b{at}:\n")
    for _ in 0..rng.below(4) { source.add("{assignments[rng.below(assignments.size)]}\n") }

    kind = rng.below(10)
    if at == count - 1 or kind == 0 {
      source.add("return a, b, x, y, t1\n")
      continue
    }

    onward = rng.between(at + 1, min(at + 2, count - 1))
    other = if rng.chance(0.6) { rng.between(at + 1, count - 1) } else { rng.below(count) }
    condition = conditions[rng.below(conditions.size)]
    source.add(match kind {
      1 => "goto b{other}\n"
      2..=4 => "goto b{onward}\n"
      5..=7 => "if {condition} goto b{other} else b{onward}\n"
      else => "if {condition} goto b{onward} else b{other}\n"
    })
  }

  source
}

// Has one expression, many empty blocks and jumps in any direction. So it often has what the
// programs above seldom do: a loop that leaves the value alone, or one with no way out.
pub fn tangled_program(edit rng: random.Rng, max_blocks: Int) -> Program {
  count = rng.between(2, max_blocks)
  var source = ""
  for at in 0..count {
    source.add("b{at}:\n")
    for _ in 0..2 {
      if rng.chance(0.2) { source.add("x = a + b\n") }
      if rng.chance(0.05) { source.add("a = a + b\n") }
      if rng.chance(0.05) { source.add("b = 2\n") }
    }

    (one, other) = (rng.between(min(at + 1, count - 1), count - 1), rng.below(count))
    source.add(match rng.below(10) {
      0..=7 if at == count - 1 => "return a, b, x\n"
      0..=1 => "goto b{other}\n"
      else => "if {conditions[rng.below(conditions.size)]} goto b{one} else b{other}\n"
    })
  }

  parser.parse(source).program
}

// Returns `count` programs of each kind.
pub fn programs(seed: u64, count: Int, max_blocks: Int) -> List<Program> {
  var rng = random.new(seed), made = List<Program>()
  for _ in 0..count {
    made.push(random_program(edit rng, max_blocks))
    made.push(tangled_program(edit rng, max_blocks))
  }

  made
}

pub fn random_inputs(edit rng: random.Rng) -> Map<Text, Int> {
  var inputs = Map<Text, Int>()
  for name in ["a", "b", "x", "y", "t1", "i", "p", "q"] {
    // Now and then a variable has no value, or one that overflows.
    match rng.below(60) {
      0 => {}
      1 => inputs[name] = Int.max_value()
      else => inputs[name] = rng.between(-1, if name == "p" or name == "q" { 0 } else { 3 })
    }
  }

  inputs
}
