// Random programs for tests. They use few variables and expressions, so that those often repeat.
import random
import ./parser
import ./program { Program }

// `i` counts down, so that loops go round a few times and end. `t1` is a name that the optimizer
// might want for itself.
const assignments: List<Text> = [
  "x = a + b", "y = a + b", "x = a + b", "t1 = a + b", "a = a + b", "y = a / b", "t1 = a / b",
  "x = x * y", "a = y", "b = 2", "b = b - 1", "i = i - 1", "p = i > 0",
]

const conditions: List<Text> = ["p", "q", "i", "b", "x"]

pub fn random_program(edit rng: random.Rng, max_blocks: Int) -> Program {
  parser.parse(random_source(edit rng, max_blocks)).program
}

// It may have blocks that no path reaches, and jumps back to the first.
pub fn random_source(edit rng: random.Rng, max_blocks: Int, lines: [Text] = assignments) -> Text {
  count = rng.between(1, max_blocks)
  var source = ""
  for at in 0..count {
    source.add("b{at}:\n")
    for _ in 0..rng.below(4) { source.add("{lines[rng.below(lines.size)]}\n") }

    kind = rng.below(10)
    if at == count - 1 or kind == 0 {
      source.add("return a, b, x, y, t1\n")
      continue
    }

    onward = rng.between(at + 1, min(at + 2, count - 1))
    other = if rng.chance(0.6) { rng.between(at + 1, count - 1) } else { rng.below(count) }
    condition = conditions[rng.below(conditions.size)]
    source.add(match kind {
      1 => "goto b{other}\n"
      2..=4 => "goto b{onward}\n"
      5..=7 => "if {condition} goto b{other} else b{onward}\n"
      else => "if {condition} goto b{onward} else b{other}\n"
    })
  }

  source
}

// Several expressions compete for `x`, which other lines overwrite, copy and calculate with.
const crowded_assignments: List<Text> = [
  "x = a + b", "x = a + b", "x = a + b", "y = a + b", "x = a / b", "x = a / b", "y = a / b",
  "y = x * 2", "y = x * 2", "x = x * 2", "x = x", "x = y", "y = x", "a = y", "i = i - 1",
]

// It doesn't always return `x`, so that an inserted line is often free to overwrite it.
pub fn crowded_source(edit rng: random.Rng, max_blocks: Int) -> Text {
  results = ["a", "a, y", "x, y"][rng.below(3)]
  random_source(edit rng, max_blocks, crowded_assignments).replace("a, b, x, y, t1", results)
}

// Two roads save values in `x`, and meet at a block that wants several of them. So lines are often
// inserted while another value is waiting.
pub fn diamond_source(edit rng: random.Rng) -> Text {
  var source = "e:\nif p goto l else r\n"
  for (label, ending) in [("l", "goto j"), ("r", "goto j"), ("j", "return y")] {
    source.add("{label}:\n")
    for _ in 0..rng.between(1, 3) {
      source.add(match rng.below(3) {
        0 => "y = x * 2\n"
        else => "{if label == "j" { "y" } else { "x" }} = a {["+", "/"][rng.below(2)]} b\n"
      })
    }

    source.add("{ending}\n")
  }

  source
}

// Has one expression, many empty blocks and jumps in any direction. So it often has what the
// programs above seldom do: a loop that leaves the value alone, or one with no way out.
pub fn tangled_program(edit rng: random.Rng, max_blocks: Int) -> Program {
  count = rng.between(2, max_blocks)
  var source = ""
  for at in 0..count {
    source.add("b{at}:\n")
    for _ in 0..2 {
      if rng.chance(0.2) { source.add("x = a + b\n") }
      if rng.chance(0.05) { source.add("a = a + b\n") }
      if rng.chance(0.05) { source.add("b = 2\n") }
    }

    (one, other) = (rng.between(min(at + 1, count - 1), count - 1), rng.below(count))
    source.add(match rng.below(10) {
      0..=7 if at == count - 1 => "return a, b, x\n"
      0..=1 => "goto b{other}\n"
      else => "if {conditions[rng.below(conditions.size)]} goto b{one} else b{other}\n"
    })
  }

  parser.parse(source).program
}

// Returns `count` programs of each kind.
pub fn programs(seed: u64, count: Int, max_blocks: Int) -> List<Program> {
  var rng = random.new(seed), made = List<Program>()
  for _ in 0..count {
    made.push(random_program(edit rng, max_blocks))
    made.push(tangled_program(edit rng, max_blocks))
  }

  made
}

// The blocks of a program that's being written, each as its text.
type Draft { blocks: List<Text> = [], label_count: Int = 0 }

// Some labels are those that a block's copy might want for itself.
fn Draft.new_label(edit self, edit rng: random.Rng) -> Text {
  @label_count += 1
  if rng.chance(0.1) { "b{@label_count - 1}_again" } else { "b{@label_count}" }
}

fn Draft.add_block(edit self, edit rng: random.Rng, ending: Str, label: Str) {
  var text = "{label}:\n"
  for _ in 0..rng.below(3) { text.add("{assignments[rng.below(assignments.size)]}\n") }
  @blocks.push("{text}{ending}\n")
}

fn branch(edit rng: random.Rng, one: Str, other: Str) -> Text {
  (yes, no) = if rng.chance(0.5) { (one, other) } else { (other, one) }
  "if {conditions[rng.below(conditions.size)]} goto {yes} else {no}"
}

// Adds up to `size` statements that go on to `next`, and returns the label that they start at.
// `escapes` are where a `break` or a `continue` could go.
fn Draft.add_statements(
  edit self,
  edit rng: random.Rng,
  size: Int,
  next: Text,
  escapes: List<Text>,
) -> Text {
  if size == 0 { return next }
  inner_size = rng.below(size)
  rest = @add_statements(edit rng, size - 1 - inner_size, next, escapes)
  label = @new_label(edit rng)
  ending = if rng.chance(0.6) {
    var inside = @add_statements(edit rng, inner_size, label, escapes + [label, rest])
    for _ in 0..rng.between(1, 2) {
      earlier = @new_label(edit rng)
      exit = if inside == label { "goto {label}" } else { branch(edit rng, inside, rest) }
      @add_block(edit rng, exit, earlier)
      inside = earlier
    }

    branch(edit rng, inside, rest)
  } else {
    other = if rng.chance(0.5) { rest } else { escapes[rng.below(escapes.size)] }
    branch(edit rng, @add_statements(edit rng, inner_size, rest, escapes), other)
  }

  @add_block(edit rng, ending, label)
  label
}

// Has while loops, in a row and inside each other, and its blocks are written in no order.
pub fn while_source(edit rng: random.Rng, max_statements: Int) -> Text {
  var draft = Draft {}
  draft.add_block(edit rng, "return a, b, x, y, t1", "done")
  draft.add_block(edit rng, "goto spin", "spin")
  _ = draft.add_statements(edit rng, rng.between(1, max_statements), "done", ["done", "spin"])
  first = draft.blocks.pop() else panic("there's a statement")
  rng.shuffle(edit draft.blocks)
  first + draft.blocks.join("")
}

// Returns `count` programs of while loops, and as many of each other kind.
pub fn programs_with_loops(seed: u64, count: Int) -> List<Program> {
  var rng = random.new(seed), made = programs(seed, count, max_blocks: 9)
  for _ in 0..count {
    made.push(parser.parse(while_source(edit rng, max_statements: 5)).program)
  }

  made
}

pub fn random_inputs(edit rng: random.Rng) -> Map<Text, Int> {
  var inputs = Map<Text, Int>()
  for name in ["a", "b", "x", "y", "t1", "i", "p", "q"] {
    // Now and then a variable has no value, or one that overflows.
    match rng.below(60) {
      0 => {}
      1 => inputs[name] = Int.max_value()
      else => inputs[name] = rng.between(-1, if name == "p" or name == "q" { 0 } else { 3 })
    }
  }

  inputs
}

// A run on these often has several faults ahead of it.
pub fn faulty_inputs(edit rng: random.Rng) -> Map<Text, Int> {
  var inputs = random_inputs(edit rng)
  for name in ["a", "b", "x", "y", "i"] {
    match rng.below(4) {
      0 => _ = inputs.swap_remove(name)
      1 => inputs[name] = Int.max_value()
      2 => inputs[name] = 0
      else => {}
    }
  }

  inputs
}
