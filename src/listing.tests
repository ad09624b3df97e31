import random
import ./analysis { Loops }
import ./generated
import ./machine
import ./optimizer
import ./parser
import ./program

// Has no comments, and every block in its own position.
pub fn plain(code: Program) -> Text { annotated(program.without_purposes(code)) }

test "each change has a comment, and a split edge follows its branch" {
  source = "e:\nif c goto l else j\nl:\nx = a + b\nz = a + b\ngoto j\nj:\ny = a + b\nreturn y"
  code = parser.parse(source).program
  expect annotated(optimizer.optimize(code, :may_not_end).program) == """
    e:
      if c goto l else e_to_j
    e_to_j:                   # splits an edge
      t1 = a + b              # inserted
      goto j
    l:
      t1 = a + b              # saved for reuse
      x = t1
      z = t1                  # was a + b
      goto j
    j:
      y = t1                  # was a + b
      return y

    """
}

test "the annotated program reads back, and runs as the new one does" (seed: u64, loops: Loops) {
  var rng = random.new(seed)
  code = generated.random_program(edit rng, max_blocks: 10)
  optimized = optimizer.optimize(code, loops)
  read_back = parser.parse(annotated(optimized.program)).program
  expect read_back.blocks.size == optimized.program.blocks.size
  for _ in 0..5 {
    inputs = generated.random_inputs(edit rng)
    printed = machine.run(read_back, inputs, 50)
    expected = machine.run(optimized.program, inputs, 50)
    expect printed.ending == expected.ending and printed.evaluations == expected.evaluations
  }
}

// Takes back each change, going by its comment alone.
fn undone(annotated_text: Str) -> Text {
  var lines = List<Text>(), saved: Text? = none, is_in_split = false
  for whole in annotated_text.lines() {
    (written, comment) = whole.cut('#')
    (text, words) = (written.trim_end(), (comment else "").trim())
    target = text.cut('=').0
    if words == "splits an edge" {
      is_in_split = true
      lines.push(text)
    } else if is_in_split and text.starts_with("  goto ") {
      // The branch is above any blocks that split its edges.
      label = (lines.pop() else "").trim_suffix(":")
      branch = lines.pop() else ""
      next = text.trim_prefix("  goto ")
      lines.push(
        "  " + branch.words().map(word => if word == label { next } else { word }).join(" ")
      )
      is_in_split = false
    } else if words == "saved for reuse" {
      saved = "{text.cut('=').1 else ""}"
    } else if words.strip_prefix("was") is some(value) {
      lines.push("{target}={value}")
    } else if saved.take() is some(value) {
      lines.push("{target}={value}")
    } else if words != "inserted" {
      lines.push(whole)
    }
  }

  lines.join("\n") + "\n"
}

test "taking back what the comments describe gives the old program" (seed: u64, loops: Loops) {
  for code in generated.programs(seed, count: 5, max_blocks: 9) {
    expect undone(annotated(optimizer.optimize(code, loops).program)) == plain(code)
  }
}

test "each temporary's comments name its own expression" {
  source = "e:\na = 1\ngoto l\nl:\nx = a + b\ny = a * b\nif c goto l else z\nz:\nreturn"
  code = parser.parse(source).program
  expect annotated(optimizer.optimize(code, :may_not_end).program).starts_with("""
    e:
      a = 1
      t1 = a + b              # inserted
      t2 = a * b              # inserted
      goto l
    l:
      x = t1                  # was a + b
      y = t2                  # was a * b
    """)
}
