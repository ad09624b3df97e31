// Writes a program in the form that the parser reads.
import ./optimizer { Move, Optimized, is_saved }
import ./program { Assignment, Block, Exit, Expression, Operand, Program }

fn operand(written: Operand) -> Text {
  match written {
    :number(number) => "{number}"
    :variable(name) => name
  }
}

pub fn expression(written: Expression) -> Text {
  "{operand(written.left)} {written.operator.symbol} {operand(written.right)}"
}

fn assignment(written: Assignment) -> Text {
  match written.value {
    :operand(source) => "{written.target} = {operand(source)}"
    :expression(source) => "{written.target} = {expression(source)}"
  }
}

fn exit(code: Program, written: Exit) -> Text {
  match written {
    :jump(to) => "goto {code.blocks[to].label}"
    :branch(condition, yes, no) =>
      "if {operand(condition)} goto {code.blocks[yes].label} else {code.blocks[no].label}"
    :finish([]) => "return"
    :finish(results) => "return {results.map(result => operand(result)).join(", ")}"
  }
}

// Says what the optimizer did to make this assignment, if anything.
fn remark(moves: [Move], assignments: [Assignment], index: Int) -> Text? {
  written = assignments[index]
  if moves.any(move => move.temporary == written.target) {
    return if is_saved(assignments, index) { "saved for reuse" } else { "inserted" }
  }

  move = try moves.first_where(each => written.value == :operand(:variable(each.temporary)))
  is_just_saved = index > 0 and assignments[index - 1].target == move.temporary
  if is_just_saved { none } else { "was {expression(move.plan.expression)}" }
}

fn line(text: Str, comment: Text?) -> Text {
  if comment is some(words) { "{text.pad_end(24)}  # {words}\n" } else { "{text}\n" }
}

fn body(code: Program, moves: [Move], block: Block) -> Text {
  var text = ""
  for index, each in block.assignments {
    text.add(line("  {assignment(each)}", remark(moves, block.assignments, index)))
  }

  text + "  {exit(code, block.exit)}\n"
}

fn heading(block: Block, repeated: Text?) -> Text {
  line("{block.label}:", repeated.map(label => "repeats {label}"))
}

// `repeats` has the label that a block repeats, by the position of each that's a copy.
pub fn plain(code: Program, repeats: Map<Int, Text> = Map()) -> Text {
  var text = ""
  for at, block in code.blocks {
    text.add(heading(block, repeats.get(at)) + body(code, [], block))
  }

  text
}

// Adds a comment to each change, and puts a block that splits an edge just after its branch.
pub fn annotated(original: Program, optimized: Optimized, repeats: Map<Int, Text> = Map()) -> Text {
  code = optimized.program
  var text = ""
  for at, block in code.blocks[..original.blocks.size] {
    text.add(heading(block, repeats.get(at)) + body(code, optimized.moves, block))
    for to in block.exit.successors() {
      if to < original.blocks.size { continue }
      text.add(line("{code.blocks[to].label}:", "splits an edge"))
      text.add(body(code, optimized.moves, code.blocks[to]))
    }
  }

  text
}
