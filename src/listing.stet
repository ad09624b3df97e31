// Writes a program in the form that the parser reads.
import ./merging { Merged }
import ./optimizer { Move, Optimized, is_saved }
import ./program { Assignment, Block, Exit, Expression, Operand, Program }

fn operand(written: Operand) -> Text {
  match written {
    :number(number) => "{number}"
    :variable(name) => name
  }
}

pub fn expression(written: Expression) -> Text {
  "{operand(written.left)} {written.operator.symbol} {operand(written.right)}"
}

fn assignment(written: Assignment) -> Text {
  match written.value {
    :operand(source) => "{written.target} = {operand(source)}"
    :expression(source) => "{written.target} = {expression(source)}"
  }
}

fn exit(code: Program, written: Exit) -> Text {
  match written {
    :jump(to) => "goto {code.blocks[to].label}"
    :branch(condition, yes, no) =>
      "if {operand(condition)} goto {code.blocks[yes].label} else {code.blocks[no].label}"
    :finish([]) => "return"
    :finish(results) => "return {results.map(result => operand(result)).join(", ")}"
  }
}

// Says what the optimizer did to make this assignment, if anything.
fn remark(moves: [Move], assignments: [Assignment], index: Int) -> Text? {
  written = assignments[index]
  if moves.any(move => move.temporary == written.target) {
    return if is_saved(assignments, index) { "saved for reuse" } else { "inserted" }
  }

  move = try moves.first_where(each => written.value == :operand(:variable(each.temporary)))
  is_just_saved = index > 0 and assignments[index - 1].target == move.temporary
  if is_just_saved { none } else { "was {expression(move.plan.expression)}" }
}

// Returns a remark for each of these assignments that's left once temporaries have been merged into
// `variables`.
fn remarks(moves: [Move], variables: Map<Text, Text>, assignments: [Assignment]) -> List<Text?> {
  var found = List<Text?>()
  for index in 0..assignments.size {
    is_dropped = index > 0
      and variables.has(assignments[index - 1].target)
      and is_saved(assignments, index - 1)
    if not is_dropped { found.push(remark(moves, assignments, index)) }
  }

  found
}

fn line(text: Str, comment: Text?) -> Text {
  if comment is some(words) { "{text.pad_end(24)}  # {words}\n" } else { "{text}\n" }
}

// `comments` has an item for each assignment.
fn body(code: Program, block: Block, comments: [Text?]) -> Text {
  var text = ""
  for index, each in block.assignments { text.add(line("  {assignment(each)}", comments[index])) }

  text + "  {exit(code, block.exit)}\n"
}

// Only the temporaries show what each line is for, so the comments come from before any merging.
fn annotated_body(optimized: Optimized, merged: Merged?, at: Int) -> Text {
  code = merged?.program else optimized.program
  variables = merged?.variables else Map()
  comments = remarks(optimized.moves, variables, optimized.program.blocks[at].assignments)
  body(code, code.blocks[at], comments)
}

fn heading(block: Block, repeated: Text?) -> Text {
  line("{block.label}:", repeated.map(label => "repeats {label}"))
}

// `repeats` has the label that a block repeats, by the position of each that's a copy.
pub fn plain(code: Program, repeats: Map<Int, Text> = Map()) -> Text {
  var text = ""
  for at, block in code.blocks {
    text.add(heading(block, repeats.get(at)))
    text.add(body(code, block, List.filled(block.assignments.size, none)))
  }

  text
}

// Adds a comment to each change, and puts a block that splits an edge just after its branch. If
// there's a `merged`, its lines are printed in place of the optimizer's.
pub fn annotated(
  original: Program,
  optimized: Optimized,
  repeats: Map<Int, Text> = Map(),
  merged: Merged? = none,
) -> Text {
  code = optimized.program
  var text = ""
  for at, block in code.blocks[..original.blocks.size] {
    text.add(heading(block, repeats.get(at)) + annotated_body(optimized, merged, at))
    for to in block.exit.successors() {
      if to < original.blocks.size { continue }
      text.add(line("{code.blocks[to].label}:", "splits an edge"))
      text.add(annotated_body(optimized, merged, to))
    }
  }

  text
}
