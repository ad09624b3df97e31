// Writes a program in the form that the parser reads.
import ./merging { Merged }
import ./optimizer { Optimized }
import ./program { Assignment, Block, Exit, Expression, LinePurpose, Operand, Program }

fn operand(written: Operand) -> Text {
  match written {
    :number(number) => "{number}"
    :variable(name) => name
  }
}

pub fn expression(written: Expression) -> Text {
  "{operand(written.left)} {written.operator.symbol} {operand(written.right)}"
}

fn assignment(written: Assignment) -> Text {
  match written.value {
    :operand(source) => "{written.target} = {operand(source)}"
    :expression(source) => "{written.target} = {expression(source)}"
  }
}

fn exit(code: Program, written: Exit) -> Text {
  match written {
    :jump(to) => "goto {code.blocks[to].label}"
    :branch(condition, yes, no) =>
      "if {operand(condition)} goto {code.blocks[yes].label} else {code.blocks[no].label}"
    :finish([]) => "return"
    :finish(results) => "return {results.map(result => operand(result)).join(", ")}"
  }
}

// Says what the optimizer did to make an assignment, if that needs saying.
fn remark(purpose: LinePurpose) -> Text? {
  match purpose {
    :ordinary | :copy_of_saved => none
    :inserted => "inserted"
    :saved => "saved for reuse"
    :reused(was) => "was {expression(was.value)}"
  }
}

fn line(text: Str, comment: Text?) -> Text {
  if comment is some(words) { "{text.pad_end(24)}  # {words}\n" } else { "{text}\n" }
}

fn body(code: Program, block: Block, has_comments: Bool) -> Text {
  var text = ""
  for each in block.assignments {
    text.add(line("  {assignment(each)}", if has_comments { remark(each.purpose) } else { none }))
  }

  text + "  {exit(code, block.exit)}\n"
}

fn heading(block: Block, repeated: Text?) -> Text {
  line("{block.label}:", repeated.map(label => "repeats {label}"))
}

// `repeats` has the label that a block repeats, by the position of each that's a copy.
pub fn plain(code: Program, repeats: Map<Int, Text> = Map()) -> Text {
  var text = ""
  for at, block in code.blocks {
    text.add(heading(block, repeats.get(at)))
    text.add(body(code, block, has_comments: false))
  }

  text
}

// Adds a comment to each change, and puts a block that splits an edge just after its branch. If
// there's a `merged`, its lines are printed in place of the optimizer's.
pub fn annotated(
  original: Program,
  optimized: Optimized,
  repeats: Map<Int, Text> = Map(),
  merged: Merged? = none,
) -> Text {
  code = merged?.program else optimized.program
  var text = ""
  for at, block in code.blocks[..original.blocks.size] {
    text.add(heading(block, repeats.get(at)) + body(code, block, has_comments: true))
    for to in block.exit.successors() {
      if to < original.blocks.size { continue }
      text.add(line("{code.blocks[to].label}:", "splits an edge"))
      text.add(body(code, code.blocks[to], has_comments: true))
    }
  }

  text
}
