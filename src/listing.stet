// Writes a program in the form that the parser reads.
import ./program { Assignment, Exit, Expression, Operand, Program }

fn operand(written: Operand) -> Text {
  match written {
    :number(number) => "{number}"
    :variable(name) => name
  }
}

pub fn expression(written: Expression) -> Text {
  "{operand(written.left)} {written.operator.symbol} {operand(written.right)}"
}

fn assignment(written: Assignment) -> Text {
  match written.value {
    :operand(source) => "{written.target} = {operand(source)}"
    :expression(source) => "{written.target} = {expression(source)}"
  }
}

fn exit(code: Program, written: Exit) -> Text {
  match written {
    :jump(to) => "goto {code.blocks[to].label}"
    :branch(condition, yes, no) =>
      "if {operand(condition)} goto {code.blocks[yes].label} else {code.blocks[no].label}"
    :finish([]) => "return"
    :finish(results) => "return {results.map(result => operand(result)).join(", ")}"
  }
}

pub fn plain(code: Program) -> Text {
  var text = ""
  for block in code.blocks {
    text.add("{block.label}:\n")
    for each in block.assignments { text.add("  {assignment(each)}\n") }
    text.add("  {exit(code, block.exit)}\n")
  }

  text
}
