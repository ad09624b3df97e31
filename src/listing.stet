// Writes a program in the form that the parser reads, and names its parts for the report.
import ./program {
  Assignment, Block, BlockPurpose, Exit, Expression, LinePurpose, Operand, Program,
}

fn operand(written: Operand) -> Text {
  match written {
    :number(number) => "{number}"
    :variable(name) => name
  }
}

pub fn expression(written: Expression) -> Text {
  "{operand(written.left)} {written.operator.symbol} {operand(written.right)}"
}

pub fn edge(code: Program, from: Int, to: Int) -> Text {
  "{code.blocks[from].label} -> {code.blocks[to].label}"
}

fn assignment(written: Assignment) -> Text {
  match written.value {
    :operand(source) => "{written.target} = {operand(source)}"
    :expression(source) => "{written.target} = {expression(source)}"
  }
}

fn exit(code: Program, written: Exit) -> Text {
  match written {
    :jump(to) => "goto {code.blocks[to].label}"
    :branch(condition, yes, no) =>
      "if {operand(condition)} goto {code.blocks[yes].label} else {code.blocks[no].label}"
    :finish([]) => "return"
    :finish(results) => "return {results.map(result => operand(result)).join(", ")}"
  }
}

fn line_comment(purpose: LinePurpose) -> Text? {
  match purpose {
    :ordinary | :copy_of_saved => none
    :inserted => "inserted"
    :saved => "saved for reuse"
    :reused(was) => "was {expression(was.value)}"
  }
}

fn label_comment(purpose: BlockPurpose) -> Text? {
  match purpose {
    :ordinary => none
    :splits_edge => "splits an edge"
    :repeats(label) => "repeats {label}"
  }
}

fn line(text: Str, comment: Text?) -> Text {
  if comment is some(words) { "{text.pad_end(24)}  # {words}\n" } else { "{text}\n" }
}

fn annotated_block(code: Program, block: Block) -> Text {
  var text = line("{block.label}:", label_comment(block.purpose))
  for each in block.assignments {
    text.add(line("  {assignment(each)}", line_comment(each.purpose)))
  }

  text + "  {exit(code, block.exit)}\n"
}

// Adds a comment to each change, and puts a block that splits an edge just after its branch.
pub fn annotated(code: Program) -> Text {
  var text = ""
  for block in code.blocks {
    if block.purpose is :splits_edge { continue }
    text.add(annotated_block(code, block))
    for to in block.exit.successors() {
      next = code.blocks[to]
      if next.purpose is :splits_edge { text.add(annotated_block(code, next)) }
    }
  }

  text
}
