// Reads a program's text, which has one label, assignment or jump on each line.
import scan { Scanner }
import ./program { Assignment, Block, Exit, Expression, Operand, Operator, Value }
import ./routes
import ./tidying { Tidied }

pub data Mistake { line: Int, message: Text }

const name_characters = ascii_set_where(c => c is 'a'..='z' | 'A'..='Z' | '0'..='9' | '_')
const keywords: List<Text> = ["if", "goto", "else", "return"]

// A line that isn't blank, without its comment.
type Line { number: Int, scanner: Scanner }

fn Line.mistake(self, message: Str) -> Mistake { Mistake { line: @number, message } }

fn Line.eat_keyword(edit self, keyword: Str) -> Bool {
  @scanner.eat_keyword(keyword, name_characters)
}

fn Line.is_at_end(edit self) -> Bool { @scanner.skip_to_token() is none }

fn Line.expect_end(edit self) {
  if not @is_at_end() { fail @mistake("unexpected '{@scanner.rest}'") }
}

fn Line.name(edit self, expected: Str) -> Text {
  word: Text = @scanner.eat_word(name_characters)
  if word.is_empty() or word[0].is_digit() { fail @mistake("expected {expected}") }
  if keywords.has(word) {
    fail @mistake("expected {expected}, but '{word}' is a keyword")
  }

  word
}

fn Line.operand(edit self) -> Operand {
  sign = if @scanner.eat_token("-") { "-" } else { "" }
  if not (@scanner.skip_to_token() is some(first) and first.is_digit()) {
    if sign == "-" {
      fail @mistake("expected a number after '-' (to negate x, write 0 - x)")
    }

    return :variable(@name("a variable or a number"))
  }

  word = "{sign}{@scanner.eat_word(name_characters)}"
  :number(word.to_int() else fail @mistake("'{word}' isn't a whole number that fits in 64 bits"))
}

// The table has `<=` before `<`, so the longer symbol wins.
fn Line.operator(edit self) -> Operator? {
  for operator in Operator.all {
    if @scanner.eat_token(operator.symbol) { return operator }
  }

  none
}

fn Line.value(edit self) -> Value {
  left = @operand()
  operator = @operator() else return :operand(left)
  right = @operand()
  if @operator() is not none { fail @mistake("an assignment can have only one operator") }
  :expression(Expression { left, operator, right })
}

fn Line.assignment(edit self) -> Assignment {
  target = @name("a label, an assignment, 'goto', 'if' or 'return'")
  if not @scanner.eat_token("=") { fail @mistake("expected '=' or ':' after '{target}'") }
  Assignment { target, value: @value() }
}

// Reads what a branch tests or a return gives. Only an assignment can calculate.
fn Line.lone_operand(edit self) -> Operand {
  operand = @operand()
  if @operator() is not none {
    fail @mistake("assign this calculation to a variable first, and use that here")
  }

  operand
}

fn Line.target(edit self, positions: Map<Text, Int>) -> Int {
  label = @name("a label")
  positions.get(label) else fail @mistake("no block is labeled '{label}'")
}

// Returns none if the line doesn't begin as a jump or a return does.
fn Line.exit(edit self, positions: Map<Text, Int>) -> Exit? {
  if @eat_keyword("goto") { return :jump(@target(positions)) }

  if @eat_keyword("if") {
    condition = @lone_operand()
    if not @eat_keyword("goto") { fail @mistake("expected 'goto' after the condition") }
    yes = @target(positions)
    if not @eat_keyword("else") { fail @mistake("expected 'else' and a second label") }
    return :branch(condition, yes, @target(positions))
  }

  if not @eat_keyword("return") { return none }
  if @is_at_end() { return :finish([]) }
  var results: List<Operand> = [@lone_operand()]
  while @scanner.eat_token(",") { results.push(@lone_operand()) }
  :finish(results)
}

// A label and the lines below it, which are read once all the labels are known.
type Section { label: Text, line_number: Int, lines: List<Line> = [] }

fn split_at_labels(source: Str) -> List<Section> {
  var sections = List<Section>()
  for index, whole_line in source.lines() {
    text = whole_line.cut('#').0.trim()
    if text.is_empty() { continue }
    var line = Line { number: index + 1, scanner: scan.new(text) }
    if text.has(':') {
      label = line.name("a label")
      if not line.scanner.eat_token(":") or not line.is_at_end() {
        fail line.mistake("a label is one name and a colon, on a line of its own")
      }

      sections.push(Section { label, line_number: line.number })
    } else {
      if sections.is_empty() { fail line.mistake("begin with a label, such as 'entry:'") }
      sections[sections.size - 1].lines.push(line)
    }
  }

  sections
}

fn Section.block(take self, positions: Map<Text, Int>) -> Block {
  claim if succeeds { result.label == old @label }

  var assignments = List<Assignment>(), exit: Exit? = none
  for edit line in @lines {
    if exit is not none {
      fail line.mistake("block '{@label}' has ended, so this needs a label")
    }

    exit = line.exit(positions)
    if exit is none { assignments.push(line.assignment()) }
    line.expect_end()
  }

  ending = exit else fail Mistake {
    line: @line_number,
    message: "block '{@label}' has to end with 'goto', 'if' or 'return'",
  }

  Block { label: @label, assignments, exit: ending }
}

// Returns the blocks just as they're written.
pub fn read_blocks(source: Str) -> List<Block> {
  claim if succeeds { program.are_labels_distinct(result) }

  sections = split_at_labels(source.trim_prefix("\u{feff}"))
  if sections.is_empty() {
    fail Mistake { line: 1, message: "the program has no blocks" }
  }

  var positions = Map<Text, Int>()
  for at, section in sections {
    invariant every done in 0..at { positions.get(sections[done].label) == done }

    if positions.put(section.label, at) is not none {
      fail Mistake { line: section.line_number, message: "'{section.label}' labels two blocks" }
    }
  }

  sections.map(section => (copy section).block(positions))
}

pub fn parse(source: Str) -> Tidied {
  claim if succeeds and read_blocks(source) returns written { result.runs_as(written) }
  claim if succeeds { routes.are_all_reachable(result.program.blocks) }
  claim if succeeds { program.are_labels_distinct(result.program.blocks) }

  tidying.tidy(read_blocks(source))
}
