// The language that the optimizer works on: blocks of three-address assignments, joined by jumps.

pub table Operator | symbol: Str {
  add              | "+"
  subtract         | "-"
  multiply         | "*"
  divide           | "/"
  remainder        | "%"
  equal            | "=="
  not_equal        | "!="
  at_most          | "<="
  at_least         | ">="
  less             | "<"
  greater          | ">"
}

pub type Operand = number(Int) | variable(Text)
pub data Expression { left: Operand, operator: Operator, right: Operand }
pub type Value = operand(Operand) | expression(Expression)

// Why a line is in a program. The optimizer says so as it makes the line, and no run depends on it.
pub type LinePurpose =
  | ordinary
  | inserted  // It calculates a value on an edge that lacked it.
  | saved  // It calculates a line's value into a temporary, for reuse.
  | copy_of_saved  // It follows that line, and gives the value to the line's own target.
  | reused(Frozen<Expression>)  // It copies a known value. The pointer keeps every line small.

pub data Assignment { target: Text, value: Value, purpose: LinePurpose = :ordinary }

// How a block ends. A jump holds its target's position in the program, and a branch takes its first
// target unless the condition is 0.
pub type Exit = jump(Int) | branch(Operand, Int, Int) | finish(List<Operand>)

// Why a block is in a program. A copy that rotating made has the label of the block that it
// repeats.
pub type BlockPurpose = ordinary | splits_edge | repeats(Text)

pub data Block {
  label: Text,
  assignments: List<Assignment>,
  exit: Exit,
  purpose: BlockPurpose = :ordinary,
}

// Counts its assignments and its ending.
pub fn Block.line_count(self) -> Int { @assignments.size + 1 }

// A run starts at the first block. No jump leads back there, so every other block has an edge
// before it on which to place a calculation.
pub data Program { blocks: List<Block> }
  where blocks.size > 0, every block in blocks { block.exit.stays_within(blocks.size) }

pub fn Operand.is_variable(self, name: Str) -> Bool { self is :variable(own) and own == name }

pub fn Expression.reads(self, name: Str) -> Bool {
  @left.is_variable(name) or @right.is_variable(name)
}

pub fn Value.reads(self, name: Str) -> Bool {
  match self {
    :operand(operand) => operand.is_variable(name)
    :expression(expression) => expression.reads(name)
  }
}

pub fn Assignment.evaluates(self, expression: Expression) -> Bool {
  @value is :expression(own) and own == expression
}

// An assignment kills an expression if it assigns to one of its operands.
pub fn Assignment.kills(self, expression: Expression) -> Bool { expression.reads(@target) }

pub fn Value.operands(self) -> List<Operand> {
  match self {
    :operand(operand) => [operand]
    :expression(expression) => [expression.left, expression.right]
  }
}

pub fn Exit.operands(self) -> List<Operand> {
  match self {
    :jump(_) => []
    :branch(condition, _, _) => [condition]
    :finish(results) => results
  }
}

pub fn Exit.reads(self, name: Str) -> Bool { @operands().any(operand => operand.is_variable(name)) }

fn Exit.stays_within(self, block_count: Int) -> Bool {
  match self {
    :jump(to) => 0 < to < block_count
    :branch(_, yes, no) => 0 < yes < block_count and 0 < no < block_count
    :finish(_) => true
  }
}

pub spec fn Exit.leads_to(self, to: Int) -> Bool {
  match self {
    :jump(only) => to == only
    :branch(_, yes, no) => to == yes or to == no
    :finish(_) => false
  }
}

// Returns each block that can come next, once.
pub fn Exit.successors(self) -> List<Int> {
  claim every to: Int { result.has(to) == @leads_to(to) }
  claim result.is_empty() == (self is :finish(_))

  match self {
    :jump(to) => [to]
    :branch(_, yes, no) => if yes == no { [yes] } else { [yes, no] }
    :finish(_) => []
  }
}

// Returns each edge once, as the positions of the blocks that it leaves and enters.
pub fn Program.edges(self) -> List<(Int, Int)> {
  claim every from: Int {
    every to: Int {
      result.has((from, to)) == (0 <= from < @blocks.size and @blocks[from].exit.leads_to(to))
    }
  }

  var edges = List<(Int, Int)>()
  for from, block in @blocks {
    for to in block.exit.successors() { edges.push((from, to)) }
  }

  edges
}

// Returns, for each block, the blocks that can come just before it.
pub fn Program.predecessors(self) -> List<List<Int>> {
  claim result.size == @blocks.size
  claim every to, sources in result {
    every from: Int {
      sources.has(from) == (0 <= from < @blocks.size and @blocks[from].exit.leads_to(to))
    }
  }

  var sources = List.filled(@blocks.size, List<Int>())
  for from, block in @blocks {
    targets = block.exit.successors()
    for done, to in targets {
      invariant every at, listed in sources {
        every other: Int {
          listed.has(other)
            == ((0 <= other < from and @blocks[other].exit.leads_to(at))
              or (other == from and targets[..done].has(at)))
        }
      }

      sources[to].push(from)
    }
  }

  sources
}

// A printed jump names its target by its label, so no two blocks may share one.
pub spec fn are_labels_distinct(blocks: [Block]) -> Bool {
  every i, one in blocks {
    every j, other in blocks { i == j or one.label != other.label }
  }
}

pub spec fn Assignment.mentions(self, name: Text) -> Bool { @target == name or @value.reads(name) }

pub spec fn Exit.mentions(self, name: Text) -> Bool {
  match self {
    :jump(_) => false
    :branch(condition, _, _) => condition.is_variable(name)
    :finish(results) => any operand in results { operand.is_variable(name) }
  }
}

pub spec fn Block.mentions(self, name: Text) -> Bool {
  @exit.mentions(name) or any assignment in @assignments { assignment.mentions(name) }
}

pub spec fn Program.mentions(self, name: Text) -> Bool {
  any block in @blocks { block.mentions(name) }
}

pub spec fn Program.mentions_operands(self, expression: Expression) -> Bool {
  (if expression.left is :variable(name) { @mentions(name) } else { true })
    and (if expression.right is :variable(name) { @mentions(name) } else { true })
}

pub spec fn Program.evaluates(self, expression: Expression) -> Bool {
  any block in @blocks {
    any assignment in block.assignments { assignment.evaluates(expression) }
  }
}

// Returns each expression once, in the order that they first appear.
pub fn Program.expressions(self) -> List<Expression> {
  claim every i, one in result {
    every j, other in result { i == j or one != other }
  }

  claim every expression in result { @mentions_operands(expression) }
  claim every expression: Expression {
    if @evaluates(expression) { result.has(expression) }
  }

  var found = Set<Expression>()
  for block in @blocks {
    invariant every expression in found { @mentions_operands(expression) }

    for assignment in block.assignments {
      if assignment.value is :expression(expression) { found.add(expression) }
    }
  }

  found.keys()
}

// Returns every variable that the blocks assign or read.
pub fn variables_in(blocks: [Block]) -> Set<Text> {
  claim every name: Text {
    if any block in blocks { block.mentions(name) } { result.has(name) }
  }

  var names = Set<Text>()
  for block in blocks { block.add_variables_to(edit names) }

  names
}

fn Block.add_variables_to(self, edit names: Set<Text>) {
  claim every name: Text {
    if (old names).has(name) or @mentions(name) { names.has(name) }
  }

  for at, assignment in @assignments {
    invariant every name: Text {
      if (old names).has(name) { names.has(name) }
    }

    invariant every name: Text {
      every earlier in @assignments[..at] {
        if earlier.mentions(name) { names.has(name) }
      }
    }

    add_variables(edit names, assignment.value.operands())
    names.add(assignment.target)
  }

  add_variables(edit names, @exit.operands())
}

fn add_variables(edit names: Set<Text>, operands: [Operand]) {
  claim every name: Text {
    if (old names).has(name) { names.has(name) }
  }

  claim every operand in operands {
    if operand is :variable(name) { names.has(name) }
  }

  for operand in operands {
    if operand is :variable(name) { names.add(name) }
  }
}

// Returns `wanted`, or if that's taken, the first of `wanted_2`, `wanted_3` and so on that's free.
pub fn unused_name(wanted: Str, taken: Set<Text>) -> Text {
  claim not taken.has(result)

  var name: Text = wanted, number = 1
  while taken.has(name) {
    number += 1
    name = "{wanted}_{number}"
  }

  name
}

expect unused_name("t", Set.of(["u"])) == "t"
expect unused_name("t", Set.of(["t", "t_2"])) == "t_3"
