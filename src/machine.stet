// Runs a program, and counts the expressions that it evaluates.
import ./meaning
import ./program { Assignment, Expression, Operand, Operator, Program }

// Why a run stopped before it returned. A step is one visit to a block, however many lines that
// has.
pub type Fault = no_value(Text) | division_by_zero | overflow | out_of_steps | out_of_lines

pub type Ending = returned(List<Int>) | stopped(Fault)

// The report shows this many blocks of a path.
const max_blocks_kept = 12

// What's kept of the blocks that a run entered, by their positions. It takes the same room however
// long the run is. `size` and `line_count` are of the whole path.
pub type PathSummary {
  pub readonly first_blocks: List<Int> = [],
  pub readonly size: Int = 0,
  pub readonly line_count: Int = 0,
  last_block: Int? = none,

  // Whether the path took each edge, by its `edge_number`.
  is_taken: List<Bool>,
}

// Each block has two numbers for its edges. The second is for a branch's other target.
fn edge_number(code: Program, from: Int, to: Int) -> Int {
  2 * from + Int(code.blocks[from].exit is :branch(_, yes, _) and to != yes)
}

fn PathSummary.enter(edit self, code: Program, at: Int) {
  if @size < max_blocks_kept { @first_blocks.push(at) }
  if @last_block is some(from) { @is_taken[edge_number(code, from, at)] = true }
  @last_block = at
  @size += 1
  @line_count += code.blocks[at].line_count()
}

// `from` and `to` have to be one of the program's edges.
pub fn PathSummary.takes(self, code: Program, from: Int, to: Int) -> Bool {
  @is_taken[edge_number(code, from, to)]
}

// Its edges are just those that the program takes on these inputs.
pub spec fn PathSummary.has_edges_of(
  self,
  code: Program,
  inputs: Map<Text, Int>,
  max_steps: Int,
) -> Bool {
  @is_taken.size == 2 * code.blocks.size and every from, block in code.blocks {
    every to: Int {
      if block.exit.leads_to(to) {
        @takes(code, from, to)
          == meaning.takes_edge(code.blocks, 0, SpecMap.of(inputs), max_steps, from, to)
      }
    }
  }
}

// The edges that any of several paths through one program took.
pub type TakenEdges { is_taken: List<Bool> }

pub fn TakenEdges.new(code: Program) -> TakenEdges {
  TakenEdges { is_taken: List.filled(2 * code.blocks.size, false) }
}

// Returns whether the path took an edge that no earlier one did.
pub fn TakenEdges.add(edit self, path: PathSummary) -> Bool {
  var has_new = false
  for edge, is_taken in path.is_taken {
    if is_taken and not @is_taken[edge] {
      @is_taken[edge] = true
      has_new = true
    }
  }

  has_new
}

pub data Run { ending: Ending, path: PathSummary, evaluations: Map<Expression, Int> }

pub fn Run.count(self, expression: Expression) -> Int { @evaluations.get(expression) else 0 }

fn truth(is_true: Bool) -> Int {
  if is_true { 1 } else { 0 }
}

// Returns none if there's no answer that fits in 64 bits.
pub fn calculate(left: Int, operator: Operator, right: Int) -> Int? {
  claim never panics

  match operator {
    :add => left.checked_add(right)
    :subtract => left.checked_sub(right)
    :multiply => left.checked_mul(right)
    :divide => left.checked_div(right)
    // The least number's quotient by -1 overflows, but its remainder is still 0.
    :remainder => if right == 0 { none } else if right == -1 { 0 } else { left % right }
    :equal => truth(left == right)
    :not_equal => truth(left != right)
    :at_most => truth(left <= right)
    :at_least => truth(left >= right)
    :less => truth(left < right)
    :greater => truth(left > right)
  }
}

fn read(operand: Operand, variables: Map<Text, Int>) -> Int {
  spec expected = meaning.operand_value(operand, SpecMap.of(variables))
  claim if succeeds { expected == result } else { expected is none }

  match operand {
    :number(number) => number
    :variable(name) => variables.get(name) else fail Fault.no_value(name)
  }
}

fn evaluate(expression: Expression, variables: Map<Text, Int>) -> Int {
  spec expected = meaning.expression_value(expression, SpecMap.of(variables))
  claim if succeeds { expected == result } else { expected is none }

  left = read(expression.left, variables)
  right = read(expression.right, variables)
  calculate(left, expression.operator, right)
    else fail if right == 0 { Fault.division_by_zero } else { Fault.overflow }
}

fn read_all(operands: [Operand], variables: Map<Text, Int>) -> List<Int> {
  spec expected = meaning.values_of(operands, SpecMap.of(variables))
  claim if succeeds { expected is some(all) and all == result } else { expected is none }
  claim never fails Fault.out_of_lines

  var values = List<Int>()
  for at, operand in operands {
    invariant meaning.values_of(operands[..at], SpecMap.of(variables)) is some(all)
      and all == values

    values.push(read(operand, variables))
  }

  values
}

fn assign_all(
  assignments: [Assignment],
  edit variables: Map<Text, Int>,
  edit evaluations: Map<Expression, Int>,
) {
  spec start = SpecMap.of(old variables)
  claim never fails Fault.out_of_lines
  claim if succeeds {
    identical(meaning.after_all(assignments, start), SpecMap.of(variables))
  } else {
    meaning.after_all(assignments, start) is none
  }

  claim if succeeds {
    every counted: Expression {
      (evaluations.get(counted) else 0)
        == ((old evaluations).get(counted) else 0) + meaning.count_in(assignments, counted)
    }
  }

  for at, assignment in assignments {
    invariant identical(meaning.after_all(assignments[..at], start), SpecMap.of(variables))

    proof meaning.runs_in_turn(assignments[..at + 1], assignments[at + 1..], start)

    value = match assignment.value {
      :operand(operand) => read(operand, variables)
      :expression(expression) => {
        evaluations.get_or_insert(expression, 0) += 1
        evaluate(expression, variables)
      }
    }

    variables[assignment.target] = value
  }
}

// Returns the run's results. What it adds to `path` and `evaluations` stays there after a fault.
fn walk(
  code: Program,
  inputs: Map<Text, Int>,
  max_steps: Int,
  max_lines: Int?,
  edit path: PathSummary,
  edit evaluations: Map<Expression, Int>,
) -> List<Int> {
  proved require path.last_block is none and path.is_taken.size == 2 * code.blocks.size
  proved require not path.is_taken.has(true)
  claim if max_lines is none { path.has_edges_of(code, inputs, max_steps) }

  spec expected = meaning.results_from(code.blocks, 0, SpecMap.of(inputs), max_steps)
  claim if succeeds { expected is some(all) and all == result }
  claim if fails and max_lines is none { expected is none }
  claim if max_lines is none { never fails Fault.out_of_lines }
  claim if succeeds {
    every counted: Expression {
      (evaluations.get(counted) else 0)
        == ((old evaluations).get(counted) else 0)
          + meaning.count_from(code.blocks, 0, SpecMap.of(inputs), max_steps, counted)
    }
  }

  var variables = copy inputs, at = 0
  for step in 0..max_steps {
    invariant expected
      == meaning.results_from(code.blocks, at, SpecMap.of(variables), max_steps - step)
    invariant every counted: Expression {
      (evaluations.get(counted) else 0)
          + meaning.count_from(code.blocks, at, SpecMap.of(variables), max_steps - step, counted)
        == ((old evaluations).get(counted) else 0)
          + meaning.count_from(code.blocks, 0, SpecMap.of(inputs), max_steps, counted)
    }

    invariant if path.last_block is some(last) {
      code.blocks.get(last) is some(left) and left.exit.leads_to(at)
    }

    invariant every from, source in code.blocks {
      every to: Int {
        is_ahead =
          meaning.takes_edge(code.blocks, at, SpecMap.of(variables), max_steps - step, from, to)
        is_next = step < max_steps and path.last_block == from and at == to
        if source.exit.leads_to(to) {
          meaning.takes_edge(code.blocks, 0, SpecMap.of(inputs), max_steps, from, to)
            == (path.takes(code, from, to) or is_next or is_ahead)
        }
      }
    }

    block = code.blocks[at]
    if max_lines is some(most) and path.line_count + block.line_count() > most {
      fail Fault.out_of_lines
    }

    path.enter(code, at)
    assign_all(block.assignments, edit variables, edit evaluations)
    match block.exit {
      :jump(to) => at = to
      :branch(condition, yes, no) => at = if read(condition, variables) != 0 { yes } else { no }
      :finish(results) => return read_all(results, variables)
    }
  }

  fail Fault.out_of_steps
}

// The run is out of lines if its next block would take it past `max_lines`.
pub fn run(code: Program, inputs: Map<Text, Int>, max_steps: Int, max_lines: Int? = none) -> Run {
  spec expected = meaning.results_from(code.blocks, 0, SpecMap.of(inputs), max_steps)
  claim if result.ending is :returned(results) {
    expected is some(all) and all == results
  } else if max_lines is none {
    expected is none
  }

  claim if result.ending is :returned(_) {
    every counted: Expression {
      result.count(counted)
        == meaning.count_from(code.blocks, 0, SpecMap.of(inputs), max_steps, counted)
    }
  }

  claim if max_lines is none { result.path.has_edges_of(code, inputs, max_steps) }
  claim if max_lines is none { result.ending is not :stopped(:out_of_lines) }

  var path = PathSummary { is_taken: List.filled(2 * code.blocks.size, false) }
  var evaluations = Map<Expression, Int>()
  results = walk(code, inputs, max_steps, max_lines, edit path, edit evaluations) catch fault {
    return Run { ending: :stopped(fault), path, evaluations }
  }

  Run { ending: :returned(results), path, evaluations }
}
