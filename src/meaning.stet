// What a program means, for the proofs. The machine is proved to agree with this, and the optimizer
// is proved to preserve it. Each function gives none if the run stops before it gets that far.
import ./machine
import ./program { Assignment, Block, Exit, Expression, Operand, Value }

pub spec fn operand_value(operand: Operand, values: SpecMap<Text, Int>) -> Int? {
  match operand {
    :number(number) => number
    :variable(name) => values.get(name)
  }
}

pub spec fn expression_value(expression: Expression, values: SpecMap<Text, Int>) -> Int? {
  left = try operand_value(expression.left, values)
  right = try operand_value(expression.right, values)
  machine.calculate(left, expression.operator, right)
}

pub spec fn value_of(value: Value, values: SpecMap<Text, Int>) -> Int? {
  match value {
    :operand(operand) => operand_value(operand, values)
    :expression(expression) => expression_value(expression, values)
  }
}

pub spec fn after_one(assignment: Assignment, values: SpecMap<Text, Int>) -> SpecMap<Text, Int>? {
  values.with_entry(assignment.target, try value_of(assignment.value, values))
}

pub spec fn after_all(
  assignments: [Assignment],
  values: SpecMap<Text, Int>,
) -> SpecMap<Text, Int>? {
  last = assignments.last() else return values
  after_one(last, try after_all(assignments[..assignments.size - 1], values))
}

pub spec fn values_of(operands: [Operand], values: SpecMap<Text, Int>) -> [Int]? {
  last = operands.last() else return []
  earlier = try values_of(operands[..operands.size - 1], values)
  earlier + [try operand_value(last, values)]
}

pub spec fn next_block(exit: Exit, values: SpecMap<Text, Int>) -> Int? {
  match exit {
    :jump(to) => to
    :branch(condition, yes, no) => if (try operand_value(condition, values)) != 0 {
      yes
    } else {
      no
    }
    :finish(_) => none
  }
}

// What a run from the start of block `at` returns, if it enters at most `steps` blocks.
pub spec fn results_from(
  blocks: [Block],
  at: Int,
  values: SpecMap<Text, Int>,
  steps: Int,
) -> [Int]? {
  decreases steps

  if steps <= 0 or not 0 <= at < blocks.size { return none }
  end = try after_all(blocks[at].assignments, values)
  if blocks[at].exit is :finish(results) { return values_of(results, end) }
  results_from(blocks, try next_block(blocks[at].exit, end), end, steps - 1)
}

// The assignments of each block that the run enters, in turn, whether or not it completes.
pub spec fn steps_from(
  blocks: [Block],
  at: Int,
  values: SpecMap<Text, Int>,
  steps: Int,
) -> [List<Assignment>] {
  decreases steps

  if steps <= 0 or not 0 <= at < blocks.size { return [] }
  here = blocks[at].assignments
  end = after_all(here, values) else return [here]
  to = next_block(blocks[at].exit, end) else return [here]
  [here] + steps_from(blocks, to, end, steps - 1)
}

// Whether that run enters block `to` straight after block `from`, whether or not it completes.
pub spec fn takes_edge(
  blocks: [Block],
  at: Int,
  values: SpecMap<Text, Int>,
  steps: Int,
  from: Int,
  to: Int,
) -> Bool {
  decreases steps

  if steps <= 1 or not 0 <= at < blocks.size { return false }
  end = after_all(blocks[at].assignments, values) else return false
  next = next_block(blocks[at].exit, end) else return false
  (at == from and next == to) or takes_edge(blocks, next, end, steps - 1, from, to)
}

pub spec fn count_in(assignments: [Assignment], expression: Expression) -> Int {
  assignments.count(assignment => assignment.evaluates(expression))
}

// How often that run evaluates the expression, if it completes.
pub spec fn count_from(
  blocks: [Block],
  at: Int,
  values: SpecMap<Text, Int>,
  steps: Int,
  expression: Expression,
) -> Int {
  decreases steps
  claim result >= 0

  if steps <= 0 or not 0 <= at < blocks.size { return 0 }
  here = count_in(blocks[at].assignments, expression)
  end = after_all(blocks[at].assignments, values) else return here
  to = next_block(blocks[at].exit, end) else return here
  here + count_from(blocks, to, end, steps - 1, expression)
}

// Running two lists of assignments is running one and then the other.
pub proof fn runs_in_turn(first: [Assignment], second: [Assignment], values: SpecMap<Text, Int>) {
  claim if after_all(first, values) is some(middle) {
    identical(after_all(first + second, values), after_all(second, middle))
  } else {
    after_all(first + second, values) is none
  }

  if second.size > 0 { runs_in_turn(first, second[..second.size - 1], values) }
}

// A `return` gives the same results wherever its variables have the same values.
pub proof fn same_results(
  operands: [Operand],
  values: SpecMap<Text, Int>,
  new_values: SpecMap<Text, Int>,
) {
  require every operand in operands {
    if operand is :variable(name) { new_values.get(name) == values.get(name) }
  }

  claim values_of(operands, new_values) == values_of(operands, values)

  if operands.size > 0 {
    same_results(operands[..operands.size - 1], values, new_values)
  }
}
