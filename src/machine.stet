// Runs a program, and counts the expressions that it evaluates.
import ./program { Assignment, Expression, Operand, Operator, Program }

// Why a run stopped before it returned.
pub type Fault = no_value(Text) | division_by_zero | overflow | out_of_steps

pub type Ending = returned(List<Int>) | stopped(Fault)

// `path` has the position of each block that the run entered.
pub data Run { ending: Ending, path: List<Int>, evaluations: Map<Expression, Int> }

pub fn Run.count(self, expression: Expression) -> Int { @evaluations.get(expression) else 0 }

fn truth(is_true: Bool) -> Int {
  if is_true { 1 } else { 0 }
}

// Returns none if there's no answer that fits in 64 bits.
fn calculate(left: Int, operator: Operator, right: Int) -> Int? {
  match operator {
    :add => left.checked_add(right)
    :subtract => left.checked_sub(right)
    :multiply => left.checked_mul(right)
    :divide => left.checked_div(right)
    // The least number's quotient by -1 overflows, but its remainder is still 0.
    :remainder => if right == 0 { none } else if right == -1 { 0 } else { left % right }
    :equal => truth(left == right)
    :not_equal => truth(left != right)
    :at_most => truth(left <= right)
    :at_least => truth(left >= right)
    :less => truth(left < right)
    :greater => truth(left > right)
  }
}

fn read(operand: Operand, variables: Map<Text, Int>) -> Int {
  match operand {
    :number(number) => number
    :variable(name) => variables.get(name) else fail Fault.no_value(name)
  }
}

fn evaluate(expression: Expression, variables: Map<Text, Int>) -> Int {
  left = read(expression.left, variables)
  right = read(expression.right, variables)
  calculate(left, expression.operator, right)
    else fail if right == 0 { Fault.division_by_zero } else { Fault.overflow }
}

fn assign_all(
  assignments: [Assignment],
  edit variables: Map<Text, Int>,
  edit evaluations: Map<Expression, Int>,
) {
  for assignment in assignments {
    value = match assignment.value {
      :operand(operand) => read(operand, variables)
      :expression(expression) => {
        evaluations.increment(expression)
        evaluate(expression, variables)
      }
    }

    variables[assignment.target] = value
  }
}

// Returns the run's results. What it adds to `path` and `evaluations` stays there after a fault.
fn walk(
  code: Program,
  inputs: Map<Text, Int>,
  max_steps: Int,
  edit path: List<Int>,
  edit evaluations: Map<Expression, Int>,
) -> List<Int> {
  var variables = copy inputs, at = 0
  for _ in 0..max_steps {
    path.push(at)
    block = code.blocks[at]
    assign_all(block.assignments, edit variables, edit evaluations)
    match block.exit {
      :jump(to) => at = to
      :branch(condition, yes, no) => at = if read(condition, variables) != 0 { yes } else { no }
      :finish(results) => return results.map(operand => read(operand, variables))
    }
  }

  fail Fault.out_of_steps
}

// A step is one visit to a block.
pub fn run(code: Program, inputs: Map<Text, Int>, max_steps: Int) -> Run {
  var path = List<Int>(), evaluations = Map<Expression, Int>()
  results = walk(code, inputs, max_steps, edit path, edit evaluations) catch fault {
    return Run { ending: :stopped(fault), path, evaluations }
  }

  Run { ending: :returned(results), path, evaluations }
}
