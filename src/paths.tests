// A slow model of the analysis, which searches the paths themselves and solves no equations.
import ./program { Assignment, Block, Expression, Program }

pub fn is_evaluation(assignment: Assignment, expression: Expression) -> Bool {
  assignment.value == :expression(expression)
}

pub fn assigns_operand(assignment: Assignment, expression: Expression) -> Bool {
  expression.left == :variable(assignment.target)
    or expression.right == :variable(assignment.target)
}

pub fn targets(block: Block) -> List<Int> {
  match block.exit {
    :jump(to) => [to]
    :branch(_, yes, no) => [yes, no]
    :finish(_) => []
  }
}

// Whether some path from the start of block `at` does without the expression's present value.
pub fn can_avoid(
  code: Program,
  expression: Expression,
  at: Int,
  counts_endless_paths: Bool,
  visited: List<Int> = [],
) -> Bool {
  if visited.has(at) { return counts_endless_paths }
  for assignment in code.blocks[at].assignments {
    if is_evaluation(assignment, expression) { return false }
    if assigns_operand(assignment, expression) { return true }
  }

  next = targets(code.blocks[at])
  next.is_empty()
    or next.any(to => can_avoid(code, expression, to, counts_endless_paths, visited + [at]))
}

// Whether some path reaches the end of block `at` without the expression's present value.
pub fn can_lack(code: Program, expression: Expression, at: Int, visited: List<Int> = []) -> Bool {
  if visited.has(at) { return false }
  for assignment in code.blocks[at].assignments.reversed() {
    if assigns_operand(assignment, expression) { return true }
    if is_evaluation(assignment, expression) { return false }
  }

  at == 0 or any from, block in code.blocks {
    targets(block).has(at) and can_lack(code, expression, from, visited + [at])
  }
}

// Whether some path from the start of block `at` copies the temporary before setting it.
pub fn is_live(code: Program, temporary: Text, at: Int, visited: List<Int> = []) -> Bool {
  if visited.has(at) { return false }
  for assignment in code.blocks[at].assignments {
    if assignment.value == :operand(:variable(temporary)) { return true }
    if assignment.target == temporary { return false }
  }

  targets(code.blocks[at]).any(to => is_live(code, temporary, to, visited + [at]))
}
