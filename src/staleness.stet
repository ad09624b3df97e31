// When a value is stale, since an operand has been assigned, and the proof that no plan then counts
// on having it.
import ./analysis { last_of }
import ./optimizer { Move }
import ./program { Assignment, Expression, Program }
import ./rewriting { is_inserted, is_known }

// One of these assigns to an operand, and none after it evaluates the expression. This doesn't use
// the optimizer's own idea of a kill, so that can't be given an exception.
spec fn ends_stale(assignments: [Assignment], expression: Expression) -> Bool {
  last = assignments.last() else return false
  (expression.left is :variable(left) and left == last.target)
    or (expression.right is :variable(right) and right == last.target)
    or (not last.evaluates(expression)
      and ends_stale(assignments[..assignments.size - 1], expression))
}

// After its first block assigns to an operand, nothing on this path calculates the expression anew.
spec fn is_stale_along(code: Program, move: Move, path: [Int]) -> Bool {
  path.size >= 2
    and (every at in path { 0 <= at < code.blocks.size })
    and ends_stale(code.blocks[path[0]].assignments, move.plan.expression)
    and (every step in 1..path.size - 1 {
      last_of(code.blocks[path[step]].assignments, move.plan.expression) != :evaluation
    })
    and every step in 1..path.size {
      code.blocks[path[step - 1]].exit.leads_to(path[step])
        and not is_inserted(move, path[step - 1], path[step])
    }
}

// The same is true after `earlier`, which begins block `at`. Either the operand was assigned there,
// or the path ends at that block.
pub spec fn is_stale_after(
  code: Program,
  move: Move,
  path: [Int],
  at: Int,
  earlier: [Assignment],
) -> Bool {
  ends_stale(earlier, move.plan.expression)
    or (is_stale_along(code, move, path)
      and path.last() == at
      and last_of(earlier, move.plan.expression) != :evaluation)
}

proof fn stale_is_killed(assignments: [Assignment], expression: Expression) {
  claim ends_stale(assignments, expression) == (last_of(assignments, expression) == :kill)

  if assignments.size > 0 {
    stale_is_killed(assignments[..assignments.size - 1], expression)
  }
}

proof fn stays_unknown(code: Program, move: Move, path: [Int], step: Int) {
  require move.plan.fits(code.blocks), is_stale_along(code, move, path), 1 <= step < path.size
  decreases step
  claim not is_known(move, path[step], [])

  stale_is_killed(code.blocks[path[0]].assignments, move.plan.expression)
  if step > 1 { stays_unknown(code, move, path, step - 1) }
  analysis.untouched_both_ways(code.blocks[path[step - 1]].assignments, move.plan.expression)
}

pub proof fn stale_is_unknown(
  code: Program,
  move: Move,
  path: [Int],
  at: Int,
  earlier: [Assignment],
) {
  require move.plan.fits(code.blocks), is_stale_after(code, move, path, at, earlier)
  claim not is_known(move, at, earlier)

  if is_stale_along(code, move, path) { stays_unknown(code, move, path, path.size - 1) }
}
