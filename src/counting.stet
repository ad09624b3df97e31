// The proof that insertions cost nothing. Each one is a loan, which is repaid by an evaluation that
// the new program skips, before the run returns or borrows again.
import ./analysis { first_of, last_of }
import ./meaning { count_in }
import ./optimizer { Move }
import ./program { Assignment, Expression, Program }
import ./rewriting { are_distinct, are_sound, inserted, is_inserted, replaced, rewritten }
import ./rivals { unskipped }

// How many evaluations the new program may have made ahead of the old, by the start of block `at`.
pub spec fn owed(moves: [Move], at: Int, expression: Expression) -> Int {
  is_owed = any move in moves {
    move.plan.expression == expression
      and move.plan.covers(at)
      and move.plan.is_known(at)
      and move.plan.facts[at].needed_in
  }

  if is_owed { 1 } else { 0 }
}

// How many of those it repays in these first assignments of block `at`.
spec fn repaid(moves: [Move], at: Int, assignments: [Assignment], expression: Expression) -> Int {
  if first_of(assignments, expression) == :evaluation { owed(moves, at, expression) } else { 0 }
}

pub proof fn first_of_longer(assignments: [Assignment], count: Int, expression: Expression) {
  require 0 < count <= assignments.size
  decreases count

  spec earlier = first_of(assignments[..count - 1], expression)
  claim (first_of(assignments[..count], expression) == :evaluation)
    == (earlier == :evaluation
      or (earlier == :nothing and assignments[count - 1].evaluates(expression)))

  if count > 1 { first_of_longer(assignments[1..], count - 1, expression) }
}

proof fn block_repays(
  moves: [Move],
  at: Int,
  assignments: [Assignment],
  count: Int,
  expression: Expression,
) {
  require are_distinct(moves), 0 <= count <= assignments.size
  decreases count
  claim count_in(rewritten(moves, at, assignments, count), expression)
      + repaid(moves, at, assignments[..count], expression)
    <= count_in(assignments[..count], expression)

  if count > 0 {
    block_repays(moves, at, assignments, count - 1, expression)
    first_of_longer(assignments, count, expression)
    analysis.untouched_both_ways(assignments[..count - 1], expression)
  }
}

pub proof fn edge_borrows_once(moves: [Move], from: Int, to: Int, expression: Expression) {
  require are_distinct(moves)

  spec borrows = any move in moves {
    move.plan.expression == expression and is_inserted(move, from, to)
  }

  claim count_in(inserted(moves, from, to), expression) == if borrows { 1 } else { 0 }

  if moves.size > 0 {
    edge_borrows_once(moves[..moves.size - 1], from, to, expression)
  }
}

// A block that returns leaves nothing owed.
pub proof fn last_block_settles(code: Program, moves: [Move], at: Int, expression: Expression) {
  require are_sound(code, moves), 0 <= at < code.blocks.size, code.blocks[at].exit is :finish(_)

  spec assignments = code.blocks[at].assignments
  claim count_in(rewritten(moves, at, assignments, assignments.size), expression)
      + owed(moves, at, expression)
    <= count_in(assignments, expression)

  block_repays(moves, at, assignments, assignments.size, expression)
}

// What a block and its edge evaluate beyond the old block is added to what's owed.
pub proof fn step_balances(
  code: Program,
  moves: [Move],
  from: Int,
  to: Int,
  expression: Expression,
) {
  require are_sound(code, moves), 0 <= from < code.blocks.size, code.blocks[from].exit.leads_to(to)

  spec assignments = code.blocks[from].assignments
  claim count_in(rewritten(moves, from, assignments, assignments.size), expression)
      + count_in(inserted(moves, from, to), expression)
      + owed(moves, from, expression)
    <= count_in(assignments, expression) + owed(moves, to, expression)

  block_repays(moves, from, assignments, assignments.size, expression)
  edge_borrows_once(moves, from, to, expression)
  analysis.untouched_both_ways(assignments, expression)
}

// A block's new assignments evaluate an expression just where its plan doesn't have the value.
pub proof fn block_follows_plan(
  moves: [Move],
  move: Move,
  at: Int,
  assignments: [Assignment],
  count: Int,
) {
  require are_distinct(moves), moves.has(move), move.plan.covers(at), 0 <= count <= assignments.size
  decreases count
  claim count_in(rewritten(moves, at, assignments, count), move.plan.expression)
    == unskipped(assignments[..count], move.plan.expression, move.plan.is_known(at))

  if count > 0 { block_follows_plan(moves, move, at, assignments, count - 1) }
}

pub proof fn absent_is_never_counted(
  code: Program,
  at: Int,
  values: SpecMap<Text, Int>,
  steps: Int,
  expression: Expression,
) {
  require not code.evaluates(expression)
  decreases steps
  claim meaning.count_from(code.blocks, at, values, steps, expression) == 0

  if steps > 0
      and code.blocks.get(at) is some(block)
      and meaning.after_all(block.assignments, values) is some(end)
      and meaning.next_block(block.exit, end) is some(to) {
    absent_is_never_counted(code, to, end, steps - 1, expression)
  }
}
