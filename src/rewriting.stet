// What the optimizer makes of a program, for the proofs. The optimizer is proved to make just this.
import ./analysis { Loops, first_of, last_of, passes }
import ./optimizer { Move }
import ./program { Assignment, Block, Expression, Program }

// Each move has a sound plan, its own expression, and its own temporary that the program never
// uses.
pub spec fn are_sound(code: Program, moves: [Move]) -> Bool {
  (every move in moves { move.plan.fits(code.blocks) and is_new(code, move) })
    and are_distinct(moves)
}

// Each of the program's expressions has a move, whose plan overlooks nothing.
pub spec fn are_complete(code: Program, moves: [Move], loops: Loops) -> Bool {
  (every move in moves { move.plan.misses_nothing(code.blocks, loops) })
    and every expression: Expression {
      if code.evaluates(expression) {
        any move in moves { move.plan.expression == expression }
      }
    }
}

pub spec fn is_new(code: Program, move: Move) -> Bool {
  not code.mentions(move.temporary) and code.mentions_operands(move.plan.expression)
}

pub spec fn are_distinct(moves: [Move]) -> Bool {
  every i, one in moves {
    every j, other in moves {
      i == j or (one.temporary != other.temporary and one.plan.expression != other.plan.expression)
    }
  }
}

pub spec fn is_known(move: Move, at: Int, earlier: [Assignment]) -> Bool {
  move.plan.covers(at) and passes(last_of(earlier, move.plan.expression), move.plan.is_known(at))
}

pub spec fn is_wanted(move: Move, at: Int, rest: [Assignment]) -> Bool {
  move.plan.covers(at) and passes(first_of(rest, move.plan.expression), move.plan.is_kept[at])
}

pub spec fn is_inserted(move: Move, from: Int, to: Int) -> Bool {
  move.plan.covers(from) and move.plan.covers(to) and move.plan.inserts(from, to)
}

pub spec fn replaced(
  moves: [Move],
  at: Int,
  assignments: [Assignment],
  index: Int,
) -> [Assignment] {
  assignment = assignments.get(index) else return []
  found =
    moves.find_where(each => assignment.evaluates(each.plan.expression)) else return [assignment]
  move = moves[found]
  if is_known(move, at, assignments[..index]) {
    return [move.copy_to(assignment.target, :reused(Frozen.of(move.plan.expression)))]
  }

  if assignment.kills(move.plan.expression) or not is_wanted(move, at, assignments[index + 1..]) {
    return [assignment]
  }

  [move.calculation(:saved), move.copy_to(assignment.target, :copy_of_saved)]
}

// What the first `count` of block `at`'s assignments become.
pub spec fn rewritten(
  moves: [Move],
  at: Int,
  assignments: [Assignment],
  count: Int,
) -> [Assignment] {
  decreases count

  if count <= 0 { return [] }
  rewritten(moves, at, assignments, count - 1) + replaced(moves, at, assignments, count - 1)
}

pub spec fn inserted(moves: [Move], from: Int, to: Int) -> [Assignment] {
  last = moves.last() else return []
  earlier = inserted(moves[..moves.size - 1], from, to)
  if is_inserted(last, from, to) { earlier + [last.calculation(:inserted)] } else { earlier }
}

// Going to `new_to` runs `on_edge`, and then arrives at `to`. The blocks that split edges are
// numbered from `first_split`.
pub spec fn is_route(
  splits: [Block],
  first_split: Int,
  new_to: Int,
  on_edge: [Assignment],
  to: Int,
) -> Bool {
  if new_to < first_split { return new_to == to and on_edge.size == 0 }
  splits.get(new_to - first_split) is some(split)
    and split.assignments == on_edge
    and (split.exit is :jump(next) and next == to)
}

pub spec fn is_rewritten_block(
  code: Program,
  moves: [Move],
  at: Int,
  new: Block,
  splits: [Block],
) -> Bool {
  block = code.blocks.get(at) else return false
  body = rewritten(moves, at, block.assignments, block.assignments.size)
  match block.exit {
    :jump(to) => new.exit == block.exit and new.assignments == body + inserted(moves, at, to)
    :finish(_) => new.exit == block.exit and new.assignments == body
    :branch(condition, yes, no) => new.exit is :branch(new_condition, new_yes, new_no)
      and new_condition == condition
      and new.assignments == body
      and is_route(splits, code.blocks.size, new_yes, inserted(moves, at, yes), yes)
      and is_route(splits, code.blocks.size, new_no, inserted(moves, at, no), no)
  }
}

pub spec fn is_rewrite(code: Program, moves: [Move], new_blocks: [Block]) -> Bool {
  new_blocks.size >= code.blocks.size and every at in 0..code.blocks.size {
    is_rewritten_block(code, moves, at, new_blocks[at], new_blocks[code.blocks.size..])
  }
}
