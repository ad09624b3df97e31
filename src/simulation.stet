// The proof that the new program keeps in step with the old. At each point of a run, the two agree
// on the old variables, and each temporary that will be reused holds its expression's value.
import ./analysis { first_of, last_of }
import ./counting
import ./meaning {
  after_all, after_one, count_from, count_in, expression_value, next_block, results_from,
  runs_in_turn,
}
import ./optimizer { Move }
import ./program { Assignment, Block, Expression, Program }
import ./rewriting {
  are_sound, inserted, is_inserted, is_known, is_rewrite, is_wanted, replaced, rewritten,
}
import ./rivals

pub spec fn agree(
  code: Program,
  values: SpecMap<Text, Int>,
  new_values: SpecMap<Text, Int>,
) -> Bool {
  every name: Text {
    if code.mentions(name) { new_values.get(name) == values.get(name) }
  }
}

spec fn holds_value(
  move: Move,
  values: SpecMap<Text, Int>,
  new_values: SpecMap<Text, Int>,
) -> Bool {
  new_values.get(move.temporary) == expression_value(move.plan.expression, values)
}

// The two runs are in step just before assignment `index` of block `at`.
pub spec fn in_step(
  code: Program,
  moves: [Move],
  at: Int,
  index: Int,
  values: SpecMap<Text, Int>,
  new_values: SpecMap<Text, Int>,
) -> Bool {
  block = code.blocks.get(at) else return false
  0 <= index <= block.assignments.size and agree(code, values, new_values) and every move in moves {
    if is_known(move, at, block.assignments[..index])
        and is_wanted(move, at, block.assignments[index..]) {
      holds_value(move, values, new_values)
    }
  }
}

proof fn runs_one(assignment: Assignment, values: SpecMap<Text, Int>) {
  claim identical(after_all([assignment], values), after_one(assignment, values))
}

proof fn assignment_keeps_step(
  code: Program,
  moves: [Move],
  at: Int,
  index: Int,
  values: SpecMap<Text, Int>,
  new_values: SpecMap<Text, Int>,
) {
  require are_sound(code, moves), in_step(code, moves, at, index, values, new_values)
  require index < code.blocks[at].assignments.size

  spec assignments = code.blocks[at].assignments
  claim if after_one(assignments[index], values) is some(next) {
    after_all(replaced(moves, at, assignments, index), new_values) is some(new_next)
      and in_step(code, moves, at, index + 1, next, new_next)
  }

  assignment = assignments[index]
  prove every name: Text {
    if assignment.mentions(name) { code.mentions(name) }
  }

  prove every move in moves {
    first_of(assignments[index..], move.plan.expression)
      == if assignment.evaluates(move.plan.expression) {
        :evaluation
      } else if assignment.kills(move.plan.expression) {
        :kill
      } else {
        first_of(assignments[index + 1..], move.plan.expression)
      }
  }

  prove every move in moves {
    last_of(assignments[..index + 1], move.plan.expression)
      == if assignment.kills(move.plan.expression) {
        :kill
      } else if assignment.evaluates(move.plan.expression) {
        :evaluation
      } else {
        last_of(assignments[..index], move.plan.expression)
      }
  }

  runs_one(assignment, new_values)
  if moves.find_where(each => assignment.evaluates(each.plan.expression)) is some(found) {
    move = moves[found]
    saving = move.calculation(:saved)
    copying = move.copy_to(assignment.target, :copy_of_saved)
    runs_one(move.copy_to(assignment.target, :reused(Frozen.of(move.plan.expression))), new_values)
    runs_one(saving, new_values)
    runs_in_turn([saving], [copying], new_values)
    if after_one(saving, new_values) is some(saved) { runs_one(copying, saved) }
  }
}

proof fn block_keeps_step(
  code: Program,
  moves: [Move],
  at: Int,
  count: Int,
  values: SpecMap<Text, Int>,
  new_values: SpecMap<Text, Int>,
) {
  require are_sound(code, moves), in_step(code, moves, at, 0, values, new_values)
  require 0 <= count <= code.blocks[at].assignments.size
  decreases count

  spec assignments = code.blocks[at].assignments
  claim if after_all(assignments[..count], values) is some(end) {
    after_all(rewritten(moves, at, assignments, count), new_values) is some(new_end)
      and in_step(code, moves, at, count, end, new_end)
  }

  if count > 0 {
    block_keeps_step(code, moves, at, count - 1, values, new_values)
    so_far = rewritten(moves, at, assignments, count - 1)
    runs_in_turn(so_far, replaced(moves, at, assignments, count - 1), new_values)
    if after_all(assignments[..count - 1], values) is some(middle)
        and after_all(so_far, new_values) is some(new_middle) {
      assignment_keeps_step(code, moves, at, count - 1, middle, new_middle)
    }
  }
}

// Assignments that complete have found a value for an expression that they evaluate first, and
// haven't changed the value of one that they leave alone.
proof fn first_event_tells(
  assignments: [Assignment],
  expression: Expression,
  values: SpecMap<Text, Int>,
) {
  claim if after_all(assignments, values) is some(end) {
    match first_of(assignments, expression) {
      :evaluation => expression_value(expression, values) is not none
      :nothing => expression_value(expression, end) == expression_value(expression, values)
      :kill => true
    }
  }

  if assignments.first() is some(first) {
    runs_in_turn([first], assignments[1..], values)
    if after_one(first, values) is some(next) {
      first_event_tells(assignments[1..], expression, next)
    }
  }
}

// An inserted calculation can't fail in a run that completes, since that run goes on to make it.
proof fn needed_has_a_value(
  code: Program,
  move: Move,
  at: Int,
  values: SpecMap<Text, Int>,
  steps: Int,
) {
  require move.plan.fits(code.blocks), results_from(code.blocks, at, values, steps) is not none
  require move.plan.facts[at].needed_in
  decreases steps
  claim expression_value(move.plan.expression, values) is not none

  block = code.blocks[at]
  first_event_tells(block.assignments, move.plan.expression, values)
  if move.plan.facts[at].first is :nothing
      and after_all(block.assignments, values) is some(end)
      and next_block(block.exit, end) is some(to) {
    needed_has_a_value(code, move, to, end, steps - 1)
  }
}

proof fn insertions_set_temporaries(
  code: Program,
  moves: [Move],
  from: Int,
  to: Int,
  values: SpecMap<Text, Int>,
  new_values: SpecMap<Text, Int>,
) {
  require agree(code, values, new_values), rewriting.are_distinct(moves)
  require every move in moves { rewriting.is_new(code, move) }
  require every move in moves {
    if is_inserted(move, from, to) { expression_value(move.plan.expression, values) is not none }
  }

  claim after_all(inserted(moves, from, to), new_values) is some(next)
    and agree(code, values, next)
    and (every move in moves {
      if is_inserted(move, from, to) { holds_value(move, values, next) }
    })
    and every name: Text {
      next.get(name) == new_values.get(name)
        or any move in moves { is_inserted(move, from, to) and move.temporary == name }
    }

  if moves.size > 0 {
    insertions_set_temporaries(code, moves[..moves.size - 1], from, to, values, new_values)
  }
}

// The heart of lazy code motion: a value that a block reuses was either inserted on the edge that
// leads there, or known and kept before it.
proof fn edge_supplies_value(code: Program, move: Move, from: Int, to: Int) {
  require move.plan.fits(code.blocks),
    0 <= from < code.blocks.size,
    code.blocks[from].exit.leads_to(to)
  claim 0 <= to < code.blocks.size
  claim if is_inserted(move, from, to) { move.plan.facts[to].needed_in }
  claim if is_known(move, to, [])
      and is_wanted(move, to, code.blocks[to].assignments)
      and not is_inserted(move, from, to) {
    is_known(move, from, code.blocks[from].assignments) and is_wanted(move, from, [])
  }

  analysis.untouched_both_ways(code.blocks[from].assignments, move.plan.expression)
}

proof fn edge_keeps_step(
  code: Program,
  moves: [Move],
  from: Int,
  to: Int,
  values: SpecMap<Text, Int>,
  new_values: SpecMap<Text, Int>,
  steps: Int,
) {
  require are_sound(code, moves), 0 <= from < code.blocks.size, code.blocks[from].exit.leads_to(to)
  require in_step(code, moves, from, code.blocks[from].assignments.size, values, new_values)
  require results_from(code.blocks, to, values, steps) is not none
  claim after_all(inserted(moves, from, to), new_values) is some(next)
    and in_step(code, moves, to, 0, values, next)

  prove every move in moves {
    if is_inserted(move, from, to) { expression_value(move.plan.expression, values) is not none }
  } by {
    needed_has_a_value(code, move, to, values, steps)
  }

  insertions_set_temporaries(code, moves, from, to, values, new_values)
  prove every move in moves {
    if is_known(move, to, [])
        and is_wanted(move, to, code.blocks[to].assignments)
        and not is_inserted(move, from, to) {
      holds_value(move, values, new_values)
    }
  } by {
    edge_supplies_value(code, move, from, to)
  }
}

// How many blocks the new program enters in getting from block `from` to the start of the next.
spec fn hops(code: Program, new_blocks: [Block], from: Int, new_end: SpecMap<Text, Int>) -> Int {
  if new_blocks.get(from) is some(block)
      and next_block(block.exit, new_end) is some(to)
      and to >= code.blocks.size {
    2
  } else {
    1
  }
}

// Wherever an edge's insertions were put, they run between its two blocks.
proof fn crosses_edge(
  code: Program,
  moves: [Move],
  new_blocks: [Block],
  from: Int,
  to: Int,
  new_values: SpecMap<Text, Int>,
  new_end: SpecMap<Text, Int>,
  next: SpecMap<Text, Int>,
  steps: Int,
  expression: Expression,
) {
  require is_rewrite(code, moves, new_blocks), 0 <= from < code.blocks.size, steps >= 2

  spec assignments = code.blocks[from].assignments
  spec body = rewritten(moves, from, assignments, assignments.size)

  require identical(after_all(body, new_values), new_end)
  require next_block(code.blocks[from].exit, new_end) == to
  require identical(after_all(inserted(moves, from, to), new_end), next)

  spec steps_left = steps - hops(code, new_blocks, from, new_end)
  claim results_from(new_blocks, from, new_values, steps)
    == results_from(new_blocks, to, next, steps_left)
  claim count_from(new_blocks, from, new_values, steps, expression)
    == count_in(body, expression)
      + count_in(inserted(moves, from, to), expression)
      + count_from(new_blocks, to, next, steps_left, expression)

  prove rewriting.is_rewritten_block(
    code,
    moves,
    from,
    new_blocks[from],
    new_blocks[code.blocks.size..],
  )
  runs_in_turn(body, inserted(moves, from, to), new_values)
}

// The new run may take twice the steps, since it can pass through a split edge after each block.
pub proof fn rewriting_keeps_run_from(
  code: Program,
  moves: [Move],
  new_blocks: [Block],
  at: Int,
  values: SpecMap<Text, Int>,
  new_values: SpecMap<Text, Int>,
  steps: Int,
  new_steps: Int,
  expression: Expression,
) {
  require are_sound(code, moves), is_rewrite(code, moves, new_blocks)
  require in_step(code, moves, at, 0, values, new_values), new_steps >= 2 * steps
  require results_from(code.blocks, at, values, steps) is not none
  decreases steps
  claim results_from(new_blocks, at, new_values, new_steps)
    == results_from(code.blocks, at, values, steps)
  claim count_from(new_blocks, at, new_values, new_steps, expression)
      + counting.owed(moves, at, expression)
    <= count_from(code.blocks, at, values, steps, expression)
  claim if moves.first_where(move => move.plan.expression == expression) is some(move) {
    count_from(new_blocks, at, new_values, new_steps, expression)
      == rivals.planned_count(move.plan, code.blocks, at, values, steps)
  }

  block = code.blocks[at]
  block_keeps_step(code, moves, at, block.assignments.size, values, new_values)
  body = rewritten(moves, at, block.assignments, block.assignments.size)
  if moves.first_where(move => move.plan.expression == expression) is some(move) {
    counting.block_follows_plan(moves, move, at, block.assignments, block.assignments.size)
  }

  if after_all(block.assignments, values) is some(end)
      and after_all(body, new_values) is some(new_end) {
    if block.exit is :finish(results) {
      counting.last_block_settles(code, moves, at, expression)
      meaning.same_results(results, end, new_end)
    } else if next_block(block.exit, end) is some(to) {
      counting.step_balances(code, moves, at, to, expression)
      counting.edge_borrows_once(moves, at, to, expression)
      edge_keeps_step(code, moves, at, to, end, new_end, steps - 1)
      if after_all(inserted(moves, at, to), new_end) is some(next) {
        crosses_edge(
          code, moves, new_blocks, at, to, new_values, new_end, next, new_steps, expression,
        )
        rewriting_keeps_run_from(
          code,
          moves,
          new_blocks,
          to,
          end,
          next,
          steps - 1,
          new_steps - hops(code, new_blocks, at, new_end),
          expression,
        )
      }
    }
  }
}
