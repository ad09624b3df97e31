// The proof that merging a temporary into a variable changes no run. At each point, the variable
// holds the value of whichever of the two is live, and every other variable has its own.
import ./liveness
import ./meaning { after_all, after_one, count_from, count_in, next_block, results_from }
import ./merging { Live, Pair }
import ./program { Assignment, Block, Expression }

pub spec fn live_before(pair: Pair, assignments: [Assignment], after: Live) -> Live {
  Live {
    temporary: liveness.before_all(assignments, pair.temporary, after.temporary),
    variable: liveness.before_all(assignments, pair.variable, after.variable),
  }
}

pub spec fn live_at_end(pair: Pair, block: Block, temporary: [Bool], variable: [Bool]) -> Live {
  Live {
    temporary: liveness.is_live_at_end(block, pair.temporary, temporary),
    variable: liveness.is_live_at_end(block, pair.variable, variable),
  }
}

pub spec fn clashes_at(pair: Pair, assignments: [Assignment], index: Int, after: Live) -> Bool {
  assignments.get(index) is some(assignment)
    and pair.clashes(assignment, live_before(pair, assignments[index + 1..], after))
}

pub spec fn never_clash(pair: Pair, assignments: [Assignment], after: Live) -> Bool {
  every index in 0..assignments.size { not clashes_at(pair, assignments, index, after) }
}

// `temporary` and `variable` say whether each is live at each block's start.
pub spec fn is_safe_by(pair: Pair, blocks: [Block], temporary: [Bool], variable: [Bool]) -> Bool {
  liveness.fits(blocks, pair.temporary, temporary)
    and liveness.fits(blocks, pair.variable, variable)
    and temporary.get(0) == false
    and every block in blocks {
      pair.is_only_copied_in(block)
        and never_clash(pair, block.assignments, live_at_end(pair, block, temporary, variable))
    }
}

pub spec fn is_safe(pair: Pair, blocks: [Block]) -> Bool {
  any temporary: List<Bool> {
    any variable: List<Bool> { is_safe_by(pair, blocks, temporary, variable) }
  }
}

pub spec fn replaced(pair: Pair, assignment: Assignment) -> Assignment? {
  if assignment.target == pair.temporary {
    return Assignment { ..assignment, target: pair.variable }
  }

  if not assignment.value.reads(pair.temporary) { return assignment }
  if assignment.purpose is :copy_of_saved and assignment.target == pair.variable { return none }
  Assignment { ..assignment, value: :operand(:variable(pair.variable)) }
}

// What the first `count` of a block's assignments become.
pub spec fn renamed(pair: Pair, assignments: [Assignment], count: Int) -> [Assignment] {
  decreases count

  if count <= 0 { return [] }
  earlier = renamed(pair, assignments, count - 1)
  last = assignments.get(count - 1) else return earlier
  if replaced(pair, last) is some(new) { earlier + [new] } else { earlier }
}

pub spec fn is_renamed(pair: Pair, blocks: [Block], new_blocks: [Block]) -> Bool {
  new_blocks.size == blocks.size and every at, block in blocks {
    new_blocks[at].label == block.label
      and new_blocks[at].exit == block.exit
      and new_blocks[at].assignments == renamed(pair, block.assignments, block.assignments.size)
  }
}

// The two have the same labels and jumps, and each block evaluates an expression as often in both.
pub spec fn have_same_shape(blocks: [Block], new_blocks: [Block]) -> Bool {
  new_blocks.size == blocks.size and every at, block in blocks {
    new_blocks[at].label == block.label
      and new_blocks[at].exit == block.exit
      and every counted: Expression {
        count_in(new_blocks[at].assignments, counted) == count_in(block.assignments, counted)
      }
  }
}

// On any inputs, one completes just if the other does, with the same results and counts.
pub spec fn have_same_runs(blocks: [Block], new_blocks: [Block]) -> Bool {
  every inputs: Map<Text, Int> {
    every steps: Int {
      every counted: Expression {
        results_from(new_blocks, 0, SpecMap.of(inputs), steps)
            == results_from(blocks, 0, SpecMap.of(inputs), steps)
          and count_from(new_blocks, 0, SpecMap.of(inputs), steps, counted)
            == count_from(blocks, 0, SpecMap.of(inputs), steps, counted)
      }
    }
  }
}

pub proof fn unmentioned_is_unchanged(pair: Pair, assignments: [Assignment], count: Int) {
  require every assignment in assignments { not assignment.mentions(pair.temporary) }
  require 0 <= count <= assignments.size
  decreases count
  claim renamed(pair, assignments, count) == assignments[..count]

  if count > 0 { unmentioned_is_unchanged(pair, assignments, count - 1) }
}

// A live temporary has a value, so dropping a copy of it can't hide a fault.
spec fn in_step(
  pair: Pair,
  live: Live,
  values: SpecMap<Text, Int>,
  new_values: SpecMap<Text, Int>,
) -> Bool {
  (not live.temporary or values.get(pair.temporary) is not none)
    and (not live.temporary or new_values.get(pair.variable) == values.get(pair.temporary))
    and (not live.variable or new_values.get(pair.variable) == values.get(pair.variable))
    and every name: Text {
      name == pair.temporary or name == pair.variable or new_values.get(name) == values.get(name)
    }
}

proof fn assignment_keeps_step(
  pair: Pair,
  block: Block,
  index: Int,
  at_end: Live,
  values: SpecMap<Text, Int>,
  new_values: SpecMap<Text, Int>,
) {
  spec assignments = block.assignments

  require 0 <= index < assignments.size, pair.is_only_copied_in(block)
  require not clashes_at(pair, assignments, index, at_end)
  require in_step(pair, live_before(pair, assignments[index..], at_end), values, new_values)

  spec new_next = if replaced(pair, assignments[index]) is some(new) {
    after_one(new, new_values)
  } else {
    new_values
  }

  claim if after_one(assignments[index], values) is some(next) {
    new_next is some(new_end)
      and in_step(pair, live_before(pair, assignments[index + 1..], at_end), next, new_end)
  } else {
    new_next is none
  }
}

proof fn block_keeps_step(
  pair: Pair,
  block: Block,
  count: Int,
  at_end: Live,
  values: SpecMap<Text, Int>,
  new_values: SpecMap<Text, Int>,
) {
  spec assignments = block.assignments

  require 0 <= count <= assignments.size, pair.is_only_copied_in(block)
  require never_clash(pair, assignments, at_end)
  require in_step(pair, live_before(pair, assignments, at_end), values, new_values)
  decreases count

  claim if after_all(assignments[..count], values) is some(end) {
    after_all(renamed(pair, assignments, count), new_values) is some(new_end)
      and in_step(pair, live_before(pair, assignments[count..], at_end), end, new_end)
  } else {
    after_all(renamed(pair, assignments, count), new_values) is none
  }

  if count > 0 {
    block_keeps_step(pair, block, count - 1, at_end, values, new_values)
    if after_all(assignments[..count - 1], values) is some(middle)
        and after_all(renamed(pair, assignments, count - 1), new_values) is some(new_middle) {
      assignment_keeps_step(pair, block, count - 1, at_end, middle, new_middle)
    }
  }
}

proof fn evaluations_stay(pair: Pair, block: Block, count: Int, counted: Expression) {
  require 0 <= count <= block.assignments.size, pair.is_only_copied_in(block)
  decreases count
  claim count_in(renamed(pair, block.assignments, count), counted)
    == count_in(block.assignments[..count], counted)

  if count > 0 { evaluations_stay(pair, block, count - 1, counted) }
}

proof fn merging_keeps_run_from(
  pair: Pair,
  blocks: [Block],
  new_blocks: [Block],
  temporary: [Bool],
  variable: [Bool],
  at: Int,
  values: SpecMap<Text, Int>,
  new_values: SpecMap<Text, Int>,
  steps: Int,
  counted: Expression,
) {
  require is_safe_by(pair, blocks, temporary, variable), is_renamed(pair, blocks, new_blocks)
  require 0 <= at < blocks.size
  require in_step(
    pair,
    Live { temporary: temporary[at], variable: variable[at] },
    values,
    new_values,
  )
  decreases steps
  claim results_from(new_blocks, at, new_values, steps) == results_from(blocks, at, values, steps)
  claim count_from(new_blocks, at, new_values, steps, counted)
    == count_from(blocks, at, values, steps, counted)

  block = blocks[at]
  at_end = live_at_end(pair, block, temporary, variable)
  block_keeps_step(pair, block, block.assignments.size, at_end, values, new_values)
  evaluations_stay(pair, block, block.assignments.size, counted)
  if steps > 0
      and after_all(block.assignments, values) is some(end)
      and after_all(new_blocks[at].assignments, new_values) is some(new_end) {
    prove next_block(block.exit, new_end) == next_block(block.exit, end)
    if block.exit is :finish(results) {
      meaning.same_results(results, end, new_end)
    } else if next_block(block.exit, end) is some(to) and 0 <= to < blocks.size {
      merging_keeps_run_from(
        pair,
        blocks,
        new_blocks,
        temporary,
        variable,
        to,
        end,
        new_end,
        steps - 1,
        counted,
      )
    }
  }
}

proof fn merging_keeps_every_run(
  pair: Pair,
  blocks: [Block],
  new_blocks: [Block],
  temporary: [Bool],
  variable: [Bool],
) {
  require is_safe_by(pair, blocks, temporary, variable), is_renamed(pair, blocks, new_blocks)
  claim have_same_runs(blocks, new_blocks)

  prove every inputs: Map<Text, Int> {
    every steps: Int {
      every counted: Expression {
        results_from(new_blocks, 0, SpecMap.of(inputs), steps)
            == results_from(blocks, 0, SpecMap.of(inputs), steps)
          and count_from(new_blocks, 0, SpecMap.of(inputs), steps, counted)
            == count_from(blocks, 0, SpecMap.of(inputs), steps, counted)
      }
    }
  } by {
    values = SpecMap.of(inputs)
    merging_keeps_run_from(
      pair,
      blocks,
      new_blocks,
      temporary,
      variable,
      0,
      values,
      values,
      steps,
      counted,
    )
  }
}

pub proof fn changes_nothing_else(pair: Pair, blocks: [Block], new_blocks: [Block]) {
  require is_safe(pair, blocks), is_renamed(pair, blocks, new_blocks)
  claim have_same_shape(blocks, new_blocks), have_same_runs(blocks, new_blocks)

  prove every at, block in blocks {
    every counted: Expression {
      count_in(new_blocks[at].assignments, counted) == count_in(block.assignments, counted)
    }
  } by {
    evaluations_stay(pair, block, block.assignments.size, counted)
  }

  prove every temporary: List<Bool> {
    every variable: List<Bool> {
      if is_safe_by(pair, blocks, temporary, variable) { have_same_runs(blocks, new_blocks) }
    }
  } by {
    merging_keeps_every_run(pair, blocks, new_blocks, temporary, variable)
  }
}
