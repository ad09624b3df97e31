// What the optimizer is proved to do, for every program and all inputs.
import ./analysis { Loops, does_without, is_always_brought, last_of, passes }
import ./carrying
import ./counting
import ./machine
import ./meaning
import ./merging { merge }
import ./optimizer { Move, optimize }
import ./parser
import ./program { Assignment, Expression, Program }
import ./rewriting { inserted, is_inserted, is_known, replaced }
import ./rivals { Rival }
import ./rotation { rotate }
import ./routes { Trail, are_all_reachable }
import ./sampler
import ./samples { MaxSteps }
import ./simulation
import ./unfolding

// A run that completed before still completes, returns the same results, and evaluates no
// expression more often. It's given twice the steps, since each edge that it takes may have been
// split.
pub proof fn runs_are_preserved(
  code: Program,
  loops: Loops,
  inputs: Map<Text, Int>,
  steps: MaxSteps,
  expression: Expression,
) {
  claim if optimize(code, loops) returns optimized
      and machine.run(code, inputs, steps) returns before
      and machine.run(optimized.program, inputs, 2 * steps) returns after
      and before.ending is :returned(_) {
    after.ending == before.ending and after.count(expression) <= before.count(expression)
  }

  values = SpecMap.of(inputs)
  if optimize(code, loops) returns optimized
      and meaning.results_from(code.blocks, 0, values, steps) is not none {
    simulation.rewriting_keeps_run_from(
      code,
      optimized.moves,
      optimized.program.blocks,
      0,
      values,
      values,
      steps,
      2 * steps,
      expression,
    )
  }
}

// The same, from the blocks that the student wrote to the sample that's printed. "Before" is just
// what those blocks do, although the parser has dropped some and may have added one.
pub proof fn samples_are_true_to_the_source(
  source: Str,
  loops: Loops,
  inputs: Map<Text, Int>,
  max_steps: MaxSteps,
  expression: Expression,
) {
  claim if parser.read_blocks(source) returns written
      and parser.parse(source) returns parsed
      and optimize(parsed.program, loops) returns optimized
      and samples.compare(parsed.program, optimized.program, inputs, max_steps) returns sample {
    values = SpecMap.of(inputs)
    steps = max_steps - parsed.added_steps()
    if meaning.results_from(written, 0, values, steps) is some(results) {
      (sample.before.ending is :returned(shown) and shown == results)
        and sample.before.count(expression)
          == meaning.count_from(written, 0, values, steps, expression)
        and sample.after.ending == sample.before.ending
        and sample.after.count(expression) <= sample.before.count(expression)
    } else {
      sample.before.ending is :stopped(_)
    }
  }

  if parser.parse(source) returns parsed {
    runs_are_preserved(parsed.program, loops, inputs, max_steps, expression)
  }
}

// An edge is found to be missed just if it leaves a branch, and the student's program doesn't take
// it on the inputs of any run that was picked.
pub proof fn missed_edges_are_true(
  code: Program,
  new_code: Program,
  max_steps: MaxSteps,
  from: Int,
  to: Int,
) {
  claim if sampler.pick_samples(code, new_code, max_steps) returns picked
      and sampler.missed_edges(code, picked) returns missed {
    missed.has((from, to))
      == (code.blocks.get(from) is some(block)
        and block.exit is :branch(_, yes, no)
        and (to == yes or to == no)
        and every sample in picked {
          not meaning.takes_edge(code.blocks, 0, SpecMap.of(sample.inputs), max_steps, from, to)
        })
  }
}

// A calculation is never placed ahead of a path that didn't need it. An endless path counts, unless
// `loops` says that there are none. The new program has no insertions but these (`is_rewrite`).
pub proof fn nothing_needless_is_inserted(
  code: Program,
  loops: Loops,
  expression: Expression,
  from: Int,
  path: [Int],
) {
  require does_without(code.blocks, expression, path, loops)
  require 0 <= from < code.blocks.size and code.blocks[from].exit.leads_to(path[0])
  claim if optimize(code, loops) returns optimized {
    meaning.count_in(inserted(optimized.moves, from, path[0]), expression) == 0
  }

  trail = Trail { steps: path }
  prove does_without(code.blocks, expression, trail.steps, loops)
  if optimize(code, loops) returns optimized {
    counting.edge_borrows_once(optimized.moves, from, path[0], expression)
  }
}

// One of these assigns to an operand, and none after it evaluates the expression. This doesn't use
// the optimizer's own idea of a kill, so that can't be given an exception.
spec fn ends_stale(assignments: [Assignment], expression: Expression) -> Bool {
  last = assignments.last() else return false
  (expression.left is :variable(left) and left == last.target)
    or (expression.right is :variable(right) and right == last.target)
    or (not last.evaluates(expression)
      and ends_stale(assignments[..assignments.size - 1], expression))
}

// After its first block assigns to an operand, nothing on this path calculates the expression anew.
spec fn is_stale_along(code: Program, move: Move, path: [Int]) -> Bool {
  path.size >= 2
    and (every at in path { 0 <= at < code.blocks.size })
    and ends_stale(code.blocks[path[0]].assignments, move.plan.expression)
    and (every step in 1..path.size - 1 {
      last_of(code.blocks[path[step]].assignments, move.plan.expression) != :evaluation
    })
    and every step in 1..path.size {
      code.blocks[path[step - 1]].exit.leads_to(path[step])
        and not is_inserted(move, path[step - 1], path[step])
    }
}

// The same is true after `earlier`, which begins block `at`. Either the operand was assigned there,
// or the path ends at that block.
spec fn is_stale_after(
  code: Program,
  move: Move,
  path: [Int],
  at: Int,
  earlier: [Assignment],
) -> Bool {
  ends_stale(earlier, move.plan.expression)
    or (is_stale_along(code, move, path)
      and path.last() == at
      and last_of(earlier, move.plan.expression) != :evaluation)
}

// Assigning to an operand ends the reuse of an earlier value. The next evaluation is still one in
// the new program, whether it's in the same block or any number of blocks later.
pub proof fn a_kill_ends_reuse(code: Program, loops: Loops, path: [Int], at: Int, index: Int) {
  require 0 <= at < code.blocks.size

  spec assignments = code.blocks[at].assignments

  require 0 <= index < assignments.size

  claim if optimize(code, loops) returns optimized {
    every move in optimized.moves {
      if assignments[index].evaluates(move.plan.expression)
          and is_stale_after(code, move, path, at, assignments[..index]) {
        replaced(optimized.moves, at, assignments, index) is [first, ..]
          and first.evaluates(move.plan.expression)
      }
    }
  }

  if optimize(code, loops) returns optimized {
    prove every move in optimized.moves {
      if is_stale_after(code, move, path, at, assignments[..index]) {
        not is_known(move, at, assignments[..index])
      }
    } by {
      stale_is_killed(assignments[..index], move.plan.expression)
      if is_stale_along(code, move, path) { stays_unknown(code, move, path, path.size - 1) }
    }
  }
}

proof fn stale_is_killed(assignments: [Assignment], expression: Expression) {
  claim ends_stale(assignments, expression) == (last_of(assignments, expression) == :kill)

  if assignments.size > 0 {
    stale_is_killed(assignments[..assignments.size - 1], expression)
  }
}

proof fn stays_unknown(code: Program, move: Move, path: [Int], step: Int) {
  require move.plan.fits(code.blocks), is_stale_along(code, move, path), 1 <= step < path.size
  decreases step
  claim not is_known(move, path[step], [])

  stale_is_killed(code.blocks[path[0]].assignments, move.plan.expression)
  if step > 1 { stays_unknown(code, move, path, step - 1) }
  analysis.untouched_both_ways(code.blocks[path[step - 1]].assignments, move.plan.expression)
}

// An evaluation becomes a copy if every path to it already has the value. That each block is
// reachable is claimed by the parser.
pub proof fn known_values_are_reused(
  code: Program,
  loops: Loops,
  at: Int,
  index: Int,
  expression: Expression,
) {
  require are_all_reachable(code.blocks), 0 <= at < code.blocks.size

  spec assignments = code.blocks[at].assignments

  require 0 <= index < assignments.size, assignments[index].evaluates(expression)
  require passes(
    last_of(assignments[..index], expression),
    is_always_brought(code.blocks, expression, at),
  )

  claim if optimize(code, loops) returns optimized {
    replaced(optimized.moves, at, assignments, index) is [only] and only.value is :operand(_)
  }
}

// Every repeat that can safely be removed is removed: on a run that completes, no safe placement
// evaluates an expression less often than the new program does.
pub proof fn no_safe_placement_is_cheaper(
  code: Program,
  loops: Loops,
  inputs: Map<Text, Int>,
  steps: MaxSteps,
  expression: Expression,
  rival: Rival,
) {
  require are_all_reachable(code.blocks), rival.is_safe(code.blocks, expression, loops)

  spec values = SpecMap.of(inputs)
  claim if optimize(code, loops) returns optimized
      and machine.run(code, inputs, steps) returns before
      and machine.run(optimized.program, inputs, 2 * steps) returns after
      and before.ending is :returned(_) {
    after.count(expression) <= rival.count_from(code.blocks, 0, values, steps, expression)
  }

  if optimize(code, loops) returns optimized
      and meaning.results_from(code.blocks, 0, values, steps) is not none {
    simulation.rewriting_keeps_run_from(
      code,
      optimized.moves,
      optimized.program.blocks,
      0,
      values,
      values,
      steps,
      2 * steps,
      expression,
    )
    if optimized.moves.first_where(move => move.plan.expression == expression) is some(move) {
      rivals.plan_is_cheapest(code, loops, move.plan, rival, values, steps)
    } else {
      counting.absent_is_never_counted(code, 0, values, steps, expression)
    }
  }
}

// Rotating alone changes no run. It does the same assignments in the same steps, and completes just
// if it did before, with the same results and counts.
pub proof fn rotating_changes_no_run(
  code: Program,
  inputs: Map<Text, Int>,
  steps: MaxSteps,
  expression: Expression,
) {
  spec values = SpecMap.of(inputs)
  claim if rotate(code) returns rotated {
    meaning.steps_from(rotated.program.blocks, 0, values, steps)
      == meaning.steps_from(code.blocks, 0, values, steps)
  }

  claim if rotate(code) returns rotated
      and machine.run(code, inputs, steps) returns before
      and machine.run(rotated.program, inputs, steps) returns after {
    if before.ending is :returned(_) {
      after.ending == before.ending and after.count(expression) == before.count(expression)
    } else {
      after.ending is :stopped(_)
    }
  }

  if rotate(code) returns rotated {
    unfolding.rotating_keeps_run_from(code.blocks, rotated, 0, values, steps, expression)
  }
}

// With --rotate-loops too, a sample's new run returns what the student's program does, and
// evaluates no expression more often. Its "before" run is the same as without the option.
pub proof fn rotated_runs_are_preserved(
  code: Program,
  loops: Loops,
  inputs: Map<Text, Int>,
  max_steps: MaxSteps,
  expression: Expression,
) {
  claim if rotate(code) returns rotated
      and optimize(rotated.program, loops) returns optimized
      and samples.compare(code, optimized.program, inputs, max_steps) returns sample
      and sample.before.ending is :returned(_) {
    sample.after.ending == sample.before.ending
      and sample.after.count(expression) <= sample.before.count(expression)
  }

  values = SpecMap.of(inputs)
  if rotate(code) returns rotated
      and optimize(rotated.program, loops) returns optimized
      and meaning.results_from(code.blocks, 0, values, max_steps) is not none {
    unfolding.rotating_keeps_run_from(code.blocks, rotated, 0, values, max_steps, expression)
    simulation.rewriting_keeps_run_from(
      rotated.program,
      optimized.moves,
      optimized.program.blocks,
      0,
      values,
      values,
      max_steps,
      2 * max_steps,
      expression,
    )
  }
}

// With --rotate-loops, a calculation is never placed ahead of one of the student's own paths that
// didn't need it, such as one that skips a loop.
pub proof fn rotating_inserts_nothing_needless(
  code: Program,
  loops: Loops,
  expression: Expression,
  from: Int,
  to: Int,
  path: [Int],
) {
  require does_without(code.blocks, expression, path, loops)
  claim if rotate(code) returns rotated
      and optimize(rotated.program, loops) returns optimized
      and rotated.program.blocks.get(from) is some(block)
      and block.exit.leads_to(to)
      and unfolding.stands_for(rotated.origins, to, path[0]) {
    meaning.count_in(inserted(optimized.moves, from, to), expression) == 0
  }

  if rotate(code) returns rotated
      and optimize(rotated.program, loops) returns optimized
      and rotated.program.blocks.get(from) is some(block)
      and block.exit.leads_to(to)
      and unfolding.stands_for(rotated.origins, to, path[0]) {
    unfolding.path_is_followed(code.blocks, rotated, expression, loops, path, 0, [to])
    counting.edge_borrows_once(optimized.moves, from, to, expression)
  }
}

// If each of the student's paths to an evaluation has the value, it becomes a copy with the option
// too, both in its own block and where that's repeated.
pub proof fn rotating_loses_no_known_value(
  code: Program,
  loops: Loops,
  original: Int,
  at: Int,
  index: Int,
  expression: Expression,
) {
  require 0 <= original < code.blocks.size

  spec assignments = code.blocks[original].assignments

  require 0 <= index < assignments.size, assignments[index].evaluates(expression)
  require passes(
    last_of(assignments[..index], expression),
    is_always_brought(code.blocks, expression, original),
  )

  claim if rotate(code) returns rotated
      and optimize(rotated.program, loops) returns optimized
      and unfolding.stands_for(rotated.origins, at, original) {
    replaced(optimized.moves, at, assignments, index) is [only] and only.value is :operand(_)
  }

  if rotate(code) returns rotated and unfolding.stands_for(rotated.origins, at, original) {
    if is_always_brought(code.blocks, expression, original) {
      unfolding.stays_brought(code.blocks, rotated, expression, at)
    }

    // The rest is the same rule, for the rotated program.
    known_values_are_reused(rotated.program, loops, at, index, expression)
  }
}

// With --rotate-loops, no completed run evaluates an expression more often than without it. So no
// safe placement in the student's own program is cheaper either.
pub proof fn rotating_never_costs_more(
  code: Program,
  loops: Loops,
  inputs: Map<Text, Int>,
  steps: MaxSteps,
  expression: Expression,
) {
  claim if optimize(code, loops) returns usual
      and rotate(code) returns rotated
      and optimize(rotated.program, loops) returns optimized
      and machine.run(code, inputs, steps) returns before
      and machine.run(usual.program, inputs, 2 * steps) returns without
      and machine.run(optimized.program, inputs, 2 * steps) returns after
      and before.ending is :returned(_) {
    after.ending == without.ending and after.count(expression) <= without.count(expression)
  }

  values = SpecMap.of(inputs)
  if optimize(code, loops) returns usual
      and rotate(code) returns rotated
      and optimize(rotated.program, loops) returns optimized
      and meaning.results_from(code.blocks, 0, values, steps) is not none {
    unfolding.rotating_keeps_run_from(code.blocks, rotated, 0, values, steps, expression)
    simulation.rewriting_keeps_run_from(
      code,
      usual.moves,
      usual.program.blocks,
      0,
      values,
      values,
      steps,
      2 * steps,
      expression,
    )
    simulation.rewriting_keeps_run_from(
      rotated.program,
      optimized.moves,
      optimized.program.blocks,
      0,
      values,
      values,
      steps,
      2 * steps,
      expression,
    )
    if usual.moves.first_where(move => move.plan.expression == expression) is some(usual_move) {
      carrying.carried_plan_is_safe(code, loops, usual_move.plan, rotated)
      carrying.carried_plan_costs_the_same(code, usual_move.plan, rotated, 0, values, steps)
      rival = carrying.carried_over(usual_move.plan, rotated)
      if optimized.moves.first_where(move => move.plan.expression == expression) is some(move) {
        rivals.plan_is_cheapest(rotated.program, loops, move.plan, rival, values, steps)
      } else {
        counting.absent_is_never_counted(rotated.program, 0, values, steps, expression)
      }
    } else {
      counting.absent_is_never_counted(code, 0, values, steps, expression)
    }
  }
}

// --reuse-variables changes no run. The new program completes just if it does without the option,
// with the same results and counts. `code` may be the rotated program.
pub proof fn reusing_variables_changes_no_run(
  code: Program,
  loops: Loops,
  inputs: Map<Text, Int>,
  steps: Int,
  expression: Expression,
) {
  claim if optimize(code, loops) returns optimized
      and merge(code, optimized) returns merged
      and machine.run(optimized.program, inputs, steps) returns without
      and machine.run(merged.program, inputs, steps) returns after {
    if without.ending is :returned(_) {
      after.ending == without.ending and after.count(expression) == without.count(expression)
    } else {
      after.ending is :stopped(_)
    }
  }
}

// Nor does it move an evaluation to another block, or change a label or how a block ends.
pub proof fn reusing_variables_moves_nothing(code: Program, loops: Loops, expression: Expression) {
  claim if optimize(code, loops) returns optimized and merge(code, optimized) returns merged {
    merged.program.blocks.size == optimized.program.blocks.size
      and every at, without in optimized.program.blocks {
        block = merged.program.blocks[at]
        block.label == without.label
          and block.exit == without.exit
          and meaning.count_in(block.assignments, expression)
            == meaning.count_in(without.assignments, expression)
      }
  }
}

// So no value of the student's is lost: with that option, a sample's new run returns what their
// program does, and evaluates no expression more often, whether or not its loops were rotated.
pub proof fn merged_runs_are_preserved(
  code: Program,
  loops: Loops,
  inputs: Map<Text, Int>,
  max_steps: MaxSteps,
  expression: Expression,
) {
  claim if optimize(code, loops) returns optimized
      and merge(code, optimized) returns merged
      and samples.compare(code, merged.program, inputs, max_steps) returns sample
      and sample.before.ending is :returned(_) {
    sample.after.ending == sample.before.ending
      and sample.after.count(expression) <= sample.before.count(expression)
  }

  claim if rotate(code) returns rotated
      and optimize(rotated.program, loops) returns optimized
      and merge(rotated.program, optimized) returns merged
      and samples.compare(code, merged.program, inputs, max_steps) returns sample
      and sample.before.ending is :returned(_) {
    sample.after.ending == sample.before.ending
      and sample.after.count(expression) <= sample.before.count(expression)
  }

  optimizing_keeps_the_meaning(code, loops, inputs, max_steps, expression)
  if rotate(code) returns rotated {
    unfolding.rotating_keeps_run_from(
      code.blocks,
      rotated,
      0,
      SpecMap.of(inputs),
      max_steps,
      expression,
    )
    optimizing_keeps_the_meaning(rotated.program, loops, inputs, max_steps, expression)
  }
}

proof fn optimizing_keeps_the_meaning(
  code: Program,
  loops: Loops,
  inputs: Map<Text, Int>,
  steps: MaxSteps,
  expression: Expression,
) {
  spec values = SpecMap.of(inputs)
  spec results = meaning.results_from(code.blocks, 0, values, steps)
  claim if optimize(code, loops) returns optimized and results is not none {
    meaning.results_from(optimized.program.blocks, 0, values, 2 * steps) == results
      and meaning.count_from(optimized.program.blocks, 0, values, 2 * steps, expression)
        <= meaning.count_from(code.blocks, 0, values, steps, expression)
  }

  if optimize(code, loops) returns optimized and results is not none {
    simulation.rewriting_keeps_run_from(
      code,
      optimized.moves,
      optimized.program.blocks,
      0,
      values,
      values,
      steps,
      2 * steps,
      expression,
    )
  }
}
