// What the optimizer is proved to do, for every program and all inputs. Each function is one
// guarantee, which its `require` and `claim` lines state. The lines after those are its proof.
import ./analysis { Loops, does_without, is_always_brought, last_of, passes }
import ./counting
import ./machine
import ./meaning
import ./merging { merge }
import ./optimizer { optimize }
import ./parser
import ./program { Expression, Program }
import ./rewriting { inserted, is_known, replaced }
import ./rivals { Rival }
import ./rotation { rotate }
import ./routes { Trail, are_all_reachable }
import ./sampler
import ./samples { MaxSteps }
import ./staleness { is_stale_after }
import ./unfolding
import ./whole_runs { optimizing_keeps_the_meaning, rotating_keeps_the_meaning }

// A run that completed before still completes, returns the same results, and evaluates no
// expression more often. It's given twice the steps, since each edge that it takes may have been
// split.
pub proof fn runs_are_preserved(
  code: Program,
  loops: Loops,
  inputs: Map<Text, Int>,
  steps: MaxSteps,
  expression: Expression,
) {
  claim if optimize(code, loops) returns optimized
      and machine.run(code, inputs, steps) returns before
      and machine.run(optimized.program, inputs, 2 * steps) returns after
      and before.ending is :returned(_) {
    after.ending == before.ending and after.count(expression) <= before.count(expression)
  }

  optimizing_keeps_the_meaning(code, loops, inputs, steps, expression)
}

// The same, from the blocks that the student wrote to the sample that's printed. "Before" is just
// what those blocks do, although the parser has dropped some and may have added one.
pub proof fn samples_are_true_to_the_source(
  source: Str,
  loops: Loops,
  inputs: Map<Text, Int>,
  max_steps: MaxSteps,
  expression: Expression,
) {
  claim if parser.read_blocks(source) returns written
      and parser.parse(source) returns parsed
      and optimize(parsed.program, loops) returns optimized
      and samples.compare(parsed.program, optimized.program, inputs, max_steps) returns sample {
    values = SpecMap.of(inputs)
    steps = max_steps - parsed.added_steps()
    if meaning.results_from(written, 0, values, steps) is some(results) {
      (sample.before.ending is :returned(shown) and shown == results)
        and sample.before.count(expression)
          == meaning.count_from(written, 0, values, steps, expression)
        and sample.after.ending == sample.before.ending
        and sample.after.count(expression) <= sample.before.count(expression)
    } else {
      sample.before.ending is :stopped(_)
    }
  }

  if parser.parse(source) returns parsed {
    runs_are_preserved(parsed.program, loops, inputs, max_steps, expression)
  }
}

// An edge is found to be missed just if it leaves a branch, and the student's program doesn't take
// it on the inputs of any run that was picked.
pub proof fn missed_edges_are_true(
  code: Program,
  new_code: Program,
  max_steps: MaxSteps,
  from: Int,
  to: Int,
) {
  claim if sampler.pick_samples(code, new_code, max_steps) returns picked
      and sampler.missed_edges(code, picked) returns missed {
    missed.has((from, to))
      == (code.blocks.get(from) is some(block)
        and block.exit is :branch(_, yes, no)
        and (to == yes or to == no)
        and every sample in picked {
          not meaning.takes_edge(code.blocks, 0, SpecMap.of(sample.inputs), max_steps, from, to)
        })
  }
}

// A calculation is never placed ahead of a path that didn't need it. An endless path counts, unless
// `loops` says that there are none. The new program has no insertions but these (`is_rewrite`).
pub proof fn nothing_needless_is_inserted(
  code: Program,
  loops: Loops,
  expression: Expression,
  from: Int,
  path: [Int],
) {
  require does_without(code.blocks, expression, path, loops)
  require 0 <= from < code.blocks.size and code.blocks[from].exit.leads_to(path[0])
  claim if optimize(code, loops) returns optimized {
    meaning.count_in(inserted(optimized.moves, from, path[0]), expression) == 0
  }

  trail = Trail { steps: path }
  prove does_without(code.blocks, expression, trail.steps, loops)
  if optimize(code, loops) returns optimized {
    counting.edge_borrows_once(optimized.moves, from, path[0], expression)
  }
}

// Assigning to an operand ends the reuse of an earlier value. The next evaluation is still one in
// the new program, whether it's in the same block or any number of blocks later.
pub proof fn a_kill_ends_reuse(code: Program, loops: Loops, path: [Int], at: Int, index: Int) {
  require 0 <= at < code.blocks.size

  spec assignments = code.blocks[at].assignments

  require 0 <= index < assignments.size

  claim if optimize(code, loops) returns optimized {
    every move in optimized.moves {
      if assignments[index].evaluates(move.plan.expression)
          and is_stale_after(code, move, path, at, assignments[..index]) {
        replaced(optimized.moves, at, assignments, index) is [first, ..]
          and first.evaluates(move.plan.expression)
      }
    }
  }

  if optimize(code, loops) returns optimized {
    prove every move in optimized.moves {
      if is_stale_after(code, move, path, at, assignments[..index]) {
        not is_known(move, at, assignments[..index])
      }
    } by {
      staleness.stale_is_unknown(code, move, path, at, assignments[..index])
    }
  }
}

// An evaluation becomes a copy if every path to it already has the value. That each block is
// reachable is claimed by the parser.
pub proof fn known_values_are_reused(
  code: Program,
  loops: Loops,
  at: Int,
  index: Int,
  expression: Expression,
) {
  require are_all_reachable(code.blocks), 0 <= at < code.blocks.size

  spec assignments = code.blocks[at].assignments

  require 0 <= index < assignments.size, assignments[index].evaluates(expression)
  require passes(
    last_of(assignments[..index], expression),
    is_always_brought(code.blocks, expression, at),
  )

  claim if optimize(code, loops) returns optimized {
    replaced(optimized.moves, at, assignments, index) is [only] and only.value is :operand(_)
  }
}

// Every repeat that can safely be removed is removed: on a run that completes, no safe placement
// evaluates an expression less often than the new program does.
pub proof fn no_safe_placement_is_cheaper(
  code: Program,
  loops: Loops,
  inputs: Map<Text, Int>,
  steps: MaxSteps,
  expression: Expression,
  rival: Rival,
) {
  require are_all_reachable(code.blocks), rival.is_safe(code.blocks, expression, loops)

  spec values = SpecMap.of(inputs)
  claim if optimize(code, loops) returns optimized
      and machine.run(code, inputs, steps) returns before
      and machine.run(optimized.program, inputs, 2 * steps) returns after
      and before.ending is :returned(_) {
    after.count(expression) <= rival.count_from(code.blocks, 0, values, steps, expression)
  }

  whole_runs.no_rival_is_cheaper(code, loops, inputs, steps, expression, rival)
  optimizing_keeps_the_meaning(code, loops, inputs, steps, expression)
}

// Rotating alone changes no run. It does the same assignments in the same steps, and completes just
// if it did before, with the same results and counts.
pub proof fn rotating_changes_no_run(
  code: Program,
  inputs: Map<Text, Int>,
  steps: MaxSteps,
  expression: Expression,
) {
  spec values = SpecMap.of(inputs)
  claim if rotate(code) returns rotated {
    meaning.steps_from(rotated.program.blocks, 0, values, steps)
      == meaning.steps_from(code.blocks, 0, values, steps)
  }

  claim if rotate(code) returns rotated
      and machine.run(code, inputs, steps) returns before
      and machine.run(rotated.program, inputs, steps) returns after {
    if before.ending is :returned(_) {
      after.ending == before.ending and after.count(expression) == before.count(expression)
    } else {
      after.ending is :stopped(_)
    }
  }

  rotating_keeps_the_meaning(code, inputs, steps, expression)
}

// With --rotate-loops too, a sample's new run returns what the student's program does, and
// evaluates no expression more often. Its "before" run is the same as without the option.
pub proof fn rotated_runs_are_preserved(
  code: Program,
  loops: Loops,
  inputs: Map<Text, Int>,
  max_steps: MaxSteps,
  expression: Expression,
) {
  claim if rotate(code) returns rotated
      and optimize(rotated.program, loops) returns optimized
      and samples.compare(code, optimized.program, inputs, max_steps) returns sample
      and sample.before.ending is :returned(_) {
    sample.after.ending == sample.before.ending
      and sample.after.count(expression) <= sample.before.count(expression)
  }

  rotating_keeps_the_meaning(code, inputs, max_steps, expression)
  if rotate(code) returns rotated {
    optimizing_keeps_the_meaning(rotated.program, loops, inputs, max_steps, expression)
  }
}

// With --rotate-loops, a calculation is never placed ahead of one of the student's own paths that
// didn't need it, such as one that skips a loop.
pub proof fn rotating_inserts_nothing_needless(
  code: Program,
  loops: Loops,
  expression: Expression,
  from: Int,
  to: Int,
  path: [Int],
) {
  require does_without(code.blocks, expression, path, loops)
  claim if rotate(code) returns rotated
      and optimize(rotated.program, loops) returns optimized
      and rotated.program.blocks.get(from) is some(block)
      and block.exit.leads_to(to)
      and unfolding.stands_for(rotated.origins, to, path[0]) {
    meaning.count_in(inserted(optimized.moves, from, to), expression) == 0
  }

  if rotate(code) returns rotated
      and optimize(rotated.program, loops) returns optimized
      and rotated.program.blocks.get(from) is some(block)
      and block.exit.leads_to(to)
      and unfolding.stands_for(rotated.origins, to, path[0]) {
    unfolding.path_is_followed(code.blocks, rotated, expression, loops, path, 0, [to])
    counting.edge_borrows_once(optimized.moves, from, to, expression)
  }
}

// If each of the student's paths to an evaluation has the value, it becomes a copy with the option
// too, both in its own block and where that's repeated.
pub proof fn rotating_loses_no_known_value(
  code: Program,
  loops: Loops,
  original: Int,
  at: Int,
  index: Int,
  expression: Expression,
) {
  require 0 <= original < code.blocks.size

  spec assignments = code.blocks[original].assignments

  require 0 <= index < assignments.size, assignments[index].evaluates(expression)
  require passes(
    last_of(assignments[..index], expression),
    is_always_brought(code.blocks, expression, original),
  )

  claim if rotate(code) returns rotated
      and optimize(rotated.program, loops) returns optimized
      and unfolding.stands_for(rotated.origins, at, original) {
    replaced(optimized.moves, at, assignments, index) is [only] and only.value is :operand(_)
  }

  if rotate(code) returns rotated and unfolding.stands_for(rotated.origins, at, original) {
    if is_always_brought(code.blocks, expression, original) {
      unfolding.stays_brought(code.blocks, rotated, expression, at)
    }

    // The rest is the same rule, for the rotated program.
    known_values_are_reused(rotated.program, loops, at, index, expression)
  }
}

// With --rotate-loops, no completed run evaluates an expression more often than without it. So no
// safe placement in the student's own program is cheaper either.
pub proof fn rotating_never_costs_more(
  code: Program,
  loops: Loops,
  inputs: Map<Text, Int>,
  steps: MaxSteps,
  expression: Expression,
) {
  claim if optimize(code, loops) returns usual
      and rotate(code) returns rotated
      and optimize(rotated.program, loops) returns optimized
      and machine.run(code, inputs, steps) returns before
      and machine.run(usual.program, inputs, 2 * steps) returns without
      and machine.run(optimized.program, inputs, 2 * steps) returns after
      and before.ending is :returned(_) {
    after.ending == without.ending and after.count(expression) <= without.count(expression)
  }

  whole_runs.unrotated_is_no_cheaper(code, loops, inputs, steps, expression)
  optimizing_keeps_the_meaning(code, loops, inputs, steps, expression)
  rotating_keeps_the_meaning(code, inputs, steps, expression)
  if rotate(code) returns rotated {
    optimizing_keeps_the_meaning(rotated.program, loops, inputs, steps, expression)
  }
}

// --reuse-variables changes no run. The new program completes just if it does without the option,
// with the same results and counts. `code` may be the rotated program.
pub proof fn reusing_variables_changes_no_run(
  code: Program,
  loops: Loops,
  inputs: Map<Text, Int>,
  steps: Int,
  expression: Expression,
) {
  claim if optimize(code, loops) returns optimized
      and merge(code, optimized) returns merged
      and machine.run(optimized.program, inputs, steps) returns without
      and machine.run(merged.program, inputs, steps) returns after {
    if without.ending is :returned(_) {
      after.ending == without.ending and after.count(expression) == without.count(expression)
    } else {
      after.ending is :stopped(_)
    }
  }
}

// Nor does it move an evaluation to another block, or change a label or how a block ends.
pub proof fn reusing_variables_moves_nothing(code: Program, loops: Loops, expression: Expression) {
  claim if optimize(code, loops) returns optimized and merge(code, optimized) returns merged {
    merged.program.blocks.size == optimized.program.blocks.size
      and every at, without in optimized.program.blocks {
        block = merged.program.blocks[at]
        block.label == without.label
          and block.exit == without.exit
          and meaning.count_in(block.assignments, expression)
            == meaning.count_in(without.assignments, expression)
      }
  }
}

// So no value of the student's is lost: with that option, a sample's new run returns what their
// program does, and evaluates no expression more often, whether or not its loops were rotated.
pub proof fn merged_runs_are_preserved(
  code: Program,
  loops: Loops,
  inputs: Map<Text, Int>,
  max_steps: MaxSteps,
  expression: Expression,
) {
  claim if optimize(code, loops) returns optimized
      and merge(code, optimized) returns merged
      and samples.compare(code, merged.program, inputs, max_steps) returns sample
      and sample.before.ending is :returned(_) {
    sample.after.ending == sample.before.ending
      and sample.after.count(expression) <= sample.before.count(expression)
  }

  claim if rotate(code) returns rotated
      and optimize(rotated.program, loops) returns optimized
      and merge(rotated.program, optimized) returns merged
      and samples.compare(code, merged.program, inputs, max_steps) returns sample
      and sample.before.ending is :returned(_) {
    sample.after.ending == sample.before.ending
      and sample.after.count(expression) <= sample.before.count(expression)
  }

  optimizing_keeps_the_meaning(code, loops, inputs, max_steps, expression)
  rotating_keeps_the_meaning(code, inputs, max_steps, expression)
  if rotate(code) returns rotated {
    optimizing_keeps_the_meaning(rotated.program, loops, inputs, max_steps, expression)
  }
}
