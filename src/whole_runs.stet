// What optimizing and rotating do to a run from the program's start. The guarantees about runs are
// put together from these.
import ./analysis { Loops }
import ./carrying
import ./counting
import ./meaning { count_from, results_from, steps_from }
import ./optimizer { optimize }
import ./program { Expression, Program }
import ./rivals { Rival }
import ./rotation { rotate }
import ./routes { are_all_reachable }
import ./samples { MaxSteps }
import ./simulation
import ./unfolding

pub proof fn optimizing_keeps_the_meaning(
  code: Program,
  loops: Loops,
  inputs: Map<Text, Int>,
  steps: MaxSteps,
  expression: Expression,
) {
  spec values = SpecMap.of(inputs)
  spec results = results_from(code.blocks, 0, values, steps)
  claim if optimize(code, loops) returns optimized and results is not none {
    new_count = count_from(optimized.program.blocks, 0, values, 2 * steps, expression)
    results_from(optimized.program.blocks, 0, values, 2 * steps) == results
      and new_count <= count_from(code.blocks, 0, values, steps, expression)
      and if optimized.moves.first_where(move => move.plan.expression == expression) is some(move) {
        new_count == rivals.planned_count(move.plan, code.blocks, 0, values, steps)
      } else {
        new_count == 0
      }
  }

  if optimize(code, loops) returns optimized and results is not none {
    simulation.rewriting_keeps_run_from(
      code,
      optimized.moves,
      optimized.program.blocks,
      0,
      values,
      values,
      steps,
      2 * steps,
      expression,
    )
    if not code.evaluates(expression) {
      counting.absent_is_never_counted(code, 0, values, steps, expression)
    }
  }
}

pub proof fn rotating_keeps_the_meaning(
  code: Program,
  inputs: Map<Text, Int>,
  steps: MaxSteps,
  expression: Expression,
) {
  spec values = SpecMap.of(inputs)
  claim if rotate(code) returns rotated {
    new_blocks = rotated.program.blocks
    steps_from(new_blocks, 0, values, steps) == steps_from(code.blocks, 0, values, steps)
      and results_from(new_blocks, 0, values, steps) == results_from(code.blocks, 0, values, steps)
      and count_from(new_blocks, 0, values, steps, expression)
        == count_from(code.blocks, 0, values, steps, expression)
  }

  if rotate(code) returns rotated {
    unfolding.rotating_keeps_run_from(code.blocks, rotated, 0, values, steps, expression)
  }
}

pub proof fn no_rival_is_cheaper(
  code: Program,
  loops: Loops,
  inputs: Map<Text, Int>,
  steps: MaxSteps,
  expression: Expression,
  rival: Rival,
) {
  require are_all_reachable(code.blocks), rival.is_safe(code.blocks, expression, loops)

  spec values = SpecMap.of(inputs)
  claim if optimize(code, loops) returns optimized
      and results_from(code.blocks, 0, values, steps) is not none {
    count_from(optimized.program.blocks, 0, values, 2 * steps, expression)
      <= rival.count_from(code.blocks, 0, values, steps, expression)
  }

  optimizing_keeps_the_meaning(code, loops, inputs, steps, expression)
  if optimize(code, loops) returns optimized
      and results_from(code.blocks, 0, values, steps) is not none
      and optimized.moves.first_where(move => move.plan.expression == expression) is some(move) {
    rivals.plan_is_cheapest(code, loops, move.plan, rival, values, steps)
  }
}

// The plan for the student's program is a rival in the rotated one.
pub proof fn unrotated_is_no_cheaper(
  code: Program,
  loops: Loops,
  inputs: Map<Text, Int>,
  steps: MaxSteps,
  expression: Expression,
) {
  spec values = SpecMap.of(inputs)
  claim if optimize(code, loops) returns usual
      and rotate(code) returns rotated
      and optimize(rotated.program, loops) returns optimized
      and results_from(code.blocks, 0, values, steps) is not none {
    count_from(optimized.program.blocks, 0, values, 2 * steps, expression)
      <= count_from(usual.program.blocks, 0, values, 2 * steps, expression)
  }

  optimizing_keeps_the_meaning(code, loops, inputs, steps, expression)
  rotating_keeps_the_meaning(code, inputs, steps, expression)
  if optimize(code, loops) returns usual and rotate(code) returns rotated {
    if usual.moves.first_where(move => move.plan.expression == expression) is some(move) {
      rival = carrying.carried_over(move.plan, rotated)
      carrying.carried_plan_is_safe(code, loops, move.plan, rotated, rival)
      carrying.carried_plan_costs_the_same(code, move.plan, rotated, rival, 0, values, steps)
      no_rival_is_cheaper(rotated.program, loops, inputs, steps, expression, rival)
    } else {
      counting.absent_is_never_counted(code, 0, values, steps, expression)
      optimizing_keeps_the_meaning(rotated.program, loops, inputs, steps, expression)
    }
  }
}
