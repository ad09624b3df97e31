// What the optimizer is proved to do, for every program and all inputs.
import ./analysis { Loops }
import ./machine
import ./meaning
import ./optimizer { optimize }
import ./program { Expression, Program }
import ./samples { MaxSteps }
import ./simulation

// A run that completed before still completes, returns the same results, and evaluates no
// expression more often. It's given twice the steps, since each edge that it takes may have been
// split.
pub proof fn runs_are_preserved(
  code: Program,
  loops: Loops,
  inputs: Map<Text, Int>,
  steps: MaxSteps,
  expression: Expression,
) {
  claim if optimize(code, loops) returns optimized
      and machine.run(code, inputs, steps) returns before
      and machine.run(optimized.program, inputs, 2 * steps) returns after
      and before.ending is :returned(_) {
    after.ending == before.ending and after.count(expression) <= before.count(expression)
  }

  values = SpecMap.of(inputs)
  if optimize(code, loops) returns optimized
      and meaning.results_from(code.blocks, 0, values, steps) is not none {
    simulation.runs_alike(
      code,
      optimized.moves,
      optimized.program.blocks,
      0,
      values,
      values,
      steps,
      2 * steps,
      expression,
    )
  }
}
