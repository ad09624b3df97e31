// Takes the student's program through the stages that change it: rotating its loops, optimizing it,
// and merging temporaries into its variables.
import ./analysis { Loops }
import ./merging
import ./optimizer { Optimized }
import ./program { Program }
import ./rotation

pub data Choices { loops: Loops, rotate_loops: Bool, reuse_variables: Bool }

pub data Stages {
  // The student's program, which is what a "before" run runs.
  original: read Program,

  // If loops were to be rotated, this is what was optimized in place of the original.
  rotated: Program?,

  loops: Loops,

  // The new program, just as it's printed and run, and the plans that led to it.
  optimized: Optimized,
}

pub fn transform(original: Program, choices: Choices) -> Stages {
  rotated = if choices.rotate_loops { rotation.rotate(original).program } else { none }
  analyzed = rotated else original
  var optimized = optimizer.optimize(analyzed, choices.loops)
  if choices.reuse_variables { optimized = merging.merge(analyzed, optimized) }
  Stages { original, rotated, loops: choices.loops, optimized }
}
