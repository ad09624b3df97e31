// The proof that a rotated program has the same runs and paths as the student's. It doesn't depend
// on which blocks were copied, or on which jumps go to the copies.
import ./meaning { after_all, count_from, next_block, results_from, steps_from }
import ./program { Block, Exit, Expression }
import ./rotation { Origin, Rotated }

// Whether this block of the rotated program is the student's block `original`, or its copy.
pub spec fn stands_for(origins: [Origin], at: Int, original: Int) -> Bool {
  0 <= at < origins.size and origins[at].at == original
}

pub spec fn is_same_exit(origins: [Origin], exit: Exit, original: Exit) -> Bool {
  match original {
    :jump(to) => exit is :jump(new_to) and stands_for(origins, new_to, to)
    :branch(condition, yes, no) => exit is :branch(new_condition, new_yes, new_no)
      and new_condition == condition
      and stands_for(origins, new_yes, yes)
      and stands_for(origins, new_no, no)
    :finish(_) => exit == original
  }
}

// Each block does what its original does, and goes on to one that stands for its original's next.
pub spec fn unfolds(blocks: [Block], rotated: Rotated) -> Bool {
  rotated.origins.size == rotated.program.blocks.size
    and stands_for(rotated.origins, 0, 0)
    and every at, block in rotated.program.blocks {
      blocks.get(rotated.origins[at].at) is some(original)
        and block.assignments == original.assignments
        and is_same_exit(rotated.origins, block.exit, original.exit)
    }
}

pub proof fn runs_alike(
  blocks: [Block],
  rotated: Rotated,
  at: Int,
  values: SpecMap<Text, Int>,
  steps: Int,
  counted: Expression,
) {
  require unfolds(blocks, rotated), 0 <= at < rotated.origins.size
  decreases steps

  spec new_blocks = rotated.program.blocks
  spec original = rotated.origins[at].at
  claim steps_from(new_blocks, at, values, steps) == steps_from(blocks, original, values, steps)
  claim results_from(new_blocks, at, values, steps) == results_from(blocks, original, values, steps)
  claim count_from(new_blocks, at, values, steps, counted)
    == count_from(blocks, original, values, steps, counted)

  if steps > 0
      and after_all(new_blocks[at].assignments, values) is some(end)
      and next_block(new_blocks[at].exit, end) is some(to) {
    runs_alike(blocks, rotated, to, end, steps - 1, counted)
  }
}
