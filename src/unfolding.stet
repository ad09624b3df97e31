// The proof that a rotated program has the same runs and paths as the student's. It doesn't depend
// on which blocks were copied, or on which jumps go to the copies.
import ./analysis { Loops, brings_value, can_do_without, does_without, is_always_brought }
import ./anticipation
import ./meaning { after_all, count_from, next_block, results_from, steps_from }
import ./program { Block, Exit, Expression }
import ./rotation { Origin, Rotated }
import ./routes { Trail, is_route_to }

// Whether this block of the rotated program is the student's block `original`, or its copy.
pub spec fn stands_for(origins: [Origin], at: Int, original: Int) -> Bool {
  0 <= at < origins.size and origins[at].at == original
}

pub spec fn is_same_exit(origins: [Origin], exit: Exit, original: Exit) -> Bool {
  match original {
    :jump(to) => exit is :jump(new_to) and stands_for(origins, new_to, to)
    :branch(condition, yes, no) => exit is :branch(new_condition, new_yes, new_no)
      and new_condition == condition
      and stands_for(origins, new_yes, yes)
      and stands_for(origins, new_no, no)
    :finish(_) => exit == original
  }
}

// Each block does what its original does, and goes on to one that stands for its original's next.
pub spec fn unfolds(blocks: [Block], rotated: Rotated) -> Bool {
  rotated.origins.size == rotated.program.blocks.size
    and stands_for(rotated.origins, 0, 0)
    and every at, block in rotated.program.blocks {
      blocks.get(rotated.origins[at].at) is some(original)
        and block.assignments == original.assignments
        and is_same_exit(rotated.origins, block.exit, original.exit)
    }
}

pub proof fn rotating_keeps_run_from(
  blocks: [Block],
  rotated: Rotated,
  at: Int,
  values: SpecMap<Text, Int>,
  steps: Int,
  counted: Expression,
) {
  require unfolds(blocks, rotated), 0 <= at < rotated.origins.size
  decreases steps

  spec new_blocks = rotated.program.blocks
  spec original = rotated.origins[at].at
  claim steps_from(new_blocks, at, values, steps) == steps_from(blocks, original, values, steps)
  claim results_from(new_blocks, at, values, steps) == results_from(blocks, original, values, steps)
  claim count_from(new_blocks, at, values, steps, counted)
    == count_from(blocks, original, values, steps, counted)

  if steps > 0
      and after_all(new_blocks[at].assignments, values) is some(end)
      and next_block(new_blocks[at].exit, end) is some(to) {
    rotating_keeps_run_from(blocks, rotated, to, end, steps - 1, counted)
  }
}

// Where a block's exit goes when its original's goes to `to`.
spec fn follower(origins: [Origin], exit: Exit, to: Int) -> Int {
  match exit {
    :jump(only) => only
    :branch(_, yes, no) => if stands_for(origins, yes, to) { yes } else { no }
    :finish(_) => 0
  }
}

// The rotated program can follow a path that does without a value, and here has got as far as its
// `step`. A path that joins itself may have to be followed round more than once before that does
// too.
pub proof fn path_is_followed(
  blocks: [Block],
  rotated: Rotated,
  expression: Expression,
  loops: Loops,
  path: [Int],
  step: Int,
  so_far: [Int],
) {
  spec new_blocks = rotated.program.blocks
  spec steps_left = match loops {
    :always_end => path.size - 1 - step
    :may_not_end => range_list(0, new_blocks.size).count(at => not so_far.has(at))
  }

  require unfolds(blocks, rotated), does_without(blocks, expression, path, loops)
  require anticipation.avoids(new_blocks, expression, so_far), 0 <= step < path.size
  require stands_for(rotated.origins, so_far[so_far.size - 1], path[step])
  decreases steps_left

  claim can_do_without(new_blocks, expression, so_far[0], loops)

  trail = Trail { steps: so_far }
  if not does_without(new_blocks, expression, trail.steps, loops) {
    exit = new_blocks[so_far[so_far.size - 1]].exit
    joined = path.find_where(to => blocks[path[step]].exit.leads_to(to)) else 0
    next = if step + 1 < path.size { step + 1 } else { joined }
    to = follower(rotated.origins, exit, path[next])
    prove exit.leads_to(to) and stands_for(rotated.origins, to, path[next])
    prove range_list(0, new_blocks.size)[to] == to
    longer = so_far + [to]
    path_is_followed(blocks, rotated, expression, loops, path, next, longer)
  }
}

// The student's blocks that a path of the rotated program stands for.
pub spec fn original_of(origins: [Origin], path: [Int]) -> [Int] {
  path.map(at => if origins.get(at) is some(origin) { origin.at } else { 0 })
}

proof fn route_has_an_original(
  blocks: [Block],
  rotated: Rotated,
  expression: Expression,
  trail: Trail,
  at: Int,
) {
  require unfolds(blocks, rotated), is_route_to(rotated.program.blocks, trail, at)
  decreases trail.steps.size

  spec original = Trail { steps: original_of(rotated.origins, trail.steps) }
  claim is_route_to(blocks, original, rotated.origins[at].at)
  claim brings_value(blocks, expression, original)
    == brings_value(rotated.program.blocks, expression, trail)

  prove original.earlier().steps == original_of(rotated.origins, trail.earlier().steps)
  if trail.earlier().steps.last() is some(from) {
    route_has_an_original(blocks, rotated, expression, trail.earlier(), from)
  }
}

// A value that all of the student's paths bring to a block is brought to it and to its copy.
pub proof fn stays_brought(blocks: [Block], rotated: Rotated, expression: Expression, at: Int) {
  require unfolds(blocks, rotated), 0 <= at < rotated.origins.size
  require is_always_brought(blocks, expression, rotated.origins[at].at)
  claim is_always_brought(rotated.program.blocks, expression, at)

  prove every trail: Trail {
    if is_route_to(rotated.program.blocks, trail, at) {
      brings_value(rotated.program.blocks, expression, trail)
    }
  } by {
    route_has_an_original(blocks, rotated, expression, trail, at)
  }
}
