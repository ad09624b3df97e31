// Turns the blocks that a student wrote into a program that the analysis can work on.
import ./meaning { after_all, count_from, next_block, results_from }
import ./program { Block, Exit, Expression, Program, are_labels_distinct }
import ./routes { Trail, are_all_reachable, is_reachable, is_route_to }

pub data Tidied {
  program: Program,
  has_added_start: Bool,

  // The labels of the blocks that were left out, since no path leads to them.
  unreachable: List<Text>,

  // Every variable that the student wrote, even in those blocks.
  variables: Set<Text>,
}

pub spec fn Tidied.added_steps(self) -> Int {
  if @has_added_start { 1 } else { 0 }
}

// On any inputs, the tidied program completes just if the written one does, with the same results
// and the same counts. An added block costs it one more step.
pub spec fn Tidied.runs_as(self, written: [Block]) -> Bool {
  added = @added_steps()
  every inputs: Map<Text, Int> {
    every steps: Int {
      every counted: Expression {
        results_from(@program.blocks, 0, SpecMap.of(inputs), steps + added)
            == results_from(written, 0, SpecMap.of(inputs), steps)
          and count_from(@program.blocks, 0, SpecMap.of(inputs), steps + added, counted)
            == count_from(written, 0, SpecMap.of(inputs), steps, counted)
      }
    }
  }
}

// The first block is marked, and so is each that can follow a marked one.
spec fn is_closed(blocks: [Block], is_marked: [Bool]) -> Bool {
  is_marked.size == blocks.size > 0 and is_marked[0] and every from, block in blocks {
    every to: Int {
      if is_marked[from] and block.exit.leads_to(to) { 0 <= to < blocks.size and is_marked[to] }
    }
  }
}

// Returns, for each block, whether some path leads to it.
pub fn reached(blocks: [Block]) -> List<Bool> {
  claim is_closed(blocks, result)
  claim every at in 0..blocks.size {
    if result[at] { is_reachable(blocks, at) }
  }

  var is_reached = List.filled(blocks.size, false), waiting: List<Int> = [0]
  is_reached[0] = true
  proof routes.start_is_reachable(blocks)
  loop {
    invariant is_reached.size == blocks.size > 0 and is_reached[0]
    invariant every at in waiting { 0 <= at < blocks.size and is_reached[at] }
    invariant every at in 0..blocks.size {
      if is_reached[at] { is_reachable(blocks, at) }
    }

    invariant every at, block in blocks {
      every to: Int {
        if is_reached[at] and block.exit.leads_to(to) and not waiting.has(at) {
          0 <= to < blocks.size and is_reached[to]
        }
      }
    }

    from = waiting.pop() else return is_reached
    for to in blocks[from].exit.successors() {
      if is_reached[to] { continue }
      proof routes.next_is_reachable(blocks, from, to)
      is_reached[to] = true
      waiting.push(to)
    }
  }
}

fn renumbered(exit: Exit, positions: [Int]) -> Exit {
  claim is_renumbered(exit, positions, result)

  match exit {
    :jump(to) => :jump(positions[to])
    :branch(condition, yes, no) => :branch(condition, positions[yes], positions[no])
    :finish(results) => :finish(results)
  }
}

spec fn is_renumbered(exit: Exit, positions: [Int], new_exit: Exit) -> Bool {
  match exit {
    :jump(to) => new_exit is :jump(new_to) and positions.get(to) == new_to
    :branch(condition, yes, no) => new_exit is :branch(new_condition, new_yes, new_no)
      and new_condition == condition
      and positions.get(yes) == new_yes
      and positions.get(no) == new_no
    :finish(_) => new_exit == exit
  }
}

// Each block that's reached is in `kept`, at its new position.
spec fn are_kept(blocks: [Block], is_reached: [Bool], positions: [Int], kept: [Block]) -> Bool {
  is_closed(blocks, is_reached) and positions.size == blocks.size and every at, block in blocks {
    if is_reached[at] {
      0 <= positions[at] < kept.size
        and kept[positions[at]].assignments == block.assignments
        and is_renumbered(block.exit, positions, kept[positions[at]].exit)
    }
  }
}

// Leaves out the blocks that no path reaches, which would only mislead the analysis, and adds an
// empty block at the front if a jump leads back to the first.
pub fn tidy(blocks: [Block]) -> Tidied {
  claim result.runs_as(blocks)
  claim are_all_reachable(result.program.blocks)
  claim if are_labels_distinct(blocks) { are_labels_distinct(result.program.blocks) }

  is_reached = reached(blocks)
  needs_start = any at, block in blocks { is_reached[at] and block.exit.successors().has(0) }
  var kept = List<Block>(), unreachable = List<Text>(), positions = List<Int>()
  if needs_start {
    label = program.unused_name("start", Set.of(blocks.map(block => block.label)))
    kept.push(Block { label, assignments: [], exit: :jump(0) })
  }

  spec added = kept.size
  for at, block in blocks {
    invariant positions.size == at and kept.size >= added
    invariant if at == 0 { kept.size == added } else { positions[0] == added }
    invariant every done in 0..at {
      if is_reached[done] {
        added <= positions[done] < kept.size and kept[positions[done]] == blocks[done]
      }
    }

    invariant every new in added..kept.size {
      any done in 0..at { is_reached[done] and positions[done] == new }
    }

    invariant if are_labels_distinct(blocks) {
      are_labels_distinct(kept) and every earlier in kept {
        every later in at..blocks.size { earlier.label != blocks[later].label }
      }
    }

    positions.push(kept.size)
    if is_reached[at] { kept.push(block) } else { unreachable.push(block.label) }
  }

  new_blocks = kept.map(block => Block { ..block, exit: renumbered(block.exit, positions) })
  tidied = Tidied {
    program: Program { blocks: new_blocks },
    has_added_start: needs_start,
    unreachable,
    variables: program.variables_in(blocks),
  }

  proof tidying_keeps_every_run(blocks, is_reached, positions, tidied)
  proof all_stay_reachable(blocks, is_reached, positions, tidied.program.blocks)

  tidied
}

proof fn tidying_keeps_run_from(
  blocks: [Block],
  is_reached: [Bool],
  positions: [Int],
  kept: [Block],
  at: Int,
  values: SpecMap<Text, Int>,
  steps: Int,
  counted: Expression,
) {
  require are_kept(blocks, is_reached, positions, kept), 0 <= at < blocks.size, is_reached[at]
  decreases steps
  claim results_from(kept, positions[at], values, steps) == results_from(blocks, at, values, steps)
  claim count_from(kept, positions[at], values, steps, counted)
    == count_from(blocks, at, values, steps, counted)

  if steps > 0
      and after_all(blocks[at].assignments, values) is some(end)
      and next_block(blocks[at].exit, end) is some(to) {
    tidying_keeps_run_from(blocks, is_reached, positions, kept, to, end, steps - 1, counted)
  }
}

proof fn tidying_keeps_every_run(
  blocks: [Block],
  is_reached: [Bool],
  positions: [Int],
  tidied: Tidied,
) {
  spec kept = tidied.program.blocks
  spec added = tidied.added_steps()

  require are_kept(blocks, is_reached, positions, kept), positions[0] == added
  require if tidied.has_added_start { kept[0].assignments.size == 0 and kept[0].exit == :jump(1) }

  claim tidied.runs_as(blocks)

  prove every inputs: Map<Text, Int> {
    every steps: Int {
      every counted: Expression {
        results_from(kept, 0, SpecMap.of(inputs), steps + added)
            == results_from(blocks, 0, SpecMap.of(inputs), steps)
          and count_from(kept, 0, SpecMap.of(inputs), steps + added, counted)
            == count_from(blocks, 0, SpecMap.of(inputs), steps, counted)
      }
    }
  } by {
    tidying_keeps_run_from(
      blocks,
      is_reached,
      positions,
      kept,
      0,
      SpecMap.of(inputs),
      steps,
      counted,
    )
  }
}

proof fn stays_reachable(
  blocks: [Block],
  is_reached: [Bool],
  positions: [Int],
  kept: [Block],
  trail: Trail,
  at: Int,
) {
  require are_kept(blocks, is_reached, positions, kept), is_reachable(kept, positions[0])
  require is_route_to(blocks, trail, at)
  decreases trail.steps.size
  claim is_reached[at] and is_reachable(kept, positions[at])

  if trail.earlier().steps.last() is some(from) {
    stays_reachable(blocks, is_reached, positions, kept, trail.earlier(), from)
    routes.next_is_reachable(kept, positions[from], positions[at])
  }
}

proof fn all_stay_reachable(blocks: [Block], is_reached: [Bool], positions: [Int], kept: [Block]) {
  require are_kept(blocks, is_reached, positions, kept)
  require positions[0] == 0 or kept[0].exit.leads_to(positions[0])
  claim is_reachable(kept, 0)
  claim every at in 0..blocks.size {
    if is_reachable(blocks, at) { is_reachable(kept, positions[at]) }
  }

  routes.start_is_reachable(kept)
  if positions[0] != 0 { routes.next_is_reachable(kept, 0, positions[0]) }
  prove every at in 0..blocks.size {
    every trail: Trail {
      if is_route_to(blocks, trail, at) { is_reachable(kept, positions[at]) }
    }
  } by {
    stays_reachable(blocks, is_reached, positions, kept, trail, at)
  }
}
