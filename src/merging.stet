// Merges a temporary into the student's variable that its value is saved to, if neither would
// overwrite a value that the other still needs. Compilers call this coalescing.
import ./liveness
import ./optimizer { Optimized }
import ./placement { Plan }
import ./program { Assignment, Block, Program }
import ./renaming

pub data Pair { temporary: Text, variable: Text }

// Returns none if no line saves the value, or if two save it to different variables.
fn pair_for(blocks: [Block], temporary: Str) -> Pair? {
  var targets = Set<Text>()
  for block in blocks {
    for assignment in block.assignments {
      if assignment.purpose is :copy_of_saved and assignment.value.reads(temporary) {
        targets.add(assignment.target)
      }
    }
  }

  if targets.keys() is [variable] { Pair { temporary, variable } } else { none }
}

// Whether an inserted line would assign to the variable ahead of a line of the student's that reads
// it. Even if that line has become a reuse, assigning to its operand would have to end the reuse.
fn is_inserted_while_live(code: Program, plan: Plan, variable: Str) -> Bool {
  is_live = liveness.at_starts(code.blocks, variable)
  code.edges().any(((from, to)) => is_live[to] and plan.inserts(from, to))
}

// Which of a pair are live at some point.
pub data Live { temporary: Bool, variable: Bool }

// Whether this assignment would do harm if the two had one name. `live` is for just after it.
pub fn Pair.clashes(self, assignment: Assignment, live: Live) -> Bool {
  if assignment.target == @temporary { return live.variable }
  is_copy_of_either = assignment.value is :operand(source)
    and (source.is_variable(@temporary) or source.is_variable(@variable))
  assignment.target == @variable and live.temporary and not is_copy_of_either
}

fn Pair.fits_block(self, block: Block, at_end: Live) -> Bool {
  claim if result { renaming.never_clash(self, block.assignments, at_end) }

  var live = at_end
  for at, assignment in reverse block.assignments {
    invariant live == renaming.live_before(self, block.assignments[at..], at_end)

    if @clashes(assignment, live) { return false }
    live = Live {
      temporary: liveness.before(assignment, @temporary, live.temporary),
      variable: liveness.before(assignment, @variable, live.variable),
    }
  }

  true
}

// Whether nothing in this block reads the temporary, except to copy it to another variable.
pub fn Pair.is_only_copied_in(self, block: Block) -> Bool {
  not block.exit.reads(@temporary) and block.assignments.all(each => {
    not each.value.reads(@temporary) or (each.value is :operand(_) and each.target != @temporary)
  })
}

fn Pair.can_merge(self, blocks: [Block]) -> Bool {
  claim if result { renaming.is_safe(self, blocks) }

  temporary = liveness.at_starts(blocks, @temporary)
  variable = liveness.at_starts(blocks, @variable)
  if temporary[0] or not blocks.all(block => @is_only_copied_in(block)) {
    panic("a temporary is only read by copies, after it has been calculated")
  }

  for block in blocks {
    at_end = Live {
      temporary: liveness.at_end(block, @temporary, temporary),
      variable: liveness.at_end(block, @variable, variable),
    }

    if not @fits_block(block, at_end) { return false }
  }

  true
}

// Returns none for the copy of a saved value, since the line that saves it now assigns the
// variable.
fn Pair.replacement(self, take assignment: Assignment) -> Assignment? {
  claim result == renaming.replaced(self, old assignment)

  if assignment.target == @temporary { return Assignment { ..assignment, target: @variable } }
  if not assignment.value.reads(@temporary) { return assignment }
  if assignment.purpose is :copy_of_saved and assignment.target == @variable { return none }
  Assignment { ..assignment, value: :operand(:variable(@variable)) }
}

fn Pair.merge_in(self, edit assignments: List<Assignment>) {
  claim assignments == renaming.renamed(self, old assignments, (old assignments).size)

  if not assignments.any(each => each.target == @temporary or each.value.reads(@temporary)) {
    proof renaming.unmentioned_is_unchanged(self, assignments, assignments.size)
    return
  }

  unmerged = replace(edit assignments, [])
  for assignment in take unmerged {
    if @replacement(assignment) is some(new) { assignments.push(new) }
  }
}

fn Pair.merge_all(self, edit blocks: List<Block>) {
  claim renaming.is_renamed(self, old blocks, blocks)

  for edit block in blocks { @merge_in(edit block.assignments) }
}

// `code` is the program that was optimized. Each temporary is tried in the program that the earlier
// ones have left, so two that are saved to one variable share it only if they don't overlap.
pub fn merge(code: Program, take optimized: Optimized) -> Optimized {
  spec unmerged = (old optimized).program.blocks
  claim renaming.have_same_shape(unmerged, result.program.blocks)
  claim renaming.have_same_runs(unmerged, result.program.blocks)

  Optimized { program: new_code, moves, .. } = take optimized
  var blocks = take new_code.blocks, variables = Map<Text, Text>()
  for move in moves {
    invariant renaming.have_same_runs(unmerged, blocks)

    pair = pair_for(blocks, move.temporary) else continue
    if is_inserted_while_live(code, move.plan, pair.variable) or not pair.can_merge(blocks) {
      continue
    }

    spec before = blocks
    pair.merge_all(edit blocks)
    proof renaming.changes_nothing_else(pair, before, blocks)
    variables[pair.temporary] = pair.variable
  }

  Optimized { program: Program { blocks }, moves, variables }
}
