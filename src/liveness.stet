// Works out where a variable is live: where some path reads it before assigning to it.
import ./flow { Equation }
import ./program { Assignment, Block }

fn equation(block: Block, name: Str) -> Equation {
  for assignment in block.assignments {
    if assignment.value.reads(name) { return :given(true) }
    if assignment.target == name { return :given(false) }
  }

  if block.exit.reads(name) { :given(true) } else { :some_of(block.exit.successors()) }
}

// Returns, for each block, whether the variable is live at its start.
pub fn at_starts(blocks: [Block], name: Str) -> List<Bool> {
  flow.solve(blocks.map(block => equation(block, name)), start: false)
}

// Whether it's live between this block's last assignment and its exit.
pub fn at_end(block: Block, name: Str, starts: [Bool]) -> Bool {
  block.exit.reads(name) or block.exit.successors().any(to => starts[to])
}

pub fn before(assignment: Assignment, name: Str, is_live_after: Bool) -> Bool {
  assignment.value.reads(name) or (is_live_after and assignment.target != name)
}
