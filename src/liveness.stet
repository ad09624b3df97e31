// Works out where a variable is live: where some path reads it before assigning to it.
import ./flow { Equation }
import ./program { Block }

fn equation(block: Block, name: Str) -> Equation {
  for assignment in block.assignments {
    if assignment.value.reads(name) { return :given(true) }
    if assignment.target == name { return :given(false) }
  }

  if block.exit.reads(name) { :given(true) } else { :some_of(block.exit.successors()) }
}

// Returns, for each block, whether the variable is live at its start.
pub fn at_starts(blocks: [Block], name: Str) -> List<Bool> {
  flow.solve(blocks.map(block => equation(block, name)), start: false)
}
