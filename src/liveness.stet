// Works out where one variable is live: where some path reads it before assigning to it. The proof
// of merging rests on this.
import ./flow { Equation }
import ./program { Assignment, Block }

// Whether the variable is live before these assignments.
pub spec fn before_all(assignments: [Assignment], name: Str, is_live_after: Bool) -> Bool {
  first = assignments.first() else return is_live_after
  before(first, name, before_all(assignments[1..], name, is_live_after))
}

pub spec fn is_live_at_end(block: Block, name: Str, starts: [Bool]) -> Bool {
  block.exit.reads(name) or any to, is_live in starts { is_live and block.exit.leads_to(to) }
}

// What `starts` says of each block follows from what it says of the next ones.
pub spec fn fits(blocks: [Block], name: Str, starts: [Bool]) -> Bool {
  starts.size == blocks.size and every at, block in blocks {
    starts[at] == before_all(block.assignments, name, is_live_at_end(block, name, starts))
  }
}

fn equation(block: Block, name: Str) -> Equation {
  claim every starts: List<Bool> {
    flow.right_side(result, starts)
      == before_all(block.assignments, name, is_live_at_end(block, name, starts))
  }

  for at, assignment in block.assignments {
    invariant every is_live: Bool {
      before_all(block.assignments[at..], name, is_live)
        == before_all(block.assignments, name, is_live)
    }

    if assignment.value.reads(name) { return :given(true) }
    if assignment.target == name { return :given(false) }
  }

  if block.exit.reads(name) { :given(true) } else { :some_of(block.exit.successors()) }
}

// Returns, for each block, whether the variable is live at its start.
pub fn at_starts(blocks: [Block], name: Str) -> List<Bool> {
  claim fits(blocks, name, result)

  flow.solve(blocks.map(block => equation(block, name)), start: false)
}

// Whether it's live between this block's last assignment and its exit.
pub fn at_end(block: Block, name: Str, starts: [Bool]) -> Bool {
  claim result == is_live_at_end(block, name, starts)

  block.exit.reads(name) or block.exit.successors().any(to => starts[to])
}

pub fn before(assignment: Assignment, name: Str, is_live_after: Bool) -> Bool {
  assignment.value.reads(name) or (is_live_after and assignment.target != name)
}
