// Works out where a variable is live: where some path reads it before assigning to it.
import graph { Graph }
import ./flow { Equation }
import ./program { Assignment, Block, Operand }

// Whether the variable is live before these assignments.
pub spec fn before_all(assignments: [Assignment], name: Str, is_live_after: Bool) -> Bool {
  first = assignments.first() else return is_live_after
  before(first, name, before_all(assignments[1..], name, is_live_after))
}

pub spec fn is_live_at_end(block: Block, name: Str, starts: [Bool]) -> Bool {
  block.exit.reads(name) or any to, is_live in starts { is_live and block.exit.leads_to(to) }
}

// What `starts` says of each block follows from what it says of the next ones.
pub spec fn fits(blocks: [Block], name: Str, starts: [Bool]) -> Bool {
  starts.size == blocks.size and every at, block in blocks {
    starts[at] == before_all(block.assignments, name, is_live_at_end(block, name, starts))
  }
}

fn equation(block: Block, name: Str) -> Equation {
  claim every starts: List<Bool> {
    flow.right_side(result, starts)
      == before_all(block.assignments, name, is_live_at_end(block, name, starts))
  }

  for at, assignment in block.assignments {
    invariant every is_live: Bool {
      before_all(block.assignments[at..], name, is_live)
        == before_all(block.assignments, name, is_live)
    }

    if assignment.value.reads(name) { return :given(true) }
    if assignment.target == name { return :given(false) }
  }

  if block.exit.reads(name) { :given(true) } else { :some_of(block.exit.successors()) }
}

// Returns, for each block, whether the variable is live at its start.
pub fn at_starts(blocks: [Block], name: Str) -> List<Bool> {
  claim fits(blocks, name, result)

  flow.solve(blocks.map(block => equation(block, name)), start: false)
}

// Whether it's live between this block's last assignment and its exit.
pub fn at_end(block: Block, name: Str, starts: [Bool]) -> Bool {
  claim result == is_live_at_end(block, name, starts)

  block.exit.reads(name) or block.exit.successors().any(to => starts[to])
}

pub fn before(assignment: Assignment, name: Str, is_live_after: Bool) -> Bool {
  assignment.value.reads(name) or (is_live_after and assignment.target != name)
}

// The blocks that read a variable before they assign to it, and those that assign to it.
data Uses { readers: List<Int> = [], writers: List<Int> = [] }

fn add_reads(edit uses: Map<Text, Uses>, operands: [Operand], at: Int) {
  for operand in operands {
    :variable(name) = operand else continue
    edit own = uses.get_or_insert(name, Uses {})
    if own.writers.last() != at { own.readers.push(at) }
  }
}

fn uses_by_variable(blocks: [Block]) -> Map<Text, Uses> {
  var uses = Map<Text, Uses>()
  for at, block in blocks {
    for assignment in block.assignments {
      add_reads(edit uses, assignment.value.operands(), at)
      uses.get_or_insert(assignment.target, Uses {}).writers.push(at)
    }

    add_reads(edit uses, block.exit.operands(), at)
  }

  uses
}

// Returns each block's place in an order that has every jump going forward, unless it closes a
// cycle.
fn ranks(jumps: Graph) -> List<Int> {
  require jumps.node_count > 0

  var found = List.filled(jumps.node_count, 0)
  for rank, at in jumps.postorder([0]).reversed() { found[at] = rank }

  found
}

// `assigned` has a bit for each variable that a block assigns to. Returns, for each block, the bits
// of those that some path to its start never assigns to.
fn unassigned_at_starts(jumps: Graph, rank: [Int], assigned: [u64]) -> List<u64> {
  var unassigned = List.filled(assigned.size, u64(0)), waiting = Heap<Int>()
  unassigned[0] = u64.max_value()

  // Going by rank lets the roads into a block all arrive before its bits are passed on.
  waiting.push(0, (a, b) => rank[a] < rank[b])
  while waiting.pop((a, b) => rank[a] < rank[b]) is some(from) {
    passed_on = unassigned[from] & ~assigned[from]
    for to in jumps.successors(from) {
      if (passed_on & ~unassigned[to]) == 0 { continue }
      unassigned[to] |= passed_on
      waiting.push(to, (a, b) => rank[a] < rank[b])
    }
  }

  unassigned
}

// Returns the variables that are live at the first block's start. A program may have more variables
// than blocks, so this follows 64 at a time, and doesn't call `at_starts` for each.
pub fn inputs(blocks: [Block]) -> List<Text> {
  jumps = Graph.of_lists(blocks.map(block => block.exit.successors()))
  rank = ranks(jumps)
  var candidates = uses_by_variable(blocks).entry_list(), names = List<Text>()
  candidates.retain(each => not each.value.readers.is_empty())
  for group in candidates.chunks(64) {
    var assigned = List.filled(blocks.size, u64(0))
    for bit, each in group {
      for at in each.value.writers { assigned[at] |= u64(1) << bit }
    }

    unassigned = unassigned_at_starts(jumps, rank, assigned)
    for bit, each in group {
      if each.value.readers.any(at => ((unassigned[at] >> bit) & 1) == 1) { names.push(each.key) }
    }
  }

  names
}
