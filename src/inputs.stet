// Finds a program's inputs: the variables that some path reads before it assigns to them. A program
// may have more variables than blocks, so this follows 64 at a time. It isn't proved, and its tests
// compare it with src/liveness.stet, which is proved but follows just one.
import graph { Graph }
import ./program { Block, Operand }

// The blocks that read a variable before they assign to it, and those that assign to it.
data Uses { readers: List<Int> = [], writers: List<Int> = [] }

fn add_reads(edit uses: Map<Text, Uses>, operands: [Operand], at: Int) {
  for operand in operands {
    :variable(name) = operand else continue
    edit own = uses.get_or_insert(name, Uses {})
    if own.writers.last() != at { own.readers.push(at) }
  }
}

fn uses_by_variable(blocks: [Block]) -> Map<Text, Uses> {
  var uses = Map<Text, Uses>()
  for at, block in blocks {
    for assignment in block.assignments {
      add_reads(edit uses, assignment.value.operands(), at)
      uses.get_or_insert(assignment.target, Uses {}).writers.push(at)
    }

    add_reads(edit uses, block.exit.operands(), at)
  }

  uses
}

// Returns each block's place in an order that has every jump going forward, unless it closes a
// cycle.
fn ranks(jumps: Graph) -> List<Int> {
  require jumps.node_count > 0

  var found = List.filled(jumps.node_count, 0)
  for rank, at in jumps.postorder([0]).reversed() { found[at] = rank }

  found
}

// `assigned` has a bit for each variable that a block assigns to. Returns, for each block, the bits
// of those that some path to its start never assigns to.
fn unassigned_at_starts(jumps: Graph, rank: [Int], assigned: [u64]) -> List<u64> {
  var unassigned = List.filled(assigned.size, u64(0)), waiting = Heap<Int>()
  unassigned[0] = u64.max_value()

  // Going by rank lets the roads into a block all arrive before its bits are passed on.
  waiting.push(0, (a, b) => rank[a] < rank[b])
  while waiting.pop((a, b) => rank[a] < rank[b]) is some(from) {
    passed_on = unassigned[from] & ~assigned[from]
    for to in jumps.successors(from) {
      if (passed_on & ~unassigned[to]) == 0 { continue }
      unassigned[to] |= passed_on
      waiting.push(to, (a, b) => rank[a] < rank[b])
    }
  }

  unassigned
}

// Returns the inputs' names, in alphabetical order.
pub fn sorted_names(blocks: [Block]) -> List<Text> {
  jumps = Graph.of_lists(blocks.map(block => block.exit.successors()))
  rank = ranks(jumps)
  var candidates = uses_by_variable(blocks).entry_list(), names = List<Text>()
  candidates.retain(each => not each.value.readers.is_empty())
  for group in candidates.chunks(64) {
    var assigned = List.filled(blocks.size, u64(0))
    for bit, each in group {
      for at in each.value.writers { assigned[at] |= u64(1) << bit }
    }

    unassigned = unassigned_at_starts(jumps, rank, assigned)
    for bit, each in group {
      if each.value.readers.any(at => ((unassigned[at] >> bit) & 1) == 1) { names.push(each.key) }
    }
  }

  names.sorted()
}
