// Finds a program's loops, and the blocks that test whether to stay in each.
import graph { Graph, UnionFind }
import ./program { Exit, Program }

// A jump is a back jump if every path to it passes through its target, the head. The loop is the
// head, and every block that can reach one of its back jumps without passing through it.
pub data Loop {
  head: Int,

  // The blocks that jump back to the head.
  latches: List<Int>,

  // Whichever of its blocks was written last.
  last_block: Int,

  // The head and the blocks after it that test the loop, in order. It's empty if the head doesn't.
  test: List<Int>,
}

// A loop that has been found, or one block that's in none so far.
data Region { head: Int, last_block: Int }

// Two loops are apart, or one is inside the other and is only entered at its head. So an outer loop
// takes in each inner one whole, and deep nesting costs no more than loops in a row.
type Regions { sets: UnionFind, by_root: List<Region> }

fn Regions.new(block_count: Int) -> Regions {
  Regions {
    sets: UnionFind(),
    by_root: List.filled_by(block_count, at => Region { head: at, last_block: at }),
  }
}

fn Regions.around(edit self, at: Int) -> Region { @by_root[@sets.find(at)] }

// Makes the head's loop one region. The loops inside it have to have been gathered already.
fn Regions.gather(edit self, head: Int, latches: [Int], predecessors: [List<Int>]) {
  var waiting = copy latches, last_block = head
  while waiting.pop() is some(at) {
    inner = @around(at)
    if inner.head == head { continue }
    last_block = max(last_block, inner.last_block)
    _ = @sets.union(head, at)
    @by_root[@sets.find(head)] = Region { head, last_block }
    waiting.extend(predecessors[inner.head])
  }
}

// If this exit tests the loop that has just been gathered, returns its target inside the loop.
fn Regions.inside_target(edit self, head: Int, exit: Exit) -> Int? {
  :branch(_, yes, no) = exit else return none
  inside = match (@around(yes).head == head, @around(no).head == head) {
    (true, false) => yes
    (false, true) => no
    else => return none
  }

  if inside == head { none } else { inside }
}

// Returns each loop before any that it's inside. Some path has to reach every block.
pub fn find(code: Program) -> List<Loop> {
  predecessors = code.predecessors()
  jumps = Graph.of_lists(code.blocks.map(block => block.exit.successors()))
  dominators = jumps.dominators(0)
  var regions = Regions(code.blocks.size), found = List<Loop>()

  // A search leaves an inner loop's head before it leaves the outer one's.
  for head in jumps.postorder([0]).map(node => Int(node)) {
    latches = predecessors[head].filter(from => dominators.dominates(head, from))
    if latches.is_empty() { continue }
    regions.gather(head, latches, predecessors)

    var test = List<Int>(), at = head
    while regions.inside_target(head, code.blocks[at].exit) is some(next) {
      test.push(at)
      if predecessors[next].size > 1 { break }
      at = next
    }

    found.push(Loop { head, latches, last_block: regions.around(head).last_block, test })
  }

  found
}
