// Rotates loops: repeats each one's test at its bottom, so that the original only guards the way
// in. A calculation that the body needs can then go on an edge that's taken just once.
import ./natural_loops { Loop }
import ./program { Block, Exit, Program, are_labels_distinct }
import ./routes
import ./tidying
import ./unfolding

// One of the student's blocks, by its position, or that block's copy.
pub data Origin { at: Int, is_copy: Bool }

// `origins` has an item for each block of the rotated program.
pub data Rotated { program: Program, origins: List<Origin> }

// Returns the rotated program's blocks, in the order that they're listed.
fn layout(block_count: Int, loops: [Loop]) -> List<Origin> {
  claim if block_count > 0 { result.size > 0 and result[0].at == 0 }
  claim every i, one in result {
    every j, other in result { i == j or one.is_copy or other.is_copy or one.at != other.at }
  }

  var copied_after = List.filled(block_count, List<Int>()), origins = List<Origin>()
  for each in loops { copied_after[each.last_block].extend(each.test) }
  for at, copied in copied_after {
    invariant every origin in origins { origin.is_copy or origin.at < at }

    origins.push(Origin { at, is_copy: false })
    origins.extend(copied.map(original => Origin { at: original, is_copy: true }))
  }

  origins
}

// Returns the jumps that go to their target's copy.
fn jumps_to_copies(loops: [Loop]) -> Set<(Origin, Int)> {
  var jumps = Set<(Origin, Int)>()
  for each in loops {
    if each.test.is_empty() { continue }

    // A latch may be part of an inner loop's test, and so have a copy itself.
    for at in each.latches {
      for is_copy in [false, true] { jumps.add((Origin { at, is_copy }, each.head)) }
    }

    for next in 1..each.test.size {
      jumps.add((Origin { at: each.test[next - 1], is_copy: true }, each.test[next]))
    }
  }

  jumps
}

fn labels_for(code: Program, origins: [Origin]) -> List<Text> {
  spec are_listed_once = every i, one in origins {
    every j, other in origins { i == j or one.is_copy or other.is_copy or one.at != other.at }
  }

  claim result.size == origins.size
  claim if are_listed_once and are_labels_distinct(code.blocks) {
    every i, one in result {
      every j, other in result { i == j or one != other }
    }
  }

  var taken = Set.of(code.blocks.map(block => block.label)), labels = List<Text>()
  for done, origin in origins {
    invariant labels.size == done
    invariant every block in code.blocks { taken.has(block.label) }
    invariant every at, label in labels {
      taken.has(label)
        and if origins[at].is_copy {
          every block in code.blocks { block.label != label }
        } else {
          code.blocks.get(origins[at].at) is some(block) and block.label == label
        }
    }

    own = code.blocks[origin.at].label
    label: Text = if origin.is_copy { program.unused_name("{own}_again", taken) } else { own }
    taken.add(label)
    labels.push(label)
  }

  labels
}

type Wiring { positions: Map<Origin, Int>, jumps_to_copies: Set<(Origin, Int)> }

fn Wiring.target(self, from: Origin, to: Int) -> Int {
  @positions.get(Origin { at: to, is_copy: @jumps_to_copies.has((from, to)) })
    else panic("every block is listed, and so is the copy of each that tests a loop")
}

fn Wiring.exit(self, from: Origin, exit: Exit) -> Exit {
  match exit {
    :jump(to) => :jump(@target(from, to))
    :branch(condition, yes, no) => :branch(condition, @target(from, yes), @target(from, no))
    :finish(results) => :finish(results)
  }
}

// Some path has to reach every block.
pub fn rotate(code: Program) -> Rotated {
  claim unfolding.unfolds(code.blocks, result)
  claim routes.are_all_reachable(result.program.blocks)
  claim if are_labels_distinct(code.blocks) { are_labels_distinct(result.program.blocks) }

  loops = natural_loops.find(code)
  origins = layout(code.blocks.size, loops)
  labels = labels_for(code, origins)
  var wiring = Wiring { positions: Map(), jumps_to_copies: jumps_to_copies(loops) }
  for at, origin in origins {
    invariant every key, position in wiring.positions { origins.get(position) == key }

    wiring.positions[origin] = at
  }

  blocks = List.filled_by(origins.size, at => {
    block = code.blocks[origins[at].at]
    Block {
      label: labels[at],
      assignments: block.assignments,
      exit: wiring.exit(origins[at], block.exit),
      purpose: if origins[at].is_copy { :repeats(block.label) } else { :ordinary },
    }
  })

  // A block that no path reached would hide what's available from the analysis.
  if tidying.reached(blocks).has(false) { panic("a back jump leads to each test's copies") }
  Rotated { program: Program { blocks }, origins }
}
