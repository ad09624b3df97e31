// Works out where an expression is available, and where it's sure to be needed (or "anticipated").
import ./anticipation
import ./availability
import ./flow { Equation }
import ./program { Assignment, Block, Expression, Program }
import ./routes { Trail, are_all_reachable, is_route_to }

// What some assignments do first, or do last, to an expression.
pub type Event = evaluation | kill | nothing

// `a = a + b` evaluates `a + b` first, and kills it last.
pub spec fn first_of(assignments: [Assignment], expression: Expression) -> Event {
  first = assignments.first() else return :nothing
  if first.evaluates(expression) { return :evaluation }
  if first.kills(expression) { :kill } else { first_of(assignments[1..], expression) }
}

pub spec fn last_of(assignments: [Assignment], expression: Expression) -> Event {
  last = assignments.last() else return :nothing
  if last.kills(expression) { return :kill }
  if last.evaluates(expression) { return :evaluation }
  last_of(assignments[..assignments.size - 1], expression)
}

pub fn first_event(assignments: [Assignment], expression: Expression) -> Event {
  claim result == first_of(assignments, expression)

  for at, assignment in assignments {
    invariant first_of(assignments[at..], expression) == first_of(assignments, expression)

    if assignment.evaluates(expression) { return :evaluation }
    if assignment.kills(expression) { return :kill }
  }

  :nothing
}

pub fn last_event(assignments: [Assignment], expression: Expression) -> Event {
  claim result == last_of(assignments, expression)

  for at, assignment in reverse assignments {
    invariant last_of(assignments[..at], expression) == last_of(assignments, expression)

    if assignment.kills(expression) { return :kill }
    if assignment.evaluates(expression) { return :evaluation }
  }

  :nothing
}

// Whether a fact that an evaluation starts and a kill ends is true on the far side of this event.
pub table passes(event: Event, on_near_side: Bool) -> Bool {
  :evaluation | _     => true
  :kill       | _     => false
  :nothing    | true  => true
  :nothing    | false => false
}

// What's known about one expression at a block's start (`in`) and end (`out`).
pub data Facts {
  first: Event,
  last: Event,

  // Every path to here has evaluated it since its operands were last assigned.
  available_in: Bool,
  available_out: Bool,

  // Every path from here evaluates it before an operand is assigned.
  needed_in: Bool,
  needed_out: Bool,
}

// Whether a path that goes round a loop for ever counts as a path.
pub type Loops = may_not_end | always_end

// What the optimizer relies on: the facts agree across each block, and along each edge.
pub spec fn fits_block(block: Block, expression: Expression, facts: Facts) -> Bool {
  facts.first == first_of(block.assignments, expression)
    and facts.last == last_of(block.assignments, expression)
    and facts.needed_in == passes(facts.first, facts.needed_out)
    and facts.available_out == passes(facts.last, facts.available_in)
    and not (block.exit is :finish(_) and facts.needed_out)
}

pub spec fn fits_edge(from: Facts, to: Facts) -> Bool {
  (to.needed_in or not from.needed_out) and (from.available_out or not to.available_in)
}

pub spec fn fits(blocks: [Block], expression: Expression, facts: [Facts]) -> Bool {
  facts.size == blocks.size > 0
    and not facts[0].available_in
    and (every at, block in blocks { fits_block(block, expression, facts[at]) })
    and every from, block in blocks {
      every to in 0..blocks.size {
        if block.exit.leads_to(to) { fits_edge(facts[from], facts[to]) }
      }
    }
}

// This path never needs the value that the expression has at its start. Without evaluating it, the
// path goes on until it assigns to an operand, returns, or joins itself and goes round for ever.
pub spec fn does_without(
  blocks: [Block],
  expression: Expression,
  path: [Int],
  loops: Loops,
) -> Bool {
  last = path.last() else return false
  (every at in path {
    0 <= at < blocks.size and first_of(blocks[at].assignments, expression) != :evaluation
  })
    and (every step in 1..path.size { blocks[path[step - 1]].exit.leads_to(path[step]) })
    and (first_of(blocks[last].assignments, expression) == :kill
      or blocks[last].exit is :finish(_)
      or (loops is :may_not_end and any at in path { blocks[last].exit.leads_to(at) }))
}

// Some path from this block's start does without the value.
pub spec fn can_do_without(blocks: [Block], expression: Expression, at: Int, loops: Loops) -> Bool {
  any trail: Trail {
    does_without(blocks, expression, trail.steps, loops) and trail.steps[0] == at
  }
}

// The facts call the value needed wherever no path does without it.
pub spec fn has_every_need(
  blocks: [Block],
  expression: Expression,
  facts: [Facts],
  loops: Loops,
) -> Bool {
  facts.size == blocks.size and every at in 0..blocks.size {
    facts[at].needed_in or can_do_without(blocks, expression, at, loops)
  }
}

// Whether the expression has been evaluated since its operands were last assigned, when this path
// enters its last block.
pub spec fn brings_value(blocks: [Block], expression: Expression, trail: Trail) -> Bool {
  decreases trail.steps.size

  from = trail.earlier().steps.last() else return false
  block = blocks.get(from) else return false
  passes(last_of(block.assignments, expression), brings_value(blocks, expression, trail.earlier()))
}

// Every path from the program's start has the value when it enters this block.
pub spec fn is_always_brought(blocks: [Block], expression: Expression, at: Int) -> Bool {
  every trail: Trail {
    if is_route_to(blocks, trail, at) { brings_value(blocks, expression, trail) }
  }
}

// The facts call the value available just where every path has it.
pub spec fn is_availability_exact(blocks: [Block], expression: Expression, facts: [Facts]) -> Bool {
  facts.size == blocks.size and every at in 0..blocks.size {
    facts[at].available_in == is_always_brought(blocks, expression, at)
  }
}

// `neighbors` are the blocks that the fact flows in from. It doesn't come from outside the program.
fn equation(event: Event, neighbors: [Int]) -> Equation {
  match event {
    :evaluation => :given(true)
    :kill => :given(false)
    :nothing => if neighbors.is_empty() { :given(false) } else { :all_of(neighbors) }
  }
}

spec fn is_true_of_all(neighbors: [Int], values: [Bool]) -> Bool {
  neighbors.size > 0
    and every neighbor in neighbors { 0 <= neighbor < values.size and values[neighbor] }
}

// The fact can stay away from this group of blocks: each one kills it, or has nothing to do with it
// and gets it from nowhere or from within the group.
spec fn is_cut_off(events: [Event], neighbors: [List<Int>], group: [Int]) -> Bool {
  neighbors.size == events.size and every at in group {
    0 <= at < events.size and match events[at] {
      :evaluation => false
      :kill => true
      :nothing => neighbors[at].is_empty() or any neighbor in neighbors[at] { group.has(neighbor) }
    }
  }
}

// The fact can stay throughout this group of blocks: each one starts it, or has nothing to do with
// it and gets it only from within the group.
pub spec fn is_sustained(events: [Event], neighbors: [List<Int>], group: [Int]) -> Bool {
  neighbors.size == events.size and every at in group {
    0 <= at < events.size and match events[at] {
      :evaluation => true
      :kill => false
      :nothing => neighbors[at].size > 0 and every neighbor in neighbors[at] { group.has(neighbor) }
    }
  }
}

// Returns, for each block, whether the fact is true once it has flowed through the block.
fn propagate(events: [Event], neighbors: [List<Int>], start: Bool) -> List<Bool> {
  require neighbors.size == events.size
  claim result.size == events.size
  claim every at, event in events {
    result[at] == passes(event, is_true_of_all(neighbors[at], result))
  }

  claim every group: List<Int> {
    if not start and is_cut_off(events, neighbors, group) {
      every at in group { not result[at] }
    }
  }

  claim every group: List<Int> {
    if start and is_sustained(events, neighbors, group) {
      every at in group { result[at] }
    }
  }

  equations = List.filled_by(events.size, at => equation(events[at], neighbors[at]))

  flow.solve(equations, start)
}

fn meet(neighbors: [Int], values: [Bool]) -> Bool {
  claim result == is_true_of_all(neighbors, values)

  not neighbors.is_empty() and neighbors.all(neighbor => values[neighbor])
}

// Returns the facts for each block.
pub fn analyze(code: Program, expression: Expression, loops: Loops) -> List<Facts> {
  claim fits(code.blocks, expression, result)
  claim every trail: Trail {
    if does_without(code.blocks, expression, trail.steps, loops) {
      not result[trail.steps[0]].needed_in
    }
  }

  claim has_every_need(code.blocks, expression, result, loops)
  claim if are_all_reachable(code.blocks) { is_availability_exact(code.blocks, expression, result) }

  count = code.blocks.size
  first = code.blocks.map(block => first_event(block.assignments, expression))
  last = code.blocks.map(block => last_event(block.assignments, expression))
  predecessors = code.predecessors()
  successors = code.blocks.map(block => block.exit.successors())

  available_out = propagate(last, predecessors, start: true)
  needed_in = propagate(first, successors, start: loops is :always_end)

  facts = List.filled_by(count, at => Facts {
    first: first[at],
    last: last[at],
    available_in: meet(predecessors[at], available_out),
    available_out: available_out[at],
    needed_in: needed_in[at],
    needed_out: meet(successors[at], needed_in),
  })

  prove every from in predecessors[0] { not predecessors[0].has(from) }
  prove fits(code.blocks, expression, facts)
  prove every trail: Trail {
    if does_without(code.blocks, expression, trail.steps, loops) {
      not facts[trail.steps[0]].needed_in
    }
  } by {
    if loops is :may_not_end {
      path_goes_on(code.blocks, expression, trail.steps)
      group = visited(code.blocks, trail.steps)
      prove is_cut_off(first, successors, group)
    } else {
      ending_path_needs_nothing(code.blocks, expression, facts, trail.steps, 0)
    }
  }

  prove if are_all_reachable(code.blocks) {
    is_availability_exact(code.blocks, expression, facts)
  } by {
    availability.leavers_are_sustained(code, expression, last, predecessors)
    prove every at in availability.leavers(code.blocks, expression) { available_out[at] }
    availability.is_exact(code, expression, facts)
  }

  prove has_every_need(code.blocks, expression, facts, loops) by {
    if loops is :always_end {
      anticipation.needers_are_sustained(code, expression, first, successors)

      // `propagate` found the greatest solution, which keeps any such group.
      prove every at in anticipation.needers(code.blocks, expression) { needed_in[at] }
    } else {
      anticipation.unneeded_has_a_path(code, expression, facts)
    }
  }

  facts
}

// The blocks that a path enters, which fit in a list however long it is.
spec fn visited(blocks: [Block], path: [Int]) -> [Int] {
  claim result.size <= blocks.size
  claim every at: Int { result.has(at) == (0 <= at < blocks.size and path.has(at)) }

  range_list(0, blocks.size).filter(at => path.has(at))
}

proof fn ending_path_needs_nothing(
  blocks: [Block],
  expression: Expression,
  facts: [Facts],
  path: [Int],
  step: Int,
) {
  require fits(blocks, expression, facts), does_without(blocks, expression, path, :always_end)
  require 0 <= step < path.size
  decreases path.size - step
  claim not facts[path[step]].needed_in

  if step + 1 < path.size {
    ending_path_needs_nothing(blocks, expression, facts, path, step + 1)
  }
}

proof fn path_goes_on(blocks: [Block], expression: Expression, path: [Int]) {
  require does_without(blocks, expression, path, :may_not_end)
  claim every at in path {
    first_of(blocks[at].assignments, expression) == :kill
      or blocks[at].exit is :finish(_)
      or any to in path { blocks[at].exit.leads_to(to) }
  }
}

pub proof fn untouched_both_ways(assignments: [Assignment], expression: Expression) {
  spec is_untouched = every assignment in assignments {
    not assignment.evaluates(expression) and not assignment.kills(expression)
  }

  claim (first_of(assignments, expression) == :nothing) == is_untouched
  claim (last_of(assignments, expression) == :nothing) == is_untouched

  if assignments.size > 0 {
    untouched_both_ways(assignments[1..], expression)
    untouched_both_ways(assignments[..assignments.size - 1], expression)
  }
}
