// Works out where an expression is available, and where it's sure to be needed (or "anticipated").
import ./flow { Equation }
import ./program { Assignment, Expression, Program }

// What some assignments do first, or do last, to an expression.
pub type Event = evaluation | kill | nothing

// `a = a + b` evaluates `a + b` first, and kills it last.
pub fn first_event(assignments: [Assignment], expression: Expression) -> Event {
  for assignment in assignments {
    if assignment.evaluates(expression) { return :evaluation }
    if assignment.kills(expression) { return :kill }
  }

  :nothing
}

pub fn last_event(assignments: [Assignment], expression: Expression) -> Event {
  for assignment in reverse assignments {
    if assignment.kills(expression) { return :kill }
    if assignment.evaluates(expression) { return :evaluation }
  }

  :nothing
}

// Whether a fact that an evaluation starts and a kill ends is true on the far side of this event.
pub table passes(event: Event, on_near_side: Bool) -> Bool {
  :evaluation | _     => true
  :kill       | _     => false
  :nothing    | true  => true
  :nothing    | false => false
}

// What's known about one expression at a block's start (`in`) and end (`out`).
pub data Facts {
  first: Event,
  last: Event,

  // Every path to here has evaluated it since its operands were last assigned.
  available_in: Bool,
  available_out: Bool,

  // Every path from here evaluates it before an operand is assigned.
  needed_in: Bool,
  needed_out: Bool,
}

// Whether a path that goes round a loop for ever counts as a path.
pub type Loops = may_not_end | always_end

// `neighbors` are the blocks that the fact flows in from. It doesn't come from outside the program.
fn equation(event: Event, neighbors: [Int]) -> Equation {
  match event {
    :evaluation => :given(true)
    :kill => :given(false)
    :nothing => if neighbors.is_empty() { :given(false) } else { :all_of(neighbors) }
  }
}

fn meet(neighbors: [Int], values: [Bool]) -> Bool {
  not neighbors.is_empty() and neighbors.all(neighbor => values[neighbor])
}

// Returns the facts for each block.
pub fn analyze(code: Program, expression: Expression, loops: Loops) -> List<Facts> {
  count = code.blocks.size
  first = code.blocks.map(block => first_event(block.assignments, expression))
  last = code.blocks.map(block => last_event(block.assignments, expression))
  predecessors = code.predecessors()
  successors = code.blocks.map(block => block.exit.successors())

  available_out =
    flow.solve(List.filled_by(count, at => equation(last[at], predecessors[at])), start: true)
  needed_in = flow.solve(
    List.filled_by(count, at => equation(first[at], successors[at])),
    start: loops is :always_end,
  )

  List.filled_by(count, at => Facts {
    first: first[at],
    last: last[at],
    available_in: meet(predecessors[at], available_out),
    available_out: available_out[at],
    needed_in: needed_in[at],
    needed_out: meet(successors[at], needed_in),
  })
}
