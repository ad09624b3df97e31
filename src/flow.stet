// Solves data-flow equations. There's one unknown for each block, which is true or false.

// An unknown is either given, or true if all or some of the listed unknowns are.
pub type Equation = given(Bool) | all_of(List<Int>) | some_of(List<Int>)

// The value that an equation gives its unknown, when the unknowns have these values.
pub spec fn right_side(equation: Equation, values: [Bool]) -> Bool {
  match equation {
    :given(value) => value
    :all_of(others) => every other in others { 0 <= other < values.size and values[other] }
    :some_of(others) => any other in others { 0 <= other < values.size and values[other] }
  }
}

// Nothing outside this group of unknowns forces any of them to be true.
pub spec fn is_unsupported(equations: [Equation], group: [Int]) -> Bool {
  every at in group {
    0 <= at < equations.size and match equations[at] {
      :given(value) => not value
      :all_of(others) => any other in others { group.has(other) }
      :some_of(others) => every other in others { group.has(other) }
    }
  }
}

// Nothing outside this group of unknowns forces any of them to be false.
pub spec fn is_self_supporting(equations: [Equation], group: [Int]) -> Bool {
  every at in group {
    0 <= at < equations.size and match equations[at] {
      :given(value) => value
      :all_of(others) => every other in others { group.has(other) }
      :some_of(others) => any other in others { group.has(other) }
    }
  }
}

fn Equation.value(self, values: [Bool]) -> Bool {
  claim result == right_side(self, values)

  match self {
    :given(value) => value
    :all_of(others) => others.all(other => values[other])
    :some_of(others) => others.any(other => values[other])
  }
}

fn Equation.inputs(self) -> [Int] {
  match self {
    :given(_) => []
    :all_of(others) | :some_of(others) => others
  }
}

// Returns, for each unknown, those whose equations list it.
fn readers_of(equations: [Equation]) -> List<List<Int>> {
  claim result.size == equations.size
  claim every at, equation in equations {
    every input in equation.inputs() { 0 <= input < result.size and result[input].has(at) }
  }

  var readers = List.filled(equations.size, List<Int>())
  for at, equation in equations {
    for input in equation.inputs() { readers[input].push(at) }
  }

  readers
}

// Unknowns that depend only on each other, round a loop, could all be true or all be false. They
// get `start`, so true gives the greatest solution and false the least.
pub fn solve(equations: [Equation], start: Bool) -> List<Bool> {
  claim result.size == equations.size
  claim every at, equation in equations { result[at] == right_side(equation, result) }
  claim every group: List<Int> {
    if not start and is_unsupported(equations, group) {
      every at in group { not result[at] }
    }
  }

  claim every group: List<Int> {
    if start and is_self_supporting(equations, group) {
      every at in group { result[at] }
    }
  }

  // An unknown leaves `start` at most once, and only then are its readers looked at again. So the
  // work doesn't depend on the order of the equations.
  readers = readers_of(equations)
  var values = List.filled(equations.size, start)
  var waiting = List.filled_by(equations.size, at => at)
  loop {
    invariant every at, equation in equations {
      values[at] == right_side(equation, values) or (values[at] == start and waiting.has(at))
    }

    at = waiting.pop() else return values
    if values[at] == start and equations[at].value(values) != start {
      values[at] = not start
      waiting.extend(readers[at])
    }
  }
}

test "a loop keeps the starting value, unless something outside it decides" {
  start = each(false, true)
  expect solve([:given(true), :all_of([0, 2]), :all_of([1])], start) == [true, start, start]
  expect solve([:given(false), :all_of([0, 2]), :all_of([1])], start) == [false, false, false]
  expect solve([:some_of([1]), :some_of([0, 2]), :given(true)], start) == [true, true, true]
}
