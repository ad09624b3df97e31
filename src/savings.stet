// Works out which expressions rotating the loops would save an evaluation of.
import ./analysis { Loops }
import ./flow { Equation }
import ./optimizer { Optimized }
import ./placement { is_earliest }
import ./program { Block, Expression, Program }
import ./rotation

fn can_return_equation(block: Block) -> Equation {
  if block.exit is :finish(_) { :given(true) } else { :some_of(block.exit.successors()) }
}

// Returns the expressions that would be evaluated less often on some path to a return.
//
// On such a path, each earliest edge costs one evaluation, however far that then sinks, and no
// other edge costs any. Rotating changes nothing that's needed and can only make more available. So
// it saves just where an edge stops being earliest, and a path that takes that edge can still
// return.
pub fn from_rotating(code: Program, optimized: Optimized, loops: Loops) -> Set<Expression> {
  rotated = rotation.rotate(code)
  var saved = Set<Expression>()
  if not rotated.origins.any(origin => origin.is_copy) { return saved }

  equations = rotated.program.blocks.map(block => can_return_equation(block))
  can_return = flow.solve(equations, start: false)
  edges = rotated.program.edges().filter(((_, to)) => can_return[to])
  for move in optimized.moves {
    before = rotated.origins.map(origin => move.plan.facts[origin.at])
    after = analysis.analyze(rotated.program, move.plan.expression, loops)
    is_saved = edges.any(((from, to)) => {
      is_earliest(before[from], before[to]) and not is_earliest(after[from], after[to])
    })

    if is_saved { saved.add(move.plan.expression) }
  }

  saved
}
