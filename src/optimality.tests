// Compares the optimizer with every safe way to place one expression in a small program. None may
// evaluate it less often on any path, and none that's as good may hold its value for less time.
import ./analysis { Loops }
import ./generated
import ./optimizer
import ./paths { assigns_operand, is_evaluation, is_live, targets }
import ./program { Expression, Program }

// A rival calculates the expression on these edges, and reuses it wherever every path has it.
type Rival { code: Program, expression: Expression, edges: List<(Int, Int)> }

// Whether some path gets to just before this assignment without the value.
fn Rival.can_lack(self, at: Int, index: Int, visited: List<Int> = []) -> Bool {
  for assignment in @code.blocks[at].assignments[..index].reversed() {
    if assigns_operand(assignment, @expression) { return true }
    if is_evaluation(assignment, @expression) { return false }
  }

  at == 0 or any from, block in @code.blocks {
    targets(block).has(at)
      and not @edges.has((from, at))
      and not visited.has(from)
      and @can_lack(from, block.assignments.size, visited + [from])
  }
}

fn Rival.costs(self, routes: [List<Int>]) -> List<Int> {
  var left_in_block = List.filled(@code.blocks.size, 0)
  for at, block in @code.blocks {
    for index, assignment in block.assignments {
      if is_evaluation(assignment, @expression) and @can_lack(at, index) { left_in_block[at] += 1 }
    }
  }

  routes.map(route => route.sum(at => left_in_block[at]) + steps(route).count(s => @edges.has(s)))
}

// Whether the value has to be held at the start of this block.
fn Rival.holds(self, at: Int, visited: List<Int> = []) -> Bool {
  if visited.has(at) { return false }
  for index, assignment in @code.blocks[at].assignments {
    if is_evaluation(assignment, @expression) { return not @can_lack(at, index) }
    if assigns_operand(assignment, @expression) { return false }
  }

  targets(@code.blocks[at]).any(to => not @edges.has((at, to)) and @holds(to, visited + [at]))
}

fn rivals(code: Program, expression: Expression, loops: Loops) -> List<Rival> {
  var choices: List<List<(Int, Int)>> = [[]]
  for from, block in code.blocks {
    for to in Set.of(targets(block)) {
      if paths.can_avoid(code, expression, to, loops is :may_not_end) { continue }
      choices.append(choices.map(edges => edges + [(from, to)]))
    }
  }

  choices.map(edges => Rival { code, expression, edges })
}

fn steps(route: [Int]) -> List<(Int, Int)> {
  List.filled_by(route.size - 1, at => (route[at], route[at + 1]))
}

// Returns the ways to finish this route that enter no block more than twice.
fn routes_from(code: Program, route: List<Int>) -> List<List<Int>> {
  next = Set.of(targets(code.blocks[route[route.size - 1]]))
  if next.is_empty() { return [route] }
  var routes = List<List<Int>>()
  for to in next {
    if route.count(at => at == to) < 2 { routes.append(routes_from(code, route + [to])) }
  }

  routes
}

// Counts the evaluations on a route of the old program, with the blocks that now split its edges.
fn cost(old_code: Program, new_code: Program, expression: Expression, route: [Int]) -> Int {
  var visits = copy route
  for (from, to) in steps(route) {
    side = targets(old_code.blocks[from]).find(to) else panic("a route follows edges")
    new_target = targets(new_code.blocks[from])[side]
    if new_target != to { visits.push(new_target) }
  }

  visits.sum(at => new_code.blocks[at].assignments.count(each => is_evaluation(each, expression)))
}

test "no safe placement is cheaper, and no equal one is later" (seed: u64, loops: Loops) {
  for code in generated.programs(seed, count: 5, max_blocks: 6) {
    routes = routes_from(code, [0])
    optimized = optimizer.optimize(code, loops)

    // Costs are compared on routes that return, so they say nothing of a block that never can.
    are_all_on_routes = every at in 0..code.blocks.size { routes.any(route => route.has(at)) }
    for move in optimized.moves {
      ours = routes.map(route => cost(code, optimized.program, move.plan.expression, route))
      for rival in rivals(code, move.plan.expression, loops) {
        theirs = rival.costs(routes)
        expect every at in 0..routes.size { ours[at] <= theirs[at] }
        if ours != theirs or not are_all_on_routes { continue }
        for at in 0..code.blocks.size {
          if is_live(optimized.program, move.temporary, at) { expect rival.holds(at) }
        }
      }
    }
  }
}

test "a value is only put in a temporary if it's reused" (seed: u64) {
  for code in generated.programs(seed, count: 10, max_blocks: 9) {
    optimized = optimizer.optimize(code, :may_not_end)
    for move in optimized.moves {
      for block in optimized.program.blocks {
        is_live_after = targets(block).any(to => is_live(optimized.program, move.temporary, to))
        for index, assignment in block.assignments {
          if assignment.target != move.temporary { continue }

          // One read is just the copy that follows a saved value.
          uses = block.assignments[index + 1..].split_where(each => each.target == move.temporary)
          reads = uses[0].count(each => each.value == :operand(:variable(move.temporary)))
          expect reads >= 2 or (uses.size == 1 and is_live_after)
        }
      }
    }
  }
}
