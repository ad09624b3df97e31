// Checks every cell and sentence of the printed analysis against what the legend says that it
// means. The answers come from searching the old program's paths and reading the new one, never
// from a plan.
import ./analysis { Loops }
import ./generated
import ./listing
import ./optimizer { Optimized }
import ./paths { assigns_operand, is_evaluation, is_live, targets }
import ./program { Assignment, Block, Expression, Program }
import ./tables

type Model {
  code: Program,
  loops: Loops,
  new_code: Program,
  expression: Expression,
  temporary: Text,
  all_temporaries: List<Text>,
}

fn Model.label(self, at: Int) -> Text { @code.blocks[at].label }

fn Model.sources(self, at: Int) -> List<Int> {
  List
    .filled_by(@code.blocks.size, from => from)
    .filter(from => targets(@code.blocks[from]).has(at))
}

fn Model.edges(self) -> List<(Int, Int)> {
  var edges = List<(Int, Int)>()
  for from, block in @code.blocks {
    for to in targets(block) { edges.push_unique((from, to)) }
  }

  edges
}

fn Model.has_kill(self, assignments: [Assignment]) -> Bool {
  assignments.any(each => assigns_operand(each, @expression))
}

fn Model.evaluations(self, assignments: [Assignment]) -> Int {
  assignments.count(each => is_evaluation(each, @expression))
}

fn Model.is_user(self, at: Int) -> Bool {
  assignments = @code.blocks[at].assignments
  any index, each in assignments {
    is_evaluation(each, @expression) and not @has_kill(assignments[..index])
  }
}

fn Model.leaves(self, at: Int) -> Bool {
  assignments = @code.blocks[at].assignments
  any index, each in assignments {
    is_evaluation(each, @expression) and not @has_kill(assignments[index..])
  }
}

fn Model.is_available_out(self, at: Int) -> Bool { not paths.can_lack(@code, @expression, at) }

fn Model.is_needed_in(self, at: Int) -> Bool {
  not paths.can_avoid(@code, @expression, at, @loops is :may_not_end)
}

fn Model.is_earliest(self, from: Int, to: Int) -> Bool {
  can_go_sooner = @is_needed_in(from) and not @has_kill(@code.blocks[from].assignments)
  @is_needed_in(to) and not @is_available_out(from) and not can_go_sooner
}

// Whether every path to this edge has come from the start or an earliest edge, past no use.
fn Model.is_reached(self, from: Int, to: Int, visited: List<Int> = []) -> Bool {
  if @is_earliest(from, to) { return true }
  not @is_user(from) and (visited.has(from) or @is_later(from, visited))
}

fn Model.is_later(self, at: Int, visited: List<Int> = []) -> Bool {
  if at == 0 { return @is_needed_in(0) }
  @sources(at).all(from => @is_reached(from, at, visited + [at]))
}

// Splits a new block's assignments into those that stand for the student's, and those added after.
fn Model.halves(self, block: Block) -> (List<Assignment>, List<Assignment>) {
  last = block.assignments.find_last_where(each => not @all_temporaries.has(each.target)) else -1
  (copy block.assignments[..last + 1], copy block.assignments[last + 1..])
}

fn Model.is_inserted(self, from: Int, to: Int) -> Bool {
  side = targets(@code.blocks[from]).find(to) else panic("it's an edge")
  new_to = targets(@new_code.blocks[from])[side]
  holder = @new_code.blocks[if new_to == to { from } else { new_to }]
  @evaluations(@halves(holder).1) > 0
}

fn Model.is_kept(self, at: Int) -> Bool {
  targets(@code.blocks[at])
    .any(to => not @is_inserted(at, to) and is_live(@new_code, @temporary, to))
}

fn Model.skips_evaluations(self, at: Int) -> Bool {
  @evaluations(@halves(@new_code.blocks[at]).0) < @evaluations(@code.blocks[at].assignments)
}

fn row(name: Str, cells: [Bool]) -> Text {
  "{name} {cells.map(cell => if cell { "yes" } else { "." }).join(" ")}"
}

fn Model.block_table(self) -> List<Text> {
  var lines: List<Text> = [
    "available needed",
    "block uses kills leaves in out in out later reuse keep",
  ]
  for at, block in @code.blocks {
    next = targets(block)
    lines.push(row(block.label, [
      @is_user(at),
      @has_kill(block.assignments),
      @leaves(at),
      at > 0 and @sources(at).all(from => @is_available_out(from)),
      @is_available_out(at),
      @is_needed_in(at),
      not next.is_empty() and next.all(to => @is_needed_in(to)),
      @is_later(at),
      @is_user(at) and is_live(@new_code, @temporary, at),
      @is_kept(at),
    ]))
  }

  lines
}

fn Model.edge_table(self) -> List<Text> {
  var lines = List<Text>()
  for (from, to) in @edges() {
    if not @is_reached(from, to) { continue }
    if lines.is_empty() { lines.push("edge earliest insert") }
    name = "{@label(from)} -> {@label(to)}"
    lines.push(row(name, [@is_earliest(from, to), @is_inserted(from, to)]))
  }

  lines
}

fn Model.partial_redundancies(self) -> List<Text> {
  var lines = List<Text>()
  for at, block in @code.blocks {
    var known = List<Text>(), missing = List<Text>()
    for from in @sources(at) {
      if @is_available_out(from) { known.push(@label(from)) } else { missing.push(@label(from)) }
    }

    if known.is_empty() or missing.is_empty() or not @is_needed_in(at) { continue }
    lines.push(
      "On the way into {block.label}, it's known from {known.join(", ")} and missing from "
        + "{missing.join(", ")}."
    )
  }

  lines
}

fn Model.decision(self) -> List<Text> {
  var lines = List<Text>(), reusers = List<Text>()
  for (from, to) in @edges() {
    if @is_inserted(from, to) {
      lines.push("It's inserted on {@label(from)} -> {@label(to)}.")
    }
  }

  for at, block in @code.blocks {
    if @skips_evaluations(at) { reusers.push(block.label) }
  }

  if not reusers.is_empty() {
    lines.push("It's reused in {reusers.join(", ")}, from {@temporary}.")
  }

  if lines.is_empty() { ["It stays where it is."] } else { lines }
}

fn expected_lines(code: Program, optimized: Optimized, loops: Loops) -> List<Text> {
  var expressions = List<Expression>(), lines = List<Text>()
  for block in code.blocks {
    for each in block.assignments {
      if each.value is :expression(expression) { expressions.push_unique(expression) }
    }
  }

  all_temporaries = optimized.moves.map(move => move.temporary)
  for at, expression in expressions {
    temporary = all_temporaries[at]
    model = Model {
      code,
      loops,
      new_code: optimized.program,
      expression,
      temporary,
      all_temporaries,
    }

    lines.push("--- {listing.expression(expression)} ---")
    lines.append(model.block_table() + model.edge_table())
    lines.append(model.partial_redundancies() + model.decision())
  }

  lines
}

// Leaves out the legend, the layout and the hint about loops, which tables.tests checks.
fn printed_lines(report: Str) -> List<Text> {
  lines = report.lines().map(line => line.words().list().join(" "))
  first = lines.find_where(line => line.starts_with("---")) else lines.size
  lines[first..].filter(line => not line.is_empty() and not line.starts_with("A loop that"))
}

test "the tables and their sentences say what the legend promises" (seed: u64, loops: Loops) {
  for code in generated.programs(seed, count: 5, max_blocks: 7) {
    optimized = optimizer.optimize(code, loops)
    report = tables.render(code, optimized, loops, held_back: Set())

    // A reader has only the report to say which paths count.
    told: Loops = if report.contains("Loops are assumed to end") {
      :always_end
    } else {
      :may_not_end
    }

    expect printed_lines(report) == expected_lines(code, optimized, told)
  }
}
