// Prints the analysis: for each expression, a table of blocks, one of edges, and what they lead to.
import unicode
import ./analysis { Loops }
import ./listing
import ./optimizer { Optimized }
import ./placement { Plan }
import ./program { Block, Expression, Program }

const legend = """
  In a block (. means no; "in" is the block's start, and "out" is its end):
    uses       it evaluates the expression before it assigns to an operand
    kills      it assigns to an operand
    leaves     it evaluates the expression, and assigns to no operand afterward
    available  every path to here has evaluated it since the last kill
    needed     every path from here evaluates it before the next kill ("anticipated")
    later      on every path here, the calculation has been put off this far
    reuse      its first evaluation is replaced by a value from an earlier block
    keep       a later block reads the value that's in the temporary at its end
  A calculation sinks from the program's start or an earliest edge. On each edge it reaches:
    earliest   it's needed and missing here, and no sooner place is safe
    insert     it can't be put off any longer, so it's calculated here

  """

fn mark(is_true: Bool) -> Text {
  if is_true { "yes" } else { "." }
}

fn block_table(code: Program, plan: Plan) -> Text {
  var rows: List<List<Text>> = [
    ["", "", "", "", "available", "", "needed"],
    ["block", "uses", "kills", "leaves", "in   out", "", "in   out", "", "later", "reuse", "keep"],
  ]

  for at, block in code.blocks {
    facts = plan.facts[at]
    rows.push([
      block.label,
      mark(facts.first is :evaluation),
      mark(block.assignments.any(assignment => assignment.kills(plan.expression))),
      mark(facts.last is :evaluation),
      mark(facts.available_in).pad_end(5) + mark(facts.available_out),
      "",
      mark(facts.needed_in).pad_end(5) + mark(facts.needed_out),
      "",
      mark(plan.is_later[at]),
      mark(plan.reuses(at)),
      mark(plan.is_kept[at]),
    ])
  }

  unicode.format_table(rows, [])
}

// Returns no text if a calculation isn't due on any edge.
fn edge_table(code: Program, plan: Plan) -> Text {
  var rows: List<List<Text>> = [["edge", "earliest", "insert"]]
  for (from, to) in code.edges() {
    if not plan.is_due(from, to) { continue }
    is_earliest = placement.is_earliest(plan.facts[from], plan.facts[to])
    rows.push([listing.edge(code, from, to), mark(is_earliest), mark(plan.inserts(from, to))])
  }

  if rows.size == 1 { "" } else { unicode.format_table(rows, []) + "\n" }
}

fn labels(code: Program, positions: [Int]) -> Text {
  positions.map(at => code.blocks[at].label).join(", ")
}

// Points out each block that needs the value, where some roads in have it and others don't.
fn partial_redundancies(code: Program, plan: Plan) -> Text {
  var text = ""
  for at, sources in code.predecessors() {
    known = sources.filter(from => plan.facts[from].available_out)
    missing = sources.filter(from => not plan.facts[from].available_out)
    if plan.facts[at].needed_in and not known.is_empty() and not missing.is_empty() {
      text.add("On the way into {code.blocks[at].label}, it's known from {labels(code, known)}")
      text.add(" and missing from {labels(code, missing)}.\n")
    }
  }

  text
}

fn reuses(new_block: Block, expression: Expression) -> Bool {
  new_block.assignments.any(each => each.purpose is :reused(was) and was.value == expression)
}

fn decision(code: Program, new_code: Program, plan: Plan, holder: Str) -> Text {
  var reusers = List<Int>()
  for at in 0..code.blocks.size {
    if reuses(new_code.blocks[at], plan.expression) { reusers.push(at) }
  }

  edges = code.edges().filter(((from, to)) => plan.inserts(from, to))
  var text = ""
  for (from, to) in edges {
    text.add("It's inserted on {listing.edge(code, from, to)}.\n")
  }

  if not reusers.is_empty() {
    text.add("It's reused in {labels(code, reusers)}, from {holder}.\n")
  }

  if text.is_empty() { "It stays where it is.\n" } else { text }
}

// Explains a difference from the tables in a textbook, if it changes the new program. It does if
// other evaluations are replaced, or other edges calculate the value. What's kept follows from
// those.
fn hint_about_loops(code: Program, plan: Plan) -> Text {
  textbook = placement.plan(code, plan.expression, :always_end)
  change = if any at in 0..code.blocks.size { textbook.reuses(at) != plan.reuses(at) } {
    "it's reused more"
  } else if code.edges().any(((from, to)) => textbook.inserts(from, to) != plan.inserts(from, to)) {
    "it's placed differently"
  } else {
    return ""
  }

  "A loop that may never end holds it back. With --assume-loops-end, {change}.\n"
}

const hint_about_rotating =
  "A loop's test holds it back. With --rotate-loops, it's evaluated less often.\n"

// `code` is the program that was optimized, and `held_back` has the expressions that adding
// --rotate-loops would save an evaluation of.
pub fn render(
  code: Program,
  optimized: Optimized,
  loops: Loops,
  held_back: Set<Expression>,
) -> Text {
  if optimized.moves.is_empty() { return "The program has no expressions.\n" }
  var text: Text = legend
  if loops is :always_end {
    text.add("Loops are assumed to end, so \"needed\" ignores any path that goes round for ever.\n")
  }

  for move in optimized.moves {
    text.add("\n--- {listing.expression(move.plan.expression)} ---\n\n")
    text.add(block_table(code, move.plan) + "\n")
    text.add(edge_table(code, move.plan))
    text.add(partial_redundancies(code, move.plan))
    text.add(decision(code, optimized.program, move.plan, optimized.holder(move)))
    if loops is :may_not_end { text.add(hint_about_loops(code, move.plan)) }
    if held_back.has(move.plan.expression) { text.add(hint_about_rotating) }
  }

  text
}
