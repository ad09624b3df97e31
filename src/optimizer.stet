// Carries out the plans: moves calculations into temporaries, and splits the edges that need it.
import ./analysis { Loops, first_event, last_event, passes }
import ./placement { Plan }
import ./program { Assignment, Block, Exit, LinePurpose, Program, are_labels_distinct }
import ./rewriting

// One expression's plan, and the variable that holds its value where the plan needs one.
pub data Move { plan: Plan, temporary: Text }

// The original blocks keep their positions, and the blocks that split edges come after them.
// `variables` has the student's variable that took a temporary's place, by that temporary. Only
// merging adds to it.
pub data Optimized { program: Program, moves: List<Move>, variables: Map<Text, Text> = Map() }

// Returns the variable that the new program keeps this move's value in.
pub fn Optimized.holder(self, move: Move) -> Text {
  @variables.get(move.temporary) else move.temporary
}

fn plan_moves(code: Program, loops: Loops) -> List<Move> {
  claim rewriting.are_sound(code, result)
  claim every move in result { move.plan.is_never_wasted(code.blocks, loops) }
  claim rewriting.are_complete(code, result, loops)

  expressions = code.expressions()
  var taken = program.variables_in(code.blocks), moves = List<Move>()
  for done, expression in expressions {
    invariant moves.size == done and rewriting.are_distinct(moves)
    invariant every name: Text {
      if code.mentions(name) { taken.has(name) }
    }

    invariant every at, move in moves {
      move.plan.expression == expressions[at] and taken.has(move.temporary)
    }

    temporary = program.unused_name("t{moves.size + 1}", taken)
    taken.add(temporary)
    moves.push(Move { plan: placement.plan(code, expression, loops), temporary })
  }

  moves
}

pub fn Move.calculation(self, purpose: LinePurpose) -> Assignment {
  Assignment { target: @temporary, value: :expression(@plan.expression), purpose }
}

pub fn Move.copy_to(self, target: Str, purpose: LinePurpose) -> Assignment {
  Assignment { target, value: :operand(:variable(@temporary)), purpose }
}

// Whether the value is already known after these first assignments of block `at`.
fn Move.is_known_after(self, at: Int, earlier: [Assignment]) -> Bool {
  passes(last_event(earlier, @plan.expression), @plan.is_known(at))
}

// Whether the value is reused in these last assignments of block `at`, or beyond them.
fn Move.is_wanted_before(self, at: Int, rest: [Assignment]) -> Bool {
  passes(first_event(rest, @plan.expression), @plan.is_kept[at])
}

// Returns what replaces one of block `at`'s assignments.
fn replacement(moves: [Move], at: Int, assignments: [Assignment], index: Int) -> List<Assignment> {
  proved require every move in moves { move.plan.covers(at) }
  claim result == rewriting.replaced(moves, at, assignments, index)

  assignment = assignments[index]
  move =
    moves.first_where(each => assignment.evaluates(each.plan.expression)) else return [assignment]

  if move.is_known_after(at, assignments[..index]) {
    return [move.copy_to(assignment.target, :reused(Frozen.of(move.plan.expression)))]
  }

  is_worth_saving = not assignment.kills(move.plan.expression)
    and move.is_wanted_before(at, assignments[index + 1..])
  if not is_worth_saving { return [assignment] }
  [move.calculation(:saved), move.copy_to(assignment.target, :copy_of_saved)]
}

fn rewrite_assignments(moves: [Move], at: Int, assignments: [Assignment]) -> List<Assignment> {
  proved require every move in moves { move.plan.covers(at) }
  claim result == rewriting.rewritten(moves, at, assignments, assignments.size)

  var rewritten = List<Assignment>()
  for index in 0..assignments.size { rewritten.append(replacement(moves, at, assignments, index)) }

  rewritten
}

fn insertions(moves: [Move], from: Int, to: Int) -> List<Assignment> {
  proved require every move in moves { move.plan.covers(from) and move.plan.covers(to) }
  claim result == rewriting.inserted(moves, from, to)

  var inserted = List<Assignment>()
  for move in moves {
    if move.plan.inserts(from, to) { inserted.push(move.calculation(:inserted)) }
  }

  inserted
}

// The blocks that split edges, and the labels that they can't have.
type Splits { blocks: List<Block>, labels: Set<Text> }

// Every label so far is on the list, and each of these blocks has one of its own.
spec fn Splits.are_named_apart(self, code: Program) -> Bool {
  are_labels_distinct(@blocks)
    and (every block in code.blocks { @labels.has(block.label) })
    and every split in @blocks {
      @labels.has(split.label) and every block in code.blocks { block.label != split.label }
    }
}

// Returns where one side of a branch should now go. A calculation can't go before the branch, where
// the other side would pay for it too, so it gets a block of its own on the edge.
fn Splits.route(edit self, code: Program, moves: [Move], from: Int, to: Int) -> Int {
  proved require 0 <= to < code.blocks.size
  proved require every move in moves { move.plan.covers(from) and move.plan.covers(to) }
  claim (old @blocks).is_prefix_of(@blocks)
  claim if (old self).are_named_apart(code) { @are_named_apart(code) }
  claim rewriting.is_route(
    @blocks,
    code.blocks.size,
    result,
    rewriting.inserted(moves, from, to),
    to,
  )

  assignments = insertions(moves, from, to)
  if assignments.is_empty() { return to }
  label = program.unused_name("{code.blocks[from].label}_to_{code.blocks[to].label}", @labels)
  @labels.add(label)
  @blocks.push(Block { label, assignments, exit: :jump(to), purpose: :splits_edge })
  code.blocks.size + @blocks.size - 1
}

fn rewrite_block(code: Program, moves: [Move], at: Int, edit splits: Splits) -> Block {
  proved require every move in moves { move.plan.fits(code.blocks) }
  claim (old splits.blocks).is_prefix_of(splits.blocks)
  claim if (old splits).are_named_apart(code) { splits.are_named_apart(code) }
  claim result.label == code.blocks[at].label
  claim rewriting.is_rewritten_block(code, moves, at, result, splits.blocks)

  block = code.blocks[at]
  var assignments = rewrite_assignments(moves, at, block.assignments)
  exit: Exit = match block.exit {
    :jump(to) => {
      assignments.append(insertions(moves, at, to))
      :jump(to)
    }
    :branch(condition, yes, no) => {
      new_yes = splits.route(code, moves, at, yes)
      new_no = if no == yes { new_yes } else { splits.route(code, moves, at, no) }
      :branch(condition, new_yes, new_no)
    }
    :finish(results) => :finish(results)
  }

  Block { label: block.label, assignments, exit, purpose: block.purpose }
}

fn rewrite(code: Program, moves: [Move]) -> Program {
  proved require every move in moves { move.plan.fits(code.blocks) }
  claim rewriting.is_rewrite(code, moves, result.blocks)
  claim if are_labels_distinct(code.blocks) { are_labels_distinct(result.blocks) }

  var blocks = List<Block>()
  var splits = Splits { blocks: [], labels: Set.of(code.blocks.map(block => block.label)) }
  for at in 0..code.blocks.size {
    invariant blocks.size == at and splits.are_named_apart(code)
    invariant every done, block in blocks { block.label == code.blocks[done].label }
    invariant every done, block in blocks {
      rewriting.is_rewritten_block(code, moves, done, block, splits.blocks)
    }

    blocks.push(rewrite_block(code, moves, at, edit splits))
  }

  Program { blocks: blocks + splits.blocks }
}

pub fn optimize(code: Program, loops: Loops) -> Optimized {
  claim rewriting.are_sound(code, result.moves)
  claim rewriting.is_rewrite(code, result.moves, result.program.blocks)
  claim every move in result.moves { move.plan.is_never_wasted(code.blocks, loops) }
  claim rewriting.are_complete(code, result.moves, loops)
  claim if are_labels_distinct(code.blocks) { are_labels_distinct(result.program.blocks) }

  moves = plan_moves(code, loops)
  Optimized { program: rewrite(code, moves), moves }
}
