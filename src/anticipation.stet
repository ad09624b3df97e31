// The proof that a value is called needed wherever no path does without it.
import ./analysis { Event, Facts, can_do_without, does_without, first_of }
import ./program { Block, Expression, Program }
import ./routes { Trail }

// A path goes along edges, and none of its blocks begins by evaluating the expression.
pub spec fn avoids(blocks: [Block], expression: Expression, path: [Int]) -> Bool {
  path.size > 0
    and (every at in path {
      0 <= at < blocks.size and first_of(blocks[at].assignments, expression) != :evaluation
    })
    and every step in 1..path.size { blocks[path[step - 1]].exit.leads_to(path[step]) }
}

// A block that has nothing to do with the value, and doesn't need it, returns or leads to another
// that doesn't need it.
spec fn has_reasons(blocks: [Block], facts: [Facts]) -> Bool {
  facts.size == blocks.size and every from, block in blocks {
    facts[from].needed_out
      or block.exit is :finish(_)
      or any to in 0..blocks.size { block.exit.leads_to(to) and not facts[to].needed_in }
  }
}

// Following blocks that don't need the value, a path must end or come back to one of its own.
proof fn path_can_be_finished(code: Program, expression: Expression, facts: [Facts], path: [Int]) {
  spec blocks = code.blocks

  require analysis.fits(blocks, expression, facts), has_reasons(blocks, facts)
  require avoids(blocks, expression, path), not facts[path[path.size - 1]].needed_in
  decreases range_list(0, code.blocks.size).count(at => not path.has(at))

  claim can_do_without(blocks, expression, path[0], :may_not_end)

  last = path[path.size - 1]
  next = range_list(0, blocks.size)
    .first_where(to => blocks[last].exit.leads_to(to) and not facts[to].needed_in)
  if next is some(to) and not path.has(to) {
    longer = path + [to]
    path_can_be_finished(code, expression, facts, longer)
  } else {
    trail = Trail { steps: path }
    prove does_without(blocks, expression, trail.steps, :may_not_end)
  }
}

// If loops may not end, this is true of any solution of the equations.
pub proof fn unneeded_has_a_path(code: Program, expression: Expression, facts: [Facts]) {
  require analysis.fits(code.blocks, expression, facts), has_reasons(code.blocks, facts)
  claim analysis.has_every_need(code.blocks, expression, facts, :may_not_end)

  prove every at in 0..facts.size {
    if not facts[at].needed_in { can_do_without(code.blocks, expression, at, :may_not_end) }
  } by {
    path_can_be_finished(code, expression, facts, [at])
  }
}

// The blocks from which every path that ends needs the value.
pub spec fn needers(blocks: [Block], expression: Expression) -> [Int] {
  claim result.size <= blocks.size
  claim every at: Int {
    result.has(at)
      == (0 <= at < blocks.size and not can_do_without(blocks, expression, at, :always_end))
  }

  range_list(0, blocks.size).filter(at => not can_do_without(blocks, expression, at, :always_end))
}

proof fn path_can_start_sooner(blocks: [Block], expression: Expression, from: Int, to: Int) {
  require 0 <= from < blocks.size, first_of(blocks[from].assignments, expression) == :nothing
  require blocks[from].exit.leads_to(to), can_do_without(blocks, expression, to, :always_end)
  claim can_do_without(blocks, expression, from, :always_end)

  prove every trail: Trail {
    if does_without(blocks, expression, trail.steps, :always_end) and trail.steps[0] == to {
      can_do_without(blocks, expression, from, :always_end)
    }
  } by {
    longer = Trail { steps: [from] + trail.steps }
    prove does_without(blocks, expression, longer.steps, :always_end)
  }
}

proof fn needer_is_sustained(code: Program, expression: Expression, from: Int) {
  spec group = needers(code.blocks, expression)

  require group.has(from)

  spec block = code.blocks[from]
  claim first_of(block.assignments, expression) != :kill
  claim if first_of(block.assignments, expression) == :nothing {
    block.exit is not :finish(_) and every to: Int {
      if block.exit.leads_to(to) { group.has(to) }
    }
  }

  alone = Trail { steps: [from] }
  prove not does_without(code.blocks, expression, alone.steps, :always_end)
  prove every to: Int {
    if first_of(block.assignments, expression) == :nothing and block.exit.leads_to(to) {
      group.has(to)
    }
  } by {
    if can_do_without(code.blocks, expression, to, :always_end) {
      path_can_start_sooner(code.blocks, expression, from, to)
    }
  }
}

// So if loops end, the greatest solution of the equations includes all of those blocks.
pub proof fn needers_are_sustained(
  code: Program,
  expression: Expression,
  first: [Event],
  successors: [List<Int>],
) {
  require first.size == successors.size == code.blocks.size
  require every at, block in code.blocks {
    first[at] == first_of(block.assignments, expression)
      and successors[at].is_empty() == (block.exit is :finish(_))
      and every to: Int { successors[at].has(to) == block.exit.leads_to(to) }
  }

  spec group = needers(code.blocks, expression)
  claim analysis.is_sustained(first, successors, group)

  prove every at in group {
    first[at] != :kill
      and (first[at] == :evaluation
        or (successors[at].size > 0 and every to in successors[at] { group.has(to) }))
  } by {
    needer_is_sustained(code, expression, at)
  }
}
