// The proof that a value is called available just where every path has it.
import ./analysis { Event, Facts, brings_value, is_always_brought, last_of, passes }
import ./program { Block, Expression, Program }
import ./routes { Trail, are_all_reachable, is_route_to }

// Every path from the program's start has the value when it leaves this block.
pub spec fn always_leaves(blocks: [Block], expression: Expression, at: Int) -> Bool {
  block = blocks.get(at) else return false
  passes(last_of(block.assignments, expression), is_always_brought(blocks, expression, at))
}

pub spec fn leavers(blocks: [Block], expression: Expression) -> [Int] {
  claim result.size <= blocks.size
  claim every at: Int { result.has(at) == always_leaves(blocks, expression, at) }

  range_list(0, blocks.size).filter(at => always_leaves(blocks, expression, at))
}

proof fn available_is_brought(
  blocks: [Block],
  expression: Expression,
  facts: [Facts],
  trail: Trail,
  at: Int,
) {
  require analysis.fits(blocks, expression, facts), is_route_to(blocks, trail, at)
  require facts[at].available_in
  decreases trail.steps.size
  claim brings_value(blocks, expression, trail)

  if trail.earlier().steps.last() is some(from) and facts[from].available_in {
    available_is_brought(blocks, expression, facts, trail.earlier(), from)
  }
}

proof fn source_leaves_it(blocks: [Block], expression: Expression, from: Int, to: Int) {
  require 0 <= from < blocks.size, 0 <= to < blocks.size, blocks[from].exit.leads_to(to)
  require routes.is_reachable(blocks, from), is_always_brought(blocks, expression, to)
  claim always_leaves(blocks, expression, from)

  prove every trail: Trail {
    if is_route_to(blocks, trail, from) {
      passes(last_of(blocks[from].assignments, expression), brings_value(blocks, expression, trail))
    }
  } by {
    routes.route_goes_on(blocks, trail, from, to)
  }
}

proof fn sources_leave_it(code: Program, expression: Expression, at: Int) {
  require are_all_reachable(code.blocks), 0 <= at < code.blocks.size
  require is_always_brought(code.blocks, expression, at)
  claim any from in 0..code.blocks.size { code.blocks[from].exit.leads_to(at) }
  claim every from in 0..code.blocks.size {
    if code.blocks[from].exit.leads_to(at) { always_leaves(code.blocks, expression, from) }
  }

  prove every from in 0..code.blocks.size {
    if code.blocks[from].exit.leads_to(at) { always_leaves(code.blocks, expression, from) }
  } by {
    source_leaves_it(code.blocks, expression, from, at)
  }
}

// So the greatest solution of the equations includes all of those blocks.
pub proof fn leavers_are_sustained(
  code: Program,
  expression: Expression,
  last: [Event],
  predecessors: [List<Int>],
) {
  require are_all_reachable(code.blocks), last.size == predecessors.size == code.blocks.size
  require every at, block in code.blocks { last[at] == last_of(block.assignments, expression) }
  require every to, sources in predecessors {
    every from: Int {
      sources.has(from) == (0 <= from < code.blocks.size and code.blocks[from].exit.leads_to(to))
    }
  }

  spec group = leavers(code.blocks, expression)
  claim analysis.is_sustained(last, predecessors, group)

  prove every at in group {
    if last[at] is :nothing {
      predecessors[at].size > 0 and every from in predecessors[at] { group.has(from) }
    }
  } by {
    sources_leave_it(code, expression, at)
  }
}

pub proof fn is_exact(code: Program, expression: Expression, facts: [Facts]) {
  require are_all_reachable(code.blocks), analysis.fits(code.blocks, expression, facts)
  require every at in leavers(code.blocks, expression) { facts[at].available_out }
  require every to in 0..facts.size {
    if not facts[to].available_in {
      (every block in code.blocks { not block.exit.leads_to(to) })
        or any from, block in code.blocks {
          block.exit.leads_to(to) and not facts[from].available_out
        }
    }
  }

  claim analysis.is_availability_exact(code.blocks, expression, facts)

  prove every at in 0..facts.size {
    if is_always_brought(code.blocks, expression, at) { facts[at].available_in }
  } by {
    sources_leave_it(code, expression, at)
  }

  prove every at in 0..facts.size {
    every trail: Trail {
      if facts[at].available_in and is_route_to(code.blocks, trail, at) {
        brings_value(code.blocks, expression, trail)
      }
    }
  } by {
    available_is_brought(code.blocks, expression, facts, trail, at)
  }
}
