// Decides where an expression is calculated. This is lazy code motion on edges, after Drechsler and
// Stadel (1993): lift each calculation as far as is safe, then let it sink while that costs
// nothing.
import ./analysis { Facts, Loops }
import ./flow { Equation }
import ./program { Block, Expression, Program }
import ./routes

// Each list has an item for each block.
pub data Plan {
  expression: Expression,
  facts: List<Facts>,

  // On every path to this block's start, the calculation has been put off until at least here.
  is_later: List<Bool>,

  // Some path from this block's end reads the temporary before it's set again.
  is_kept: List<Bool>,
}

// The value is needed after this edge and missing before it, and couldn't be calculated sooner.
pub fn is_earliest(from: Facts, to: Facts) -> Bool {
  to.needed_in and not from.available_out and (from.last is :kill or not from.needed_out)
}

// A calculation is due on this edge or after it. It can't sink past a block that uses it.
pub fn Plan.is_due(self, from: Int, to: Int) -> Bool {
  is_earliest(@facts[from], @facts[to])
    or (@is_later[from] and @facts[from].first is not :evaluation)
}

// A calculation goes on the last edge that it can sink to.
pub fn Plan.inserts(self, from: Int, to: Int) -> Bool { @is_due(from, to) and not @is_later[to] }

// Whether the value has been calculated by the start of this block, on every path.
pub fn Plan.is_known(self, at: Int) -> Bool {
  (@facts[at].needed_in or @facts[at].available_in) and not @is_later[at]
}

// Whether this block's first evaluation is replaced by a value from before the block.
pub fn Plan.reuses(self, at: Int) -> Bool { @facts[at].first is :evaluation and @is_known(at) }

// What the optimizer relies on. A calculation is only put off where it's needed and missing, and
// only if every edge that leads there has put it off. A value that's reused has been kept.
pub spec fn Plan.fits(self, blocks: [Block]) -> Bool {
  @sinks_safely(blocks) and @is_kept.size == blocks.size and every from, block in blocks {
    every to in 0..blocks.size {
      if block.exit.leads_to(to) and not @inserts(from, to) and @inherits(to) { @is_kept[from] }
    }
  }
}

spec fn Plan.sinks_safely(self, blocks: [Block]) -> Bool {
  analysis.fits(blocks, @expression, @facts)
    and @is_later.size == blocks.size
    and not @is_known(0)
    and (every at, facts in @facts {
      if @is_later[at] { facts.needed_in and not facts.available_in }
    })
    and every from, block in blocks {
      every to in 0..blocks.size {
        if block.exit.leads_to(to) and @is_later[to] { @is_due(from, to) }
      }
    }
}

// No calculation is inserted ahead of a path that does without it.
pub spec fn Plan.is_never_wasted(self, blocks: [Block], loops: Loops) -> Bool {
  every from, block in blocks {
    every to in 0..blocks.size {
      if block.exit.leads_to(to) and analysis.can_do_without(blocks, @expression, to, loops) {
        @covers(from) and @covers(to) and not @inserts(from, to)
      }
    }
  }
}

// The plan starts from all that's true of the paths. A block that's on none would hide some of
// that.
pub spec fn Plan.misses_nothing(self, blocks: [Block], loops: Loops) -> Bool {
  analysis.has_every_need(blocks, @expression, @facts, loops)
    and (not routes.are_all_reachable(blocks)
      or analysis.is_availability_exact(blocks, @expression, @facts))
}

pub spec fn Plan.covers(self, at: Int) -> Bool {
  0 <= at < @facts.size and at < @is_later.size and at < @is_kept.size
}

// Whether this block reuses the temporary's value, or hands it on.
pub spec fn Plan.inherits(self, at: Int) -> Bool {
  @covers(at) and (@reuses(at) or (@facts[at].first is :nothing and @is_kept[at]))
}

// A calculation sinks into a block if it's due on every edge that leads there.
fn later_equation(facts: [Facts], at: Int, predecessors: [Int]) -> Equation {
  if not facts[at].needed_in or facts[at].available_in { return :given(false) }
  passed_through = predecessors.filter(from => not is_earliest(facts[from], facts[at]))
  if passed_through.any(from => facts[from].first is :evaluation) { return :given(false) }
  :all_of(passed_through)
}

// The value is kept if a next block reuses it or hands it on, unless their edge calculates it anew.
fn kept_equation(plan: Plan, at: Int, successors: [Int]) -> Equation {
  claim every is_kept: List<Bool> {
    every to in successors {
      if 0 <= to < min(plan.facts.size, min(plan.is_later.size, is_kept.size))
          and not plan.inserts(at, to)
          and (plan.reuses(to) or (plan.facts[to].first is :nothing and is_kept[to])) {
        flow.right_side(result, is_kept)
      }
    }
  }

  heirs = successors.filter(to => not plan.inserts(at, to))
  if heirs.any(to => plan.reuses(to)) { return :given(true) }
  :some_of(heirs.filter(to => plan.facts[to].first is :nothing))
}

pub fn plan(code: Program, expression: Expression, loops: Loops) -> Plan {
  claim result.expression == expression and result.fits(code.blocks)
  claim result.is_never_wasted(code.blocks, loops)
  claim result.misses_nothing(code.blocks, loops)

  count = code.blocks.size
  facts = analysis.analyze(code, expression, loops)
  predecessors = code.predecessors()
  is_later = flow.solve(
    List.filled_by(count, at => later_equation(facts, at, predecessors[at])),
    start: true,
  )

  placed = Plan { expression, facts, is_later, is_kept: [] }
  prove placed.sinks_safely(code.blocks)
  successors = code.blocks.map(block => block.exit.successors())
  kept_equations = List.filled_by(count, at => kept_equation(placed, at, successors[at]))
  planned = Plan { ..placed, is_kept: flow.solve(kept_equations, start: false) }
  prove every from, block in code.blocks {
    every to in 0..count {
      if block.exit.leads_to(to) and not planned.inserts(from, to) and planned.inherits(to) {
        planned.is_kept[from]
      }
    }
  }

  planned
}
