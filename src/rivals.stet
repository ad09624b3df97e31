// Any other way to place one expression, and the proof that none costs less than the plan does.
import ./analysis { Loops, brings_value, can_do_without, first_of, last_of, passes }
import ./counting
import ./meaning { after_all, next_block, results_from }
import ./placement { Plan }
import ./program { Assignment, Block, Expression, Program }
import ./routes { Trail, are_all_reachable, is_route_to }

// A rival calculates the expression on these edges, and counts on having the value at the start of
// these blocks. It skips each evaluation whose value it has.
pub spec data Rival { edges: List<(Int, Int)>, holders: List<Int> }

// It only counts on a value that every way in supplies, and never calculates one ahead of a path
// that does without it.
pub spec fn Rival.is_safe(self, blocks: [Block], expression: Expression, loops: Loops) -> Bool {
  not @holders.has(0) and every from, block in blocks {
    every to in 0..blocks.size {
      if block.exit.leads_to(to) {
        if @edges.has((from, to)) {
          not can_do_without(blocks, expression, to, loops)
        } else {
          not @holders.has(to) or passes(last_of(block.assignments, expression), @holders.has(from))
        }
      }
    }
  }
}

// How many of these assignments evaluate the expression when its value isn't at hand.
pub spec fn unskipped(assignments: [Assignment], expression: Expression, is_held: Bool) -> Int {
  claim result >= 0

  last = assignments.last() else return 0
  earlier = assignments[..assignments.size - 1]
  is_left = last.evaluates(expression) and not passes(last_of(earlier, expression), is_held)
  unskipped(earlier, expression, is_held) + Int(is_left)
}

// How often the rival evaluates the expression, on the path that the old program's run takes.
pub spec fn Rival.count_from(
  self,
  blocks: [Block],
  at: Int,
  values: SpecMap<Text, Int>,
  steps: Int,
  expression: Expression,
) -> Int {
  decreases steps
  claim result >= 0

  if steps <= 0 or not 0 <= at < blocks.size { return 0 }
  here = unskipped(blocks[at].assignments, expression, @holders.has(at))
  end = after_all(blocks[at].assignments, values) else return here
  to = next_block(blocks[at].exit, end) else return here
  here + Int(@edges.has((at, to))) + @count_from(blocks, to, end, steps - 1, expression)
}

// The same, for a plan.
pub spec fn planned_count(
  plan: Plan,
  blocks: [Block],
  at: Int,
  values: SpecMap<Text, Int>,
  steps: Int,
) -> Int {
  decreases steps

  if steps <= 0 or not 0 <= at < blocks.size or not plan.covers(at) { return 0 }
  here = unskipped(blocks[at].assignments, plan.expression, plan.is_known(at))
  end = after_all(blocks[at].assignments, values) else return here
  to = next_block(blocks[at].exit, end) else return here
  if not plan.covers(to) { return here }
  here + Int(plan.inserts(at, to)) + planned_count(plan, blocks, to, end, steps - 1)
}

// Having the value at a block's start saves its first evaluation, and nothing else.
proof fn holding_saves_one(assignments: [Assignment], expression: Expression) {
  claim unskipped(assignments, expression, false)
    == unskipped(assignments, expression, true)
      + Int(first_of(assignments, expression) == :evaluation)

  if assignments.size > 0 {
    earlier = assignments[..assignments.size - 1]
    holding_saves_one(earlier, expression)
    counting.first_of_longer(assignments, assignments.size, expression)
    analysis.untouched_both_ways(earlier, expression)
  }
}

spec fn are_matched(code: Program, loops: Loops, plan: Plan, rival: Rival) -> Bool {
  are_all_reachable(code.blocks)
    and plan.fits(code.blocks)
    and plan.misses_nothing(code.blocks, loops)
    and rival.is_safe(code.blocks, plan.expression, loops)
}

// A value that the rival holds either came along the path, or was inserted and is still needed.
proof fn held_is_brought(
  code: Program,
  loops: Loops,
  plan: Plan,
  rival: Rival,
  trail: Trail,
  at: Int,
) {
  require are_matched(code, loops, plan, rival), is_route_to(code.blocks, trail, at)
  require rival.holders.has(at), not plan.facts[at].needed_in
  decreases trail.steps.size
  claim brings_value(code.blocks, plan.expression, trail)

  if trail.earlier().steps.last() is some(from) {
    analysis.untouched_both_ways(code.blocks[from].assignments, plan.expression)
    if plan.facts[from].last is :nothing {
      held_is_brought(code, loops, plan, rival, trail.earlier(), from)
    }
  }
}

proof fn held_is_safe(code: Program, loops: Loops, plan: Plan, rival: Rival, at: Int) {
  require are_matched(code, loops, plan, rival), 0 <= at < code.blocks.size
  claim if rival.holders.has(at) { plan.facts[at].needed_in or plan.facts[at].available_in }

  if rival.holders.has(at) and not plan.facts[at].needed_in {
    prove every trail: Trail {
      if is_route_to(code.blocks, trail, at) { brings_value(code.blocks, plan.expression, trail) }
    } by {
      held_is_brought(code, loops, plan, rival, trail, at)
    }
  }
}

// The rival leads by one at a block's start if only it has the value, and trails by one if only the
// plan has it and it will be needed.
spec fn lead(plan: Plan, rival: Rival, at: Int) -> Int {
  if not plan.covers(at) { return 0 }
  if rival.holders.has(at) { return Int(not plan.is_known(at)) }
  -Int(plan.is_known(at) and plan.facts[at].needed_in)
}

// The rival pays for any lead that it gains.
proof fn lead_is_paid_for(
  code: Program,
  loops: Loops,
  plan: Plan,
  rival: Rival,
  from: Int,
  to: Int,
) {
  require are_matched(code, loops, plan, rival)
  require 0 <= from < code.blocks.size, code.blocks[from].exit.leads_to(to)

  spec assignments = code.blocks[from].assignments
  claim unskipped(assignments, plan.expression, plan.is_known(from))
      + Int(plan.inserts(from, to))
      + lead(plan, rival, to)
    <= unskipped(assignments, plan.expression, rival.holders.has(from))
      + Int(rival.edges.has((from, to)))
      + lead(plan, rival, from)

  holding_saves_one(assignments, plan.expression)
  analysis.untouched_both_ways(assignments, plan.expression)
  held_is_safe(code, loops, plan, rival, from)
}

proof fn stays_cheapest(
  code: Program,
  loops: Loops,
  plan: Plan,
  rival: Rival,
  at: Int,
  values: SpecMap<Text, Int>,
  steps: Int,
) {
  require are_matched(code, loops, plan, rival)
  require results_from(code.blocks, at, values, steps) is not none
  decreases steps
  claim planned_count(plan, code.blocks, at, values, steps)
    <= rival.count_from(code.blocks, at, values, steps, plan.expression) + lead(plan, rival, at)

  block = code.blocks[at]
  holding_saves_one(block.assignments, plan.expression)
  if after_all(block.assignments, values) is some(end) and next_block(block.exit, end) is some(to) {
    lead_is_paid_for(code, loops, plan, rival, at, to)
    stays_cheapest(code, loops, plan, rival, to, end, steps - 1)
  }
}

pub proof fn plan_is_cheapest(
  code: Program,
  loops: Loops,
  plan: Plan,
  rival: Rival,
  values: SpecMap<Text, Int>,
  steps: Int,
) {
  require are_all_reachable(code.blocks), rival.is_safe(code.blocks, plan.expression, loops)
  require plan.fits(code.blocks), plan.misses_nothing(code.blocks, loops)
  require results_from(code.blocks, 0, values, steps) is not none
  claim planned_count(plan, code.blocks, 0, values, steps)
    <= rival.count_from(code.blocks, 0, values, steps, plan.expression)

  stays_cheapest(code, loops, plan, rival, 0, values, steps)
}
