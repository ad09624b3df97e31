// The proof that rotating costs nothing. The plan for the student's program is also a safe
// placement for the rotated one, and so can't be cheaper than the plan that's made for that.
import ./analysis { Loops, can_do_without, does_without }
import ./meaning { after_all, next_block }
import ./placement { Plan }
import ./program { Program }
import ./rivals { Rival, planned_count }
import ./rotation { Rotated }
import ./routes { Trail }
import ./unfolding { original_of, unfolds }

spec fn inserts(plan: Plan, rotated: Rotated, from: Int, to: Int) -> Bool {
  source = rotated.origins.get(from) else return false
  target = rotated.origins.get(to) else return false
  plan.covers(source.at) and plan.covers(target.at) and plan.inserts(source.at, target.at)
}

spec fn holds(plan: Plan, rotated: Rotated, at: Int) -> Bool {
  rotated.origins.get(at) is some(origin) and plan.covers(origin.at) and plan.is_known(origin.at)
}

// The rival does in each block, and on each edge, what the plan does in the original.
pub spec fn is_carried_over(rival: Rival, plan: Plan, rotated: Rotated) -> Bool {
  (every at: Int { rival.holders.has(at) == holds(plan, rotated, at) }) and every from: Int {
    every to: Int {
      rival.edges.has((from, to)) == inserts(plan, rotated, from, to)
    }
  }
}

pub spec fn carried_over(plan: Plan, rotated: Rotated) -> Rival {
  claim is_carried_over(result, plan, rotated)

  positions = range_list(0, rotated.origins.size)
  Rival {
    edges: positions.flat_map(from => {
      positions.filter(to => inserts(plan, rotated, from, to)).map(to => (from, to))
    }),
    holders: positions.filter(at => holds(plan, rotated, at)),
  }
}

proof fn path_has_an_original(code: Program, loops: Loops, plan: Plan, rotated: Rotated, at: Int) {
  require unfolds(code.blocks, rotated), 0 <= at < rotated.origins.size
  claim if can_do_without(rotated.program.blocks, plan.expression, at, loops) {
    can_do_without(code.blocks, plan.expression, rotated.origins[at].at, loops)
  }

  prove every trail: Trail {
    if does_without(rotated.program.blocks, plan.expression, trail.steps, loops)
        and trail.steps[0] == at {
      can_do_without(code.blocks, plan.expression, rotated.origins[at].at, loops)
    }
  } by {
    original = Trail { steps: original_of(rotated.origins, trail.steps) }
    prove does_without(code.blocks, plan.expression, original.steps, loops)
  }
}

pub proof fn carried_plan_is_safe(
  code: Program,
  loops: Loops,
  plan: Plan,
  rotated: Rotated,
  rival: Rival,
) {
  require unfolds(code.blocks, rotated), is_carried_over(rival, plan, rotated)
  require plan.fits(code.blocks), plan.is_never_wasted(code.blocks, loops)

  spec new_blocks = rotated.program.blocks
  claim rival.is_safe(new_blocks, plan.expression, loops)

  prove every from, block in new_blocks {
    every to in 0..new_blocks.size {
      if block.exit.leads_to(to) {
        if inserts(plan, rotated, from, to) {
          not can_do_without(new_blocks, plan.expression, to, loops)
        } else {
          not holds(plan, rotated, to)
            or analysis.passes(
              analysis.last_of(block.assignments, plan.expression),
              holds(plan, rotated, from),
            )
        }
      }
    }
  } by {
    path_has_an_original(code, loops, plan, rotated, to)
    analysis.untouched_both_ways(block.assignments, plan.expression)
  }
}

pub proof fn carried_plan_costs_the_same(
  code: Program,
  plan: Plan,
  rotated: Rotated,
  rival: Rival,
  at: Int,
  values: SpecMap<Text, Int>,
  steps: Int,
) {
  require unfolds(code.blocks, rotated), plan.fits(code.blocks), 0 <= at < rotated.origins.size
  require is_carried_over(rival, plan, rotated)
  decreases steps

  spec new_blocks = rotated.program.blocks
  claim rival.count_from(new_blocks, at, values, steps, plan.expression)
    == planned_count(plan, code.blocks, rotated.origins[at].at, values, steps)

  if steps > 0
      and after_all(new_blocks[at].assignments, values) is some(end)
      and next_block(new_blocks[at].exit, end) is some(to) {
    carried_plan_costs_the_same(code, plan, rotated, rival, to, end, steps - 1)
  }
}
