import ./generated
import ./listing
import ./one_line
import ./paths { is_evaluation, targets }

fn saved_in(source: Str, loops: Loops = :may_not_end) -> List<Text> {
  code = one_line.parse(source)
  from_rotating(code, optimizer.optimize(code, loops), loops)
    .map(saved => listing.expression(saved))
}

test "rotating saves what a loop's body repeats, and not what it changes" {
  expect saved_in("h:; if i goto b else z; b:; x = a / b; i = i - 1; goto h; z:; return")
    == ["a / b"]
}

test "rotating can save what follows a loop, if the body leaves it" {
  expect saved_in("h:; if c goto b else z; b:; a = 1; x = a + b; goto h; z:; return") == []
  expect saved_in("h:; if c goto b else z; b:; a = 1; x = a + b; goto h; z:; y = a + b; return")
    == ["a + b"]
}

test "a saving only counts on a path that returns" {
  top = "h:; if c goto b else z; b:; x = a / b; goto h; z:; "
  expect saved_in(top + "goto z") == []
  expect saved_in(top + "if 1 goto z else out; out:; return") == ["a / b"]
}

test "a saving can depend on whether loops are assumed to end" {
  source = "h:; if c goto s else z; s:; if d goto s else b; b:; x = a / b; goto h; z:; return"
  expect saved_in(source, :may_not_end) == []
  expect saved_in(source, :always_end) == ["a / b"]
}

// A new program, whose blocks from `first_split` on split its edges.
type Walker { code: Program, first_split: Int, expression: Expression }

fn Walker.new(code: Program, loops: Loops, expression: Expression) -> Walker {
  Walker {
    code: optimizer.optimize(code, loops).program,
    first_split: code.blocks.size,
    expression,
  }
}

fn Walker.cost(self, at: Int) -> Int {
  @code.blocks[at].assignments.count(each => is_evaluation(each, @expression))
}

// Returns the block that this side of a block's exit leads to, and what getting through it costs.
fn Walker.step(self, from: Int, side: Int) -> (Int, Int) {
  to = targets(@code.blocks[from])[side]
  if to < @first_split { return (to, @cost(to)) }
  beyond = targets(@code.blocks[to])[0]
  (beyond, @cost(to) + @cost(beyond))
}

// Takes both programs along every path that's long enough to reach any cycle, go round and return.
// Returns each difference between their counts that's seen at a return.
fn differences(without: Walker, rotated: Walker) -> Set<Int> {
  var states: List<(Int, Int, Int)> = [(0, 0, without.cost(0) - rotated.cost(0))]
  var seen = Set.of(states), found = Set<Int>()
  for _ in 0..3 * rotated.first_split {
    for (one, other, saved) in replace(edit states, []) {
      sides = targets(without.code.blocks[one]).size
      if sides == 0 { found.add(saved) }
      for side in 0..sides {
        (next, cost) = without.step(one, side)
        (rotated_next, rotated_cost) = rotated.step(other, side)
        state = (next, rotated_next, saved + cost - rotated_cost)
        if not seen.has(state) { states.push(state) }
        seen.add(state)
      }
    }
  }

  found
}

test "a saving is found just if some path has one, and no path loses" (seed: u64, loops: Loops) {
  for code in generated.programs_with_loops(seed, count: 2) {
    saved = from_rotating(code, optimizer.optimize(code, loops), loops)
    rotated = rotation.rotate(code).program
    for expression in code.expressions() {
      found = differences(Walker(code, loops, expression), Walker(rotated, loops, expression))
      expect found.all(difference => difference >= 0)
      expect saved.has(expression) == found.any(difference => difference > 0)
    }
  }
}
