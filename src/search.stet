// Finds the tries that complete, without spending long on those that don't.
//
// It goes in rounds, and each gives the unfinished tries ten times as many blocks as the last did.
// So tries that never end can't use up the budgets before the short ones have had their turn.
import ./machine { Run }
import ./program { Program }
import ./samples { MaxSteps }
import ./tries { Tries }

// A round ends early once its tries have run this many blocks in all.
const blocks_per_round = 2_000_000

// Every try can run this many within one round's budget.
const first_blocks_per_try = 1000

// A block can be any length, so the search limits lines too. In each round, every try may run the
// program's own number of lines and `per_try` more. Beyond that, the tries share `per_block` lines
// for each block that the round could run.
pub data LineLimits { per_try: Int = 30_000, per_block: Int = 5 }

// What one round lets a try run, and what it has left for all of them.
type Budget { blocks_per_try: Int, lines_per_try: Int, blocks_left: Int, shared_lines_left: Int }

fn Budget.new(code: Program, blocks_per_try: Int, lines: LineLimits) -> Budget {
  Budget {
    blocks_per_try,
    lines_per_try: code.blocks.sum(block => block.line_count()) + lines.per_try,
    blocks_left: blocks_per_round,
    shared_lines_left: lines.per_block * (blocks_per_round + blocks_per_try),
  }
}

fn is_unfinished(run: Run) -> Bool { run.ending is :stopped(:out_of_steps | :out_of_lines) }

// Runs one try as far as the budget allows, and charges for it.
fn Budget.spend_on(edit self, code: Program, inputs: Map<Text, Int>) -> Run {
  run = machine.run(code, inputs, @blocks_per_try, @lines_per_try + @shared_lines_left)
  @shared_lines_left -= max(run.path.line_count - @lines_per_try, 0)

  // A try that's out of lines is charged all of its blocks, so that the round reaches the same
  // tries as it would have if that one had run on.
  @blocks_left -= if is_unfinished(run) { @blocks_per_try } else { run.path.size }
  run
}

pub type Search {
  code: read Program,
  tries: read Tries,
  max_steps: MaxSteps,
  lines: LineLimits,

  // These are of the present round. A try that it doesn't reach is given up.
  budget: Budget,
  waiting: Deque<Int>,
  unfinished: Deque<Int> = Deque(),
}

pub fn Search.new(code: Program, tries: Tries, max_steps: MaxSteps, lines: LineLimits) -> Search {
  var waiting = Deque<Int>()
  for attempt in 0..tries.count() { waiting.push_back(attempt) }

  budget = Budget(code, min(first_blocks_per_try, max_steps), lines)
  Search { code, tries, max_steps, lines, budget, waiting }
}

fn Search.next_in_round(edit self) -> Map<Text, Int>? {
  while @budget.blocks_left > 0 {
    attempt = try @waiting.pop_front()
    inputs = @tries.inputs(attempt)
    run = @budget.spend_on(@code, inputs)
    if run.ending is :returned(_) { return inputs }
    if is_unfinished(run) { @unfinished.push_back(attempt) }
  }

  none
}

// Returns the inputs of the next try that completes, or none once the last round is over.
pub fn Search.next_completed(edit self) -> Map<Text, Int>? {
  loop {
    if @next_in_round() is some(inputs) { return inputs }
    if @budget.blocks_per_try == @max_steps { return none }
    @budget = Budget(@code, min(10 * @budget.blocks_per_try, @max_steps), @lines)
    @waiting = replace(edit @unfinished, Deque())
  }
}
