import ./generated
import ./parser
import ./paths
import ./program { Expression }

const killed: [u8] = embed "../examples/killed.txt"
const endless: [u8] = embed "../examples/endless.txt"

fn rendered(source: [u8], loops: Loops = :may_not_end) -> Text {
  code = parser.parse(source.utf8_lossy()).program
  render(code, optimizer.optimize(code, loops), loops, held_back: Set())
}

test "an expression has its tables, and what they lead to" {
  expect rendered(killed).contains("""
    --- a / b ---

                                 available    needed
    block   uses  kills  leaves  in   out     in   out    later  reuse  keep
    entry   .     .      .       .    .       .    .      .      .      .
    first   yes   .      yes     .    yes     yes  .      yes    .      yes
    change  .     yes    .       yes  .       .    yes    .      .      .
    wait    .     .      .       .    .       yes  yes    yes    .      .
    join    yes   .      yes     .    yes     yes  .      .      yes    .
    skip    .     .      .       .    .       .    .      .      .      .

    edge            earliest  insert
    entry -> first  yes       .
    change -> wait  yes       .
    wait -> join    .         yes

    On the way into join, it's known from first and missing from wait.
    It's inserted on wait -> join.
    It's reused in join, from t1.

    --- b * 2 ---
    """)
}

test "a block that both evaluates and kills is shown in the order that it does them" {
  source = "e:\nx = a + b\na = 1\ngoto m\nm:\nb = 1\nx = a + b\ngoto z\nz:\na = a + b\nreturn"
  expect rendered(source).contains("""
    block  uses  kills  leaves  in   out     in   out    later  reuse  keep
    e      yes   yes    .       .    .       yes  .      yes    .      .
    m      .     yes    yes     .    yes     .    yes    .      .      yes
    z      yes   yes    .       yes  .       yes  .      .      yes    .
    """)
}

test "roads that differ aren't pointed out where the value isn't needed" {
  source = "e:\nif c goto l else j\nl:\nx = a + b\ngoto j\nj:\nreturn"
  expect not rendered(source).contains("On the way into")
}

test "a repeat within a block is a reuse, unless a kill comes between" {
  expect rendered("e:\nx = a + b\ny = a + b\nreturn").ends_with("\nIt's reused in e, from t1.\n")
  expect rendered("e:\na = a + b\ny = a + b\nreturn").ends_with("\nIt stays where it is.\n")
}

test "the hint about loops is only given where it would change something" {
  expect rendered(endless).ends_with("With --assume-loops-end, it's reused more.\n")
  expect not rendered(endless, :always_end).contains("--assume-loops-end")
  expect not rendered(killed).contains("--assume-loops-end")
}

test "the hint about loops is given if the same blocks reuse a value that's inserted elsewhere" {
  source = "entry:\nif c goto left else spin\nleft:\nx = a + b\nif d goto spin else done\n"
    + "spin:\nn = n - 1\nif n goto spin else done\ndone:\ny = a + b\nreturn y"
  expect rendered(source).contains("""
    It's inserted on spin -> done.
    It's reused in done, from t1.
    A loop that may never end holds it back. With --assume-loops-end, it's placed differently.

    --- n - 1 ---
    """)
  expect rendered(source).ends_with("It stays where it is.\n")
}

test "the hint about loops promises no reuse where a textbook only feeds a loop with no way out" {
  source = "e:\nif c goto l else spin\nl:\nx = a + b\ngoto spin\nspin:\ngoto spin"
  expect rendered(source).ends_with("With --assume-loops-end, it's placed differently.\n")
}

test "the legend says so if endless paths are left out of what's needed" {
  caveat = "Loops are assumed to end, so \"needed\" ignores any path that goes round for ever.\n"
  expect rendered(endless, :always_end).contains(caveat)
  expect not rendered(endless).contains(caveat)
}

// Returns what's printed about each expression, below its heading.
fn sections(code: Program, loops: Loops) -> List<Text> {
  text = render(code, optimizer.optimize(code, loops), loops, held_back: Set())
  text.split_text("\n--- ")[1..].map(section => "{section}")
}

// Returns each place where the new program evaluates the expression, as a block's label and the
// number of the student's assignments that come before it there.
fn evaluations(optimized: Optimized, expression: Expression) -> List<(Text, Int)> {
  var found = List<(Text, Int)>()
  for block in optimized.program.blocks {
    var passed = 0
    for each in block.assignments {
      if paths.is_evaluation(each, expression) { found.push((block.label, passed)) }
      if optimized.moves.all(move => move.temporary != each.target) { passed += 1 }
    }
  }

  found
}

test "the hint about loops is given just for what --assume-loops-end would move" (seed: u64) {
  for code in generated.programs(seed, count: 10, max_blocks: 9) {
    ours = optimizer.optimize(code, :may_not_end)
    textbook = optimizer.optimize(code, :always_end)
    printed = sections(code, :may_not_end)
    expect printed.any(section => section.contains("--assume-loops-end"))
      == (ours.program != textbook.program)
    for at, expression in code.expressions() {
      expect printed[at].contains("--assume-loops-end")
        == (evaluations(ours, expression) != evaluations(textbook, expression))
    }
  }
}

expect rendered("e:\nreturn 1") == "The program has no expressions.\n"
