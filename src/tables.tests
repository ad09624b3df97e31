import ./parser

const killed: [u8] = embed "../examples/killed.txt"
const endless: [u8] = embed "../examples/endless.txt"

fn rendered(source: [u8], loops: Loops = :may_not_end) -> Text {
  code = parser.parse(source.utf8_lossy()).program
  render(code, optimizer.optimize(code, loops), loops)
}

test "an expression has its tables, and what they lead to" {
  expect rendered(killed).contains("""
    --- a / b ---

                                 available    needed
    block   uses  kills  leaves  in   out     in   out    later  reuse  keep
    entry   .     .      .       .    .       .    .      .      .      .
    first   yes   .      yes     .    yes     yes  .      yes    .      yes
    change  .     yes    .       yes  .       .    yes    .      .      .
    wait    .     .      .       .    .       yes  yes    yes    .      .
    join    yes   .      yes     .    yes     yes  .      .      yes    .
    skip    .     .      .       .    .       .    .      .      .      .

    edge            earliest  insert
    entry -> first  yes       .
    change -> wait  yes       .
    wait -> join    .         yes

    On the way into join, it's known from first and missing from wait.
    It's inserted on wait -> join.
    It's reused in join, from t1.

    --- b * 2 ---
    """)
}

test "a repeat within a block is a reuse, unless a kill comes between" {
  expect rendered("e:\nx = a + b\ny = a + b\nreturn").ends_with("\nIt's reused in e, from t1.\n")
  expect rendered("e:\na = a + b\ny = a + b\nreturn").ends_with("\nIt stays where it is.\n")
}

test "the hint about loops is only given where it would change something" {
  expect rendered(endless).contains("--assume-loops-end")
  expect not rendered(endless, :always_end).contains("--assume-loops-end")
  expect not rendered(killed).contains("--assume-loops-end")
}

expect rendered("e:\nreturn 1") == "The program has no expressions.\n"
