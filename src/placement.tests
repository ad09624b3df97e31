import ./parser

const diamond: [u8] = embed "../examples/diamond.txt"
const do_while: [u8] = embed "../examples/loop.txt"
const killed: [u8] = embed "../examples/killed.txt"

// Describes the plan for the program's first expression.
fn moves(source: [u8], loops: Loops = :may_not_end) -> Text {
  code = parser.parse(source.utf8_lossy()).program
  planned = plan(code, code.expressions()[0], loops)
  var words = List<Text>()
  for at, block in code.blocks {
    if planned.reuses(at) { words.push("reuse {block.label}") }
    if planned.is_kept[at] { words.push("keep {block.label}") }
    for to in block.exit.successors() {
      if planned.inserts(at, to) { words.push("insert {block.label}>{code.blocks[to].label}") }
    }
  }

  words.join(", ")
}

test "a value that one road lacks is calculated on that road" {
  expect moves(diamond) == "insert entry>join, keep left, reuse join"
}

test "a calculation leaves a loop that runs at least once" {
  expect moves(do_while) == "insert entry>body, reuse body, keep body"
}

test "a calculation stays in a loop that may not run" {
  expect moves("a:\ngoto h\nh:\nif n goto b else z\nb:\nx = p * q\ngoto h\nz:\nreturn") == ""
}

test "after a kill, the value is calculated again, on the last edge that will do" {
  expect moves(killed) == "keep first, insert wait>join, reuse join"
}

test "nothing moves if nothing is repeated" {
  expect moves("a:\nif c goto l else r\nl:\nx = p + q\nreturn\nr:\ny = p + q\nreturn") == ""
}

test "nothing is inserted before a branch whose other side doesn't need it" {
  source = "a:\nif c goto l else j\nl:\nx = p / q\ngoto j\nj:\nif q goto u else z\n"
    + "u:\ny = p / q\ngoto z\nz:\nreturn"
  expect moves(source) == ""
}

test "a calculation only moves above a loop if loops are assumed to end" {
  source = "a:\nif c goto l else j\nl:\nx = p / q\ngoto j\nj:\nif d goto j else u\n"
    + "u:\ny = p / q\nreturn"
  expect moves(source) == ""
  expect moves(source, :always_end) == "insert a>j, keep l, keep j, reuse u"
}
