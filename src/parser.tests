import ./listing

fn reprinted(source: Str) -> Text { listing.plain(parse(source).program) }

fn mistake_in(source: Str) -> Text {
  _ = parse(source) catch mistake { return "{mistake.line}: {mistake.message}" }
  "none"
}

test "every kind of line is read, whatever its spacing and comments" {
  source = "\u{feff}# a: b\r\ntop :\r\n\tx=a<=-1 # c\n\ny = a -1\niffy=y\nif x goto l else r\n"
    + "l:\ngoto r\nr:\nreturn x,-9223372036854775808"
  expect reprinted(source) == """
    top:
      x = a <= -1
      y = a - 1
      iffy = y
      if x goto l else r
    l:
      goto r
    r:
      return x, -9223372036854775808

    """
}

test "every operator reads back" {
  source = "top:\n  x = a {each(Operator.all).symbol} 2\n  return\n"
  expect reprinted(source) == source
}

test "a branch on a number reads back" {
  source = "a:\n  if {each(-1, 0, 7)} goto b else c\nb:\n  return\nc:\n  return\n"
  expect reprinted(source) == source
}

test "no keyword can be a name" {
  word = each("if", "goto", "else", "return")
  expect mistake_in("a:\nx = {word}")
    == "2: expected a variable or a number, but '{word}' is a keyword"
}

test "blocks that no path reaches are left out" {
  source = "a:\ngoto c\nb:\ngoto a\nc:\nreturn\nd:\ngoto d"
  expect reprinted(source) == "a:\n  goto c\nc:\n  return\n"
  expect parse(source).unreachable == ["b", "d"]
}

test "a loop back to the first block gets a block before it" {
  expect reprinted("start:\ngoto start") == "start_2:\n  goto start\nstart:\n  goto start\n"
  expect reprinted("a:\ngoto start\nstart:\ngoto a").starts_with("start_2:\n  goto a\n")
  expect reprinted("a:\ngoto a\nstart:\nreturn") == "start_2:\n  goto a\na:\n  goto a\n"
}

test mistake_in {
  "# nothing"                   => "1: the program has no blocks"
  "x = 1"                       => "1: begin with a label, such as 'entry:'"
  "a: return"                   => "1: a label is one name and a colon, on a line of its own"
  "if:"                         => "1: expected a label, but 'if' is a keyword"
  "a:\nreturn\na:\nreturn"      => "3: 'a' labels two blocks"
  "a:\nx = 1\nb:\nreturn"       => "1: block 'a' has to end with 'goto', 'if' or 'return'"
  "a:\nreturn\nx = 1"           => "3: block 'a' has ended, so this needs a label"
  "a:\ngoto b"                  => "2: no block is labeled 'b'"
  "a:\ngoto a a"                => "2: unexpected 'a'"
  "a:\n1 = x"                   => "2: expected a label, an assignment, 'goto', 'if' or 'return'"
  "a:\nprint x"                 => "2: expected '=' or ':' after 'print'"
  "a:\nx = y +"                 => "2: expected a variable or a number"
  "a:\nx = y + z + 1"           => "2: an assignment can have only one operator"
  "a:\nx = -y"                  => "2: expected a number after '-' (to negate x, write 0 - x)"
  "a:\nx = 9223372036854775808" => "2: '9223372036854775808' isn't a whole number that fits in 64 bits"
  "a:\nif x < 1 goto a else a"  => "2: assign this calculation to a variable first, and use that here"
  "a:\nif x a else a"           => "2: expected 'goto' after the condition"
  "a:\nif x goto a"             => "2: expected 'else' and a second label"
}
