import ./by_the_book
import ./generated
import ./one_line

// Returns each loop's head and test, inner loops first.
fn tests_in(source: Str) -> Text {
  code = one_line.parse(source)
  find(code)
    .map(found => {
      "{code.blocks[found.head].label}({found.test.map(at => code.blocks[at].label).join(" ")})"
    })
    .join(" ")
}

test "a while loop's head is its test, whichever side stays in the loop" {
  expect tests_in("h:; if c goto {each("b else z", "z else b")}; b:; goto h; z:; return") == "h(h)"
}

test "a loop's test goes on while each block has one way in, and tests the loop too" {
  top = "h:; if p goto i else z; i:; if q goto b else z; z:; return; "
  expect tests_in(top + "b:; goto h") == "h(h i)"
  expect tests_in(top + "b:; if r goto h else z") == "h(h i)"
  expect tests_in(top + "b:; if r goto c else z; c:; goto h") == "h(h i b)"
  expect tests_in(top + "b:; if r goto i else h") == "i(i) h(h)"
}

test "a loop has no test unless its head can both leave and go further in" {
  expect tests_in("h:; if c goto h else z; z:; return") == "h()"
  expect tests_in("h:; goto t; t:; if c goto b else z; b:; goto h; z:; return") == "h()"
  expect tests_in("h:; if p goto b else o; o:; if q goto b else z; b:; goto h; z:; return") == "h()"
  expect tests_in("h:; if c goto b else b; b:; goto h") == "h()"
}

test "a cycle with two ways in has no head" {
  expect tests_in("e:; if p goto a else b; a:; if q goto b else z; b:; goto a; z:; return") == ""
}

test "the loops are those of the definitions, with inner ones first" (seed: u64) {
  for code in generated.programs_with_loops(seed, count: 3) {
    found = find(code)
    expect found.sorted_by(one => one.head) == by_the_book.heads(code).map(head => Loop {
      head,
      latches: by_the_book.latches(code, head),
      last_block: by_the_book.members(code, head).max() else panic("the head is one"),
      test: by_the_book.test_of(code, head),
    })

    for at, one in found {
      members = by_the_book.members(code, one.head)
      expect found[at + 1..].all(later => not members.has(later.head))
    }
  }
}
