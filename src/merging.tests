import ./analysis { Loops }
import ./one_line

fn merged(source: Str, loops: Loops = :may_not_end) -> Text {
  code = one_line.parse(source)
  one_line.text(merge(code, optimizer.optimize(code, loops)).program)
}

test "a value is saved, inserted and reused in the student's variable" {
  expect merged("e:; if c goto l else j; l:; x = a + b; goto j; j:; y = a + b; return y")
    == "e:; if c goto l else e_to_j; l:; x = a + b; goto j; j:; y = x; return y; "
      + "e_to_j:; x = a + b; goto j"
}

test "a value that's saved to two variables, or never saved, keeps its temporary" {
  expect merged("e:; x = a + b; y = a + b; a = 1; z = a + b; y = a + b; return")
    == "e:; t1 = a + b; x = t1; y = t1; a = 1; t1 = a + b; z = t1; y = t1; return"
  expect merged("e:; goto l; l:; x = a + b; if c goto l else z; z:; return")
    == "e:; t1 = a + b; goto l; l:; x = t1; if c goto l else z; z:; return"
}

test "an evaluation that isn't saved may assign any variable" {
  expect merged("e:; x = a + b; y = a + b; a = 1; z = a + b; return")
    == "e:; x = a + b; y = x; a = 1; z = a + b; return"
}

test "the variable isn't used if it's assigned on the way to a reuse" {
  expect merged("e:; x = a + b; x = 0; y = a + b; return y")
    == "e:; t1 = a + b; x = t1; x = 0; y = t1; return y"
  expect merged("e:; x = a + b; goto l; l:; y = a + b; x = x + 1; if c goto l else z; z:; return")
    .contains("y = t1")
}

test "the variable is used if it's only assigned afterward, on another road, or to itself" {
  expect merged("e:; x = a + b; y = a + b; x = 0; return") == "e:; x = a + b; y = x; x = 0; return"
  expect merged("e:; x = a + b; if c goto l else r; l:; x = 0; return x; r:; y = a + b; return y")
    == "e:; x = a + b; if c goto l else r; l:; x = 0; return x; r:; y = x; return y"
  expect merged("e:; x = a + b; x = x; x = a + b; y = a + b; return")
    == "e:; x = a + b; x = x; x = x; y = x; return"
}

test "the variable isn't used if an inserted line would overwrite what's still to be read" {
  ending = each("return x", "z = x; return", "z = 1 - x; return", "if x goto z else z; z:; return")
  start = each("", "x = 5; ")
  expect merged("e:; {start}if c goto l else j; l:; x = a + b; goto j; j:; y = a + b; {ending}")
    .contains("y = t1")
}

test "the variable is used if it was read before an insertion, or is assigned before it's read" {
  expect merged("e:; if x goto l else j; l:; x = a + b; goto j; j:; y = a + b; x = 1; return x")
    == "e:; if x goto l else e_to_j; l:; x = a + b; goto j; j:; y = x; x = 1; return x; "
      + "e_to_j:; x = a + b; goto j"
}

test "an inserted line never assigns to an operand of a value that's waiting to be reused" {
  source = "e:; if c goto l else r; l:; x = a + b; u = x * 2; goto j; r:; u = x * 2; goto j; "
    + "j:; y = a + b; v = x * 2; return y, v"
  expect merged(source)
    .ends_with("r:; u = x * 2; t1 = a + b; goto j; j:; y = t1; v = u; return y, v")
}

test "an inserted line never assigns to an operand of a needless one, before an endless loop" {
  source = "e:; if c goto l else spin; l:; x = a + b; y = a + b; z = 1 / x; goto spin; "
    + "spin:; goto spin"
  expect merged(source, :always_end).ends_with("e_to_spin:; t1 = a + b; t2 = 1 / x; goto spin")
}

test "two values share a variable if they take turns" {
  expect merged("e:; x = a + b; y = a + b; x = a * b; z = a * b; return y, z")
    == "e:; x = a + b; y = x; x = a * b; z = x; return y, z"
}

test "if two values overlap, the variable goes to the first that can have it" {
  expect merged("e:; x = a + b; x = a * b; y = a + b; z = a * b; return y, z")
    == "e:; t1 = a + b; x = t1; x = a * b; y = t1; z = x; return y, z"

  source = "e:; if c goto l else r; l:; x = a + b; goto j; r:; x = a * b; goto j; "
    + "j:; y = a + b; z = a * b; return y, z"
  expect merged(source)
    == "e:; if c goto l else r; l:; x = a + b; t2 = a * b; goto j; "
      + "r:; t2 = a * b; x = t2; x = a + b; goto j; j:; y = x; z = t2; return y, z"
}

test "two values that are inserted on one edge don't share a variable" {
  source = "e:; x = a + b; y = a + b; x = a * b; y = a * b; a = 1; goto l; "
    + "l:; y = a + b; z = a * b; if c goto l else z; z:; return y, z"
  expect merged(source).contains("a = 1; x = a + b; t2 = a * b; goto l; l:; y = x; z = t2; ")
}
