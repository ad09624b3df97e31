import ./optimizer
import ./parser

const killed: [u8] = embed "../examples/killed.txt"

fn picked(source: [u8]) -> List<Sample> {
  code = parser.parse(source.utf8_lossy()).program
  pick_samples(code, optimizer.optimize(code, :may_not_end).program, 1000)
}

test "an input is a variable that some path reads before it's assigned" {
  source = "e:\nx = 1\nn = n + x\nif c goto l else j\nl:\ny = 2\ngoto j\nj:\nz = 3\nreturn y, z"
  expect input_names(parser.parse(source).program) == ["c", "n", "y"]
}

test "the runs take each road once" {
  paths = picked(killed).map(sample => sample.before.path)
  expect paths.sorted() == [[0, 1, 2, 3, 4], [0, 1, 4], [0, 5]]
}

test "a road that needs one of the program's own numbers is found" {
  expect picked("e:\nc = n == 4711\nif c goto l else r\nl:\nreturn 1\nr:\nreturn 2").size == 2
}

test "a program with no inputs or no branches gets one run" {
  expect picked(each("e:\nreturn 1", "e:\nx = a + b\nreturn x")).size == 1
}

test "if no run completes, one of them is shown" {
  expect picked("e:\nx = a / 0\nreturn").map(sample => sample.before.ending)
    == [:stopped(:division_by_zero)]
  expect picked("e:\nif c goto e else e").map(sample => sample.before.ending)
    == [:stopped(:out_of_steps)]
}
