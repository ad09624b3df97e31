import random
import tasks
import ./generated
import ./machine
import ./optimizer
import ./parser

const killed: [u8] = embed "../examples/killed.txt"
const endless: [u8] = embed "../examples/endless.txt"

pub fn picked(source: [u8], max_steps: MaxSteps = 1000) -> List<Sample> {
  code = parser.parse(source.utf8_lossy()).program
  pick_samples(code, optimizer.optimize(code, :may_not_end).program, max_steps)
}

test "the runs take each road once" {
  paths = picked(killed).map(sample => sample.before.path.first_blocks)
  expect paths.sorted() == [[0, 1, 2, 3, 4], [0, 1, 4], [0, 5]]
}

test "a road that needs one of the program's own numbers is found" {
  comparison = each("n == 4711", "4711 == n")
  expect picked("e:\nc = {comparison}\nif c goto l else r\nl:\nreturn 1\nr:\nreturn 2").size == 2
}

test "a road that needs a negative input is found" {
  source = "e:\nzero = 0\nc = n < zero\nif c goto l else r\nl:\nreturn 1\nr:\nreturn 2"
  expect picked(source).size == 2
}

test "a program with no inputs or no branches gets one run" {
  expect picked(each("e:\nreturn 1", "e:\nx = a + b\nreturn x")).size == 1
}

test "if no run completes, one of them is shown" {
  expect picked("e:\nx = a / 0\nreturn").map(sample => sample.before.ending)
    == [:stopped(:division_by_zero)]
  expect picked("e:\nif c goto e else e").map(sample => sample.before.ending)
    == [:stopped(:out_of_steps)]
}

test "tries that never end don't hide the runs that complete" {
  waits = "u:\nif a goto u else v\nv:\nif b goto v else w\nw:\nif c goto w else z\n"
    + "z:\nx = p + q\ny = p + q\nreturn y"
  expect picked(waits, max_steps: 100_000).map(sample => sample.before.path.first_blocks)
    == [[0, 1, 2, 3, 4]]
  expect picked(endless, max_steps: 2_000_000)
      .map(sample => sample.before.path.first_blocks)
      .sorted()
    == [[0, 1, 2, 3], [0, 2, 3]]
}

test "a long run is picked after the short ones, if --max-steps allows it" {
  source = "e:\nn = 25000\nif c goto l else z\nl:\nn = n - 1\nif n goto l else z\nz:\nreturn"
  expect picked(source, max_steps: 25_002).map(sample => sample.before.path.size) == [2, 25_002]
  expect picked(source, max_steps: 25_001).map(sample => sample.before.path.size) == [2]
}

test "no more than six runs are picked" {
  var source = ""
  for at in 0..9 {
    source.add("b{at}:\nc = n == {at}\nif c goto out else b{at + 1}\n")
  }

  expect picked(source + "b9:\ngoto out\nout:\nreturn").size == 6
}

test "the tries take little more memory than their numbers, however many inputs there are" {
  input_count = each(200, 1000)
  source = "e:\nreturn {List.filled_by(input_count, at => "v{at}").join(", ")}"
  numbers_size = 8 * tries.max_tries * input_count
  expect tasks.isolated(
    limits: tasks.Limits { memory: 3 * numbers_size },
    () => picked(source).size,
  ) == 1
}

test "each run is a real one of both programs, and shows something new" (seed: u64) {
  for code in generated.programs(seed, count: 1, max_blocks: 7) {
    new_code = optimizer.optimize(code, :may_not_end).program
    runs = pick_samples(code, new_code, 20)
    expect 1 <= runs.size <= 6

    var shown = Set<Text>()
    for index, sample in runs {
      expect sample.before == machine.run(code, sample.inputs, 20)
      if sample.before.ending is :stopped(_) {
        expect runs.size == 1
        continue
      }

      expect sample.after == machine.run(new_code, sample.inputs, 40)
      had = shown.size
      for (from, to) in code.edges() {
        if sample.before.path.takes(code, from, to) { shown.add("edge {from} {to}") }
      }

      for at, expression in code.expressions() {
        if sample.after.count(expression) < sample.before.count(expression) {
          shown.add("saves {at}")
        }
      }

      expect index == 0 or shown.size > had
    }
  }
}

// Each branch tests its own input, so a run either returns soon or never does.
fn maze(edit rng: random.Rng) -> Program {
  count = rng.between(1, 5)
  var source = ""
  for at in 0..count {
    (onward, other) = ("b{at + 1}", "b{rng.below(count + 1)}")
    (yes, no) = if rng.chance(0.5) { (onward, other) } else { (other, onward) }
    source.add("b{at}:\nif c{at} goto {yes} else {no}\n")
  }

  parser.parse(source + "b{count}:\nreturn").program
}

fn completed_paths(code: Program, max_steps: MaxSteps) -> List<machine.PathSummary> {
  pick_samples(code, optimizer.optimize(code, :may_not_end).program, max_steps)
    .filter(sample => sample.before.ending is :returned(_))
    .map(sample => sample.before.path)
}

test "allowing more steps never loses a road that was shown" (seed: u64) {
  var rng = random.new(seed)
  code = maze(edit rng)
  longer = completed_paths(code, max_steps: if rng.chance(0.5) { 100_000 } else { 2_000_000 })
  for path in completed_paths(code, max_steps: 20) {
    for (from, to) in code.edges() {
      if not path.takes(code, from, to) { continue }
      expect longer.size == 6 or longer.any(other => other.takes(code, from, to))
    }
  }
}

fn picked_within(code: Program, max_steps: MaxSteps, lines: LineLimits) -> List<Sample> {
  pick_samples(code, optimizer.optimize(code, :may_not_end).program, max_steps, lines)
}

test "giving up on endless tries changes no pick, however soon that is" (seed: u64) {
  var rng = random.new(seed)
  code = maze(edit rng)
  max_steps: MaxSteps = if rng.chance(0.5) { 50 } else { 20_000 }
  expect picked_within(code, max_steps, LineLimits { per_try: rng.below(100), per_block: 0 })
    == picked_within(code, max_steps, LineLimits {})
}

test "a long try is picked just if its own lines or the shared ones are enough" {
  source = "e:\nn = 100\nif c goto l else z\nl:\nn = n - 1\nif n goto l else z\nz:\nreturn"
  code = parser.parse(source).program

  // The program has 5 lines, and the long run takes 203.
  (per_try, per_block, run_count) = each((198, 0, 2), (197, 0, 1), (0, 1, 2))
  expect picked_within(code, 1000, LineLimits { per_try, per_block }).size == run_count
}
