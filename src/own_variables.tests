// A slow model of --reuse-variables. It starts from what's printed without the option, and follows
// every path forward to see whether each line would find its value in the variable.
import random
import ./analysis { Loops }
import ./by_hand
import ./generated
import ./listing
import ./merging
import ./optimizer
import ./parser
import ./program { Program }
import ./rotation

data Line { words: List<Text>, comment: Text }

fn lines_of(printed: Str) -> List<Line> {
  printed.lines().map(whole => {
    (text, comment) = whole.cut('#')
    words = text.replace(",", " ").words().map(word => "{word}")
    Line { words, comment: "{(comment else "").trim()}" }
  })
}

fn Line.target(self) -> Text? {
  if @words is [target, "=", ..] { target } else { none }
}

// A reuse stands for the student's line, so it counts as reading that line's operands too.
fn Line.reads(self, name: Text) -> Bool {
  @words[if @target() is none { 1 } else { 2 }..].has(name) or @comment.words().has(name)
}

fn next_lines(lines: [Line], at: Int) -> List<Int> {
  labels: List<Text> = match lines[at].words {
    ["goto", label] => [label]
    ["if", _, "goto", yes, "else", no] => [yes, no]
    ["return", ..] => []
    else => return [at + 1]
  }

  labels.map(label => lines.find_where(line => line.words == ["{label}:"]) else panic("a label"))
}

// Whether all of these names could be the first of them. Along each path, `held` is those whose
// values it would have.
fn can_share(lines: [Line], names: List<Text>) -> Bool {
  var waiting: List<(Int, List<Text>)> = [(0, [names[0]])], seen = Set<(Int, List<Text>)>()
  loop {
    (at, before) = waiting.pop() else return true
    if seen.has((at, before)) { continue }
    seen.add((at, before))

    line = lines[at]
    if names.any(name => line.reads(name) and not before.has(name)) { return false }
    var held = copy before
    if line.target() is some(target) and names.has(target) {
      if not (line.words is [_, "=", source] and names.has(source)) { held.clear() }
      held.push_unique(target)
    }

    for next in next_lines(lines, at) { waiting.push((next, held.sorted())) }
  }
}

// Returns the student's variable for each temporary that gives way to one.
fn chosen(lines: [Line], temporaries: [Text]) -> Map<Text, Text> {
  var variables = Map<Text, Text>()
  for temporary in temporaries {
    var saved_to = List<Text>()
    for at, line in lines {
      if line.comment == "saved for reuse" and line.target() == temporary {
        saved_to.push_unique(lines[at + 1].words[0])
      }
    }

    [variable] = saved_to else continue
    sharers = variables.keys().filter(earlier => variables.get(earlier) == variable)
    if can_share(lines, [variable, temporary] + sharers) { variables[temporary] = variable }
  }

  variables
}

fn renamed(lines: [Line], variables: Map<Text, Text>) -> List<Line> {
  var kept = List<Line>()
  for at, line in lines {
    follows_save = at > 0 and lines[at - 1].comment == "saved for reuse"
    if follows_save and variables.has(lines[at - 1].words[0]) { continue }
    kept.push(Line { ..line, words: line.words.map(word => variables.get(word) else word) })
  }

  kept
}

fn programs(seed: u64) -> List<Program> {
  var rng = random.new(seed), made = generated.programs_with_loops(seed, count: 1)
  for _ in 0..12 {
    made.push(parser.parse(generated.crowded_source(edit rng, 7)).program)
  }

  made.append(made.map(code => rotation.rotate(code).program))
  for _ in 0..12 {
    made.push(parser.parse(generated.diamond_source(edit rng)).program)
  }

  made
}

test "my variable holds a value just where NOTES.md says, with the same comments" (
  seed: u64,
  loops: Loops,
) {
  for code in programs(seed) {
    optimized = optimizer.optimize(code, loops)
    merged = merging.merge(code, optimized)
    usual = lines_of(listing.annotated(optimized.program))
    variables = chosen(usual, optimized.moves.map(move => move.temporary))
    expect merged.variables == variables
    expect lines_of(listing.annotated(merged.program)) == renamed(usual, variables)
  }
}

test "the printed program reads back, and ends as without --reuse-variables, even at a fault" (
  seed: u64,
  loops: Loops,
) {
  var rng = random.new(seed)
  for code in programs(seed) {
    optimized = optimizer.optimize(code, loops)
    merged = merging.merge(code, optimized)
    if merged.variables.is_empty() { continue }
    printed = listing.annotated(merged.program)
    expect parser.parse(printed).unreachable.is_empty()
    for _ in 0..4 {
      inputs = generated.random_inputs(edit rng)
      expect by_hand.run(printed, inputs, 30)
        == by_hand.run(listing.annotated(optimized.program), inputs, 30)
    }
  }
}
