// Runs a program's text line by line, as a student would on paper. It shares nothing with the
// parser or the machine, and expects a space around each operator.

// `ending` is in the report's words, and `counts` has each expression as it's written.
// Only a line's comment says whether it was inserted.
pub data Outcome {
  ending: Text,
  labels: List<Text>,
  counts: Map<Text, Int>,
  ended_at_insertion: Bool,
}

type Stop { why: Text }

fn value(word: Str, variables: Map<Text, Int>) -> Int {
  word.to_int() else variables.get(word) else fail Stop { why: "stops, since {word} has no value" }
}

fn calculated(left: i128, symbol: Str, right: i128) -> Int {
  if right == 0 and (symbol == "/" or symbol == "%") {
    fail Stop { why: "stops at a division by zero" }
  }

  exact: i128 = match symbol {
    "+" => left + right
    "-" => left - right
    "*" => left * right
    "/" => left / right
    "%" => left - left / right * right
    "==" => i128(Int(left == right))
    "!=" => i128(Int(left != right))
    "<" => i128(Int(left < right))
    "<=" => i128(Int(left <= right))
    ">" => i128(Int(left > right))
    ">=" => i128(Int(left >= right))
    else => panic("it isn't an operator")
  }

  Int.of(exact) else fail Stop { why: "stops at a number that doesn't fit in 64 bits" }
}

fn without_comment(line: Str) -> Str { line.cut('#').0.trim() }

fn position(lines: [Str], label: Str) -> Int {
  lines.find_where(line => without_comment(line) == "{label}:") else panic("each target is a label")
}

fn follow(lines: [Str], inputs: Map<Text, Int>, max_blocks: Int, edit outcome: Outcome) -> Text {
  var variables = copy inputs, next = 0
  loop {
    words = without_comment(lines[next]).words().list()
    outcome.ended_at_insertion = lines[next].ends_with("# inserted")
    next += 1
    match words {
      [target, "=", operand] => variables[target] = value(operand, variables)
      [target, "=", left, symbol, right] => {
        outcome.counts.increment("{left} {symbol} {right}")
        variables[target] = calculated(value(left, variables), symbol, value(right, variables))
      }
      ["goto", label] => next = position(lines, label)
      ["if", condition, "goto", yes, "else", no] =>
        next = position(lines, if value(condition, variables) == 0 { no } else { yes })
      ["return"] => return "returns nothing"
      ["return", ..] => {
        results = words[1..].map(word => "{value(word.trim_suffix(","), variables)}")
        return "returns {results.join(", ")}"
      }
      else => {
        if outcome.labels.size == max_blocks { return "is still running" }
        outcome.labels.push(words[0].trim_suffix(":"))
      }
    }
  }
}

pub fn run(source: Str, inputs: Map<Text, Int>, max_blocks: Int) -> Outcome {
  lines = source.lines().filter(line => not without_comment(line).is_empty())
  var outcome = Outcome { ending: "", labels: [], counts: Map(), ended_at_insertion: false }
  ending = follow(lines, inputs, max_blocks, edit outcome) catch stop { stop.why }
  Outcome { ..outcome, ending }
}
