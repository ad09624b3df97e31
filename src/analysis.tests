import random
import ./generated
import ./parser
import ./paths

fn facts_of(source: Str, loops: Loops) -> List<Facts> {
  code = parser.parse(source).program
  analyze(code, code.expressions()[0], loops)
}

test "an assignment to its own operand needs an expression, but doesn't leave it available" {
  facts = facts_of("top:\na = a + b\nreturn", :may_not_end)[0]
  expect facts.needed_in and not facts.available_out
}

test "an expression after a loop is only sure to be needed if loops end" {
  source = "top:\ngoto spin\nspin:\nif c goto spin else out\nout:\nx = a / b\nreturn x"
  expect facts_of(source, :may_not_end).map(facts => facts.needed_in) == [false, false, true]
  expect facts_of(source, :always_end).map(facts => facts.needed_in) == [true, true, true]
}

test "the facts agree with a search of the paths" (seed: u64, loops: Loops) {
  var rng = random.new(seed)
  endless = loops is :may_not_end
  for _ in 0..10 {
    code = generated.random_program(edit rng, max_blocks: 9)
    for expression in code.expressions() {
      for at, facts in analyze(code, expression, loops) {
        next = paths.targets(code.blocks[at])
        avoids_later = next.any(to => paths.can_avoid(code, expression, to, endless))
        expect facts.needed_in == not paths.can_avoid(code, expression, at, endless)
        expect facts.needed_out == not (next.is_empty() or avoids_later)

        lacks_earlier = any from, block in code.blocks {
          paths.targets(block).has(at) and paths.can_lack(code, expression, from)
        }

        expect facts.available_in == not (at == 0 or lacks_earlier)
        expect facts.available_out == not paths.can_lack(code, expression, at)
      }
    }
  }
}
