import random
import ./generated
import ./listing
import ./machine
import ./one_line
import ./parser
import ./program

fn optimized(source: Str) -> Text {
  one_line.text(optimize(one_line.parse(source), :may_not_end).program)
}

test "a branch's edge is split to hold a calculation" {
  expect optimized("e:; if c goto l else j; l:; x = a + b; goto j; j:; y = a + b; return y")
    == "e:; if c goto l else e_to_j; l:; t1 = a + b; x = t1; goto j; j:; y = t1; return y; "
      + "e_to_j:; t1 = a + b; goto j"
}

test "a calculation on a jump's edge goes at the end of its block" {
  expect optimized("e:; a = 1; goto l; l:; x = a + b; if c goto l else z; z:; return x")
    == "e:; a = 1; t1 = a + b; goto l; l:; x = t1; if c goto l else z; z:; return x"
}

test "a repeat within a block is reused until an operand is assigned" {
  expect optimized("e:; x = a + b; x = 0; a = a + b; y = a + b; b = b; z = a + b; return")
    == "e:; t1 = a + b; x = t1; x = 0; a = t1; y = a + b; b = b; z = a + b; return"
}

test "a new name never takes one of the program's" {
  source = "e:; if t1 goto e_to_j else j; e_to_j:; x = a + b; goto j; j:; y = a + b; return t1_2"
  expect optimized(source)
    == "e:; if t1 goto e_to_j else e_to_j_2; e_to_j:; t1_3 = a + b; x = t1_3; goto j; "
      + "j:; y = t1_3; return t1_2; e_to_j_2:; t1_3 = a + b; goto j"
}

test "two edges that would give their blocks the same name don't" {
  source = "a:; if p goto a_to_b else b_to_c; a_to_b:; b = 1; if q goto l else c; "
    + "l:; x = a + b; if r goto b_to_c else c; b_to_c:; y = a + b; return; c:; z = a + b; return"
  expect optimized(source)
    .ends_with("a_to_b_to_c:; t1 = a + b; goto b_to_c; a_to_b_to_c_2:; t1 = a + b; goto c")
}

test "a branch with one target splits its edge once" {
  expect optimized("e:; if c goto l else l; l:; x = a + b; if x goto l else z; z:; return")
    == "e:; if c goto e_to_l else e_to_l; l:; x = t1; if x goto l else z; z:; return; "
      + "e_to_l:; t1 = a + b; goto l"
}

test "the printed program returns the same, and evaluates nothing more often" (
  seed: u64,
  loops: Loops,
) {
  var rng = random.new(seed)
  for _ in 0..5 {
    code = generated.random_program(edit rng, max_blocks: 10)
    new_code = optimize(code, loops).program
    expect parser.parse(listing.plain(new_code)).program == program.without_purposes(new_code)
    for _ in 0..8 {
      inputs = generated.random_inputs(edit rng)
      before = machine.run(code, inputs, 40)
      after = machine.run(new_code, inputs, 80)
      match before.ending {
        :returned(_) => {
          expect after.ending == before.ending
          expect after.evaluations.all((expression, count) => count <= before.count(expression))
        }
        :stopped(:out_of_steps) => {}
        // The fault may come sooner, and so be another one, but it doesn't go away.
        :stopped(_) => expect after.ending is :stopped(fault) and fault != :out_of_steps
      }
    }
  }
}
