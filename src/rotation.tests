import random
import ./by_hand
import ./by_the_book
import ./generated
import ./listing
import ./machine
import ./one_line
import ./parser
import ./paths { targets }
import ./program

fn rotated(source: Str) -> Text { one_line.text(rotate(one_line.parse(source)).program) }

test "a while loop's test is repeated at its bottom" {
  expect rotated("e:; goto h; h:; c = i < n; if c goto b else z; b:; goto h; z:; return")
    == "e:; goto h; h:; c = i < n; if c goto b else z; b:; goto h_again; "
      + "h_again:; c = i < n; if c goto b else z; z:; return"
}

test "both sides of a branch can be back jumps" {
  expect rotated("h:; if c goto b else z; b:; if d goto h else h; z:; return")
    .contains("b:; if d goto h_again else h_again;")
}

test "a copy's label is one that no block in the program has" {
  source = "h:; if c goto h_again else h_again_2; h_again:; goto h; h_again_2:; return; "
    + "h_again_3:; return"
  expect rotated(source).contains("h_again:; goto h_again_3; h_again_3:; if c goto h_again else")
}

test "a copy enters an inner loop at its head, and leaves by an outer one's copy" {
  expect rotated("o:; if p goto i else z; i:; if q goto b else o; b:; goto i; z:; return")
    == "start:; goto o; o:; if p goto i else z; i:; if q goto b else o_again; b:; goto i_again; "
      + "i_again:; if q goto b else o_again; o_again:; if p goto i else z; z:; return"
}

test "the copies, their order and their jumps are those of the definitions" (seed: u64) {
  for code in generated.programs_with_loops(seed, count: 3) {
    Rotated { program: new_code, origins } = rotate(code)
    rows = List.filled_by(origins.size, at => {
      block = new_code.blocks[at]
      (block.label, origins[at].at, targets(block).map(to => new_code.blocks[to].label))
    })

    expect rows == by_the_book.rotated(code)
    expect parser.parse(listing.plain(new_code)).program == program.without_purposes(new_code)
  }
}

// The machine only keeps the start of a path, so this follows it by hand.
fn whole_path(code: Program, inputs: Map<Text, Int>, max_steps: Int) -> List<Int> {
  by_hand.run(listing.plain(code), inputs, max_steps).labels.map(label => {
    code.blocks.find_where(block => block.label == label) else panic("it's in the listing")
  })
}

test "rotating alone changes no run, whether or not it completes" (seed: u64) {
  var rng = random.new(seed)
  for code in generated.programs_with_loops(seed, count: 3) {
    Rotated { program: new_code, origins } = rotate(code)
    for _ in 0..5 {
      inputs = generated.random_inputs(edit rng)
      (before, after) = (machine.run(code, inputs, 40), machine.run(new_code, inputs, 40))
      expect after.ending == before.ending and after.evaluations == before.evaluations
      (path, new_path) = (whole_path(code, inputs, 40), whole_path(new_code, inputs, 40))
      expect new_path.map(at => origins[at].at) == path
      expect new_path.map(at => new_code.blocks[at].assignments)
        == path.map(at => code.blocks[at].assignments)
    }
  }
}
