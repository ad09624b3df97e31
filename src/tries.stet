// Makes up small inputs to try a program on. The same program always gets the same ones.
import random
import ./inputs { sorted_names }
import ./program { Program }

pub const max_tries = 300

fn numbers_in(code: Program) -> List<Int> {
  var numbers = Set<Int>()
  for expression in code.expressions() {
    if expression.left is :number(number) { numbers.add(number) }
    if expression.right is :number(number) { numbers.add(number) }
  }

  numbers.keys()
}

// A branch tests for 0, and a comparison often tests for one of the program's own numbers.
fn pick_value(edit rng: random.Rng, numbers: [Int]) -> Int {
  match rng.below(10) {
    0..=1 => 0
    2 => rng.between(-9, -1)
    3..=4 if not numbers.is_empty() => {
      number = numbers[rng.below(numbers.size)]
      number.checked_add(rng.between(-1, 1)) else number
    }
    else => rng.between(1, 9)
  }
}

// The inputs to try. Each item of `values` is one try, and has a number for each name.
pub type Tries { names: List<Text>, values: List<List<Int>> }

// The first try has no zeros, which make for a dull first example.
pub fn Tries.new(code: Program) -> Tries {
  names = sorted_names(code.blocks)
  numbers = numbers_in(code)
  var rng = random.new(1)
  values = List.filled_by(if names.is_empty() { 1 } else { max_tries }, attempt => {
    names.map(_ => if attempt == 0 { rng.between(2, 9) } else { pick_value(edit rng, numbers) })
  })

  Tries { names, values }
}

pub fn Tries.count(self) -> Int { @values.size }

pub fn Tries.inputs(self, attempt: Int) -> Map<Text, Int> {
  var inputs = Map<Text, Int>()
  for at, name in @names { inputs[name] = @values[attempt][at] }

  inputs
}
