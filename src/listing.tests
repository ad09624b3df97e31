import random
import ./analysis { Loops }
import ./generated
import ./machine
import ./parser

test "each change has a comment, and a split edge follows its branch" {
  source = "e:\nif c goto l else j\nl:\nx = a + b\nz = a + b\ngoto j\nj:\ny = a + b\nreturn y"
  code = parser.parse(source).program
  expect annotated(code, optimizer.optimize(code, :may_not_end)) == """
    e:
      if c goto l else e_to_j
    e_to_j:                   # splits an edge
      t1 = a + b              # inserted
      goto j
    l:
      t1 = a + b              # saved for reuse
      x = t1
      z = t1                  # was a + b
      goto j
    j:
      y = t1                  # was a + b
      return y

    """
}

test "the annotated program reads back, and runs as the new one does" (seed: u64, loops: Loops) {
  var rng = random.new(seed)
  code = generated.random_program(edit rng, max_blocks: 10)
  optimized = optimizer.optimize(code, loops)
  read_back = parser.parse(annotated(code, optimized)).program
  expect read_back.blocks.size == optimized.program.blocks.size
  for _ in 0..5 {
    inputs = generated.random_inputs(edit rng)
    printed = machine.run(read_back, inputs, 50)
    expected = machine.run(optimized.program, inputs, 50)
    expect printed.ending == expected.ending and printed.evaluations == expected.evaluations
  }
}
