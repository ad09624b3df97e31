// Only comments say what a line or a block is for, so this is what a printed program should read
// back as.
pub fn without_purposes(code: Program) -> Program {
  Program {
    blocks: code.blocks.map(block => Block {
      ..block,
      purpose: :ordinary,
      assignments: block.assignments.map(each => Assignment { ..each, purpose: :ordinary }),
    }),
  }
}
