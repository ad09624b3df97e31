// A slow model of loops and their rotation, which follows the definitions word for word.
import ./paths { targets }
import ./program { Program }

// Whether some path leads from one block to the other, and never enters `avoided`.
fn can_reach(code: Program, from: Int, to: Int, avoided: Int) -> Bool {
  var seen = List<Int>(), waiting: List<Int> = [from]
  while waiting.pop() is some(at) {
    if at == avoided or seen.has(at) { continue }
    seen.push(at)
    waiting.extend(targets(code.blocks[at]))
  }

  seen.has(to)
}

pub fn positions(code: Program) -> List<Int> { List.filled_by(code.blocks.size, at => at) }

pub fn is_back_jump(code: Program, from: Int, to: Int) -> Bool {
  targets(code.blocks[from]).has(to) and not can_reach(code, 0, from, avoided: to)
}

pub fn latches(code: Program, head: Int) -> List<Int> {
  positions(code).filter(from => is_back_jump(code, from, head))
}

pub fn heads(code: Program) -> List<Int> {
  positions(code).filter(at => not latches(code, at).is_empty())
}

// Returns the loop's blocks, in the order that they're written.
pub fn members(code: Program, head: Int) -> List<Int> {
  ends = latches(code, head)
  positions(code).filter(at => at == head or ends.any(end => can_reach(code, at, end, head)))
}

pub fn test_of(code: Program, head: Int) -> List<Int> {
  inside = members(code, head)
  var blocks = List<Int>(), at = head
  loop {
    sides = targets(code.blocks[at])
    ways_in = code.blocks.sum(block => targets(block).count(to => to == at))
    [next] = sides.filter(to => inside.has(to)) else return blocks
    if sides.size != 2 or next == head or (at != head and ways_in != 1) { return blocks }
    blocks.push(at)
    at = next
  }
}

fn copy_label(code: Program, at: Int) -> Text {
  wanted = "{code.blocks[at].label}_again"

  // No generated label ends in a number after "_again".
  if code.blocks.any(block => block.label == wanted) { "{wanted}_2" } else { wanted }
}

fn target_label(code: Program, from: Int, to: Int) -> Text {
  is_redirected = is_back_jump(code, from, to) and not test_of(code, to).is_empty()
  if is_redirected { copy_label(code, to) } else { code.blocks[to].label }
}

// Returns each label of the rotated program, with the block that it stands for and its targets.
pub fn rotated(code: Program) -> List<(Text, Int, List<Text>)> {
  inner_first = heads(code).map(head => (head, members(code, head))).sorted_by(pair => pair.1.size)
  var rows = List<(Text, Int, List<Text>)>()
  for at, block in code.blocks {
    rows.push((block.label, at, targets(block).map(to => target_label(code, at, to))))
    for (head, inside) in inner_first {
      if inside.last() != at { continue }
      copied = test_of(code, head)
      for index, from in copied {
        labels = targets(code.blocks[from]).map(to => {
          if copied.get(index + 1) == to {
            copy_label(code, to)
          } else {
            target_label(code, from, to)
          }
        })

        rows.push((copy_label(code, from), from, labels))
      }
    }
  }

  rows
}
