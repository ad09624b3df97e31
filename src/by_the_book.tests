// A slow model of loops, which follows their definitions word for word and searches the paths.
import ./paths { targets }
import ./program { Program }

// Whether some path leads from one block to the other, and never enters `avoided`.
fn can_reach(code: Program, from: Int, to: Int, avoided: Int) -> Bool {
  var seen = List<Int>(), waiting: List<Int> = [from]
  while waiting.pop() is some(at) {
    if at == avoided or seen.has(at) { continue }
    seen.push(at)
    waiting.extend(targets(code.blocks[at]))
  }

  seen.has(to)
}

pub fn positions(code: Program) -> List<Int> { List.filled_by(code.blocks.size, at => at) }

pub fn is_back_jump(code: Program, from: Int, to: Int) -> Bool {
  targets(code.blocks[from]).has(to) and not can_reach(code, 0, from, avoided: to)
}

pub fn latches(code: Program, head: Int) -> List<Int> {
  positions(code).filter(from => is_back_jump(code, from, head))
}

pub fn heads(code: Program) -> List<Int> {
  positions(code).filter(at => not latches(code, at).is_empty())
}

// Returns the loop's blocks, in the order that they're written.
pub fn members(code: Program, head: Int) -> List<Int> {
  ends = latches(code, head)
  positions(code).filter(at => at == head or ends.any(end => can_reach(code, at, end, head)))
}

pub fn test_of(code: Program, head: Int) -> List<Int> {
  inside = members(code, head)
  var blocks = List<Int>(), at = head
  loop {
    sides = targets(code.blocks[at])
    ways_in = code.blocks.sum(block => targets(block).count(to => to == at))
    [next] = sides.filter(to => inside.has(to)) else return blocks
    if sides.size != 2 or next == head or (at != head and ways_in != 1) { return blocks }
    blocks.push(at)
    at = next
  }
}
