// Paths from a program's start, for the proofs.
import ./program { Block }

// The position of each block that a path enters. Unlike an ordinary list, it can be of any length.
pub spec data Trail { steps: List<Int> }

pub spec fn Trail.then(self, to: Int) -> Trail { Trail { steps: @steps + [to] } }

pub spec fn Trail.earlier(self) -> Trail {
  Trail { steps: @steps.first_items(max(@steps.size - 1, 0)) }
}

// Whether the path goes along edges, from the first block to this one.
pub spec fn is_route_to(blocks: [Block], trail: Trail, at: Int) -> Bool {
  decreases trail.steps.size

  if trail.steps.last() != at or not 0 <= at < blocks.size { return false }
  from = trail.earlier().steps.last() else return at == 0
  0 <= from < blocks.size
    and blocks[from].exit.leads_to(at)
    and is_route_to(blocks, trail.earlier(), from)
}

pub spec fn is_reachable(blocks: [Block], at: Int) -> Bool {
  any trail: Trail { is_route_to(blocks, trail, at) }
}

pub spec fn are_all_reachable(blocks: [Block]) -> Bool {
  every at in 0..blocks.size { is_reachable(blocks, at) }
}

pub proof fn start_is_reachable(blocks: [Block]) {
  require blocks.size > 0
  claim is_reachable(blocks, 0)

  prove is_route_to(blocks, Trail { steps: [0] }, 0)
}

pub proof fn route_goes_on(blocks: [Block], trail: Trail, from: Int, to: Int) {
  require is_route_to(blocks, trail, from), 0 <= from < blocks.size
  require 0 <= to < blocks.size, blocks[from].exit.leads_to(to)
  claim trail.then(to).earlier() == trail
  claim is_route_to(blocks, trail.then(to), to)
}

pub proof fn next_is_reachable(blocks: [Block], from: Int, to: Int) {
  require 0 <= from < blocks.size, is_reachable(blocks, from)
  require 0 <= to < blocks.size, blocks[from].exit.leads_to(to)
  claim is_reachable(blocks, to)

  prove every trail: Trail {
    if is_route_to(blocks, trail, from) { is_reachable(blocks, to) }
  } by {
    route_goes_on(blocks, trail, from, to)
  }
}
