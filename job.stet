// A search's unexplored work, as plain data.

part of backtrack

import bytes { Bytes }
import json { Json }

// A choice that hasn't been tried, in the state that the first `depth` choices of a path lead to.
pub data Branch<Choice: Owned> { depth: Size, choice: Choice }

// Work that's left to do. It holds only choices, and nothing of the state.
pub type Job<Choice: Owned> {
  // Whether the starting state has yet to be looked at, to see if it's a solution itself.
  pub readonly is_start_due: Bool,

  pub readonly path: List<Choice>,

  // A stack. The last branch is the next to be tried, and the first is nearest to the start.
  pub readonly untried: List<Branch<Choice>>,
}
  claim every branch in @untried { branch.depth <= @path.size }, "has a branch beyond its path"
  claim every i in 1..@untried.size { @untried[i - 1].depth <= @untried[i].depth },
    "has branches out of order"
  claim not @is_start_due or @path.is_empty(), "has left a start that's still due"

pub Job is Equal
pub Job<Choice: Json> is Json
pub Job<Choice: Bytes<For>> is Bytes

pub fn Job.is_empty(self) -> Bool { not @is_start_due and @untried.is_empty() }

fn Job.untried_at(self, depth: Size) -> [Branch<Choice>] {
  from = @untried.partition_point(branch => branch.depth < depth)
  to = @untried.partition_point(branch => branch.depth <= depth)
  @untried[from..to]
}
