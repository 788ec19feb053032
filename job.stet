// A search's unexplored work, as plain data.

part of backtrack

// A choice that hasn't been tried, in the state that the first `depth` choices of a path lead to.
pub data Branch<Choice: Owned> { depth: Size, choice: Choice }

// Work that's left to do. It holds only choices, and nothing of the state.
pub type Job<Choice: Owned> {
  // Whether the starting state has yet to be looked at, to see if it's a solution itself.
  pub readonly is_start_due: Bool,

  pub readonly path: List<Choice>,

  // A stack. The last branch is the next to be tried, and the first is nearest to the start.
  pub readonly untried: List<Branch<Choice>>,
}

pub fn Job.is_empty(self) -> Bool { not @is_start_due and @untried.is_empty() }
