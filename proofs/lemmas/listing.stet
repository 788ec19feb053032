// Lemmas that a job's choices are still listed after a step, a split or a rejection.

part of proved

// A job is still listed if all that it has at each depth came from one that was.
proof fn part_is_listed_at(puzzle: Puzzle, whole: Job<Int>, part: Job<Int>, depth: Int) {
  require 0 <= depth <= min(whole.path.size, part.path.size),
    part.path[..depth] == whole.path[..depth]
  require puzzle.lists_at(whole, depth)
  require every choice: Int {
    part.choices_at(depth).count_of(choice) <= whole.choices_at(depth).count_of(choice)
  }

  claim puzzle.lists_at(part, depth)
}

proof fn trying_keeps_listed(puzzle: Puzzle, before: Job<Int>, after: Job<Int>) {
  require puzzle.lists_all(before), not before.untried.is_empty()

  spec rest = before.untried[..before.untried.size - 1]
  spec tried = before.untried[before.untried.size - 1]

  require (after.path == before.path[..tried.depth] and after.untried == rest)
    or (after.path == before.path[..tried.depth] + [tried.choice]
      and after.untried == rest + puzzle.branches(after.path))

  claim puzzle.lists_all(after)

  prove before.untried == rest + [tried]
  prove every branch in rest { branch.depth <= tried.depth }
  prove every depth in 0..tried.depth { after.choices_at(depth) == before.choices_at(depth) }
  prove every choice: Int {
    after.choices_at(tried.depth).count_of(choice)
      <= before.choices_at(tried.depth).count_of(choice)
  }

  prove every depth in 0..=tried.depth { puzzle.lists_at(after, depth) } by {
    part_is_listed_at(puzzle, before, after, depth)
  }

  if after.path.size > tried.depth {
    prove after.choices_at(tried.depth + 1) == puzzle.listed(after.path).reversed()
    prove puzzle.lists_at(after, tried.depth + 1)
  }
}

proof fn half_is_listed(puzzle: Puzzle, whole: Job<Int>, half: Job<Int>, from: Int) {
  require puzzle.lists_all(whole), half.path.is_prefix_of(whole.path)
  require 0 <= from <= whole.untried.size - half.untried.size
  require half.untried == whole.untried[from..from + half.untried.size]
  claim puzzle.lists_all(half)

  before = whole.untried[..from]
  after = whole.untried[from + half.untried.size..]
  prove every depth in 0..=half.path.size { puzzle.lists_at(half, depth) } by {
    untried_choices_joins(before, half.untried, after, depth)
    part_is_listed_at(puzzle, whole, half, depth)
  }
}

// The top of a job is what's left when a rejected choice cuts its path short.
proof fn top_is_listed(puzzle: Puzzle, whole: Job<Int>, top: Job<Int>) {
  require top.path.is_prefix_of(whole.path)
  require every depth in 0..=top.path.size { puzzle.lists_at(whole, depth) }
  require top.untried == whole.untried.filter(branch => branch.depth <= top.path.size)
  claim puzzle.lists_all(top)

  prove every depth in 0..=top.path.size { puzzle.lists_at(top, depth) } by {
    untried_choices_ignores_deeper(whole.untried, top.path.size, depth)
  }
}

spec fn untried_choices(untried: [Branch<Int>], depth: Int) -> [Int] {
  untried.filter(branch => branch.depth == depth).map(branch => branch.choice)
}

proof fn untried_choices_joins(a: [Branch<Int>], b: [Branch<Int>], c: [Branch<Int>], depth: Int) {
  claim untried_choices(a + b + c, depth)
    == untried_choices(a, depth) + untried_choices(b, depth) + untried_choices(c, depth)
}

proof fn untried_choices_ignores_deeper(untried: [Branch<Int>], limit: Int, depth: Int) {
  require depth <= limit
  claim untried_choices(untried.filter(branch => branch.depth <= limit), depth)
    == untried_choices(untried, depth)
}
