// Proves the rules of the calls that move a search or share out its work: a step, `next`, `run` and
// `split`.
//
// Each has two proofs, and neither covers the other. The first counts solutions, so it needs a
// sound search, whose whole path is allowed. The second, whose name ends in `_under_bound`, is for
// a search whose path a tighter bound may have rejected. Work may then be dropped, so it counts
// nothing, and shows that the state is still used properly and that rejected work is left.

part of proved

pub fn step(edit search: Search<Walk>, puzzle: Puzzle, target: [Int]) -> Bool {
  proved require is_sound(search, puzzle) and not search.is_finished()
  claim is_sound(search, puzzle)
  claim puzzle.owed(old search.position, target)
    == puzzle.owed(search.position, target)
      + if result and search.state.trail == target { 1 } else { 0 }

  // No step is idle. It looks at the start, or else tries the next branch in depth-first order.
  claim search.steps == old search.steps + 1 and not search.position.is_start_due
  claim identical(search.position.routes(), puzzle.routes_after_step(old search.position))
  claim result == puzzle.is_yielded(next_route(old search.position))
  claim if result { search.state.trail == next_route(old search.position) }

  spec before = search.position
  found = search.step()
  proof {
    if not before.is_start_due {
      route = before.routes()[before.untried.size - 1].choices
      rest = before.routes()[..before.untried.size - 1]
      prove identical(before.routes(), rest + [Route { choices: route }])
      prove is_in_step(search, puzzle)
      prove puzzle.allows_all(search.path())
      trying_keeps_listed(puzzle, before, search.position)
      if puzzle.rejected.has(route) {
        prove not found
        prove identical(search.position.routes(), rest)
      } else {
        prove search.state.trail == route
        prove found == puzzle.solutions.has(route)
        prove identical(search.position.routes(), rest + puzzle.children(route))
        children_add_up(puzzle, route, target)
      }
    }
  }

  found
}

fn step_under_bound(edit search: Search<Walk>, puzzle: Puzzle) -> Bool {
  proved require is_in_step(search, puzzle) and not search.is_finished()
  claim is_in_step(search, puzzle)
  claim if puzzle.allows_all(old search.position.path) { puzzle.allows_all(search.path()) }

  search.step()
}

// A call of `next` loses and repeats nothing, whatever its budget.
pub fn next(edit search: Search<Walk>, budget: Budget, puzzle: Puzzle, target: [Int]) -> Outcome {
  proved require is_sound(search, puzzle)
  claim same as real_next
  claim is_sound(search, puzzle)
  claim puzzle.owed(old search.position, target)
    == puzzle.owed(search.position, target)
      + if result is :found and search.state.trail == target { 1 } else { 0 }
  claim if result is :finished { search.is_finished() and search.state.trail.is_empty() }

  heed_edits(edit search, puzzle)
  search.set_skip_place()
  advance(edit search, budget, puzzle, target)
}

// Even under a path that's now rejected, `next` undoes its choices in reverse order, and enters no
// branch that's rejected. If `edit_state` told it of the bound, it ends up under none either.
pub fn next_under_bound(edit search: Search<Walk>, budget: Budget, puzzle: Puzzle) -> Outcome {
  proved require is_in_step(search, puzzle)
  claim same as real_next
  claim is_in_step(search, puzzle)
  claim if is_told(old search, puzzle) { puzzle.allows_all(search.path()) }

  heed_edits(edit search, puzzle)
  search.set_skip_place()
  advance_under_bound(edit search, budget, puzzle)
}

fn real_next(edit search: Search<Walk>, budget: Budget) -> Outcome {
  // It reports each solution that a step arrives at, and no others.
  claim (result is :found) == (Search.step returned true)
  claim before Search.step(_) { not Search.step returned true }

  // It asks just before it applies a choice, so it obeys a bound that has tightened since.
  claim before Walk.apply(_, choice) { last Walk.allows(_, choice) returned true }

  search.next(budget)
}

fn advance(edit search: Search<Walk>, budget: Budget, puzzle: Puzzle, target: [Int]) -> Outcome {
  proved require is_sound(search, puzzle)
  claim same as real_advance
  claim is_sound(search, puzzle)
  claim puzzle.owed(old search.position, target)
    == puzzle.owed(search.position, target)
      + if result is :found and search.state.trail == target { 1 } else { 0 }

  for taken in 0..budget {
    invariant is_sound(search, puzzle) and search.steps == old search.steps + taken

    // The steps so far have found nothing, so they've left the target owed.
    invariant puzzle.owed(search.position, target) == puzzle.owed(old search.position, target)

    if search.is_finished() { break }
    if step(edit search, puzzle, target) { return :found }
  }

  if not search.is_finished() { return :paused }
  search.back_up_to(0)
  :finished
}

fn advance_under_bound(edit search: Search<Walk>, budget: Budget, puzzle: Puzzle) -> Outcome {
  proved require is_in_step(search, puzzle)
  claim same as real_advance
  claim is_in_step(search, puzzle)
  claim if puzzle.allows_all(old search.position.path) { puzzle.allows_all(search.path()) }

  for taken in 0..budget {
    invariant is_in_step(search, puzzle) and search.steps == old search.steps + taken

    if search.is_finished() { break }
    if step_under_bound(edit search, puzzle) { return :found }
  }

  if not search.is_finished() { return :paused }
  search.back_up_to(0)
  :finished
}

fn real_advance(edit search: Search<Walk>, budget: Budget) -> Outcome { search.advance(budget) }

// A call of `run` visits just the solutions that it stops owing, even if a visit fails.
pub fn run(
  edit search: Search<Walk>,
  budget: Budget,
  edit visitor: Visitor,
  puzzle: Puzzle,
  target: [Int],
) {
  proved require is_sound(search, puzzle)
  spec total = puzzle.owed(old search.position, target) + (old visitor.paths).count_of(target)
  claim same as real_run
  claim is_sound(search, puzzle) and visitor.is_misled == old visitor.is_misled
  claim puzzle.owed(search.position, target) + visitor.paths.count_of(target) == total
  claim if succeeds {
    search.is_finished() or search.steps == old search.steps + budget
  }

  // A visit that fails leaves the search on that solution.
  claim if fails { visitor.paths.last() == search.state.trail }

  heed_edits(edit search, puzzle)
  search.set_skip_place()
  steps_before = search.steps
  while advance(edit search, budget - (search.steps - steps_before), puzzle, target) is :found {
    invariant puzzle.owed(search.position, target) + visitor.paths.count_of(target) == total

    visitor.visit(search.state, search.path())
  }
}

// `run` undoes in reverse order too, and visits nothing under a choice that an edit has rejected.
pub fn run_under_bound(
  edit search: Search<Walk>,
  budget: Budget,
  edit visitor: Visitor,
  puzzle: Puzzle,
) {
  proved require is_in_step(search, puzzle) and is_told(search, puzzle)
  proved require every path in visitor.paths { puzzle.allows_all(path) }
  claim same as real_run
  claim is_in_step(search, puzzle) and puzzle.allows_all(search.path())
  claim every path in visitor.paths { puzzle.allows_all(path) }

  heed_edits(edit search, puzzle)
  search.set_skip_place()
  steps_before = search.steps
  while advance_under_bound(edit search, budget - (search.steps - steps_before), puzzle) is :found {
    visitor.visit(search.state, search.path())
  }
}

fn real_run(edit search: Search<Walk>, budget: Budget, edit visitor: Visitor) {
  claim before Walk.apply(_, choice) { last Walk.allows(_, choice) returned true }

  search.run(budget, (walk, path) => visitor.visit(walk, path))
}

pub fn split(edit search: Search<Walk>, puzzle: Puzzle, target: [Int]) -> Job<Int>? {
  proved require is_sound(search, puzzle)
  claim same as real_split
  claim is_sound(search, puzzle)
  claim puzzle.owed(old search.position, target)
    == puzzle.owed(search.position, target)
      + if result is some(job) { puzzle.owed(job, target) } else { 0 }
  claim if result is some(job) { puzzle.fits(job) }

  // It gives work whenever there are two branches, and that work comes after all that's kept.
  claim (result is none) == (old search.position.untried.size < 2)
  claim if result is some(job) {
    identical(job.routes() + search.position.routes(), (old search.position).routes())
  }

  claim search.steps == old search.steps

  heed_edits(edit search, puzzle)
  spec whole = search.position
  given = search.split()
  proof if given is some(job) {
    half_is_listed(puzzle, whole, job, 0)
    half_is_listed(puzzle, whole, search.position, job.untried.size)
  }

  given
}

// All of a job's branches leave from its path, so `split` gives nothing from under a choice that an
// edit has rejected.
pub fn split_under_bound(edit search: Search<Walk>, puzzle: Puzzle) -> Job<Int>? {
  proved require is_in_step(search, puzzle) and is_told(search, puzzle)
  claim same as real_split
  claim is_in_step(search, puzzle) and puzzle.allows_all(search.path())
  claim if result is some(job) { puzzle.allows_all(job.path) }

  heed_edits(edit search, puzzle)
  search.split()
}

fn real_split(edit search: Search<Walk>) -> Job<Int>? {
  claim before Walk.apply(_, choice) { last Walk.allows(_, choice) returned true }

  search.split()
}
