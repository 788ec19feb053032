// Lemmas on how the steps and the solutions of a job add up from those of its parts.

part of proved

proof fn children_add_up(puzzle: Puzzle, path: [Int], target: [Int]) {
  claim puzzle.yields_from(path, target)
    == puzzle.yields_at(path, target) + puzzle.owed_by(puzzle.children(path), target)
}

proof fn children_are_below(puzzle: Puzzle, path: [Int], height: Int) {
  require puzzle.ends_by(height)
  claim puzzle.steps_along(puzzle.children(path), height)
    == puzzle.steps_below(path, height - path.size)

  routes = puzzle.children(path).reversed()
  if path.size < height {
    flat_map_same(
      routes,
      route => puzzle.steps_into(route, height),
      puzzle.listed(path),
      choice => {
        route = path + [choice]
        [Route { choices: route }]
          + if puzzle.rejected.has(route) {
            []
          } else {
            puzzle.steps_below(route, height - path.size - 1)
          }
      },
    )
  }
}

proof fn steps_along_join(puzzle: Puzzle, later: [Route<Int>], earlier: [Route<Int>], height: Int) {
  claim puzzle.steps_along(later + earlier, height)
    == puzzle.steps_along(earlier, height) + puzzle.steps_along(later, height)
}

proof fn empty_job_has_nothing(puzzle: Puzzle, job: Job<Int>, height: Int) {
  require job.is_empty()
  claim puzzle.steps_of(job, height).is_empty() and puzzle.solutions_of(job, height).is_empty()
}

proof fn first_step_comes_off(puzzle: Puzzle, before: Job<Int>, after: Job<Int>, height: Int) {
  require puzzle.ends_by(height), not before.is_empty(), not after.is_start_due
  require identical(after.routes(), puzzle.routes_after_step(before))
  claim puzzle.steps_of(before, height)
    == [Route { choices: next_route(before) }] + puzzle.steps_of(after, height)
  claim puzzle.solutions_of(before, height)
    == (if puzzle.is_yielded(next_route(before)) { [next_route(before)] } else { [] })
      + puzzle.solutions_of(after, height)

  tried = Route { choices: next_route(before) }
  if not before.is_start_due {
    rest = before.routes()[..before.untried.size - 1]
    steps_along_join(puzzle, rest, [tried], height)
    steps_along_join(puzzle, rest, puzzle.children(tried.choices), height)
    children_are_below(puzzle, tried.choices, height)
  }

  filter_join([tried], puzzle.steps_of(after, height), route => puzzle.is_yielded(route.choices))
}

proof fn halves_add_up(
  puzzle: Puzzle,
  whole: Job<Int>,
  kept: Job<Int>,
  given: Job<Int>,
  height: Int,
) {
  require puzzle.fits(whole), identical(given.routes() + kept.routes(), whole.routes())
  require kept.is_start_due == whole.is_start_due, not given.is_start_due
  require kept.path == whole.path, given.path.is_prefix_of(whole.path)
  require given.untried + kept.untried == whole.untried
  claim puzzle.fits(kept) and puzzle.fits(given)
  claim puzzle.steps_of(whole, height)
    == puzzle.steps_of(kept, height) + puzzle.steps_of(given, height)
  claim puzzle.solutions_of(whole, height)
    == puzzle.solutions_of(kept, height) + puzzle.solutions_of(given, height)

  half_is_listed(puzzle, whole, given, 0)
  half_is_listed(puzzle, whole, kept, given.untried.size)
}
