// Proves that a turn reports just the first solutions and steps of its job, in the order of a plain
// recursive search, and hands back the rest.
//
// These claims list a search's steps from first to last, so they're for a puzzle that lists no
// choices beyond some `height`. Every finite search has one.

part of proved

spec fn Puzzle.ends_by(self, height: Int) -> Bool {
  every path, choices in @choices { path.size < height or choices.is_empty() }
}

// The plain recursive search. It lists the route of each step that it takes below `path`.
spec fn Puzzle.steps_below(self, path: [Int], levels: Int) -> [Route<Int>] {
  decreases max(levels, 0)

  if levels <= 0 { return [] }
  @listed(path).flat_map(choice => {
    route = path + [choice]
    [Route { choices: route }]
      + if @rejected.has(route) { [] } else { @steps_below(route, levels - 1) }
  })
}

spec fn Puzzle.steps_into(self, route: Route<Int>, height: Int) -> [Route<Int>] {
  levels = height - route.choices.size
  [route] + if @rejected.has(route.choices) { [] } else { @steps_below(route.choices, levels) }
}

// The last route is the first to be tried.
spec fn Puzzle.steps_along(self, routes: [Route<Int>], height: Int) -> [Route<Int>] {
  routes.reversed().flat_map(route => @steps_into(route, height))
}

spec fn Puzzle.steps_of(self, job: Job<Int>, height: Int) -> [Route<Int>] {
  opaque

  start: [Route<Int>] = if job.is_start_due { [Route { choices: [] }] } else { [] }
  start + @steps_along(job.routes(), height)
}

spec fn Puzzle.solutions_of(self, job: Job<Int>, height: Int) -> [List<Int>] {
  opaque

  @steps_of(job, height).filter(route => @is_yielded(route.choices)).map(route => route.choices)
}

// The report's solutions and steps, followed by those of the work that it leaves, are its job's.
spec fn Puzzle.bears_out(self, report: Report<Int, List<Int>>, height: Int) -> Bool {
  @fits(report.rest)
    and @solutions_of(report.loan.job, height)
      == report.solutions + @solutions_of(report.rest, height)
    and @steps_of(report.loan.job, height).size
      == report.steps + @steps_of(report.rest, height).size
}

// A new search's job has just the steps of the plain recursive search.
pub fn whole_job(puzzle: Puzzle, height: Int) -> Job<Int> {
  proved require puzzle.ends_by(height)
  claim puzzle.fits(result)
  claim puzzle.steps_of(result, height) == [Route { choices: [] }] + puzzle.steps_below([], height)

  proof children_are_below(puzzle, [], height)
  begin(puzzle, []).position
}

pub fn take_turn(
  loan: Loan<Int>,
  puzzle: Puzzle,
  budget: Budget,
  height: Int,
) -> Report<Int, List<Int>> {
  proved require puzzle.ends_by(height) and puzzle.fits(loan.job)
  claim same as real_take_turn
  claim succeeds and identical(result.loan, loan) and puzzle.bears_out(result, height)

  var search = resume(puzzle, loan.job), solutions = List<List<Int>>()
  while next_in_order(edit search, budget - search.steps, puzzle, height) is :found {
    // What's been done and what's left add up to the job.
    invariant puzzle.solutions_of(loan.job, height)
      == solutions + puzzle.solutions_of(search.position, height)

    // So do their steps.
    invariant puzzle.steps_of(loan.job, height).size
      == search.steps + puzzle.steps_of(search.position, height).size

    solutions.push(search.path())
  }

  search.end_turn(loan, solutions)
}

fn real_take_turn(loan: Loan<Int>, puzzle: Puzzle, budget: Budget) -> Report<Int, List<Int>> {
  claim if succeeds {
    result.steps <= budget and (result.rest.is_empty() or result.steps == budget)
  }

  loan.take_turn(Walk { puzzle }, budget, (_, path) => copy path)
}

// Whatever bound its edit sets, a turn keeps to its budget, and leaves work only if it has used it.
pub fn take_turn_with_edit(
  loan: Loan<Int>,
  puzzle: Puzzle,
  bound: Puzzle,
  budget: Budget,
) -> Report<Int, List<Int>> {
  claim if succeeds {
    result.steps <= budget and (result.rest.is_empty() or result.steps == budget)
  }

  loan.take_turn_with_edit(
    Walk { puzzle },
    budget,
    (_, path) => copy path,
    walk => walk.puzzle = bound,
  )
}

fn next_in_order(
  edit search: Search<Walk>,
  budget: Budget,
  puzzle: Puzzle,
  height: Int,
) -> Outcome {
  proved require is_sound(search, puzzle) and puzzle.ends_by(height)
  claim same as real_next
  claim is_sound(search, puzzle)
  claim old search.steps <= search.steps <= old search.steps + budget
  claim if result is :found { search.steps > old search.steps }
  claim search.position.is_start_due
    == (old search.position.is_start_due and search.steps == old search.steps)
  claim puzzle.solutions_of(old search.position, height)
    == (if result is :found { [search.path()] } else { [] })
      + puzzle.solutions_of(search.position, height)
  claim old search.steps + puzzle.steps_of(old search.position, height).size
    == search.steps + puzzle.steps_of(search.position, height).size

  heed_edits(edit search, puzzle)
  search.set_skip_place()
  advance_in_order(edit search, budget, puzzle, height)
}

fn advance_in_order(
  edit search: Search<Walk>,
  budget: Budget,
  puzzle: Puzzle,
  height: Int,
) -> Outcome {
  proved require is_sound(search, puzzle) and puzzle.ends_by(height)
  claim same as real_advance
  claim is_sound(search, puzzle)
  claim old search.steps <= search.steps <= old search.steps + budget
  claim if result is :found { search.steps > old search.steps }
  claim search.position.is_start_due
    == (old search.position.is_start_due and search.steps == old search.steps)
  claim puzzle.solutions_of(old search.position, height)
    == (if result is :found { [search.path()] } else { [] })
      + puzzle.solutions_of(search.position, height)
  claim old search.steps + puzzle.steps_of(old search.position, height).size
    == search.steps + puzzle.steps_of(search.position, height).size

  for taken in 0..budget {
    invariant is_sound(search, puzzle) and search.steps == old search.steps + taken

    // The steps so far have found nothing.
    invariant puzzle.solutions_of(search.position, height)
      == puzzle.solutions_of(old search.position, height)

    // They've come off the job's steps.
    invariant puzzle.steps_of(old search.position, height).size
      == taken + puzzle.steps_of(search.position, height).size

    if search.is_finished() { break }
    spec before = search.position
    found = step(edit search, puzzle, [])
    proof first_step_comes_off(puzzle, before, search.position, height)
    if found { return :found }
  }

  if not search.is_finished() { return :paused }
  search.back_up_to(0)
  :finished
}
