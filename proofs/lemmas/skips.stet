// Lemmas that what a skip cuts out of a job is just what's under its place.

part of proved

proof fn skip_cuts_out(puzzle: Puzzle, before: Job<Int>, after: Job<Int>, height: Int) {
  spec path = before.path

  require puzzle.lists_all(before), after.path == path, after.is_start_due == before.is_start_due
  require after.untried.size <= before.untried.size,
    after.untried == before.untried[..after.untried.size]
  require every branch in after.untried { branch.depth < path.size }
  require every branch in before.untried[after.untried.size..] { branch.depth == path.size }

  claim puzzle.lists_all(after)
  claim puzzle.solutions_of(after, height).filter(place => not is_under(place, path))
    == puzzle.solutions_of(before, height).filter(place => not is_under(place, path))
  claim if puzzle.lists_once(path) {
    puzzle.steps_of(after, height)
      == puzzle.steps_of(before, height).filter(route => not is_under(route.choices, path))
  }

  half_is_listed(puzzle, before, after, 0)
  dropped = before.routes()[after.untried.size..]
  start: [Route<Int>] = if before.is_start_due { [Route { choices: [] }] } else { [] }
  lost = puzzle.steps_along(dropped, height)
  kept = puzzle.steps_along(after.routes(), height)
  steps_along_join(puzzle, after.routes(), dropped, height)

  // A skip cuts one run of steps out of the list.
  prove puzzle.steps_of(before, height) == start + lost + kept

  // What was on either side of that run is left.
  prove puzzle.steps_of(after, height) == start + kept
  steps_stay_under(puzzle, dropped, path, height)
  solutions_join(puzzle, start + lost, kept)
  solutions_join(puzzle, start, kept)
  filter_ignores_middle(
    puzzle.solutions_among(start),
    puzzle.solutions_among(lost),
    puzzle.solutions_among(kept),
    place => not is_under(place, path),
  )
  filter_ignores_middle(start, lost, kept, route => not is_under(route.choices, path))
  if puzzle.lists_once(path) {
    prove every i in 0..after.untried.size { turns_off(after.routes()[i].choices, path) } by {
      branch_turns_off(puzzle, after, i)
    }

    steps_stay_away(puzzle, after.routes(), path, height)
    filter_all(start + kept, route => not is_under(route.choices, path))
  }
}

spec fn Puzzle.solutions_among(self, steps: [Route<Int>]) -> [List<Int>] {
  steps.filter(route => @is_yielded(route.choices)).map(route => route.choices)
}

proof fn solutions_join(puzzle: Puzzle, a: [Route<Int>], b: [Route<Int>]) {
  claim puzzle.solutions_among(a + b) == puzzle.solutions_among(a) + puzzle.solutions_among(b)
}

proof fn filter_ignores_middle<T: Exact>(a: [T], middle: [T], b: [T], keep: fn(T) -> Bool) {
  require every item in middle { not keep(item) }
  claim identical((a + middle + b).filter(keep), (a + b).filter(keep))
}

// Whether the route's last choice differs from the path's at that depth.
spec fn turns_off(route: [Int], path: [Int]) -> Bool {
  1 <= route.size <= path.size and route[route.size - 1] != path[route.size - 1]
}

proof fn branch_turns_off(puzzle: Puzzle, job: Job<Int>, at: Int) {
  require puzzle.lists_all(job), puzzle.lists_once(job.path)
  require 0 <= at < job.untried.size, job.untried[at].depth < job.path.size
  claim turns_off(job.routes()[at].choices, job.path)

  branch = job.untried[at]
  prove puzzle.lists_at(job, branch.depth)
  prove branch.choice != job.path[branch.depth]
}

proof fn steps_below_are_under(puzzle: Puzzle, path: [Int], levels: Int) {
  decreases max(levels, 0)
  claim every route in puzzle.steps_below(path, levels) { is_under(route.choices, path) }

  if levels > 0 {
    prove every choice in puzzle.listed(path) {
      every route in puzzle.steps_below(path + [choice], levels - 1) {
        is_under(route.choices, path)
      }
    } by {
      steps_below_are_under(puzzle, path + [choice], levels - 1)
    }
  }
}

proof fn steps_stay_under(puzzle: Puzzle, routes: [Route<Int>], path: [Int], height: Int) {
  require every route in routes { is_under(route.choices, path) }
  claim every taken in puzzle.steps_along(routes, height) { is_under(taken.choices, path) }

  prove every route in routes {
    every taken in puzzle.steps_into(route, height) { is_under(taken.choices, path) }
  } by {
    steps_below_are_under(puzzle, route.choices, height - route.choices.size)
  }
}

proof fn steps_stay_away(puzzle: Puzzle, routes: [Route<Int>], path: [Int], height: Int) {
  require every route in routes { turns_off(route.choices, path) }
  claim every taken in puzzle.steps_along(routes, height) { not is_under(taken.choices, path) }

  prove every route in routes {
    every taken in puzzle.steps_into(route, height) { not is_under(taken.choices, path) }
  } by {
    steps_below_are_under(puzzle, route.choices, height - route.choices.size)
  }
}
