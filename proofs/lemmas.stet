// Facts that help the proofs in proved.stet. A reader of its claims can skip them.

part of proved

proof fn children_add_up(puzzle: Puzzle, path: [Int], target: [Int]) {
  claim puzzle.yields_from(path, target)
    == puzzle.yields_at(path, target) + puzzle.owed_by(puzzle.children(path), target)
}

// A job is still listed if all that it has at each depth came from one that was.
proof fn part_is_listed_at(puzzle: Puzzle, whole: Job<Int>, part: Job<Int>, depth: Int) {
  require 0 <= depth <= min(whole.path.size, part.path.size),
    part.path[..depth] == whole.path[..depth]
  require puzzle.lists_at(whole, depth)
  require every choice: Int {
    part.choices_at(depth).count_of(choice) <= whole.choices_at(depth).count_of(choice)
  }

  claim puzzle.lists_at(part, depth)
}

proof fn trying_keeps_listed(puzzle: Puzzle, before: Job<Int>, after: Job<Int>) {
  require puzzle.lists_all(before), not before.untried.is_empty()

  spec rest = before.untried[..before.untried.size - 1]
  spec tried = before.untried[before.untried.size - 1]

  require (after.path == before.path[..tried.depth] and after.untried == rest)
    or (after.path == before.path[..tried.depth] + [tried.choice]
      and after.untried == rest + puzzle.branches(after.path))

  claim puzzle.lists_all(after)

  prove before.untried == rest + [tried]
  prove every branch in rest { branch.depth <= tried.depth }
  prove every depth in 0..tried.depth { after.choices_at(depth) == before.choices_at(depth) }
  prove every choice: Int {
    after.choices_at(tried.depth).count_of(choice)
      <= before.choices_at(tried.depth).count_of(choice)
  }

  prove every depth in 0..=tried.depth { puzzle.lists_at(after, depth) } by {
    part_is_listed_at(puzzle, before, after, depth)
  }

  if after.path.size > tried.depth {
    prove after.choices_at(tried.depth + 1) == puzzle.listed(after.path).reversed()
    prove puzzle.lists_at(after, tried.depth + 1)
  }
}

proof fn half_is_listed(puzzle: Puzzle, whole: Job<Int>, half: Job<Int>, from: Int) {
  require puzzle.lists_all(whole), half.path.is_prefix_of(whole.path)
  require 0 <= from <= whole.untried.size - half.untried.size
  require half.untried == whole.untried[from..from + half.untried.size]
  claim puzzle.lists_all(half)

  before = whole.untried[..from]
  after = whole.untried[from + half.untried.size..]
  prove every depth in 0..=half.path.size { puzzle.lists_at(half, depth) } by {
    untried_at_joins(before, half.untried, after, depth)
    part_is_listed_at(puzzle, whole, half, depth)
  }
}

// The top of a job is what's left when a rejected choice cuts its path short.
proof fn top_is_listed(puzzle: Puzzle, whole: Job<Int>, top: Job<Int>) {
  require top.path.is_prefix_of(whole.path)
  require every depth in 0..=top.path.size { puzzle.lists_at(whole, depth) }
  require top.untried == whole.untried.filter(branch => branch.depth <= top.path.size)
  claim puzzle.lists_all(top)

  prove every depth in 0..=top.path.size { puzzle.lists_at(top, depth) } by {
    untried_at_ignores_deeper(whole.untried, top.path.size, depth)
  }
}

proof fn allowed_top_is_unique(puzzle: Puzzle, a: [Int], b: [Int], path: [Int]) {
  require puzzle.is_allowed_top(a, path), puzzle.is_allowed_top(b, path)
  claim a == b

  prove if a.size < b.size { b[..a.size + 1] == path[..a.size + 1] }
  prove if b.size < a.size { a[..b.size + 1] == path[..b.size + 1] }
}

spec fn untried_at(untried: [Branch<Int>], depth: Int) -> [Int] {
  untried.filter(branch => branch.depth == depth).map(branch => branch.choice)
}

proof fn untried_at_joins(a: [Branch<Int>], b: [Branch<Int>], c: [Branch<Int>], depth: Int) {
  claim untried_at(a + b + c, depth)
    == untried_at(a, depth) + untried_at(b, depth) + untried_at(c, depth)
}

proof fn untried_at_ignores_deeper(untried: [Branch<Int>], limit: Int, depth: Int) {
  require depth <= limit
  claim untried_at(untried.filter(branch => branch.depth <= limit), depth)
    == untried_at(untried, depth)
}

proof fn children_are_below(puzzle: Puzzle, path: [Int], height: Int) {
  require puzzle.ends_by(height)
  claim puzzle.steps_along(puzzle.children(path), height)
    == puzzle.steps_below(path, height - path.size)

  routes = puzzle.children(path).reversed()
  if path.size < height {
    flat_map_same(
      routes,
      route => puzzle.steps_into(route, height),
      puzzle.listed(path),
      choice => {
        route = path + [choice]
        [Route { choices: route }]
          + if puzzle.rejected.has(route) {
            []
          } else {
            puzzle.steps_below(route, height - path.size - 1)
          }
      },
    )
  }
}

proof fn steps_along_join(puzzle: Puzzle, later: [Route<Int>], earlier: [Route<Int>], height: Int) {
  claim puzzle.steps_along(later + earlier, height)
    == puzzle.steps_along(earlier, height) + puzzle.steps_along(later, height)
}

proof fn empty_job_has_nothing(puzzle: Puzzle, job: Job<Int>, height: Int) {
  require job.is_empty()
  claim puzzle.steps_of(job, height).is_empty() and puzzle.solutions_of(job, height).is_empty()
}

proof fn first_step_comes_off(puzzle: Puzzle, before: Job<Int>, after: Job<Int>, height: Int) {
  require puzzle.ends_by(height), not before.is_empty(), not after.is_start_due
  require identical(after.routes(), puzzle.routes_after_step(before))
  claim puzzle.steps_of(before, height)
    == [Route { choices: next_route(before) }] + puzzle.steps_of(after, height)
  claim puzzle.solutions_of(before, height)
    == (if puzzle.is_yielded(next_route(before)) { [next_route(before)] } else { [] })
      + puzzle.solutions_of(after, height)

  tried = Route { choices: next_route(before) }
  if not before.is_start_due {
    rest = before.routes()[..before.untried.size - 1]
    steps_along_join(puzzle, rest, [tried], height)
    steps_along_join(puzzle, rest, puzzle.children(tried.choices), height)
    children_are_below(puzzle, tried.choices, height)
  }

  filter_join([tried], puzzle.steps_of(after, height), route => puzzle.is_yielded(route.choices))
}

proof fn halves_add_up(
  puzzle: Puzzle,
  whole: Job<Int>,
  kept: Job<Int>,
  given: Job<Int>,
  height: Int,
) {
  require puzzle.fits(whole), identical(given.routes() + kept.routes(), whole.routes())
  require kept.is_start_due == whole.is_start_due, not given.is_start_due
  require kept.path == whole.path, given.path.is_prefix_of(whole.path)
  require given.untried + kept.untried == whole.untried
  claim puzzle.fits(kept) and puzzle.fits(given)
  claim puzzle.steps_of(whole, height)
    == puzzle.steps_of(kept, height) + puzzle.steps_of(given, height)
  claim puzzle.solutions_of(whole, height)
    == puzzle.solutions_of(kept, height) + puzzle.solutions_of(given, height)

  half_is_listed(puzzle, whole, given, 0)
  half_is_listed(puzzle, whole, kept, given.untried.size)
}

proof fn same_work(
  puzzle: Puzzle,
  a: [Piece<Int, List<Int>>],
  b: [Piece<Int, List<Int>>],
  height: Int,
) {
  require a.size == b.size
  require every i in 0..a.size {
    identical(a[i].job, b[i].job) and a[i].held.items() == b[i].held.items()
  }

  claim puzzle.solutions_in(a, height) == puzzle.solutions_in(b, height)
  claim puzzle.steps_in(a, height) == puzzle.steps_in(b, height)
}

proof fn cut_at(puzzle: Puzzle, pieces: [Piece<Int, List<Int>>], at: Int, height: Int) {
  require 0 <= at <= pieces.size
  claim puzzle.solutions_in(pieces, height)
    == puzzle.solutions_in(pieces[..at], height) + puzzle.solutions_in(pieces[at..], height)
}

proof fn around_one(puzzle: Puzzle, pieces: [Piece<Int, List<Int>>], at: Int, height: Int) {
  require 0 <= at < pieces.size
  claim puzzle.solutions_in(pieces, height)
    == puzzle.solutions_in(pieces[..at], height)
      + puzzle.solutions_of(pieces[at].job, height)
      + pieces[at].held.items()
      + puzzle.solutions_in(pieces[at + 1..], height)
  claim puzzle.steps_in(pieces, height)
    == puzzle.steps_in(pieces[..at], height)
      + puzzle.steps_of(pieces[at].job, height).size
      + puzzle.steps_in(pieces[at + 1..], height)
}

proof fn skip_cuts_out(puzzle: Puzzle, before: Job<Int>, after: Job<Int>, height: Int) {
  spec path = before.path

  require puzzle.lists_all(before), after.path == path, after.is_start_due == before.is_start_due
  require after.untried.size <= before.untried.size,
    after.untried == before.untried[..after.untried.size]
  require every branch in after.untried { branch.depth < path.size }
  require every branch in before.untried[after.untried.size..] { branch.depth == path.size }

  claim puzzle.lists_all(after)
  claim puzzle.solutions_of(after, height).filter(place => not is_under(place, path))
    == puzzle.solutions_of(before, height).filter(place => not is_under(place, path))
  claim if puzzle.lists_once(path) {
    puzzle.steps_of(after, height)
      == puzzle.steps_of(before, height).filter(route => not is_under(route.choices, path))
  }

  half_is_listed(puzzle, before, after, 0)
  dropped = before.routes()[after.untried.size..]
  start: [Route<Int>] = if before.is_start_due { [Route { choices: [] }] } else { [] }
  lost = puzzle.steps_along(dropped, height)
  kept = puzzle.steps_along(after.routes(), height)
  steps_along_join(puzzle, after.routes(), dropped, height)

  // A skip cuts one run of steps out of the list.
  prove puzzle.steps_of(before, height) == start + lost + kept
  prove puzzle.steps_of(after, height) == start + kept
  steps_stay_under(puzzle, dropped, path, height)
  solutions_join(puzzle, start + lost, kept)
  solutions_join(puzzle, start, kept)
  filter_ignores_middle(
    puzzle.solutions_among(start),
    puzzle.solutions_among(lost),
    puzzle.solutions_among(kept),
    place => not is_under(place, path),
  )
  filter_ignores_middle(start, lost, kept, route => not is_under(route.choices, path))
  if puzzle.lists_once(path) {
    prove every i in 0..after.untried.size { turns_off(after.routes()[i].choices, path) } by {
      branch_turns_off(puzzle, after, i)
    }

    steps_stay_away(puzzle, after.routes(), path, height)
    filter_all(start + kept, route => not is_under(route.choices, path))
  }
}

spec fn Puzzle.solutions_among(self, steps: [Route<Int>]) -> [List<Int>] {
  steps.filter(route => @is_yielded(route.choices)).map(route => route.choices)
}

proof fn solutions_join(puzzle: Puzzle, a: [Route<Int>], b: [Route<Int>]) {
  claim puzzle.solutions_among(a + b) == puzzle.solutions_among(a) + puzzle.solutions_among(b)
}

proof fn filter_ignores_middle<T: Exact>(a: [T], middle: [T], b: [T], keep: fn(T) -> Bool) {
  require every item in middle { not keep(item) }
  claim identical((a + middle + b).filter(keep), (a + b).filter(keep))
}

// Whether the route's last choice differs from the path's at that depth.
spec fn turns_off(route: [Int], path: [Int]) -> Bool {
  1 <= route.size <= path.size and route[route.size - 1] != path[route.size - 1]
}

proof fn branch_turns_off(puzzle: Puzzle, job: Job<Int>, at: Int) {
  require puzzle.lists_all(job), puzzle.lists_once(job.path)
  require 0 <= at < job.untried.size, job.untried[at].depth < job.path.size
  claim turns_off(job.routes()[at].choices, job.path)

  branch = job.untried[at]
  prove puzzle.lists_at(job, branch.depth)
  prove branch.choice != job.path[branch.depth]
}

proof fn steps_below_are_under(puzzle: Puzzle, path: [Int], levels: Int) {
  decreases max(levels, 0)
  claim every route in puzzle.steps_below(path, levels) { is_under(route.choices, path) }

  if levels > 0 {
    prove every choice in puzzle.listed(path) {
      every route in puzzle.steps_below(path + [choice], levels - 1) {
        is_under(route.choices, path)
      }
    } by {
      steps_below_are_under(puzzle, path + [choice], levels - 1)
    }
  }
}

proof fn steps_stay_under(puzzle: Puzzle, routes: [Route<Int>], path: [Int], height: Int) {
  require every route in routes { is_under(route.choices, path) }
  claim every taken in puzzle.steps_along(routes, height) { is_under(taken.choices, path) }

  prove every route in routes {
    every taken in puzzle.steps_into(route, height) { is_under(taken.choices, path) }
  } by {
    steps_below_are_under(puzzle, route.choices, height - route.choices.size)
  }
}

proof fn steps_stay_away(puzzle: Puzzle, routes: [Route<Int>], path: [Int], height: Int) {
  require every route in routes { turns_off(route.choices, path) }
  claim every taken in puzzle.steps_along(routes, height) { not is_under(taken.choices, path) }

  prove every route in routes {
    every taken in puzzle.steps_into(route, height) { not is_under(taken.choices, path) }
  } by {
    steps_below_are_under(puzzle, route.choices, height - route.choices.size)
  }
}
