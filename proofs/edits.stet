// Proves that a search heeds an edit, and drops just the work under the first choice on its path
// that's now rejected.

part of proved

// `edit_state` makes its change just once, and leaves the path to be judged again.
pub fn edit_state(edit search: Search<Walk>, mark: Int) {
  claim identical(search.state, Walk { ..old search.state, trail: old search.state.trail + [mark] })
  claim search.is_path_in_doubt and search.listed == old search.listed

  search.edit_state(walk => walk.trail.push(mark))
}

// Whatever an edit rejects, `next` doesn't stay under it, so it yields nothing from there.
pub fn next_after_edit(edit search: Search<Walk>, bound: Puzzle, budget: Budget) -> Outcome {
  proved require is_in_step(search, search.state.puzzle)
  claim is_in_step(search, bound) and bound.allows_all(search.path())

  search.edit_state(walk => walk.puzzle = bound)
  next_under_bound(edit search, budget, bound)
}

pub data Ways { straight: Search<Walk>, resumed: Search<Walk>, estimated: Search<Walk> }

// After an edit, the search goes on from the same state with the same work, whether it carries
// straight on, is resumed or is estimated. None of them takes a step to get there. It's then sound
// under the new bound, so the claims on `next`, `run` and `split` hold from there on.
pub fn go_on_after_edit(
  take search: Search<Walk>,
  bound: Puzzle,
  probes: ProbeCount,
  edit rng: Rng,
  horizon: Size?,
) -> Ways {
  proved require is_in_step(search, search.state.puzzle) and bound.lists_all(search.position)
  claim succeeds and is_sound(result.straight, bound)
  claim succeeds and bound.is_allowed_part(result.straight.position, old search.position)
  claim succeeds and are_alike(result.straight, result.resumed)
  claim succeeds and are_alike(result.straight, result.estimated)
  claim succeeds and result.straight.steps == old search.steps
  claim succeeds and result.estimated.steps == old search.steps and result.resumed.steps == 0

  var straight = search
  straight.edit_state(walk => walk.puzzle = bound)
  spec job = straight.position
  resumed = resume(bound, straight.position)
  var estimated = copy straight
  _ = estimate(edit estimated, probes, edit rng, horizon, bound)
  heed_edits(edit straight, bound)
  proof {
    allowed_top_is_unique(bound, straight.path(), resumed.path(), job.path)
    allowed_top_is_unique(bound, straight.path(), estimated.path(), job.path)
  }

  Ways { straight, resumed, estimated }
}

proof fn allowed_top_is_unique(puzzle: Puzzle, a: [Int], b: [Int], path: [Int]) {
  require puzzle.is_allowed_top(a, path), puzzle.is_allowed_top(b, path)
  claim a == b

  prove if a.size < b.size { b[..a.size + 1] == path[..a.size + 1] }
  prove if b.size < a.size { a[..b.size + 1] == path[..b.size + 1] }
}

// This is how `next`, `run` and `split` begin.
fn heed_edits(edit search: Search<Walk>, puzzle: Puzzle) {
  proved require is_in_step(search, puzzle)
  claim same as real_heed_edits
  claim is_in_step(search, puzzle) and search.steps == old search.steps
  claim not search.is_path_in_doubt
  claim if puzzle.allows_all(old search.position.path) {
    identical(search.position, old search.position)
  }

  claim if old search.is_path_in_doubt {
    puzzle.is_allowed_part(search.position, old search.position)
  } else {
    identical(search, old search)
  }

  if not search.is_path_in_doubt { return }
  job = search.set_work_aside()
  return_to(edit search, job.path, puzzle)
  search.take_up(job)
}

fn real_heed_edits(edit search: Search<Walk>) { search.heed_edits() }

fn return_to(edit scout: Search<Walk>, path: [Int], puzzle: Puzzle) {
  proved require is_scout(scout, puzzle)
  claim same as real_return_to
  claim is_scout(scout, puzzle) and puzzle.is_allowed_top(scout.path(), path)

  scout.back_up_to(0)
  for depth, choice in path {
    invariant is_scout(scout, puzzle) and scout.path() == path[..depth]

    if not scout.try_to_enter(choice) { return }
  }
}

fn real_return_to(edit scout: Search<Walk>, path: [Int]) {
  proved require scout.is_finished()

  scout.return_to(path)
}
