// Proves that `resume` takes up just the jobs that it should, and that `stop` gives the state back.

part of proved

pub fn resume(puzzle: Puzzle, job: Job<Int>) -> Search<Walk> {
  claim same as real_resume

  // A job is refused just if it has a choice that isn't listed, at any depth that can be reached.
  claim succeeds == puzzle.lists_all_above(job, job.path.size + 1)
  claim if fails WrongState { depth } {
    puzzle.lists_all_above(job, depth) and not puzzle.lists_all_above(job, depth + 1)
  }

  // So a sound search's position is always accepted, and so is a job that it gives away.
  claim if puzzle.lists_all(job) { succeeds }

  claim if succeeds { is_sound(result, puzzle) and result.steps == 0 }
  claim if succeeds { not result.is_path_in_doubt }
  claim if succeeds and puzzle.allows_all(job.path) { identical(result.position, job) }

  // Otherwise it stops above the first rejected choice, and drops only what's under that.
  claim if succeeds {
    reached = result.path().size
    result.path().is_prefix_of(job.path)
      and (reached == job.path.size or puzzle.rejected.has(job.path[..reached + 1]))
      and result.position.untried == job.untried.filter(branch => branch.depth <= reached)
      and result.position.is_start_due == job.is_start_due
      and result.position.has_left_stop == (job.has_left_stop or reached < job.path.size)
  }

  var search = Search.without_branches(Walk { puzzle }, job.is_start_due)
  for depth in 0..=job.path.size {
    invariant is_in_step(search, puzzle) and puzzle.allows_all(search.path())
    invariant identical(search.path(), job.path[..depth]) and search.position.untried.is_empty()

    // Every depth so far has passed, so a failure names the first that doesn't.
    invariant puzzle.lists_all_above(job, depth)

    if not lists_choices_of(search, job) {
      search.back_up_to(0)
      fail WrongState { depth }
    }

    if depth == job.path.size or not search.try_to_enter(job.path[depth]) { break }
  }

  spec reached = search.path().size
  prove reached == job.path.size or puzzle.rejected.has(job.path[..reached + 1])
  search.take_up(job)
  proof top_is_listed(puzzle, job, search.position)
  search
}

fn lists_choices_of(search: Search<Walk>, job: Job<Int>) -> Bool {
  proved require search.state.trail == search.path() and search.path().is_prefix_of(job.path)
  claim result == search.state.puzzle.lists_at(job, search.path().size)

  search.lists_choices_of(job)
}

fn real_resume(puzzle: Puzzle, job: Job<Int>) -> Search<Walk> {
  claim before Walk.apply(_, choice) { last Walk.allows(_, choice) returned true }

  Search.resume(Walk { puzzle }, job)
}

// Stopping gives the state back just as it was given, however long the path is, and whatever a
// bound has rejected.
pub fn stop(take search: Search<Walk>, puzzle: Puzzle) -> Walk {
  proved require is_in_step(search, puzzle)
  claim identical(result, Walk { puzzle })

  // The prover sees that `stop` does to the search what `abandon` does to this copy.
  var twin = copy search
  abandon(edit twin, puzzle)
  search.stop()
}

fn abandon(edit search: Search<Walk>, puzzle: Puzzle) {
  proved require is_in_step(search, puzzle)
  claim is_in_step(search, puzzle) and search.path().is_empty()

  search.abandon()
}
