// Proves that an estimate undoes its probes, and leaves the search as it was.

part of proved

// An estimate leaves in force just the search's path, whatever a bound has rejected.
pub fn estimate(
  edit search: Search<Walk>,
  probes: ProbeCount,
  edit rng: Rng,
  horizon: Size?,
  puzzle: Puzzle,
) -> Estimate {
  proved require is_in_step(search, puzzle)
  claim same as real_estimate
  claim is_in_step(search, puzzle) and search.steps == old search.steps
  claim if puzzle.allows_all(old search.position.path) {
    identical(search.position, old search.position) and identical(search.state, old search.state)
  }

  // Otherwise it stops above the first rejected choice, and drops only what's under that.
  claim puzzle.is_allowed_part(search.position, old search.position)
  claim not search.is_path_in_doubt

  job = search.set_work_aside()
  return_to(edit search, job.path, puzzle)
  var estimate =
    average_probe(edit search, job, probes, edit rng, horizon else Int.max_value(), puzzle)
  return_to(edit search, job.path, puzzle)
  search.take_up(job)
  if search.position.is_start_due {
    estimate.steps += 1.0
    if search.state.is_solution() { estimate.solutions += 1.0 }
  }

  estimate
}

fn real_estimate(
  edit search: Search<Walk>,
  probes: ProbeCount,
  edit rng: Rng,
  horizon: Size?,
) -> Estimate {
  // A probe applies only a choice that has just been allowed.
  claim before Walk.apply(_, choice) { last Walk.allows(_, choice) returned true }

  search.estimate(probes, edit rng, horizon)
}

fn average_probe(
  edit scout: Search<Walk>,
  job: Job<Int>,
  probes: ProbeCount,
  edit rng: Rng,
  horizon: Int,
  puzzle: Puzzle,
) -> Estimate {
  proved require is_scout(scout, puzzle)
  claim same as real_average_probe
  claim is_scout(scout, puzzle) and scout.steps == old scout.steps

  reached = scout.path().size
  branches = job.untried.filter(branch => branch.depth <= reached and branch.depth < horizon)
  if branches.is_empty() { return Estimate { steps: 0.0, solutions: 0.0 } }

  var total = Estimate { steps: 0.0, solutions: 0.0 }
  for share in reverse 0..probes {
    // Wherever a probe ends, the path records just the choices that are in force.
    invariant is_scout(scout, puzzle)

    branch = branches[(share * branches.size + rng.below(branches.size)) / probes]
    back_up_to(edit scout, branch.depth, puzzle)
    probe(edit scout, branch.choice, edit rng, horizon, edit total, puzzle)
  }

  count = F64(branches.size)
  Estimate {
    steps: total.steps / F64(probes) * count,
    solutions: total.solutions / F64(probes) * count,
  }
}

fn real_average_probe(
  edit scout: Search<Walk>,
  job: Job<Int>,
  probes: ProbeCount,
  edit rng: Rng,
  horizon: Int,
) -> Estimate {
  proved require scout.is_finished()

  scout.average_probe(job, probes, edit rng, horizon)
}

fn back_up_to(edit scout: Search<Walk>, depth: Size, puzzle: Puzzle) {
  proved require is_scout(scout, puzzle)
  claim is_scout(scout, puzzle)

  scout.back_up_to(depth)
}

fn probe(
  edit scout: Search<Walk>,
  first: Int,
  edit rng: Rng,
  horizon: Int,
  edit total: Estimate,
  puzzle: Puzzle,
) {
  proved require is_scout(scout, puzzle)
  claim is_scout(scout, puzzle)

  scout.probe(first, edit rng, horizon, edit total)
}
