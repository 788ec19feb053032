// Proves the package's rules for a puzzle that's given as tables, which can stand for any finite
// search. This file is only here for its proofs, and the package's users can't import it.
//
// Take any path as the target. A search owes it some number of times, which at first is how often a
// plain recursive search would yield it. A step lowers that by one just when it yields the target,
// a split shares it out, and a finished search owes nothing.
//
// The package's loops are generic, so their invariants can't speak of a puzzle. Where one has to,
// the loop is written out again here, and `same as` proves that it does just what the real call
// does.
//
// The pool's rules are in proofs/turns.stet, proofs/pools.stet and proofs/restarts.stet, and a
// skip's are in proofs/skips.stet.

part proofs/puzzle, proofs/lemmas, proofs/turns, proofs/pools, proofs/restarts, proofs/skips

import random { Rng }
import ./backtrack {
  Branch, Budget, Estimate, Job, Loan, Offer, Outcome, Piece, Pool, ProbeCount, Problem, Report,
  Route, Search, SolutionOrder, WrongState,
}

// A turn picks any job that's waiting, runs it for a while, and may split what's left.
pub data Turn { pick: Size, budget: Budget, should_split: Bool }

pub data Leftovers { jobs: List<Job<Int>>, visitor: Visitor }

// However a search is paused, resumed and split, its pieces together yield each solution just as
// often as the plain recursive search does. The claims on each call, below, add up to this.
pub fn share_out(
  puzzle: Puzzle,
  turns: [Turn],
  unwelcome: Set<List<Int>>,
  target: [Int],
) -> Leftovers {
  claim succeeds
    and result.visitor.paths.count_of(target) + result.jobs.sum(job => puzzle.owed(job, target))
      == puzzle.yields_from([], target)

  var jobs: List<Job<Int>> = [begin(puzzle, target).position], visitor = Visitor { unwelcome }
  for turn in turns {
    invariant every job in jobs { puzzle.allows_all(job.path) and puzzle.lists_all(job) }
    invariant visitor.paths.count_of(target) + jobs.sum(job => puzzle.owed(job, target))
      == puzzle.yields_from([], target)

    if turn.pick >= jobs.size { continue }
    picked = jobs.remove(turn.pick)
    var search = resume(puzzle, picked)

    // The search owes just what the job did. Saying so keeps the proof short.
    prove identical(search.position, picked)
    run(edit search, turn.budget, edit visitor, puzzle, target) catch _ {}
    if turn.should_split and split(edit search, puzzle, target) is some(given) { jobs.push(given) }
    if not search.is_finished() { jobs.push(search.position) }
  }

  Leftovers { jobs, visitor }
}

pub fn begin(puzzle: Puzzle, target: [Int]) -> Search<Walk> {
  claim is_sound(result, puzzle)
  claim puzzle.owed(result.position, target) == puzzle.yields_from([], target)
  claim result.position.is_start_due and identical(result.position.routes(), puzzle.children([]))

  search = Search.new(Walk { puzzle })
  proof children_add_up(puzzle, [], target)
  prove search.position.choices_at(0) == puzzle.listed([]).reversed()
  search
}

pub fn step(edit search: Search<Walk>, puzzle: Puzzle, target: [Int]) -> Bool {
  proved require is_sound(search, puzzle) and not search.is_finished()
  claim is_sound(search, puzzle)
  claim puzzle.owed(old search.position, target)
    == puzzle.owed(search.position, target)
      + if result and search.state.trail == target { 1 } else { 0 }

  // No step is idle. It looks at the start, or else tries the next branch in depth-first order.
  claim search.steps == old search.steps + 1 and not search.position.is_start_due
  claim identical(search.position.routes(), puzzle.routes_after_step(old search.position))
  claim result == puzzle.is_yielded(next_route(old search.position))
  claim if result { search.state.trail == next_route(old search.position) }

  spec before = search.position
  found = search.step()
  proof {
    if not before.is_start_due {
      route = before.routes()[before.untried.size - 1].choices
      rest = before.routes()[..before.untried.size - 1]
      prove identical(before.routes(), rest + [Route { choices: route }])
      prove is_in_step(search, puzzle)
      prove puzzle.allows_all(search.path())
      trying_keeps_listed(puzzle, before, search.position)
      if puzzle.rejected.has(route) {
        prove not found
        prove identical(search.position.routes(), rest)
      } else {
        prove search.state.trail == route
        prove found == puzzle.solutions.has(route)
        prove identical(search.position.routes(), rest + puzzle.children(route))
        children_add_up(puzzle, route, target)
      }
    }
  }

  found
}

// A call of `next` loses and repeats nothing, whatever its budget.
pub fn next(edit search: Search<Walk>, budget: Budget, puzzle: Puzzle, target: [Int]) -> Outcome {
  proved require is_sound(search, puzzle)
  claim same as real_next
  claim is_sound(search, puzzle)
  claim puzzle.owed(old search.position, target)
    == puzzle.owed(search.position, target)
      + if result is :found and search.state.trail == target { 1 } else { 0 }
  claim if result is :finished { search.is_finished() and search.state.trail.is_empty() }
  claim if result is :paused { search.steps == old search.steps + budget }

  heed_edits(edit search, puzzle)
  search.set_skip_place()
  advance(edit search, budget, puzzle, target)
}

fn advance(edit search: Search<Walk>, budget: Budget, puzzle: Puzzle, target: [Int]) -> Outcome {
  proved require is_sound(search, puzzle)
  claim same as real_advance
  claim is_sound(search, puzzle)
  claim puzzle.owed(old search.position, target)
    == puzzle.owed(search.position, target)
      + if result is :found and search.state.trail == target { 1 } else { 0 }

  for taken in 0..budget {
    invariant is_sound(search, puzzle) and search.steps == old search.steps + taken

    // The steps so far have found nothing, so they've left the target owed.
    invariant puzzle.owed(search.position, target) == puzzle.owed(old search.position, target)

    if search.is_finished() { break }
    if step(edit search, puzzle, target) { return :found }
  }

  if not search.is_finished() { return :paused }
  search.back_up_to(0)
  :finished
}

fn real_next(edit search: Search<Walk>, budget: Budget) -> Outcome {
  // It reports each solution that a step arrives at, and no others.
  claim (result is :found) == (Search.step returned true)
  claim before Search.step(_) { not Search.step returned true }

  // It asks just before it applies a choice, so it obeys a bound that has tightened since.
  claim before Walk.apply(_, choice) { last Walk.allows(_, choice) returned true }

  search.next(budget)
}

fn real_advance(edit search: Search<Walk>, budget: Budget) -> Outcome { search.advance(budget) }

// A call of `run` visits just the solutions that it stops owing, even if a visit fails.
pub fn run(
  edit search: Search<Walk>,
  budget: Budget,
  edit visitor: Visitor,
  puzzle: Puzzle,
  target: [Int],
) {
  proved require is_sound(search, puzzle)
  spec total = puzzle.owed(old search.position, target) + (old visitor.paths).count_of(target)
  claim same as real_run
  claim is_sound(search, puzzle) and visitor.is_misled == old visitor.is_misled
  claim puzzle.owed(search.position, target) + visitor.paths.count_of(target) == total
  claim if succeeds {
    search.is_finished() or search.steps == old search.steps + budget
  }

  // A visit that fails leaves the search on that solution.
  claim if fails { visitor.paths.last() == search.state.trail }

  heed_edits(edit search, puzzle)
  search.set_skip_place()
  steps_before = search.steps
  while advance(edit search, budget - (search.steps - steps_before), puzzle, target) is :found {
    invariant puzzle.owed(search.position, target) + visitor.paths.count_of(target) == total

    visitor.visit(search.state, search.path())
  }
}

fn real_run(edit search: Search<Walk>, budget: Budget, edit visitor: Visitor) {
  claim before Walk.apply(_, choice) { last Walk.allows(_, choice) returned true }

  search.run(budget, (walk, path) => visitor.visit(walk, path))
}

pub fn split(edit search: Search<Walk>, puzzle: Puzzle, target: [Int]) -> Job<Int>? {
  proved require is_sound(search, puzzle)
  claim same as real_split
  claim is_sound(search, puzzle)
  claim puzzle.owed(old search.position, target)
    == puzzle.owed(search.position, target)
      + if result is some(job) { puzzle.owed(job, target) } else { 0 }
  claim if result is some(job) { puzzle.allows_all(job.path) and puzzle.lists_all(job) }

  // It gives work whenever there are two branches, and that work comes after all that's kept.
  claim (result is none) == (old search.position.untried.size < 2)
  claim if result is some(job) {
    identical(job.routes() + search.position.routes(), (old search.position).routes())
  }

  claim search.steps == old search.steps

  heed_edits(edit search, puzzle)
  spec whole = search.position
  given = search.split()
  proof if given is some(job) {
    half_is_listed(puzzle, whole, job, 0)
    half_is_listed(puzzle, whole, search.position, job.untried.size)
  }

  given
}

fn real_split(edit search: Search<Walk>) -> Job<Int>? {
  claim before Walk.apply(_, choice) { last Walk.allows(_, choice) returned true }

  search.split()
}

pub fn resume(puzzle: Puzzle, job: Job<Int>) -> Search<Walk> {
  claim same as real_resume

  // A job is refused just if it has a choice that isn't listed, at any depth that can be reached.
  claim succeeds == puzzle.lists_all_above(job, job.path.size + 1)
  claim if fails WrongState { depth } {
    puzzle.lists_all_above(job, depth) and not puzzle.lists_all_above(job, depth + 1)
  }

  // So a sound search's position is always accepted, and so is a job that it gives away.
  claim if puzzle.lists_all(job) { succeeds }

  claim if succeeds { is_sound(result, puzzle) and result.steps == 0 }
  claim if succeeds { not result.is_path_in_doubt }
  claim if succeeds and puzzle.allows_all(job.path) { identical(result.position, job) }

  // Otherwise it stops above the first rejected choice, and drops only what's under that.
  claim if succeeds {
    reached = result.path().size
    result.path().is_prefix_of(job.path)
      and (reached == job.path.size or puzzle.rejected.has(job.path[..reached + 1]))
      and result.position.untried == job.untried.filter(branch => branch.depth <= reached)
      and result.position.is_start_due == job.is_start_due
      and result.position.has_left_stop == (job.has_left_stop or reached < job.path.size)
  }

  var search = Search.without_branches(Walk { puzzle }, job.is_start_due)
  for depth in 0..=job.path.size {
    invariant is_in_step(search, puzzle) and puzzle.allows_all(search.path())
    invariant identical(search.path(), job.path[..depth]) and search.position.untried.is_empty()

    // Every depth so far has passed, so a failure names the first that doesn't.
    invariant puzzle.lists_all_above(job, depth)

    if not lists_choices_of(search, job) {
      search.back_up_to(0)
      fail WrongState { depth }
    }

    if depth == job.path.size or not search.try_to_enter(job.path[depth]) { break }
  }

  spec reached = search.path().size
  prove is_in_step(search, puzzle) and identical(search.path(), job.path[..reached])
  prove reached == job.path.size or puzzle.rejected.has(job.path[..reached + 1])
  search.take_up(job)
  proof top_is_listed(puzzle, job, search.position)
  search
}

fn lists_choices_of(search: Search<Walk>, job: Job<Int>) -> Bool {
  proved require search.state.trail == search.path() and search.path().is_prefix_of(job.path)
  claim result == search.state.puzzle.lists_at(job, search.path().size)

  search.lists_choices_of(job)
}

fn real_resume(puzzle: Puzzle, job: Job<Int>) -> Search<Walk> {
  claim before Walk.apply(_, choice) { last Walk.allows(_, choice) returned true }

  Search.resume(Walk { puzzle }, job)
}

// Rejecting more choices leaves the search's work and its place as they were.
pub fn tighten(edit search: Search<Walk>, rejected: [Int]) {
  claim if is_in_step(old search, old search.state.puzzle) {
    is_in_step(search, search.state.puzzle)
  }

  claim identical(search.position, old search.position) and search.steps == old search.steps
  claim is_told(search, search.state.puzzle)
  claim search.state.trail == old search.state.trail and search.state.puzzle.rejected.has(rejected)

  search.edit_state(walk => { _ = walk.puzzle.rejected.add(rejected) })
}

// `edit_state` makes its change just once.
pub fn edit_state(edit search: Search<Walk>, mark: Int) {
  claim identical(search.state, Walk { ..old search.state, trail: old search.state.trail + [mark] })

  search.edit_state(walk => walk.trail.push(mark))
}

// Even under a path that's now rejected, `next` undoes its choices in reverse order, and enters no
// branch that's rejected. If `edit_state` told it of the bound, it ends up under none either.
pub fn next_under_bound(edit search: Search<Walk>, budget: Budget, puzzle: Puzzle) -> Outcome {
  proved require is_in_step(search, puzzle)
  claim same as real_next
  claim is_in_step(search, puzzle)
  claim if is_told(old search, puzzle) { puzzle.allows_all(search.path()) }

  heed_edits(edit search, puzzle)
  search.set_skip_place()
  advance_under_bound(edit search, budget, puzzle)
}

fn advance_under_bound(edit search: Search<Walk>, budget: Budget, puzzle: Puzzle) -> Outcome {
  proved require is_in_step(search, puzzle)
  claim same as real_advance
  claim is_in_step(search, puzzle)
  claim if puzzle.allows_all(old search.position.path) { puzzle.allows_all(search.path()) }

  for taken in 0..budget {
    invariant is_in_step(search, puzzle) and search.steps == old search.steps + taken

    if search.is_finished() { break }
    if step_under_bound(edit search, puzzle) { return :found }
  }

  if not search.is_finished() { return :paused }
  search.back_up_to(0)
  :finished
}

// Whatever an edit rejects, `next` doesn't stay under it, so it yields nothing from there.
pub fn next_after_edit(edit search: Search<Walk>, bound: Puzzle, budget: Budget) -> Outcome {
  proved require is_in_step(search, search.state.puzzle)
  claim is_in_step(search, bound) and bound.allows_all(search.path())

  search.edit_state(walk => walk.puzzle = bound)
  next_under_bound(edit search, budget, bound)
}

// `run` undoes in reverse order too, and visits nothing under a choice that an edit has rejected.
pub fn run_under_bound(
  edit search: Search<Walk>,
  budget: Budget,
  edit visitor: Visitor,
  puzzle: Puzzle,
) {
  proved require is_in_step(search, puzzle) and is_told(search, puzzle)
  proved require every path in visitor.paths { puzzle.allows_all(path) }
  claim same as real_run
  claim is_in_step(search, puzzle) and puzzle.allows_all(search.path())
  claim every path in visitor.paths { puzzle.allows_all(path) }

  heed_edits(edit search, puzzle)
  search.set_skip_place()
  steps_before = search.steps
  while advance_under_bound(edit search, budget - (search.steps - steps_before), puzzle) is :found {
    visitor.visit(search.state, search.path())
  }
}

// All of a job's branches leave from its path, so `split` gives nothing from under a choice that an
// edit has rejected.
pub fn split_under_bound(edit search: Search<Walk>, puzzle: Puzzle) -> Job<Int>? {
  proved require is_in_step(search, puzzle) and is_told(search, puzzle)
  claim same as real_split
  claim is_in_step(search, puzzle) and puzzle.allows_all(search.path())
  claim if result is some(job) { puzzle.allows_all(job.path) }

  heed_edits(edit search, puzzle)
  search.split()
}

pub data Ways { straight: Search<Walk>, resumed: Search<Walk>, estimated: Search<Walk> }

// After an edit, the search goes on from the same state with the same work, whether it carries
// straight on, is resumed or is estimated. None of them takes a step to get there. It's then sound
// under the new bound, so the claims on `next`, `run` and `split` hold from there on.
pub fn go_on_after_edit(
  take search: Search<Walk>,
  bound: Puzzle,
  probes: ProbeCount,
  edit rng: Rng,
  horizon: Size?,
) -> Ways {
  proved require is_in_step(search, search.state.puzzle) and bound.lists_all(search.position)
  claim succeeds and is_sound(result.straight, bound)
  claim succeeds and bound.is_allowed_part(result.straight.position, old search.position)
  claim succeeds and are_alike(result.straight, result.resumed)
  claim succeeds and are_alike(result.straight, result.estimated)
  claim succeeds and result.straight.steps == old search.steps
  claim succeeds and result.estimated.steps == old search.steps and result.resumed.steps == 0

  var straight = search
  straight.edit_state(walk => walk.puzzle = bound)
  spec job = straight.position
  resumed = resume(bound, straight.position)
  var estimated = copy straight
  _ = estimate(edit estimated, probes, edit rng, horizon, bound)
  heed_edits(edit straight, bound)
  proof {
    allowed_top_is_unique(bound, straight.path(), resumed.path(), job.path)
    allowed_top_is_unique(bound, straight.path(), estimated.path(), job.path)
  }

  Ways { straight, resumed, estimated }
}

fn step_under_bound(edit search: Search<Walk>, puzzle: Puzzle) -> Bool {
  proved require is_in_step(search, puzzle) and not search.is_finished()
  claim is_in_step(search, puzzle)
  claim if puzzle.allows_all(old search.position.path) { puzzle.allows_all(search.path()) }

  search.step()
}

// This is how `next`, `run` and `split` begin.
fn heed_edits(edit search: Search<Walk>, puzzle: Puzzle) {
  proved require is_in_step(search, puzzle)
  claim same as real_heed_edits
  claim is_in_step(search, puzzle) and search.steps == old search.steps
  claim not search.is_path_in_doubt
  claim if puzzle.allows_all(old search.position.path) {
    identical(search.position, old search.position)
  }

  claim if old search.is_path_in_doubt {
    puzzle.is_allowed_part(search.position, old search.position)
  } else {
    identical(search, old search)
  }

  if not search.is_path_in_doubt { return }
  job = search.set_work_aside()
  return_to(edit search, job.path, puzzle)
  search.take_up(job)
}

fn real_heed_edits(edit search: Search<Walk>) { search.heed_edits() }

// Stopping gives the state back just as it was given, however long the path is, and whatever a
// bound has rejected.
pub fn stop(take search: Search<Walk>, puzzle: Puzzle) -> Walk {
  proved require is_in_step(search, puzzle)
  claim identical(result, Walk { puzzle })

  // The prover sees that `stop` does to the search what `abandon` does to this copy.
  var twin = copy search
  abandon(edit twin, puzzle)
  search.stop()
}

fn abandon(edit search: Search<Walk>, puzzle: Puzzle) {
  proved require is_in_step(search, puzzle)
  claim is_in_step(search, puzzle) and search.path().is_empty()

  search.abandon()
}

// An estimate leaves in force just the search's path, whatever a bound has rejected.
pub fn estimate(
  edit search: Search<Walk>,
  probes: ProbeCount,
  edit rng: Rng,
  horizon: Size?,
  puzzle: Puzzle,
) -> Estimate {
  proved require is_in_step(search, puzzle)
  claim same as real_estimate
  claim is_in_step(search, puzzle) and search.steps == old search.steps
  claim if puzzle.allows_all(old search.position.path) {
    identical(search.position, old search.position) and identical(search.state, old search.state)
  }

  // Otherwise it stops above the first rejected choice, and drops only what's under that.
  claim puzzle.is_allowed_part(search.position, old search.position)
  claim not search.is_path_in_doubt

  job = search.set_work_aside()
  return_to(edit search, job.path, puzzle)
  var estimate =
    average_probe(edit search, job, probes, edit rng, horizon else Int.max_value(), puzzle)
  return_to(edit search, job.path, puzzle)
  search.take_up(job)
  if search.position.is_start_due {
    estimate.steps += 1.0
    if search.state.is_solution() { estimate.solutions += 1.0 }
  }

  estimate
}

fn real_estimate(
  edit search: Search<Walk>,
  probes: ProbeCount,
  edit rng: Rng,
  horizon: Size?,
) -> Estimate {
  // A probe applies only a choice that has just been allowed.
  claim before Walk.apply(_, choice) { last Walk.allows(_, choice) returned true }

  search.estimate(probes, edit rng, horizon)
}

fn average_probe(
  edit scout: Search<Walk>,
  job: Job<Int>,
  probes: ProbeCount,
  edit rng: Rng,
  horizon: Int,
  puzzle: Puzzle,
) -> Estimate {
  proved require is_scout(scout, puzzle)
  claim same as real_average_probe
  claim is_scout(scout, puzzle) and scout.steps == old scout.steps

  reached = scout.path().size
  branches = job.untried.filter(branch => branch.depth <= reached and branch.depth < horizon)
  if branches.is_empty() { return Estimate { steps: 0.0, solutions: 0.0 } }

  var total = Estimate { steps: 0.0, solutions: 0.0 }
  for share in reverse 0..probes {
    // Wherever a probe ends, the path records just the choices that are in force.
    invariant is_scout(scout, puzzle)

    branch = branches[(share * branches.size + rng.below(branches.size)) / probes]
    back_up_to(edit scout, branch.depth, puzzle)
    probe(edit scout, branch.choice, edit rng, horizon, edit total, puzzle)
  }

  count = F64(branches.size)
  Estimate {
    steps: total.steps / F64(probes) * count,
    solutions: total.solutions / F64(probes) * count,
  }
}

fn real_average_probe(
  edit scout: Search<Walk>,
  job: Job<Int>,
  probes: ProbeCount,
  edit rng: Rng,
  horizon: Int,
) -> Estimate {
  proved require scout.is_finished()

  scout.average_probe(job, probes, edit rng, horizon)
}

fn back_up_to(edit scout: Search<Walk>, depth: Size, puzzle: Puzzle) {
  proved require is_scout(scout, puzzle)
  claim is_scout(scout, puzzle)

  scout.back_up_to(depth)
}

fn probe(
  edit scout: Search<Walk>,
  first: Int,
  edit rng: Rng,
  horizon: Int,
  edit total: Estimate,
  puzzle: Puzzle,
) {
  proved require is_scout(scout, puzzle)
  claim is_scout(scout, puzzle)

  scout.probe(first, edit rng, horizon, edit total)
}

fn return_to(edit scout: Search<Walk>, path: [Int], puzzle: Puzzle) {
  proved require is_scout(scout, puzzle)
  claim same as real_return_to
  claim is_scout(scout, puzzle) and puzzle.is_allowed_top(scout.path(), path)

  scout.back_up_to(0)
  for depth, choice in path {
    invariant is_scout(scout, puzzle) and scout.path() == path[..depth]

    if not scout.try_to_enter(choice) { return }
  }
}

fn real_return_to(edit scout: Search<Walk>, path: [Int]) {
  proved require scout.is_finished()

  scout.return_to(path)
}

pub proof fn finished_owes_nothing(puzzle: Puzzle, job: Job<Int>, target: [Int]) {
  require job.is_empty()
  claim puzzle.owed(job, target) == 0
}
