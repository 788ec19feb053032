// Proves the package's rules for a puzzle that's given as tables, which can stand for any finite
// search. This file is only here for its proofs, and the package's users can't import it.
//
// It has the main rule, which is that each solution is yielded once. Take any path as the target. A
// search owes it some number of times, which at first is how often a plain recursive search would
// yield it. A step lowers that by one just when it yields the target, a split shares it out, and a
// finished search owes nothing.
//
// In proofs/, puzzle.stet defines the puzzle and the words that the claims use, and each other file
// has the claims on one subject. A reader of the claims can skip proofs/lemmas/.
//
// The package's loops are generic, so their invariants can't speak of a puzzle. Where one has to,
// the proof writes the loop out again, and `same as` proves that it does just what the real call
// does.

part proofs/puzzle, proofs/moves, proofs/resumes, proofs/edits, proofs/estimates, proofs/skips
part proofs/turns, proofs/pools, proofs/restarts
part proofs/lemmas/listing, proofs/lemmas/steps, proofs/lemmas/pieces, proofs/lemmas/skips

import random { Rng }
import ./backtrack {
  Branch, Budget, Estimate, Job, Loan, Offer, Outcome, Piece, Pool, ProbeCount, Problem, Report,
  Route, Search, SolutionOrder, WrongState,
}

// A turn picks any job that's waiting, runs it for a while, and may split what's left.
pub data Turn { pick: Size, budget: Budget, should_split: Bool }

pub data Leftovers { jobs: List<Job<Int>>, visitor: Visitor }

// However a search is paused, resumed and split, its pieces together yield each solution just as
// often as the plain recursive search does. The claims on each call add up to this.
pub fn share_out(
  puzzle: Puzzle,
  turns: [Turn],
  unwelcome: Set<List<Int>>,
  target: [Int],
) -> Leftovers {
  claim succeeds
    and result.visitor.paths.count_of(target) + result.jobs.sum(job => puzzle.owed(job, target))
      == puzzle.yields_from([], target)

  var jobs: List<Job<Int>> = [begin(puzzle, target).position], visitor = Visitor { unwelcome }
  for turn in turns {
    invariant every job in jobs { puzzle.fits(job) }
    invariant visitor.paths.count_of(target) + jobs.sum(job => puzzle.owed(job, target))
      == puzzle.yields_from([], target)

    if turn.pick >= jobs.size { continue }
    picked = jobs.remove(turn.pick)
    var search = resume(puzzle, picked)

    // The search owes just what the job did. Saying so keeps the proof short.
    prove identical(search.position, picked)
    run(edit search, turn.budget, edit visitor, puzzle, target) catch _ {}
    if turn.should_split and split(edit search, puzzle, target) is some(given) { jobs.push(given) }
    if not search.is_finished() { jobs.push(search.position) }
  }

  Leftovers { jobs, visitor }
}

// With `share_out`, this shows that once every job is finished, every solution has been yielded.
pub proof fn finished_owes_nothing(puzzle: Puzzle, job: Job<Int>, target: [Int]) {
  require job.is_empty()
  claim puzzle.owed(job, target) == 0
}

pub fn begin(puzzle: Puzzle, target: [Int]) -> Search<Walk> {
  claim is_sound(result, puzzle)
  claim puzzle.owed(result.position, target) == puzzle.yields_from([], target)
  claim result.position.is_start_due and identical(result.position.routes(), puzzle.children([]))

  search = Search.new(Walk { puzzle })
  proof children_add_up(puzzle, [], target)
  prove search.position.choices_at(0) == puzzle.listed([]).reversed()
  search
}
