// Keeps the books for a search that's shared among workers that may fail. It lends out jobs and
// takes back reports, and leaves threads, timeouts and storage to its user.

part of backtrack

import bytes { Bytes }
import json { Json }
import random { Rng }

pub type LoanNumber = Int where it >= 1

// A job that a worker has been asked to do.
pub type Loan<Choice: Owned> {
  pub readonly number: LoanNumber,
  pub readonly job: Job<Choice>,

  // The pool's restart number when it made this loan.
  pub readonly restart_number: Int? = none,
}
  claim not @job.is_empty(), "has no work"

pub Loan is Equal
pub Loan<Choice: Json> is Json
pub Loan<Choice: Bytes<For>> is Bytes

// `:wait` means that all the work is on loan, and some of it may yet come back.
pub type Offer<Choice: Owned> = loan(Loan<Choice>) | wait | done

// No such loan is out. It may have been reported on or recalled, or made before a restart.
pub data NotOnLoan { number: Int }

NotOnLoan is Shown {
  fn text(self) -> Text { "no such loan is out under the number {@number}" }
}

// In `:search` order, a solution can be taken once all the work before it has been reported. In
// `:arrival` order, it can be taken as soon as its own report has been accepted.
pub type SolutionOrder = search | arrival

// A Solution is whatever the workers record of each one. Only the restart number can be left out,
// so that a save that has lost any other field is refused.
pub type Pool<Choice: Owned, Solution: Owned> {
  pub readonly order: SolutionOrder,

  // The total of the steps in the reports that were accepted.
  pub readonly steps: Budget,

  internal readonly loans_made: Size,

  // The number that `restart` was last given, if any.
  pub readonly restart_number: Int?,

  // The solutions that can be taken now.
  internal readonly ready: Deque<Solution>,

  // All the work that hasn't been reported, in the search's order. Finished work has no piece, so
  // there's at most one more of these than the most loans that have been out at once.
  internal readonly pieces: List<Piece<Choice, Solution>>,
}
  claim every piece in @pieces { not piece.job.is_empty() }, "has a job with no work"
  claim every piece in @pieces { (piece.loan_number else 0) <= @loans_made },
    "has a loan that it hasn't made"
  claim every piece in @pieces {
    piece.restart_number is none or (piece.loan_number is not none and @restart_number is not none)
  },
    "has a stray restart number"

  // allow(slow-guard): there's about one piece for each worker, however many solutions are held.
  claim every i in 0..@pieces.size {
    @pieces[i].loan_number is none
      or every j in 0..i { @pieces[j].loan_number != @pieces[i].loan_number }
  },
    "has two loans with one number"
  claim every i in 1..@pieces.size { not @pieces[i].job.is_start_due }, "has work before its start"
  claim @order is :arrival
      or @ready.is_empty()
      or every piece in @pieces { not piece.job.is_start_due },
    "has a solution before its start"
  claim @order is :search or every piece in @pieces { piece.held.is_empty() },
    "holds solutions back in arrival order"
  claim @ready.size + @pieces.sum(piece => piece.held.size) <= @steps,
    "has more solutions than steps"

pub Pool is Equal
pub Pool<Choice: Json, Solution: Json + Copy> is Json
pub Pool<Choice: Bytes<For>, Solution: Bytes<For> + Copy> is Bytes

// A job that's waiting or on loan. These fields are part of a pool's saved form, so a piece can't
// hold a `Loan`. The methods below are the only code that goes between the two.
internal data Piece<Choice: Owned, Solution: Owned> {
  job: Job<Choice>,

  // It's none while the job is waiting.
  loan_number: LoanNumber? = none,

  // The loan's restart number, which may be from before the pool's.
  restart_number: Int? = none,

  // The solutions that come after this job and before the next, which search order holds back.
  held: Deque<Solution>,
}

fn Piece.is_waiting(self) -> Bool { @loan_number is none }

fn Piece.loan<Choice: Owned + Copy, Solution: Owned>(self) -> Loan<Choice>? {
  proved require not @job.is_empty()

  Loan { number: try @loan_number, job: @job, restart_number: @restart_number }
}

// The job and the restart number have to match too, since a pool that's restarted from a save gives
// out its loan numbers again.
fn Piece.is_lent_as<Choice: Owned + Equal, Solution: Owned>(self, loan: Loan<Choice>) -> Bool {
  @is_lent_under(loan.number) and @restart_number == loan.restart_number and @job == loan.job
}

fn Piece.is_lent_under(self, number: Int) -> Bool { @loan_number == number }

fn Piece.begin_loan(edit self, loan: Loan<Choice>) {
  @loan_number = loan.number
  @restart_number = loan.restart_number
}

fn Piece.end_loan(edit self) {
  @loan_number = none
  @restart_number = none
}

pub fn Pool.new(take job: Job<Choice>, order: SolutionOrder) -> Pool<Choice, Solution> {
  var pieces = List<Piece<Choice, Solution>>()
  if not job.is_empty() { pieces.push(Piece { job, held: Deque() }) }
  Pool { order, steps: 0, loans_made: 0, restart_number: none, ready: Deque(), pieces }
}

// Call this each time that you go back to a save, with a number that you've never given this pool
// before. The save's loans are still out, but a report on any loan that was made between the save
// and now will be refused, even if its number and its job match a new one's.
pub fn Pool.restart(edit self, number: Int) {
  claim identical(self, Pool { ..old self, restart_number: number })

  @restart_number = number
}

// Whether all the work has been reported. There may still be solutions to take.
pub fn Pool.is_done(self) -> Bool { @pieces.is_empty() }

// Lends the earliest job that's waiting. If it's the only one, the pool first splits it if it can,
// and keeps the later part for the next worker.
pub fn Pool.lend<Choice: Owned + Copy + Equal, Solution: Owned>(edit self) -> Offer<Choice> {
  claim (result is :done) == (old self).is_done()
  claim (result is :loan(_)) == any piece in old @pieces { piece.loan_number is none }
  claim if result is :loan(loan) {
    loan.number == old @loans_made + 1
      and @loans_made == loan.number
      and loan.restart_number == @restart_number
      and @is_out(loan)
  } else {
    identical(self, old self)
  }

  if @is_done() { return :done }
  at = @pieces.find_where(piece => piece.is_waiting()) else return :wait
  if @pieces.count(piece => piece.is_waiting()) == 1 { @divide_piece(at) }

  @loans_made += 1
  loan = Loan { number: @loans_made, job: @pieces[at].job, restart_number: @restart_number }
  @pieces[at].begin_loan(loan)
  :loan(loan)
}

// Makes two pieces of one, if its job can be split. What it held comes after both.
fn Pool.divide_piece<Choice: Owned + Copy, Solution: Owned>(edit self, at: Size) {
  later = @pieces[at].job.split() else return
  held = replace(edit @pieces[at].held, Deque())
  @pieces.insert(at + 1, Piece { job: later, held })
}

// Ends the loan that the report answers, and leaves any unfinished work waiting. It's refused
// unless a loan with the same number, job and restart number is out.
pub fn Pool.accept<Choice: Owned + Equal, Solution: Owned>(
  edit self,
  take report: Report<Choice, Solution>,
) fails NotOnLoan {
  claim succeeds == (old self).is_out(old report.loan)
  claim if succeeds {
    @steps == old @steps + old report.steps and not @has_loan(old report.loan.number)
  } else {
    identical(self, old self)
  }

  Report { loan, solutions, steps, rest } = take report
  at = @pieces.find_where(piece => piece.is_lent_as(loan))
    else fail NotOnLoan { number: loan.number }
  @steps += steps
  var found = Deque.of(solutions)
  if rest.is_empty() {
    join(edit found, @pieces.remove(at).held)
  } else {
    @pieces[at].job = rest
    @pieces[at].end_loan()
  }

  @place_before(at, found)
}

// Puts solutions after all that come before the piece at `at`. In search order they're held, unless
// no work comes before them.
fn Pool.place_before(edit self, at: Size, take found: Deque<Solution>) {
  proved require @ready.size + @pieces.sum(piece => piece.held.size) + found.size <= @steps
  proved require at > 0 or found.is_empty() or every piece in @pieces { not piece.job.is_start_due }

  if at == 0 or @order is :arrival {
    join(edit @ready, found)
  } else {
    join(edit @pieces[at - 1].held, found)
  }
}

// Adds `later` to the end of `earlier`. Only the shorter one's items are moved, so that a report
// doesn't pay for all the solutions that the pool holds.
fn join<Item: Owned>(edit earlier: Deque<Item>, take later: Deque<Item>) {
  claim identical(earlier.items(), old earlier.items() + old later.items())
  claim earlier.size == old earlier.size + old later.size

  if later.size <= earlier.size {
    for item in take later { earlier.push_back(item) }
  } else {
    var front = replace(edit earlier, later)
    while front.pop_back() is some(item) {
      invariant identical(front.items() + earlier.items(), old earlier.items() + old later.items())

      earlier.push_front(item)
    }
  }
}

// Removes and returns the next solution, or none if there's none that can be taken yet.
pub fn Pool.take_solution(edit self) -> Solution? { @ready.pop_front() }

// The loans that are out, in the search's order.
pub fn Pool.loans<Choice: Owned + Copy, Solution: Owned>(self) -> List<Loan<Choice>> {
  @pieces.filter_map(piece => piece.loan())
}

// Ends a loan without a report. Its job waits again, and any report on it will be refused.
pub fn Pool.recall(edit self, number: Int) fails NotOnLoan {
  claim succeeds == (old self).has_loan(number)
  claim if succeeds { not @has_loan(number) } else { identical(self, old self) }

  at = @pieces.find_where(piece => piece.is_lent_under(number)) else fail NotOnLoan { number }
  @pieces[at].end_loan()
}

pub fn Pool.recall_all(edit self) {
  claim every piece in @pieces { piece.loan_number is none }

  for edit piece in @pieces { piece.end_loan() }
}

// Estimates the steps and the solutions in the work that hasn't been reported, whether it's waiting
// or on loan. Each job gets `probes` of its own, as by `Search.resume` and `Search.estimate`.
pub fn Pool.estimate<Choice: Owned + Copy + Key, Solution: Owned, P: Owned + Problem of Choice>(
  self,
  take start: P,
  probes: ProbeCount,
  edit rng: Rng,
  horizon: Size? = none,
) -> Estimate fails WrongState {
  var state = start, total = Estimate { steps: 0.0, solutions: 0.0 }
  for piece in @pieces {
    var search = Search.resume(state, piece.job)
    estimate = search.estimate(probes, edit rng, horizon)
    total.steps += estimate.steps
    total.solutions += estimate.solutions
    state = search.stop()
  }

  total
}

pub spec fn Pool.has_loan(self, number: Int) -> Bool {
  any piece in @pieces { piece.loan_number == number }
}

// Whether a loan with the same number, job and restart number is out.
pub spec fn Pool.is_out<Choice: Owned + Equal, Solution: Owned>(self, loan: Loan<Choice>) -> Bool {
  any piece in @pieces {
    piece.loan_number == loan.number
      and piece.job == loan.job
      and piece.restart_number == loan.restart_number
  }
}
