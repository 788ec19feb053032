// Keeps the books for a search that's shared among workers that may fail. It lends out jobs and
// takes back reports, and leaves threads, timeouts and storage to its user.

part of backtrack

pub type LoanNumber = Int where it >= 1

// A job that a worker has been asked to do.
pub type Loan<Choice: Owned> { pub readonly number: LoanNumber, pub readonly job: Job<Choice> }

pub Loan is Equal

// `:wait` means that all the work is on loan, and some of it may yet come back.
pub type Offer<Choice: Owned> = loan(Loan<Choice>) | wait | done

// No such loan is out. It may have been reported on or recalled, or made before a restart.
pub data NotOnLoan { number: Int }

NotOnLoan is Shown {
  fn text(self) -> Text { "that loan {@number} isn't out" }
}

pub type Pool<Choice: Owned> {
  // All the work that hasn't been reported, in the search's order.
  pieces: List<Piece<Choice>>,

  loans_made: Int = 0,
}

// It's waiting if it has no loan number.
data Piece<Choice: Owned> { job: Job<Choice>, loan_number: LoanNumber? = none }

pub fn Pool.new(take job: Job<Choice>) -> Pool<Choice> {
  Pool { pieces: if job.is_empty() { [] } else { [Piece { job }] } }
}

// Whether all the work has been reported.
pub fn Pool.is_done(self) -> Bool { @pieces.is_empty() }

// Lends the earliest job that's waiting. If it's the only one, the pool first splits it if it can,
// and keeps the later part for the next worker.
pub fn Pool.lend<Choice: Owned + Copy>(edit self) -> Offer<Choice> {
  if @is_done() { return :done }
  at = @pieces.find_where(piece => piece.loan_number is none) else return :wait
  if @pieces.count(piece => piece.loan_number is none) == 1 { @split(at) }

  number = LoanNumber(@loans_made + 1)
  @loans_made = number
  @pieces[at].loan_number = number
  :loan(Loan { number, job: @pieces[at].job })
}

fn Pool.split<Choice: Owned + Copy>(edit self, at: Size) {
  later = @pieces[at].job.split() else return
  @pieces.insert(at + 1, Piece { job: later })
}

// The loans that are out, in the search's order.
pub fn Pool.loans<Choice: Owned + Copy>(self) -> List<Loan<Choice>> {
  @pieces.filter_map(piece => Loan { number: try piece.loan_number, job: piece.job })
}

// Ends a loan without a report. Its job waits again, and any report on it will be refused.
pub fn Pool.recall(edit self, number: Int) fails NotOnLoan {
  at = @find_loan(number) else fail NotOnLoan { number }
  @pieces[at].loan_number = none
}

pub fn Pool.recall_all(edit self) {
  for edit piece in @pieces { piece.loan_number = none }
}

fn Pool.find_loan(self, number: Int) -> Int? {
  @pieces.find_where(piece => piece.loan_number == number)
}
