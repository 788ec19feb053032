// The words that the pool's tests search, and shorthands for using a pool.
import backtrack { Budget, Job, Loan, Pool, Problem, Report, Search, SolutionOrder, unlimited }

// It's a solution once it has its full length. Its bound rejects 0 at the place `no_zero_at`.
pub data Word { length: Int, no_zero_at: Int? = none, bits: List<Int> = [] }

pub Word is Problem {
  fn list_choices(self, edit choices: List<Int>) {
    if @bits.size < @length { choices.extend([0, 1]) }
  }

  fn allows(self, bit: Int) -> Bool { bit != 0 or @no_zero_at != @bits.size }
  fn apply(edit self, bit: Int) { @bits.push(bit) }
  fn undo(edit self, _bit: Int) { _ = @bits.pop() }
  fn is_solution(self) -> Bool { @bits.size == @length }
}

pub const two_bits = Word { length: 2 }

pub type PathPool = Pool<Int, List<Int>>
pub type PathReport = Report<Int, List<Int>>

pub const four_words: List<List<Int>> = [[0, 0], [0, 1], [1, 0], [1, 1]]

pub fn new_pool(start: Word = two_bits, order: SolutionOrder = :search) -> PathPool {
  Pool.new(Search.new(start).position, order)
}

pub fn lend(edit pool: PathPool) -> Loan<Int> {
  :loan(loan) = pool.lend() else panic("there was nothing to lend")
  loan
}

pub fn turn(loan: Loan<Int>, budget: Budget = unlimited, start: Word = two_bits) -> PathReport {
  loan.take_turn(start, budget, (_, path) => copy path)
}

pub fn finish(edit pool: PathPool, start: Word = two_bits) {
  while pool.lend() is :loan(loan) { pool.accept(turn(loan, start: start)) }
}

pub fn take_all(edit pool: PathPool) -> List<List<Int>> {
  var taken = List<List<Int>>()
  while pool.take_solution() is some(path) { taken.push(path) }
  taken
}

pub fn numbers_out(pool: PathPool) -> List<Int> { pool.loans().map(loan => Int(loan.number)) }

// The path into each of a job's branches, in the search's order. An empty one is the start.
pub fn branches(job: Job<Int>) -> List<List<Int>> {
  var paths = job.untried.map(branch => job.path[..branch.depth] + [branch.choice])
  if job.is_start_due { paths.push([]) }
  paths.reversed()
}
