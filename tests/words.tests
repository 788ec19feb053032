// The words of bits that most examples search, and shorthands for using a pool of them.
import backtrack { Budget, Job, Loan, Pool, Problem, Report, Search, SolutionOrder, unlimited }

// A word is also written outside its state, where a test can see each `apply` and `undo`.
pub port Slate {
  mark(stroke: Stroke)
}

pub type Stroke = write(Int) | erase(Int)

pub fn strokes() -> List<Stroke> { Slate.mark.calls.map(call => call.args.stroke) }

pub data Ban { place: Int, bit: Int }

// It's a solution once it has its full length, or at any length if it `can_be_short`. Its bound is
// its `bans`.
pub data Word {
  length: Int,
  can_be_short: Bool = false,
  bans: List<Ban> = [],
  bits: List<Int> = [],
}

pub Word is Problem {
  fn list_choices(self, edit choices: List<Int>) {
    if @bits.size < @length { choices.extend([0, 1]) }
  }

  fn allows(self, bit: Int) -> Bool { not @bans.has(Ban { place: @bits.size, bit }) }

  fn apply(edit self, bit: Int) {
    @bits.push(bit)
    Slate.mark(:write(bit))
  }

  fn undo(edit self, bit: Int) {
    _ = @bits.pop()
    Slate.mark(:erase(bit))
  }

  fn is_solution(self) -> Bool { @can_be_short or @bits.size == @length }
}

pub const two_bits = Word { length: 2 }
pub const every_word = Word { length: 2, can_be_short: true }

pub fn no_zero_at(place: Int) -> List<Ban> { [Ban { place, bit: 0 }] }

pub fn ban(edit search: Search<Word>, place: Int, bit: Int) {
  search.edit_state(word => word.bans.push(Ban { place, bit }))
}

// Takes the solutions as far as the one at `path`.
pub fn search_up_to(start: Word, path: [Int]) -> Search<Word> {
  var search = Search.new(start)
  while search.path() != path { expect search.next(unlimited) == :found }
  search
}

pub type PathPool = Pool<Int, List<Int>>
pub type PathReport = Report<Int, List<Int>>

pub const four_words: List<List<Int>> = [[0, 0], [0, 1], [1, 0], [1, 1]]

pub fn new_pool(start: Word = two_bits, order: SolutionOrder = :search) -> PathPool {
  Pool.new(Search.new(start).position, order)
}

pub fn lend(edit pool: PathPool) -> Loan<Int> {
  :loan(loan) = pool.lend() else panic("there was nothing to lend")
  loan
}

pub fn turn(loan: Loan<Int>, budget: Budget = unlimited, start: Word = two_bits) -> PathReport {
  loan.take_turn(start, budget, (_, path) => copy path)
}

pub fn finish_pool(edit pool: PathPool, start: Word = two_bits) {
  while pool.lend() is :loan(loan) { pool.accept(turn(loan, start: start)) }
}

pub fn take_all(edit pool: PathPool) -> List<List<Int>> {
  var taken = List<List<Int>>()
  while pool.take_solution() is some(path) { taken.push(path) }
  taken
}

pub fn numbers_out(pool: PathPool) -> List<Int> { pool.loans().map(loan => Int(loan.number)) }

// The path into each of a job's branches, in the search's order. An empty one is the start.
pub fn branches(job: Job<Int>) -> List<List<Int>> {
  var paths = job.untried.map(branch => job.path[..branch.depth] + [branch.choice])
  if job.is_start_due { paths.push([]) }
  paths.reversed()
}
