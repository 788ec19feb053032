// Takes a very deep search and a very wide one through every call, to catch any that recurses or
// takes quadratic time. A very long one is there to catch a solution that's lost late in a call. A
// pool makes millions of calls while it holds a million solutions.
import backtrack { Job, Loan, Pool, Problem, Search, SolutionOrder, unlimited }
import json
import random
import ./fan { Fan }

const million = 1_000_000

// Every level has `width` choices, and only choice 0 leads further down. Each leaf is a solution.
// Nothing is allowed more than `limit` choices deep.
data Comb {
  length: Int,
  width: Int,
  limit: Int = million,
  depth: Int = 0,
  is_on_tooth: Bool = false,
}

Comb is Problem {
  fn list_choices(self, edit choices: List<Int>) {
    if @is_on_tooth or @depth == @length { return }
    for choice in 0..@width { choices.push(choice) }
  }

  fn allows(self, _choice: Int) -> Bool { @depth < @limit }

  fn apply(edit self, choice: Int) {
    @depth += 1
    @is_on_tooth = choice != 0
  }

  fn undo(edit self, _choice: Int) {
    @depth -= 1
    @is_on_tooth = false
  }

  fn is_solution(self) -> Bool { @is_on_tooth or @depth == @length }
}

fn check_estimate_split_and_resume(start: Comb) {
  var search = Search.new(start), rng = random.new(1), found = 0
  search.run(start.length, (_, _) => found += 1)
  expected = start.length * (start.width - 1) + 1
  estimate = search.estimate(1000, edit rng)
  if (estimate.solutions / F64(expected) - 1.0).abs() > 0.01 { panic("the estimate is wrong") }

  var jobs = List.filled_by(10, _ => search.split() else panic("it didn't split"))
  jobs.push(search.position)
  for job in jobs {
    var piece = Search.resume(start, json.decode<Job<Int>>(json.encode(job)))
    piece.run(unlimited, (_, _) => found += 1)
  }

  if found != expected { panic("found {found} solutions, and not {expected}") }
  if search.stop() != start { panic("the state wasn't restored") }
}

// Spells out each number of `length` bits, in rising order.
data Bits { length: Int, count: Int = 0, value: Int = 0 }

Bits is Problem {
  fn list_choices(self, edit choices: List<Int>) {
    if @count < @length { choices.extend([0, 1]) }
  }

  fn apply(edit self, bit: Int) { (@count, @value) = (@count + 1, @value * 2 + bit) }
  fn undo(edit self, _bit: Int) { (@count, @value) = (@count - 1, @value / 2) }
  fn is_solution(self) -> Bool { @count == @length }
}

fn check_one_long_run(length: Int) {
  var search = Search.new(Bits { length }), expected = 0
  search.run(unlimited, (bits, _) => {
    if bits.value != expected { panic("found {bits.value}, and not {expected}") }
    expected += 1
  })

  if expected != 1 << length { panic("it stopped before {expected}") }
  if search.steps != 2 * expected - 1 { panic("it took {search.steps} steps") }
}

// As branch and bound does, this edits the state after every solution.
fn check_many_edits(start: Comb) {
  var search = Search.new(start), found = 0
  while search.next(unlimited) is :found {
    found += 1
    search.edit_state(_ => {})
  }

  if found != start.width { panic("found {found} solutions between edits") }
}

fn check_deep_rejection(length: Int) {
  var search = Search.new(Comb { length, width: 2 }), found = 0
  _ = search.next(unlimited)
  for limit in reverse length / 2..length { search.edit_state(comb => comb.limit = limit) }
  search.run(unlimited, (_, _) => found += 1)
  if found != length / 2 { panic("found {found} solutions above the limit") }

  // The first solution, a step for each tooth that's left, and one for the rejected tooth.
  if search.steps != length + 1 + found + 1 { panic("it took {search.steps} steps") }
}

fn check_many_skips(width: Int) {
  var search = Search.new(Fan { width, length: 1, can_be_short: true }), found = 0
  while search.next(unlimited) is :found {
    found += 1
    if search.skip() != 2 { panic("a skip didn't drop both branches") }
  }

  if found != width { panic("found {found} solutions between skips") }
  if search.steps != width + 1 { panic("it took {search.steps} steps") }
}

// A skip that drops nothing mustn't pay for the path, or for the branches along it.
fn check_deep_skips(length: Int) {
  var search = Search.new(Comb { length, width: 2 })
  _ = search.next(length)
  dropped = List.filled_by(million, _ => Int(search.skip())).sum()
  if dropped != 2 { panic("the skips dropped {dropped} branches") }
}

fn check_wide_skip(width: Int) {
  var search = Search.new(Fan { width, length: 1, can_be_short: true })
  if search.skip() != width { panic("the skip didn't drop every branch") }
  if search.next(1) is not :finished { panic("work was left after the skip") }
}

fn lend(edit pool: Pool<Int, Int>) -> Loan<Int> {
  :loan(loan) = pool.lend() else panic("there was nothing to lend")
  loan
}

// The first half of the search is stalled until the second is done. Then it's done in pieces from
// last to first, so that each piece's solutions go in front of all that are held.
fn check_many_held(length: Int, order: SolutionOrder) {
  start = Bits { length }
  var pool = Pool<Int, Int>.new(Search.new(start).position, order)
  stalled = lend(edit pool)
  while pool.lend() is :loan(loan) {
    pool.accept(loan.take_turn(start, 10, (bits, _) => bits.value))
  }

  pool = json.decode<Pool<Int, Int>>(json.encode(pool))
  pool.recall(stalled.number)
  while not pool.is_done() {
    while pool.lend() is :loan(_) {}
    last = pool.loans().last() else panic("no loan is out")
    pool.accept(last.take_turn(start, 10, (bits, _) => bits.value))
  }

  var values = List<Int>()
  while pool.take_solution() is some(value) { values.push(value) }
  if order is :arrival { values.sort() }
  if values != List.filled_by(1 << length, value => value) { panic("the solutions are wrong") }
  if pool.steps != 2 * values.size - 1 { panic("the pool took {pool.steps} steps") }
}

fn check_pool(start: Comb) {
  var pool = Pool<Int, Int>.new(Search.new(start).position, :search), rng = random.new(1), found = 0
  expected = start.length * (start.width - 1) + 1
  while pool.lend() is :loan(loan) {
    _ = pool.estimate(start, 1, edit rng)
    pool.accept(loan.take_turn(start, million, (comb, _) => comb.depth))
    pool = json.decode<Pool<Int, Int>>(json.encode(pool))
  }

  while pool.take_solution() is not none { found += 1 }
  if found != expected {
    panic("the pool found {found} solutions, and not {expected}")
  }
}

fn main() {
  check_one_long_run(24)
  check_estimate_split_and_resume(Comb { length: million, width: 2 })
  check_estimate_split_and_resume(Comb { length: 1, width: million })
  check_many_edits(Comb { length: 1, width: million })
  check_deep_rejection(million)
  check_many_skips(million)
  check_deep_skips(million)
  check_wide_skip(million)
  check_many_held(21, :search)
  check_many_held(21, :arrival)
  check_pool(Comb { length: million, width: 2 })
  check_pool(Comb { length: 1, width: million })
}
