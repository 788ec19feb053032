import backtrack { Estimate, Pool, Problem, Search, WrongState, unlimited }
import random
import ./maze { Maze, Shape, plain_search }
import ./searches { finish }
import ./words { PathPool, Word, lend, new_pool, no_zero_at, turn, two_bits }

// Codes of a given length, in which no digit follows itself. Every allowed branch at one depth has
// the same size, so there's no luck in a probe.
data Code { length: Int, base: Int, digits: List<Int> = [] }

Code is Problem {
  fn list_choices(self, edit choices: List<Int>) {
    if @digits.size == @length { return }
    for digit in 0..@base { choices.push(digit) }
  }

  fn allows(self, choice: Int) -> Bool { @digits.last() != choice }
  fn apply(edit self, choice: Int) { @digits.push(choice) }
  fn undo(edit self, _choice: Int) { _ = @digits.pop() }
  fn is_solution(self) -> Bool { @digits.size == @length }
}

test "with a probe for each branch of an even tree, it's exact at every point" (seed: Int) {
  var search = Search.new(Code { length: 4, base: 3 }), rng = random.new(seed)
  var steps_left = 1 + 3 + 9 + 18 + 36, solutions_left = 24
  while not search.is_finished() {
    estimate = search.estimate(search.position.untried.size, edit rng)
    expect (estimate.steps - F64(steps_left)).abs() < 1e-9
    expect (estimate.solutions - F64(solutions_left)).abs() < 1e-9
    search.run(1, (_, _) => solutions_left -= 1)
    steps_left -= 1
  }

  expect search.estimate(5, edit rng) == Estimate { steps: 0.0, solutions: 0.0 }
}

// Few probes go into each estimate, so that a bias in choosing their branches would show.
test "estimates of an uneven tree are right on average" {
  shape = Shape { seed: u16(each(0..4)), height: 4 }
  var search = Search.new(Maze { shape }), rng = random.new(1), found = 0
  search.run(each(0, 7), (_, _) => found += 1)
  probes = each(1, 3)
  estimates = List.filled_by(4000, _ => search.estimate(probes, edit rng))

  whole = plain_search(shape)
  expect is_mean_near(estimates.map(estimate => estimate.steps), whole.steps - search.steps)
  expect is_mean_near(estimates.map(estimate => estimate.solutions), whole.solutions.size - found)
}

fn is_mean_near(samples: [F64], exact: Int) -> Bool {
  (samples.sum() / F64(samples.size) - F64(exact)).abs() <= 0.06 * F64(exact)
}

test "it's exact for an even tree, however deep or wide, and at any horizon" (seed: Int) {
  (length, base) = each((4, 3), (150, 3), (3, 300))
  horizon = each(1, 3, 4, 149, 150, 151)
  var steps = 1.0, codes = 1.0, rng = random.new(seed)
  for depth in 0..min(length, horizon) {
    steps += codes * F64(base)
    codes *= F64(if depth == 0 { base } else { base - 1 })
  }

  solutions = if length <= horizon { codes } else { 0.0 }
  estimate = Search.new(Code { length, base }).estimate(2, edit rng, horizon)
  expect (estimate.steps - steps).abs() <= 1e-9 * steps
  expect (estimate.solutions - solutions).abs() <= 1e-9 * solutions
}

// A corridor of single choices that ends in 40 choices, just one of which is a solution.
data Needle { corridor: Int, prize: Int, trail: List<Int> = [] }

Needle is Problem {
  fn list_choices(self, edit choices: List<Int>) {
    if @trail.size < @corridor { choices.push(-1) }
    if @trail.size == @corridor { choices.extend(List.filled_by(40, choice => choice)) }
  }

  fn apply(edit self, choice: Int) { @trail.push(choice) }
  fn undo(edit self, _choice: Int) { _ = @trail.pop() }
  fn is_solution(self) -> Bool { @trail.last() == @prize }
}

// The tolerance is over three standard deviations.
test "every one of many choices is as likely to be probed, at any depth" {
  var search = Search.new(Needle { corridor: each(0, 1, 30), prize: each(0, 17, 39) })
  var rng = random.new(1)
  mean = List.filled_by(10_000, _ => search.estimate(1, edit rng).solutions).sum() / 10_000.0
  expect (mean - 1.0).abs() < 0.2
}

test "estimating doesn't disturb the search" (shape: Shape, budget: u8, seed: Int) {
  var search = Search.new(Maze { shape }), rng = random.new(seed), solutions = List<List<Int>>()
  search.run(budget, (_, path) => solutions.push(path))
  before = copy search
  _ = search.estimate(20, edit rng)
  expect search.position == before.position and search.steps == before.steps
  expect search.state == before.state
  expect solutions + finish(edit search) == plain_search(shape).solutions
}

test "a start that's a solution counts until it has been yielded" {
  var search = Search.new(Code { length: 0, base: 2 }), rng = random.new(1)
  expect search.estimate(1, edit rng) == Estimate { steps: 1.0, solutions: 1.0 }
  expect search.next(unlimited) == :found
  expect search.estimate(1, edit rng) == Estimate { steps: 0.0, solutions: 0.0 }
}

test "a horizon limits the estimate of an endless search" {
  var search = Search.new(Code { length: -1, base: 3 }), rng = random.new(1)
  expect search.estimate(3, edit rng, horizon: 0).steps == 1.0
  expect search.estimate(3, edit rng, horizon: 2).steps == 1.0 + 3.0 + 9.0
  expect search.next(50) == :paused
  expect search.estimate(2, edit rng, horizon: 1).steps == 2.0
}

test "a search that's too large for a float is infinite, and not NaN" {
  var rng = random.new(1)
  estimate = Search.new(Code { length: 2000, base: 3 }).estimate(2, edit rng)
  expect estimate == Estimate { steps: F64.infinity(), solutions: F64.infinity() }
}

// It can't be copied, as a state that holds a file or a connection can't.
unique type OnlyCode { code: Code }

OnlyCode is Problem {
  fn list_choices(self, edit choices: List<Int>) { @code.list_choices(edit choices) }
  fn apply(edit self, choice: Int) { @code.apply(choice) }
  fn undo(edit self, choice: Int) { @code.undo(choice) }
  fn is_solution(self) -> Bool { @code.is_solution() }
}

test "a state that can't be copied can be estimated" {
  var search = Search.new(OnlyCode { code: Code { length: 3, base: 2 } }), rng = random.new(1)
  expect search.estimate(2, edit rng) == Estimate { steps: 15.0, solutions: 8.0 }
}

test "a pool's estimate counts its loans and its waiting jobs, and not what was reported" (
  seed: Int,
) {
  var pool = new_pool(), rng = random.new(seed)
  first = lend(edit pool)
  expect pool.estimate(two_bits, 1, edit rng) == Estimate { steps: 7.0, solutions: 4.0 }
  second = turn(lend(edit pool))
  expect pool.estimate(two_bits, 3, edit rng) == Estimate { steps: 7.0, solutions: 4.0 }
  pool.accept(second)
  expect pool.accept(second) fails _
  expect pool.estimate(two_bits, 3, edit rng) == Estimate { steps: 4.0, solutions: 2.0 }
  pool.accept(turn(first))
  expect pool.estimate(two_bits, 3, edit rng) == Estimate { steps: 0.0, solutions: 0.0 }
}

test "a pool's estimates of an uneven tree are right on average" {
  start = Maze { shape: Shape { seed: u16(each(0..4)), height: 4 } }
  var pool = PathPool.new(Search.new(start).position, :arrival), rng = random.new(1), found = 0
  for _ in 0..3 {
    if pool.lend() is :loan(loan) {
      pool.accept(loan.take_turn(start, 2, (_, path) => copy path))
    }

    _ = pool.lend()
  }

  while pool.take_solution() is not none { found += 1 }
  estimates = List.filled_by(4000, _ => pool.estimate(start, 1, edit rng))
  whole = plain_search(start.shape)
  expect is_mean_near(estimates.map(estimate => estimate.steps), whole.steps - pool.steps)
  expect is_mean_near(estimates.map(estimate => estimate.solutions), whole.solutions.size - found)
}

test "a pool's estimate heeds a bound and a horizon, and refuses a wrong start" (seed: Int) {
  start = Word { length: 3 }
  var pool = new_pool(start), rng = random.new(seed)
  pool.accept(turn(lend(edit pool), 3, start))
  expect pool.estimate(Word { length: 3, bans: no_zero_at(1) }, 1, edit rng)
    == Estimate { steps: 8.0, solutions: 4.0 }
  expect pool.estimate(start, 1, edit rng, horizon: 2) == Estimate { steps: 4.0, solutions: 0.0 }
  expect pool.estimate(two_bits, 1, edit rng) fails WrongState { depth: 2 }
}

test "a pool can be estimated from a state that can't be copied" {
  code = Code { length: 3, base: 2 }
  var pool = Pool<Int, Bool>.new(Search.new(code).position, :search), rng = random.new(1)
  _ = pool.lend()
  expect pool.estimate(OnlyCode { code }, 2, edit rng) == Estimate { steps: 15.0, solutions: 8.0 }
}
