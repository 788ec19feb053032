import backtrack { NotOnLoan, Problem, Search, unlimited }
import ./purse { Purse, allow_only_fewer }
import ./words {
  PathPool, Word, branches, finish_pool, four_words, lend, new_pool, no_zero_at, numbers_out,
  take_all, turn, two_bits,
}

test "the only waiting job is split before it's lent, and a worker waits once all are out" {
  var pool = new_pool()
  first = lend(edit pool)
  second = lend(edit pool)
  expect first.number == 1 and branches(first.job) == [[], [0]]
  expect second.number == 2 and branches(second.job) == [[1]]
  expect pool.lend() == :wait and not pool.is_done()
  expect pool.loans() == [first, second]
}

test "a pool can be made from a search that's under way" {
  var search = Search.new(Word { length: 3 })
  expect search.next(unlimited) == :found
  var pool = PathPool.new(search.position, :search)
  expect branches(lend(edit pool).job) == [[0, 0, 1], [0, 1]]
  expect branches(lend(edit pool).job) == [[1]]
}

test "a pool made from a finished search is done at once" {
  var search = Search.new(two_bits)
  search.run(each(7, unlimited), (_, _) => {})
  var pool = PathPool.new(search.position, :search)
  expect pool.is_done() and pool.lend() == :done and pool.loans().is_empty()
  expect pool.steps == 0 and pool.take_solution() is none
}

test "a recalled job is lent again under a new number, and can't be recalled twice" {
  var pool = new_pool()
  first = lend(edit pool)
  _ = lend(edit pool)
  pool.recall(1)
  expect pool.recall(each(1, 0, -1, 3)) fails NotOnLoan { .. }
  expect numbers_out(pool) == [2]
  third = lend(edit pool)
  expect third.number == 3 and third.job == first.job
  expect numbers_out(pool) == [3, 2]
}

test "the earliest waiting job is lent whole while another is waiting" {
  var search = Search.new(Word { length: 3 })
  expect search.next(unlimited) == :found
  var pool = PathPool.new(search.position, :search)
  first = lend(edit pool)
  _ = lend(edit pool)
  pool.recall_all()
  expect pool.loans().is_empty()
  expect lend(edit pool).job == first.job and first.job.untried.size == 2
}

test "in search order, solutions are held until the work before them is reported" {
  var pool = new_pool()
  first = turn(lend(edit pool))
  second = turn(lend(edit pool))
  expect second.solutions == [[1, 0], [1, 1]] and second.steps == 3
  pool.accept(second)
  expect pool.take_solution() is none and pool.lend() == :wait

  expect first.solutions == [[0, 0], [0, 1]] and first.steps == 4
  pool.accept(first)
  expect pool.is_done() and pool.lend() == :done and pool.steps == 7
  expect take_all(edit pool) == four_words
}

test "in arrival order, solutions can be taken at once, and the rest stay" {
  var pool = new_pool(order: :arrival)
  first = lend(edit pool)
  pool.accept(turn(lend(edit pool)))
  expect pool.take_solution() == [1, 0]
  pool.accept(turn(first))
  expect take_all(edit pool) == [[1, 1], [0, 0], [0, 1]] and pool.steps == 7
}

test "unfinished work waits again, and holds back the solutions after it" {
  var pool = new_pool()
  first = lend(edit pool)
  pool.accept(turn(lend(edit pool)))
  pool.accept(turn(first, 3))
  expect take_all(edit pool) == [[0, 0]]

  third = turn(lend(edit pool))
  expect third.loan.number == 3 and branches(third.loan.job) == [[0, 1]] and third.steps == 1
  pool.accept(third)
  expect take_all(edit pool) == four_words[1..] and pool.steps == 7
}

test "a turn with no budget leaves its work waiting" {
  var pool = new_pool()
  first = lend(edit pool)
  pool.accept(turn(first, 0))
  expect pool.steps == 0 and pool.loans().is_empty() and pool.take_solution() is none
  expect lend(edit pool).job == first.job
}

test "a repeated report is refused, and so is one on a recalled loan" {
  var pool = new_pool()
  first = lend(edit pool)
  second = turn(lend(edit pool))
  pool.accept(second)
  expect pool.accept(second) fails NotOnLoan { number: 2 }
  expect pool.steps == 3

  pool.recall(1)
  expect pool.accept(turn(first)) fails NotOnLoan { number: 1 }
  third = lend(edit pool)
  expect third.number == 3 and third.job == first.job
  expect pool.accept(turn(first)) fails NotOnLoan { number: 1 }
  pool.accept(turn(third))
  expect take_all(edit pool) == four_words and pool.steps == 7
  expect "{NotOnLoan { number: 1 }}" == "no such loan is out under the number 1"
}

test "later turns may have a tighter bound" {
  var pool = new_pool(Word { length: 3 })
  first = turn(lend(edit pool), 3, Word { length: 3 })
  expect first.solutions.is_empty()
  pool.accept(first)
  finish_pool(edit pool, Word { length: 3, bans: no_zero_at(1) })
  expect take_all(edit pool) == [[0, 1, 0], [0, 1, 1], [1, 1, 0], [1, 1, 1]] and pool.steps == 11
}

test "solutions that were accepted stay, though a later bound rejects them" {
  var pool = new_pool()
  first = lend(edit pool)
  pool.accept(turn(lend(edit pool)))
  pool.accept(turn(first, start: Word { length: 2, bans: no_zero_at(1) }))
  expect take_all(edit pool) == [[0, 1], [1, 0], [1, 1]]
}

test "branch and bound carries its best from turn to turn" {
  var start = Purse { coins: [4, 3, 1], owed: 6 }, steps = List<Int>()
  var pool = PathPool.new(Search.new(start).position, :search)
  while pool.lend() is :loan(loan) {
    report = loan.take_turn_with_edit(start, unlimited, (_, path) => copy path, allow_only_fewer)
    if report.solutions.last() is some(payment) { start.best = payment.size }
    steps.push(report.steps)
    pool.accept(report)
  }

  expect steps == [4, 3, 4] and take_all(edit pool) == [[4, 1, 1], [3, 3]]
}

data Queens { columns: List<Int> = [] }

Queens is Problem {
  fn list_choices(self, edit choices: List<Int>) {
    if @columns.size < 8 { choices.extend([0, 1, 2, 3, 4, 5, 6, 7]) }
  }

  fn allows(self, column: Int) -> Bool {
    for row, other in @columns {
      if other == column or (other - column).abs() == @columns.size - row { return false }
    }

    true
  }

  fn apply(edit self, column: Int) { @columns.push(column) }
  fn undo(edit self, _column: Int) { _ = @columns.pop() }
  fn is_solution(self) -> Bool { @columns.size == 8 }
}

test "eight queens come out in order, though reports are lost and repeated" {
  var pool = PathPool.new(Search.new(Queens {}).position, :search), turns = 0
  while not pool.is_done() {
    while pool.loans().size < 4 and pool.lend() is :loan(_) {}
    for loan in take pool.loans() {
      report = loan.take_turn(Queens {}, 100, (_, path) => copy path)
      turns += 1
      if turns % 3 == 0 {
        pool.recall(loan.number)
      } else {
        pool.accept(report)
        expect pool.accept(report) fails NotOnLoan { .. }
      }
    }
  }

  var unsplit = Search.new(Queens {}), expected = List<List<Int>>()
  unsplit.run(unlimited, (_, path) => expected.push(path))
  boards = take_all(edit pool)
  expect boards == expected and boards.size == 92 and pool.steps == 15_721
  expect boards[0] == [0, 4, 7, 5, 2, 6, 1, 3] and boards[91] == [7, 3, 0, 2, 5, 1, 6, 4]
}
