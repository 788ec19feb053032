import backtrack { NotOnLoan, Pool, Search, unlimited }
import ./words { Word, branches, lend, new_pool, numbers_out, two_bits }

test "the only waiting job is split before it's lent, and a worker waits once all are out" {
  var pool = new_pool()
  first = lend(edit pool)
  second = lend(edit pool)
  expect first.number == 1 and branches(first.job) == [[], [0]]
  expect second.number == 2 and branches(second.job) == [[1]]
  expect pool.lend() == :wait and not pool.is_done()
  expect pool.loans() == [first, second]
}

test "a pool can be made from a search that's under way" {
  var search = Search.new(Word { length: 3 })
  expect search.next(unlimited) == :found
  var pool = Pool.new(search.position)
  expect branches(lend(edit pool).job) == [[0, 0, 1], [0, 1]]
  expect branches(lend(edit pool).job) == [[1]]
}

test "a pool made from a finished search is done at once" {
  var search = Search.new(two_bits)
  search.run(each(7, unlimited), (_, _) => {})
  var pool = Pool.new(search.position)
  expect pool.is_done() and pool.lend() == :done and pool.loans().is_empty()
}

test "a recalled job is lent again under a new number, and can't be recalled twice" {
  var pool = new_pool()
  first = lend(edit pool)
  _ = lend(edit pool)
  pool.recall(1)
  expect pool.recall(each(1, 0, -1, 3)) fails NotOnLoan { .. }
  expect numbers_out(pool) == [2]
  third = lend(edit pool)
  expect third.number == 3 and third.job == first.job
  expect numbers_out(pool) == [3, 2]
}

test "the earliest waiting job is lent whole while another is waiting" {
  var search = Search.new(Word { length: 3 })
  expect search.next(unlimited) == :found
  var pool = Pool.new(search.position)
  first = lend(edit pool)
  _ = lend(edit pool)
  pool.recall_all()
  expect pool.loans().is_empty()
  expect lend(edit pool).job == first.job and first.job.untried.size == 2
}
