// Pools, loans and reports as JSON and bytes.
import backtrack { Loan, NotOnLoan, Pool, Search, SolutionOrder }
import bytes { Bytes }
import codec
import json { Json }
import random
import ./formats { ForgedJob, Format, reread }
import ./words {
  PathPool, PathReport, Word, ban, branches, every_word, finish_pool, four_words, lend, new_pool,
  numbers_out, search_up_to, take_all, turn, two_bits,
}

test "a saved pool has its total and its untaken solutions" {
  var pool = new_pool()
  first = lend(edit pool)
  pool.accept(turn(lend(edit pool)))
  pool.accept(turn(first, 3))
  expect take_all(edit pool) == [[0, 0]]
  pool.accept(turn(lend(edit pool)))
  expect pool.take_solution() == [0, 1]

  var restarted = reread(pool, each(Format.all))
  expect restarted.is_done() and restarted.steps == 7
  expect take_all(edit restarted) == [[1, 0], [1, 1]]
}

test "after a restart, a report on another job with the same number is refused" {
  var pool = new_pool()
  _ = lend(edit pool)
  _ = lend(edit pool)
  var restarted = reread(pool, each(Format.all))
  pool.recall(2)
  stale = lend(edit pool)
  expect stale.number == 3 and branches(stale.job) == [[1]]

  expect numbers_out(restarted) == [1, 2]
  restarted.recall_all()
  third = lend(edit restarted)
  expect third.number == 3 and branches(third.job) == [[], [0]]
  before = copy restarted
  expect restarted.accept(turn(stale)) fails NotOnLoan { number: 3 }
  expect restarted == before

  restarted.accept(turn(third))
  finish_pool(edit restarted)
  expect take_all(edit restarted) == four_words and restarted.steps == 7
}

test "a job that has left the place that a skip means goes through a pool as JSON" {
  var search = search_up_to(every_word, [0]), rng = random.new(1)
  ban(edit search, 0, 0)
  _ = search.estimate(1, edit rng)
  expect search.position.has_left_stop

  var pool = reread(PathPool.new(search.position, :search), :json)
  loan = reread(lend(edit pool), :json)
  expect pool.lend() == :wait
  pool.accept(reread(turn(loan, start: search.stop()), :json))
  expect pool.is_done() and pool.steps == 3 and take_all(edit pool) == [[1], [1, 0], [1, 1]]
}

test "a solution may be recorded as none" {
  var pool = Pool<Int, Int?>.new(Search.new(two_bits).position, :search)
  while pool.lend() is :loan(loan) {
    pool.accept(loan.take_turn(two_bits, 2, (_, path) => path.find(1)))
  }

  expect json.decode<Pool<Int, Int?>>(json.encode(pool)) == pool
  expect bytes.try_decode<Pool<Int, Int?>>(bytes.encode(pool)) == pool
  var taken = List<Int?>()
  while pool.take_solution() is some(first_one) { taken.push(first_one) }
  expect taken == [none, 1, 0, 0]
}

// It has a solution that's ready, a loan, one that's held back, and a job that's waiting.
fn busy_pool() -> PathPool {
  var pool = new_pool()
  first = lend(edit pool)
  pool.accept(turn(lend(edit pool), 2))
  pool.accept(turn(first, 3))
  _ = lend(edit pool)
  pool
}

const saved_pool = `{"order":"search","steps":5,"loans_made":3,"ready":[[0,0]],"pieces":[`
  + `{"job":{"is_start_due":false,"path":[0,0],"untried":[{"depth":1,"choice":1}]},`
  + `"loan_number":3,"held":[[1,0]]},`
  + `{"job":{"is_start_due":false,"path":[1,0],"untried":[{"depth":1,"choice":1}]},"held":[]}]}`

const saved_loan =
  `{"number":3,"job":{"is_start_due":false,"path":[0,0],"untried":[{"depth":1,"choice":1}]}}`

const saved_report = `{"loan":`
  + saved_loan
  + `,"solutions":[[0,1]],"steps":1,`
  + `"rest":{"is_start_due":false,"path":[],"untried":[]}}`

test "the saved forms stay the same, and a restarted pool accepts a report from before" {
  pool = busy_pool()
  loan = pool.loans()[0]
  expect json.encode(pool) == saved_pool and json.encode(loan) == saved_loan
  expect json.encode(turn(loan)) == saved_report
  expect codec.hex(bytes.encode(pool))
    == "86df30bb63019dfaa6d0af81fea204188b0fa008f281fe036142010084901abb384b54b1c9a1029f6025d5"
      + "01010000420000e0e06084901abb384b54b1c9a1029f6025d501010000420100e0c09aa8056142000003e0"
  expect codec.hex(bytes.encode(turn(loan)))
    == "8440525c8f019d2ad76142000183766b08f281fe0384901abb384b54b1c9a1029f6025d501010000420000"
      + "e00184901abb384b54b1c960000040"

  expect json.decode<Loan<Int>>(saved_loan) == loan
  expect bytes.try_decode<Loan<Int>>(bytes.encode(loan)) == loan
  expect bytes.try_decode<PathReport>(bytes.encode(turn(loan))) == turn(loan)
  var restarted = json.decode<PathPool>(saved_pool)
  restarted.accept(json.decode<PathReport>(saved_report))
  finish_pool(edit restarted)
  expect take_all(edit restarted) == four_words and restarted.steps == 7
}

test "restart numbers are saved under the same name in a pool and its loans" {
  var pool = new_pool(Word { length: 0 })
  pool.restart(7)
  job = `{"is_start_due":true,"path":[],"untried":[]}`
  expect json.encode(lend(edit pool)) == `{"number":1,"job":` + job + `,"restart_number":7}`
  expect json.encode(pool)
    == `{"order":"search","steps":0,"loans_made":1,"restart_number":7,"ready":[],"pieces":[{"job":`
      + job
      + `,"loan_number":1,"restart_number":7,"held":[]}]}`
}

fn from_hex(text: Str) -> List<u8> { codec.from_hex(text) else panic("it isn't hex") }

test "a pool, a loan and a report in their first byte form still open" {
  pool = "85df30bb63019dfaa6d0afa203188b0fa008f2036142010083901abb38b1c9a1029f6025d5010100420000"
    + "e06083901abb38b1c9a1029f6025d5010100420100c09aa8056142000003"
  loan = "82766b08f20383901abb38b1c9a1029f6025d5010100420000"
  report = "8440525c8f019d2ad761420001{loan}0183901abb38b1c9600040"
  expect bytes.try_decode<PathPool>(from_hex(pool)) == busy_pool()
  expect bytes.try_decode<Loan<Int>>(from_hex(loan)) == busy_pool().loans()[0]
  expect bytes.try_decode<PathReport>(from_hex(report)) == turn(busy_pool().loans()[0])
}

// These have a pool's saved form, and none of its rules.
data ForgedPool is Json, Bytes {
  order: SolutionOrder,
  steps: Int,
  loans_made: Int,
  restart_number: Int?,
  ready: List<List<Int>>,
  pieces: List<ForgedPiece>,
}

data ForgedPiece { job: ForgedJob, loan_number: Int?, restart_number: Int?, held: List<List<Int>> }

test "a pool that contradicts itself can't be read, as JSON or as bytes" {
  var forged = json.decode<ForgedPool>(saved_pool)
  expect bytes.try_decode<PathPool>(bytes.encode(forged)) == busy_pool()
  start = ForgedJob { is_start_due: true, path: [], untried: [] }
  complaint = match each(0..13) {
    0 => {
      forged.pieces[1].loan_number = 3
      "two loans with one number"
    }
    1 => {
      forged.loans_made = 2
      "a loan that it hasn't made"
    }
    2 => {
      forged.pieces[0].loan_number = 0
      "loan_number"
    }
    3 => {
      forged.loans_made = -1
      "loans_made"
    }
    4 => {
      forged.steps = -1
      "steps"
    }
    5 => {
      forged.steps = 1
      "more solutions than steps"
    }
    6 => {
      forged.order = :arrival
      "holds solutions back"
    }
    7 => {
      forged.pieces[each(0, 1)].job.untried.clear()
      "a job with no work"
    }
    8 => {
      forged.pieces[1].job.path.clear()
      "a branch beyond its path"
    }
    9 => {
      forged.pieces[1].job = start
      "work before its start"
    }
    10 => {
      forged.pieces[0].restart_number = 7
      "a stray restart number"
    }
    11 => {
      forged.restart_number = 7
      forged.pieces[1].restart_number = 7
      "a stray restart number"
    }
    else => {
      forged.pieces[0].job = start
      "a solution before its start"
    }
  }

  expect json.decode<PathPool>(json.encode(forged)) fails error and "{error}".contains(complaint)
  expect bytes.try_decode<PathPool>(bytes.encode(forged)) is none
}

test "a pool that has lost a field can't be read" {
  field = each("order", "steps", "loans_made", "ready", "pieces", "job", "held")
  expect json.try_decode<PathPool>(saved_pool.replace(field, "other")) is none
}

test "a loan or a report that contradicts itself can't be read" {
  expect json.try_decode<Loan<Int>>(saved_loan.replace("3", "0")) is none
  expect json.try_decode<Loan<Int>>(saved_loan.replace(`{"depth":1,"choice":1}`, "")) is none
  (good, bad) = each(
    (`"steps":1`, `"steps":0`),
    (`"steps":1`, `"steps":-1`),
    (`false,"path":[]`, `true,"path":[]`),
    (`"number":3`, `"number":0`),
  )
  expect json.try_decode<PathReport>(saved_report.replace(good, bad)) is none
}
