import backtrack { Problem, Search, WrongState, unlimited }
import ./purse { Purse, allow_only_fewer }
import ./words {
  PathPool, Word, branches, lend, new_pool, no_zero_at, numbers_out, strokes, turn, two_bits,
}

test "a turn reports its solutions, its steps and the work that's left" {
  var pool = new_pool()
  loan = lend(edit pool)
  whole = turn(loan)
  expect whole.loan == loan and whole.rest.is_empty()
  expect whole.solutions == [[0, 0], [0, 1]] and whole.steps == 4

  short = turn(loan, 3)
  expect short.solutions == [[0, 0]] and short.steps == 3 and branches(short.rest) == [[0, 1]]

  idle = turn(loan, 0)
  expect idle.solutions.is_empty() and idle.steps == 0 and idle.rest == loan.job
}

test "a turn records what it's asked to, from the state and the path" {
  var pool = new_pool()
  report = lend(edit pool).take_turn(two_bits, unlimited, (word, path) => "{word.bits} {path.size}")
  expect report.solutions == ["[0, 0] 2", "[0, 1] 2"]
}

test "a start's tighter bound drops work, as in a resume" {
  var pool = new_pool(Word { length: 3 })
  report = turn(lend(edit pool), start: Word { length: 3, bans: no_zero_at(1) })
  expect report.solutions == [[0, 1, 0], [0, 1, 1]] and report.steps == 6
}

test "an edit after a turn's last step still drops the work that it rejects" {
  start = Word { length: 3 }
  var pool = new_pool(start)
  report = lend(edit pool)
    .take_turn_with_edit(start, 4, (word, _) => word.bans.size, word => word.bans = no_zero_at(1))
  expect report.solutions == [0] and report.steps == 4 and branches(report.rest) == [[0, 1]]
}

test "a turn makes its edit after every solution" {
  start = Purse { coins: [1, 2, 3], owed: 6 }
  var pool = PathPool.new(Search.new(start).position, :search)
  loan = lend(edit pool)
  expect loan.number == 1 and branches(loan.job) == [[], [1]]
  report = loan.take_turn_with_edit(start, unlimited, (_, path) => copy path, allow_only_fewer)
  expect report.solutions == [[1, 1, 1, 1, 1, 1], [1, 1, 1, 1, 2], [1, 1, 1, 3], [1, 2, 3]]
  expect report.steps == 26 and report.rest.is_empty()
}

// It can't be copied, and a turn doesn't need it to be.
unique type UniqueWord { word: Word, bits: List<Int> = [0, 1] }

UniqueWord is Problem {
  fn list_choices(self, edit choices: List<Int>) {
    if not @word.is_solution() { choices.extend(@bits) }
  }

  fn apply(edit self, bit: Int) { @word.apply(bit) }
  fn undo(edit self, bit: Int) { @word.undo(bit) }
  fn is_solution(self) -> Bool { @word.is_solution() }
}

test "a turn keeps to its budget, and undoes its choices in reverse order before it ends" {
  var pool = new_pool(Word { length: 3 })
  loan = lend(edit pool)
  start = UniqueWord { word: Word { length: 3 } }
  budget = each(0..=9)
  report = if each(false, true) {
    loan.take_turn(start, budget, (_, _) => true)
  } else {
    loan.take_turn_with_edit(start, budget, (_, _) => true, _ => {})
  }

  expect report.steps == min(budget, 8) and report.rest.is_empty() == (budget >= 8)
  var in_force = List<Int>()
  for stroke in strokes() {
    match stroke {
      :write(bit) => in_force.push(bit)
      :erase(bit) => { expect in_force.pop() == bit }
    }
  }

  expect in_force.is_empty()
}

test "a turn with no edit applies each choice once" {
  var pool = new_pool()
  _ = lend(edit pool).take_turn(UniqueWord { word: two_bits }, unlimited, (_, _) => true)
  expect strokes() == [:write(0), :write(0), :erase(0), :write(1), :erase(1), :erase(0)]
}

test "a wrong start is refused, and the loan stays out" {
  var pool = new_pool()
  _ = lend(edit pool)
  loan = lend(edit pool)
  start = UniqueWord { word: two_bits, bits: [0] }
  if each(false, true) {
    expect loan.take_turn(start, unlimited, (_, _) => true) fails WrongState { depth: 0 }
  } else {
    expect loan.take_turn_with_edit(start, unlimited, (_, _) => true, _ => {}) fails WrongState {
      depth: 0,
    }
  }

  expect numbers_out(pool) == [1, 2]
}
