// Branch and bound, where what's rejected changes during the search.
import backtrack { Job, Problem, Search, unlimited }
import random
import ./purse { Purse, allow_only_fewer }
import ./searches { all_but_split, finish, interrupt }
import ./words { Ban, Stroke, Word, ban, branches, strokes }

test "a tighter bound rejects choices that were already listed" {
  var search = Search.new(Purse { coins: [4, 3, 1], owed: 6 }), payments = List<List<Int>>()
  while search.next(unlimited) is :found {
    search.edit_state(allow_only_fewer)
    payments.push(search.path())
  }

  expect payments == [[4, 1, 1], [3, 3]] and search.steps == 11
}

test "an estimate doesn't enter the search's own path again once a bound rejects it" (seed: Int) {
  var search = Search.new(Purse { coins: [4, 3, 1], owed: 6 }), rng = random.new(seed)
  expect search.next(unlimited) == :found and search.path() == [4, 1, 1]
  search.edit_state(allow_only_fewer)
  _ = search.estimate(20, edit rng)
  expect search.path() == [4, 1] and search.state.owed == 1
  expect search.next(unlimited) == :found and search.path() == [3, 3]
}

test "an estimate doesn't count the work that it drops" (seed: Int) {
  var search = Search.new(Purse { coins: [1, 1], owed: 3 }), rng = random.new(seed)
  expect search.next(unlimited) == :found and search.steps == 4
  search.edit_state(purse => purse.best = 2)
  expect search.estimate(6, edit rng).steps == 4.0
  expect search.next(unlimited) == :finished and search.steps == 4 + 4
}

// The recursive branch and bound that everyone writes. It adds each payment that beats the last.
fn plain_payments(coins: [Int], owed: Int, paid: [Int], edit payments: List<List<Int>>) {
  if owed == 0 { payments.push(paid) }
  for coin in coins.filter(coin => coin <= owed) {
    best = payments.last()?.size else 99
    if paid.size + 1 < best {
      plain_payments(coins, owed - coin, paid + [coin], edit payments)
    }
  }
}

type Coin = Int where 1 <= it <= 6
type Coins = List<Coin> where it.size <= 3

test "it agrees with a recursive branch and bound, however often it's resumed" (
  denominations: Coins,
  amount: u8,
) {
  coins = denominations.map(coin => Int(coin))
  owed = Int(amount) % 13
  budget = each(1, 2, 7, unlimited)
  var search = Search.new(Purse { coins, owed }), payments = List<List<Int>>()
  while not search.is_finished() {
    if search.next(budget) is :found {
      payments.push(search.path())
      search.edit_state(allow_only_fewer)
    }

    job = search.position
    search = Search.resume(search.stop(), job)
  }

  var expected = List<List<Int>>()
  plain_payments(coins, owed, [], edit expected)
  expect payments == expected
}

fn found_first(length: Int) -> Search<Word> {
  var search = Search.new(Word { length })
  expect search.next(unlimited) == :found and search.steps == length + 1
  expect search.path() == List.filled(length, 0)
  search
}

test "nothing more is yielded under a first choice that's rejected after it's entered" {
  var search = found_first(2)
  ban(edit search, 0, 0)
  earlier_steps = interrupt(edit search, each(all_but_split))
  expect finish(edit search) == [[1, 0], [1, 1]] and earlier_steps + search.steps == 3 + 3
}

test "the work above a rejected choice is kept" {
  var search = found_first(3)
  ban(edit search, 1, 0)
  earlier_steps = interrupt(edit search, each(all_but_split))
  expect finish(edit search) == [[0, 1, 0], [0, 1, 1], [1, 1, 0], [1, 1, 1]]
  expect earlier_steps + search.steps == 4 + 8
}

test "an edit leaves the solution to be read, and the next call leaves it, even with no budget" {
  var search = found_first(2)
  before = search.position
  ban(edit search, 0, 0)
  expect search.path() == [0, 0] and search.state.bits == [0, 0] and search.position == before
  expect strokes() == [:write(0), :write(0)]

  if each(false, true) {
    search.run(0, (_, _) => panic("a solution was yielded again"))
  } else {
    expect search.next(0) == :paused
  }

  expect search.path().is_empty() and search.state.bits.is_empty() and search.steps == 3
}

test "a split after an edit shares out the work that's still wanted" {
  var search = found_first(3)
  ban(edit search, 1, 0)
  job = search.split() else panic("it didn't split")
  var helper = Search.resume(Word { length: 3, bans: search.state.bans }, job)
  expect finish(edit helper) == [[1, 1, 0], [1, 1, 1]] and helper.steps == 5
  expect finish(edit search) == [[0, 1, 0], [0, 1, 1]] and search.steps == 4 + 3
}

test "a split gives nothing from under a rejected choice, even to a helper without the bound" {
  var search = found_first(4)
  ban(edit search, 1, 0)
  while search.split() is some(job) {
    var helper = Search.resume(Word { length: 4 }, job)
    expect not finish(edit helper).any(word => word[..2] == [0, 0])
  }

  expect finish(edit search).size == 4
}

test "a copy of the position splits the rejected work too, and a resume under the bound drops it" {
  var search = found_first(3)
  ban(edit search, 0, 0)
  var kept = copy search.position, jobs = List<Job<Int>>()
  while kept.split() is some(job) { jobs.push(job) }
  expect jobs.map(branches) == [[[1]], [[0, 1]]] and branches(kept) == [[0, 0, 1]]

  start = search.stop()
  var first = Search.resume(start, jobs[0])
  expect finish(edit first) == [[1, 0, 0], [1, 0, 1], [1, 1, 0], [1, 1, 1]] and first.steps == 7
  for job in [jobs[1], kept] {
    var other = Search.resume(start, job)
    expect finish(edit other).is_empty() and other.steps == 0
  }
}

test "a search is finished if all its work is under the rejected choice" {
  var search = found_first(2)
  expect search.next(unlimited) == :found and search.next(unlimited) == :found
  expect search.path() == [1, 0] and search.steps == 6
  before = strokes().size
  ban(edit search, 0, 1)
  _ = interrupt(edit search, each(all_but_split))
  steps = search.steps
  expect search.next(5) == :finished and search.steps == steps and search.is_finished()
  expect search.state.bits.is_empty() and strokes()[before..] == [:erase(0), :erase(1)]
}

test "the path is undone and applied again just once, however many edits there were" {
  var search = found_first(3)
  for _ in 0..each(1, 5) {
    search.edit_state(_ => {})
  }

  if each(false, true) { _ = search.split() }
  expect search.next(0) == :paused and search.next(0) == :paused
  expect search.path() == [0, 0, 0] and search.steps == 4
  expect strokes()[3..] == List.filled(3, Stroke.erase(0)) + List.filled(3, Stroke.write(0))
  expect search.next(1) == :found and search.path() == [0, 0, 1]
}

test "an edit before the first step doesn't lose a start that's a solution" {
  var search = Search.new(Word { length: 0 })
  ban(edit search, 0, 0)
  earlier_steps = interrupt(edit search, each(all_but_split))
  expect finish(edit search) == [[]] and earlier_steps + search.steps == 1
}

test "dropped work doesn't come back when the bound is loosened" {
  var search = found_first(2)
  ban(edit search, 0, 0)
  expect search.next(0) == :paused
  search.edit_state(word => word.bans.clear())
  expect finish(edit search) == [[1, 0], [1, 1]] and search.steps == 3 + 3
}

// A word whose bound is kept outside its state.
port Censor {
  bans() -> List<Ban>
}

type Lenient {}

Lenient is Censor {
  fn bans(self) -> List<Ban> { [] }
}

with Censor = Lenient {}

data Censored { word: Word }

Censored is Problem {
  fn list_choices(self, edit choices: List<Int>) { @word.list_choices(edit choices) }
  fn allows(self, bit: Int) -> Bool { not Censor.bans().has(Ban { place: @word.bits.size, bit }) }
  fn apply(edit self, bit: Int) { @word.apply(bit) }
  fn undo(edit self, bit: Int) { @word.undo(bit) }
  fn is_solution(self) -> Bool { @word.is_solution() }
}

test "an edit that changes nothing tells a search of a bound outside its state" {
  var search = Search.new(Censored { word: Word { length: 2 } })
  expect search.next(unlimited) == :found
  Censor.bans.answer_next([Ban { place: 0, bit: 0 }])
  search.edit_state(_ => {})
  expect search.next(unlimited) == :found and search.path() == [1, 0]
}

test "a search that's never edited asks about each choice once, and applies it once" {
  var search = Search.new(Censored { word: Word { length: 3 } })
  budget = each(1, 3, unlimited)
  while search.next(budget) is not :finished { _ = search.next(0) }
  expect Censor.bans.calls.size == 14 and strokes().size == 2 * 14

  var giver = Search.new(Censored { word: Word { length: 3 } })
  expect giver.next(unlimited) == :found and giver.split() is not none
  expect Censor.bans.calls.size == 14 + 3 and strokes().size == 2 * 14 + 3
}
