// Branch and bound, where what's rejected changes during the search.
import backtrack { Problem, Search, unlimited }
import random

// Pays an amount in fewer than `best` coins.
data Purse { coins: List<Int>, owed: Int, paid: Int = 0, best: Int = 99 }

Purse is Problem {
  fn list_choices(self, edit choices: List<Int>) {
    choices.extend(@coins.filter(coin => coin <= @owed))
  }

  fn allows(self, _choice: Int) -> Bool { @paid + 1 < @best }

  fn apply(edit self, choice: Int) {
    if @paid + 1 >= @best { panic("a rejected branch was entered") }
    @owed -= choice
    @paid += 1
  }

  fn undo(edit self, choice: Int) {
    @owed += choice
    @paid -= 1
  }

  fn is_solution(self) -> Bool { @owed == 0 }
}

test "a tighter bound rejects choices that were already listed" {
  var search = Search.new(Purse { coins: [4, 3, 1], owed: 6 }), payments = List<List<Int>>()
  while search.next(unlimited) is :found {
    payments.push(search.path())
    search.edit_state(purse => purse.best = purse.paid)
  }

  expect payments == [[4, 1, 1], [3, 3]]
}

test "an estimate doesn't enter the search's own path again once a bound rejects it" (seed: Int) {
  var search = Search.new(Purse { coins: [4, 3, 1], owed: 6 }), rng = random.new(seed)
  expect search.next(unlimited) == :found and search.path() == [4, 1, 1]
  search.edit_state(purse => purse.best = purse.paid)
  _ = search.estimate(20, edit rng)
  expect search.path() == [4, 1] and search.state.owed == 1
  expect search.next(unlimited) == :found and search.path() == [3, 3]
}

test "an estimate doesn't count the work that it drops" (seed: Int) {
  var search = Search.new(Purse { coins: [1, 1], owed: 3 }), rng = random.new(seed)
  expect search.next(unlimited) == :found and search.steps == 4
  search.edit_state(purse => purse.best = 2)
  expect search.estimate(6, edit rng).steps == 4.0
  expect search.next(unlimited) == :finished and search.steps == 4 + 4
}

// The recursive branch and bound that everyone writes. It adds each payment that beats the last.
fn plain_payments(coins: [Int], owed: Int, paid: [Int], edit payments: List<List<Int>>) {
  if owed == 0 { payments.push(paid) }
  for coin in coins.filter(coin => coin <= owed) {
    best = payments.last()?.size else 99
    if paid.size + 1 < best {
      plain_payments(coins, owed - coin, paid + [coin], edit payments)
    }
  }
}

type Coin = Int where 1 <= it <= 6
type Coins = List<Coin> where it.size <= 3

test "it agrees with a recursive branch and bound, however often it's resumed" (
  denominations: Coins,
  amount: u8,
) {
  coins = denominations.map(coin => Int(coin))
  owed = Int(amount) % 13
  budget = each(1, 2, 7, unlimited)
  var search = Search.new(Purse { coins, owed }), payments = List<List<Int>>()
  while not search.is_finished() {
    if search.next(budget) is :found {
      payments.push(search.path())
      search.edit_state(purse => purse.best = purse.paid)
    }

    job = search.position
    search = Search.resume(search.stop(), job)
  }

  var expected = List<List<Int>>()
  plain_payments(coins, owed, [], edit expected)
  expect payments == expected
}

// NOTES.md asks the owner whether these two should agree.
test "a search goes on under a choice that's rejected after it's entered, but a resume doesn't" {
  var search = Search.new(Word {}), words = List<List<Int>>()
  expect search.next(2) == :paused and search.path() == [0]
  search.edit_state(word => word.is_zero_first_banned = true)
  should_resume = each(false, true)
  if should_resume {
    job = search.position
    search = Search.resume(search.stop(), job)
  }

  search.run(unlimited, (_, path) => words.push(path))
  expect words.size == if should_resume { 2 } else { 4 }
  expect words.last_items(2) == [[1, 0], [1, 1]]
}

// A word of two bits.
data Word { length: Int = 0, is_zero_first_banned: Bool = false }

Word is Problem {
  fn list_choices(self, edit choices: List<Int>) {
    if @length < 2 { choices.extend([0, 1]) }
  }

  fn allows(self, bit: Int) -> Bool { not (@is_zero_first_banned and @length == 0 and bit == 0) }
  fn apply(edit self, _bit: Int) { @length += 1 }
  fn undo(edit self, _bit: Int) { @length -= 1 }
  fn is_solution(self) -> Bool { @length == 2 }
}
