// Branch and bound, where what's rejected changes during the search.
import backtrack { Problem, Search, unlimited }
import random

// Pays an amount in fewer than `best` coins.
data Purse { coins: List<Int>, owed: Int, paid: Int = 0, best: Int = 99 }

Purse is Problem {
  fn list_choices(self, edit choices: List<Int>) {
    choices.extend(@coins.filter(coin => coin <= @owed))
  }

  fn allows(self, _choice: Int) -> Bool { @paid + 1 < @best }

  fn apply(edit self, choice: Int) {
    if @paid + 1 >= @best { panic("a rejected branch was entered") }
    @owed -= choice
    @paid += 1
  }

  fn undo(edit self, choice: Int) {
    @owed += choice
    @paid -= 1
  }

  fn is_solution(self) -> Bool { @owed == 0 }
}

test "a tighter bound rejects choices that were already listed" {
  var search = Search.new(Purse { coins: [4, 3, 1], owed: 6 }), payments = List<List<Int>>()
  while search.next(unlimited) is :found {
    payments.push(search.path())
    search.edit_state(purse => purse.best = purse.paid)
  }

  expect payments == [[4, 1, 1], [3, 3]]
}

test "an estimate doesn't enter the search's own path again once a bound rejects it" (seed: Int) {
  var search = Search.new(Purse { coins: [4, 3, 1], owed: 6 }), rng = random.new(seed)
  expect search.next(unlimited) == :found and search.path() == [4, 1, 1]
  search.edit_state(purse => purse.best = purse.paid)
  _ = search.estimate(20, edit rng)
  expect search.path() == [4, 1, 1] and search.state.owed == 0
  expect search.next(unlimited) == :found and search.path() == [3, 3]
}
