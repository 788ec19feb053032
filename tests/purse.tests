// The problem that the tests of branch and bound search.
import backtrack { Problem }

// Pays an amount in fewer than `best` coins. It panics if a rejected branch is entered.
pub data Purse { coins: List<Int>, owed: Int, paid: Int = 0, best: Int = 99 }

pub Purse is Problem {
  fn list_choices(self, edit choices: List<Int>) {
    choices.extend(@coins.filter(coin => coin <= @owed))
  }

  fn allows(self, _coin: Int) -> Bool { @paid + 1 < @best }

  fn apply(edit self, coin: Int) {
    if @paid + 1 >= @best { panic("a rejected branch was entered") }
    (@owed, @paid) = (@owed - coin, @paid + 1)
  }

  fn undo(edit self, coin: Int) { (@owed, @paid) = (@owed + coin, @paid - 1) }
  fn is_solution(self) -> Bool { @owed == 0 }
}

// The edit to make at a solution.
pub fn allow_only_fewer(edit purse: Purse) { purse.best = purse.paid }
