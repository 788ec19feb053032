// Pools that take short turns under a wide state. Each panics if its totals are wrong.
import backtrack { Pool, Problem, Search, unlimited }
import ./fan { Fan }

const million = 1_000_000

pub data Totals { turns: Int = 0, steps: Int = 0, solutions: Int = 0 }

// Has one worker finish what's left of the search. Each solution should be `depth` choices deep.
pub fn take_turns<P: Problem + Owned + Copy>(
  take search: Search<P>,
  budget: Size,
  depth: Size,
) -> Totals {
  var pool = Pool<P.Choice, Int>.new(search.position, :search), totals = Totals {}
  start = search.stop()
  while pool.lend() is :loan(loan) {
    pool.accept(loan.take_turn(start, budget, (_, path) => path.size))
    totals.turns += 1
    while pool.take_solution() is some(length) {
      if length != depth { panic("a solution has {length} choices") }
      totals.solutions += 1
    }
  }

  Totals { ..totals, steps: pool.steps }
}

fn Totals.check(self, expected: Totals) {
  if self != expected { panic("the pool gave {self}, and not {expected}") }
}

pub fn check_million_numbers() {
  take_turns(Search.new(Fan { width: million, length: 0 }), 1000, 1)
    .check(Totals { turns: 1013, steps: million + 1, solutions: million })
}

pub fn check_ten_step_turns() {
  take_turns(Search.new(Fan { width: 100_000, length: 0 }), 10, 1)
    .check(Totals { turns: 10_010, steps: 100_001, solutions: 100_000 })
}

pub fn check_one_step_turns() {
  take_turns(Search.new(Fan { width: 30_000, length: 0 }), 1, 1)
    .check(Totals { turns: 30_001, steps: 30_001, solutions: 30_000 })
}

pub data Cell { row: Int, column: Int }

// The start lists its cells row by row, and each is a solution.
data Grid { rows: Int, columns: Int, is_chosen: Bool = false }

Grid is Problem {
  fn list_choices(self, edit choices: List<Cell>) {
    if @is_chosen { return }
    for row in 0..@rows {
      for column in 0..@columns { choices.push(Cell { row, column }) }
    }
  }

  fn apply(edit self, _cell: Cell) { @is_chosen = true }
  fn undo(edit self, _cell: Cell) { @is_chosen = false }
  fn is_solution(self) -> Bool { @is_chosen }
}

pub fn check_cells() {
  take_turns(Search.new(Grid { rows: 100, columns: 1000 }), 20, 1)
    .check(Totals { turns: 5011, steps: 100_001, solutions: 100_000 })
}

pub fn check_tiny_jobs() {
  var search = Search.new(Fan { width: million, length: 19, first_allowed: million - 1 })
  _ = search.next(unlimited)
  take_turns(search, 1000, 20).check(Totals { turns: 1058, steps: 1_048_555, solutions: 524_287 })
}
