// Counts the ways to place N queens so that none attacks another. It finds one solution, saves the
// search as JSON, and then has a pool share the rest of the work among all the cores.
import backtrack { Job, Loan, Pool, Problem, Search, unlimited }
import cores
import json
import random

// A board has 2N - 1 diagonals each way, and they have to fit in the bits of a u64.
type BoardSize = Int where 1 <= it <= 32

// A choice is the column for the next row's queen. The masks have a bit for each line under attack.
type Board { size: BoardSize, row: Int = 0, columns: u64 = 0, rising: u64 = 0, falling: u64 = 0 }

Board is Problem {
  fn list_choices(self, edit choices: List<Int>) {
    if @row == @size { return }
    for column in 0..@size { choices.push(column) }
  }

  fn allows(self, column: Int) -> Bool {
    attacks = (@columns >> column) | (@rising >> (column + @row)) | (@falling >> @fall(column))
    (attacks & 1) == 0
  }

  fn apply(edit self, column: Int) {
    @toggle(column)
    @row += 1
  }

  fn undo(edit self, column: Int) {
    @row -= 1
    @toggle(column)
  }

  fn is_solution(self) -> Bool { @row == @size }
}

fn Board.fall(self, column: Int) -> Int { column + @size - 1 - @row }

fn Board.toggle(edit self, column: Int) {
  @columns ^= u64(1) << column
  @rising ^= u64(1) << (column + @row)
  @falling ^= u64(1) << @fall(column)
}

const steps_per_turn = 1_000_000

data Total { solutions: Int, steps: Int }

// The solutions are only counted, so nothing is recorded of them, and their order doesn't matter.
fn finish_on_all_cores(start: Board, job: Job<Int>) -> Total {
  var pool = Pool<Int, ()>.new(job, :arrival), loans = List<Loan<Int>>(), solutions = 0
  borrow(edit pool, edit loans)
  while not pool.is_done() {
    reports = cores.map(loans, loan => loan.take_turn(start, steps_per_turn, (_, _) => ()))
    loans.clear()

    // A pool only splits a job when no other is waiting, so it's asked after each report.
    for report in take reports {
      pool.accept(report)
      borrow(edit pool, edit loans)
    }

    while pool.take_solution() is not none { solutions += 1 }
  }

  Total { solutions, steps: pool.steps }
}

// There are several loans for each core, since some will end early.
fn borrow(edit pool: Pool<Int, ()>, edit loans: List<Loan<Int>>) {
  while loans.size < 8 * cores.count() and pool.lend() is :loan(loan) { loans.push(loan) }
}

fn draw(columns: [Int]) {
  for column in columns {
    Console.print(". ".repeat(column) + "Q" + " .".repeat(columns.size - column - 1))
  }
}

fn show_search(start: Board) {
  var search = Search.new(start), rng = random.new(1)
  if search.next(unlimited) is not :found { return Console.print("There's no solution.") }
  Console.print("The first solution took {search.steps.with_commas()} steps:")
  draw(search.path())

  saved = json.encode(search.position)
  Console.print("The search is paused, and its position is {saved.size} bytes of JSON.")
  left = search.estimate(10_000, edit rng)
  Console.print("Estimated: {left.solutions.to_fixed(0)} more in {left.steps.to_fixed(0)} steps")

  rest = finish_on_all_cores(start, json.decode<Job<Int>>(saved))
  Console.print("Found:     {rest.solutions} more in {rest.steps} steps")
}

fn board_size() -> BoardSize? {
  match Env.args() {
    [] => 12
    [word] => BoardSize.of(try word.to_int())
    else => none
  }
}

fn main() -> u8 {
  size = board_size() else {
    Log.line("give one board size, from 1 to 32")
    return 2
  }

  show_search(Board { size })
  0
}
