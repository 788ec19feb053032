// Proves that a pool gives each solution once, in order, and totals the steps, whatever becomes of
// its loans and reports. Each call leaves alone what the pool has yet to give, apart from taking a
// solution, which removes the first.

part of proved

pub type PathPool = Pool<Int, List<Int>>

// `lend` has a worker take a turn too. Its report is kept for good, so that it can be delivered at
// any later time, any number of times, or never. `restart` goes back to any save, with any number
// or none.
pub type Event =
  | lend(Budget)
  | deliver(Size)
  | recall(Int)
  | recall_all
  | take_solution
  | save
  | restart(Size, Int?)

pub data Books { pool: PathPool, taken: List<List<Int>> = [] }

pub fn run_pool(
  puzzle: Puzzle,
  job: Job<Int>,
  order: SolutionOrder,
  events: [Event],
  height: Int,
  target: [Int],
) -> Books {
  proved require puzzle.ends_by(height) and puzzle.fits(job)
  spec all = puzzle.solutions_of(job, height)

  // In search order, what's been taken is always the beginning of the job's solutions.
  claim succeeds
    and (order is :arrival
      or (result.taken.size <= all.size and result.taken == all[..result.taken.size]))

  // In either order, no solution is taken more often than the job has it.
  claim succeeds and result.taken.count_of(target) <= all.count_of(target)

  // A pool that's done has every solution that hasn't been taken, and all of the job's steps.
  claim if succeeds and result.pool.is_done() {
    given = result.taken + result.pool.ready.items()
    given.count_of(target) == all.count_of(target)
      and (order is :arrival or given == all)
      and result.pool.steps == puzzle.steps_of(job, height).size
  }

  var books = Books { pool: new_pool(job, order, puzzle, height) }
  var saves = List<Books>(), reports = List<Report<Int, List<Int>>>()
  for event in events {
    invariant puzzle.balances(books, job, order, height, target)
    invariant every save in saves { puzzle.balances(save, job, order, height, target) }
    invariant every report in reports { puzzle.bears_out(report, height) }

    match event {
      :lend(budget) => if lend_keeps_solutions(edit books.pool, puzzle, height) is :loan(loan) {
        reports.push(take_turn(loan, puzzle, budget, height))
      }
      :deliver(pick) => if pick < reports.size {
        accept_keeps_solutions(edit books.pool, reports[pick], puzzle, height, target)
      }
      :recall(number) => recall_keeps_solutions(edit books.pool, number, puzzle, height)
      :recall_all => recall_all_keeps_solutions(edit books.pool, puzzle, height)
      :take_solution => if take_solution(edit books.pool, puzzle, height) is some(path) {
        books.taken.push(path)
      }
      :save => saves.push(books)
      :restart(pick, number) => if pick < saves.size {
        books = saves[pick]
        if number is some(given) { books.pool.restart(given) }
      }
    }
  }

  books
}

// What's been taken and what's to come are together the job's solutions, and likewise for steps.
spec fn Puzzle.balances(
  self,
  books: Books,
  job: Job<Int>,
  order: SolutionOrder,
  height: Int,
  target: [Int],
) -> Bool {
  given = books.taken + @to_come(books.pool, height)
  books.pool.order == order
    and @fits_all(books.pool)
    and given.count_of(target) == @solutions_of(job, height).count_of(target)
    and (order is :arrival or given == @solutions_of(job, height))
    and @final_steps(books.pool, height) == @steps_of(job, height).size
}

spec fn Puzzle.fits_all(self, pool: PathPool) -> Bool {
  every piece in pool.pieces { @fits(piece.job) }
}

// The solutions that the pool has yet to give, whether or not they've been found.
spec fn Puzzle.to_come(self, pool: PathPool, height: Int) -> [List<Int>] {
  pool.ready.items() + @solutions_in(pool.pieces, height)
}

spec fn Puzzle.solutions_in(self, pieces: [Piece<Int, List<Int>>], height: Int) -> [List<Int>] {
  pieces.flat_map(piece => @solutions_of(piece.job, height) + piece.held.items())
}

spec fn Puzzle.final_steps(self, pool: PathPool, height: Int) -> Int {
  pool.steps + @steps_in(pool.pieces, height)
}

spec fn Puzzle.steps_in(self, pieces: [Piece<Int, List<Int>>], height: Int) -> Int {
  pieces.sum(piece => @steps_of(piece.job, height).size)
}

// The two pools have the same solutions to come, in the same order, and will total the same steps.
spec fn Puzzle.owes_alike(self, a: PathPool, b: PathPool, height: Int) -> Bool {
  a.order == b.order
    and @to_come(a, height) == @to_come(b, height)
    and @final_steps(a, height) == @final_steps(b, height)
}

fn new_pool(job: Job<Int>, order: SolutionOrder, puzzle: Puzzle, height: Int) -> PathPool {
  proved require puzzle.fits(job)
  claim result.order == order and puzzle.fits_all(result)
  claim puzzle.to_come(result, height) == puzzle.solutions_of(job, height)
  claim puzzle.final_steps(result, height) == puzzle.steps_of(job, height).size

  Pool.new(job, order)
}

// These four show that a call leaves alone the solutions to come, and the steps that they'll total.
fn lend_keeps_solutions(edit pool: PathPool, puzzle: Puzzle, height: Int) -> Offer<Int> {
  proved require puzzle.fits_all(pool)
  claim puzzle.fits_all(pool) and puzzle.owes_alike(pool, old pool, height)
  claim if result is :loan(loan) { puzzle.fits(loan.job) }

  spec before = pool.pieces
  offer = pool.lend()
  proof if offer is :loan(_) and before.find_where(piece => piece.loan_number is none) is some(at) {
    after = pool.pieces
    if after.size == before.size {
      same_work(puzzle, before, after, height)
    } else {
      prove after.size == before.size + 1
      prove identical(after[..at], before[..at])
      prove identical(after[at + 2..], before[at + 1..])
      prove after[at].held.items().is_empty()
        and after[at + 1].held.items() == before[at].held.items()
      halves_add_up(puzzle, before[at].job, after[at].job, after[at + 1].job, height)
      around_one(puzzle, before, at, height)
      around_one(puzzle, after, at, height)
      around_one(puzzle, after[at + 1..], 0, height)
      prove puzzle.steps_in(before, height) == puzzle.steps_in(after, height)
    }
  }

  offer
}

// A report that's refused is dropped.
fn accept_keeps_solutions(
  edit pool: PathPool,
  report: Report<Int, List<Int>>,
  puzzle: Puzzle,
  height: Int,
  target: [Int],
) {
  proved require puzzle.fits_all(pool) and puzzle.bears_out(report, height)
  claim puzzle.fits_all(pool) and pool.order == old pool.order
  claim puzzle.final_steps(pool, height) == puzzle.final_steps(old pool, height)
  claim puzzle.to_come(pool, height).count_of(target)
    == puzzle.to_come(old pool, height).count_of(target)
  claim pool.order is :arrival or puzzle.to_come(pool, height) == puzzle.to_come(old pool, height)

  spec before = pool.pieces
  spec ready = pool.ready.items()
  pool.accept(report) catch _ { return }
  proof if before.find_where(piece => piece.loan_number == report.loan.number) is some(at) {
    after = pool.pieces
    prove before[at].job == report.loan.job
    found = report.solutions + if report.rest.is_empty() { before[at].held.items() } else { [] }
    prove puzzle.solutions_in(before[at..], height)
        == found + puzzle.solutions_in(after[at..], height) by {
      around_one(puzzle, before[at..], 0, height)
      if report.rest.is_empty() {
        empty_job_has_nothing(puzzle, report.rest, height)
      } else {
        prove identical(after[at + 1..], before[at + 1..])
        around_one(puzzle, after[at..], 0, height)
      }
    }

    cut_at(puzzle, before, at, height)
    cut_at(puzzle, after, at, height)
    if at == 0 or pool.order is :arrival {
      prove pool.ready.items() == ready + found
      prove identical(after[..at], before[..at])
    } else {
      prove pool.ready.items() == ready
      prove identical(after[..at - 1], before[..at - 1])
      around_one(puzzle, after[..at], at - 1, height)
      prove puzzle.solutions_in(after[..at], height)
        == puzzle.solutions_in(before[..at], height) + found
    }
  }
}

fn recall_keeps_solutions(edit pool: PathPool, number: Int, puzzle: Puzzle, height: Int) {
  proved require puzzle.fits_all(pool)
  claim puzzle.fits_all(pool) and puzzle.owes_alike(pool, old pool, height)

  spec before = pool.pieces
  pool.recall(number) catch _ {}
  proof same_work(puzzle, before, pool.pieces, height)
}

fn recall_all_keeps_solutions(edit pool: PathPool, puzzle: Puzzle, height: Int) {
  proved require puzzle.fits_all(pool)
  claim puzzle.fits_all(pool) and puzzle.owes_alike(pool, old pool, height)

  pool.recall_all()
}

fn take_solution(edit pool: PathPool, puzzle: Puzzle, height: Int) -> List<Int>? {
  claim (result is none) == (old pool.ready).is_empty()
  claim identical(pool.pieces, old pool.pieces)
    and pool.order == old pool.order
    and pool.steps == old pool.steps
  claim puzzle.to_come(old pool, height)
    == (if result is some(path) { [path] } else { [] }) + puzzle.to_come(pool, height)

  pool.take_solution()
}
