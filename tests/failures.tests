// A pool whose reports are lost, late and repeated, and which restarts from any save.
import backtrack { Job, Loan, NotOnLoan, Offer, Problem, Search, SolutionOrder, unlimited }
import bytes
import json
import random
import tasks
import ./maze { Maze, Shape, plain_search }
import ./words { PathPool, PathReport, take_all }

// The model keeps jobs and untaken solutions in one list. In search order, a solution goes where it
// was found, and in arrival order it goes at the end.
type Entry = waiting(Job<Int>) | lent(Int, Job<Int>) | solution(List<Int>)

data Model { order: SolutionOrder, entries: List<Entry>, loans_made: Int = 0, steps: Int = 0 }

fn Model.lend(edit self) -> (Int, Job<Int>)? {
  at = try @entries.find_where(entry => entry is :waiting(_))
  :waiting(whole) = @entries.remove(at) else panic("it isn't waiting")
  var job = whole
  if not @entries.any(entry => entry is :waiting(_)) and job.split() is some(later) {
    @entries.insert(at, :waiting(later))
  }

  @loans_made += 1
  @entries.insert(at, :lent(@loans_made, job))
  (@loans_made, job)
}

fn Model.accept(edit self, report: PathReport) -> Bool {
  at = @entries.find(:lent(report.loan.number, report.loan.job)) else return false
  found = report.solutions.map(path => Entry.solution(path))
  rest: List<Entry> = if report.rest.is_empty() { [] } else { [:waiting(report.rest)] }
  @steps += report.steps
  @entries = match @order {
    :search => @entries[..at] + found + rest + @entries[at + 1..]
    :arrival => @entries[..at] + rest + @entries[at + 1..] + found
  }

  true
}

fn Model.recall(edit self, number: Int) -> Bool {
  for at, entry in copy @entries {
    if entry is :lent(lent, job) and lent == number {
      @entries[at] = :waiting(job)
      return true
    }
  }

  false
}

fn Model.take_solution(edit self) -> List<Int>? {
  at = if @order is :search { 0 } else { try @entries.find_where(entry => entry is :solution(_)) }
  :solution(path) = copy try @entries.get(at) else return none
  @entries.remove(at)
  path
}

fn Model.loans(self) -> List<(Int, Job<Int>)> {
  @entries.filter_map(entry => if entry is :lent(number, job) { (number, job) } else { none })
}

data Run { pool: PathPool, model: Model, taken: List<List<Int>> = [] }

fn Run.lend(edit self) -> Loan<Int>? {
  offer = @pool.lend()
  (number, job) = @model.lend() else {
    expect offer == if @model.loans().is_empty() { :done } else { :wait }
    return none
  }

  :loan(loan) = offer else panic("nothing was lent")
  expect loan.number == number and loan.job == job
  loan
}

fn Run.deliver(edit self, report: PathReport) {
  before = copy @pool
  if @model.accept(report) { return @pool.accept(report) }
  expect @pool.accept(report) fails NotOnLoan { .. }
  expect @pool == before
}

fn Run.recall(edit self, number: Int) {
  before = copy @pool
  if @model.recall(number) { return @pool.recall(number) }
  expect @pool.recall(number) fails NotOnLoan { .. }
  expect @pool == before
}

fn Run.take_solution(edit self) -> Bool {
  solution = @pool.take_solution()
  expect solution == @model.take_solution()
  @taken.push(solution else return false)
  true
}

// A report is never forgotten, so it may arrive at any later time, and even after a restart.
fn act_at_random(edit run: Run, edit reports: List<PathReport>, start: Maze, edit rng: random.Rng) {
  match rng.below(20) {
    0..=6 => if run.lend() is some(loan) {
      reports.push(loan.take_turn(start, rng.below(6), (_, path) => copy path))
    }
    7..=13 => if rng.choice(reports.last_items(6)) is some(report) { run.deliver(report) }
    14 => if rng.choice(reports) is some(report) { run.deliver(report) }
    15 | 16 => run.recall(run.model.loans_made + 1 - rng.below(8))
    17 | 18 => _ = run.take_solution()
    else => recall_all(edit run)
  }
}

fn recall_all(edit run: Run) {
  run.pool.recall_all()
  for (number, _) in run.model.loans() { _ = run.model.recall(number) }
}

test "whatever fails, a pool agrees with a plain list, and gives each solution once" (
  shape: Shape,
  order: SolutionOrder,
  seed: Int,
) {
  start = Maze { shape }
  whole = plain_search(shape)
  job = Search.new(start).position
  var run = Run { pool: PathPool.new(job, order), model: Model { order, entries: [:waiting(job)] } }
  var saves: List<Run> = [run], reports = List<PathReport>(), rng = random.new(seed)
  for _ in 0..rng.below(200) {
    act_at_random(edit run, edit reports, start, edit rng)
    expect run.pool.loans().map(loan => (Int(loan.number), loan.job)) == run.model.loans()
    expect run.pool.steps == run.model.steps
    expect order is :arrival or run.taken == whole.solutions.first_items(run.taken.size)

    if rng.chance(0.1) {
      pool = json.decode<PathPool>(json.encode(run.pool))
      expect pool == run.pool and bytes.try_decode<PathPool>(bytes.encode(pool)) == pool
      saves.push(Run { ..run, pool })
    }

    if rng.chance(0.03) {
      run = copy saves[saves.size - 1 - rng.below(min(saves.size, 3))]
    }
  }

  recall_all(edit run)
  while run.lend() is some(loan) {
    run.deliver(loan.take_turn(start, unlimited, (_, path) => copy path))
  }

  while run.take_solution() {}
  expect run.pool.is_done() and run.pool.steps == whole.steps
  expect run.taken.sorted() == whole.solutions.sorted()
  expect order is :arrival or run.taken == whole.solutions
}

// Each undo turns the order of its choices, and 0 is listed twice.
data Wheel { bits: List<Int> = [], turns: Int = 0 }

Wheel is Problem {
  fn list_choices(self, edit choices: List<Int>) {
    if @bits.size < 3 { choices.extend([0, 0, 1, 0, 0][@turns % 3..][..3]) }
  }

  fn apply(edit self, bit: Int) { @bits.push(bit) }

  fn undo(edit self, _bit: Int) {
    _ = @bits.pop()
    @turns += 1
  }

  fn is_solution(self) -> Bool { @bits.size == 3 }
}

test "a state whose choices vary in order, or repeat, still gets every solution once" (
  order: SolutionOrder,
  seed: Int,
) {
  var unsplit = Search.new(Wheel {}), expected = List<List<Int>>(), rng = random.new(seed)
  var pool = PathPool.new(unsplit.position, order)
  unsplit.run(unlimited, (_, path) => expected.push(path))
  while not pool.is_done() {
    for _ in 0..3 { _ = pool.lend() }
    loan = rng.choice(pool.loans()) else panic("no loan is out")
    pool.accept(loan.take_turn(Wheel { turns: rng.below(3) }, rng.below(4), (_, path) => copy path))
    pool = json.decode<PathPool>(json.encode(pool))
  }

  expect take_all(edit pool).sorted() == expected.sorted() and expected.size == 27
  expect pool.steps == unsplit.steps
}

shared port Books = Desk { lend, hand_in, recall_all, pool }

type Desk { books: PathPool }

fn Desk.lend(edit self) -> Offer<Int> { @books.lend() }

fn Desk.hand_in(edit self, take report: PathReport) {
  @books.accept(report) catch NotOnLoan(_) {}
}

fn Desk.recall_all(edit self) { @books.recall_all() }
fn Desk.pool(self) -> PathPool { @books }

// A worker with nothing to do soon gives up on the others, who may only be slow.
fn work(start: Maze, seed: Int) {
  var rng = random.new(seed)
  loop {
    match Books.lend() {
      :done => return
      :wait => if tasks.sleep(1s) is :woke and rng.chance(0.3) { Books.recall_all() }
      :loan(loan) => {
        report = loan.take_turn(start, 4, (_, path) => copy path)
        _ = tasks.sleep(1s * rng.below(3))
        for _ in 0..rng.below(3) { Books.hand_in(report) }
      }
    }
  }
}

test "workers that act at the same time lose and repeat nothing" {
  start = Maze { shape: Shape { seed: 1, height: 4 } }
  with Books = Desk { books: PathPool.new(Search.new(start).position, :search) } {
    simulate(only: [], () => _ = tasks.map_index(3, worker => work(start, worker)))
    var pool = Books.pool()
    whole = plain_search(start.shape)
    expect take_all(edit pool) == whole.solutions and pool.steps == whole.steps
  }
}
