// Times turns and resumes under states that list a great many choices.
import backtrack { Job, Pool, Problem, Search, unlimited }
import random
import unix
import ./fan { Fan }

const million = 1_000_000

// It's processor time, so that other programs on the machine count for little.
fn time_used() -> Duration {
  :ok(user, system, _) = Process.resource_usage() else panic("the time couldn't be read")
  1us * (user + system)
}

data Totals { solutions: Int = 0, turns: Int = 0, steps: Int = 0 }

fn check_short_turns(start: Fan, job: Job<Int>, expected: Totals) {
  began = time_used()
  var pool = Pool<Int, List<Int>>.new(job, :search), totals = Totals {}
  while pool.lend() is :loan(loan) {
    pool.accept(loan.take_turn(start, 1000, (_, path) => copy path))
    totals.turns += 1
  }

  while pool.take_solution() is not none { totals.solutions += 1 }
  totals.steps = pool.steps
  if totals != expected { panic("the pool gave {totals}") }

  // It should take a few seconds, and this leaves room for a slow machine.
  spent = time_used() - began
  if spent > 15s { panic("{totals.turns} turns took {spent}") }
}

fn check_wide_jobs() {
  start = Fan { width: million, length: 0 }
  expected = Totals { solutions: million, turns: 1013, steps: million + 1 }
  check_short_turns(start, Search.new(start).position, expected)
}

fn check_tiny_jobs() {
  start = Fan { width: million, length: 19, first_allowed: million - 1 }
  var search = Search.new(start)
  _ = search.next(unlimited)
  expected = Totals { solutions: 524_287, turns: 1058, steps: 1_048_555 }
  check_short_turns(start, search.position, expected)
}

// Lists each level's choices, which are in no particular order and may repeat.
data Levels { choices: List<List<Int>>, depth: Int = 0 }

Levels is Problem {
  fn list_choices(self, edit choices: List<Int>) {
    if @depth == @choices.size { return }
    for choice in @choices[@depth] { choices.push(choice) }
  }

  fn apply(edit self, _choice: Int) { @depth += 1 }
  fn undo(edit self, _choice: Int) { @depth -= 1 }
  fn is_solution(self) -> Bool { false }
}

// Any of its three levels may be wide, and one is sure to be.
fn random_levels(edit rng: random.Rng) -> Levels {
  wide_at = rng.below(3)
  Levels {
    choices: List.filled_by(3, depth => {
      width = if depth == wide_at or rng.chance(0.2) { 200_000 } else { 3 }
      List.filled_by(width, _ => rng.below(2 * width))
    }),
  }
}

// Goes down through every level, and runs on. It's then split, and either part may be kept.
fn random_job(start: Levels, edit rng: random.Rng) -> Job<Int> {
  var search = Search.new(start)
  _ = search.next(4 + rng.below(200_000))
  var job = search.position
  for _ in 0..rng.below(30) {
    if job.split() is some(given) and rng.chance(0.1) { job = given }
  }

  job
}

// The best of five tries, so that a hiccup doesn't count.
fn time_of<E>(work: fn() fails E) -> Duration fails E {
  var best = 1h
  for _ in 0..5 {
    began = time_used()
    for _ in 0..10 { work() }
    best = min(best, time_used() - began)
  }

  best
}

// It does the least that a resume could: it copies the start and the job, and lists the choices
// along the job's path. It returns how much it handled, so that none of that is optimized away.
fn plain_work(start: Levels, job: Job<Int>) -> Int {
  var state = copy start, branches = copy job.untried, listed = List<Int>()
  for depth in 0..=job.path.size {
    state.depth = depth
    state.list_choices(edit listed)
  }

  listed.size + branches.size
}

// Whatever the job, getting to its place costs only a few times the plain work.
fn check_any_resume() {
  var rng = random.new(1), handled = 0
  for round in 0..20 {
    start = random_levels(edit rng)
    job = random_job(start, edit rng)
    plain = time_of(() => handled += plain_work(start, job))
    resumed = time_of(() => handled += Search.resume(start, job).path().size)
    if resumed > plain * 10 + 5ms {
      panic("resumes in round {round} took {resumed}, against {plain}")
    }
  }

  if handled == 0 { panic("nothing was timed") }
}

fn main() {
  check_wide_jobs()
  check_tiny_jobs()
  check_any_resume()
}
