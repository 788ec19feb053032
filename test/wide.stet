// Takes many short turns under a state that lists a great many choices, and checks the time.
import backtrack { Job, Pool, Problem, Search, unlimited }
import unix

const million = 1_000_000

// It's processor time, so that other programs on the machine count for little.
fn time_used() -> Duration {
  :ok(user, system, _) = Process.resource_usage() else panic("the time couldn't be read")
  Duration.from_ms((user + system) / 1000)
}

// The start lists `width` choices, and allows those from `first_allowed` on. Under each are the
// words of `length` bits.
data Wide { width: Int, first_allowed: Int, length: Int, depth: Int = 0 }

Wide is Problem {
  fn list_choices(self, edit choices: List<Int>) {
    if @depth == 0 {
      for choice in 0..@width { choices.push(choice) }
    } else if @depth <= @length {
      choices.extend([0, 1])
    }
  }

  fn allows(self, choice: Int) -> Bool { @depth > 0 or choice >= @first_allowed }
  fn apply(edit self, _choice: Int) { @depth += 1 }
  fn undo(edit self, _choice: Int) { @depth -= 1 }
  fn is_solution(self) -> Bool { @depth > @length }
}

data Totals { solutions: Int = 0, turns: Int = 0, steps: Int = 0 }

fn check_short_turns(start: Wide, job: Job<Int>, expected: Totals) {
  began = time_used()
  var pool = Pool<Int, List<Int>>.new(job, :search), totals = Totals {}
  while pool.lend() is :loan(loan) {
    pool.accept(loan.take_turn(start, 1000, (_, path) => copy path))
    totals.turns += 1
  }

  while pool.take_solution() is not none { totals.solutions += 1 }
  totals.steps = pool.steps
  if totals != expected { panic("the pool gave {totals}") }

  // It should take a few seconds, and this leaves room for a slow machine.
  spent = time_used() - began
  if spent > 15s { panic("{totals.turns} turns took {spent}") }
}

fn check_wide_jobs() {
  start = Wide { width: million, first_allowed: 0, length: 0 }
  expected = Totals { solutions: million, turns: 1013, steps: million + 1 }
  check_short_turns(start, Search.new(start).position, expected)
}

fn check_tiny_jobs() {
  start = Wide { width: million, first_allowed: million - 1, length: 19 }
  var search = Search.new(start)
  _ = search.next(unlimited)
  expected = Totals { solutions: 524_287, turns: 1058, steps: 1_048_555 }
  check_short_turns(start, search.position, expected)
}

fn main() {
  check_wide_jobs()
  check_tiny_jobs()
}
