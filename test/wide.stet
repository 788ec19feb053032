// Times turns and resumes under states that list a great many choices.
import backtrack { Job, Problem, Search }
import random
import unix
import ./short_turns

// It's processor time, so that other programs on the machine count for little.
fn time_used() -> Duration {
  :ok(user, system, _) = Process.resource_usage() else panic("the time couldn't be read")
  1us * (user + system)
}

// The turns should take a few seconds, and this leaves room for a slow machine.
fn check_in_time<E>(name: Str, take_turns: fn() fails E) fails E {
  began = time_used()
  take_turns()
  spent = time_used() - began
  if spent > 15s { panic("the turns on {name} took {spent}") }
}

// Lists each level's choices, which are in no particular order and may repeat.
data Levels { choices: List<List<Int>>, depth: Int = 0 }

Levels is Problem {
  fn list_choices(self, edit choices: List<Int>) {
    if @depth == @choices.size { return }
    for choice in @choices[@depth] { choices.push(choice) }
  }

  fn apply(edit self, _choice: Int) { @depth += 1 }
  fn undo(edit self, _choice: Int) { @depth -= 1 }
  fn is_solution(self) -> Bool { false }
}

// Any of its three levels may be wide, and one is sure to be.
fn random_levels(edit rng: random.Rng) -> Levels {
  wide_at = rng.below(3)
  Levels {
    choices: List.filled_by(3, depth => {
      width = if depth == wide_at or rng.chance(0.2) { 200_000 } else { 3 }
      List.filled_by(width, _ => rng.below(2 * width))
    }),
  }
}

// Goes down through every level, and runs on. It's then split, and either part may be kept.
fn random_job(start: Levels, edit rng: random.Rng) -> Job<Int> {
  var search = Search.new(start)
  _ = search.next(4 + rng.below(200_000))
  var job = search.position
  for _ in 0..rng.below(30) {
    if job.split() is some(given) and rng.chance(0.1) { job = given }
  }

  job
}

// The best of five tries, so that a hiccup doesn't count.
fn time_of<E>(work: fn() fails E) -> Duration fails E {
  var best = 1h
  for _ in 0..5 {
    began = time_used()
    for _ in 0..10 { work() }
    best = min(best, time_used() - began)
  }

  best
}

// It does the least that a resume could: it copies the start and the job, and lists the choices
// along the job's path. It returns how much it handled, so that none of that is optimized away.
fn plain_work(start: Levels, job: Job<Int>) -> Int {
  var state = copy start, branches = copy job.untried, listed = List<Int>()
  for depth in 0..=job.path.size {
    state.depth = depth
    state.list_choices(edit listed)
  }

  listed.size + branches.size
}

// Whatever the job, getting to its place costs only a few times the plain work.
fn check_any_resume() {
  var rng = random.new(1), handled = 0
  for round in 0..20 {
    start = random_levels(edit rng)
    job = random_job(start, edit rng)
    plain = time_of(() => handled += plain_work(start, job))
    resumed = time_of(() => handled += Search.resume(start, job).path().size)
    if resumed > plain * 10 + 5ms {
      panic("resumes in round {round} took {resumed}, against {plain}")
    }
  }

  if handled == 0 { panic("nothing was timed") }
}

fn main() {
  check_in_time("a million numbers", () => short_turns.check_million_numbers())
  check_in_time("tiny jobs", () => short_turns.check_tiny_jobs())
  short_turns.check_ten_step_turns()
  short_turns.check_one_step_turns()
  short_turns.check_cells()
  check_any_resume()
}
