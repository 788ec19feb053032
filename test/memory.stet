// Keeps many jobs that were given away, and checks the most memory that this process has used.
import backtrack { Job, Pool, Problem, Search, unlimited }
import random
import unix

const megabyte = 1_000_000

fn check_peak(limit: Int, what: Str) {
  :ok(_, _, peak) = Process.resource_usage() else panic("the peak couldn't be read")
  if peak > limit {
    panic("{what} took {peak / megabyte} MB, and not under {limit / megabyte}")
  }
}

// Puts things in order, by listing those that aren't used yet.
data Ordering { is_used: List<Bool>, count: Int = 0 }

Ordering is Problem {
  fn list_choices(self, edit choices: List<Int>) {
    for thing, is_used in @is_used {
      if not is_used { choices.push(thing) }
    }
  }

  fn apply(edit self, thing: Int) { (@is_used[thing], @count) = (true, @count + 1) }
  fn undo(edit self, thing: Int) { (@is_used[thing], @count) = (false, @count - 1) }
  fn is_solution(self) -> Bool { @count == @is_used.size }
}

fn check_orderings(splits_a_copy: Bool) {
  var search = Search.new(Ordering { is_used: List.filled(1000, false) }), jobs = List<Job<Int>>()
  _ = search.next(unlimited)
  var position = copy search.position
  if position.untried.size != 499_500 { panic("{position.untried.size} branches are untried") }
  for _ in 0..1000 {
    given = if splits_a_copy { position.split() } else { search.split() }
    jobs.push(given else panic("it didn't split"))
    check_peak(100 * megabyte, "{jobs.size} splits")
  }

  branches = jobs.sum(job => job.untried.size)
  if branches != 94_950 { panic("the jobs have {branches} branches") }
}

// Each level has its own number of choices, and only the last level has solutions.
data Tower { widths: List<Int>, depth: Int = 0 }

Tower is Problem {
  fn list_choices(self, edit choices: List<Int>) {
    for choice in 0..(@widths.get(@depth) else 0) { choices.push(choice) }
  }

  fn apply(edit self, _choice: Int) { @depth += 1 }
  fn undo(edit self, _choice: Int) { @depth -= 1 }
  fn is_solution(self) -> Bool { @depth == @widths.size }
}

// It has up to 200,000 branches at its first solution, on anything from 1 level to 65,536.
fn random_tower(edit rng: random.Rng) -> Tower {
  height = 1 << rng.below(17)
  Tower { widths: List.filled_by(height, _ => 1 + rng.below(200_000 / height)) }
}

// All that has been given away, or has given work away. Nothing is freed, since the peak never
// falls.
data Hoard { jobs: List<Job<Int>> = [], pools: List<Pool<Int, ()>> = [], bytes: Int = 0 }

fn bytes_in(job: Job<Int>) -> Int { 200 + 8 * job.path.size + 16 * job.untried.size }

type Giver = search | any_job | pool

fn Hoard.add_splits(edit self, giver: Giver, edit rng: random.Rng) {
  var search = Search.new(random_tower(edit rng)), jobs = List<Job<Int>>()
  _ = search.next(unlimited)
  match giver {
    :search => while jobs.size < 100 and search.split() is some(job) { jobs.push(job) }
    :any_job => {
      jobs.push(search.position)
      for _ in 0..300 {
        if jobs[rng.below(jobs.size)].split() is some(job) { jobs.push(job) }
      }
    }
    :pool => {
      var pool = Pool<Int, ()>.new(search.position, :search)
      for _ in 0..100 { _ = pool.lend() }
      @bytes += pool.loans().sum(loan => bytes_in(loan.job))
      @pools.push(pool)
    }
  }

  @bytes += jobs.sum(job => bytes_in(job))
  @jobs.append(jobs)
}

// Whatever the search's shape, and whatever is split, jobs take little more than their own size.
fn check_any_splits() {
  var hoard = Hoard {}, rng = random.new(1)
  for round in 0..60 {
    giver = Giver.all[round % 3]
    hoard.add_splits(giver, edit rng)
    check_peak(50 * megabyte + hoard.bytes * 3 / 2, "round {round}, which split {giver},")
  }
}

fn main() {
  check_orderings(false)
  check_orderings(true)
  check_any_splits()
}
