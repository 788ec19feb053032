// Keeps many jobs that were given away, and checks the most memory that this process has used.
import backtrack { Job, Problem, Search, unlimited }
import unix

const megabyte = 1_000_000

fn check_peak(limit: Int, what: Str) {
  :ok(_, _, peak) = Process.resource_usage() else panic("the peak couldn't be read")
  if peak > limit {
    panic("{what} took {peak / megabyte} MB, and not under {limit / megabyte}")
  }
}

// Puts things in order, by listing those that aren't used yet.
data Ordering { is_used: List<Bool>, count: Int = 0 }

Ordering is Problem {
  fn list_choices(self, edit choices: List<Int>) {
    for thing, is_used in @is_used {
      if not is_used { choices.push(thing) }
    }
  }

  fn apply(edit self, thing: Int) { (@is_used[thing], @count) = (true, @count + 1) }
  fn undo(edit self, thing: Int) { (@is_used[thing], @count) = (false, @count - 1) }
  fn is_solution(self) -> Bool { @count == @is_used.size }
}

fn check_orderings(splits_a_copy: Bool) {
  var search = Search.new(Ordering { is_used: List.filled(1000, false) }), jobs = List<Job<Int>>()
  _ = search.next(unlimited)
  var position = copy search.position
  if position.untried.size != 499_500 { panic("{position.untried.size} branches are untried") }
  for _ in 0..1000 {
    given = if splits_a_copy { position.split() } else { search.split() }
    jobs.push(given else panic("it didn't split"))
    check_peak(100 * megabyte, "{jobs.size} splits")
  }

  branches = jobs.sum(job => job.untried.size)
  if branches != 94_950 { panic("the jobs have {branches} branches") }
}

fn main() {
  check_orderings(false)
  check_orderings(true)
}
