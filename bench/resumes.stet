// Resumes a job of each shape, with each kind of choice. A turn begins with a resume, whose check
// of the job can be fast for one of these and slow for another.
import backtrack { Problem, Search }
import /test/short_turns { Cell }

// How a job's choices lie among those that the state lists, and how many resumes to time.
pub table Shape | rounds: Size {
  whole         | 5000
  last_few      | 40_000
  spaced        | 8000
  repeated      | 8000
  reordered     | 800
  deep          | 1000
}

pub type Kind = numbers | cells | texts

const width = 20_000

// Lists each level's choices.
data Levels<Choice: Owned> { choices: List<List<Choice>>, depth: Int = 0 }

Levels<Choice: Owned + Copy + Key> is Problem {
  fn list_choices(self, edit choices: List<Choice>) {
    if @depth < @choices.size { choices.extend(@choices[@depth]) }
  }

  fn apply(edit self, _choice: Choice) { @depth += 1 }
  fn undo(edit self, _choice: Choice) { @depth -= 1 }
  fn is_solution(self) -> Bool { false }
}

// The job is what's left after `steps` in the levels `searched`. It's resumed in those `listed`.
data Plan { searched: List<List<Int>>, steps: Size, listed: List<List<Int>> }

fn Shape.plan(self) -> Plan {
  all = List.filled_by(width, n => n)
  match self {
    :whole => Plan { searched: [all], steps: 1, listed: [all] }
    :last_few => Plan { searched: [all], steps: width - 10, listed: [all] }
    :spaced => Plan { searched: [all.filter(n => n % 2 == 0)], steps: 1, listed: [all] }
    :reordered => Plan { searched: [all], steps: 1, listed: [all.reversed()] }
    :repeated => {
      digits = all.map(n => n * n % 1013 % 10)
      Plan { searched: [digits], steps: width / 2, listed: [digits] }
    }
    :deep => {
      levels = List.filled(width / 4, copy all[..4])
      Plan { searched: levels, steps: levels.size, listed: levels }
    }
  }
}

pub fn run(shape: Shape, kind: Kind) {
  match kind {
    :numbers => resume_often(shape, shape.rounds, n => n)
    :cells => resume_often(shape, shape.rounds, n => Cell { row: n / 100, column: n % 100 })
    :texts => resume_often(shape, shape.rounds / 10, n => "the choice with the number {n}")
  }
}

fn resume_often<Choice: Owned + Copy + Key>(shape: Shape, rounds: Size, choice: fn(Int) -> Choice) {
  plan = shape.plan()
  var search = Search.new(Levels { choices: plan.searched.map(level => level.map(choice)) })
  _ = search.next(plan.steps)

  var start = Levels { choices: plan.listed.map(level => level.map(choice)) }
  for _ in 0..rounds {
    resumed = Search.resume(start, search.position)
    if resumed.position.untried.size != search.position.untried.size { panic("work was lost") }
    start = resumed.stop()
  }
}
