// The cases that compare.py times. It runs the one that's named, or with no name it lists them.
import backtrack { Search, unlimited }
import random
import /test/fan { Fan }
import /test/short_turns
import ./resumes { Kind, Shape }

type Case =
  | million_numbers
  | ten_step_turns
  | one_step_turns
  | cells
  | tiny_jobs
  | narrow_turns
  | long_turns
  | one_run
  | edits
  | estimates

fn Case.run(self) {
  match self {
    :million_numbers => short_turns.check_million_numbers()
    :ten_step_turns => short_turns.check_ten_step_turns()
    :one_step_turns => short_turns.check_one_step_turns()
    :cells => short_turns.check_cells()
    :tiny_jobs => short_turns.check_tiny_jobs()
    :narrow_turns => Console.print("{short_turns.take_turns(words(18), 1, 19)}")
    :long_turns => Console.print("{short_turns.take_turns(words(24), 100_000, 25)}")
    :one_run => {
      var search = words(25), found = 0
      search.run(unlimited, (_, _) => found += 1)
      Console.print("{found}")
    }
    :edits => {
      var search = words(23)
      while search.next(unlimited) is :found {
        search.edit_state(_ => {})
      }

      Console.print("{search.steps}")
    }
    :estimates => {
      var search = words(22), rng = random.new(1), total = 0.0
      _ = search.next(unlimited)
      for _ in 0..1_000_000 { total += search.estimate(1, edit rng).steps }
      Console.print("{total}")
    }
  }
}

fn words(bits: Size) -> Search<Fan> { Search.new(Fan { width: 1, length: bits }) }

// A resume's name is its shape and its kind of choice, as in whole/cells.
fn run(name: Str) {
  if Case.from_name(name) is some(case) { return case.run() }
  (shape, kind) = name.cut('/')
  resumes.run(
    Shape.from_name(shape) else panic("there's no case named {name}"),
    Kind.from_name(kind else "") else panic("there's no case named {name}"),
  )
}

fn main() {
  if Env.args() is [name] { return run("{name}") }
  for case in Case.all { Console.print(case.name) }
  for shape in Shape.all {
    for kind in Kind.all { Console.print("{shape.name}/{kind.name}") }
  }
}
