// The cases that compare.py times. It runs the one that's named, or with no name it lists them.
import /test/short_turns

type Case = million_numbers | ten_step_turns | one_step_turns | cells | tiny_jobs

fn Case.run(self) {
  match self {
    :million_numbers => short_turns.check_million_numbers()
    :ten_step_turns => short_turns.check_ten_step_turns()
    :one_step_turns => short_turns.check_one_step_turns()
    :cells => short_turns.check_cells()
    :tiny_jobs => short_turns.check_tiny_jobs()
  }
}

fn main() {
  [name] = Env.args() else {
    for case in Case.all { Console.print(case.name) }
    return
  }

  case = Case.from_name("{name}") else panic("there's no case named {name}")
  case.run()
}
