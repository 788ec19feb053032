// The wide problem that the scripts share.
import backtrack { Problem }

// The start lists `width` choices, and allows those from `first_allowed` on. Under each are the
// words of `length` bits. A full word is a solution, and so is any other if it `can_be_short`.
pub data Fan {
  width: Int,
  length: Int,
  first_allowed: Int = 0,
  can_be_short: Bool = false,
  depth: Int = 0,
}

pub Fan is Problem {
  fn list_choices(self, edit choices: List<Int>) {
    if @depth == 0 {
      for choice in 0..@width { choices.push(choice) }
    } else if @depth <= @length {
      choices.extend([0, 1])
    }
  }

  fn allows(self, choice: Int) -> Bool { @depth > 0 or choice >= @first_allowed }
  fn apply(edit self, _choice: Int) { @depth += 1 }
  fn undo(edit self, _choice: Int) { @depth -= 1 }
  fn is_solution(self) -> Bool {
    @depth > if @can_be_short { 0 } else { @length }
  }
}
