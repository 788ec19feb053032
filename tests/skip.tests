// Skipping what's under the place where a search stands.
import backtrack { Job, Problem, Search, unlimited }
import json
import random
import ./maze { Answer, Maze, Shape }
import ./searches { Interlude, all_but_split, finish, interrupt }
import ./words { PathPool, Word, ban, branches, every_word, search_up_to, strokes, take_all }

test "a skip drops a solution's extensions, and leaves the solution to be read" {
  var search = search_up_to(every_word, [0])
  expect search.skip() == 2
  expect search.path() == [0] and search.state.bits == [0] and search.steps == 2
  expect strokes() == [:write(0)]
  expect search.skip() == 0
  expect finish(edit search) == [[1], [1, 0], [1, 1]] and search.steps == 5
}

data Unwelcome {}

test "after a visit fails, a skip drops that solution's extensions" {
  var search = Search.new(every_word)
  expect search.run(unlimited, (_, path) => if path == [0] { fail Unwelcome {} }) fails Unwelcome {}
  expect search.skip() == 2
  expect finish(edit search) == [[1], [1, 0], [1, 1]] and search.steps == 5
}

test "a skip at a dead end drops nothing, and one of the last branches finishes the search" {
  var search = search_up_to(every_word, [0, 0])
  expect search.skip() == 0
  expect search.next(unlimited) == :found and search.path() == [0, 1]
  expect search.next(unlimited) == :found and search.path() == [1]
  before = strokes()
  expect search.skip() == 2 and search.is_finished() and search.steps == 5
  expect strokes() == before
  expect search.next(unlimited) == :finished and strokes() == before + [:erase(1)]
  expect search.skip() == 0 and search.steps == 5
}

test "after a skip before the first step, the start is still looked at" {
  var search = Search.new(every_word)
  expect search.skip() == 2 and not search.is_finished()
  expect finish(edit search) == [[]] and search.steps == 1
}

test "a skip after a pause drops what's under the place where it paused" {
  var search = Search.new(Word { length: 3 })
  expect search.next(3) == :paused and search.path() == [0, 0]
  expect search.skip() == 2
  expect finish(edit search) == [[0, 1, 0], [0, 1, 1], [1, 0, 0], [1, 0, 1], [1, 1, 0], [1, 1, 1]]
  expect search.steps == 13
}

// Two places with three choices each. 1 is rejected in the second.
data Pair { digits: List<Int> = [], no_first_zero: Bool = false }

Pair is Problem {
  fn list_choices(self, edit choices: List<Int>) {
    if @digits.size < 2 { choices.extend([0, 1, 2]) }
  }

  fn allows(self, digit: Int) -> Bool {
    if @digits.is_empty() { digit != 0 or not @no_first_zero } else { digit != 1 }
  }

  fn apply(edit self, digit: Int) { @digits.push(digit) }
  fn undo(edit self, _digit: Int) { _ = @digits.pop() }
  fn is_solution(self) -> Bool { @digits.size == 2 }
}

test "a skip doesn't count the choices that were already tried" {
  var search = Search.new(Pair {})
  expect search.next(3) == :found and search.path() == [0, 0]
  expect search.next(1) == :paused and search.path() == [0] and search.steps == 4
  expect search.skip() == 1
  expect finish(edit search) == [[1, 0], [1, 2], [2, 0], [2, 2]] and search.steps == 12
}

test "a skip counts the choices that would be rejected" {
  var search = Search.new(Pair {})
  expect search.next(2) == :paused and search.path() == [0]
  expect search.skip() == 3
}

// Picks weights in falling order, to reach a total of 7 or more that's less than `best`.
data Scale { weights: List<Int>, picked: List<Int> = [], best: Int = 99 }

Scale is Problem {
  fn list_choices(self, edit choices: List<Int>) {
    choices.extend(@weights.filter(weight => @picked.all(earlier => weight < earlier)))
  }

  fn allows(self, weight: Int) -> Bool { @picked.sum() + weight < @best }
  fn apply(edit self, weight: Int) { @picked.push(weight) }
  fn undo(edit self, _weight: Int) { _ = @picked.pop() }
  fn is_solution(self) -> Bool { @picked.sum() >= 7 }
}

test "skipping after each solution gives just those that extend no other" {
  start = Scale { weights: [5, 4, 3, 2] }
  var whole = Search.new(start)
  expect finish(edit whole).size == 9 and whole.steps == 16

  var search = Search.new(start), found = List<List<Int>>(), dropped = List<Int>()
  while search.next(unlimited) is :found {
    dropped.push(search.skip())
    found.push(search.path())
  }

  expect found == [[5, 4], [5, 3], [5, 2], [4, 3]] and search.steps == 11
  expect dropped == [2, 1, 0, 1]
}

test "the dropped work isn't in a saved position, whether it's resumed or pooled" {
  var search = search_up_to(every_word, [0])
  expect search.skip() == 2 and search.skip() == 0
  job = json.decode<Job<Int>>(json.encode(search.position))

  var resumed = Search.resume(every_word, job)
  expect finish(edit resumed) == [[1], [1, 0], [1, 1]] and resumed.steps == 3

  var pool = PathPool.new(job, :search)
  while pool.lend() is :loan(loan) {
    pool.accept(loan.take_turn(every_word, unlimited, (_, path) => copy path))
  }

  expect take_all(edit pool) == [[1], [1, 0], [1, 1]] and pool.steps == 3
}

test "an estimate doesn't count the dropped work" (seed: Int) {
  var search = search_up_to(every_word, [0]), rng = random.new(seed)
  expect search.skip() == 2
  estimate = search.estimate(4, edit rng)
  expect estimate.steps == 3.0 and estimate.solutions == 3.0
}

test "a skip neither drops nor counts the branches that were given away" {
  var search = search_up_to(every_word, [1])
  job = search.split() else panic("it didn't split")
  expect search.skip() == 1 and search.is_finished()
  expect branches(job) == [[1, 1]]
}

test "a skip stays under a choice that an edit has rejected, and the next call still leaves it" {
  var search = Search.new(Word { length: 3 })
  expect search.next(3) == :paused
  ban(edit search, 0, 0)
  expect search.skip() == 2 and search.path() == [0, 0] and search.state.bits == [0, 0]
  expect finish(edit search) == [[1, 0, 0], [1, 0, 1], [1, 1, 0], [1, 1, 1]]
}

test "once `next` has left a rejected choice, a skip is of its new place" {
  var search = search_up_to(every_word, [0, 0])
  ban(edit search, 1, 0)
  _ = search.next(0)
  expect search.path() == [0] and search.skip() == 1
  expect finish(edit search) == [[1], [1, 1]]
}

fn rejected_at_zero() -> Search<Word> {
  var search = search_up_to(every_word, [0])
  ban(edit search, 0, 0)
  search
}

test "a skip drops nothing once an estimate, a split or a resume has left its place" {
  var search = rejected_at_zero(), earlier_steps = 0
  interludes = List.filled_by(3, _ => each(Interlude.all))
  for interlude in interludes { earlier_steps += interrupt(edit search, interlude) }
  is_in_place = interludes.all(interlude => interlude is :nothing)
  expect search.skip() == (if is_in_place { 2 } else { 0 }) and search.skip() == 0
  expect finish(edit search) == [[1], [1, 0], [1, 1]] and earlier_steps + search.steps == 5
}

test "asking for solutions with no budget moves the place that a skip means" {
  var search = rejected_at_zero()
  _ = interrupt(edit search, each(Interlude.all))
  if each(false, true) {
    expect search.next(0) == :paused
  } else {
    search.run(0, (_, _) => {})
  }

  _ = interrupt(edit search, each(Interlude.all))
  expect search.path().is_empty() and search.skip() == 1
  expect finish(edit search).is_empty()
}

test "an estimate or a resume that leaves nothing doesn't change what a skip drops" {
  var search = search_up_to(every_word, [0])
  _ = interrupt(edit search, each(all_but_split))
  expect search.skip() == 2
}

test "a skip on a job that was given away drops its branches, wherever its giver stopped" {
  var search = Search.new(Pair {})
  expect search.next(2) == :paused and search.path() == [0]
  search.edit_state(pair => pair.no_first_zero = true)
  job = search.split() else panic("it didn't split")
  var helper = Search.resume(Pair {}, job)
  expect helper.skip() == 1 and helper.is_finished()
  expect search.skip() == 0 and branches(search.position) == [[1]]
}

test "an estimate or a resume before each skip doesn't lose the best answer" {
  var search = Search.new(Scale { weights: [5, 4, 2] }), totals = List<Int>()
  while search.next(unlimited) is :found {
    totals.push(search.path().sum())
    search.edit_state(scale => scale.best = scale.picked.sum())
    _ = interrupt(edit search, each(all_but_split))
    _ = search.skip()
  }

  expect totals == [9, 7]
}

// `seal` rejects a choice on the way to the place that a skip means.
type Request = run(u8) | seal(u8) | skip

// Makes the requests, and then finishes. `between` is called before each, and returns any steps
// that the search has stopped counting.
fn answer_to<E>(
  shape: Shape,
  requests: [Request],
  between: fn(edit Search<Maze>) -> Int fails E,
) -> Answer fails E {
  var search = Search.new(Maze { shape }), answer = Answer {}
  var stopped_at = List<Int>()
  for request in requests {
    answer.steps += between(edit search)
    match request {
      :run(budget) => {
        search.run(Int(budget) % 9, (_, path) => answer.solutions.push(path))
        stopped_at = search.path()
      }
      :seal(depth) => search.edit_state(maze => {
        _ = maze.sealed.add(stopped_at.first_items(1 + Int(depth) % 6))
      })
      :skip => _ = search.skip()
    }
  }

  answer.solutions.extend(finish(edit search))
  Answer { ..answer, steps: answer.steps + search.steps }
}

test "wherever it skips, estimates and resumes change neither its solutions nor its steps" (
  shape: Shape,
  requests: List<Request>,
  seed: Int,
) {
  var rng = random.new(seed)
  interludes: List<Interlude> = [:estimate, :resume_from_json, :resume_from_bytes]
  interrupted = answer_to(shape, requests, (edit search) => {
    var steps = 0
    for _ in 0..rng.below(3) { steps += interrupt(edit search, interludes[rng.below(3)]) }
    steps
  })

  expect interrupted == answer_to(shape, requests, _ => 0)
}

// Lists the choice 0 twice, in each of two places. Every state is a solution.
data Stutter { depth: Int = 0 }

Stutter is Problem {
  fn list_choices(self, edit choices: List<Int>) {
    if @depth < 2 { choices.extend([0, 0]) }
  }

  fn apply(edit self, _choice: Int) { @depth += 1 }
  fn undo(edit self, _choice: Int) { @depth -= 1 }
  fn is_solution(self) -> Bool { true }
}

test "a skip under a choice that's listed twice leaves its other branch" {
  var search = Search.new(Stutter {})
  search.run(2, (_, _) => {})
  expect search.path() == [0] and search.skip() == 2
  expect finish(edit search) == [[0], [0, 0], [0, 0]]
}
