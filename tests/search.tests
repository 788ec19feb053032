import backtrack { Problem, Search, unlimited }
import ./maze { Maze, Shape, plain_search }
import ./searches { finish }

test "the mazes are large and varied enough to test with" {
  answers = List.filled_by(40, seed => plain_search(Shape { seed: u16(seed), height: 6 }))
  expect answers.count(answer => answer.solutions.size > 50) > 20
  expect answers.any(answer => answer.solutions.has([]))
}

test "it yields what a recursive search does, in the same order" (shape: Shape) {
  var search = Search.new(Maze { shape })
  expected = plain_search(shape)
  expect finish(edit search) == expected.solutions
  expect search.steps == expected.steps
  expect search.state == Maze { shape }
  expect search.next(unlimited) == :finished
}

test "at each solution, the state is the one that the path leads to" (shape: Shape) {
  var search = Search.new(Maze { shape })
  while search.next(unlimited) is :found { expect search.state.trail == search.path() }
}

test "pausing changes nothing, and each call keeps to its budget" (
  shape: Shape,
  budgets: List<u8>,
) {
  var search = Search.new(Maze { shape }), solutions = List<List<Int>>()
  for budget in budgets.map(n => Int(n) % 5) {
    before = search.steps
    match search.next(budget) {
      :found => solutions.push(search.path())
      :paused => expect search.steps == before + budget and not search.is_finished()
      :finished => expect search.is_finished() and search.path().is_empty()
    }

    expect search.steps <= before + budget
    expect search.path() == search.state.trail
  }

  expect solutions + finish(edit search) == plain_search(shape).solutions
}

test "stopping partway gives the starting state back" (shape: Shape, budget: u8) {
  var search = Search.new(Maze { shape })
  while search.steps < budget and search.next(1) is not :finished {}
  expect search.stop() == Maze { shape }
}

// Counts upward forever, by the strides that it's given. Every multiple of `goal` is a solution.
data Counter { strides: List<Int>, goal: Int, total: Int = 0 }

Counter is Problem {
  fn list_choices(self, edit choices: List<Int>) { choices.extend(@strides) }
  fn apply(edit self, choice: Int) { @total += choice }
  fn undo(edit self, choice: Int) { @total -= choice }
  fn is_solution(self) -> Bool { @total % @goal == 0 }
}

test "a start with no choices can be a solution" {
  var search = Search.new(Counter { strides: [], goal: 1 })
  expect search.next(0) == :paused
  expect search.next(1) == :found and search.path().is_empty()
  expect search.next(0) == :finished
}

test "an endless search pauses, and can go deeper than a call stack" {
  var search = Search.new(Counter { strides: [1, 2], goal: 200_000, total: 1 })
  expect search.next(1000) == :paused
  expect search.next(unlimited) == :found and search.path().size == 199_999
  expect search.stop().total == 1
}

test "stopping undoes a path of any length" {
  for length in 0..300 {
    var search = Search.new(Counter { strides: [1, 2], goal: 1000, total: 1 })
    expect search.next(1 + length) == :paused and search.path().size == length
    expect search.stop().total == 1
  }
}

test "run spends one budget across all that it finds" (shape: Shape, size: u8) {
  budget = Int(size) + 1
  expected = plain_search(shape)
  var search = Search.new(Maze { shape }), solutions = List<List<Int>>()
  while not search.is_finished() {
    before = search.steps
    search.run(budget, (maze, path) => {
      expect maze.trail == path
      solutions.push(path)
    })

    expect search.steps == min(before + budget, expected.steps)
  }

  expect solutions == expected.solutions
  expect search.state == Maze { shape }
}

data Seen { total: Int }

test "when visit fails, the search stays on that solution and then carries on after it" {
  var search = Search.new(Counter { strides: [1], goal: 3, total: 1 })
  expect search.run(99, (counter, _) => fail Seen { total: counter.total }) fails Seen { total: 3 }
  expect search.state.total == 3
  expect search.run(99, (counter, _) => fail Seen { total: counter.total }) fails Seen { total: 6 }
}
