// States whose `apply` and `undo` change something outside them, which a copy would share.
import backtrack { Problem, Search }
import random
import ./maze { Maze, Shape }

// Like a database's savepoints: each choice gets a new mark, which is needed to undo it.
port Thread {
  unwind(door: Int) -> Int
  rewind(door: Int, mark: Int)
}

shared type FakeThread { doors: List<Int> = [], marks: List<Int> = [], issued: Int = 0 }

FakeThread is Thread {
  fn unwind(edit self, door: Int) -> Int {
    @issued += 1
    @doors.push(door)
    @marks.push(@issued)
    @issued
  }

  fn rewind(edit self, door: Int, mark: Int) {
    if @doors.pop() != door { panic("a choice that wasn't the latest in force was undone") }
    if @marks.pop() != mark { panic("a choice was undone by a mark that had been used") }
  }
}

// Its bound is the paths that it has `sealed`.
data Explorer { maze: Maze, marks: List<Int> = [], sealed: Set<List<Int>> = Set() }

Explorer is Problem {
  fn list_choices(self, edit choices: List<Int>) { @maze.list_choices(edit choices) }

  fn allows(self, door: Int) -> Bool {
    @maze.allows(door) and not @sealed.has(@maze.trail + [door])
  }

  fn apply(edit self, door: Int) {
    @maze.apply(door)
    if @sealed.has(@maze.trail) { panic("a rejected branch was entered") }
    @marks.push(Thread.unwind(door))
  }

  fn undo(edit self, door: Int) {
    @maze.undo(door)
    Thread.rewind(door, @marks.pop() else panic("no choice is in force"))
  }

  fn is_solution(self) -> Bool { @maze.is_solution() }
}

with Thread = FakeThread {}

fn two_doors_in() -> Search<Explorer> {
  var search = Search.new(Explorer { maze: Maze { shape: Shape { seed: 1, height: 4 } } })
  while search.path().size < 2 and search.next(1) is not :finished {}
  expect search.path().size == 2
  search
}

test "after an estimate, each choice is undone by the mark that it was last given" {
  var search = two_doors_in(), rng = random.new(1)
  _ = search.estimate(5, edit rng)
  _ = search.stop()
  expect Thread.doors.is_empty()
}

test "an estimate after a bound has rejected the path doesn't get a choice undone twice" {
  var search = two_doors_in(), rng = random.new(1)
  path = copy search.path()
  search.edit_state(explorer => { _ = explorer.sealed.add(path) })
  _ = search.estimate(5, edit rng)
  expect Thread.doors == search.path()
  _ = search.stop()
  expect Thread.doors.is_empty()
}
