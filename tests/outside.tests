// States whose `apply` and `undo` change something outside them, which a copy would share.
import backtrack { Job, Problem, Search, unlimited }
import random
import ./maze { Maze, Shape, plain_search }

// Like a database's savepoints: each choice gets a new mark, which is needed to undo it.
port Thread {
  unwind(door: Int) -> Int
  rewind(door: Int, mark: Int)
}

shared type FakeThread { doors: List<Int> = [], marks: List<Int> = [], issued: Int = 0 }

FakeThread is Thread {
  fn unwind(edit self, door: Int) -> Int {
    @issued += 1
    @doors.push(door)
    @marks.push(@issued)
    @issued
  }

  fn rewind(edit self, door: Int, mark: Int) {
    if @doors.pop() != door { panic("a choice that wasn't the latest in force was undone") }
    if @marks.pop() != mark { panic("a choice was undone by a mark that had been used") }
  }
}

// Its bound is the paths that it has `sealed`.
data Explorer { maze: Maze, marks: List<Int> = [], sealed: Set<List<Int>> = Set() }

Explorer is Problem {
  fn list_choices(self, edit choices: List<Int>) { @maze.list_choices(edit choices) }

  fn allows(self, door: Int) -> Bool {
    @maze.allows(door) and not @sealed.has(@maze.trail + [door])
  }

  fn apply(edit self, door: Int) {
    @maze.apply(door)
    if @sealed.has(@maze.trail) { panic("a rejected branch was entered") }
    @marks.push(Thread.unwind(door))
  }

  fn undo(edit self, door: Int) {
    @maze.undo(door)
    Thread.rewind(door, @marks.pop() else panic("no choice is in force"))
  }

  fn is_solution(self) -> Bool { @maze.is_solution() }
}

with Thread = FakeThread {}

fn two_doors_in() -> Search<Explorer> {
  var search = Search.new(Explorer { maze: Maze { shape: Shape { seed: 1, height: 4 } } })
  while search.path().size < 2 and search.next(1) is not :finished {}
  expect search.path().size == 2
  search
}

test "after an estimate, each choice is undone by the mark that it was last given" {
  var search = two_doors_in(), rng = random.new(1)
  _ = search.estimate(5, edit rng)
  _ = search.stop()
  expect Thread.doors.is_empty()
}

test "an estimate after a bound has rejected the path doesn't get a choice undone twice" {
  var search = two_doors_in(), rng = random.new(1)
  seal(edit search, copy search.path())
  _ = search.estimate(5, edit rng)
  expect Thread.doors == search.path()
  _ = search.stop()
  expect Thread.doors.is_empty()
}

test "an estimate leaves the same choices in force, even outside the state" (
  shape: Shape,
  seed: Int,
) {
  var search = Search.new(Explorer { maze: Maze { shape } }), rng = random.new(seed)
  while search.steps < 40 and not search.is_finished() {
    _ = search.estimate(1 + rng.below(4), edit rng, horizon: rng.below(8))
    expect Thread.doors == search.path()
    _ = search.next(3)
  }

  _ = search.stop()
  expect Thread.doors.is_empty()
}

// `seal` rejects a choice on the search's own path, and `seal_next` the next one that it would try.
type Action = run(u8) | estimate(u8, u8) | seal(u8) | seal_next | split | resume

fn seal(edit search: Search<Explorer>, path: List<Int>) {
  search.edit_state(explorer => { _ = explorer.sealed.add(path) })
}

test "whatever is called, just the path is in force, and only rejected work is lost" (
  shape: Shape,
  actions: List<Action>,
  seed: Int,
) {
  var search = Search.new(Explorer { maze: Maze { shape } }), rng = random.new(seed)
  var found = List<List<Int>>(), given = List<Job<Int>>()
  for action in actions {
    match action {
      :run(budget) => search.run(Int(budget) % 9, (_, path) => found.push(path))
      :estimate(probes, horizon) => {
        _ = search.estimate(1 + Int(probes) % 4, edit rng, horizon: Int(horizon) % 8)
      }
      :seal(depth) => seal(edit search, copy search.path().first_items(1 + Int(depth) % 6))
      :seal_next => if search.position.untried.last() is some(branch) {
        seal(edit search, search.path()[..branch.depth] + [branch.choice])
      }
      :split => if search.split() is some(job) { given.push(job) }
      :resume => {
        job = search.position
        search = Search.resume(search.stop(), job)
      }
    }

    expect Thread.doors == search.path() and Thread.marks == search.state.marks
  }

  search.run(unlimited, (_, path) => found.push(path))
  while given.pop() is some(job) {
    search = Search.resume(search.stop(), job)
    search.run(unlimited, (_, path) => found.push(path))
  }

  end = search.stop()
  expect Thread.doors.is_empty()
  all = plain_search(shape).solutions
  expect found == all.filter(path => found.has(path))
  for lost in all.filter(path => not found.has(path)) {
    expect end.sealed.any(path => not path.is_empty() and lost.first_items(path.size) == path)
  }
}
