// States whose `apply` and `undo` change something outside them, which a copy would share.
import backtrack { Budget, Job, Problem, Search, unlimited }
import random
import ./maze { Answer, Maze, Shape, plain_search }
import ./words { branches }

// Like a database's savepoints: each choice gets a new mark, which is needed to undo it.
port Thread {
  unwind(door: Int) -> Int
  rewind(door: Int, mark: Int)
}

shared type FakeThread {
  doors: List<Int> = [],
  marks: List<Int> = [],
  issued: Int = 0,
  entered: List<List<Int>> = [],
}

FakeThread is Thread {
  fn unwind(edit self, door: Int) -> Int {
    @issued += 1
    @doors.push(door)
    @entered.push(@doors)
    @marks.push(@issued)
    @issued
  }

  fn rewind(edit self, door: Int, mark: Int) {
    if @doors.pop() != door { panic("a choice that wasn't the latest in force was undone") }
    if @marks.pop() != mark { panic("a choice was undone by a mark that had been used") }
  }
}

// A maze that unwinds the thread as it goes.
data Explorer { maze: Maze, marks: List<Int> = [] }

Explorer is Problem {
  fn list_choices(self, edit choices: List<Int>) { @maze.list_choices(edit choices) }
  fn allows(self, door: Int) -> Bool { @maze.allows(door) }

  fn apply(edit self, door: Int) {
    @maze.apply(door)
    @marks.push(Thread.unwind(door))
  }

  fn undo(edit self, door: Int) {
    @maze.undo(door)
    Thread.rewind(door, @marks.pop() else panic("no choice is in force"))
  }

  fn is_solution(self) -> Bool { @maze.is_solution() }
}

with Thread = FakeThread {}

fn two_doors_in() -> Search<Explorer> {
  var search = Search.new(Explorer { maze: Maze { shape: Shape { seed: 1, height: 4 } } })
  while search.path().size < 2 and search.next(1) is not :finished {}
  expect search.path().size == 2
  search
}

test "after an estimate, each choice is undone by the mark that it was last given" {
  var search = two_doors_in(), rng = random.new(1)
  _ = search.estimate(5, edit rng)
  _ = search.stop()
  expect Thread.doors.is_empty()
}

test "an estimate after a bound has rejected the path doesn't get a choice undone twice" {
  var search = two_doors_in(), rng = random.new(1)
  seal(edit search, copy search.path())
  _ = search.estimate(5, edit rng)
  expect Thread.doors == search.path()
  _ = search.stop()
  expect Thread.doors.is_empty()
}

test "a skip applies and undoes nothing, and nothing under its place is entered afterward" (
  shape: Shape,
  budget: u8,
  seed: Int,
) {
  var search = Search.new(Explorer { maze: Maze { shape } }), rng = random.new(seed)
  search.run(Int(budget) % 30, (_, _) => {})
  if each(false, true) {
    search.edit_state(_ => {})
  }

  skipped = copy search.path()
  marks = Thread.marks
  entered_before = Thread.entered.size
  _ = search.skip()
  expect Thread.marks == marks

  _ = search.estimate(5, edit rng)
  search.run(unlimited, (_, _) => {})
  expect not Thread.entered[entered_before..].any(place => is_under(place, skipped))
}

test "an estimate leaves the same choices in force, even outside the state" (
  shape: Shape,
  seed: Int,
) {
  var search = Search.new(Explorer { maze: Maze { shape } }), rng = random.new(seed)
  while search.steps < 40 and not search.is_finished() {
    _ = search.estimate(1 + rng.below(4), edit rng, horizon: rng.below(8))
    expect Thread.doors == search.path()
    _ = search.next(3)
  }

  _ = search.stop()
  expect Thread.doors.is_empty()
}

// `seal` rejects a choice on the search's own path, and `seal_next` the next one that it would try.
type Action = run(u8) | estimate(u8, u8) | seal(u8) | seal_next | split | resume | skip

fn seal(edit search: Search<Explorer>, path: List<Int>) {
  search.edit_state(explorer => { _ = explorer.maze.sealed.add(path) })
}

fn is_under(place: [Int], path: [Int]) -> Bool {
  place.size > path.size and place[..path.size] == path
}

test "whatever is called, just the path is in force, and only rejected or skipped work is lost" (
  shape: Shape,
  actions: List<Action>,
  seed: Int,
) {
  var search = Search.new(Explorer { maze: Maze { shape } }), rng = random.new(seed)
  var found = List<List<Int>>(), given = List<Job<Int>>(), skipped = List<List<Int>>()
  var stopped_at = List<Int>()
  for action in actions {
    match action {
      :run(budget) => {
        search.run(Int(budget) % 9, (_, path) => found.push(path))
        stopped_at = search.path()
      }
      :estimate(probes, horizon) => {
        _ = search.estimate(1 + Int(probes) % 4, edit rng, horizon: Int(horizon) % 8)
      }
      :seal(depth) => seal(edit search, copy search.path().first_items(1 + Int(depth) % 6))
      :seal_next => if search.position.untried.last() is some(branch) {
        seal(edit search, search.path()[..branch.depth] + [branch.choice])
      }
      :split => if search.split() is some(job) { given.push(job) }
      :resume => {
        job = search.position
        search = Search.resume(search.stop(), job)
      }
      :skip => if search.skip() > 0 { skipped.push(stopped_at) }
    }

    expect Thread.doors == search.path() and Thread.marks == search.state.marks
  }

  search.run(unlimited, (_, path) => found.push(path))
  while given.pop() is some(job) {
    search = Search.resume(search.stop(), job)
    search.run(unlimited, (_, path) => found.push(path))
  }

  end = search.stop()
  expect Thread.doors.is_empty()
  all = plain_search(shape).solutions
  expect found == all.filter(path => found.has(path))
  for lost in all.filter(path => not found.has(path)) {
    expect end.maze.sealed.any(path => not path.is_empty() and lost.first_items(path.size) == path)
      or skipped.any(path => is_under(lost, path))
  }
}

test "after a bound has rejected the path, estimates are right on average" {
  var search = two_doors_in(), rng = random.new(1), found = 0
  seal(edit search, copy search.path()[..each(1, 2)])
  estimates = List.filled_by(4000, _ => search.estimate(2, edit rng))
  before = search.steps
  search.run(unlimited, (_, _) => found += 1)
  steps = F64(search.steps - before)
  expect found > 0
  expect (estimates.sum(estimate => estimate.steps) / 4000.0 / steps - 1.0).abs() < 0.06
  expect (estimates.sum(estimate => estimate.solutions) / 4000.0 / F64(found) - 1.0).abs() < 0.06
}

// A slow model of a search under a bound, which uses nothing from the package. It lists every
// place that a step could try, with the next one last, and strikes out what's under a sealed or
// skipped one.
data Tour {
  shape: Shape,
  left: List<List<Int>>,
  sealed: Set<List<Int>> = Set(),

  // What seals have struck out since the last call that could move the search. A skip counts it.
  just_struck: List<List<Int>> = [],

  done: Answer,
}

fn places_from(shape: Shape, path: [Int]) -> List<List<Int>> {
  maze = Maze { shape, trail: path }
  var doors = List<Int>(), places: List<List<Int>> = [path]
  maze.list_choices(edit doors)
  for door in doors {
    if maze.allows(door) {
      places.extend(places_from(shape, path + [door]))
    } else {
      places.push(path + [door])
    }
  }

  places
}

fn Tour.seal(edit self, path: List<Int>) {
  @just_struck.extend(@left.filter(place => is_under(place, path)))
  @left.retain(place => not is_under(place, path))
  _ = @sealed.add(path)
}

// Strikes out the branches that lead on from the path, apart from those that were given away, and
// returns how many there were.
fn Tour.skip(edit self, path: [Int], given: [List<Int>]) -> Int {
  dropped = (@left + @just_struck).filter(place => {
    place.size == path.size + 1 and is_under(place, path) and not given.has(place)
  })

  @left.retain(place => not dropped.any(branch => place == branch or is_under(place, branch)))
  @just_struck.retain(place => not dropped.has(place))
  dropped.size
}

fn Tour.run(edit self, budget: Int) {
  for _ in 0..budget {
    place = @left.pop() else return
    @done.steps += 1
    is_locked = place.last() is some(door)
      and not Maze { shape: @shape, trail: place[..place.size - 1] }.allows(door)
    if is_locked or @sealed.has(place) { continue }
    if Maze { shape: @shape, trail: place }.is_solution() { @done.solutions.push(place) }
  }
}

// One worker, who takes up the jobs that it has given away in the order of the unsplit search.
type Worker { search: Search<Explorer>, given: List<Job<Int>> = [], done: Answer = Answer {} }

fn Worker.take_up(edit self, job: Job<Int>) {
  blank = Search.new(Explorer { maze: Maze { shape: @search.state.maze.shape } })
  @search = Search.resume(replace(edit @search, blank).stop(), job)
}

fn Worker.run(edit self, budget: Budget) {
  var left = budget
  loop {
    before = @search.steps
    @search.run(left, (_, path) => @done.solutions.push(path))
    @done.steps += @search.steps - before
    left -= @search.steps - before
    if not @search.is_finished() { return }
    @take_up(@given.pop() else return)
  }
}

test "whenever it's saved, split or estimated, it yields just what the bound still allows" (
  shape: Shape,
  actions: List<Action>,
  seed: Int,
) {
  var worker = Worker { search: Search.new(Explorer { maze: Maze { shape } }) }
  var tour = Tour { shape, left: places_from(shape, []).reversed(), done: Answer {} }
  var rng = random.new(seed), stopped_at = List<Int>()
  for action in actions {
    var unwanted = List<Int>()
    match action {
      :run(budget) => {
        worker.run(Int(budget) % 9)
        tour.run(Int(budget) % 9)
        stopped_at = worker.search.path()
      }
      :estimate(probes, horizon) => {
        _ = worker.search.estimate(1 + Int(probes) % 4, edit rng, horizon: Int(horizon) % 8)
      }
      :seal(depth) => unwanted = worker.search.path().first_items(1 + Int(depth) % 6)
      :seal_next => unwanted = tour.left.last() else []
      :split => if worker.search.split() is some(job) { worker.given.push(job) }
      :resume => worker.take_up(worker.search.position)
      :skip => {
        path = copy worker.search.path()
        expect worker.search.skip() == tour.skip(stopped_at, worker.given.flat_map(branches))
        expect worker.search.path() == path and Thread.doors == path
      }
    }

    if action is :run(_) | :estimate(_, _) | :split | :resume { tour.just_struck.clear() }
    if not unwanted.is_empty() {
      seal(edit worker.search, unwanted)
      tour.seal(unwanted)
    }

    expect worker.done == tour.done
  }

  worker.run(unlimited)
  tour.run(unlimited)
  expect worker.done == tour.done and Thread.doors.is_empty()
}
