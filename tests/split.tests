import backtrack { Branch, Job, Problem, Search, unlimited }
import cores
import json
import ./maze { Maze, Shape, plain_search }
import ./searches { finish }

// The first number picks one of the pieces that there are so far.
type Action = run(u8, u8) | split(u8) | split_saved(u8) | save_and_resume(u8)

type Piece { search: Search<Maze>, solutions: List<List<Int>> = [] }

fn resumed(shape: Shape, job: Job<Int>) -> Search<Maze> {
  Search.resume(Maze { shape }, json.decode<Job<Int>>(json.encode(job)))
}

// Each job is put just after the piece that gave it away, so the pieces stay in search order.
test "however it's paused and split, the pieces yield each solution once" (
  shape: Shape,
  actions: List<Action>,
) {
  var pieces: List<Piece> = [Piece { search: Search.new(Maze { shape }) }], steps = 0
  for action in actions {
    :run(pick, _) | :split(pick) | :split_saved(pick) | :save_and_resume(pick) = action
    at = Int(pick) % pieces.size
    edit piece = pieces[at]
    var given: Job<Int>? = none
    match action {
      :run(_, budget) => piece.search.run(Int(budget) % 9, (_, path) => piece.solutions.push(path))
      :split(_) => given = piece.search.split()
      :split_saved(_) | :save_and_resume(_) => {
        var job = copy piece.search.position
        if action is :split_saved(_) { given = job.split() }
        steps += piece.search.steps
        piece.search = resumed(shape, job)
      }
    }

    if given is some(job) {
      expect not job.is_empty() and not piece.search.is_finished()
      pieces.insert(at + 1, Piece { search: resumed(shape, job) })
    }
  }

  var solutions = List<List<Int>>()
  for edit piece in pieces {
    solutions.extend(piece.solutions + finish(edit piece.search))
    steps += piece.search.steps
    expect piece.search.state == Maze { shape }
  }

  expected = plain_search(shape)
  expect solutions == expected.solutions and steps == expected.steps
}

test "it can be split as far as it goes after every step" (shape: Shape) {
  var jobs: List<Job<Int>> = [Search.new(Maze { shape }).position], solutions = List<List<Int>>()
  while jobs.pop() is some(job) {
    var search = Search.resume(Maze { shape }, job)
    search.run(1, (_, path) => solutions.push(path))
    while search.split() is some(given) { jobs.push(given) }
    expect search.position.untried.size <= 1
    if not search.is_finished() { jobs.push(search.position) }
  }

  expect solutions == plain_search(shape).solutions
}

test "jobs can run at the same time" {
  shape = Shape { seed: u16(each(0..4)), height: 5 }
  var search = Search.new(Maze { shape }), solutions = List<List<Int>>(), jobs = List<Job<Int>>()
  search.run(6, (_, path) => solutions.push(path))
  while search.split() is some(job) { jobs.insert(0, job) }
  jobs.insert(0, search.position)
  expect jobs.size > 1
  results = cores.map(jobs, job => {
    var worker = Search.resume(Maze { shape }, job)
    finish(edit worker)
  })

  expect solutions + results.flat_map(found => found) == plain_search(shape).solutions
}

// Has the choices 1 to 5 in every state.
data Dice {}

Dice is Problem {
  fn list_choices(self, edit choices: List<Int>) { choices.extend([1, 2, 3, 4, 5]) }
  fn apply(edit self, _choice: Int) {}
  fn undo(edit self, _choice: Int) {}
  fn is_solution(self) -> Bool { false }
}

test "a split gives the later half of the branches nearest to the start" {
  var search = Search.new(Dice {}), given = List<(List<Int>, List<Int>)>()
  expect search.next(2) == :paused
  while search.split() is some(job) {
    given.push((job.path, job.untried.map(branch => branch.choice).reversed()))
  }

  expect given == [([], [4, 5]), ([], [3]), ([], [2]), ([1], [3, 4, 5]), ([1], [2])]
  expect search.position.untried == [Branch { depth: 1, choice: 1 }]
}
