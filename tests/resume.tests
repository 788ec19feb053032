import backtrack { Branch, Job, Problem, Search, WrongState, unlimited }
import bytes
import codec
import json
import random
import ./formats { ForgedJob }
import ./maze { Maze, Shape, plain_search }
import ./searches { finish }

test "a search that's saved and resumed every few steps loses and repeats nothing" (
  shape: Shape,
  size: u8,
) {
  var search = Search.new(Maze { shape }), solutions = List<List<Int>>(), steps = 0
  while not search.is_finished() {
    search.run(Int(size) % 7 + 1, (_, path) => solutions.push(path))
    steps += search.steps
    job = json.decode<Job<Int>>(json.encode(search.position))
    expect job == search.position
    expect bytes.try_decode<Job<Int>>(bytes.encode(job)) == job
    search = Search.resume(search.stop(), job)
    expect search.position == job and search.state.trail == job.path and search.steps == 0
  }

  expected = plain_search(shape)
  expect solutions == expected.solutions and steps == expected.steps
}

test "a search can be saved before its first step" (shape: Shape) {
  var search = Search.resume(Maze { shape }, Search.new(Maze { shape }).position)
  expect finish(edit search) == plain_search(shape).solutions
}

// Spells words from a rack of letters. An undo puts a letter back at the end of the rack, so the
// order of the choices depends on what was tried before.
data Rack { letters: List<Text>, banned: Text = "", word: Text = "" }

Rack is Problem {
  fn list_choices(self, edit choices: List<Text>) { choices.extend(@letters) }
  fn allows(self, choice: Text) -> Bool { @word + choice != @banned }

  fn apply(edit self, choice: Text) {
    if @word + choice == @banned { panic("a rejected branch was entered") }
    @letters.remove(@letters.find(choice) else panic("the letter isn't on the rack"))
    @word.add(choice)
  }

  fn undo(edit self, choice: Text) {
    @letters.push(choice)
    _ = @word.pop()
  }

  fn is_solution(self) -> Bool { @letters.is_empty() }
}

fn rack(letters: Str, banned: Str = "") -> Rack {
  Rack { letters: letters.char_list().map(letter => "{letter}"), banned }
}

fn words(take start: Rack, job: Job<Text>) -> List<Text> {
  var search = Search.resume(start, job), found = List<Text>()
  search.run(unlimited, (state, _) => found.push(state.word))
  found.sorted()
}

// The search of "abc", after it has chosen "a" and then "b".
const saved = """
  \{"is_start_due":false,"path":["a","b"],"untried":[\{"depth":0,"choice":"c"},\{"depth":0,"choice":"b"},\{"depth":1,"choice":"c"},\{"depth":2,"choice":"c"}]}
  """

test "the saved form stays the same" {
  var search = Search.new(rack("abc"))
  expect search.next(3) == :paused
  expect json.encode(search.position) == saved
}

const saved_bytes = "84901abb384b54b1c9a4029f6025d500416300416201416302416300006241614162"
const bytes_without_stop = "83901abb38b1c9a4029f6025d5004163004162014163024163006241614162"

test "the saved bytes stay the same, and they and their earlier form can be resumed" {
  expect codec.hex(bytes.encode(json.decode<Job<Text>>(saved))) == saved_bytes
  sample = codec.from_hex(each(saved_bytes, bytes_without_stop)) else panic("it isn't hex")
  job = bytes.try_decode<Job<Text>>(sample) else panic("it wasn't read")
  expect job == json.decode<Job<Text>>(saved)
  expect words(rack("abc"), job) == ["abc", "acb", "bac", "bca", "cab", "cba"]
}

test "a job says so if it has left the place that a skip means" {
  search = Search.resume(rack("abc", banned: "a"), json.decode<Job<Text>>(saved))
  expect json.encode(search.position)
    == `{"is_start_due":false,"path":[],"untried":`
      + `[{"depth":0,"choice":"c"},{"depth":0,"choice":"b"}],"has_left_stop":true}`

  // A search that hasn't begun can't have left that place.
  expect json.try_decode<Job<Text>>(json.encode(search.position).replace("false", "true")) is none
}

test "probes may change the order of a state's choices, and no solution is lost" (seed: Int) {
  var search = Search.new(rack("abc")), rng = random.new(seed), found = List<Text>()
  while not search.is_finished() {
    _ = search.estimate(2, edit rng)
    search.run(1, (state, _) => found.push(state.word))
  }

  expect found.sorted() == ["abc", "acb", "bac", "bca", "cab", "cba"]
}

test "a state may list its choices in another order" {
  job = json.decode<Job<Text>>(saved)
  expect words(rack(each("abc", "cba", "bca")), job) == ["abc", "acb", "bac", "bca", "cab", "cba"]
}

test "a choice that's listed twice is two branches" {
  expect words(rack("aa"), Search.new(rack("aa")).position) == ["aa", "aa"]
}

test "resuming doesn't enter a part of the path that's now rejected" {
  job = json.decode<Job<Text>>(saved)
  expect words(rack("abc", banned: "a"), job) == ["bac", "bca", "cab", "cba"]
  expect words(rack("abc", banned: "ab"), job) == ["acb", "bac", "bca", "cab", "cba"]
}

test "a job is refused by a state that doesn't list its choices" {
  job = json.decode<Job<Text>>(saved)
  expect words(rack(each("xbc", "abx", "")), job) fails WrongState { depth: 0 }
  expect "{WrongState { depth: 2 }}"
    == "the job has a choice at depth 2 that this state doesn't list"
}

test "a job that would search a branch twice is refused" {
  repeats_path = json.decode<Job<Text>>(saved.replace(`1,"choice":"c"`, `1,"choice":"b"`))
  expect words(rack("abc"), repeats_path) fails WrongState { depth: 1 }
  repeats_branch = json.decode<Job<Text>>(saved.replace(`0,"choice":"b"`, `0,"choice":"c"`))
  expect words(rack("abc"), repeats_branch) fails WrongState { depth: 0 }
}

test "a job's path is checked beyond its deepest branch too" {
  unlisted = `{"is_start_due":false,"path":["a","x"],"untried":[{"depth":0,"choice":"b"}]}`
  expect words(rack("abc"), json.decode<Job<Text>>(unlisted)) fails WrongState { depth: 1 }

  // This one has already entered "a", and would search it again.
  repeated = `{"is_start_due":false,"path":["a"],"untried":[{"depth":0,"choice":"a"}]}`
  expect words(rack("abc"), json.decode<Job<Text>>(repeated)) fails WrongState { depth: 0 }
}

test "a job that contradicts itself can't be read" {
  (good, bad) = each(
    (`"depth":2`, `"depth":3`),
    (`"depth":2`, `"depth":0`),
    (`"depth":0`, `"depth":-1`),
    ("false", "true"),
    ("untried", "tried"),
  )
  expect json.decode<Job<Text>>(saved.replace(good, bad)) fails json.Error { .. }
}

// A state that's changed outside the search, where a dropped value wouldn't undo anything.
port Ladder {
  move(rungs: Int)
}

data Climber { top: Int, height: Int = 0 }

Climber is Problem {
  fn list_choices(self, edit choices: List<Int>) {
    if @height < @top { choices.push(@height + 1) }
  }

  fn apply(edit self, rung: Int) {
    Ladder.move(rung)
    @height += 1
  }

  fn undo(edit self, rung: Int) {
    Ladder.move(-rung)
    @height -= 1
  }

  fn is_solution(self) -> Bool { false }
}

test "a refused job's path is undone before resume fails" {
  job = json.decode<Job<Int>>(
    `{"is_start_due":false,"path":[1,2],"untried":[{"depth":2,"choice":3}]}`
  )
  expect Search.resume(Climber { top: 2 }, job) fails WrongState { depth: 2 }
  expect Ladder.move.calls.map(call => call.args.rungs) == [1, 2, -2, -1]
}

test "a wrong choice is refused at any depth, on the path or off it" {
  depth = each(0..100)
  var path = List.filled_by(100, at => at + 1), untried = List<Branch<Int>>()
  match each("unlisted on the path", "unlisted off it", "repeated") {
    "unlisted on the path" => path[depth] = 0
    "unlisted off it" => untried.push(Branch { depth, choice: 0 })
    else => untried.push(Branch { depth, choice: path[depth] })
  }

  job = json.decode<Job<Int>>(json.encode(ForgedJob { is_start_due: false, path, untried }))
  expect Search.resume(Climber { top: 100 }, job) fails WrongState { depth: wrong }
    and wrong == depth
  expect Ladder.move.calls.map(call => call.args.rungs)
    == path[..depth] + path[..depth].reversed().map(rung => -rung)
}

test "a job is read, as JSON or as bytes, just if it doesn't contradict itself" (
  is_start_due: Bool,
  length: u8,
  depths: List<u8>,
) {
  path = List.filled(Int(length) % 6, 0)
  var untried = depths.map(depth => Branch { depth: Int(depth) % 5, choice: 1 })
  if each(false, true) { untried.sort_by(branch => branch.depth) }
  is_valid = untried.map(branch => branch.depth).is_sorted()
    and untried.all(branch => branch.depth <= path.size)
    and (path.is_empty() or not is_start_due)

  forged = ForgedJob { is_start_due, path, untried }
  from_json = json.try_decode<Job<Int>>(json.encode(forged))
  expect (from_json is not none) == is_valid
  expect bytes.try_decode<Job<Int>>(bytes.encode(forged)) == from_json
  if from_json is some(job) {
    expect job.is_start_due == is_start_due and job.path == path and job.untried == untried
  }
}
