// A family of irregular trees to search, and a plain recursive search to compare with.
import backtrack { Problem }
import random

pub type Height = Int where 0 <= it <= 6

// A seed and a height stand for a tree. Every level uses the same few choices, so a choice that's
// tried at the wrong depth leads somewhere, and isn't caught by luck.
pub data Shape { seed: u16, height: Height }

data Room { doors: List<Int>, locked: List<Int>, has_prize: Bool }

fn Shape.room(self, path: [Int]) -> Room {
  var place = 0
  for door in path { place = place * 5 + door + 1 }
  var rng = random.stream(@seed, place)
  door_count = if path.size >= @height { 0 } else { max(rng.below(5), rng.below(5)) }
  doors = rng.sample([0, 1, 2, 3], door_count)
  Room {
    doors,
    locked: rng.sample(doors, rng.below(door_count + 1) / 2),
    has_prize: rng.chance(0.5),
  }
}

// It panics if it's misused, so every test that uses one also tests the order of undoing, and that
// rejected branches aren't entered. Its bound is the paths that it has `sealed`.
pub data Maze { shape: Shape, trail: List<Int> = [], sealed: Set<List<Int>> = Set() }

pub Maze is Problem {
  fn list_choices(self, edit choices: List<Int>) {
    if not choices.is_empty() { panic("the list of choices wasn't empty") }
    choices.extend(@shape.room(@trail).doors)
  }

  fn allows(self, choice: Int) -> Bool {
    not @shape.room(@trail).locked.has(choice) and not @sealed.has(@trail + [choice])
  }

  fn apply(edit self, choice: Int) {
    room = @shape.room(@trail)
    if not room.doors.has(choice) { panic("a choice that wasn't listed was applied") }
    @trail.push(choice)
    if room.locked.has(choice) or @sealed.has(@trail) { panic("a rejected branch was entered") }
  }

  fn undo(edit self, choice: Int) {
    if @trail.pop() != choice { panic("a choice was undone out of order") }
  }

  fn is_solution(self) -> Bool { @shape.room(@trail).has_prize }
}

pub data Answer { solutions: List<List<Int>> = [], steps: Int = 0 }

// The search that everyone writes. It uses nothing from the package.
pub fn plain_search(shape: Shape, path: [Int] = []) -> Answer {
  room = shape.room(path)
  var answer = Answer { steps: 1 + room.locked.size }
  if room.has_prize { answer.solutions.push(path) }
  for door in room.doors.filter(door => not room.locked.has(door)) {
    below = plain_search(shape, path + [door])
    answer.solutions.extend(below.solutions)
    answer.steps += below.steps
  }

  answer
}
