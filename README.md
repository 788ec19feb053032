# backtrack
A depth-first search over any state that you can change and undo. It yields solutions under a step
budget, holds its position as plain data, gives away untried branches as jobs, and estimates how much
work is left. It doesn't recurse, start threads or touch the outside world.

Add it with `stet add PATH/TO/THIS/FOLDER you/backtrack`, and make your state a `Problem`:

```stet
import json
import random
import you/backtrack { Job, Problem, Search, unlimited }

// Finds the sets of weights that add up to 10. A choice is the index of the next weight to add.
data Scale { weights: List<Int>, picked: List<Int> = [], total: Int = 0 }

Scale is Problem {
  fn list_choices(self, edit choices: List<Int>) {
    last = @picked.last() else -1
    for index in last + 1..@weights.size { choices.push(index) }
  }

  // This one is optional. It rejects a choice, and everything under it.
  fn allows(self, index: Int) -> Bool { @total + @weights[index] <= 10 }

  fn apply(edit self, index: Int) {
    @picked.push(index)
    @total += @weights[index]
  }

  fn undo(edit self, index: Int) {
    _ = @picked.pop()
    @total -= @weights[index]
  }

  fn is_solution(self) -> Bool { @total == 10 }
}

fn show(scale: Scale, path: [Int]) { Console.print("{path.map(index => scale.weights[index])}") }

fn main() {
  start = Scale { weights: [1, 2, 3, 4, 5, 6] }
  var search = Search.new(start), rng = random.new(1)
  Console.print("about {search.estimate(1000, edit rng).solutions.round()} solutions")

  // Take 20 steps, give some of the work away, and save the rest.
  search.run(20, show)
  given = search.split()
  saved = json.encode(search.position)

  // Each piece can be finished later, or on another core or machine.
  var rest = Search.resume(start, json.decode<Job<Int>>(saved))
  rest.run(unlimited, show)
  if given is some(job) {
    var helper = Search.resume(start, job)
    helper.run(unlimited, show)
  }
}
```
```text
about 5 solutions
[1, 2, 3, 4]
[1, 3, 6]
[1, 4, 5]
[2, 3, 5]
[4, 6]
```

demo/main.stet counts N queens on all cores. Build it with `stet build demo/main.stet -o tmp/queens`,
and run `tmp/queens 14`, which takes 378 million steps, and under 2 seconds on four cores.

| Call | What it does |
|-|-|
| `Search.new(start)` | Begins a search. The start itself may be a solution. |
| `next(budget)` | Returns `:found`, `:paused` or `:finished`. After `:found`, read `state` and `path()`. |
| `run(budget, visit)` | Calls `visit(state, path)` for each solution within the budget. Then ask `is_finished()`. |
| `position` | The work that's left, as a `Job`. It can be written as JSON or bytes if your choices can. |
| `split()` | Gives away half of the branches nearest to the start, as a `Job`, or none if fewer than two branches are left. A `Job` has `split()` too. |
| `Search.resume(start, job)` | Takes up a job. It fails with `WrongState` if the state doesn't list the job's choices. It then undoes what it applied, and doesn't give the start back. |
| `estimate(probes, edit rng)` | Guesses the `steps` and `solutions` that are left, by random probes, and then puts the state back. |
| `edit_state(change)` | Changes something that `apply` and `undo` leave alone, such as a best score. The search stays where it is until your next call that moves it. |
| `stop()` | Undoes the choices in force, and returns the starting state. |

## Using it well
- **A step** is looking at the start, or trying one choice, whether or not it's allowed. Undoing is
  free, and so is getting back to a job's place, so the pieces' `steps` add up to the whole search's.
- **The search goes on below a solution.** List no choices there if you don't want that.
- **Your functions should depend only on the start and the choices in force,** and `undo` has to
  reverse `apply`. If `undo` needs to know more than the choice, keep a stack in your state. The
  order of the choices may vary, but then a resume, an estimate or an edit may change the order of the
  solutions.
- **For branch and bound,** test the bound in `allows`, and tighten it with `edit_state`. Don't use it
  in `list_choices`, or `resume` may refuse a job that was made under a looser bound. While a bound
  only tightens, saving, resuming and estimating don't change the solutions, their order or the steps.
- **Rejecting a choice drops all the work under it, even if the search is already there.** `edit_state`
  leaves `path()`, `position` and the choices in force alone, so you can still read a solution. The
  first `next` or `run` after it, even with a budget of 0, begins by leaving the first choice on the
  path that's now rejected. To judge each choice in the state that it was made in, it undoes the path
  and applies it again. That takes no steps, and happens once, however many edits there were. If a
  `split` or an `estimate` comes first, it does this instead, so read the solution before you call one.
- **A bound has two limits.** Dropped work doesn't come back if the bound is loosened. And a search
  can't notice a bound that changes outside its state, so tell it by calling `edit_state(_ => {})`.
- **A job whose path is now rejected resumes without an error.** It stops above that choice, and drops
  the work under it.
- **Run each job once, from the same start.** A position that was saved before a split still has the
  work that was given away. A job holds nothing of the state, so `resume` can't notice a different
  start that lists the job's choices, even if it lists more. It accepts that start, needs no
  fingerprint of it, and never tries the extra choices.
- **An estimate is right on average,** but is usually too low if most of the work is in a few rare
  branches. If a path may never end, pass `horizon:` to count only that many choices deep.
- **An estimate undoes the search's path and applies it again,** as `stop` and `resume` would.
- **`apply` and `undo` may change something outside your state,** since the package never copies it.
  If they don't, you can estimate a copy of the search, and leave the original untouched.

## What's proved
These are proved in proved.stet, of the calls that you make, for any budget and any depth.
- **Each solution is yielded exactly once.** However you interleave `resume`, `run` and `split`, the
  solutions visited and those still left in the jobs are just those of a plain recursive search, and
  a finished job has none left. That holds even if `visit` fails. `next` loses and repeats none either.
- **Every step does work.** It looks at the start, or tries the next branch in depth-first order. A
  split gives work away whenever two branches are left, and it comes after all the work that's kept.
- **Choices are undone in reverse order.** `stop` gives back the state that you began with, and a
  `next` that returns `:finished` has undone every choice.
- **A rejected branch is never entered.** A search, a resume and a probe apply only a choice that
  `allows` has just accepted, even if a bound has tightened since it was listed.
- **`next` and `run` keep to their budget,** and pause only once it's used up.
- **`resume` refuses a job just if the state doesn't list one of its choices** as often as the job has
  it. It names the first such depth, and backs up to the start before it fails. It accepts every job
  that a search of the same problem makes, and then has exactly that position. If a choice on the
  path is now rejected, it drops just the work under that, and doesn't check it.
- **An estimate undoes its probes,** in reverse order, and leaves the search just as it was. If a
  choice on the path is now rejected, it stops above that, and drops just the work under it.
- **Nothing is yielded under a choice that an edit has rejected.** After `edit_state`, `next` and `run`
  never stop under one, and `split` gives away no job whose path has one.
- **After an edit, carrying on, resuming and estimating agree.** Each comes to the same state with the
  same work left, and takes no step to get there. Just the work under the first rejected choice on
  the path is dropped. The rules above then hold of what's left, under the new bound.

### Where the proofs stop
- They're about a problem that's given as tables of choices, rejections and solutions. That can stand
  for any finite search whose functions keep to the rules above and list choices in a fixed order.
- The tables don't change during a call. If an edit rejects more between calls, it's still proved that
  `allows` is obeyed, that the budget is kept, and that choices are undone in reverse order.
  `edit_state` makes its change once, and leaves the position alone. The proofs take one edit at a
  time, of a bound that leaves the job's choices listed. What a whole run with many edits yields is
  only tested.
- They're about calls that return. They don't show that a call ends, or that it doesn't panic.
- proved.stet repeats the bodies of `next`, `run`, `split`, `resume`, `estimate` and some helpers, and
  proves that each copy does just what the real one does. If you change one, change its copies too.

## What's checked at run time
A job that's read from JSON or bytes is refused if it contradicts itself: if it has a branch beyond
its path, branches out of order, or a path while its start is still due. The jobs that the package
makes are proved not to. A negative budget, or fewer than one probe, is a panic.

## What's only tested
- That whole runs end, yield solutions in a recursive search's order, and take the same steps however
  they're paused, split and saved. That's tested on random trees.
- That a split gives away half of the branches nearest to the start, and not some other number.
- That a job reads back from JSON and bytes as it was written, and that one which contradicts itself
  doesn't.
- Branch and bound, against a recursive version, and states that list their choices in a varying order.
- That under any mix of edits, splits, resumes and estimates, the solutions, their order and the steps
  are those of a slow model.
- That the path is applied again just once after any number of edits, and not by `next`, `run` or
  `split` if there were none.
- States that change something outside themselves, under any mix of calls and bounds.
- The estimates' values, and that they're right on average.
- test/large.stet runs a search that's a million choices deep, one that's a million wide, one with
  an edit after each of a million solutions, and one call of 33 million steps.
