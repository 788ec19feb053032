# backtrack
A depth-first search over any state that you can change and undo. It yields solutions under a step
budget, holds its position as plain data, gives away untried branches as jobs, and estimates how much
work is left. A pool shares a search among workers that may fail. The package doesn't recurse, start
threads, read a clock or touch the outside world.

Add it with `stet add PATH/TO/THIS/FOLDER you/backtrack`, and make your state a `Problem`:

```stet
import json
import random
import you/backtrack { Job, Problem, Search, unlimited }

// Finds the sets of weights that add up to 10. A choice is the index of the next weight to add.
data Scale { weights: List<Int>, picked: List<Int> = [], total: Int = 0 }

Scale is Problem {
  fn list_choices(self, edit choices: List<Int>) {
    last = @picked.last() else -1
    for index in last + 1..@weights.size { choices.push(index) }
  }

  // This one is optional. It rejects a choice, and everything under it.
  fn allows(self, index: Int) -> Bool { @total + @weights[index] <= 10 }

  fn apply(edit self, index: Int) {
    @picked.push(index)
    @total += @weights[index]
  }

  fn undo(edit self, index: Int) {
    _ = @picked.pop()
    @total -= @weights[index]
  }

  fn is_solution(self) -> Bool { @total == 10 }
}

fn show(scale: Scale, path: [Int]) { Console.print("{path.map(index => scale.weights[index])}") }

fn main() {
  start = Scale { weights: [1, 2, 3, 4, 5, 6] }
  var search = Search.new(start), rng = random.new(1)
  Console.print("about {search.estimate(1000, edit rng).solutions.round()} solutions")

  // Take 20 steps, give some of the work away, and save the rest.
  search.run(20, show)
  given = search.split()
  saved = json.encode(search.position)

  // Each piece can be finished later, or on another core or machine.
  var rest = Search.resume(start, json.decode<Job<Int>>(saved))
  rest.run(unlimited, show)
  if given is some(job) {
    var helper = Search.resume(start, job)
    helper.run(unlimited, show)
  }
}
```
```text
about 5 solutions
[1, 2, 3, 4]
[1, 3, 6]
[1, 4, 5]
[2, 3, 5]
[4, 6]
```

demo/main.stet counts N queens with a pool, on all cores. Build it with
`stet build demo/main.stet -o tmp/queens`, and run `tmp/queens 14`, which takes 378 million steps, and
under 2 seconds on four cores.

| Call | What it does |
|-|-|
| `Search.new(start)` | Begins a search. The start itself may be a solution. |
| `next(budget)` | Returns `:found`, `:paused` or `:finished`. After `:found`, read `state` and `path()`. |
| `run(budget, visit)` | Calls `visit(state, path)` for each solution within the budget. Then ask `is_finished()`. |
| `skip()` | Drops the untried branches that lead on from the place where `next` or `run` last stopped, with all that's under them. It returns how many choices it dropped at that place, allowed or not, which may be 0. It takes no steps, and doesn't move the search. |
| `position` | The work that's left, as a `Job`. It can be written as JSON or bytes if your choices can. |
| `split()` | Gives away half of the branches nearest to the start, as a `Job`, or none if fewer than two branches are left. A `Job` has `split()` too. What's given takes memory in proportion to its own size. |
| `Search.resume(start, job)` | Takes up a job. It fails with `WrongState` if the state doesn't list the job's choices. It then undoes what it applied, and doesn't give the start back. |
| `estimate(probes, edit rng)` | Guesses the `steps` and `solutions` that are left, by random probes, and then puts the state back. |
| `edit_state(change)` | Changes something that `apply` and `undo` leave alone, such as a best score. The search stays where it is until your next call that moves it. |
| `stop()` | Undoes the choices in force, and returns the starting state. |

## Using it well
- **A step** is looking at the start, or trying one choice, whether or not it's allowed. Undoing is
  free, and so is getting back to a job's place, so the pieces' `steps` add up to the whole search's.
- **The search goes on below a solution.** If you don't want that, list no choices there, or skip them:
  `while search.next(unlimited) is :found { _ = search.skip() }`.
- **You can skip after a solution, after a pause, or before the first step,** when the start itself is
  still looked at. The dropped work leaves `position` at once, and never counts as steps. A job that
  was already given away or saved keeps its branches. A skip's time grows only with what it drops.
- **A skip means the place where `next` or `run` last stopped,** even with a budget of 0. Estimating,
  splitting, saving and resuming don't change that. If one of them has left that place as rejected, the
  skip drops nothing and returns 0, and `position.has_left_stop` is true. In a job that a split gave
  away, the place is the end of the job's path.
- **Your functions should depend only on the start and the choices in force,** and `undo` has to
  reverse `apply`. If `undo` needs to know more than the choice, keep a stack in your state. The
  rules about order are for states that list their choices in a fixed order. Any other state is
  welcome, and gets every solution once, but a resume, an estimate, an edit or a pool may change their
  order.
- **For branch and bound,** test the bound in `allows`, and tighten it with `edit_state`. Don't use it
  in `list_choices`, or `resume` may refuse a job that was made under a looser bound. While a bound
  only tightens, saving, resuming and estimating don't change the solutions, their order or the steps,
  wherever you skip.
- **Rejecting a choice drops all the work under it, even if the search is already there.** `edit_state`
  leaves `path()`, `position` and the choices in force alone, so you can still read a solution. The
  first `next` or `run` after it, even with a budget of 0, begins by leaving the first choice on the
  path that's now rejected. To judge each choice in the state that it was made in, it undoes the path
  and applies it again. That takes no steps, and happens once, however many edits there were. If a
  `split` or an `estimate` comes first, it does this instead, so read the solution before you call one.
- **A bound has two limits.** Dropped work doesn't come back if the bound is loosened. And a search
  can't notice a bound that changes outside its state, so tell it by calling `edit_state(_ => {})`.
- **A job whose path is now rejected resumes without an error.** It stops above that choice, and drops
  the work under it.
- **Run each job once, from the same start.** A position that was saved before a split still has the
  work that was given away. A job holds nothing of the state, not even a fingerprint.
- **An estimate is right on average,** but is usually too low if most of the work is in a few rare
  branches. If a path may never end, pass `horizon:` to count only that many choices deep.
- **An estimate undoes the search's path and applies it again,** as `stop` and `resume` would.
- **`apply` and `undo` may change something outside your state,** since the package never copies it.
  If they don't, you can estimate a copy of the search, and leave the original untouched.

## Sharing a search with a pool
A pool lends jobs to workers and takes back their reports. However those are lost, late or repeated,
you get each solution once. You supply the workers, and decide when to give up on one.

```stet
import json
import you/backtrack { NotOnLoan, Pool, Search }

// Its choices are Ints, and it records the weights in each solution. Scale is as above.
type ScalePool = Pool<Int, List<Int>>

fn main() {
  start = Scale { weights: [1, 2, 3, 4, 5, 6] }
  var pool = ScalePool.new(Search.new(start).position, :search)

  // This worker is never heard from again.
  _ = pool.lend()

  loop {
    match pool.lend() {
      :loan(loan) => {
        // A worker does this, on any core or machine.
        report = loan.take_turn(start, 20, (scale, path) => path.map(at => scale.weights[at]))

        // A report that's late or repeated is refused, and does no harm.
        pool.accept(report) catch NotOnLoan(_) {}
      }

      // All the work is on loan. A real program would wait a while before it gave up on any.
      :wait => pool.recall_all()
      :done => break
    }

    // A pool can be saved and read back between any two calls.
    pool = json.decode<ScalePool>(json.encode(pool))
  }

  while pool.take_solution() is some(weights) { Console.print("{weights}") }
}
```
```text
[1, 2, 3, 4]
[1, 3, 6]
[1, 4, 5]
[2, 3, 5]
[4, 6]
```

| Call | What it does |
|-|-|
| `Pool.new(job, order)` | Makes a pool. In `:search` order, a solution can be taken once all the work before it has been reported. In `:arrival` order, it can be taken at once. |
| `lend()` | Returns `:loan(loan)` with the earliest waiting job, which it first splits if no other is waiting. Otherwise it returns `:wait` if loans are out, or `:done`. Loans are numbered from 1. |
| `loan.take_turn(start, budget, record)` | Returns a `Report` of the `solutions`, the `steps` and the `rest` of the work. A solution is whatever `record(state, path)` returns. It undoes its choices before it ends, and fails with `WrongState` as `resume` does. |
| `loan.take_turn_with_edit(start, budget, record, change)` | The same, with `edit_state(change)` after each solution is recorded. |
| `accept(report)` | Ends the loan, adds to the pool's `steps`, and leaves the rest of the work waiting. It fails with `NotOnLoan`, and changes nothing, unless a loan with that number, job and restart number is out. |
| `restart(number)` | Marks a restart from a save. From then on, the pool only accepts reports on the loans that were out in that save, or that it has made since. |
| `loans()` | Lists the loans that are out, in the search's order. |
| `recall(number)`, `recall_all()` | The job waits again, and its next loan has a new number. `recall` fails with `NotOnLoan` if that loan isn't out. |
| `take_solution()` | Removes and returns the next solution, or none if there's none to take yet. |
| `is_done()` | Whether all the work has been reported. There may still be solutions to take. |
| `estimate(start, probes, edit rng)` | Guesses the `steps` and `solutions` in the work that's waiting or on loan, with that many probes for each job. It takes a `horizon:` too. |

- **Pools, loans and reports can be written as JSON or bytes** if your choices and solutions can.
  Those that an earlier version saved still open, but it can't read this version's bytes.
- **For branch and bound,** give each turn's start the best bound so far. It drops work as in a resume,
  and solutions that were already accepted stay. Take that bound from the accepted reports as you make
  the loan, and go back to the saved one at a restart. A loan keeps that bound, so to give its job a
  later one, recall it and lend again.
- **To keep many workers busy, lend after each report,** since a job is only split when no other waits.
- **Before its first step, each turn pays for a resume.** It applies the job's path, has the start and
  each state on that path list all of their choices, and makes one pass over each list to check the
  job. The job is also copied a few times on its way out and back. So even a tiny job costs a
  millisecond or two if it's under a state that lists a million Ints. If a state lists its choices in
  another order than the job has them, they're counted in a Map, which is dozens of times slower. Give a
  turn a budget that's large beside both the job's size and the number of choices listed on its path.
- **Holding solutions doesn't slow lending, reporting or taking.** Their time grows with the number of
  loans. When a report closes the gap between two runs of solutions, just the shorter run is moved.

### Restarting from a save
A restarted pool numbers its loans from where the save left off, so a new loan can look just like one
from the run that you abandoned. That run may have had a bound that the save doesn't. So **each time
you go back to a save, call `restart` with a number that you've never given that pool.** Any Int will do,
in any order. It can't come from the save, since you may go back to that twice. Use a count that you
store before you lend again, or a large random number.

```stet
import json
import you/backtrack { NotOnLoan, Pool, Search, unlimited }

// Scale is as above. For branch and bound, save the bound with the pool, and go back to both.
type ScalePool = Pool<Int, List<Int>>

fn restart(saved: Str, number: Int) -> ScalePool {
  var pool = json.decode<ScalePool>(saved)
  pool.restart(number)

  // The save's loans are still out. Recall them, unless their workers will still report.
  pool.recall_all()
  pool
}

fn main() {
  start = Scale { weights: [1, 2, 3, 4, 5, 6] }
  saved = json.encode(ScalePool.new(Search.new(start).position, :search))

  // This run is abandoned while a worker is busy with loan 1.
  var pool = restart(saved, 1)
  :loan(earlier) = pool.lend() else return
  slow = earlier.take_turn(start, unlimited, (_, path) => copy path)

  // The next run lends the same job under the same number, and isn't fooled.
  pool = restart(saved, 2)
  :loan(loan) = pool.lend() else return
  pool.accept(slow) catch NotOnLoan(_) { Console.print("the slow report is refused") }
  pool.accept(loan.take_turn(start, unlimited, (_, path) => copy path))
  Console.print("the new one is accepted")
}
```
```text
the slow report is refused
the new one is accepted
```

The solutions that you took after the save will come again.

## Limits
None of these gives a warning.
- **If you restart with no number, or reuse one, a pool can lose the best solution.** It may accept a
  report from an abandoned run whose loan has the same number and job. Under a fixed bound, that does no
  harm.
- **So can a bound from a report that wasn't accepted.** If that report is lost, its bound rejects the
  very solution that set it, and the pool may end with none.
- **A start that lists more choices gives the answers of neither problem.** A resume or a turn accepts
  any start that lists the job's choices. It tries the extra ones only inside the job's branches, and
  not along its path.
- **A damaged save, or another problem's report, may be accepted.** A pool never sees a state, so it
  can't notice a save in which a job was changed, repeated or left out. Nor can it tell a true report
  from one that's made up, or is from another problem with the same loan.
- **Short turns under a state that lists many choices still take quadratic time,** since each one lists
  them all again. A million choices take about 2 seconds in turns of 1,000 steps, so ten million would
  take minutes. Use longer turns.
- **So does an edit after each solution of a deep search,** since the whole path is applied again. With
  a solution at each level, 10,000 levels take 0.06 seconds, and 100,000 take 6.

## What's proved
These are proved in proved.stet, of the calls that you make, for any budget and any depth.
- **Each solution is yielded exactly once.** However you interleave `resume`, `run` and `split`, the
  solutions visited and those still left in the jobs are just those of a plain recursive search, and
  a finished job has none left. That holds even if `visit` fails. `next` loses and repeats none either.
- **Every step does work.** It looks at the start, or tries the next branch in depth-first order. A
  split gives work away whenever two branches are left, and it comes after all the work that's kept.
- **Choices are undone in reverse order.** `stop` gives back the state that you began with, and a
  `next` that returns `:finished` has undone every choice.
- **A rejected branch is never entered.** A search, a resume and a probe apply only a choice that
  `allows` has just accepted, even if a bound has tightened since it was listed.
- **`next` and `run` keep to their budget,** and pause only once it's used up.
- **`resume` refuses a job just if the state doesn't list one of its choices** as often as the job has
  it. It names the first such depth, and backs up to the start before it fails. It accepts every job
  that a search of the same problem makes, and then has exactly that position. If a choice on the
  path is now rejected, it drops just the work under that, and doesn't check it.
- **An estimate undoes its probes,** in reverse order, and leaves the search just as it was. If a
  choice on the path is now rejected, it stops above that, and drops just the work under it.
- **Nothing is yielded under a choice that an edit has rejected.** After `edit_state`, `next` and `run`
  never stop under one, and `split` gives away no job whose path has one.
- **After an edit, carrying on, resuming and estimating agree.** Each comes to the same state with the
  same work left, and takes no step to get there. Just the work under the first rejected choice on
  the path is dropped. The rules above then hold of what's left, under the new bound. A job doesn't
  hold your edit, so the start that you resume from has to have it too.

These are proved of a skip, in backtrack.stet and proofs/skips.stet.
- **A skip drops and counts just the branches at the end of the path,** or none if the search has left
  the place where it stopped. It leaves the state, the path and the steps alone, and an earlier edit is
  still heeded. The rules above then hold of what's left.
- **After an edit, a skip leaves the same work whether or not an estimate or a resume comes first.**
  `next` and `run` make wherever they stop the place that a skip means, even with a budget of 0.
- **A skip loses only what's under its place.** Every other solution that was left is still left, as
  often and in the same order.
- **After a skip at the end of the path, the search has no work left under that place,** and keeps all
  its other work. If a choice on the path is listed twice, though, its second branch can still lead there.

These are proved of a pool, in pool.stet, turn.stet and the folder proofs/.
- **Under a fixed bound, a pool gives each of its job's solutions once, and totals the job's steps.**
  That holds however loans are recalled, and however reports are lost, late or repeated. It holds if
  you go back to a save too, except that the solutions you took after that save come again.
- **In search order, those solutions come in the order of a plain recursive search,** with no gaps.
- **A report is accepted just if a loan with its number, job and restart number is out,** and a recall
  just if one with its number is. Either ends that loan, and one that's refused changes nothing.
- **If each restart has a new number, no two loans are ever alike,** even in runs that were abandoned, so
  a report on one is never taken for a report on another. A restart leaves just the save's loans out.
- **`lend` gives a loan whenever a job is waiting,** and never says `:done` while work is left.
- **A turn keeps to its budget,** and leaves work only if it has used it all. For a turn with an edit,
  that's proved just of the steps that it reports.

### Where the proofs stop
- They're about a problem that's given as tables of choices, rejections and solutions. That can stand
  for any finite search whose functions keep to the rules above and list choices in a fixed order.
- The tables don't change during a call. If an edit rejects more between calls, it's still proved that
  `allows` is obeyed, that the budget is kept, and that choices are undone in reverse order.
  `edit_state` makes its change once, and leaves the position alone. The proofs take one edit at a
  time, of a bound that leaves the job's choices listed. What a whole run with many edits yields is
  only tested.
- They take one skip at a time, with at most one estimate or resume between it and an edit. What a whole
  run with many skips yields is only tested.
- An edit or a skip applies to one search. It doesn't reach a job that was already saved or given away.
- A pool's solutions, their order and its total are proved for turns that all have the same start,
  record the path and make no edit. That branch and bound gives a best solution is only tested.
- They're about calls that return. They don't show that a call ends, or that it doesn't panic.
- proved.stet and proofs/turns.stet repeat the bodies of `next`, `run`, `split`, `resume`, `estimate`, a
  turn and some helpers, and prove that each copy does just what the real one does. If you change one,
  change its copies too.

## What's checked at run time
A job that's read from JSON or bytes is refused if it contradicts itself: if it has a branch beyond
its path, branches out of order, or a path or an earlier stop while its start is still due. The jobs
that the package makes are proved not to. A negative budget, or fewer than one probe, is a panic.

A pool is refused when read if it has two loans with one number, a loan that it hasn't made, an empty or
contradictory job, anything before the start, more solutions than steps, solutions held back in arrival
order, or a restart number on a job that's waiting or in a pool that has none. Loans and reports are
checked likewise, and those that the package makes are proved to pass.

## What's only tested
- That whole runs end, yield solutions in a recursive search's order, and take the same steps however
  they're paused, split and saved. That's tested on random trees.
- That a split gives away half of the branches nearest to the start, and not some other number.
- That a job reads back from JSON and bytes as it was written, and that one which contradicts itself
  doesn't.
- Branch and bound, against a recursive version, and states that list their choices in a varying order.
- That under any mix of edits, skips, splits, resumes and estimates, the solutions, their order and
  the steps are those of a slow model, and are the same without the resumes and estimates.
- That the path is applied again just once after any number of edits, and not by `next`, `run` or
  `split` if there were none.
- States that change something outside themselves, under any mix of calls and bounds.
- The estimates' values, and that they're right on average, for a search and for a pool.
- That a pool lends the earliest job, splits it just when no other waits, and gives each solution as
  soon as it may. That's tested against a plain list, with restarts from JSON.
- That a pool ends, that it says so as soon as all its work is reported, and that each loan has the
  next number.
- That pools, loans and reports read back as they were written.
- That a turn undoes its choices, and that one with an edit reports all the steps that it took.
- That branch and bound in a pool gives a best solution if each restart has a new number. That's tested
  on random runs with lost, late and repeated reports.
- Pools with edits, tighter bounds or a varying order of choices.
- test/large.stet runs a search that's a million choices deep, one that's a million wide, one with
  an edit after each of a million solutions, and one call of 33 million steps. It also puts the deep
  and wide ones through a pool, and runs a pool that holds a million solutions. It skips a million times
  in a wide search and in a deep one, which is the only check of a skip's time.
- That a split's jobs take memory in proportion to their size. test/memory.stet keeps thousands of them,
  from searches, jobs and pools of many shapes.
- What a turn costs before its first step. test/wide.stet takes a thousand turns under a million
  choices, and times resumes of many shapes against listing their choices.
