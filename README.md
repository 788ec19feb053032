# backtrack
This package runs a depth-first search over any state that you can change and undo. Unlike a recursive
search, it can pause after a budget of steps, save its position as plain data, and give away untried
branches as jobs. However you pause or split it, the pieces together yield each solution exactly once.

It can also estimate the work that's left, and share a search among workers that may fail. It doesn't
recurse, start threads, read a clock or touch the outside world.

## Running a search
Add the package with `stet add PATH/TO/THIS/FOLDER you/backtrack`, and make your state a `Problem`. This
program starts a search, pauses it, and finishes it in two pieces.

```stet
import json
import you/backtrack { Job, Problem, Search, unlimited }

// Finds the sets of weights that add up to 10. A choice is the index of the next weight to add.
data Scale { weights: List<Int>, picked: List<Int> = [], total: Int = 0 }

Scale is Problem {
  fn list_choices(self, edit choices: List<Int>) {
    last = @picked.last() else -1
    for index in last + 1..@weights.size { choices.push(index) }
  }

  // This one is optional. It rejects a choice, and everything under it.
  fn allows(self, index: Int) -> Bool { @total + @weights[index] <= 10 }

  fn apply(edit self, index: Int) {
    @picked.push(index)
    @total += @weights[index]
  }

  fn undo(edit self, index: Int) {
    _ = @picked.pop()
    @total -= @weights[index]
  }

  fn is_solution(self) -> Bool { @total == 10 }
}

fn show(scale: Scale, path: [Int]) { Console.print("{path.map(index => scale.weights[index])}") }

fn main() {
  start = Scale { weights: [1, 2, 3, 4, 5, 6] }
  var search = Search.new(start)

  // Take 20 steps, give some of the work away, and save the rest.
  search.run(20, show)
  given = search.split()
  saved = json.encode(search.position)

  // Each piece can be finished later, or on another core or machine.
  var rest = Search.resume(start, json.decode<Job<Int>>(saved))
  rest.run(unlimited, show)
  if given is some(job) {
    var helper = Search.resume(start, job)
    helper.run(unlimited, show)
  }
}
```
```text
[1, 2, 3, 4]
[1, 3, 6]
[1, 4, 5]
[2, 3, 5]
[4, 6]
```

Your functions should depend only on the start and the choices in force, which are called the *path*.
`undo` has to reverse `apply`, so keep a stack in your state if it needs to know more than the choice.
Both may change something outside your state, since the package never copies it. What this page says
about order is for states that list their choices in a fixed order. Any other state gets every solution
once, but their order may change.

A *step* is looking at the start, or trying one choice, whether or not it's allowed. Undoing is free, and
so is getting back to a job's place, so the pieces' `steps` add up to the whole search's. A negative
budget is a panic.

- `Search.new(start)` begins a search. The start itself may be a solution.
- `run(budget, visit)` calls `visit(state, path)` for each solution within the budget. Afterward,
  `is_finished()` says whether the work has run out.
- `next(budget)` returns `:found`, `:paused` or `:finished`. After `:found`, you can read `state` and
  `path()`.
- `stop()` undoes the choices in force, and returns the starting state.

### Saving and splitting
- `position` is the work that's left, as a `Job`. It can be written as JSON or bytes if your choices can.
- `split()` gives away half of the branches nearest to the start, as a `Job` whose solutions come after
  all that are kept. It returns none if fewer than two branches are left. A `Job` has `split()` too.
- `Search.resume(start, job)` takes up a job. If the state doesn't list the job's choices, it undoes what
  it applied and fails with `WrongState`, without giving the start back.

Run each job once, and from the same start, since a job holds nothing of the state. A job that you've
saved or given away is independent, so a later split, skip or edit of the search doesn't reach it.

### Estimating
`estimate(probes, edit rng)` guesses the `steps` and `solutions` that are left, by one or more random
probes. It's right on average, but is usually too low if most of the work is in a few rare branches. If a
path may never end, pass `horizon:` to count only that many choices deep.

An estimate undoes the search's path and applies it again. If `apply` and `undo` change nothing outside
your state, you can estimate a copy of the search instead.

### Skipping
The search goes on below a solution. If you don't want that, list no choices there, or skip them, as in
`while search.next(unlimited) is :found { _ = search.skip() }`.

`skip()` drops the untried branches that lead on from the place where `next` or `run` last left the
search, even with a budget of 0. It returns how many choices it dropped there, allowed or not. It takes no
steps and doesn't move the search, and the dropped work leaves `position` at once. If you skip before the
first step, the start itself is still looked at. In a job that a split gave away, the place is the end of
the job's path.

Estimating, splitting, saving and resuming don't change the place that a skip means. If one of them has
left that place as rejected, `position.has_left_stop` is true, and a skip drops nothing and returns 0.

### Branch and bound
Test your bound in `allows`, and tighten it with `edit_state(change)`, which is for the parts of a state
that `apply` and `undo` leave alone. Don't use the bound in `list_choices`, or `resume` may refuse a job
that was made under a looser one. If the bound changes outside your state, tell the search by calling
`edit_state(_ => {})`.

An edit leaves the path and `position` alone, so you can still read a solution. The following `next`,
`run`, `split` or `estimate` begins by undoing the path and applying it again, even with a budget of 0.
That takes no steps, and happens once, however many edits there were. The search stays above the first
choice that's now rejected, and drops all the work under it. So does a resume, if its start has the bound.

Dropped work doesn't come back if you loosen the bound. While it only tightens, saving, resuming and
estimating don't change the solutions, their order or the steps.

## Sharing a search with a pool
A pool lends jobs to workers and takes back their reports. However those are lost, late or repeated, you
get each solution once. You supply the workers, and decide when to give up on one.

To run this example or the next, paste in `data Scale` and `Scale is Problem` from above.

```stet
import json
import you/backtrack { NotOnLoan, Pool, Problem, Search }

// Its choices are Ints, and it records the weights in each solution.
type ScalePool = Pool<Int, List<Int>>

fn main() {
  start = Scale { weights: [1, 2, 3, 4, 5, 6] }
  var pool = ScalePool.new(Search.new(start).position, :search)

  // This worker is never heard from again.
  _ = pool.lend()

  loop {
    match pool.lend() {
      :loan(loan) => {
        // A worker does this, on any core or machine.
        report = loan.take_turn(start, 20, (scale, path) => path.map(at => scale.weights[at]))

        // A report that's late or repeated is refused, and does no harm.
        pool.accept(report) catch NotOnLoan(_) {}
      }

      // All the work is on loan. A real program would wait a while before it gave up on any.
      :wait => pool.recall_all()
      :done => break
    }

    // A pool can be saved and read back between any two calls.
    pool = json.decode<ScalePool>(json.encode(pool))
  }

  while pool.take_solution() is some(weights) { Console.print("{weights}") }
}
```

It prints the same five solutions. demo/main.stet uses a pool to count N queens on all cores. Build it
with `stet build demo/main.stet -o tmp/queens`, and run `tmp/queens 14`.

- `Pool.new(job, order)` makes a pool. In `:search` order, a solution can be taken once all the work
  before it has been reported. In `:arrival` order, it can be taken at once.
- `lend()` returns `:loan(loan)` with the earliest waiting job, or else `:wait` if loans are out, or
  `:done`. Loans are numbered from 1, and `loans()` lists those that are out, in the search's order. A job
  is split only when no other is waiting, so to keep many workers busy, lend after each report.
- `loan.take_turn(start, budget, record)` resumes the job, which may fail with `WrongState`, works on it,
  and undoes its choices. It returns a `Report` of the `solutions`, the `steps` and the `rest` of the
  work. A solution is whatever `record(state, path)` returns. `take_turn_with_edit` also takes a `change`,
  which it makes as `edit_state` does after each solution is recorded.
- `accept(report)` ends the loan, adds to the pool's `steps`, and leaves the rest of the work waiting.
  `recall(number)` and `recall_all()` end loans without reports, and those jobs are lent again under new
  numbers. `accept` and `recall` fail with `NotOnLoan` if the loan isn't out.
- `take_solution()` removes and returns the next solution, or none if there's none to take yet. There may
  be some left after `is_done()` says that all the work has been reported.
- `estimate(start, probes, edit rng)` estimates the work that's waiting or on loan, with that many probes
  for each job. It takes a `horizon:` too.

Pools, loans and reports can be written as JSON or bytes if your choices and solutions can. Saves from
before there were restart numbers still open, but a version from then can't read today's bytes. Holding
solutions doesn't slow a pool's calls, whose time grows with the number of loans.

### Bounds in a pool
Give each turn's start the best bound so far. Take it from the accepted reports as you make the loan, and
save it with the pool, so that a restart goes back to both. A loan keeps that bound, so to give its job a
later one, recall it and lend again. Solutions that were already accepted stay.

### Restarting from a save
A restarted pool numbers its loans from where the save left off, so a new loan can look just like one
from the run that you abandoned, which may have had a tighter bound. So **each time you go back to a save,
call `restart` with a number that you've never given that pool.** It then accepts reports only on the
loans that were out in the save, or that it has made since.

Any Int will do, in any order. It can't come from the save, since you may go back to that twice. Use a
count that you store before you lend again, or a large random number. The solutions that you took after
the save will come again.

```stet
import json
import you/backtrack { NotOnLoan, Pool, Problem, Search, unlimited }

type ScalePool = Pool<Int, List<Int>>

fn restart(saved: Str, number: Int) -> ScalePool {
  var pool = json.decode<ScalePool>(saved)
  pool.restart(number)

  // The save's loans are still out. Recall them, unless their workers will still report.
  pool.recall_all()
  pool
}

fn main() {
  start = Scale { weights: [1, 2, 3, 4, 5, 6] }
  saved = json.encode(ScalePool.new(Search.new(start).position, :search))

  // This run is abandoned while a worker is busy with loan 1.
  var pool = restart(saved, 1)
  :loan(earlier) = pool.lend() else return
  slow = earlier.take_turn(start, unlimited, (_, path) => copy path)

  // The next run lends the same job under the same number, and isn't fooled.
  pool = restart(saved, 2)
  :loan(loan) = pool.lend() else return
  pool.accept(slow) catch NotOnLoan(_) { Console.print("the slow report is refused") }
  pool.accept(loan.take_turn(start, unlimited, (_, path) => copy path))
  Console.print("the new one is accepted")
}
```
```text
the slow report is refused
the new one is accepted
```

## Limits
None of these gives a warning.
- **If you restart with no number, or reuse one, a pool can lose the best solution.** It may accept a
  report from an abandoned run. Under a fixed bound, that does no harm.
- **A bound from a report that wasn't accepted can lose it too.** If that report is lost, its bound
  rejects the very solution that set it, and the pool may end with none.
- **A start that lists more choices gives the answers of neither problem.** A resume or a turn accepts
  any start that lists the job's choices. It tries the extra ones only inside the job's branches, and
  not along its path.
- **A damaged save, or another problem's report, may be accepted.** A job, pool, loan or report that
  contradicts itself is refused when it's read. But a pool never sees a state, so it can't notice a job
  that was changed, repeated or left out, or a report that's made up.
- **Short turns under a state that lists many choices take quadratic time.** Each turn first copies its
  job, applies its path, and lists and checks all the choices along it. A million choices take about 2
  seconds in turns of 1,000 steps, and dozens of times longer if the state's order varies. Give a turn a
  budget that's large beside both the job's size and the number of choices listed on its path.
- **An edit after each solution of a deep search takes quadratic time too.** With a solution at each
  level, 10,000 levels take 0.06 seconds, and 100,000 take 6.

## What's proved
These are proved of a search, for any budget and any depth.
- However you interleave `resume`, `run` and `split`, the solutions that are visited and those left in
  the jobs are just those of a plain recursive search, even if `visit` fails. A finished job has none
  left. `next` loses and repeats none either.
- Every step looks at the start, or tries the next branch in depth-first order. `next` and `run` keep to
  their budget, and pause only once it's used up.
- Choices are undone in reverse order, and `stop` gives back the state that you began with. A `next` that
  returns `:finished` has undone every choice.
- A choice is applied only if `allows` has just accepted it.
- A split gives work away whenever two branches are left, and that work comes after all that's kept.
- `resume` refuses a job just if the state doesn't list one of its choices as often as the job has it,
  not counting those under a rejected choice. It names the first such depth, and backs up before it fails.
  It accepts every job that a search of the same problem makes.
- If the whole path is allowed, a resume has exactly its job's position, and an estimate leaves the search
  as it was.
- After an edit, `next`, `run` and `split` yield and give nothing from under a rejected choice. Carrying
  on, resuming and estimating all drop just the work under the first one, and come to the same state.
- Unless the search has left a skip's place, the skip drops and counts just the branches there, and no
  work is left under it if no choice on the path is listed twice. Every other solution is kept, in order.
  After an edit, a skip leaves the same work whether or not an estimate or a resume comes first.

These are proved of a pool.
- Under a fixed bound, it gives each of its job's solutions once, and totals the job's steps, whatever
  becomes of its loans and reports. In search order, they come in the order of a plain recursive search.
  Going back to a save repeats only the solutions that were taken since.
- A report is accepted just if a loan with its number, job and restart number is out, and a recall just
  if one with its number is. Either ends that loan, and one that's refused changes nothing.
- If each restart has a new number, no two loans are ever alike, even in runs that were abandoned.
- `lend` gives a loan whenever a job is waiting, and never says `:done` while work is left.
- A turn reports no more steps than its budget, and leaves work only if it reports that many.
- The jobs, pools, loans and reports that the package makes never contradict themselves.

The proofs of solutions and states are about a problem that's given as tables, which can stand for any
finite search that lists its choices in a fixed order. The tables don't change during a call. The proofs
take one edit and one skip at a time, and the edit has to leave the job's choices listed. A pool's
solutions and total are proved for turns that all have the same start, record the path and make no edit.
No proof shows that a call ends, or that it doesn't panic.

The proofs begin in proved.stet. Those in proofs/ repeat the bodies of several calls, and prove that each
copy does just what the real one does. If you change such a call, change its copies too.

## What's only tested
- Whole runs end, and have a recursive search's order and steps however they're paused, split and saved.
- Runs with any mix of edits, skips, splits, resumes and estimates agree with a slow model.
- Branch and bound agrees with a recursive version. In a pool with numbered restarts, it gives a best
  solution however reports are lost, late or repeated.
- The estimates of a search and of a pool are right on average.
- A split gives away half of the nearest branches, and not some other number.
- The path is applied again just once after any number of edits, and not by `next`, `run` or `split` if
  there were none.
- States may list their choices in a varying order, or change something outside themselves.
- A pool lends the earliest job under the next number, splits it just when no other waits, gives each
  solution as soon as it may, and is done as soon as all its work is reported.
- A turn undoes its choices. One with an edit makes it after every solution, and reports all its steps.
- What's saved reads back as it was written, and is refused if it contradicts itself.
- Time and memory are only measured. The scripts in test/ run searches that are a million choices deep or
  wide, time turns and resumes, and check that a split's jobs take memory in proportion to their size.
  Their time limits are loose, so to see whether a change made anything slower, run
  `python3 bench/compare.py COMMIT` by hand. It times both versions side by side, in about 8 minutes.
