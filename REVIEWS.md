# Reviews

## 2027-01-06, at a9a5f8c
One bug, which is rare. The program wasn't changed.

### Bug: after two restarts, branch and bound in a pool can lose every solution
**Input.** Pay 3 with coins of 2 and 1, listing those that fit in that order. After a solution, only
fewer coins are allowed, so [2, 1] and [1, 2] tie for best. The pool is in search order, and turns have
no limit. As README.md says to, each loan's bound comes from the accepted reports, and goes back to the
saved one at a restart.
1. Lend loans 1 and 2, and save. There's no bound yet.
2. Accept report 2, which has [1, 2]. Recall loan 1, and lend loan 3. Its report is slow.
3. Restart from the save, and recall all. Lend loan 3, and accept its report, which has [2, 1]. Lend
   loan 4. Its report is slow too.
4. Restart from the save again, recall all, and lend loans 3 and 4. Hand in the two slow reports, and
   then the two new ones.

**Right answer.** At least one of [2, 1] and [1, 2]. Nothing was taken or forged, and no bound came from
a report that hadn't been accepted, so the pool shouldn't end as if there were no way to pay.

**What it did.** It accepted both slow reports, which have no solutions, and refused both new ones. It
was then done, with 6 steps, nothing to take and no warning. With just one slow report, a best solution
survives. The pool's proofs, and rule 9 in NOTES.md, are for a fixed bound, so they don't cover this.

### For the owner to decide
README.md or NOTES.md names each of these, but they could hurt a user. "Two bits" is the search for
[0, 0], [0, 1], [1, 0] and [1, 1].
1. **An estimate or a checkpoint between an edit and a skip loses solutions.** Two bits: find [0, 0],
   reject 0 as the first bit, and skip. It drops 0, and [1, 0] and [1, 1] follow. With an estimate, a
   resume or a split just before the skip, it drops 1, and nothing follows. That split returns none.
   This is the open question in NOTES.md.
2. **A bound from a lost report can leave a pool with no solution.** With two solutions that tie, and
   the bound from their lost reports, the pool ended with neither.
3. **Short turns on a wide job take quadratic time.** A million choices at the start took 51 s through
   a pool with turns of 1,000 steps, 1 s with turns of a million, and 0.03 s with no pool.
4. **So does an edit after each solution of a deep search.** With a solution at each level, 10,000
   levels took 0.06 s, and 100,000 took 6 s.
5. **A start that lists more choices gives the answers of neither problem.** Two bits, saved at [0, 0]
   and resumed with the choices 0, 1 and 2, gave [0, 1], [1, 0], [1, 1] and [1, 2]. README.md said that
   the extra choices are never tried, which is only so along the job's path.
6. **A damaged save, or another problem's report, is accepted.** In a saved pool of the words [0] and
   [1], changing one digit gave [0] twice, and leaving out a job gave [0] alone. A report from the
   two-bit problem made that pool give [0, 0], [0, 1] and [1].

### What else was tried, with nothing found
All but the demo was run from a separate project that adds the package.
- 200,000 random trees against a new model, mixing `next`, `run`, skips, edits, splits, resumes and
  estimates, and comparing the solutions, their order, the steps and each skip's count.
- 50,000 pools with lost, late and repeated reports and restarts, under a fixed bound, in both orders.
  A third had states that vary the order of their choices.
- The averages of estimates on 300 trees, paused and under a tighter bound. All were within 1.5%.
- Ten types of choice, such as odd text, extreme integers, optionals, empty records and repeats, through
  JSON and bytes after every turn, with a state that can't be copied.
- A save cut short at each byte, a saved pool of a million `()` solutions, and 30,000 loans at once.
- Searches a million deep and a million wide, paused after every step.
- Both of README.md's examples, and the demo at 1 to 4, 8 and 14 queens and with bad arguments.

### What's called proved
Each of these slips, made in a copy, passed `stet prove` and failed the tests. README.md now lists them
under what's only tested.
- `is_done()` stays false while there are solutions to take, so `lend` says `:wait` with no work left.
- `recall_all` starts the loans' numbers again from 1.
- `take_turn_with_edit` runs past its budget, and reports the budget as its steps.

Three sentences also left out something that their claims assume, and now say it: going back to a save
forgets what was taken since, a resume's start has to have the edit too, and an edit or a skip doesn't
reach a job that was saved or given away before it.

## 2027-01-06, a second review, at 3e6e891
Two bugs. The first is another way into the bug above, and the second is new. The program wasn't changed.

### Bug: if a choice is listed twice, one restart can lose every solution of branch and bound in a pool
**Input.** Pay 2 with coins of 2 and 2, so the start lists the choice 2 twice, as NOTES.md allows. After
a solution, only fewer coins are allowed. The pool is in search order, and turns have no limit unless a
step says so. Each loan's bound comes from the accepted reports, and goes back to the saved one at the
restart, as README.md says to.
1. Save the new pool. There's no bound yet.
2. Lend loan 1, and accept its report, which has [2].
3. Lend loan 2, recall it, and lend loan 3. Both reports are slow.
4. Restart from the save. Lend loan 1, give its turn a budget of 1, and accept its report, which has no
   solution. Lend loans 2 and 3.
5. Hand in the two slow reports, and then the two new ones.

**Right answer.** [2], at least once. Nothing was taken or forged, and no bound came from a report that
hadn't been accepted.

**What it did.** It accepted both slow reports, which have no solutions, and refused both new ones, which
each have [2]. It was then done, with 3 steps, nothing to take and no warning. README.md only warns of
this after two restarts.

It's rare. Of 6 million random runs with at most one restart, 123 missed the best answer, and each of
those had a coin that was listed twice. None of a million runs with no restart did.

### Bug: a thousand splits of a large search take 7 GB, for 2.6 MB of jobs
**Input.** Search the orderings of 1,000 things, listing those that aren't used yet. Find the first
solution, which leaves 499,500 untried branches. Call `split()` 1,000 times, and keep the jobs in a list,
to hand out later.

**Right answer.** Some tens of megabytes. The search takes 9 MB before it's split, and the jobs have
94,950 branches between them, which come to 2.6 MB as JSON. If each job is written as JSON and read back
before it's kept, the same run peaks at 24 MB.

**What it did.** It peaked at 7.06 GB. Each job that's kept costs about as much memory as its giver's
whole position, however small the job is, and README.md gives no warning of that. I didn't run it until
memory ran out. `Job.split` on a copy of the position does the same.

| Search, at its first solution | Splits | Peak memory | With each job read back from JSON |
|-|-|-|-|
| Orderings of 200 things | 1,000 | 160 MB | 3 MB |
| Orderings of 1,000 things | 1,000 | 7,061 MB | 24 MB |
| Words of 100,000 bits, with at most one 1 | 1,000 | 1,567 MB | 12 MB |
| Words of a million bits, with at most one 1 | 100 | 1,588 MB | 59 MB |

### For the owner to decide
**A pool can be slow even with the budget that README.md advises,** which is one "well above its job's
size". The start lists a million choices and allows only the last, and under that are the words of 19
bits. A pool made after the first solution had no job with more than 38 choices, counting its path. With
turns of 1,000 steps, its million steps took 56 s. If the start lists one choice, the same 1,058 turns
take 0.016 s. It's like item 3 above, but here the job's size gives no sign of the cost.

### What else was tried, with nothing found
- Seven types of solution, such as floats with NaN and infinities, bytes, Maps and records with nested
  optionals, and seven types of choice. Each report and pool went through JSON and bytes.
- A saved pool of a million long solutions, which is 1.17 GB as JSON. It read back in both forms.
- Resumes of 500,000 choices that are all equal, or differ only in their high bits or mid-text. None took
  over 0.4 s.
- A 40 MB state through `next`, `run`, skips, edits, estimates, stops and resumes. It was as fast as a
  tiny one.
- A state that lists its choices from a Set that it reorders, through a pool with edits. It gave each of
  the 40,320 orderings of 8 things once.
- The demo at 5 to 7, 9, 10, 12, 13 and 15 queens, against the known counts, and on one core. Its
  estimates of the solutions at 12 and 13 are up to 15% low, but ten million probes came within 1.1%.
- The package as it was before each of the last three tickets. With 13 queens, it gave the same count and
  saved the same JSON and bytes, and `next` and `run` are as fast now as then.
- `stet release` of a separate program that adds the package.
