# Reviews

## 2027-01-06, at a9a5f8c
One bug, which is rare. The program wasn't changed.

### Bug: after two restarts, branch and bound in a pool can lose every solution
**Input.** Pay 3 with coins of 2 and 1, listing those that fit in that order. After a solution, only
fewer coins are allowed, so [2, 1] and [1, 2] tie for best. The pool is in search order, and turns have
no limit. As README.md says to, each loan's bound comes from the accepted reports, and goes back to the
saved one at a restart.
1. Lend loans 1 and 2, and save. There's no bound yet.
2. Accept report 2, which has [1, 2]. Recall loan 1, and lend loan 3. Its report is slow.
3. Restart from the save, and recall all. Lend loan 3, and accept its report, which has [2, 1]. Lend
   loan 4. Its report is slow too.
4. Restart from the save again, recall all, and lend loans 3 and 4. Hand in the two slow reports, and
   then the two new ones.

**Right answer.** At least one of [2, 1] and [1, 2]. Nothing was taken or forged, and no bound came from
a report that hadn't been accepted, so the pool shouldn't end as if there were no way to pay.

**What it did.** It accepted both slow reports, which have no solutions, and refused both new ones. It
was then done, with 6 steps, nothing to take and no warning. With just one slow report, a best solution
survives. The pool's proofs, and rule 9 in NOTES.md, are for a fixed bound, so they don't cover this.

### For the owner to decide
README.md or NOTES.md names each of these, but they could hurt a user. "Two bits" is the search for
[0, 0], [0, 1], [1, 0] and [1, 1].
1. **An estimate or a checkpoint between an edit and a skip loses solutions.** Two bits: find [0, 0],
   reject 0 as the first bit, and skip. It drops 0, and [1, 0] and [1, 1] follow. With an estimate, a
   resume or a split just before the skip, it drops 1, and nothing follows. That split returns none.
   This is the open question in NOTES.md.
2. **A bound from a lost report can leave a pool with no solution.** With two solutions that tie, and
   the bound from their lost reports, the pool ended with neither.
3. **Short turns on a wide job take quadratic time.** A million choices at the start took 51 s through
   a pool with turns of 1,000 steps, 1 s with turns of a million, and 0.03 s with no pool.
4. **So does an edit after each solution of a deep search.** With a solution at each level, 10,000
   levels took 0.06 s, and 100,000 took 6 s.
5. **A start that lists more choices gives the answers of neither problem.** Two bits, saved at [0, 0]
   and resumed with the choices 0, 1 and 2, gave [0, 1], [1, 0], [1, 1] and [1, 2]. README.md said that
   the extra choices are never tried, which is only so along the job's path.
6. **A damaged save, or another problem's report, is accepted.** In a saved pool of the words [0] and
   [1], changing one digit gave [0] twice, and leaving out a job gave [0] alone. A report from the
   two-bit problem made that pool give [0, 0], [0, 1] and [1].

### What else was tried, with nothing found
All but the demo was run from a separate project that adds the package.
- 200,000 random trees against a new model, mixing `next`, `run`, skips, edits, splits, resumes and
  estimates, and comparing the solutions, their order, the steps and each skip's count.
- 50,000 pools with lost, late and repeated reports and restarts, under a fixed bound, in both orders.
  A third had states that vary the order of their choices.
- The averages of estimates on 300 trees, paused and under a tighter bound. All were within 1.5%.
- Ten types of choice, such as odd text, extreme integers, optionals, empty records and repeats, through
  JSON and bytes after every turn, with a state that can't be copied.
- A save cut short at each byte, a saved pool of a million `()` solutions, and 30,000 loans at once.
- Searches a million deep and a million wide, paused after every step.
- Both of README.md's examples, and the demo at 1 to 4, 8 and 14 queens and with bad arguments.

### What's called proved
Each of these slips, made in a copy, passed `stet prove` and failed the tests. README.md now lists them
under what's only tested.
- `is_done()` stays false while there are solutions to take, so `lend` says `:wait` with no work left.
- `recall_all` starts the loans' numbers again from 1.
- `take_turn_with_edit` runs past its budget, and reports the budget as its steps.

Three sentences also left out something that their claims assume, and now say it: going back to a save
forgets what was taken since, a resume's start has to have the edit too, and an edit or a skip doesn't
reach a job that was saved or given away before it.
