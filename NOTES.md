# Notes

## Rules that must always hold
1. However I pause or split a search, its pieces together yield every solution of the unsplit search
   exactly once, apart from those that I skip.
2. My choices are undone in the reverse of the order they were applied, even after an edit, and I get my
   state back as I gave it. A turn undoes its choices before it ends.
3. A branch that I reject is never entered, whether by a search, a resumed job or a probe. Once
   `edit_state` has made me reject a choice, nothing under it is entered or yielded.
4. A call or a turn never takes more steps than my budget, and pauses only when it has used them all.
5. A job or a saved pool that contradicts itself is refused, and so is a job with a choice that my state
   doesn't list.
6. Wherever I skip, asking for an estimate changes neither the solutions that I get, nor their order,
   nor the total of steps. Nor does saving and resuming at any point, while my bound only tightens. The
   estimates are right on average.
7. A skip loses only what's under the place where `next` or `run` last left the search, whatever I've
   estimated, split, saved or resumed since. Every other solution comes once, in the same order. What it
   drops is never entered, and never counts as a step. It takes no steps and doesn't move the search,
   even after an edit, and its time grows only with the number of branches that it drops.
8. Under a fixed bound, however reports are lost, late or repeated, a pool run to its end gives every
   solution of its job exactly once, and totals the unsplit search's steps. After a restart from any
   save, that's so of what I hadn't taken by that save. In search order, what I've taken is always the
   beginning of the unsplit search's solutions.
9. A pool accepts a report only if a loan with its number and its job is still out. After a restart
   with a new number, that has to be the very loan that the report answers: one that was out in the
   save, or has been made since. A refused report or recall changes nothing, and nor does an estimate.
10. If I take my bounds as README.md says and give each restart a new number, a pool run to its end
    gives me a best solution, however reports are lost, late or repeated.
11. A job that's given away takes memory in proportion to its own size.
12. For a state that lists its choices in a fixed order, a turn or a resume costs only a few times as
    much as copying its job, applying its path and listing the choices along it, before its first step.

What rules 6, 7 and 8 say of order is for states that list their choices in a fixed order.

## Other rules
- A choice that's listed twice is two branches, and its solutions are yielded twice. A skip under one
  leaves the other.
- If `run`'s `visit` fails, that solution counts as yielded, and the search stays on it.
- A resumed search counts its `steps` from 0, and has all of the job's path in force, as far as it's
  allowed.
- A restart with no number goes on under the save's number, and refuses reports on loans that were made
  under another, unless they were out in the save.
- An estimate is infinite if its probes add up to more than a float can hold.
- `is_finished()` and a skip count the work under a rejected choice until the search leaves it. So does
  `Job.split` on a copy of `position`, whose pieces have to be resumed under the bound.
