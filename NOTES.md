# Notes

## Rules that must always hold
1. However I pause or split a search, its pieces together yield every solution of the unsplit search
   exactly once, apart from those that I skip.
2. My choices are undone in the reverse of the order they were applied, and I get my state back as I
   gave it.
3. A branch that I reject is never entered, whether by a search, a resumed job or a probe.
4. A call never takes more steps than my budget, and pauses only when it has used them all.
5. A job that contradicts itself, or has a choice that my state doesn't list, is refused.
6. Asking for an estimate changes neither the solutions that I get, nor their order, nor the total of
   steps, wherever I skip, and the estimates are right on average.
7. While my bound only tightens, saving and resuming at any point changes none of those either.
8. Once `edit_state` has made me reject a choice, nothing under it is entered or yielded, and my
   choices are still undone in reverse order.
9. Under a fixed bound, however reports are lost, late or repeated, a pool run to its end gives every
   solution of its job exactly once, and totals the unsplit search's steps. After a restart from any
   save, that's so of what I hadn't taken by that save.
10. In search order, what I've taken from a pool is always the beginning of the unsplit search's
    solutions.
11. A pool accepts a report only if a loan with its number and its job is still out. After a restart
    with a new number, that has to be the very loan that the report answers: one that was out in the
    save, or has been made since. A refused report or recall changes nothing, and nor does an estimate.
12. A turn keeps to its budget, and undoes its choices before it ends.
13. A saved pool that contradicts itself is refused.
14. A skip loses only what's under the place where the search last stopped when I asked it for
    solutions, whatever I've estimated, split, saved or resumed since. Every other solution still comes
    once, in the same order.
15. A branch that a skip dropped is never entered, and never counts as a step.
16. A skip takes no steps and doesn't move the search, even after an edit. Its time grows only with the
    number of branches that it drops.
17. If I take my bounds as README.md says and give each restart a new number, a pool run to its end
    gives me a best solution, however reports are lost, late or repeated.
18. A job that's given away takes memory in proportion to its own size.
19. For a state that lists its choices in a fixed order, a turn or a resume costs only a few times as
    much as copying its job, applying its path and listing the choices along it, before its first step.

What rules 6, 7, 10 and 14 say of order is for states that list their choices in a fixed order. Other
states still get every solution once.

## Other rules
- A choice that's listed twice is two branches, and its solutions are yielded twice. A skip under one
  leaves the other.
- A job that's given away comes after all the work that's kept, so putting each job's solutions just
  after its giver's restores the order of the unsplit search.
- If `run`'s `visit` fails, that solution counts as yielded, and the search stays on it.
- A resumed search counts its `steps` from 0, and has all of the job's path in force.
- A restart with no number goes on under the save's number, so it still refuses reports on loans that
  were made under another.
- An estimate is infinite if its probes add up to more than a float can hold.
- `position` and `is_finished()` still count the work under a rejected choice until the search leaves
  it. So does `Job.split` on a copy of that position, whose pieces have to be resumed under the bound.
  A skip counts the branches that it drops there too.
