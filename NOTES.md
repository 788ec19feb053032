# Notes

## Open questions
- Should rules 6 and 7 cover a state whose order of choices depends on what was undone before? They
  hold only for a fixed order. An estimate, a resume and an edit all undo the path and apply it again,
  after which such a state may yield its solutions in another order. README.md says so. The
  alternative is to require a fixed order, which rules out states that keep their choices in a Set.

## Rules that must always hold
1. However I pause or split a search, its pieces together yield every solution of the unsplit search
   exactly once.
2. My choices are undone in the reverse of the order they were applied, and I get my state back as I
   gave it.
3. A branch that I reject is never entered, whether by a search, a resumed job or a probe.
4. A call never takes more steps than my budget, and pauses only when it has used them all.
5. A job that contradicts itself, or has a choice that my state doesn't list, is refused.
6. Asking for an estimate changes neither the solutions that I get, nor their order, nor the total of
   steps, and the estimates are right on average.
7. While my bound only tightens, saving and resuming at any point changes none of those either.
8. Once `edit_state` has made me reject a choice, nothing under it is entered or yielded, and my
   choices are still undone in reverse order.

## Other rules
- A choice that's listed twice is two branches, and its solutions are yielded twice.
- A job that's given away comes after all the work that's kept, so putting each job's solutions just
  after its giver's restores the order of the unsplit search.
- If `run`'s `visit` fails, that solution counts as yielded, and the search stays on it.
- A resumed search counts its `steps` from 0, and has all of the job's path in force.
- An estimate is infinite if its probes add up to more than a float can hold.
- `position` and `is_finished()` still count the work under a rejected choice until the search leaves
  it. So does `Job.split` on a copy of that position, whose pieces have to be resumed under the bound.
