# Notes

## Open questions
- SPEC.md doesn't say whether a search goes on below a solution. It does, since stopping would
  silently lose answers to problems such as "every subset that fits". To stop, list no choices.
- SPEC.md doesn't say what to do when a job's own path is rejected by the time that it's resumed,
  as when a bound has tightened. The work under that choice is dropped, as any rejected branch is,
  and it isn't an error. The choices under it aren't checked, since that would mean entering it.
  A search that's already under that choice carries on there, and asks only about each new choice. So
  the two differ if a bound rejects a choice but allows a solution under it. Should they agree? The
  alternative is for `edit_state` to check the whole path again, and leave what's rejected.
- An estimate drops the work under a rejected choice on the search's path, as `resume` does. It has to
  undo the path to probe, and can't enter that choice to get back. The alternative is to probe a copy,
  which leaves the search alone, but undoes choices twice if `undo` changes something outside the state.
- Should `resume` notice a start that lists more choices than the job's own did? It accepts one, and
  never tries the extra choices. A job can't tell them from ones that were tried or given away, unless
  it also holds a fingerprint of the start, which users would have to supply.
- Should a refused `resume` give the start back? It undoes its choices and drops it, which matters only
  for a state that can't be copied. The alternative is to return the start in `WrongState`.

## Rules that must always hold
1. However I pause or split a search, its pieces together yield every solution of the unsplit search
   exactly once.
2. My choices are undone in the reverse of the order they were applied, and I get my state back as I
   gave it.
3. A branch that I reject is never entered, whether by a search, a resumed job or a probe.
4. A call never takes more steps than my budget, and pauses only when it has used them all.
5. A job that contradicts itself, or has a choice that my state doesn't list, is refused.
6. Asking for an estimate changes neither the solutions that I get, nor their order, nor the total of
   steps, and the estimates are right on average.
7. While my bound only tightens, saving and resuming at any point changes none of those either.
8. Once `edit_state` has made me reject a choice, nothing under it is entered or yielded, and my
   choices are still undone in reverse order.

## Other rules
- A choice that's listed twice is two branches, and its solutions are yielded twice.
- A job that's given away comes after all the work that's kept, so putting each job's solutions just
  after its giver's restores the order of the unsplit search.
- If `run`'s `visit` fails, that solution counts as yielded, and the search stays on it.
- A resumed search counts its `steps` from 0, and has all of the job's path in force.
- An estimate is infinite if its probes add up to more than a float can hold.
