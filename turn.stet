// A worker's side of a pool: it turns a loan into a report.

part of backtrack

import bytes { Bytes }
import json { Json }

// What came of one turn on a loan. A Solution is whatever the worker chose to record of each.
pub type Report<Choice: Owned, Solution: Owned> {
  pub readonly loan: Loan<Choice>,
  pub readonly solutions: List<Solution>,
  pub readonly steps: Budget,

  // The part of the loan's job that the turn didn't get to. It's empty if the job was finished.
  pub readonly rest: Job<Choice>,
}
  claim @solutions.size <= @steps, "has more solutions than steps"
  claim @rest.is_start_due == (@loan.job.is_start_due and @steps == 0),
    "is wrong about whether the start is still due"

pub Report is Equal
pub Report<Choice: Json, Solution: Json> is Json
pub Report<Choice: Bytes<For>, Solution: Bytes<For>> is Bytes

// Works on the loan's job until it's finished or the budget is used up, and then undoes its
// choices. `record` is given each solution and its path. `start` is judged as it is by
// `Search.resume`, so a tighter bound drops the work under a choice that it rejects.
pub fn Loan.take_turn<Choice: Owned + Copy + Key, P: Owned + Problem of Choice, Solution: Owned>(
  self,
  take start: P,
  budget: Budget,
  record: fn(P, [Choice]) -> Solution,
) -> Report<Choice, Solution> fails WrongState {
  var search = Search.resume(start, @job), solutions = List<Solution>()
  search.run(budget, (state, path) => solutions.push(record(state, path)))
  search.end_turn(self, solutions)
}

// As `take_turn`, but after each solution is recorded, `change` is made as by `Search.edit_state`.
// That replays the path, which is why `take_turn` isn't just this with an edit that does nothing.
pub fn Loan.take_turn_with_edit<Choice: Owned + Copy + Key, P: Owned + Problem of Choice, Solution: Owned>(
  self,
  take start: P,
  budget: Budget,
  record: fn(P, [Choice]) -> Solution,
  change: fn(edit P),
) -> Report<Choice, Solution> fails WrongState {
  var search = Search.resume(start, @job), solutions = List<Solution>()

  // Even if a solution takes the last step, `next` is called again, to drop what the edit rejects.
  while search.next(budget - search.steps) is :found {
    solutions.push(record(search.state, search.path()))
    search.edit_state(change)
  }

  search.end_turn(self, solutions)
}

internal fn Search.end_turn<P: Problem + Owned, Solution: Owned>(
  edit self,
  take loan: Loan<P.Choice>,
  take solutions: List<Solution>,
) -> Report<P.Choice, Solution> {
  report = Report { loan, solutions, steps: @steps, rest: @position }
  @abandon()
  report
}
