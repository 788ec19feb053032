// A worker's side of a pool: it turns a loan into a report.

part of backtrack

import bytes { Bytes }
import json { Json }

// What came of one turn on a loan. A Solution is whatever the worker chose to record of each.
pub type Report<Choice: Owned, Solution: Owned> {
  pub readonly loan: Loan<Choice>,
  pub readonly solutions: List<Solution>,
  pub readonly steps: Budget,

  // The part of the loan's job that the turn didn't get to. It's empty if the job was finished.
  pub readonly rest: Job<Choice>,
}
  claim @solutions.size <= @steps, "has more solutions than steps"
  claim @rest.is_start_due == (@loan.job.is_start_due and @steps == 0),
    "is wrong about whether the start is still due"

pub Report is Equal
pub Report<Choice: Json, Solution: Json> is Json
pub Report<Choice: Bytes<For>, Solution: Bytes<For>> is Bytes

// Works on the loan's job until it's finished or the budget is used up, and then undoes its
// choices. `record` is given each solution and its path. `start` is judged as it is by
// `Search.resume`, so a tighter bound drops the work under a choice that it rejects.
pub fn Loan.take_turn<Choice: Owned + Copy + Key, P: Owned + Problem of Choice, Solution: Owned>(
  self,
  take start: P,
  budget: Budget,
  record: fn(P, [Choice]) -> Solution,
) -> Report<Choice, Solution> fails WrongState {
  @work(start, budget, search => record(search.state, search.path()))
}

// As `take_turn`, but after each solution is recorded, `change` is made as by `Search.edit_state`.
// Even an edit that does nothing has the path applied again, so `take_turn` doesn't call this.
pub fn Loan.take_turn_with_edit<Choice: Owned + Copy + Key, P: Owned + Problem of Choice, Solution: Owned>(
  self,
  take start: P,
  budget: Budget,
  record: fn(P, [Choice]) -> Solution,
  change: fn(edit P),
) -> Report<Choice, Solution> fails WrongState {
  @work(start, budget, (edit search) => {
    solution = record(search.state, search.path())
    search.edit_state(change)
    solution
  })
}

// `at_solution` returns what to report of each solution. It may edit the state, but mustn't move
// the search.
internal fn Loan.work<Choice: Owned + Copy + Key, P: Owned + Problem of Choice, Solution: Owned>(
  self,
  take start: P,
  budget: Budget,
  at_solution: fn(edit Search<P>) -> Solution,
) -> Report<Choice, Solution> fails WrongState {
  // It keeps to its budget, and leaves work undone only if it has used it all.
  claim if succeeds { identical(result.loan, self) and result.steps <= budget }
  claim if succeeds { result.rest.is_empty() or result.steps == budget }

  // It ends with `Search.end_turn`, which leaves no choice in force.
  claim if succeeds { Search.end_turn returned _ }

  var search = Search.resume(start, @job), solutions = List<Solution>()

  // Even if a solution takes the last step, `next` is called again, to drop what an edit rejects.
  while search.next(budget - search.steps) is :found {
    // These are the report's claims, which an importer proves again for its own types.
    invariant solutions.size <= search.steps <= budget
    invariant search.position.is_start_due == (@job.is_start_due and search.steps == 0)

    solutions.push(at_solution(edit search))
  }

  search.end_turn(self, solutions)
}

internal fn Search.end_turn<P: Problem + Owned, Solution: Owned>(
  edit self,
  take loan: Loan<P.Choice>,
  take solutions: List<Solution>,
) -> Report<P.Choice, Solution> {
  proved require solutions.size <= @steps
  proved require @position.is_start_due == (loan.job.is_start_due and @steps == 0)
  claim identical(result.loan, old loan) and identical(result.solutions, old solutions)
  claim result.steps == old @steps and identical(result.rest, old @position)
  claim @path().is_empty()

  report = Report { loan, solutions, steps: @steps, rest: @position }
  @abandon()
  report
}
