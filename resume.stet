// Taking up a job, and checking that the state lists the job's choices.

part of backtrack

// After the first `depth` choices of a job's path, the state didn't list a choice that the job has.
pub data WrongState { depth: Size }

WrongState is Shown {
  fn text(self) -> Text {
    "the job has a choice at depth {@depth} that this state doesn't list"
  }
}

// Takes up a job. `start` must be the starting state of the search that the job came from. The
// job's path is applied again, which costs no steps. If a choice on it is now rejected, the work
// under that choice is dropped.
pub fn Search.resume(take start: P, job: Job<P.Choice>) -> Search<P> fails WrongState {
  // Unless a choice on its path is rejected, the search has exactly the job's work.
  claim if succeeds and not Search.try_to_enter returned false {
    identical(result.position.routes(), job.routes())
  }

  claim if succeeds {
    result.steps == 0 and result.position.is_start_due == job.is_start_due
  }

  // Before it fails, it undoes all that it has applied.
  claim if fails { last Search.back_up_to(_, depth) returned _ and depth == 0 }
  claim before Search.try_to_enter(_, _) { Search.back_up_to never called }

  var search = Search.without_branches(start, job.is_start_due)
  for depth in 0..=job.path.size {
    invariant identical(search.path(), job.path[..depth]) and search.position.untried.is_empty()

    if not search.lists_choices_of(job) {
      search.back_up_to(0)
      fail WrongState { depth }
    }

    if depth == job.path.size or not search.try_to_enter(job.path[depth]) { break }
  }

  search.take_up(job)
  search
}

// Whether the state lists each choice that the job has at this depth, as often as the job has it.
internal fn Search.lists_choices_of(self, job: Job<P.Choice>) -> Bool {
  needed = job.choices_as_listed(@path().size)
  var listed = List<P.Choice>()
  @state.list_choices(edit listed)

  // The first test is dozens of times faster, and is enough for a state whose order is fixed. One
  // that keeps its choices in a Set, say, may list them in another order after an undo.
  has_in_same_order(listed, needed) or has_in_any_order(listed, needed)
}

// The job's choices at this depth, in the order that its state listed them. The path's choice was
// tried before the others, and those come off the stack from its end. In any other order they'd
// fail `has_in_same_order`, and every turn would take the slow test.
fn Job.choices_as_listed<Choice: Owned + Copy>(self, depth: Size) -> List<Choice> {
  claim identical(result, @choices_at(depth).reversed())

  untried = @untried_at(depth)
  var choices = List<Choice>()
  choices.reserve(untried.size + 1)
  if depth < @path.size { choices.push(@path[depth]) }
  for branch in reverse untried { choices.push(branch.choice) }
  choices
}

// Whether the needed choices are all listed in that order, with or without others among them.
fn has_in_same_order<Choice: Key + Copy>(listed: [Choice], needed: [Choice]) -> Bool {
  claim if result {
    every choice in needed { needed.count_of(choice) <= listed.count_of(choice) }
  }

  // The first may be a long way in, and the others usually come straight after it. `find` crosses a
  // long gap quickly, but is too slow to start for each choice.
  first = needed.first() else return true
  from = listed.find(first) else return false

  var matched = 0
  for at, choice in listed[from..] {
    // So `needed[matched]` is always there.
    invariant matched < needed.size
    invariant every c: Choice {
      needed[..matched].count_of(c) <= listed[..from + at].count_of(c)
    }

    if choice != needed[matched] { continue }
    matched += 1
    prove every c: Choice { listed[..from + at + 1].count_of(c) <= listed.count_of(c) }
    if matched == needed.size { return true }
  }

  false
}

// Whether each choice is listed at least as often as it's needed.
fn has_in_any_order<Choice: Key + Copy>(listed: [Choice], needed: [Choice]) -> Bool {
  claim result == every choice in needed { needed.count_of(choice) <= listed.count_of(choice) }

  var spare = Map<Choice, Int>()
  for at, choice in listed {
    invariant every c: Choice { (spare.get(c) else 0) == listed[..at].count_of(c) }

    spare.increment(choice)
  }

  for at, choice in needed {
    invariant every c: Choice {
      (spare.get(c) else 0) == listed.count_of(c) - needed[..at].count_of(c)
    }

    spare.get_or_insert(choice, 0) -= 1
  }

  spare.all((_, count) => count >= 0)
}
