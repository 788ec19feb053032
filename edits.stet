// Editing a search's bound, and then leaving any choice on its path that's now rejected.

part of backtrack

// Changes a part of the state that `apply` and `undo` leave alone, such as the best score so far.
// The search stays where it is, so a solution can still be read. The next call of `next`, `run`,
// `split` or `estimate` leaves the first choice on the path that's now rejected, and drops the work
// under it. Call this too when a bound has changed outside the state.
pub fn Search.edit_state(edit self, change: fn(edit P)) {
  claim identical(@position, old @position) and @steps == old @steps

  change(edit @state)
  @is_path_in_doubt = true
}

// A choice can only be judged in the state that it was made in, so this undoes the whole path and
// applies it again. An estimate takes the same three steps, and probes between them.
internal fn Search.heed_edits(edit self) {
  if not @is_path_in_doubt { return }
  job = @set_work_aside()
  @return_to(job.path)
  @take_up(job)
}

// Leaves the search with just its path, so that it's free to move.
internal fn Search.set_work_aside(edit self) -> Job<P.Choice> {
  idle = Job<P.Choice> { is_start_due: false, path: @position.path, untried: [] }
  replace(edit @position, idle)
}

// Undoes all that's in force, and applies the path as far as it's allowed.
internal fn Search.return_to(edit self, path: [P.Choice]) {
  proved require not @position.is_start_due and @position.untried.is_empty()

  @back_up_to(0)
  for choice in path {
    if not @try_to_enter(choice) { return }
  }
}

// Makes the job the search's position, once the job's path has been applied as far as it's allowed.
// The job is moved, so that a wide search doesn't pay for all of its branches after each edit.
internal fn Search.take_up(edit self, take job: Job<P.Choice>) {
  job.cut_back_to(@path().size)
  @position = job
  @is_path_in_doubt = false
}
