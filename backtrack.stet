// A depth-first search over any state that you can change and undo. It runs under a step budget and
// holds its position as plain data, so it can pause, resume and give work away.

pub module

part job, resume, edits, estimate, pool, turn

// What a search needs from your state. What it lists, allows and calls a solution should depend
// only on the starting state and the choices in force, or the pieces of a search may disagree.
pub trait Problem {
  type Choice: Owned + Copy + Key

  // Adds this state's choices to an empty list, in the order to try them. It's also asked of a
  // solution, so add none there unless a solution can be extended to another.
  list_choices(self, edit choices: List<Self.Choice>)

  // Asked just before a choice would be applied. Return false to reject it and all that's under it.
  allows(self, choice: Self.Choice) -> Bool { true }

  apply(edit self, choice: Self.Choice)

  // Reverses `apply`. The choice is always the latest one that's still in force.
  undo(edit self, choice: Self.Choice)

  is_solution(self) -> Bool
}

// A number of steps. A step is looking at the starting state, or trying one choice, whether it's
// allowed or not. Undoing is free, so a search takes the same steps however it's paused or split.
pub type Budget = Int where it >= 0

pub const unlimited: Budget = Int.max_value()

pub type Outcome = found | paused | finished

pub type Search<P: Problem + Owned> {
  // The starting state with `path()` applied to it. After `:found`, it's the solution.
  pub readonly state: P,

  // The work that's left. Keep a copy of it to `resume` from here later.
  pub readonly position: Job<P.Choice>,

  // How many steps this search has taken.
  pub readonly steps: Int = 0,

  // Empty between steps. It's kept so that listing a state's choices doesn't allocate.
  internal readonly listed: List<P.Choice> = [],

  // Whether `edit_state` has been called since `allows` was last asked about the path.
  internal readonly is_path_in_doubt: Bool = false,
}

// Begins a search of everything that can be reached from `start`, including `start` itself.
pub fn Search.new(take start: P) -> Search<P> {
  var search = Search.without_branches(start, true)
  search.add_branches()
  search
}

internal fn Search.without_branches(take state: P, is_start_due: Bool) -> Search<P> {
  Search { state, position: Job<P.Choice> { is_start_due, path: [], untried: [] } }
}

// The choices in force, from first to last.
pub fn Search.path(self) -> [P.Choice] { @position.path }

pub fn Search.is_finished(self) -> Bool { @position.is_empty() }

// Searches until it finds a solution, uses up the budget or runs out of work. After `edit_state`,
// it first leaves any choice that's now rejected, even if the budget is 0.
pub fn Search.next(edit self, budget: Budget) -> Outcome {
  claim old @steps <= @steps <= old @steps + budget
  claim if result is :found { @steps > old @steps }
  claim if result is :paused { @steps == old @steps + budget and not @is_finished() }
  claim if result is :finished { @is_finished() and @path().is_empty() }
  claim not @position.has_left_stop
  claim @position.is_start_due == (old @position.is_start_due and @steps == old @steps)

  @heed_edits()
  @set_skip_place()
  @advance(budget)
}

internal fn Search.advance(edit self, budget: Budget) -> Outcome {
  claim result is :found or @is_finished() or @steps == old @steps + budget

  for taken in 0..budget {
    invariant @steps == old @steps + taken

    if @is_finished() { break }
    if @step() { return :found }
  }

  if not @is_finished() { return :paused }
  @back_up_to(0)
  :finished
}

// Calls `visit` with each solution and its path, until the budget is used up or the work runs out.
// If `visit` fails, the search stays on that solution, and a later call carries on after it.
pub fn Search.run<P: Problem + Owned, E>(
  edit self,
  budget: Budget,
  visit: fn(P, [P.Choice]) fails E,
) fails E {
  claim old @steps <= @steps <= old @steps + budget
  claim if succeeds { @is_finished() or @steps == old @steps + budget }
  claim not @position.has_left_stop

  // `visit` can't edit the state, so these stay out of the loop, which they would slow down.
  @heed_edits()
  @set_skip_place()
  steps_before = @steps
  while @advance(budget - (@steps - steps_before)) is :found { visit(@state, @path()) }
}

// Gives away some untried branches, which this search then never tries. See `Job.split`. After
// `edit_state`, it first leaves any choice that's now rejected, and so gives nothing from under it.
pub fn Search.split(edit self) -> Job<P.Choice>? {
  @heed_edits()
  @position.split()
}

// Drops the untried branches that lead on from the place where `next` or `run` last left the
// search, with all that's under them, and returns how many there were, allowed or not. If an
// estimate, a split or a resume has since moved off that place as rejected, there are none. It
// takes no steps, and the search stays where it is, even after `edit_state`, so a solution can
// still be read.
pub fn Search.skip(edit self) -> Size {
  claim if old @position.has_left_stop {
    result == 0 and identical(self, old self)
  } else {
    result == (old @position.untried).count(branch => branch.depth == @path().size)
      and identical(
        @position.untried,
        (old @position.untried).filter(branch => branch.depth != @path().size),
      )
  }

  // Nothing else changes.
  claim identical(@path(), (old self).path()) and identical(@state, old @state)
  claim @position.is_start_due == old @position.is_start_due and @steps == old @steps
  claim @position.has_left_stop == old @position.has_left_stop

  if @position.has_left_stop { return 0 }
  @position.drop_branches_at_end()
}

// Makes the end of the path the place that a skip means. `next` and `run` do this even if they take
// no step, and the place then follows the path as they go.
internal fn Search.set_skip_place(edit self) { @position.has_left_stop = false }

// Undoes the choices in force and returns the starting state. Any work that's left is dropped.
pub fn Search.stop(take self) -> P {
  var search = self
  search.abandon()
  search.state
}

internal fn Search.abandon(edit self) {
  @position.untried.clear()
  @back_up_to(0)
}

// Returns whether the step arrived at a solution.
internal fn Search.step(edit self) -> Bool {
  require not @is_finished()

  @steps += 1
  if @position.is_start_due {
    @position.is_start_due = false
    return @state.is_solution()
  }

  branch = @position.take_branch()
  @back_up_to(branch.depth)
  if not @try_to_enter(branch.choice) { return false }
  @add_branches()
  @state.is_solution()
}

// The only place where a choice is applied.
internal fn Search.try_to_enter(edit self, take choice: P.Choice) -> Bool {
  proved require not @position.is_start_due
  claim identical(@position.routes(), (old @position).routes())

  if not @state.allows(choice) { return false }
  @state.apply(choice)
  @position.path.push(choice)
  true
}

// The only place where a choice is undone.
internal fn Search.back_up_to(edit self, depth: Size) {
  proved require every branch in @position.untried { branch.depth <= depth }
  claim identical(@path(), (old self).path().first_items(depth))
  claim identical(@position.untried, old @position.untried)
  claim identical(@position.routes(), (old @position).routes())
  claim @position.is_start_due == old @position.is_start_due and @steps == old @steps

  while @position.path.size > depth and @position.path.pop() is some(choice) { @state.undo(choice) }
}

fn Search.add_branches(edit self) {
  @state.list_choices(edit @listed)
  @position.add_branches(edit @listed)
}
