// Proves that a skip loses only what's under its place, and leaves nothing there to be entered.
//
// These claims are about the steps and solutions that a search has left, from first to last.
// proofs/turns.stet proves that `next` goes through just those.

part of proved

spec fn is_under(place: [Int], path: [Int]) -> Bool {
  place.size > path.size and place[..path.size] == path
}

// A choice that's listed twice is two branches, which lead to two places with the same path.
spec fn Puzzle.lists_once(self, path: [Int]) -> Bool {
  every depth in 0..path.size { @listed(path[..depth]).count_of(path[depth]) <= 1 }
}

pub fn skip(edit search: Search<Walk>, puzzle: Puzzle, height: Int) -> Size {
  proved require is_in_step(search, puzzle) and puzzle.lists_all(search.position)
  spec path = old search.position.path

  // The claims on the other calls go on holding, and an edit is still heeded.
  claim is_in_step(search, puzzle) and puzzle.lists_all(search.position)
  claim if is_sound(old search, puzzle) { is_sound(search, puzzle) }
  claim if is_told(old search, puzzle) { is_told(search, puzzle) }

  // Every solution that isn't under the place still comes, as often and in the same order.
  claim puzzle.solutions_of(search.position, height).filter(place => not is_under(place, path))
    == puzzle.solutions_of(old search.position, height).filter(place => not is_under(place, path))

  // If the search has left the place that a skip means, nothing at all is dropped.
  claim if old search.position.has_left_stop { result == 0 and identical(search, old search) }

  // Otherwise no step that's left leads under the place, and every other step is kept.
  claim if not old search.position.has_left_stop and puzzle.lists_once(path) {
    puzzle.steps_of(search.position, height) == puzzle.steps_of(old search.position, height)
      .filter(route => not is_under(route.choices, path))
  }

  spec before = search.position
  dropped = search.skip()
  proof if not before.has_left_stop { skip_cuts_out(puzzle, before, search.position, height) }
  dropped
}

pub data SkippedWays { first: Search<Walk>, later: Ways }

// Whatever an edit rejects, a skip leaves the same work whether it comes straight after the edit,
// or after a resume, an estimate, or the way that a split begins.
pub fn skip_after_edit(
  take search: Search<Walk>,
  bound: Puzzle,
  probes: ProbeCount,
  edit rng: Rng,
  horizon: Size?,
) -> SkippedWays {
  proved require is_in_step(search, search.state.puzzle) and bound.lists_all(search.position)
  claim succeeds and are_alike(result.first, result.later.straight)
  claim succeeds and are_alike(result.first, result.later.resumed)
  claim succeeds and are_alike(result.first, result.later.estimated)

  var first = copy search
  first.edit_state(walk => walk.puzzle = bound)
  _ = first.skip()
  heed_edits(edit first, bound)

  var later = go_on_after_edit(search, bound, probes, edit rng, horizon)
  proof allowed_top_is_unique(bound, first.path(), later.straight.path(), old search.position.path)
  _ = later.straight.skip()
  _ = later.resumed.skip()
  _ = later.estimated.skip()
  SkippedWays { first, later }
}
