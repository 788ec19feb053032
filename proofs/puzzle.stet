// The puzzle that the proofs search, and the words that their claims use.

part of proved

// Each state is named by the path that leads to it.
pub data Puzzle {
  choices: Map<List<Int>, List<Int>>,
  rejected: Set<List<Int>>,
  solutions: Set<List<Int>>,
}

// It's misused if it enters a rejected state, or undoes any choice but its latest.
pub data Walk { puzzle: Puzzle, trail: List<Int> = [], is_misused: Bool = false }

pub Walk is Problem {
  fn list_choices(self, edit choices: List<Int>) {
    if @puzzle.choices.get(@trail) is some(listed) { choices.extend(listed) }
  }

  fn allows(self, choice: Int) -> Bool { not @puzzle.rejected.has(@trail + [choice]) }

  fn apply(edit self, choice: Int) {
    @trail.push(choice)
    if @puzzle.rejected.has(@trail) { @is_misused = true }
  }

  fn undo(edit self, choice: Int) {
    if @trail.pop() != choice { @is_misused = true }
  }

  fn is_solution(self) -> Bool { @puzzle.solutions.has(@trail) }
}

// Records the solutions that `run` shows it, and fails at any of them that's `unwelcome`. It's
// misled if it's shown a path with a state that the path doesn't lead to.
pub data Visitor { unwelcome: Set<List<Int>>, paths: List<List<Int>> = [], is_misled: Bool = false }

pub data Unwelcome {}

fn Visitor.visit(edit self, walk: Walk, path: [Int]) {
  @paths.push(path)
  if walk.trail != path { @is_misled = true }
  if @unwelcome.has(path) { fail Unwelcome {} }
}

// What every call keeps true of a search, until a bound rejects its path.
spec fn is_sound(search: Search<Walk>, puzzle: Puzzle) -> Bool {
  is_in_step(search, puzzle) and puzzle.fits(search.position)
}

// The job could have come from a search of this puzzle.
spec fn Puzzle.fits(self, job: Job<Int>) -> Bool { @allows_all(job.path) and @lists_all(job) }

// The state is where the search thinks it is, and has never been misused. A bound may since have
// rejected its path.
spec fn is_in_step(search: Search<Walk>, puzzle: Puzzle) -> Bool {
  search.state.trail == search.position.path
    and not search.state.is_misused
    and identical(search.state.puzzle, puzzle)
    and search.listed.is_empty()
}

// Any bound that has rejected the search's path came by `edit_state`.
spec fn is_told(search: Search<Walk>, puzzle: Puzzle) -> Bool {
  search.is_path_in_doubt or puzzle.allows_all(search.position.path)
}

// The two differ at most in how many steps they've counted.
spec fn are_alike(a: Search<Walk>, b: Search<Walk>) -> Bool {
  identical(a.state, b.state)
    and identical(a.position, b.position)
    and a.listed == b.listed
    and a.is_path_in_doubt == b.is_path_in_doubt
}

// A search whose work has been set aside, for probes to use.
spec fn is_scout(search: Search<Walk>, puzzle: Puzzle) -> Bool {
  is_in_step(search, puzzle) and search.is_finished()
}

spec fn Puzzle.allows_all(self, path: [Int]) -> Bool {
  every depth in 1..=path.size { not @rejected.has(path[..depth]) }
}

// Whether `top` is all of the path that comes before its first rejected choice.
spec fn Puzzle.is_allowed_top(self, top: [Int], path: [Int]) -> Bool {
  top.is_prefix_of(path)
    and @allows_all(top)
    and (top.size == path.size or @rejected.has(path[..top.size + 1]))
}

// Whether `part` is the whole job, less just what's under the first rejected choice on its path.
spec fn Puzzle.is_allowed_part(self, part: Job<Int>, whole: Job<Int>) -> Bool {
  @is_allowed_top(part.path, whole.path)
    and part.untried == whole.untried.filter(branch => branch.depth <= part.path.size)
    and part.is_start_due == whole.is_start_due
    and part.has_left_stop == (whole.has_left_stop or part.path.size < whole.path.size)
}

// How often the plain recursive search of the state at `path` yields the target. It stops at the
// target's depth, so that it ends.
spec fn Puzzle.yields(self, path: [Int], target: [Int], levels: Int) -> Int {
  decreases max(levels + 1, 0)

  if levels < 0 { return 0 }
  @yields_at(path, target) + @listed(path).sum(choice => {
    if @rejected.has(path + [choice]) { 0 } else { @yields(path + [choice], target, levels - 1) }
  })
}

spec fn Puzzle.yields_from(self, path: [Int], target: [Int]) -> Int {
  @yields(path, target, target.size - path.size)
}

spec fn Puzzle.yields_at(self, path: [Int], target: [Int]) -> Int {
  if path == target and @solutions.has(path) { 1 } else { 0 }
}

spec fn Puzzle.listed(self, path: [Int]) -> [Int] { @choices.get(path) else [] }

// How often a job has yet to yield the target.
spec fn Puzzle.owed(self, job: Job<Int>, target: [Int]) -> Int {
  at_start = if job.is_start_due { @yields_at([], target) } else { 0 }
  at_start + @owed_by(job.routes(), target)
}

spec fn Puzzle.owed_by(self, routes: [Route<Int>], target: [Int]) -> Int {
  routes.sum(route => if @rejected.has(route.choices) {
    0
  } else {
    @yields_from(route.choices, target)
  })
}

spec fn Puzzle.children(self, path: [Int]) -> [Route<Int>] {
  @listed(path).reversed().map(choice => Route { choices: path + [choice] })
}

// The last route is the next to be tried. Its children take its place, unless it's rejected.
spec fn Puzzle.routes_after_step(self, job: Job<Int>) -> [Route<Int>] {
  routes = job.routes()
  if job.is_start_due or routes.is_empty() { return routes }
  tried = routes[routes.size - 1].choices
  routes[..routes.size - 1] + if @rejected.has(tried) { [] } else { @children(tried) }
}

// Where the job's next step leads. It's empty if that step is looking at the start.
spec fn next_route(job: Job<Int>) -> [Int] {
  routes = job.routes()
  if job.is_start_due or routes.is_empty() { [] } else { routes[routes.size - 1].choices }
}

// Whether a step that leads along this route yields a solution. The start can't be rejected.
spec fn Puzzle.is_yielded(self, route: [Int]) -> Bool {
  @solutions.has(route) and (route.is_empty() or not @rejected.has(route))
}

// The branches that a step adds once it has entered `path`.
spec fn Puzzle.branches(self, path: [Int]) -> [Branch<Int>] {
  require path.size <= 1 << 48

  @listed(path).reversed().map(choice => Branch { depth: path.size, choice })
}

spec fn Puzzle.lists_all(self, job: Job<Int>) -> Bool {
  every depth in 0..=job.path.size { @lists_at(job, depth) }
}

// Whether the puzzle lists the job's choices at each depth that's less than `limit`, and that no
// rejected choice hides.
spec fn Puzzle.lists_all_above(self, job: Job<Int>, limit: Int) -> Bool {
  every depth in 0..min(limit, job.path.size + 1) {
    if @allows_all(job.path[..depth]) { @lists_at(job, depth) }
  }
}

// Whether each of the job's choices at one depth is listed, as often as the job has it.
spec fn Puzzle.lists_at(self, job: Job<Int>, depth: Int) -> Bool {
  opaque

  require 0 <= depth <= job.path.size

  needed = job.choices_at(depth)
  every choice in needed {
    needed.count_of(choice) <= @listed(job.path[..depth]).count_of(choice)
  }
}
