// A search's unexplored work, as plain data.

part of backtrack

import bytes { Bytes }
import json { Json }

// A choice that hasn't been tried, in the state that the first `depth` choices of a path lead to.
pub data Branch<Choice: Owned> { depth: Size, choice: Choice }

// Work that's left to do. It holds only choices, and nothing of the state.
pub type Job<Choice: Owned> {
  // Whether the starting state has yet to be looked at, to see if it's a solution itself.
  pub readonly is_start_due: Bool,

  pub readonly path: List<Choice>,

  // A stack. The last branch is the next to be tried, and the first is nearest to the start.
  pub readonly untried: List<Branch<Choice>>,

  // Whether the job has left the place that a skip means, so that a skip has nothing to drop. An
  // estimate, a split or a resume leaves that place if it's now rejected. The "stop" in this name
  // is that place, and has nothing to do with `Search.stop`.
  pub readonly has_left_stop: Bool = false,
}
  claim every branch in @untried { branch.depth <= @path.size }, "has a branch beyond its path"
  claim every i in 1..@untried.size { @untried[i - 1].depth <= @untried[i].depth },
    "has branches out of order"
  claim not @is_start_due or @path.is_empty(), "has left a start that's still due"
  claim not (@is_start_due and @has_left_stop), "has left a stop before its start"

pub Job is Equal
pub Job<Choice: Json> is Json { omits_defaults = true }
pub Job<Choice: Bytes<For>> is Bytes

pub fn Job.is_empty(self) -> Bool { not @is_start_due and @untried.is_empty() }

// Gives away the later half of the branches nearest to the start, which tend to hold the most work.
// What's given would have been searched after all that's kept. It returns none if there are fewer
// than two branches, since workers could otherwise pass the last one around forever.
pub fn Job.split<Choice: Owned + Copy>(edit self) -> Job<Choice>? {
  claim (result is none) == (old @untried.size < 2)
  claim if result is some(job) {
    identical(job.routes() + @routes(), (old self).routes())
      and not job.is_start_due
      and not job.is_empty()
      and not @untried.is_empty()
  } else {
    identical(self, old self)
  }

  claim identical(@path, old @path) and @is_start_due == old @is_start_due

  // A skip means what it did in the giver, and the end of the path in what's given.
  claim @has_left_stop == old @has_left_stop and not (result is some(job) and job.has_left_stop)

  if @untried.size < 2 { return none }
  depth = @untried[0].depth
  count = @untried_at(depth).size.ceil_div(2)

  // Both parts get new lists, since one that kept the old list would keep all of its memory.
  given = copy @untried[..count]
  @untried = @untried.split_off(count)
  Job { is_start_due: false, path: copy @path[..depth], untried: given }
}

fn Job.take_branch(edit self) -> Branch<Choice> {
  require not @untried.is_empty()
  claim identical(
    (old self).routes(),
    @routes() + [Route { choices: @path[..result.depth] + [result.choice] }],
  )

  @untried.pop() else panic("there's no branch to take")
}

// Moves the choices at the end of the path onto the stack, with the first on top.
fn Job.add_branches(edit self, edit choices: List<Choice>) {
  claim identical(
    @routes(),
    (old self).routes()
      + (old choices).reversed().map(choice => Route { choices: @path + [choice] }),
  )
  claim identical(@path, old @path) and @is_start_due == old @is_start_due and choices.is_empty()
  claim identical(
    @untried,
    old @untried + (old choices).reversed().map(choice => Branch { depth: @path.size, choice }),
  )

  depth = @path.size
  while choices.pop() is some(choice) { @untried.push(Branch { depth, choice }) }
}

// The branches at the end of the path are on top of the stack, so this needn't search the rest.
fn Job.drop_branches_at_end(edit self) -> Size {
  claim result == old @untried.size - @untried.size
  claim identical(@untried, (old @untried)[..@untried.size])
  claim every branch in @untried { branch.depth < @path.size }
  claim every branch in (old @untried)[@untried.size..] { branch.depth == @path.size }

  size_before = @untried.size
  while @untried.last()?.depth == @path.size { _ = @untried.pop() }
  size_before - @untried.size
}

// Keeps just the first `depth` choices of the path, and the branches that leave from those. If that
// shortens the path, the job has left the place that a skip means.
fn Job.cut_back_to(edit self, depth: Size) {
  claim identical(@untried, (old @untried).filter(branch => branch.depth <= depth))
  claim identical(@path, (old @path).first_items(depth)) and @is_start_due == old @is_start_due
  claim @has_left_stop == (old @has_left_stop or depth < old @path.size)
  claim if depth >= old @path.size { identical(self, old self) }

  if depth >= @path.size { return }
  @untried.truncate(@untried.partition_point(branch => branch.depth <= depth))
  @path.truncate(depth)
  @has_left_stop = true
}

fn Job.untried_at(self, depth: Size) -> [Branch<Choice>] {
  claim identical(result, @untried.filter(branch => branch.depth == depth))

  from = @untried.partition_point(branch => branch.depth < depth)
  to = @untried.partition_point(branch => branch.depth <= depth)
  @untried[from..to]
}

// The claims speak of each untried branch by its route, which is the whole list of choices that
// leads into it from the start. A route means the same in any job, whatever that job's path is.
pub spec fn Job.routes(self) -> [Route<Choice>] {
  @untried.map(branch => Route { choices: @path[..branch.depth] + [branch.choice] })
}

// The choices that a job needs its state to list after the first `depth` choices of the path.
pub spec fn Job.choices_at(self, depth: Int) -> [Choice] {
  untried = @untried.filter(branch => branch.depth == depth).map(branch => branch.choice)
  if 0 <= depth < @path.size { untried + [@path[depth]] } else { untried }
}

pub spec data Route<Choice: Owned> { choices: List<Choice> }
