// Estimates the work that's left by random probes, as in Knuth's "Estimating the efficiency of
// backtrack programs". A probe follows one random path down, and supposes that at each level the
// branches that it passed over are like the one that it took.

part of backtrack

import random { Rng }

// These are floats because a search may be far too large for an Int. They're infinite if the
// probes add up to more than 1e308.
pub data Estimate { steps: F64, solutions: F64 }

pub type ProbeCount = Int where it >= 1

// Estimates the steps and the solutions that remain. It's right on average, but is usually too low
// if most of the work is in a few branches that probes rarely find.
//
// The probes use the search's own state, and then apply its path again, which costs no steps. As in
// `resume`, if a choice on the path is now rejected, the work under that choice is dropped.
//
// A probe goes on until it reaches a dead end. If a path may never end, pass `horizon` to count
// only the work that's within that many choices of the start.
pub fn Search.estimate(
  edit self,
  probes: ProbeCount,
  edit rng: Rng,
  horizon: Size? = none,
) -> Estimate {
  job = @set_work_aside()

  // This finds out how much of the path is still allowed, so that dropped work isn't counted.
  @return_to(job.path)
  var estimate = @average_probe(job, probes, edit rng, horizon else Int.max_value())
  @return_to(job.path)
  @take_up(job)
  if @position.is_start_due {
    estimate.steps += 1.0
    if @state.is_solution() { estimate.solutions += 1.0 }
  }

  estimate
}

// Each probe draws its branch from its own equal share of the stack, so that every branch is as
// likely as any other and none is passed over by bad luck. They go from the deepest branch to the
// shallowest, so between probes the state only ever has to back up.
internal fn Search.average_probe(
  edit self,
  job: Job<P.Choice>,
  probes: ProbeCount,
  edit rng: Rng,
  horizon: Int,
) -> Estimate {
  proved require @is_finished()

  reached = @path().size
  branches = job.untried.filter(branch => branch.depth <= reached and branch.depth < horizon)
  if branches.is_empty() { return Estimate { steps: 0.0, solutions: 0.0 } }

  var total = Estimate { steps: 0.0, solutions: 0.0 }
  for share in reverse 0..probes {
    branch = branches[(share * branches.size + rng.below(branches.size)) / probes]
    @back_up_to(branch.depth)
    @probe(branch.choice, edit rng, horizon, edit total)
  }

  count = F64(branches.size)
  Estimate {
    steps: total.steps / F64(probes) * count,
    solutions: total.solutions / F64(probes) * count,
  }
}

// Adds one guess at the work in the branch that `first` leads to.
internal fn Search.probe(
  edit self,
  take first: P.Choice,
  edit rng: Rng,
  horizon: Int,
  edit total: Estimate,
) {
  proved require not @position.is_start_due

  // The weight is how many states at this depth the probe's own state stands for.
  var choice = first, weight = 1.0
  total.steps += 1.0
  while @try_to_enter(choice) {
    if @state.is_solution() { total.solutions += weight }
    if @position.path.size >= horizon { return }
    @state.list_choices(edit @listed)
    if @listed.is_empty() { return }

    // A rejected choice costs exactly one step, so there's no need to spend a probe on one.
    total.steps += weight * F64(@listed.size)
    @listed.retain(listed => @state.allows(listed))
    weight *= F64(@listed.size)
    choice = rng.choice(@listed) else return
    @listed.clear()
  }
}
