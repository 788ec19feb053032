// Proves that if each restart has a new number, a pool accepts a report only on the very loan
// that's out. No puzzle comes into this, so it holds whatever bounds the turns have.

part of proved

// A report may be any at all. `restart` goes back to any save, but only with a new number.
pub type Call =
  | lend
  | accept(Report<Int, List<Int>>)
  | recall(Int)
  | recall_all
  | take_solution
  | save
  | restart(Size, Int)

// Returns every loan that was made, even in a run that was abandoned. No two are alike, so a report
// on one is never taken for a report on another.
pub fn lend_across_restarts(job: Job<Int>, order: SolutionOrder, calls: [Call]) -> List<Loan<Int>> {
  claim are_distinct(result)

  var pool = PathPool.new(job, order), saves = List<PathPool>()
  var made = List<Loan<Int>>(), used = Set<Int>()
  for call in calls {
    invariant are_distinct(made)
    invariant every loan in made {
      if loan.restart_number is some(number) { used.has(number) }
    }

    invariant if pool.restart_number is some(number) { used.has(number) }
    invariant every loan in made {
      loan.restart_number != pool.restart_number or loan.number <= pool.loans_made
    }

    match call {
      :lend => if lend_adds_one_loan(edit pool) is :loan(loan) { made.push(loan) }
      :accept(report) => accept_ends_one_loan(edit pool, report) catch _ {}
      :recall(number) => recall_ends_one_loan(edit pool, number) catch _ {}
      :recall_all => pool.recall_all()
      :take_solution => _ = pool.take_solution()
      :save => saves.push(pool)
      :restart(pick, number) => if pick < saves.size and not used.has(number) {
        _ = used.add(number)
        pool = saves[pick]
        pool.restart(number)
      }
    }
  }

  made
}

spec fn are_distinct(loans: [Loan<Int>]) -> Bool {
  every i in 0..loans.size {
    every j in 0..i {
      loans[i].number != loans[j].number or loans[i].restart_number != loans[j].restart_number
    }
  }
}

// These three show that a loan is out from when it's made until it's reported on or recalled, and
// that no call on one loan affects another.
fn lend_adds_one_loan(edit pool: PathPool) -> Offer<Int> {
  claim every other: Loan<Int> {
    pool.is_out(other) == ((old pool).is_out(other) or result == :loan(other))
  }

  pool.lend()
}

fn accept_ends_one_loan(edit pool: PathPool, report: Report<Int, List<Int>>) {
  claim succeeds == (old pool).is_out(report.loan)
  claim every other: Loan<Int> {
    pool.is_out(other) == ((old pool).is_out(other) and other != report.loan)
  }

  pool.accept(report)
}

fn recall_ends_one_loan(edit pool: PathPool, number: Int) {
  claim every other: Loan<Int> {
    pool.is_out(other) == ((old pool).is_out(other) and other.number != number)
  }

  pool.recall(number)
}
