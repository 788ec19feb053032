// A pool that's restarted from a save, while reports from the runs that were abandoned still
// arrive.
import backtrack { Budget, NotOnLoan, Search, unlimited }
import random
import ./formats { Format, reread }
import ./purse { Purse, allow_only_fewer }
import ./words { PathPool, PathReport, four_words, lend, new_pool, take_all, turn }

fn restart(save: PathPool, number: Int, format: Format) -> PathPool {
  var pool = reread(save, format)
  pool.restart(number)
  pool
}

fn expect_refused(edit pool: PathPool, report: PathReport) {
  before = copy pool
  expect pool.accept(report) fails NotOnLoan { number } and number == report.loan.number
  expect pool == before
}

// Branch and bound as README.md has it. The start holds the bound from the accepted reports, and is
// saved with the pool. Everything that's saved or sent goes through `format`.
data Till { pool: PathPool, start: Purse, format: Format }

fn Till.new(take start: Purse, format: Format) -> Till {
  Till { pool: PathPool.new(Search.new(start).position, :search), start, format }
}

// Makes a loan, and returns the report that its worker will send.
fn Till.try_to_lend(edit self, budget: Budget) -> PathReport? {
  :loan(loan) = @pool.lend() else return none
  report = reread(loan, @format)
    .take_turn_with_edit(@start, budget, (_, path) => copy path, allow_only_fewer)
  reread(report, @format)
}

fn Till.lend(edit self, budget: Budget = unlimited) -> PathReport {
  @try_to_lend(budget) else panic("there was nothing to lend")
}

fn Till.accept(edit self, report: PathReport) {
  @pool.accept(report)
  for payment in report.solutions { @start.best = min(@start.best, payment.size) }
}

fn Till.restarted(self, number: Int) -> Till {
  Till { ..self, pool: restart(@pool, number, @format) }
}

test "slow reports from before two restarts are refused, and the best solutions come" {
  var till = Till(Purse { coins: [2, 1], owed: 3 }, each(Format.all))
  _ = till.lend()
  second = till.lend()
  save = copy till
  till.accept(second)
  till.pool.recall(1)
  slow_third = till.lend()
  expect second.solutions == [[1, 2]] and slow_third.loan.number == 3

  till = save.restarted(1)
  till.pool.recall_all()
  found = till.lend()
  till.accept(found)
  slow_fourth = till.lend()
  expect found.loan.number == 3 and found.solutions == [[2, 1]] and slow_fourth.loan.number == 4

  till = save.restarted(2)
  till.pool.recall_all()
  reports = [till.lend(), till.lend()]
  for at, slow in [slow_third, slow_fourth] {
    expect slow.loan.number == reports[at].loan.number and slow.loan.job == reports[at].loan.job
    expect_refused(edit till.pool, slow)
  }

  for report in reports { till.accept(report) }
  expect take_all(edit till.pool) == [[2, 1], [1, 2]]
  expect till.pool.is_done() and till.pool.steps == 6
}

test "slow reports on a choice that's listed twice are refused after one restart" {
  var till = Till(Purse { coins: [2, 2], owed: 2 }, each(Format.all))
  save = copy till
  found = till.lend()
  till.accept(found)
  slow_second = till.lend()
  till.pool.recall(2)
  slow_third = till.lend()
  expect found.solutions == [[2]]

  till = save.restarted(each(1, 0, -1))
  short = till.lend(1)
  till.accept(short)
  reports = [till.lend(), till.lend()]
  expect short.loan.number == 1 and short.solutions.is_empty()
  for at, slow in [slow_second, slow_third] {
    expect slow.loan.number == reports[at].loan.number and slow.loan.job == reports[at].loan.job
    expect_refused(edit till.pool, slow)
  }

  for report in reports { till.accept(report) }
  expect take_all(edit till.pool) == [[2], [2]] and till.pool.is_done() and till.pool.steps == 3
}

test "a restarted pool accepts reports on the loans in its save, and on no later ones" {
  format = each(Format.all)
  var pool = new_pool()
  _ = lend(edit pool)
  second = turn(lend(edit pool))
  first_save = copy pool

  pool = restart(first_save, 7, format)
  pool.accept(second)
  pool.recall(1)
  third = reread(turn(reread(lend(edit pool), format)), format)
  expect third.loan.number == 3

  var from_second = restart(pool, 8, format)
  from_second.accept(third)
  expect take_all(edit from_second) == four_words and from_second.steps == 7

  var from_first = restart(first_save, 8, format)
  from_first.recall(1)
  again = lend(edit from_first)
  expect again.number == 3 and again.job == third.loan.job
  expect_refused(edit from_first, third)
}

test "a restart's number outlasts a save, and `loans` lists each loan as it was made" {
  var pool = new_pool()
  first = lend(edit pool)
  pool.restart(7)
  pool = reread(pool, each(Format.all))
  second = lend(edit pool)
  expect first.restart_number is none and second.restart_number == 7
  pool.restart(8)
  expect pool.loans() == [first, second]
}

test "with no restart number, or one that's reused, a report that matches is accepted" {
  var save = new_pool()
  if each(false, true) { save.restart(7) }
  is_reused = each(false, true)
  var pools =
    List.filled_by(2, _ => if is_reused { restart(save, 8, :json) } else { reread(save, :json) })
  slow = turn(lend(edit pools[0]))
  _ = lend(edit pools[1])
  expect pools[1].accept(slow) succeeds
}

test "a restart with no number refuses a report on a loan that was made under another" {
  var save = new_pool()
  save.restart(7)
  format = each(Format.all)
  var pool = restart(save, 8, format)
  slow = turn(lend(edit pool))

  pool = reread(save, format)
  report = turn(lend(edit pool))
  expect slow.loan.number == 1 and report.loan.number == 1
  expect_refused(edit pool, slow)
  pool.accept(report)
  expect take_all(edit pool) == [[0, 0], [0, 1]] and pool.steps == 4
}

test "the largest and the smallest Int are restart numbers like any other" {
  var pool = new_pool(order: :arrival)
  pool.restart(Int.max_value())
  first = turn(lend(edit pool))
  pool.accept(turn(lend(edit pool)))
  save = reread(pool, each(Format.all))
  expect take_all(edit pool) == [[1, 0], [1, 1]]

  pool = save
  pool.restart(Int.min_value())
  pool = reread(pool, :json)
  pool.accept(first)
  expect take_all(edit pool) == [[1, 0], [1, 1], [0, 0], [0, 1]] and pool.steps == 7
}

// A loan is known here by its report's place in the list of all that were ever made, which no
// restart forgets. `out` has those places for the loans that are out.
data Run { till: Till, out: List<Int> = [], taken: List<List<Int>> = [] }

fn Run.lend(edit self, budget: Budget, edit reports: List<PathReport>) -> Bool {
  report = @till.try_to_lend(budget) else return false
  @out.push(reports.size)
  reports.push(report)
  true
}

// Returns whether the report was accepted just if its own loan was out.
fn Run.deliver(edit self, reports: [PathReport], at: Int) -> Bool {
  was_out = @out.has(at)
  @till.accept(reports[at]) catch NotOnLoan(_) { return not was_out }
  @out.retain(out => reports[out].loan.number != reports[at].loan.number)
  was_out
}

fn Run.recall_all(edit self) {
  @till.pool.recall_all()
  @out.clear()
}

data Ending { payments: List<List<Int>>, was_each_report_judged_right: Bool }

// Loses, delays and repeats reports at random, and restarts from any save. After the last restart,
// every report arrives again and again, and those with no solution, which can do harm, come first.
fn run_with_restarts(start: Purse, edit rng: random.Rng) -> Ending {
  var run = Run { till: Till(start, Format.all[rng.below(2)]) }
  var saves: List<Run> = [run], reports = List<PathReport>(), is_right = true

  // Restart numbers come in any order, and 0 is one of them.
  for number in rng.sample([-2, -1, 0, 1, 2, 3], 1 + rng.below(6)) {
    for _ in 0..rng.below(16) {
      match rng.below(12) {
        0..=4 => _ = run.lend([1, 2, unlimited, unlimited][rng.below(4)], edit reports)
        5..=6 => if rng.choice(run.out) is some(at) { is_right &= run.deliver(reports, at) }
        7 => if not reports.is_empty() { is_right &= run.deliver(reports, rng.below(reports.size)) }
        8 => if not run.out.is_empty() {
          run.till.pool.recall(reports[run.out.remove(rng.below(run.out.size))].loan.number)
        }
        9 => run.recall_all()
        10 => if run.till.pool.take_solution() is some(payment) { run.taken.push(payment) }
        else => saves.push(run)
      }
    }

    run = copy saves[rng.below(saves.size)]
    run.till = run.till.restarted(number)
    if rng.chance(0.5) { run.recall_all() }
  }

  while not run.till.pool.is_done() {
    while run.lend(unlimited, edit reports) {}
    arrivals = List.filled_by(reports.size, at => at).sorted_by(at => reports[at].solutions.size)
    for at in arrivals { is_right &= run.deliver(reports, at) }
  }

  Ending {
    payments: run.taken + take_all(edit run.till.pool),
    was_each_report_judged_right: is_right,
  }
}

// Coins may repeat, and small ones make payments tie.
fn random_purse(edit rng: random.Rng) -> Purse {
  Purse { coins: List.filled_by(2 + rng.below(2), _ => 1 + rng.below(3)), owed: 2 + rng.below(4) }
}

fn fewest_coins(coins: [Int], owed: Int) -> Int? {
  if owed == 0 { return 0 }
  coins
    .filter(coin => coin <= owed)
    .filter_map(coin => 1 + try fewest_coins(coins, owed - coin))
    .min()
}

test "whatever becomes of its reports, a pool with numbered restarts gives a best solution" (
  seed: Int,
) {
  var rng = random.new(seed)
  for _ in 0..50 {
    start = random_purse(edit rng)
    payments = run_with_restarts(start, edit rng).payments
    expect payments.map(payment => Int(payment.size)).min() == fewest_coins(start.coins, start.owed)
  }
}

test "a report is accepted just if the very loan that it answers is out" (seed: Int) {
  var rng = random.new(seed)
  expect run_with_restarts(random_purse(edit rng), edit rng).was_each_report_judged_right
}
