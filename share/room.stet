// How much more leave a plan has room for, and where it falls short if it has too much.
import time { Date }
import ./balance_spec { balance, never_negative }
import ./hours { Hours }
import ./months { month_of }
import ./plan { DayOff, Plan }
import ./room_proofs { reserve }

// The most that could be taken from `date` to the end of its month. That's what the month would
// close with, less what later leave needs, which is found by going back from the last of it.
pub fn most_on(plan: Plan, date: Date) -> Hours {
  require month_of(date) >= plan.allowance.first_month()
  claim result
    == balance(plan, month_of(date), 31) - reserve(plan, month_of(date), plan.last_busy_month())

  last = plan.last_busy_month()
  lines = plan.statement(max(last, month_of(date)))
  chosen = month_of(date) - plan.allowance.first_month()
  var needed: Hours = 0, at = lines.size - 1
  while at > chosen {
    invariant chosen <= at < lines.size and needed == reserve(plan, lines[at].number, last)

    terms = plan.allowance.terms_in(lines[at].number)
    needed += lines[at].taken - lines[at].corrected

    // A month's earnings only help to reach a balance that the ceiling allows.
    if needed <= terms.ceiling { needed = max(0, needed - terms.monthly) }
    at -= 1
  }

  lines[chosen].closing - needed
}

// More leave in a date's month fits if, and only if, it comes to no more than `most_on` says.
pub proof fn most_is_exact(plan: Plan, date: Date, days: List<DayOff>, fuller: Plan) {
  require never_negative(plan) and month_of(date) >= plan.allowance.first_month()
  require every day in days { month_of(day.date) == month_of(date) }
  require identical(fuller.allowance, plan.allowance) and identical(fuller.leave, plan.leave + days)
  claim never_negative(fuller) == (days.sum(day => day.hours) <= most_on(plan, date))

  room_proofs.fits_beside_reserve(plan, month_of(date), plan.last_busy_month(), days, fuller)
}

// The least that the balance is on this day or any later one.
pub fn lowest_from(plan: Plan, date: Date) -> Hours {
  lines = plan.statement(max(plan.last_busy_month(), month_of(date)))
  lines.filter(line => line.number >= month_of(date)).map(line => line.closing).min()
    else panic("the statement reaches that month")
}

// `date` is the first day below zero, and `lowest` is the worst that it gets.
pub data Shortfall { date: Date, lowest: Hours }

pub fn shortfall(plan: Plan) -> Shortfall? {
  claim (result is none) == plan.is_covered()

  if plan.is_covered() { return none }
  short = plan.statement(plan.last_busy_month()).filter(line => line.closing < 0)
  start = months.first_day(short[0].number)
  date = start.through(start.with_day(31)).first_where(day => plan.balance_on(day) < 0)
    else panic("its last day is below zero")

  Shortfall { date, lowest: short.map(line => line.closing).min() else panic("a month is short") }
}
