// The lemmas behind `room.most_is_exact`. None of this runs.
import ./balance_spec { balance, corrected, is_quiet_after, never_negative, taken, terms_of }
import ./hours { Hours }
import ./months { month_of }
import ./plan { DayOff, Plan }

// The least that `month` can close with, if no month through `last` is to go below zero.
pub spec fn reserve(plan: Plan, month: Int, last: Int) -> Hours {
  claim result >= 0

  if month >= last { return 0 }
  terms = terms_of(plan.allowance, month + 1)
  needed = reserve(plan, month + 1, last) + taken(plan, month + 1, 31) - corrected(plan, month + 1)
  if needed <= terms.ceiling { max(0, needed - terms.monthly) } else { needed }
}

// Whether `fuller` is `plan` with `extra` hours of leave in one month.
spec fn adds(plan: Plan, fuller: Plan, month: Int, extra: Hours) -> Bool {
  identical(fuller.allowance, plan.allowance)
    and (every other: Int {
      taken(fuller, other, 31) == taken(plan, other, 31) + (if other == month { extra } else { 0 })
    })
}

pub proof fn fits_beside_reserve(
  plan: Plan,
  month: Int,
  last: Int,
  days: List<DayOff>,
  fuller: Plan,
) {
  require never_negative(plan) and is_quiet_after(plan, last)
  require month >= plan.allowance.first_month()
  require every day in days { month_of(day.date) == month }
  require identical(fuller.allowance, plan.allowance) and identical(fuller.leave, plan.leave + days)
  claim never_negative(fuller)
    == (days.sum(day => day.hours) <= balance(plan, month, 31) - reserve(plan, month, last))

  extra = days.sum(day => day.hours)
  prove adds(plan, fuller, month, extra)
  prove every earlier in plan.allowance.first_month()..month {
    balance(fuller, earlier, 31) >= 0
  } by {
    same_until(plan, fuller, month, extra, earlier)
  }

  same_until(plan, fuller, month, extra, month)
  reserve_is_enough(plan, fuller, month, extra, month, last)
  balance_spec.month_ends_decide(fuller, max(month, last))
}

proof fn same_until(plan: Plan, fuller: Plan, month: Int, extra: Hours, at: Int) {
  require adds(plan, fuller, month, extra) and plan.allowance.first_month() <= at <= month
  claim balance(fuller, at, 31) == balance(plan, at, 31) - (if at == month { extra } else { 0 })

  if at > plan.allowance.first_month() { same_until(plan, fuller, month, extra, at - 1) }
}

proof fn reserve_is_enough(plan: Plan, fuller: Plan, month: Int, extra: Hours, at: Int, last: Int) {
  require adds(plan, fuller, month, extra) and plan.allowance.first_month() <= month <= at
  claim (balance(fuller, at, 31) >= reserve(plan, at, last))
    == (every later in at..=max(at, last) { balance(fuller, later, 31) >= 0 })

  if at < last { reserve_is_enough(plan, fuller, month, extra, at + 1, last) }
}
