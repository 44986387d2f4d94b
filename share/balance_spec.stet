// What a balance is, written from the brief. None of this runs. plan.stet is proved to agree with
// it, so the two must stay apart, however alike they look.
import time { Date }
import ./allowance { Allowance, Terms, TermsChange }
import ./hours { Hours }
import ./months { month_of }
import ./plan { Plan }

// The balance at the end of one day of a month. Day 31 is the end of any month.
pub spec fn balance(plan: Plan, month: Int, day: Int) -> Hours {
  given = plan.allowance
  if month < given.first_month() { return given.opening }
  start = if month == given.first_month() {
    given.opening
  } else {
    after_earning(balance(plan, month - 1, 31), terms_of(given, month))
  }

  start + corrected(plan, month) - taken(plan, month, day)
}

pub spec fn terms_of(given: Allowance, month: Int) -> Terms {
  after_changes(given.first_terms, given.changes, month)
}

// From its month on, a change overrides all that were made before it.
pub spec fn after_changes(first: Terms, changes: [TermsChange], month: Int) -> Terms {
  newest = changes.last() else return first
  if newest.from_month <= month { return newest.terms }
  after_changes(first, changes[..changes.size - 1], month)
}

pub spec fn after_earning(before: Hours, terms: Terms) -> Hours {
  if before >= terms.ceiling { before } else { min(before + terms.monthly, terms.ceiling) }
}

// What the 1st of a month adds to the balance. The opening balance has its own month's hours in it.
pub spec fn earned(plan: Plan, month: Int) -> Hours {
  if month <= plan.allowance.first_month() { return 0 }
  carried = balance(plan, month - 1, 31)
  after_earning(carried, terms_of(plan.allowance, month)) - carried
}

// What the ceiling swallows on the 1st: as much of the month's hours as would lie above it.
pub spec fn swallowed(plan: Plan, month: Int) -> Hours {
  if month <= plan.allowance.first_month() { return 0 }
  terms = terms_of(plan.allowance, month)
  min(terms.monthly, max(0, balance(plan, month - 1, 31) + terms.monthly - terms.ceiling))
}

pub spec fn swallowed_between(plan: Plan, after: Int, through: Int) -> Hours {
  decreases max(0, through - after)

  if through <= after { return 0 }
  swallowed_between(plan, after, through - 1) + swallowed(plan, through)
}

pub spec fn corrected(plan: Plan, month: Int) -> Hours {
  plan.allowance.corrections.sum(it => if month_of(it.date) == month { it.hours } else { 0 })
}

pub spec fn taken(plan: Plan, month: Int, day: Int) -> Hours {
  plan.leave.sum(it => if month_of(it.date) == month and it.date.day <= day { it.hours } else { 0 })
}

// This has no horizon: it covers every day of every month.
pub spec fn never_negative(plan: Plan) -> Bool {
  every month: Int {
    every day: Int { balance(plan, month, day) >= 0 }
  }
}

pub spec fn is_quiet_after(plan: Plan, month: Int) -> Bool {
  (every it in plan.leave { month_of(it.date) <= month })
    and (every it in plan.allowance.corrections { month_of(it.date) <= month })
}

// No hour goes missing unmarked: all of a month's hours reach the balance, apart from those that
// are said to be swallowed. And none is swallowed while there's room for it.
pub proof fn every_hour_is_accounted_for(plan: Plan, month: Int) {
  require month > plan.allowance.first_month()

  spec terms = terms_of(plan.allowance, month)
  spec on_the_first = balance(plan, month - 1, 31) + terms.monthly - swallowed(plan, month)
  claim earned(plan, month) + swallowed(plan, month) == terms.monthly
  claim balance(plan, month, 31) == on_the_first + corrected(plan, month) - taken(plan, month, 31)
  claim if swallowed(plan, month) > 0 { on_the_first >= terms.ceiling }
}

// Whether `lighter` is `plan` with less leave, or no more, in each month from `since` on.
pub spec fn has_less_leave(lighter: Plan, plan: Plan, since: Int) -> Bool {
  identical(lighter.allowance, plan.allowance)
    and (every month: Int {
      every day: Int {
        taken(lighter, month, day) <= taken(plan, month, day)
          and (month >= since or taken(lighter, month, day) == taken(plan, month, day))
      }
    })
}

// No balance is lower than it was, and those of the months before `since` are the same.
pub spec fn is_no_worse_off(now: Plan, was: Plan, since: Int) -> Bool {
  every month: Int {
    every day: Int {
      balance(now, month, day) >= balance(was, month, day)
        and (month >= since or balance(now, month, day) == balance(was, month, day))
    }
  }
}

// Less leave never lowers a balance on any day, whatever the ceiling then swallows. So canceling
// one trip can't endanger another.
pub proof fn less_leave_never_hurts(plan: Plan, lighter: Plan, since: Int) {
  require has_less_leave(lighter, plan, since)
  claim is_no_worse_off(lighter, plan, since)

  prove every month: Int {
    every day: Int {
      balance(lighter, month, day) >= balance(plan, month, day)
        and (month >= since or balance(lighter, month, day) == balance(plan, month, day))
    }
  } by {
    day_is_no_worse(plan, lighter, since, month, day)
  }
}

proof fn day_is_no_worse(plan: Plan, lighter: Plan, since: Int, month: Int, day: Int) {
  require has_less_leave(lighter, plan, since)
  claim balance(lighter, month, day) >= balance(plan, month, day)
  claim if month < since { balance(lighter, month, day) == balance(plan, month, day) }

  prove taken(lighter, month, day) <= taken(plan, month, day)
  prove corrected(lighter, month) == corrected(plan, month)

  if month > plan.allowance.first_month() { day_is_no_worse(plan, lighter, since, month - 1, 31) }
}

pub spec fn is_through(today: Date, month: Int, day: Int) -> Bool {
  month < month_of(today) or (month == month_of(today) and day <= today.day)
}

// A balance depends on no later leave or terms.
pub proof fn only_the_past_counts(now: Plan, was: Plan, today: Date, month: Int, day: Int) {
  require identical(now.allowance, Allowance { ..was.allowance, changes: now.allowance.changes })
  require every earlier: Int {
    every date: Int {
      if is_through(today, earlier, date) { taken(now, earlier, date) == taken(was, earlier, date) }
    }
  }

  require every earlier: Int {
    if earlier <= month_of(today) {
      terms_of(now.allowance, earlier) == terms_of(was.allowance, earlier)
    }
  }

  require is_through(today, month, day)
  claim balance(now, month, day) == balance(was, month, day)

  prove taken(now, month, day) == taken(was, month, day)
  prove corrected(now, month) == corrected(was, month)

  if month > was.allowance.first_month() { only_the_past_counts(now, was, today, month - 1, 31) }
}

pub proof fn month_ends_decide(plan: Plan, last: Int) {
  require is_quiet_after(plan, last)
  claim never_negative(plan)
    == (every month in plan.allowance.first_month()..=last { balance(plan, month, 31) >= 0 })

  if every month in plan.allowance.first_month()..=last { balance(plan, month, 31) >= 0 } {
    prove every month: Int {
      every day: Int { balance(plan, month, day) >= 0 }
    } by {
      day_is_covered(plan, last, month, day)
    }
  }
}

proof fn day_is_covered(plan: Plan, last: Int, month: Int, day: Int) {
  require is_quiet_after(plan, last)
  require every busy in plan.allowance.first_month()..=last { balance(plan, busy, 31) >= 0 }
  claim balance(plan, month, day) >= 0

  if month > plan.allowance.first_month() { day_is_covered(plan, last, month - 1, 31) }
}
