// The lemmas behind the claims in ledger.stet and requests.stet. None of this runs.
import time { Date }
import ../share/allowance { Allowance }
import ../share/balance_spec {
  balance, has_less_leave, is_no_worse_off, is_through, taken, terms_of,
}
import ../share/calendar { Holiday }
import ../share/months { month_of }
import ../share/plan { DayOff, Plan }
import ./ledger { Ledger, Request }
import ./ledger_spec {
  agree_through, cost, gives_back, is_plan_of, keeps_balances_through, keeps_charges_through,
  lowers_no_balance, owed_for, still_to_take,
}

pub proof fn accepted_days_add_up(requests: [Request], holidays: [Holiday], month: Int, day: Int) {
  spec days =
    requests.filter(request => request.status == :accepted).flat_map(request => request.days)
  claim cost(days, holidays, month, day)
    == requests.sum(request => owed_for(request, holidays, month, day))

  if requests.size > 0 {
    accepted_days_add_up(requests[..requests.size - 1], holidays, month, day)
  }
}

pub proof fn cost_splits(days: [DayOff], today: Date, holidays: [Holiday], month: Int, day: Int) {
  claim cost(days, holidays, month, day)
    == cost(days.filter(it => it.date <= today), holidays, month, day)
      + cost(days.filter(it => it.date > today), holidays, month, day)
}

pub proof fn giving_back_never_hurts(before: Ledger, after: Ledger, id: Int, today: Date) {
  require gives_back(before, after, id, today)
  claim lowers_no_balance(before, after, today)

  prove every holidays: List<Holiday> {
    every was: Plan {
      every now: Plan {
        if is_plan_of(was, before, holidays) and is_plan_of(now, after, holidays) {
          is_no_worse_off(now, was, month_of(today))
        }
      }
    }
  } by {
    giving_back_is_less_leave(before, after, id, today, holidays, was, now)
    balance_spec.less_leave_never_hurts(was, now, month_of(today))
  }
}

proof fn giving_back_is_less_leave(
  before: Ledger,
  after: Ledger,
  id: Int,
  today: Date,
  holidays: List<Holiday>,
  was: Plan,
  now: Plan,
) {
  require gives_back(before, after, id, today)
  require is_plan_of(was, before, holidays) and is_plan_of(now, after, holidays)
  claim has_less_leave(now, was, month_of(today))

  freed = still_to_take(before, id, today)
  prove every month: Int {
    every day: Int {
      taken(now, month, day) <= taken(was, month, day)
        and (month >= month_of(today) or taken(now, month, day) == taken(was, month, day))
    }
  } by {
    prove taken(now, month, day) == taken(was, month, day) - cost(freed, holidays, month, day)
    later_days_cost_later(freed, today, holidays, month, day)
  }
}

proof fn later_days_cost_later(
  days: [DayOff],
  today: Date,
  holidays: [Holiday],
  month: Int,
  day: Int,
) {
  require every it in days { it.date > today }
  claim cost(days, holidays, month, day) >= 0
  claim if is_through(today, month, day) { cost(days, holidays, month, day) == 0 }
}

pub proof fn same_past_costs_the_same(
  was: [DayOff],
  now: [DayOff],
  today: Date,
  holidays: [Holiday],
  month: Int,
  day: Int,
) {
  require now.filter(it => it.date <= today) == was.filter(it => it.date <= today)
  require is_through(today, month, day)
  claim cost(now, holidays, month, day) == cost(was, holidays, month, day)

  cost_splits(was, today, holidays, month, day)
  cost_splits(now, today, holidays, month, day)
  later_days_cost_later(was.filter(it => it.date > today), today, holidays, month, day)
  later_days_cost_later(now.filter(it => it.date > today), today, holidays, month, day)
}

pub proof fn same_past_keeps_balances(before: Ledger, after: Ledger, today: Date) {
  require keeps_charges_through(today, before, after)
  require identical(after.allowance, Allowance {
    ..before.allowance,
    changes: after.allowance.changes,
  })

  require every month: Int {
    if month <= month_of(today) {
      terms_of(after.allowance, month) == terms_of(before.allowance, month)
    }
  }

  claim keeps_balances_through(today, before, after)

  prove every holidays: List<Holiday> {
    every was: Plan {
      every now: Plan {
        if is_plan_of(was, before, holidays) and is_plan_of(now, after, holidays) {
          agree_through(today, was, now)
        }
      }
    }
  } by {
    prove every month: Int {
      every day: Int {
        if is_through(today, month, day) { balance(now, month, day) == balance(was, month, day) }
      }
    } by {
      balance_spec.only_the_past_counts(now, was, today, month, day)
    }
  }
}
