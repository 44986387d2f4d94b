// What someone should be charged, written from NOTES.md. None of this runs. ledger.stet is proved
// to agree with it, so the two must stay apart, however alike they look.
import time { Date }
import ../share/allowance { Allowance }
import ../share/balance_spec { balance, is_no_worse_off, is_through, taken }
import ../share/calendar { Holiday }
import ../share/hours { Hours }
import ../share/months { month_of }
import ../share/plan { DayOff, Plan }
import ./ledger { Ledger, Request }
import ./past
import ./request_rules { heeds_the_date, only_follows, signs_decisions, swaps_nothing }

// Each accepted day that isn't a holiday is charged, once and in full, and nothing else is.
pub spec fn is_plan_of(charging: Plan, saved: Ledger, holidays: [Holiday]) -> Bool {
  identical(charging.allowance, saved.allowance)
    and (every month: Int {
      every day: Int {
        taken(charging, month, day) == owed(saved, holidays, month, day)
      }
    })
}

// What their leave costs from the 1st of a month through one of its days.
pub spec fn owed(saved: Ledger, holidays: [Holiday], month: Int, day: Int) -> Hours {
  saved.requests.values().sum(request => owed_for(request, holidays, month, day))
}

pub spec fn owed_for(request: Request, holidays: [Holiday], month: Int, day: Int) -> Hours {
  if request.status is :accepted { cost(request.days, holidays, month, day) } else { 0 }
}

pub spec fn cost(days: [DayOff], holidays: [Holiday], month: Int, day: Int) -> Hours {
  days.sum(it => {
    is_free = any holiday in holidays { holiday.date == it.date }
    if month_of(it.date) == month and it.date.day <= day and not is_free { it.hours } else { 0 }
  })
}

pub spec fn charges_the_same(before: Ledger, after: Ledger) -> Bool {
  every holidays: List<Holiday> {
    every month: Int {
      every day: Int {
        owed(after, holidays, month, day) == owed(before, holidays, month, day)
      }
    }
  }
}

// Whether `after` is charged just as `before` is, apart from one request's days after today.
pub spec fn gives_back(before: Ledger, after: Ledger, id: Int, today: Date) -> Bool {
  opaque

  identical(after.allowance, before.allowance)
    and (every holidays: List<Holiday> {
      every month: Int {
        every day: Int {
          owed(after, holidays, month, day)
            == owed(before, holidays, month, day)
              - cost(still_to_take(before, id, today), holidays, month, day)
        }
      }
    })
}

pub spec fn still_to_take(saved: Ledger, id: Int, today: Date) -> [DayOff] {
  request = saved.requests.get(id) else return []
  if request.status is :accepted { request.days.filter(day => day.date > today) } else { [] }
}

pub spec fn lowers_no_balance(before: Ledger, after: Ledger, today: Date) -> Bool {
  opaque

  every holidays: List<Holiday> {
    every was: Plan {
      every now: Plan {
        if is_plan_of(was, before, holidays) and is_plan_of(now, after, holidays) {
          is_no_worse_off(now, was, month_of(today))
        }
      }
    }
  }
}

// ## A new week, or new terms

pub spec fn is_rearranged(was: Ledger, now: Ledger, today: Date) -> Bool {
  identical(now.allowance, Allowance { ..was.allowance, changes: now.allowance.changes })
    and past.keeps_terms(was.allowance, now.allowance, today)
    and (if now.week == was.week {
      identical(now.requests, was.requests)
    } else {
      only_follows(was.requests, now.requests, now.week, today)
    })
    and (every user_id: Str { signs_decisions(was.requests, now.requests, user_id) })
    and heeds_the_date(was.requests, now.requests, today)
    and swaps_nothing(was.requests, now.requests)
    and keeps_balances_through(today, was, now)
}

pub spec fn books_no_day_twice(saved: Ledger) -> Bool {
  opaque

  every date in saved.booked() { saved.booked().count(it => it == date) <= 1 }
}

pub spec fn keeps_charges_through(today: Date, before: Ledger, after: Ledger) -> Bool {
  every holidays: List<Holiday> {
    every month: Int {
      every day: Int {
        if is_through(today, month, day) {
          owed(after, holidays, month, day) == owed(before, holidays, month, day)
        }
      }
    }
  }
}

pub spec fn keeps_balances_through(today: Date, before: Ledger, after: Ledger) -> Bool {
  opaque

  every holidays: List<Holiday> {
    every was: Plan {
      every now: Plan {
        if is_plan_of(was, before, holidays) and is_plan_of(now, after, holidays) {
          agree_through(today, was, now)
        }
      }
    }
  }
}

pub spec fn agree_through(today: Date, was: Plan, now: Plan) -> Bool {
  every month: Int {
    every day: Int {
      if is_through(today, month, day) { balance(now, month, day) == balance(was, month, day) }
    }
  }
}
