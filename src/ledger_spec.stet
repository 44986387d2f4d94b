// What someone should be charged, written from NOTES.md. None of this runs. ledger.stet is proved
// to agree with it, so the two must stay apart, however alike they look.
import ../share/calendar { Holiday }
import ../share/hours { Hours }
import ../share/months { month_of }
import ../share/plan { DayOff }
import ./ledger { Ledger, Request }

// What their leave costs from the 1st of a month through one of its days.
pub spec fn owed(saved: Ledger, holidays: [Holiday], month: Int, day: Int) -> Hours {
  saved.requests.values().sum(request => owed_for(request, holidays, month, day))
}

pub spec fn owed_for(request: Request, holidays: [Holiday], month: Int, day: Int) -> Hours {
  if request.status is :accepted { cost(request.days, holidays, month, day) } else { 0 }
}

pub spec fn cost(days: [DayOff], holidays: [Holiday], month: Int, day: Int) -> Hours {
  days.sum(it => {
    is_free = any holiday in holidays { holiday.date == it.date }
    if month_of(it.date) == month and it.date.day <= day and not is_free { it.hours } else { 0 }
  })
}
