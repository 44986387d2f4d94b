// A change to accepted leave, which is tried in that leave's place. The page works it out as the
// dates are typed, and the server does again when they're sent.
import time { Date }
import ./calendar { first_date, last_date }
import ./leave { Leave }
import ./outlook { Outlook, Wish }
import ./plan { DayOff }

pub data BadChange { problem: Text }

const nothing_new = "The leave already has those dates and hours a day."

// What `was` would become. Whether the balance covers that is left to the caller.
pub fn changed(ahead: Outlook, was: Leave, wish: Wish) -> Leave {
  claim if succeeds {
    result.hours_a_day == wish.hours_a_day and result.wish() != was.wish()
  }

  claim if succeeds { has_allowed_dates(ahead, was, result) }
  claim if succeeds and result.is_within(was) {
    every day in result.days { has_as_much(was.days, day) }
  }

  // It shares days with its leave, and with no other request.
  claim if succeeds {
    every day in result.days {
      not ahead.booked.has(day.date) or (any own in was.days { own.date == day.date })
    }
  }

  if wish == was.wish() { fail BadChange { problem: nothing_new } }
  var now = if was.first <= ahead.today {
    with_new_end(ahead, was, wish)
  } else {
    moved(ahead, wish)
  }

  if now.wish() == was.wish() { fail BadChange { problem: nothing_new } }

  // An earlier release may have charged the leave by another week. Going by this one could then add
  // hours that nobody has accepted.
  if now.is_within(was) { now.days = days_kept(was, now, ahead.today) }
  clashes = now.days.filter(day => {
    ahead.booked.has(day.date) and not was.days.any(own => own.date == day.date)
  })

  if not clashes.is_empty() {
    fail BadChange { problem: outlook.clash_text(first_date(clashes)) }
  }

  now
}

// Leave that has begun keeps its first date, its hours a day and what's charged through today.
pub spec fn has_allowed_dates(ahead: Outlook, was: Leave, now: Leave) -> Bool {
  now.last <= calendar.horizon(ahead.today)
    and (if was.first <= ahead.today {
      now.first == was.first
        and now.hours_a_day == was.hours_a_day
        and (every day in now.days { day.date > ahead.today or was.days.has(day) })
        and (every day in was.days {
          day.date > ahead.today
            or now.days.has(day)
            or (any holiday in ahead.holidays { holiday.date == day.date })
        })
    } else {
      now.first >= ahead.today
    })
}

fn moved(ahead: Outlook, wish: Wish) -> Leave {
  claim if succeeds { result.hours_a_day == wish.hours_a_day }
  claim if succeeds {
    ahead.today <= result.first and result.last <= calendar.horizon(ahead.today)
  }

  if ahead.span_problem(wish) is some(problem) { fail BadChange { problem } }
  days = ahead.held_days(wish)
  if days.is_empty() { fail BadChange { problem: outlook.all_days_off } }
  Leave { first: first_date(days), last: last_date(days), hours_a_day: wish.hours_a_day, days }
}

fn with_new_end(ahead: Outlook, was: Leave, wish: Wish) -> Leave {
  require was.first <= ahead.today
  claim if succeeds {
    result.hours_a_day == wish.hours_a_day and has_allowed_dates(ahead, was, result)
  }

  today = ahead.today
  if wish.first != was.first or wish.hours_a_day != was.hours_a_day or wish.last < today {
    fail BadChange {
      problem: "That leave has begun, so only its last day can change, to today or later.",
    }
  }

  if ahead.span_problem(Wish { ..wish, first: today }) is some(problem) {
    fail BadChange { problem }
  }

  worked = ahead.week.working_days(today, wish.last, at_most: was.hours_a_day else 24)
  days = was.days.filter(day => day.date <= today) + worked.filter(day => day.date > today)
  charged = calendar.charged(days, ahead.holidays)
  if charged.is_empty() { fail BadChange { problem: outlook.all_days_off } }
  last = last_date(charged)
  Leave { ..was, last, days: days.filter(day => day.date <= last) }
}

fn days_kept(was: Leave, now: Leave, today: Date) -> List<DayOff> {
  claim every day in result {
    now.first <= day.date <= now.last and has_as_much(was.days, day)
  }

  claim every day: DayOff {
    if day.date <= today {
      result.has(day) == (was.days.has(day) and now.first <= day.date <= now.last)
    }
  }

  at_most = now.hours_a_day else 24
  was.days
    .filter(day => now.first <= day.date <= now.last)
    .map(day => if day.date > today and day.hours > at_most {
      DayOff { ..day, hours: at_most }
    } else {
      day
    })
}

// Both lists have just the days that are charged. Today's hours count as taken, so they can still
// be added to, but not given back.
pub fn is_too_late(was: [DayOff], now: [DayOff], today: Date) -> Bool {
  now.any(day => day.date < today and not has_as_much(was, day))
    or was.any(day => day.date <= today and not has_as_much(now, day))
}

fn has_as_much(days: [DayOff], day: DayOff) -> Bool {
  days.any(other => other.date == day.date and other.hours >= day.hours)
}
