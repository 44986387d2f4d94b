// What one change did to one person's requests. The rules in rules.stet are worded with these.
import time { Date }
import ../share/calendar { Week }
import ../share/months { month_of }
import ./ledger { Request }

pub type Requests = Map<Int, Request>

// No request has become accepted or returned, and none that was has grown.
pub fn decides_nothing(before: Requests, after: Requests) -> Bool {
  after.all((id, request) => {
    request.status is :waiting | :canceled
      or (before.get(id) is some(was)
        and was.status == request.status
        and was.first <= request.first
        and request.last <= was.last
        and request.hours_a_day == was.hours_a_day
        and request.days.all(day => was.days.has(day)))
  })
}

// No request has come or gone, and all that has happened to one is that it was decided.
pub fn only_decides(before: Requests, after: Requests) -> Bool {
  before.all((id, _) => after.has(id))
    and after.all(
      (id, request) => before.get(id) is some(was) and (request == was or is_decision(was, request))
    )
}

pub fn is_decision(was: Request, request: Request) -> Bool {
  was.status is :waiting
    and request.status is :accepted | :returned
    and has_same_dates(was, request)
    and request.hours_a_day == was.hours_a_day
    and request.days == was.days
    and request.note == was.note
}

fn has_same_dates(was: Request, request: Request) -> Bool {
  request.first == was.first and request.last == was.last
}

// Each request that has become accepted or returned says that this user decided it.
pub fn signs_decisions(before: Requests, after: Requests, user_id: Str) -> Bool {
  after.all((id, request) => {
    request.status is :waiting | :canceled
      or (before.get(id) is some(was) and was.status == request.status)
      or request.decider_id == user_id
  })
}

// No request has come or gone, and all that has happened is that those that are waiting or accepted
// follow this week after today.
pub fn only_follows(before: Requests, after: Requests, week: Week, today: Date) -> Bool {
  before.all((id, _) => after.has(id))
    and after.all(
      (id, request) => before.get(id) is some(was) and follows(was, request, week, today)
    )
}

pub fn follows(was: Request, request: Request, week: Week, today: Date) -> Bool {
  if was.status is :returned | :canceled { return request == was }
  differs_only_after(was, request, today) and costs_the_hours_worked(request, week, today)
}

pub fn differs_only_after(was: Request, request: Request, today: Date) -> Bool {
  Request { ..request, days: [] } == Request { ..was, days: [] }
    and request.days.filter(day => day.date <= today) == was.days.filter(day => day.date <= today)
}

// After today it has each working day between its dates and no other, up to its hours a day.
pub fn costs_the_hours_worked(request: Request, week: Week, today: Date) -> Bool {
  at_most = request.hours_a_day else 24
  request.days.all(day => day.date <= today or day.hours == min(week.hours_on(day.date), at_most))
    and request.first.through(request.last).all(date => {
      date <= today or week.hours_on(date) == 0 or request.days.any(day => day.date == date)
    })
}

// The three rules about dates, together.
pub spec fn heeds_the_date(before: Requests, after: Requests, today: Date) -> Bool {
  asks_within_a_year(before, after, today)
    and accepts_in_time(before, after, today)
    and keeps_taken_leave(before, after, today)
}

pub fn asks_within_a_year(before: Requests, after: Requests, today: Date) -> Bool {
  after.all((id, request) => {
    request.status is not :waiting
      or (before.get(id) is some(was) and was.status is :waiting and has_same_dates(was, request))
      or (is_in_year_ahead(request.first, today) and is_in_year_ahead(request.last, today))
  })
}

// This doesn't call `calendar.horizon`, or a slip there would be in the rule too.
pub fn is_in_year_ahead(date: Date, today: Date) -> Bool {
  months = month_of(date) - month_of(today)
  today <= date and (months < 12 or (months == 12 and date.day <= today.day))
}

// A request that has become accepted doesn't begin before today.
pub fn accepts_in_time(before: Requests, after: Requests, today: Date) -> Bool {
  after.all((id, request) => {
    request.status is not :accepted
      or (before.get(id) is some(was) and was.status is :accepted)
      or request.first >= today
  })
}

pub fn keeps_taken_leave(before: Requests, after: Requests, today: Date) -> Bool {
  before.all((id, was) => {
    was.status is not :accepted or was.days.all(day => {
      day.date > today
        or (after.get(id) is some(request)
          and request.status is :accepted
          and request.days.has(day))
    })
  })
}
