// What one save may do to one person's requests. The rules in rules.stet are worded with these.
import time { Date }
import ../share/calendar { Holiday, Week }
import ../share/months { month_of }
import ../share/plan { DayOff }
import ./ledger { Request }

pub type Requests = Map<Int, Request>

// No request has become accepted or returned, except to give time back, and none that was has
// grown.
pub fn decides_nothing(before: Requests, after: Requests) -> Bool {
  after.all((id, request) => {
    request.status is :waiting | :canceled | :changed
      or gives_time_back(before, id, request)
      or (before.get(id) is some(was)
        and was.status == request.status
        and was.first <= request.first
        and request.last <= was.last
        and request.hours_a_day == was.hours_a_day
        and request.days.all(day => was.days.has(day)))
  })
}

// No request has come or gone, and all that has happened to one is that it was decided, or that
// it gave way to a change.
pub fn only_decides(before: Requests, after: Requests) -> Bool {
  before.all((id, _) => after.has(id)) and after.all((id, request) => {
    before.get(id) is some(was)
      and (request == was or is_decision(was, request) or is_swapped_out(was, request))
  })
}

pub fn is_decision(was: Request, request: Request) -> Bool {
  was.status is :waiting
    and request.status is :accepted | :returned
    and has_same_dates(was, request)
    and request.hours_a_day == was.hours_a_day
    and request.days == was.days
    and request.note == was.note
    and request.replaces == was.replaces
}

fn is_swapped_out(was: Request, request: Request) -> Bool {
  was.status is :accepted and request == Request { ..was, status: :changed }
}

fn has_same_dates(was: Request, request: Request) -> Bool {
  request.first == was.first and request.last == was.last
}

// Each request that has become accepted or returned says that this user decided it.
pub fn signs_decisions(before: Requests, after: Requests, user_id: Str) -> Bool {
  after.all((id, request) => {
    request.status is :waiting | :canceled | :changed
      or gives_time_back(before, id, request)
      or (before.get(id) is some(was) and was.status == request.status)
      or request.decider_id == user_id
  })
}

// No request has come or gone, and all that has happened is that those that are waiting or accepted
// follow this week after today.
pub fn only_follows(before: Requests, after: Requests, week: Week, today: Date) -> Bool {
  before.all((id, _) => after.has(id))
    and after.all(
      (id, request) => before.get(id) is some(was) and follows(was, request, week, today)
    )
}

pub fn follows(was: Request, request: Request, week: Week, today: Date) -> Bool {
  if was.status is :returned | :canceled | :changed { return request == was }
  differs_only_after(was, request, today) and costs_the_hours_worked(request, week, today)
}

pub fn differs_only_after(was: Request, request: Request, today: Date) -> Bool {
  Request { ..request, days: [] } == Request { ..was, days: [] }
    and request.days.filter(day => day.date <= today) == was.days.filter(day => day.date <= today)
}

// After today it has each working day between its dates and no other, up to its hours a day.
pub fn costs_the_hours_worked(request: Request, week: Week, today: Date) -> Bool {
  at_most = request.hours_a_day else 24
  request.days.all(day => day.date <= today or day.hours == min(week.hours_on(day.date), at_most))
    and request.first.through(request.last).all(date => {
      date <= today or week.hours_on(date) == 0 or request.days.any(day => day.date == date)
    })
}

// The rules in `rules_for_the_dates_of_requests`, together.
pub spec fn heeds_the_date(before: Requests, after: Requests, today: Date) -> Bool {
  asks_within_a_year(before, after, today)
    and accepts_by_first_day(before, after, today)
    and keeps_taken_leave(before, after, today)
}

pub fn asks_within_a_year(before: Requests, after: Requests, today: Date) -> Bool {
  after.all((id, request) => {
    request.status is not :waiting
      or (before.get(id) is some(was) and was.status is :waiting and has_same_dates(was, request))
      or ((is_in_year_ahead(request.first, today) or keeps_first_date(before, request))
        and is_in_year_ahead(request.last, today))
  })
}

// A change to leave that has begun starts in the past, as that leave does.
fn keeps_first_date(before: Requests, request: Request) -> Bool {
  request.replaces is some(leave_id) and before.get(leave_id)?.first == request.first
}

// This doesn't call `calendar.horizon`, or a slip there would be in the rule too.
pub fn is_in_year_ahead(date: Date, today: Date) -> Bool {
  months = month_of(date) - month_of(today)
  today <= date and (months < 12 or (months == 12 and date.day <= today.day))
}

// A request that has become accepted doesn't begin before today. Changes have
// `swaps_spare_the_past`.
pub fn accepts_by_first_day(before: Requests, after: Requests, today: Date) -> Bool {
  after.all((id, request) => {
    request.status is not :accepted
      or (before.get(id) is some(was) and was.status is :accepted)
      or request.first >= today
      or request.replaces is not none
  })
}

// If leave has been changed, `swaps_spare_the_past` looks for its days in what has replaced it.
pub fn keeps_taken_leave(before: Requests, after: Requests, today: Date) -> Bool {
  before.all((id, was) => {
    was.status is not :accepted or after.get(id)?.status == :changed or was.days.all(day => {
      day.date > today
        or (after.get(id) is some(request)
          and request.status is :accepted
          and request.days.has(day))
    })
  })
}

// ## Changes to accepted leave
// These call nothing in share/swap.stet, or a slip there would be in the rules too.

// The rules in `rules_for_changes_to_leave`, together.
pub spec fn heeds_changes(
  before: Requests,
  after: Requests,
  holidays: [Holiday],
  today: Date,
) -> Bool {
  keeps_leave_meanwhile(before, after)
    and swaps_whole(before, after)
    and swaps_spare_the_past(before, after, holidays, today)
}

// What the rules ask of someone who neither owns nor decides the requests.
pub spec fn is_untouched(before: Requests, after: Requests) -> Bool {
  decides_nothing(before, after)
    and only_decides(before, after)
    and keeps_leave_meanwhile(before, after)
}

// No change has taken effect, and no leave has given way to one.
pub spec fn swaps_nothing(before: Requests, after: Requests) -> Bool {
  every id, request in after {
    request.status is not :accepted | :changed or before.get(id)?.status == request.status
  }
}

// It's new and accepted, and is part of the accepted leave that it replaces.
fn gives_time_back(before: Requests, id: Int, request: Request) -> Bool {
  leave_id = request.replaces else return false
  was = before.get(leave_id) else return false
  not before.has(id)
    and request.status is :accepted
    and was.status is :accepted
    and is_part_of(was, request)
}

// It has no date or hour that `was` doesn't, and the same decider.
pub fn is_part_of(was: Request, request: Request) -> Bool {
  was.first <= request.first
    and request.last <= was.last
    and (was.hours_a_day is not some(most)
      or (request.hours_a_day is some(hours) and hours <= most))
    and request.days.all(day => covers(was, day))
    and request.decided_by == was.decided_by
    and request.decider_id == was.decider_id
}

fn covers(request: Request, day: DayOff) -> Bool {
  request.days.any(own => own.date == day.date and own.hours >= day.hours)
}

// Accepted leave is just as it was if a change to it is waiting, or has just been returned.
pub fn keeps_leave_meanwhile(before: Requests, after: Requests) -> Bool {
  after.all((id, request) => {
    leave_id = request.replaces else return true
    was = before.get(leave_id) else return true
    is_held = request.status is :waiting
      or (request.status is :returned and before.get(id)?.status != :returned)
    not is_held or was.status is not :accepted or after.get(leave_id) == was
  })
}

// Each waiting change has accepted leave to itself.
pub fn changes_wait_alone(requests: Requests) -> Bool {
  requests.all((_, request) => {
    leave_id = request.replaces else return true
    request.status is not :waiting
      or (requests.get(leave_id)?.status == :accepted
        and requests.count((_, other) => other.waits_to_replace(leave_id)) == 1)
  })
}

// If this request is a change that has just taken effect, this is the id of its leave.
fn swapped_for(before: Requests, id: Int, request: Request) -> Int? {
  is_new = request.status is :accepted and before.get(id)?.status != :accepted
  if is_new { request.replaces } else { none }
}

// A change takes effect just when its leave is marked as changed, one for one.
pub fn swaps_whole(before: Requests, after: Requests) -> Bool {
  never_both = after.all((id, request) => {
    leave_id = swapped_for(before, id, request) else return true
    before.get(leave_id) is some(was)
      and after.get(leave_id) is some(leave)
      and is_swapped_out(was, leave)
      and after.all((other_id, other) => {
        other_id == id or swapped_for(before, other_id, other) != leave_id
      })
  })

  never_neither = after.all((leave_id, leave) => {
    leave.status is not :changed
      or before.get(leave_id)?.status == :changed
      or after.any((id, request) => swapped_for(before, id, request) == leave_id)
  })

  never_both and never_neither
}

pub fn swaps_spare_the_past(
  before: Requests,
  after: Requests,
  holidays: [Holiday],
  today: Date,
) -> Bool {
  after.all((id, request) => {
    leave_id = swapped_for(before, id, request) else return true
    before.get(leave_id) is some(was) and spares_the_past(was, request, holidays, today)
  })
}

// It adds no hour before today, and takes none through today. A holiday that has come is free for
// good, so it has no hours to add or take.
pub fn spares_the_past(was: Request, change: Request, holidays: [Holiday], today: Date) -> Bool {
  change.days.all(day => day.date >= today or is_holiday(day, holidays) or covers(was, day))
    and was.days.all(day => day.date > today or is_holiday(day, holidays) or covers(change, day))
}

fn is_holiday(day: DayOff, holidays: [Holiday]) -> Bool {
  holidays.any(holiday => holiday.date == day.date)
}
