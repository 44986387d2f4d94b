// A request's dates and days, as both the server and the page work with them.
import time { Date }
import ./outlook { Wish }
import ./plan { DayHours, DayOff }
import ./wording { span_text }

pub type Status = waiting | accepted | returned | canceled | changed

// `days` has its working days, including any that are holidays, since a holiday may be removed.
// Those that are left once the holidays are taken out are called `charged`.
pub data Leave { first: Date, last: Date, hours_a_day: DayHours?, days: List<DayOff> }
  where first <= last and days.all(day => first <= day.date <= last)

pub fn Leave.wish(self) -> Wish {
  Wish { first: @first, last: @last, hours_a_day: @hours_a_day }
}

pub fn Leave.span(self) -> Text { span_text(@first, @last) }

// A change that's within its leave only gives time back, and needs no decision.
pub fn Leave.is_within(self, accepted: Leave) -> Bool {
  has_no_longer_days = match accepted.hours_a_day {
    some(limit) => @hours_a_day is some(hours) and hours <= limit
    none => true
  }

  accepted.first <= @first and @last <= accepted.last and has_no_longer_days
}
