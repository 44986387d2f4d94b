// Months are numbered from January of the year 0, so that the next month is always one more.
import time { Date }

pub fn month_of(date: Date) -> Int { date.year * 12 + date.month - 1 }

// The definition of a balance uses `month_of` too, so this ties it to the calendar.
pub proof fn numbers_follow_the_calendar(date: Date, other: Date) {
  claim (month_of(date) == month_of(other))
    == (date.year == other.year and date.month == other.month)
  claim if date <= other { month_of(date) <= month_of(other) }
  claim if date.plus_months(1) is some(next) { month_of(next) == month_of(date) + 1 }
}

pub fn first_day(month: Int) -> Date {
  Date.of(month / 12, month % 12 + 1, 1) else panic("the calendar ends in the year 9999")
}
