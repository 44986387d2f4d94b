// Months are numbered from January of the year 0, so that the next month is always one more.
import time { Date }

pub fn month_of(date: Date) -> Int { date.year * 12 + date.month - 1 }

pub fn first_day(month: Int) -> Date {
  Date.of(month / 12, month % 12 + 1, 1) else panic("the calendar ends in the year 9999")
}
