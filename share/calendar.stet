// Which days cost leave: those that someone works, apart from holidays.
import json { Json }
import time { Date }
import ./hours { Hours }
import ./plan { DayHours, DayOff }

pub type WorkHours = Hours where 0 <= it <= 24, "Enter from 0 to 24."

pub data Week {
  monday: WorkHours = 8,
  tuesday: WorkHours = 8,
  wednesday: WorkHours = 8,
  thursday: WorkHours = 8,
  friday: WorkHours = 8,
  saturday: WorkHours = 0,
  sunday: WorkHours = 0,
}

pub fn Week.hours_on(self, date: Date) -> WorkHours {
  [@monday, @tuesday, @wednesday, @thursday, @friday, @saturday, @sunday][date.weekday() - 1]
}

// Holidays are included, since one may be added or removed after the leave is booked.
pub fn Week.working_days(self, first: Date, last: Date, at_most: DayHours = 24) -> List<DayOff> {
  claim every day: DayOff {
    result.has(day)
      == (first <= day.date <= last and day.hours == min(@hours_on(day.date), at_most))
  }

  claim are_in_order(result)

  first.through(last).filter_map(date => {
    DayOff { date, hours: try DayHours.of(min(@hours_on(date), at_most)) }
  })
}

// So no date comes twice.
pub spec fn are_in_order(days: [DayOff]) -> Bool {
  every later, day in days {
    every earlier in 0..later { days[earlier].date < day.date }
  }
}

pub type HolidayName = Text
  where not it.is_blank() and it.char_count() <= 60, "Enter a name of up to 60 characters."

pub data Holiday { date: Date, name: HolidayName }

// Every employee may see all of a holiday.
pub Holiday is Json

pub fn charged(days: [DayOff], holidays: [Holiday]) -> List<DayOff> {
  claim every day: DayOff {
    result.has(day) == (days.has(day) and every holiday in holidays { holiday.date != day.date })
  }

  claim if are_in_order(days) { are_in_order(result) }

  days.filter(day => not holidays.any(holiday => holiday.date == day.date))
}

pub fn total(days: [DayOff]) -> Hours { days.sum(day => day.hours) }

pub fn first_date(days: [DayOff]) -> Date {
  require not days.is_empty()
  claim (any day in days { day.date == result }) and (every day in days { result <= day.date })

  days.map(day => day.date).min() else panic("there's a day")
}

pub fn last_date(days: [DayOff]) -> Date {
  require not days.is_empty()
  claim (any day in days { day.date == result }) and (every day in days { day.date <= result })

  days.map(day => day.date).max() else panic("there's a day")
}

// The last day for which leave can be requested.
pub fn horizon(today: Date) -> Date {
  today.plus_months(12) else panic("the calendar ends in the year 9999")
}
