// Someone's year ahead, and whether a wish for leave fits into it. The page tests that as the dates
// are typed, and the server does again when they're sent.
import time { Date }
import ./balance_spec { never_negative, swallowed, swallowed_between }
import ./breaks { Break, is_the_most }
import ./calendar { Holiday, Week, first_date, last_date }
import ./hours { Hours, hours_text }
import ./months { month_of }
import ./plan { DayHours, DayOff, Month, Plan }
import ./room { Shortfall }
import ./wording { date_text }

// Without `hours_a_day`, it's for whole working days.
pub data Wish { first: Date, last: Date, hours_a_day: DayHours? = none }

// All that a wish depends on. `booked` has the days of waiting requests as well as accepted ones.
pub data Outlook {
  today: Date,
  plan: Plan,
  week: Week,
  holidays: List<Holiday>,
  booked: List<Date>,
}

pub type Verdict = fits | falls_short(Shortfall) | bad_dates(Text)

pub fn Outlook.charged_days(self, wish: Wish) -> List<DayOff> {
  claim calendar.are_in_order(result)
  claim every day: DayOff {
    result.has(day)
      == (wish.first <= day.date <= wish.last
        and day.hours == min(@week.hours_on(day.date), wish.hours_a_day else 24)
        and (every holiday in @holidays { holiday.date != day.date }))
  }

  days = @week.working_days(wish.first, wish.last, at_most: wish.hours_a_day else 24)
  calendar.charged(days, @holidays)
}

// The days that its request would hold, from the first that's charged to the last. That includes
// the holidays between them, since one may be removed.
pub fn Outlook.held_days(self, wish: Wish) -> List<DayOff> {
  claim calendar.are_in_order(result)
  claim every day: DayOff {
    result.has(day)
      == (is_within(day.date, @charged_days(wish))
        and day.hours == min(@week.hours_on(day.date), wish.hours_a_day else 24))
  }

  charged = @charged_days(wish)
  if charged.is_empty() { return [] }
  @week.working_days(first_date(charged), last_date(charged), at_most: wish.hours_a_day else 24)
}

// The first of those that's already asked for.
fn Outlook.clash(self, wish: Wish) -> Date? {
  claim if result is some(date) {
    @booked.has(date) and (any day in @held_days(wish) { day.date == date })
  }

  claim every day in @held_days(wish) {
    if @booked.has(day.date) { result is some(date) and date <= day.date }
  }

  @held_days(wish).first_where(day => @booked.has(day.date))?.date
}

spec fn is_within(date: Date, days: [DayOff]) -> Bool {
  (any day in days { day.date <= date }) and (any day in days { date <= day.date })
}

pub fn Outlook.earliest(self) -> Date { @plan.allowance.first_open_day(@today) }

pub fn Outlook.free_today(self) -> Hours {
  claim if @today >= @plan.allowance.opened { result == room.most_on(@plan, @today) }

  room.most_on(@plan, @earliest())
}

pub fn Outlook.next_leave(self) -> Date? {
  @plan.leave.map(day => day.date).filter(date => date >= @today).min()
}

// The months of the coming year in which the ceiling would swallow hours.
pub fn Outlook.losses(self) -> List<Month> {
  spec now = month_of(@today)
  claim every line in result {
    now < line.number <= now + 12 and line.lost == swallowed(@plan, line.number) and line.lost > 0
  }

  // So none is left out.
  claim result.sum(line => line.lost) == swallowed_between(@plan, now, now + 12)

  lines = @plan.statement(month_of(calendar.horizon(@today)))
  proof losses_add_up(@plan, lines, now, now + 12)
  lines.filter(line => line.number > month_of(@today) and line.lost > 0)
}

proof fn losses_add_up(given: Plan, lines: [Month], after: Int, through: Int) {
  require lines.size == max(0, through - given.allowance.first_month() + 1)
  require every i, line in lines {
    line.number == given.allowance.first_month() + i and line.lost == swallowed(given, line.number)
  }

  claim lines.filter(line => line.number > after and line.lost > 0).sum(line => line.lost)
    == swallowed_between(given, after, through)
  decreases max(0, through - after)

  if through > after {
    losses_add_up(given, lines[..max(0, lines.size - 1)], after, through - 1)
  }
}

pub fn Outlook.at_risk(self) -> Hours {
  claim result == swallowed_between(@plan, month_of(@today), month_of(@today) + 12)

  @losses().sum(line => line.lost)
}

// The most that could be taken in one break that begins on `first`.
pub fn Outlook.longest_break(self, first: Date) -> Break {
  require first >= @earliest()
  claim if never_negative(@plan) { is_the_most(result.hours(), @plan, @open_days(first)) }

  breaks.longest(@plan, @open_days(first))
}

// The day that stops a break from `first`, by being asked for already.
pub fn Outlook.next_booked(self, first: Date) -> Date? {
  spec charged = @charged_days(Wish { first, last: calendar.horizon(@today) })
  claim if result is some(date) {
    @booked.has(date) and @week.hours_on(date) > 0 and is_within(date, charged)
  }

  claim every date in @booked {
    if @week.hours_on(date) > 0 and is_within(date, charged) {
      result is some(found) and found <= date
    }
  }

  wish = Wish { first, last: calendar.horizon(@today) }
  prove every date in @booked {
    if @week.hours_on(date) > 0 and is_within(date, charged) {
      @held_days(wish).has(DayOff { date, hours: @week.hours_on(date) })
    }
  }

  @clash(wish)
}

// The days that a break from `first` could be charged for. From the first of those on, it can't
// pass a working day that's booked.
fn Outlook.open_days(self, first: Date) -> List<DayOff> {
  spec charged = @charged_days(Wish { first, last: calendar.horizon(@today) })
  claim calendar.are_in_order(result)
  claim every day: DayOff {
    result.has(day)
      == (first <= day.date <= calendar.horizon(@today)
        and day.hours == @week.hours_on(day.date)
        and (every holiday in @holidays { holiday.date != day.date })
        and (every date in @booked {
          date > day.date or @week.hours_on(date) == 0 or not is_within(date, charged)
        }))
  }

  days = @charged_days(Wish { first, last: calendar.horizon(@today) })
  prove calendar.are_in_order(days)
  clash = @next_booked(first) else return days
  days.filter(day => day.date < clash)
}

pub fn Outlook.judge(self, wish: Wish) -> Verdict {
  claim (result is :fits)
    == (@earliest() <= wish.first <= wish.last <= calendar.horizon(@today)
      and not @charged_days(wish).is_empty()
      and (every day in @held_days(wish) { not @booked.has(day.date) })
      and never_negative(@plan.plus(@charged_days(wish))))

  if @date_problem(wish) is some(problem) { return :bad_dates(problem) }
  short = room.shortfall(@plan.plus(@charged_days(wish))) else return :fits
  :falls_short(short)
}

fn Outlook.date_problem(self, wish: Wish) -> Text? {
  if @span_problem(wish) is some(problem) { return problem }
  if @charged_days(wish).is_empty() { return all_days_off }
  clash_text(try @clash(wish))
}

pub fn Outlook.span_problem(self, wish: Wish) -> Text? {
  horizon = calendar.horizon(@today)
  if wish.first < @earliest() { return "Leave can't begin before {date_text(@earliest())}." }
  if wish.last < wish.first { return "The last day is before the first." }
  if wish.last > horizon {
    return "You can plan up to a year ahead, through {date_text(horizon)}."
  }

  none
}

pub const all_days_off = "You already have those days off."

pub fn clash_text(date: Date) -> Text { "You've already asked for {date_text(date)}." }

pub fn shortfall_text(short: Shortfall) -> Text {
  "The balance would go below zero on {date_text(short.date)}, and be {hours_text(-short.lowest)} short at its lowest."
}
