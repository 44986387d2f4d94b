// Works out someone's balance, past and future. The server decides with this, and the page draws
// with it. Its claims compare it with the definition in balance_spec.stet.
import fields
import time { Date }
import ./allowance { Allowance }
import ./balance_spec { balance, never_negative }
import ./hours { Hours }
import ./months { month_of }

pub type DayHours = Hours where 0 < it <= 24, "Enter more than 0 hours, and at most 24."

pub data DayOff { date: Date, hours: DayHours }

// An allowance, and the days of leave that are charged to it, in any order.
pub data Plan { allowance: Allowance, leave: List<DayOff> }

// One line of a statement. `lost` is what the ceiling swallowed.
pub data Month {
  number: Int,
  earned: Hours,
  lost: Hours,
  corrected: Hours,
  taken: Hours,
  closing: Hours,
}

pub Month is fields.Fields

pub fn Plan.plus(self, days: [DayOff]) -> Plan {
  claim identical(result.allowance, @allowance) and identical(result.leave, @leave + days)

  Plan { allowance: @allowance, leave: @leave + days }
}

// No day is charged twice, so this takes out only the leave that `old_days` is from.
pub fn Plan.swapping(self, old_days: [DayOff], new_days: [DayOff]) -> Plan {
  Plan { allowance: @allowance, leave: @leave.filter(day => not old_days.has(day)) + new_days }
}

fn Plan.taken_in(self, month: Int, through_day: Int = 31) -> Hours {
  @leave.sum(day => if month_of(day.date) == month and day.date.day <= through_day {
    day.hours
  } else {
    0
  })
}

fn Plan.month(self, number: Int, carried: Hours) -> Month {
  // The ceiling never takes hours that someone has, and earning never lifts them above it.
  claim result.earned >= 0 and result.lost >= 0
  claim result.earned == 0 or carried + result.earned <= @allowance.terms_in(number).ceiling
  claim result.lost == 0 or carried + result.earned >= @allowance.terms_in(number).ceiling
  claim if number != @allowance.first_month() {
    result.earned + result.lost == @allowance.terms_in(number).monthly
  }

  terms = @allowance.terms_in(number)
  due: Hours = if number == @allowance.first_month() { 0 } else { terms.monthly }
  earned = min(due, max(0, terms.ceiling - carried))
  (corrected, taken) = (@allowance.corrected_in(number), @taken_in(number))
  Month {
    number,
    earned,
    lost: due - earned,
    corrected,
    taken,
    closing: carried + earned + corrected - taken,
  }
}

// Has each month from the allowance's first through `last_month`.
pub fn Plan.statement(self, last_month: Int) -> List<Month> {
  claim result.size == max(0, last_month - @allowance.first_month() + 1)
  claim every i, line in result {
    line.number == @allowance.first_month() + i and line.closing == balance(self, line.number, 31)
  }

  claim every line in result {
    line.taken == balance_spec.taken(self, line.number, 31)
      and line.corrected == balance_spec.corrected(self, line.number)
  }

  claim every line in result {
    line.earned == balance_spec.earned(self, line.number)
      and line.lost == balance_spec.swallowed(self, line.number)
  }

  var lines = List<Month>()
  for number in @allowance.first_month()..=last_month {
    lines.push(@month(number, lines.last()?.closing else @allowance.opening))
  }

  lines
}

// The balance at the end of a day.
pub fn Plan.balance_on(self, date: Date) -> Hours {
  claim result == balance(self, month_of(date), date.day)

  lines = @statement(month_of(date))
  line = lines.last() else return @allowance.opening
  line.closing + line.taken - @taken_in(line.number, through_day: date.day)
}

// After this month, nothing is taken or corrected.
pub fn Plan.last_busy_month(self) -> Int {
  claim result >= @allowance.first_month() and balance_spec.is_quiet_after(self, result)

  var last = @allowance.first_month()
  for day in @leave { last = max(last, month_of(day.date)) }
  for correction in @allowance.corrections { last = max(last, month_of(correction.date)) }
  last
}

// Within a month a balance only falls, so it's enough to look at each month's end.
pub fn Plan.is_covered(self) -> Bool {
  claim result == never_negative(self)

  last = @last_busy_month()
  lines = @statement(last)
  spec first = @allowance.first_month()
  prove every month in first..=last { balance(self, month, 31) == lines[month - first].closing }
  proof balance_spec.month_ends_decide(self, last)
  lines.all(line => line.closing >= 0)
}
