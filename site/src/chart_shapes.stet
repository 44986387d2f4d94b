// The geometry of the balance chart. Its lines are drawn in days and hours, which the browser
// stretches to fit, and everything else is placed by percentages.
import time { Date }
import ../../share/calendar
import ../../share/hours { Hours }
import ../../share/months { month_of }
import ../../share/plan { Plan }

// The chart runs from the start of this month to the end of the last one that can be booked.
pub data Frame { first: Date, last: Date, bottom: Int, top: Int, step: Int }

pub fn Frame.around(today: Date, plans: [Plan]) -> Frame {
  (first, last) = (today.with_day(1), calendar.horizon(today).with_day(31))
  var lowest: Hours = 0, highest: Hours = 0
  for plan in plans {
    highest = max(highest, plan.allowance.latest_terms().ceiling)
    for line in plan.statement(month_of(last)).filter(it => it.number >= month_of(first)) {
      lowest = min(lowest, line.closing)
      highest = max(highest, line.closing + line.taken + line.lost)
    }
  }

  (bottom, top) = (lowest.units.floor_div(100), highest.units.ceil_div(100))
  step = [2, 5, 10, 20, 40, 100, 200, 500].first_where(it => it * 7 >= top - bottom) else 2_000
  Frame { first, last, bottom, top: top + (top - bottom).ceil_div(12), step }
}

pub fn Frame.days(self) -> Int { time.days_between(@first, @last) + 1 }

pub fn Frame.month_starts(self) -> List<Date> { @first.through(@last).filter(day => day.day == 1) }

pub fn Frame.ticks(self) -> List<Int> {
  lowest = @bottom.ceil_div(@step)
  List.filled_by(@top / @step - lowest + 1, i => (lowest + i) * @step)
}

// How far across the chart a day begins, as a percentage.
pub fn Frame.left(self, day: Date) -> F64 {
  F64(max(0, time.days_between(@first, day))) * 100.0 / F64(@days())
}

pub fn Frame.width(self, first: Date, last: Date) -> F64 {
  @left(last) - @left(first) + 100.0 / F64(@days())
}

pub fn Frame.height(self, hours: Hours) -> F64 { F64(hours) * 100.0 / F64(@top - @bottom) }

// How far up the chart a balance is, as a percentage.
pub fn Frame.level(self, hours: Hours) -> F64 { @height(hours - Hours(@bottom)) }

pub fn Frame.day_at(self, fraction: F64) -> Date {
  days_in = (fraction * F64(@days())).floor().to_int_clamped(0, @days() - 1)
  @first.plus_days(days_in) else panic("it's inside the frame")
}

// An SVG path that steps at each day on which the balance changes.
pub fn Frame.steps(self, plan: Plan) -> Text {
  days_off = plan.leave.map(day => day.date).filter(day => @first <= day <= @last)
  var level = plan.balance_on(@first), path: Text = "M0 {F64(level)}"
  for day in (@month_starts() + days_off).sorted() {
    balance = plan.balance_on(day)
    if balance != level {
      path.add(" H{time.days_between(@first, day)}V{F64(balance)}")
    }

    level = balance
  }

  "{path} H{@days()}"
}
