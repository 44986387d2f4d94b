// The most that could be taken in one break. Unlike `room.most_on`, this follows the break into
// later months, where it may find hours that are earned meanwhile, or lose room that the ceiling
// gave it.
part break_proofs

import time { Date }
import ./balance_spec { never_negative }
import ./calendar
import ./hours { Hours }
import ./months { month_of }
import ./plan { DayOff, Plan }
import ./room

// `days` are taken whole. If the hours run out, that's on the day after those, which has only
// `part` of its hours covered.
pub data Break { days: List<DayOff>, runs_out: Date? = none, part: Hours = 0 }

pub fn Break.hours(self) -> Hours { calendar.total(@days) + @part }

// Takes as much of `open` as fits, from its first day on.
pub fn longest(plan: Plan, open: [DayOff]) -> Break {
  require every day in open { month_of(day.date) >= plan.allowance.first_month() }
  claim if never_negative(plan) { is_the_most(hours_of(result.days) + result.part, plan, open) }
  claim result.days.size <= open.size and result.days == open[..result.days.size]
  claim result.runs_out == open.get(result.days.size)?.date
  claim if result.runs_out is none { result.part == 0 }
  claim if never_negative(plan) { result.part >= 0 }

  count = days_that_fit(plan, open)
  days = open[..count]
  fitting = plan.plus(days)
  found = if open.get(count) is some(next) {
    Break { days, runs_out: next.date, part: hours_left(fitting, next.date) }
  } else {
    Break { days }
  }

  proof if never_negative(plan) { nothing_longer_fits(plan, open, count, fitting, found.part) }
  found
}

// If a break fits, so does each shorter one, so this can search by halves.
fn days_that_fit(plan: Plan, open: [DayOff]) -> Int {
  claim 0 <= result <= open.size
  claim result == 0 or has_room(plan, open[..result])
  claim result == open.size or not has_room(plan, open[..result + 1])

  var enough = 0, too_many = open.size + 1
  while too_many - enough > 1 {
    count = (enough + too_many) / 2
    if fits(plan, open[..count]) { enough = count } else { too_many = count }
  }

  enough
}

fn fits(plan: Plan, days: [DayOff]) -> Bool {
  claim result == has_room(plan, days)

  plan.plus(days).is_covered()
}

fn hours_left(fitting: Plan, date: Date) -> Hours {
  require month_of(date) >= fitting.allowance.first_month()
  claim if never_negative(fitting) { is_left(result, fitting, date) }

  most = room.most_on(fitting, date)
  proof if never_negative(fitting) {
    room.most_is_exact(fitting, date, [], fitting)
    prove every last: DayOff {
      every fuller: Plan {
        if last.date == date and adds(fitting, [last], fuller) {
          never_negative(fuller) == (last.hours <= most)
        }
      }
    } by {
      room.most_is_exact(fitting, date, [last], fuller)
    }
  }

  most
}

// ## What that means

// A break takes some days from the start of `open`, and then all or part of the next. Every such
// break fits if, and only if, it comes to no more than `most`.
pub spec fn is_the_most(most: Hours, plan: Plan, open: [DayOff]) -> Bool {
  opaque

  every count, next in open {
    every last: DayOff {
      every fuller: Plan {
        if last.date == next.date
            and last.hours <= next.hours
            and adds(plan, open[..count] + [last], fuller) {
          never_negative(fuller) == (hours_of(open[..count]) + last.hours <= most)
        }
      }
    }
  }
}

pub spec fn hours_of(days: [DayOff]) -> Hours { days.sum(day => day.hours) }

spec fn adds(plan: Plan, days: [DayOff], fuller: Plan) -> Bool {
  identical(fuller.allowance, plan.allowance) and identical(fuller.leave, plan.leave + days)
}
