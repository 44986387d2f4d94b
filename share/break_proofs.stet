// The lemmas behind `breaks.longest`. None of this runs.
part of breaks

spec fn has_room(plan: Plan, days: [DayOff]) -> Bool {
  opaque

  every fuller: Plan {
    if adds(plan, days, fuller) { never_negative(fuller) }
  }
}

proof fn nothing_longer_fits(plan: Plan, open: [DayOff], whole: Int, fitting: Plan, part: Hours) {
  require 0 <= whole <= open.size and adds(plan, open[..whole], fitting) and never_negative(fitting)
  require if open.get(whole) is some(next) {
    is_left(part, fitting, next.date) and not has_room(plan, open[..whole + 1])
  } else {
    part == 0
  }

  claim is_the_most(hours_of(open[..whole]) + part, plan, open)

  prove every count, next in open {
    every last: DayOff {
      every fuller: Plan {
        if last.date == next.date
            and last.hours <= next.hours
            and adds(plan, open[..count] + [last], fuller) {
          never_negative(fuller)
            == (hours_of(open[..count]) + last.hours <= hours_of(open[..whole]) + part)
        }
      }
    }
  } by {
    if count < whole {
      shorter_fits(plan, open, whole, fitting, count, last, fuller)
    }

    if count > whole {
      prove part < open[whole].hours
      prove every over: Plan {
        if adds(plan, open[..whole + 1], over) and never_negative(fuller) { never_negative(over) }
      } by {
        start_fits(plan, open, whole + 1, over, count, last, fuller)
      }

      prove not never_negative(fuller)
      prove hours_of(open[..count]) >= hours_of(open[..whole + 1])
    }
  }
}

spec fn is_left(part: Hours, fitting: Plan, date: Date) -> Bool {
  part >= 0
    and (every last: DayOff {
      every fuller: Plan {
        if last.date == date and adds(fitting, [last], fuller) {
          never_negative(fuller) == (last.hours <= part)
        }
      }
    })
}

proof fn shorter_fits(
  plan: Plan,
  open: [DayOff],
  whole: Int,
  fitting: Plan,
  count: Int,
  last: DayOff,
  fuller: Plan,
) {
  require 0 <= count < whole <= open.size
    and adds(plan, open[..whole], fitting)
    and never_negative(fitting)
  require last.date == open[count].date
    and last.hours <= open[count].hours
    and adds(plan, open[..count] + [last], fuller)
  claim never_negative(fuller) and hours_of(open[..count]) + last.hours <= hours_of(open[..whole])

  prove identical(open[..whole], open[..count] + [open[count]] + open[count + 1..whole])

  balance_spec.less_leave_never_hurts(fitting, fuller, 0)
}

proof fn start_fits(
  plan: Plan,
  open: [DayOff],
  whole: Int,
  start: Plan,
  count: Int,
  last: DayOff,
  fuller: Plan,
) {
  require 0 <= whole <= count <= open.size and adds(plan, open[..whole], start)
  require adds(plan, open[..count] + [last], fuller) and never_negative(fuller)
  claim never_negative(start)

  prove identical(open[..count], open[..whole] + open[whole..count])

  balance_spec.less_leave_never_hurts(fuller, start, 0)
}
