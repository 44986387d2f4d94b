// The dates and plans that the tests share.
import time { Date }
import ./allowance { Allowance, Correction, Terms, TermsChange }
import ./hours { Hours }
import ./months { month_of }
import ./plan { DayHours, DayOff, Plan }

pub fn date(text: Str) -> Date { Date.parse(text) else panic("that isn't a date") }

pub fn day_off(day: Str, hours: DayHours = 8) -> DayOff { DayOff { date: date(day), hours } }

// It's opened on March 10, 2027, and earns 10 hours a month.
pub fn sample_plan(opening: Hours, ceiling: Hours, leave: [DayOff]) -> Plan {
  first_terms = Terms { monthly: 10, ceiling }
  Plan { allowance: Allowance { opened: date("2027-03-10"), opening, first_terms }, leave }
}

// ## Generated plans

type Few = Int where 1 <= it <= 24
pub type DaysIn = Int where 0 <= it <= 420

pub data Story {
  opening: Few,
  terms: (Few, Few),
  change: (DaysIn, Few, Few)?,
  corrections: List<(DaysIn, Few, Bool)>,
  leave: List<(DaysIn, Few)>,
}

pub fn day_in(days: Int) -> Date { date("2027-03-10").plus_days(days) else panic("it's near") }

fn terms_from(monthly: Int, ceiling: Int) -> Terms {
  Terms { monthly: Hours(monthly), ceiling: Hours(ceiling * 3) }
}

pub fn Story.plan(self) -> Plan {
  leave = @leave.map(((days, hours)) => DayOff { date: day_in(days), hours: Hours(hours) })
  var plan = sample_plan(Hours(@opening * 4 - 4), 1, leave)
  plan.allowance.first_terms = terms_from(@terms.0, @terms.1)
  if @change is some((days, monthly, ceiling)) {
    terms = terms_from(monthly, ceiling)
    plan.allowance.changes.push(TermsChange { from_month: month_of(day_in(days)), terms })
  }

  plan.allowance.corrections = @corrections.map(((days, size, is_added)) => Correction {
    date: day_in(days),
    hours: Hours(if is_added { size } else { -size }),
    reason: "A slip",
    made_by: "Admin",
  })

  plan
}
