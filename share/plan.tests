import ./samples { Story, date, day_off, sample_plan }

fn through_july(plan: Plan) -> List<Month> { plan.statement(month_of(date("2027-07-01"))) }

test "hours arrive on each 1st after the opening, until the ceiling stops them" {
  plan = sample_plan(25, 40, [])
  expect plan.balance_on(date("2027-03-31")) == 25 and plan.balance_on(date("2027-04-01")) == 35
  expect through_july(plan).map(line => line.earned) == [0, 10, 5, 0, 0]
  expect through_july(plan).map(line => line.lost) == [0, 0, 5, 10, 10]
}

test "a balance above the ceiling is kept, and earns nothing until it falls below" {
  plan = sample_plan(50, 40, [day_off("2027-04-06"), day_off("2027-05-04")])
  expect through_july(plan).map(line => line.closing) == [50, 42, 34, 40, 40]
}

test "leave on the 1st is too late to make room for that month's hours" {
  expect sample_plan(40, 40, [day_off("2027-03-31")]).balance_on(date("2027-04-01")) == 40
  expect sample_plan(40, 40, [day_off("2027-04-01")]).balance_on(date("2027-04-01")) == 32
}

test "a day in spring can't be covered by hours that a summer trip needs" {
  plan = sample_plan(8, 100, [day_off("2027-07-05", 24), day_off("2027-07-06", 24)])
  with_spring = plan.plus([day_off("2027-04-06")])
  expect plan.is_covered() and with_spring.balance_on(date("2027-04-06")) == 10
  expect not with_spring.is_covered()
}

// ## Against a model that goes a day at a time

test "each day's balance, and the hours lost, match the model" (story: Story) {
  plan = story.plan()
  var hours: Hours = plan.allowance.opening, terms = plan.allowance.first_terms
  var lost: Hours = 0, was_negative = false
  for today in date("2027-03-01").through(date("2028-06-30")) {
    for change in plan.allowance.changes {
      if change.from_month == month_of(today) { terms = change.terms }
    }

    if today.day == 1 and today > plan.allowance.opened {
      for _ in 0..terms.monthly.units / 100 {
        if hours < terms.ceiling { hours += 1 } else { lost += 1 }
      }
    }

    hours += plan.allowance.corrections
      .filter(it => it.date.with_day(1) == today)
      .sum(it => it.hours)
    hours -= plan.leave.filter(it => it.date == today).sum(it => it.hours)
    if hours < 0 { was_negative = true }
    expect plan.balance_on(today) == hours
  }

  expect plan.is_covered() != was_negative
  expect plan.statement(month_of(date("2028-06-30"))).sum(line => line.lost) == lost
}
