import ./samples { DaysIn, Story, date, day_in, day_off, sample_plan }

fn july_trip() -> List<DayOff> { [day_off("2027-07-05", 24), day_off("2027-07-06", 24)] }

test "with nothing booked, the most is the whole balance" {
  expect most_on(sample_plan(25, 100, []), date("2027-05-20")) == 45
}

test "the most leaves enough for a later trip" {
  // July would open with 60 hours, and the trip takes 48.
  plan = sample_plan(20, 100, july_trip())
  expect most_on(plan, date(each("2027-03-15", "2027-06-30", "2027-07-01", "2027-07-31"))) == 12
  expect most_on(plan, date("2027-08-01")) == 22
}

test "hours that the ceiling would swallow are free, even if a later trip ends at zero" {
  plan = sample_plan(48, 48, july_trip())
  expect plan.balance_on(date("2027-07-06")) == 0
  expect most_on(plan, date("2027-04-15")) == 30 and most_on(plan, date("2027-07-01")) == 0
}

test "hours above the ceiling can't be earned back, so a trip that needs them holds them all" {
  expect most_on(sample_plan(50, 40, july_trip()), date("2027-03-15")) == 2
}

test "a shortfall has its first day and its lowest point" {
  expect shortfall(sample_plan(8, 100, july_trip())) is none
  expect shortfall(sample_plan(8, 20, july_trip()))
    == Shortfall { date: date("2027-07-05"), lowest: -28 }
}

// Splits the hours up, since one entry holds at most 24.
fn taking(total: Hours, day: Date) -> List<DayOff> {
  var days = List<DayOff>(), left = total
  while left > 0 {
    days.push(DayOff { date: day, hours: min(left, 24) })
    left -= 24
  }

  days
}

test "the most fits, and a hundredth of an hour more doesn't" (story: Story, days: DaysIn) {
  (plan, day) = (story.plan(), day_in(days))
  if shortfall(plan) is some(short) {
    expect short.lowest <= plan.balance_on(short.date) < 0
    return
  }

  most = most_on(plan, day)
  expect plan.plus(taking(most, day)).is_covered()
  expect not plan.plus(taking(most + 0.01, day)).is_covered()
}
