import ./samples { DaysIn, Story, date, day_in, sample_plan }

fn march_10(opening: Hours) -> Outlook {
  Outlook {
    today: date("2027-03-10"),
    plan: sample_plan(opening, 100, []),
    week: Week {},
    holidays: [],
    booked: [],
  }
}

fn longest_from(ahead: Outlook, first: Str) -> List<Int> {
  ahead.longest_break(date(first)).days.map(day => day.date.day)
}

test "the longest break skips weekends and holidays, and ends when the hours do" {
  ahead = Outlook {
    ..march_10(31.99),
    holidays: [Holiday { date: date("2027-03-15"), name: "Ides" }],
  }

  expect longest_from(ahead, "2027-03-12") == [12, 16, 17]
  expect longest_from(march_10(7.99), "2027-03-12").is_empty()
}

test "the longest break stops at a day that's booked, and a year from today" {
  ahead = Outlook { ..march_10(100), booked: [date("2027-03-16")] }
  expect longest_from(ahead, "2027-03-12") == [12, 15]
  expect longest_from(ahead, "2028-03-09") == [9, 10]
}

test "a request fits just when it costs no more than the most for its first day" (
  story: Story,
  start: DaysIn,
  holiday: DaysIn,
  is_holiday_booked: Bool,
) {
  fair = day_in(start + holiday % 7)
  var ahead = Outlook {
    ..march_10(0),
    plan: story.plan(),
    week: Week { friday: 3.5 },
    holidays: [Holiday { date: fair, name: "Fair" }],
  }

  // Only a plan that's covered is ever saved, so this leaves out what doesn't fit.
  while not ahead.plan.is_covered() {
    if ahead.plan.leave.pop() is none { _ = ahead.plan.allowance.corrections.pop() }
  }

  ahead.booked = ahead.plan.leave.map(day => day.date)
  if is_holiday_booked { ahead.booked.push(fair) }
  for first in [fair, day_in(start), day_in(start).with_day(30)] {
    most = ahead.longest_break(first).hours()
    for last in first.through(day_in(start + 60)) {
      cost = calendar.total(ahead.charged_days(Wish { first, last }))
      is_allowed = 0 < cost <= most and last <= date("2028-03-10")
      expect (ahead.judge(Wish { first, last }) is :fits) == is_allowed
    }
  }
}

test "hours that were lost on this month's 1st are no longer at risk" {
  expect Outlook { ..march_10(100), today: date("2027-04-01") }.at_risk() == 120
}
