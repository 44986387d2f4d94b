import ./calendar { Holiday, Week }
import ./hours { hours_text }
import ./samples { date, day_off, sample_plan }
import ./wording { span_text }

fn wish_for(first: Str, last: Str, hours_a_day: plan.DayHours? = none) -> Wish {
  Wish { first: date("2027-{first}"), last: date("2027-{last}"), hours_a_day }
}

fn leave_for(
  first: Str,
  last: Str,
  hours_a_day: plan.DayHours? = none,
  week: Week = Week {},
) -> Leave {
  wish = wish_for(first, last, hours_a_day)
  days = week.working_days(wish.first, wish.last, at_most: hours_a_day else 24)
  Leave { first: wish.first, last: wish.last, hours_a_day, days }
}

// Apr 9 is a holiday, and Apr 20 is in another request.
fn tried(today: Str, was: Leave, wish: Wish, week: Week = Week {}) -> Text {
  ahead = Outlook {
    today: date("2027-{today}"),
    plan: sample_plan(100, 100, []),
    week,
    holidays: [Holiday { date: date("2027-04-09"), name: "Fair" }],
    booked: was.days.map(day => day.date) + [date("2027-04-20")],
  }

  now = changed(ahead, was, wish) catch e { return e.problem }
  cost = hours_text(calendar.total(calendar.charged(now.days, ahead.holidays)))
  "{span_text(now.first, now.last)}: {cost}, {if now.is_within(was) { "at once" } else { "waits" }}"
}

test "a change may share days with its leave and no other, and leaves out days off at its ends" {
  for (wish, outcome) in [
    (wish_for("04-09", "04-14"), "Apr 12–14, 2027: 24 h, at once"),
    (wish_for("04-08", "04-18"), "Apr 8–16, 2027: 48 h, waits"),
    (wish_for("04-19", "04-19"), "Apr 19, 2027: 8 h, waits"),
    (wish_for("04-14", "04-21"), "You've already asked for Apr 20, 2027."),
    (wish_for("04-09", "04-18"), nothing_new),
    (wish_for("04-09", "04-11"), "You already have those days off."),
    (wish_for("03-09", "04-14"), "Leave can't begin before Mar 10, 2027."),
    (wish_for("04-14", "04-13"), "The last day is before the first."),
  ] {
    expect tried("03-10", leave_for("04-12", "04-16"), wish) == outcome
  }
}

test "leave's own dates are refused, even once its last day has become a holiday" {
  was = leave_for("04-05", "04-09")
  expect tried("03-10", was, was.wish()) == nothing_new
  expect tried("03-10", was, wish_for("04-05", "04-08")) == "Apr 5–8, 2027: 32 h, at once"
}

test "whole days count as more than any number of hours a day" {
  hours: List<(plan.DayHours?, plan.DayHours?, Text)> = [
    (none, 24, "8 h, at once"),
    (24, none, "8 h, waits"),
    (8, 9, "8 h, waits"),
    (4, 3.5, "3.5 h, at once"),
  ]

  for (was, now, outcome) in hours {
    expect tried("03-10", leave_for("04-05", "04-05", was), wish_for("04-05", "04-05", now))
      == "Apr 5, 2027: {outcome}"
  }
}

test "from its first date on, only the last day changes, and the days through today keep their cost" {
  begun = "That leave has begun, so only its last day can change, to today or later."
  (was, week) = (leave_for("04-05", "04-14"), Week { monday: 2 })
  for (today, wish, outcome) in [
    ("04-04", wish_for("04-06", "04-14"), "Apr 6–14, 2027: 48 h, at once"),
    ("04-05", wish_for("04-06", "04-14"), begun),
    ("04-05", wish_for("04-05", "04-14", 4), begun),
    ("04-06", wish_for("04-05", "04-05"), begun),
    ("04-05", wish_for("04-05", "04-05"), "Apr 5, 2027: 8 h, at once"),
    ("04-09", wish_for("04-05", "04-09"), "Apr 5–8, 2027: 32 h, at once"),
    ("04-14", wish_for("04-05", "04-19"), "Apr 5–19, 2027: 74 h, waits"),
    ("04-14", wish_for("04-05", "04-20"), "You've already asked for Apr 20, 2027."),
    (
      "04-14",
      Wish { ..was.wish(), last: date("9999-12-31") },
      "You can plan up to a year ahead, through Apr 14, 2028.",
    ),
  ] {
    expect tried(today, was, wish, week) == outcome
  }
}

test "giving time back adds no hour to leave that an earlier release charged by a shorter week" {
  was = leave_for("04-12", "04-19", 8, Week { tuesday: 4, wednesday: 0 })
  expect tried("03-10", was, wish_for("04-12", "04-15", 8)) == "Apr 12–15, 2027: 20 h, at once"
}

test "it's too late after the first day that gains hours, and on the first that loses any" {
  half = [day_off("2027-04-06", 4)]
  changes: List<(List<DayOff>, Str)> = [
    ([day_off("2027-04-06")], "2027-04-07"),
    ([day_off("2027-04-06", 3)], "2027-04-06"),
    ([day_off("2027-04-08", 4)], "2027-04-06"),
    ([day_off("2027-04-02", 4)], "2027-04-03"),
    ([day_off("2027-04-06", 4), day_off("2027-04-08", 4)], "2027-04-09"),
  ]

  for (now, late_from) in changes {
    for today in date("2027-04-01").through(date("2027-04-10")) {
      expect is_too_late(half, now, today) == (today >= date(late_from))
    }
  }
}
