import ./samples { date, day_off }

test "a span costs each working day's own hours, or the part that's asked for" {
  (week, thursday, monday) = (Week { friday: 3.5 }, date("2027-03-04"), date("2027-03-08"))
  expect week.working_days(thursday, monday)
    == [day_off("2027-03-04"), day_off("2027-03-05", 3.5), day_off("2027-03-08")]
  expect total(week.working_days(thursday, monday, at_most: 4)) == 11.5
  expect week.working_days(monday, thursday).is_empty()
}

test "a holiday isn't charged" {
  holiday = Holiday { date: date("2027-07-05"), name: "Independence Day" }
  expect charged([day_off("2027-07-05"), day_off("2027-07-06")], [holiday])
    == [day_off("2027-07-06")]
}

expect horizon(date("2028-02-29")) == date("2029-02-28")
