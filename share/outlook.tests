import ./plan { date, sample_plan }

fn march_10(opening: Hours) -> Outlook {
  Outlook {
    today: date("2027-03-10"),
    plan: sample_plan(opening, 100, []),
    week: Week {},
    holidays: [],
    booked: [],
  }
}

fn longest_from(ahead: Outlook, first: Str) -> List<Int> {
  ahead.longest_break(date(first)).map(day => day.date.day)
}

test "the longest break skips weekends and holidays, and ends when the hours do" {
  ahead = Outlook {
    ..march_10(31.99),
    holidays: [Holiday { date: date("2027-03-15"), name: "Ides" }],
  }

  expect longest_from(ahead, "2027-03-12") == [12, 16, 17]
  expect longest_from(march_10(7.99), "2027-03-12").is_empty()
}

test "the longest break stops at a day that's booked, and a year from today" {
  ahead = Outlook { ..march_10(100), booked: [date("2027-03-16")] }
  expect longest_from(ahead, "2027-03-12") == [12, 15]
  expect longest_from(ahead, "2028-03-09") == [9, 10]
}

test "hours that were lost on this month's 1st are no longer at risk" {
  expect Outlook { ..march_10(100), today: date("2027-04-01") }.at_risk() == 120
}
