import ../share/samples { date, day_off, sample_plan }

test "a request from an earlier release keeps its dates, and its longest day is its hours a day" {
  (days, sent) = (
    [day_off("2027-03-05", 3.5), day_off("2027-03-08", 7), day_off("2027-03-09", 6)],
    date("2027-03-01"),
  )
  saved = RequestV1 {
    days,
    note: "Rome",
    sent,
    status: :returned,
    decided_by: "Sam",
    decider_id: "s",
    reason: "Audit",
  }

  expect Request.upgrade(saved) == Request {
    first: date("2027-03-05"),
    last: date("2027-03-09"),
    hours_a_day: 7,
    days,
    note: "Rome",
    sent,
    status: :returned,
    decided_by: "Sam",
    decider_id: "s",
    reason: "Audit",
  }
}

test "a request from an earlier release follows each new week up to the longest day that it had" {
  today = date("2027-03-10")
  var anns = Ledger { allowance: sample_plan(40, 100, []).allowance, week: Week {} }
  halves = anns.week.working_days(date("2027-04-05"), date("2027-04-09"), at_most: 4)
  whole = anns.week.working_days(date("2027-04-12"), date("2027-04-16"))
  for days in [halves, whole] {
    anns.add(Request.upgrade(RequestV1 { days, note: "", sent: today }))
  }

  if each(false, true) {
    anns.set_week(Week { monday: 1, tuesday: 0, wednesday: 0, thursday: 0, friday: 0 }, today)
  }

  anns.set_week(Week { monday: 10, tuesday: 10, wednesday: 10, thursday: 3, friday: 0 }, today)
  expect anns.requests.values().map(it => calendar.total(it.days)) == [15, 27]
}

test "saving the same week again leaves a request that an earlier release charged by another" {
  today = date("2027-03-10")
  var anns = Ledger { allowance: sample_plan(40, 100, []).allowance, week: Week { friday: 0 } }
  anns.add(Request.upgrade(RequestV1 { days: [day_off("2027-04-09")], note: "", sent: today }))
  anns.set_week(Week { friday: 0 }, today)
  expect anns.booked() == [date("2027-04-09")]
}
