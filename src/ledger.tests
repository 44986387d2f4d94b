import ../share/plan { date, day_off }

test "a request from an earlier release keeps its dates, and its longest day is its hours a day" {
  (days, sent) = (
    [day_off("2027-03-05", 3.5), day_off("2027-03-08", 7), day_off("2027-03-09", 6)],
    date("2027-03-01"),
  )
  saved = RequestV1 {
    days,
    note: "Rome",
    sent,
    status: :returned,
    decided_by: "Sam",
    decider_id: "s",
    reason: "Audit",
  }

  expect Request.upgrade(saved) == Request {
    first: date("2027-03-05"),
    last: date("2027-03-09"),
    hours_a_day: 7,
    days,
    note: "Rome",
    sent,
    status: :returned,
    decided_by: "Sam",
    decider_id: "s",
    reason: "Audit",
  }
}
