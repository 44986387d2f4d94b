import ./samples { date }

test "a span says its month and its year only as often as it has to" {
  start = date("2027-11-29")
  expect span_text(start, start) == "Nov 29, 2027"
  expect span_text(start, date("2027-11-30")) == "Nov 29–30, 2027"
  expect span_text(start, date("2027-12-03")) == "Nov 29 – Dec 3, 2027"
  expect span_text(start, date("2028-11-02")) == "Nov 29, 2027 – Nov 2, 2028"
}
