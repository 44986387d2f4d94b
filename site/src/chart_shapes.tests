import ../../share/samples { date, day_off, sample_plan }

test "a frame has room for what's swallowed and what's short, and places days and hours" {
  plans = [sample_plan(0, 90, []), sample_plan(0, 90, [day_off("2027-03-15", 20)])]
  frame = Frame.around(date("2027-03-10"), plans)
  expect frame == Frame {
    first: date("2027-03-01"),
    last: date("2028-03-31"),
    bottom: -20,
    top: 110,
    step: 20,
  }

  expect frame.ticks() == [-20, 0, 20, 40, 60, 80, 100]
  expect frame.level(45) == 50.0 and frame.height(13) == 10.0
  expect frame.left(date("2027-09-15")).to_fixed(1) == "49.9"
    and frame.day_at(0.5) == date("2027-09-15")
  expect frame.width(date("2027-02-20"), date("2027-03-31")).to_fixed(1) == "7.8"
  expect frame.day_at(-0.2) == frame.first and frame.day_at(1.2) == frame.last
}
