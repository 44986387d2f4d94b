// These tests break each rule on purpose. The mutations never do, so nothing else would notice if
// one were weakened or removed.
import ../share/calendar { Week }
import ../share/plan { date, day_off, sample_plan }
import ./ledger { Request, Status }

fn request_for(day: Str, status: Status) -> Request {
  Request { days: [day_off(day)], note: "", sent: date("2027-03-10"), status }
}

// It's March 10. Ann reports to Sam, and her 16 hours cover today's leave (1) and a waiting request
// (2). Her other accepted day (3) is a holiday.
fn anns_ledger() -> Ledger {
  var anns = Ledger { allowance: sample_plan(16, 100, []).allowance, week: Week {} }
  anns.add(request_for("2027-03-10", :accepted))
  anns.add(request_for("2027-03-11", :waiting))
  anns.add(request_for("2027-03-12", :accepted))
  anns
}

// Gives the name of the rule that refuses this edit, or none if it's allowed.
fn broken_by(user_id: Str, role: Role, make_edit: fn(edit State)) -> Text? {
  var before = State { holidays: [Holiday { date: date("2027-03-12"), name: "Founders' Day" }] }
  before.ledgers.put("ann", Private("ann", anns_ledger()))
  before.supervisors.put("ann", "sam")
  broken_from(before, user_id, role, make_edit)
}

fn broken_from(before: State, user_id: Str, role: Role, make_edit: fn(edit State)) -> Text? {
  var after = copy before
  var tx = saved_state.fake_tx(user_id, date("2027-03-10").start_of_day(), role.rank())
  make_edit(edit after)
  saved_state.run_rules(before, after, edit tx)
  tx.broken_rule.map(rule => "{rule.text()}")
}

fn broken_in_ledger(user_id: Str, role: Role, make_edit: fn(edit Ledger)) -> Text? {
  var anns = anns_ledger()
  make_edit(edit anns)
  broken_by(user_id, role, db => db.ledgers.put("ann", Private("ann", anns)))
}

fn set_status(edit anns: Ledger, id: Int, status: Status) {
  if edit anns.requests.get(id) is some(request) { request.status = status }
}

test "only an admin sets someone else's name" {
  expect broken_by("ann", :employee, db => db.names.put("ann", "Ann")) is none
  expect broken_by("sam", :supervisor, db => db.names.put("ann", "Ann")) is not none
  expect broken_by("admin", :admin, db => db.names.put("ann", "Ann")) is none
}

test "only an admin changes an allowance or the workplace" {
  role = each(Role.supervisor, Role.admin)
  outcomes = [
    broken_in_ledger("ann", role, anns => { anns.allowance.opening = 99 }),
    broken_in_ledger("ann", role, anns => { anns.week.friday = 0 }),
    broken_by("ann", role, db => db.supervisors.put("ann", "bo")),
    broken_by("ann", role, db => db.holidays.clear()),
    broken_by("ann", role, db => { db.zone = "Asia/Tokyo" }),
  ]

  for broken in outcomes { expect (broken is none) == (role is :admin) }
}

test "only their supervisor or an admin decides a request, and never its owner" {
  status = each(Status.accepted, Status.returned)
  deciders: List<(Text, Role, Text?)> = [
    ("sam", :supervisor, none),
    ("admin", :admin, none),
    ("ann", :admin, "nobody decides their own request"),
    ("tia", :supervisor, "only their supervisor or an admin decides"),
    ("sam", :employee, "only their supervisor or an admin decides"),
  ]

  for (user_id, role, rule) in deciders {
    expect broken_in_ledger(user_id, role, anns => set_status(edit anns, 2, status)) == rule
  }

  expect broken_in_ledger("ann", :admin, anns => {
    anns.requests[3] = request_for("2027-04-01", :accepted)
  }) == "nobody decides their own request"
}

test "nobody requests, withdraws or cancels leave for someone else" {
  user_id = each("ann", "admin")
  outcomes = [
    broken_in_ledger(user_id, :admin, anns => anns.add(request_for("2028-03-10", :waiting))),
    broken_in_ledger(user_id, :admin, anns => { _ = anns.requests.swap_remove(2) }),
    broken_in_ledger(user_id, :admin, anns => set_status(edit anns, 3, :canceled)),
  ]

  for broken in outcomes { expect (broken is none) == (user_id == "ann") }
}

test "leave is requested from today to a year ahead, and once for each day" {
  for (day, rule) in [
    ("2027-03-09", "leave is requested from today to a year ahead"),
    ("2028-03-11", "leave is requested from today to a year ahead"),
    ("2027-03-10", "nobody is charged twice for one day"),
    ("2027-03-11", "nobody is charged twice for one day"),
  ] {
    expect broken_in_ledger("ann", :employee, anns => anns.add(request_for(day, :waiting))) == rule
  }
}

test "leave that has been taken isn't canceled" {
  expect broken_in_ledger("ann", :employee, anns => set_status(edit anns, 1, :canceled))
    == "leave that has been taken isn't canceled"
}

test "no balance is below zero on any date" {
  expect broken_in_ledger("admin", :admin, anns => { anns.allowance.opening = 7.99 })
    == "no balance is below zero on any date"
}

test "no change of holidays takes a balance below zero" {
  var before = State { holidays: [Holiday { date: date("2027-03-12"), name: "Founders' Day" }] }
  var anns = anns_ledger()
  anns.allowance.opening = 8
  before.put_ledger("ann", anns)
  expect broken_from(before, "admin", :admin, db => db.holidays.clear())
    == "no change of holidays takes a balance below zero"
}
