// These tests break each rule on purpose. The mutations never do, so nothing else would notice if
// one were weakened or removed.
import ../share/allowance { CorrectionHours, Terms, TermsChange }
import ../share/calendar { Week }
import ../share/leave { Status }
import ../share/months { month_of }
import ../share/plan { DayHours }
import ../share/samples { date, day_off, sample_plan }
import ./ledger { Request }

fn request_for(day: Str, status: Status) -> Request {
  Request {
    first: date(day),
    last: date(day),
    hours_a_day: none,
    days: [day_off(day)],
    note: "",
    sent: date("2027-03-10"),
    status,
  }
}

// It's March 10. Ann reports to Sam, and her 16 hours cover today's leave (1) and a waiting request
// (2). Her other accepted day (3) is a holiday.
fn anns_ledger() -> Ledger {
  var anns = Ledger { allowance: sample_plan(16, 100, []).allowance, week: Week {} }
  anns.add(request_for("2027-03-10", :accepted))
  anns.add(request_for("2027-03-11", :waiting))
  anns.add(request_for("2027-03-12", :accepted))
  anns
}

// Gives the name of the rule that refuses this edit, or none if it's allowed. Tess is Sam's deputy,
// and Tia is Tess's.
fn broken_by(user_id: Str, role: Role, make_edit: fn(edit State)) -> Text? {
  var before = State { holidays: [Holiday { date: date("2027-03-12"), name: "Founders' Day" }] }
  before.ledgers.put("ann", Private("ann", anns_ledger()))
  before.supervisors.put("ann", "sam")
  before.deputies.put("sam", "tess")
  before.deputies.put("tess", "tia")
  broken_from(before, user_id, role, make_edit)
}

fn broken_from(before: State, user_id: Str, role: Role, make_edit: fn(edit State)) -> Text? {
  var after = copy before
  var tx = saved_state.fake_tx(user_id, date("2027-03-10").start_of_day(), role.rank())
  make_edit(edit after)
  saved_state.run_rules(before, after, edit tx)
  tx.broken_rule.map(rule => "{rule.text()}")
}

fn broken_in_ledger(user_id: Str, role: Role, make_edit: fn(edit Ledger)) -> Text? {
  var anns = anns_ledger()
  make_edit(edit anns)
  broken_by(user_id, role, db => db.ledgers.put("ann", Private("ann", anns)))
}

fn set_status(edit anns: Ledger, id: Int, status: Status, by_id: Str = "admin") {
  if edit anns.requests.get(id) is some(request) {
    request.status = status
    request.decider_id = by_id
  }
}

fn correct(edit anns: Ledger, day: Str, hours: CorrectionHours, by_id: Str = "admin") {
  anns.allowance.corrections.push(Correction {
    date: date(day),
    hours,
    reason: "A slip",
    made_by: "Admin",
    maker_id: by_id,
  })
}

test "only an admin sets someone else's name" {
  expect broken_by("ann", :employee, db => db.names.put("ann", "Ann")) is none
  expect broken_by("sam", :supervisor, db => db.names.put("ann", "Ann")) is not none
  expect broken_by("admin", :admin, db => db.names.put("ann", "Ann")) is none
}

test "only an admin renames someone whose leave is set up" {
  var before = State {}
  before.names.put("ann", "Ann")
  role = each(Role.all)
  expect broken_from(before, "ann", role, db => db.names.put("ann", "Sam")) is none
  before.put_ledger("ann", older_ledger())
  broken = broken_from(before, "ann", role, db => db.names.put("ann", "Sam"))
  expect (broken is none) == (role is :admin)
}

test "no new name has a line break or a control character, though a saved one may" {
  var before = State {}
  before.names.put("ann", "Ann\nLee")
  expect broken_from(before, "admin", :admin, db => db.names.put("bo", "Bo")) is none
  expect broken_from(before, "admin", :admin, db => db.names.put(each("ann", "bo"), "Bo\nLee"))
    == "no new name has a line break or a control character"
}

test "only an admin sets an allowance or the workplace" {
  role = each(Role.supervisor, Role.admin)
  outcomes = [
    broken_in_ledger("ann", role, anns => correct(edit anns, "2027-03-10", 8, by_id: "ann")),
    broken_in_ledger("ann", role, anns => anns.set_week(Week { friday: 0 }, date("2027-03-10"))),
    broken_by("ann", role, db => db.supervisors.put("ann", "bo")),
    broken_by("ann", role, db => db.holidays.clear()),
    broken_by("ann", role, db => { db.zone = "Asia/Tokyo" }),
  ]

  for broken in outcomes { expect (broken is none) == (role is :admin) }
}

test "only an admin names, replaces or removes a deputy" {
  (user_id, role) = (each("sam", "tess"), each(Role.all))
  outcomes = [
    broken_by(user_id, role, db => db.deputies.put("uma", user_id)),
    broken_by(user_id, role, db => db.deputies.put("sam", "uma")),
    broken_by(user_id, role, db => db.deputies.remove("sam")),
  ]

  for broken in outcomes { expect (broken is none) == (role is :admin) }
}

test "only their supervisor, the deputy or an admin decides a request, and never its owner" {
  status = each(Status.accepted, Status.returned)
  not_theirs = "only their supervisor, the deputy or an admin decides"
  deciders: List<(Text, Role, Text?)> = [
    ("sam", :supervisor, none),
    ("tess", :supervisor, none),
    ("admin", :admin, none),
    ("ann", :admin, "nobody decides their own request"),
    ("tia", :supervisor, not_theirs),
    ("sam", :employee, not_theirs),
    ("tess", :employee, not_theirs),
  ]

  for (user_id, role, rule) in deciders {
    expect broken_in_ledger(user_id, role, anns => set_status(edit anns, 2, status, by_id: user_id))
      == rule
  }

  expect broken_in_ledger("ann", :admin, anns => {
    anns.requests[3] = request_for("2027-04-01", :accepted)
  }) == "nobody decides their own request"
}

fn alter(edit anns: Ledger, id: Int) {
  was = copy anns.requests[id]
  anns.requests[id] = each(
    Request { ..was, first: date("2027-03-10") },
    Request { ..was, last: date("2027-03-14") },
    Request { ..was, hours_a_day: 8 },
  )
}

test "a request's dates and hours a day aren't altered by its decider, or once it's accepted" {
  expect broken_in_ledger("ann", :employee, anns => alter(edit anns, 3))
    == "nobody decides their own request"
  expect broken_in_ledger("admin", :admin, anns => {
    set_status(edit anns, 2, :accepted)
    alter(edit anns, 2)
  }) == "nobody requests or cancels leave for someone else"
}

test "a decision or a correction says whose account made it" {
  by_id = each("admin", "sam")
  outcomes = [
    broken_in_ledger("admin", :admin, anns => set_status(edit anns, 2, :accepted, by_id)),
    broken_in_ledger("admin", :admin, anns => set_status(edit anns, 2, :returned, by_id)),
    broken_in_ledger("admin", :admin, anns => correct(edit anns, "2027-03-10", 8, by_id)),
  ]

  for broken in outcomes { expect (broken is none) == (by_id == "admin") }
}

test "nobody requests, withdraws or cancels leave for someone else" {
  user_id = each("ann", "admin")
  outcomes = [
    broken_in_ledger(user_id, :admin, anns => anns.add(request_for("2028-03-10", :waiting))),
    broken_in_ledger(user_id, :admin, anns => { _ = anns.requests.swap_remove(2) }),
    broken_in_ledger(user_id, :admin, anns => set_status(edit anns, 3, :canceled)),
  ]

  for broken in outcomes { expect (broken is none) == (user_id == "ann") }
}

test "leave is requested from today to a year ahead, and once for each day" {
  for (day, rule) in [
    ("2027-03-09", "leave is requested from today to a year ahead"),
    ("2028-03-11", "leave is requested from today to a year ahead"),
    ("2027-03-10", "nobody is charged twice for one day"),
    ("2027-03-11", "nobody is charged twice for one day"),
  ] {
    expect broken_in_ledger("ann", :employee, anns => anns.add(request_for(day, :waiting))) == rule
  }
}

test "leave that has been taken isn't canceled" {
  expect broken_in_ledger("ann", :employee, anns => set_status(edit anns, 1, :canceled))
    == "leave that has been taken isn't canceled"
}

test "no balance is below zero on any date" {
  expect broken_in_ledger("admin", :admin, anns => correct(edit anns, "2027-03-10", -8.01))
    == "no balance is below zero on any date"
}

test "removing a holiday takes no balance below zero" {
  var before = State { holidays: [Holiday { date: date("2027-03-12"), name: "Founders' Day" }] }
  var anns = anns_ledger()
  anns.allowance.opening = 8
  before.put_ledger("ann", anns)
  expect broken_from(before, "admin", :admin, db => db.holidays.clear())
    == "removing a holiday takes no balance below zero"
}

// ## A new week

fn broken_with_new_week(user_id: Str, make_edit: fn(edit Ledger)) -> Text? {
  broken_in_ledger(user_id, :admin, anns => {
    anns.set_week(Week { wednesday: 5, thursday: 6, friday: 7 }, date("2027-03-10"))
    make_edit(edit anns)
  })
}

test "leave that's ahead follows a new week, and nothing else about a request changes with it" {
  user_id = each("ann", "admin")
  outcomes = [
    broken_with_new_week(user_id, anns => { anns.week.thursday = 8 }),
    broken_with_new_week(user_id, anns => { anns.week.friday = 0 }),
    broken_with_new_week(user_id, anns => anns.requests[3].days.clear()),
    broken_with_new_week(user_id, anns => { anns.requests[1].days[0].hours = 5 }),
    broken_with_new_week(user_id, anns => set_status(edit anns, 2, :accepted, by_id: user_id)),
    broken_with_new_week(user_id, anns => set_status(edit anns, 3, :canceled)),
    broken_with_new_week(user_id, anns => alter(edit anns, 3)),
    broken_with_new_week(user_id, anns => anns.add(request_for("2027-03-15", :waiting))),
    broken_with_new_week(user_id, anns => { _ = anns.requests.swap_remove(2) }),
  ]

  for broken in outcomes { expect broken == "leave that's ahead follows a new week" }
  expect broken_with_new_week(user_id, _ => {}) is none
}

// ## Changes to accepted leave

// Ann's leave (1) is half of yesterday, today and tomorrow. Sam accepted it.
fn begun_ledger() -> Ledger {
  var anns = Ledger { allowance: sample_plan(40, 100, []).allowance, week: Week {} }
  anns.allowance.opened = date("2027-03-01")
  anns.add(Request {
    ..half_days("2027-03-09", "2027-03-11"),
    status: :accepted,
    decider_id: "sam",
  })

  anns
}

fn half_days(first: Str, last: Str) -> Request {
  days = Week {}.working_days(date(first), date(last), at_most: 4)
  Request { ..request_for(first, :waiting), last: date(last), hours_a_day: 4, days }
}

// Ann gives back tomorrow, in a request of its own (2), and then makes the edit.
fn broken_giving_back(make_edit: fn(edit Ledger), user_id: Str = "ann") -> Text? {
  var before = State {}, anns = begun_ledger()
  before.put_ledger("ann", anns)
  smaller = half_days("2027-03-09", "2027-03-10")
  anns.shrink(1, Request { ..smaller, status: :accepted, decider_id: "sam", replaces: 1 })
  make_edit(edit anns)
  broken_from(before, user_id, :admin, db => db.ledgers.put("ann", Private("ann", anns)))
}

test "giving time back adds no date or hour, keeps its decider, and is only done by its owner" {
  outcomes = [
    broken_giving_back(anns => { anns.requests[2].days[1].hours = 4.01 }),
    broken_giving_back(anns => { anns.requests[2].first = date("2027-03-08") }),
    broken_giving_back(anns => { anns.requests[2].last = date("2027-03-12") }),
    broken_giving_back(anns => { anns.requests[2].hours_a_day = each<DayHours?>(4.01, none) }),
    broken_giving_back(anns => { anns.requests[2].decider_id = "ann" }),
    broken_giving_back(anns => { anns.requests[2].decided_by = "Tia" }),
    broken_giving_back(anns => { anns.requests[2].replaces = none }),
  ]

  for broken in outcomes { expect broken == "nobody decides their own request" }
  expect broken_giving_back(_ => {}) is none
  expect broken_giving_back(_ => {}, "admin") == "nobody requests or cancels leave for someone else"
}

test "either the old leave or the new is charged, never both and never neither" {
  outcomes = [
    broken_giving_back(anns => { anns.requests[1].status = :accepted }),
    broken_giving_back(anns => anns.add(copy anns.requests[2])),
    broken_giving_back(anns => { _ = anns.requests.swap_remove(2) }),
    broken_giving_back(anns => { anns.requests[1].note = "Not what it was" }),
  ]

  for broken in outcomes {
    expect broken == "either the old leave or the new is charged"
  }
}

test "a change gives back no leave that has been taken" {
  outcomes = [
    broken_giving_back(anns => { _ = anns.requests[2].days.remove(each(0, 1)) }),
    broken_giving_back(anns => { anns.requests[2].days[1].hours = 3.99 }),
  ]

  for broken in outcomes { expect broken == "no change to leave takes effect too late" }
}

// Ann has asked to stay through Friday (2).
fn broken_while_waiting(user_id: Str, make_edit: fn(edit Ledger)) -> Text? {
  var before = State {}, anns = begun_ledger()
  anns.add(Request { ..half_days("2027-03-09", "2027-03-12"), replaces: 1 })
  before.put_ledger("ann", anns)
  make_edit(edit anns)
  broken_from(before, user_id, :admin, db => db.ledgers.put("ann", Private("ann", anns)))
}

fn accept_change(edit anns: Ledger, by_id: Str = "admin") {
  anns.requests[1].status = :changed
  set_status(edit anns, 2, :accepted, by_id)
}

test "accepted leave stays as it is while a change waits, and has only one" {
  expect broken_while_waiting("ann", anns => { _ = anns.requests[1].days.pop() })
    == "accepted leave stays as it is while a change waits"
  expect broken_while_waiting("admin", anns => {
    anns.requests[1].status = :changed
    set_status(edit anns, 2, :returned)
  }) == "accepted leave stays as it is while a change waits"

  expect broken_while_waiting("ann", anns => {
    anns.add(Request { ..half_days("2027-03-15", "2027-03-15"), replaces: each(1, 2, 9) })
  }) == "a waiting change has accepted leave to itself"
}

test "a change is accepted by someone else, in one step with its leave" {
  expect broken_while_waiting("admin", anns => accept_change(edit anns)) is none
  expect broken_while_waiting("ann", anns => accept_change(edit anns, by_id: "ann"))
    == "nobody decides their own request"
  expect broken_while_waiting("admin", anns => set_status(edit anns, 2, :accepted))
    == "either the old leave or the new is charged"
  expect broken_while_waiting("admin", anns => {
    set_status(edit anns, 2, :accepted)
    anns.requests[2].replaces = none
  }) == "nobody requests or cancels leave for someone else"
}

test "a change only starts in the past if its leave does, and adds no hour before today" {
  expect broken_while_waiting("ann", anns => { anns.requests[2].first = date("2027-03-08") })
    == "leave is requested from today to a year ahead"

  var anns = begun_ledger()
  var longer = Request { ..half_days("2027-03-09", "2027-03-11"), replaces: 1 }
  (at, rule) = each<(Int, Text?)>((0, "no change to leave takes effect too late"), (1, none))
  longer.days[at].hours = 8
  anns.add(longer)
  expect broken_by_admin(anns, hers => accept_change(edit hers)) == rule
}

// ## The past

fn add_terms(edit anns: Ledger, from: Str) {
  terms = Terms { monthly: 12, ceiling: 100 }
  anns.allowance.changes.push(TermsChange { from_month: month_of(date(from)), terms })
}

// Ann began in January, and has been given new terms from March and from April. She has waiting
// requests that begin yesterday (1) and today (2).
fn older_ledger() -> Ledger {
  var anns = Ledger { allowance: sample_plan(16, 100, []).allowance, week: Week {} }
  anns.allowance.opened = date("2027-01-04")
  add_terms(edit anns, "2027-03-01")
  add_terms(edit anns, "2027-04-01")
  correct(edit anns, "2027-02-15", 4)
  anns.add(Request {
    ..request_for("2027-03-09", :waiting),
    last: date("2027-03-11"),
    days: [day_off("2027-03-09"), day_off("2027-03-11")],
  })

  anns.add(request_for("2027-03-10", :waiting))
  anns
}

fn broken_by_admin(saved: Ledger, make_edit: fn(edit Ledger)) -> Text? {
  var before = State {}, edited = copy saved
  before.put_ledger("ann", saved)
  make_edit(edit edited)
  broken_from(before, "admin", :admin, db => db.ledgers.put("ann", Private("ann", edited)))
}

fn broken_in_older(make_edit: fn(edit Ledger)) -> Text? {
  broken_by_admin(older_ledger(), make_edit)
}

test "no request is accepted after its first day, though it can be returned" {
  expect broken_in_older(anns => set_status(edit anns, 1, :accepted))
    == "no request is accepted after its first day"
  expect broken_in_older(anns => set_status(edit anns, 1, :returned)) is none
  expect broken_in_older(anns => set_status(edit anns, 2, :accepted)) is none
}

test "an opening balance isn't edited, backdated, or removed to be set again" {
  rule = "an opening balance is set once, for that day"
  expect broken_in_older(anns => { anns.allowance.opening = 99 }) == rule
  expect broken_in_older(anns => { anns.allowance.opened = date("2026-12-01") }) == rule

  var fresh = Ledger { allowance: sample_plan(16, 100, []).allowance, week: Week {} }
  expect broken_by("admin", :admin, db => db.ledgers.put("bo", Private("bo", fresh))) is none
  fresh.allowance.opened = date("2027-03-09")
  expect broken_by("admin", :admin, db => db.ledgers.put("bo", Private("bo", fresh))) == rule

  var before = State {}
  before.names.put("bo", "Bo")
  before.put_ledger("bo", fresh)
  expect broken_from(before, "admin", :admin, db => db.ledgers.remove("bo")) == rule
  expect broken_from(before, "admin", :admin, db => {
    db.names.remove("bo")
    db.ledgers.remove("bo")
  }) is none
}

test "earlier terms and corrections stay as they were" {
  outcomes = [
    broken_in_older(anns => { anns.allowance.first_terms.monthly = 11 }),
    broken_in_older(anns => { anns.allowance.changes[0].terms.ceiling = 99 }),
    broken_in_older(anns => anns.allowance.changes.clear()),
    broken_in_older(anns => add_terms(edit anns, "2027-03-01")),
    broken_in_older(anns => { anns.allowance.corrections[0].hours = 5 }),
    broken_in_older(anns => { anns.allowance.corrections[0].made_by = "Sam" }),
    broken_in_older(anns => anns.allowance.corrections.clear()),
    broken_in_older(anns => correct(edit anns, "2027-03-09", 8)),
  ]

  for broken in outcomes {
    expect broken == "earlier terms and corrections stay as they were"
  }

  expect broken_in_older(anns => { anns.allowance.changes[1].terms.ceiling = 99 }) is none
  expect broken_in_older(anns => correct(edit anns, "2027-03-10", 8)) is none
}

test "the holidays through today stay as they were" {
  day = each("2027-03-09", "2027-03-10", "2027-03-11")
  rule: Text? = if day == "2027-03-11" {
    none
  } else {
    "the holidays through today stay as they were"
  }

  holiday = Holiday { date: date(day), name: "Fair" }
  expect broken_from(State {}, "admin", :admin, db => db.holidays.push(holiday)) == rule
  expect broken_from(State { holidays: [holiday] }, "admin", :admin, db => db.holidays.clear())
    == rule
}

test "today is never turned back, once anyone has a balance" {
  expect broken_by("admin", :admin, db => { db.zone = "America/Lima" })
    == "today is never turned back"
  expect broken_by("admin", :admin, db => { db.zone = "Asia/Tokyo" }) is none
  expect broken_from(State {}, "admin", :admin, db => { db.zone = "America/Lima" }) is none
}

test "nothing is dated before the opening, even if the clock has put today before it" {
  var anns = Ledger { allowance: sample_plan(16, 100, []).allowance, week: Week {} }
  anns.allowance.opened = date("2027-03-11")
  rule = "no leave or correction is dated before the opening"
  expect broken_by_admin(anns, hers => correct(edit hers, "2027-03-10", 8)) == rule

  var before = State {}
  before.put_ledger("ann", anns)
  anns.add(request_for("2027-03-10", :waiting))
  expect broken_from(before, "ann", :employee, db => db.ledgers.put("ann", Private("ann", anns)))
    == rule
}
