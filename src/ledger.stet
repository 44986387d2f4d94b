// All that's saved about one person's leave. No balance is saved: it's worked out from this each
// time, so it can't fall behind when leave is canceled.
import time { Date }
import server/store
import ../share/allowance { Allowance, Reason }
import ../share/calendar { Holiday, Week, first_date, last_date }
import ../share/outlook { Outlook }
import ../share/plan { DayHours, DayOff, Plan }
import ./ledger_proofs
import ./ledger_spec { cost, gives_back, is_plan_of, owed }
import ./request_changes {
  costs_the_hours_worked, decides_nothing, differs_only_after, heeds_the_date, only_follows,
}

pub type Note = Text where it.char_count() <= 300, "Keep the note to 300 characters."
pub type Status = waiting | accepted | returned | canceled

// `days` has its working days in order, including any that are holidays. A new week changes those
// but not its dates, and may leave it with none.
pub data Request {
  first: Date,
  last: Date,
  hours_a_day: DayHours?,  // none for whole days
  days: List<DayOff>,
  note: Note,
  sent: Date,
  status: Status = :waiting,
  decided_by: Text? = none,  // their name at the time
  decider_id: Text? = none,  // Older decisions have only the name.
  reason: Reason? = none,    // why it was returned
} where first <= last and days.all(day => first <= day.date <= last)

fn Request.following(self, week: Week, today: Date) -> Request {
  claim differs_only_after(self, result, today) and costs_the_hours_worked(result, week, today)

  worked = week.working_days(@first, @last, at_most: @hours_a_day else 24)
  days = @days.filter(day => day.date <= today) + worked.filter(day => day.date > today)
  Request { ..self, days }
}

pub Request is store.Row {
  version = 2

  // It doesn't say whether it was for whole days, so its longest day stands for its hours a day.
  fn upgrade(take old: RequestV1) -> Request {
    Request {
      first: first_date(old.days),
      last: last_date(old.days),
      hours_a_day: old.days.map(day => day.hours).max(),
      days: old.days,
      note: old.note,
      sent: old.sent,
      status: old.status,
      decided_by: old.decided_by,
      decider_id: old.decider_id,
      reason: old.reason,
    }
  }
}

// A request as earlier releases saved it.
data RequestV1 {
  days: List<DayOff>,
  note: Note,
  sent: Date,
  status: Status = :waiting,
  decided_by: Text? = none,
  decider_id: Text? = none,
  reason: Reason? = none,
} where not days.is_empty()

pub RequestV1 is store.Row

// How many requests someone sent on one day, including any that they then withdrew.
pub data Tally { date: Date, count: Int }

pub data Ledger {
  allowance: Allowance,
  week: Week,
  requests: Map<Int, Request> = Map(),

  // Each person has their own count, so that an id says nothing about other people's requests.
  next_id: Int = 1,
  last_sent: Tally? = none,
}

pub fn Ledger.add(edit self, take request: Request) {
  claim @requests.get(old @next_id) == request
  claim if request.status is :waiting { decides_nothing(old @requests, @requests) }

  if @requests.has(@next_id) { panic("an id is only given once") }
  @requests[@next_id] = request
  @next_id += 1
}

// Leave that has begun is split in two, and the part through today stays accepted.
pub fn Ledger.cancel(edit self, id: Int, today: Date) {
  claim decides_nothing(old @requests, @requests)
  claim heeds_the_date(old @requests, @requests, today)
  claim gives_back(old self, self, id, today)
  claim identical(@allowance, old @allowance) and identical(@week, old @week)

  request = @requests.get(id) else return
  if request.status is not :accepted { return }
  (taken, ahead) =
    (request.days.filter(day => day.date <= today), request.days.filter(day => day.date > today))
  if taken.is_empty() {
    @requests[id] = Request { ..request, status: :canceled }
  } else if request.last > today {
    tomorrow = today.plus_days(1) else panic("its last day is later")
    first = if ahead.is_empty() { tomorrow } else { first_date(ahead) }
    @requests[id] = Request { ..request, last: last_date(taken), days: taken }
    @add(Request { ..request, first, days: ahead, status: :canceled })
  }
}

pub fn Ledger.change_week(edit self, week: Week, today: Date) {
  claim @week == week and identical(@allowance, old @allowance)
  claim if week == old @week {
    identical(self, old self)
  } else {
    only_follows(old @requests, @requests, week, today)
  }

  if week == @week { return }
  @week = week
  for _, edit request in @requests {
    if request.status is :waiting | :accepted { request = request.following(week, today) }
  }
}

pub fn Ledger.days_that_are(self, status: Status) -> List<DayOff> {
  @requests.values().filter(request => request.status == status).flat_map(request => request.days)
}

pub fn Ledger.booked(self) -> List<Date> {
  (@days_that_are(:accepted) + @days_that_are(:waiting)).map(day => day.date)
}

// The first day that's in two requests.
pub fn Ledger.first_shared_day(self) -> Date? {
  dates = @booked().sorted()
  for i in 1..dates.size {
    if dates[i] == dates[i - 1] { return dates[i] }
  }

  none
}

pub fn Ledger.plan(self, holidays: [Holiday]) -> Plan {
  claim is_plan_of(result, self, holidays)

  accepted = @days_that_are(:accepted)
  prove every month: Int {
    every day: Int {
      cost(accepted, holidays, month, day) == owed(self, holidays, month, day)
    }
  } by {
    ledger_proofs.accepted_days_add_up(@requests.values(), holidays, month, day)
  }

  Plan { allowance: @allowance, leave: calendar.charged(accepted, holidays) }
}

pub fn Ledger.outlook(self, today: Date, holidays: [Holiday]) -> Outlook {
  claim is_plan_of(result.plan, self, holidays)
  claim result.today == today and result.week == @week and result.holidays == holidays

  Outlook { today, plan: @plan(holidays), week: @week, holidays, booked: @booked() }
}
