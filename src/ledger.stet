// All that's saved about one person's leave. No balance is saved: it's worked out from this each
// time, so it can't fall behind when leave is canceled.
import time { Date }
import server/store
import ../share/allowance { Allowance, Reason, Terms }
import ../share/balance_spec { is_through }
import ../share/calendar { Holiday, Week, first_date, last_date }
import ../share/leave { Leave, Status }
import ../share/outlook { Outlook }
import ../share/plan { DayHours, DayOff, Plan }
import ./ledger_proofs
import ./ledger_spec {
  charges_the_same, cost, gives_back, is_plan_of, is_rearranged, keeps_charges_through, owed,
  still_to_take,
}
import ./request_rules {
  costs_the_hours_worked, decides_nothing, differs_only_after, follows, heeds_the_date,
  keeps_leave_meanwhile, only_follows, signs_decisions, swaps_nothing,
}
import ./swap_proofs

pub type Note = Text where it.char_count() <= 300, "Keep the note to 300 characters."

// A request as it's saved. Its first four fields are a Leave, with its days in order. A new week
// alters those but not its dates, and may leave it with none.
pub data Request {
  first: Date,
  last: Date,
  hours_a_day: DayHours?,  // none for whole days
  days: List<DayOff>,
  note: Note,
  sent: Date,
  status: Status = :waiting,
  decided_by: Text? = none,  // their name at the time
  decider_id: Text? = none,  // Older decisions have only the name.
  reason: Reason? = none,    // why it was returned
  replaces: Int? = none,     // If it was sent as a change, this is the id of that leave.
} where first <= last and days.all(day => first <= day.date <= last)

pub fn Request.leave(self) -> Leave {
  Leave { first: @first, last: @last, hours_a_day: @hours_a_day, days: @days }
}

pub fn Request.waits_to_replace(self, id: Int) -> Bool { @status is :waiting and @replaces == id }

// Whether any of it has been taken. After a new week, its first date may not be a working day.
pub fn Request.has_begun(self, today: Date) -> Bool { @days.any(day => day.date <= today) }

// This ends on the last day that was taken, so that no later week can add to it.
fn Request.through(self, today: Date) -> Request {
  require @has_begun(today)
  claim identical(result.days, @days.filter(day => day.date <= today))
  claim result.first == @first
    and result.last <= @last
    and result.status == @status
    and result.hours_a_day == @hours_a_day

  days = @days.filter(day => day.date <= today)
  Request { ..self, last: last_date(days), days }
}

fn Request.canceled_after(self, today: Date) -> Request {
  require @last > today
  claim result.status is :canceled

  days = @days.filter(day => day.date > today)
  tomorrow = today.plus_days(1) else panic("its last day is later")
  first = if days.is_empty() { tomorrow } else { first_date(days) }
  Request { ..self, first, days, status: :canceled }
}

fn Request.following(self, week: Week, today: Date) -> Request {
  claim differs_only_after(self, result, today) and costs_the_hours_worked(result, week, today)
  claim every holidays: List<Holiday> {
    every month: Int {
      every day: Int {
        if is_through(today, month, day) {
          cost(result.days, holidays, month, day) == cost(@days, holidays, month, day)
        }
      }
    }
  } by {
    ledger_proofs.same_past_costs_the_same(@days, result.days, today, holidays, month, day)
  }

  worked = week.working_days(@first, @last, at_most: @hours_a_day else 24)
  days = @days.filter(day => day.date <= today) + worked.filter(day => day.date > today)
  Request { ..self, days }
}

pub Request is store.Row {
  version = 2

  // It doesn't say whether it was for whole days, so its longest day stands for its hours a day.
  fn upgrade(take old: RequestV1) -> Request {
    Request {
      first: first_date(old.days),
      last: last_date(old.days),
      hours_a_day: old.days.map(day => day.hours).max(),
      days: old.days,
      note: old.note,
      sent: old.sent,
      status: old.status,
      decided_by: old.decided_by,
      decider_id: old.decider_id,
      reason: old.reason,
    }
  }
}

// A request as earlier releases saved it.
data RequestV1 {
  days: List<DayOff>,
  note: Note,
  sent: Date,
  status: Status = :waiting,
  decided_by: Text? = none,
  decider_id: Text? = none,
  reason: Reason? = none,
} where not days.is_empty()

pub RequestV1 is store.Row

// How many requests someone sent on one day, including any that they then withdrew.
pub data Tally { date: Date, count: Int }

pub data Ledger {
  allowance: Allowance,
  week: Week,
  requests: Map<Int, Request> = Map(),

  // Each person has their own count, so that an id says nothing about other people's requests.
  next_id: Int = 1,
  last_sent: Tally? = none,
}

pub fn Ledger.add(edit self, take request: Request) {
  claim @requests.get(old @next_id) == request
  claim every id: Int {
    identical(@requests.get(id), (old @requests).get(id))
      or (id == old @next_id and not (old @requests).has(id))
  }

  claim if request.status is :waiting { decides_nothing(old @requests, @requests) }
  claim if request.status is not :accepted { charges_the_same(old self, self) }

  if @requests.has(@next_id) { panic("an id is only given once") }
  @requests[@next_id] = request
  @next_id += 1
}

pub fn Ledger.withdraw(edit self, id: Int) {
  proved require @requests.get(id)?.status == :waiting
  claim not @requests.has(id) and decides_nothing(old @requests, @requests)
  claim every other: Int {
    other == id or identical(@requests.get(other), (old @requests).get(other))
  }

  claim every today: Date { heeds_the_date(old @requests, @requests, today) }
  claim swaps_nothing(old @requests, @requests) and keeps_leave_meanwhile(old @requests, @requests)
  claim identical(@allowance, old @allowance) and identical(@week, old @week)

  _ = @requests.swap_remove(id)
}

// Accepted leave gives way to a smaller part of itself, and stays on record.
pub fn Ledger.shrink(edit self, id: Int, take smaller: Request) {
  proved require @requests.get(id)?.status == :accepted
  claim not (old @requests).has(old @next_id)
  claim swap_proofs.is_one_swap(old @requests, @requests, id, old @next_id, smaller)
  claim identical(@allowance, old @allowance) and identical(@week, old @week)

  @requests[id].status = :changed
  @add(smaller)
}

// A change that was waiting to replace the leave is withdrawn.
pub fn Ledger.cancel(edit self, id: Int, today: Date) {
  claim decides_nothing(old @requests, @requests)
  claim heeds_the_date(old @requests, @requests, today)
  claim swaps_nothing(old @requests, @requests) and keeps_leave_meanwhile(old @requests, @requests)
  claim gives_back(old self, self, id, today)
  claim identical(@allowance, old @allowance) and identical(@week, old @week)

  @give_up(id, today)
  spec given_up = @requests
  @withdraw_change_to(id)
  proof swap_proofs.withdrawing_breaks_no_rule(old @requests, given_up, @requests, id, today)
}

// Leave that has begun is split in two, and the part through today stays accepted.
fn Ledger.give_up(edit self, id: Int, today: Date) {
  claim decides_nothing(old @requests, @requests)
  claim heeds_the_date(old @requests, @requests, today)
  claim swap_proofs.alters_only(old @requests, @requests, id)
  claim gives_back(old self, self, id, today)
  claim identical(@allowance, old @allowance) and identical(@week, old @week)

  request = @requests.get(id) else return
  if request.status is not :accepted { return }
  if not request.has_begun(today) {
    @cut_back(id, Request { ..request, status: :canceled }, today)
  } else if request.last > today {
    @cut_back(id, request.through(today), today)
    @add(request.canceled_after(today))
  }
}

fn Ledger.withdraw_change_to(edit self, leave_id: Int) {
  claim swap_proofs.withdraws_change(old @requests, @requests, leave_id)
  claim identical(self, Ledger { ..old self, requests: @requests })
    and charges_the_same(old self, self)

  @requests.retain((_, request) => not request.waits_to_replace(leave_id))
}

// Saves what's left of an accepted request once its days after today are given back.
fn Ledger.cut_back(edit self, id: Int, take left: Request, today: Date) {
  proved require @requests.get(id) is some(was)
    and was.status is :accepted
    and (if was.has_begun(today) {
      left.status is :accepted
        and left.first == was.first
        and left.last <= was.last
        and left.hours_a_day == was.hours_a_day
        and identical(left.days, was.days.filter(day => day.date <= today))
    } else {
      left.status is :canceled
    })

  claim decides_nothing(old @requests, @requests)
  claim heeds_the_date(old @requests, @requests, today)
  claim swap_proofs.alters_only(old @requests, @requests, id)
  claim gives_back(old self, self, id, today)
  claim identical(@allowance, old @allowance) and identical(@week, old @week)

  spec days = @requests[id].days
  @requests[id] = left
  prove every holidays: List<Holiday> {
    every month: Int {
      every day: Int {
        owed(self, holidays, month, day)
          == owed(old self, holidays, month, day)
            - cost(still_to_take(old self, id, today), holidays, month, day)
      }
    }
  } by {
    ledger_proofs.cost_splits(days, today, holidays, month, day)
  }
}

pub fn Ledger.rearrange(edit self, week: Week, terms: Terms, today: Date) {
  claim @week == week and is_rearranged(old self, self, today)

  @set_week(week, today)
  @allowance.set_terms(terms, today)
  proof ledger_proofs.same_past_keeps_balances(old self, self, today)
}

pub fn Ledger.set_week(edit self, week: Week, today: Date) {
  claim @week == week and identical(@allowance, old @allowance)
  claim if week == old @week {
    identical(self, old self)
  } else {
    only_follows(old @requests, @requests, week, today)
  }

  claim heeds_the_date(old @requests, @requests, today)
  claim every user_id: Str { signs_decisions(old @requests, @requests, user_id) }
  claim swaps_nothing(old @requests, @requests)
  claim keeps_charges_through(today, old self, self)

  if week == @week { return }
  @week = week
  for _, edit request in @requests {
    invariant keeps_charges_through(today, old self, self)
    invariant every other: Int { @requests.has(other) == (old @requests).has(other) }
    invariant every other, now in @requests {
      if _rest.has(other) {
        identical(now, (old @requests)[other])
      } else {
        follows((old @requests)[other], now, week, today)
      }
    }

    if request.status is :waiting | :accepted { request = request.following(week, today) }
  }
}

pub fn Ledger.days_that_are(self, status: Status) -> List<DayOff> {
  @requests.values().filter(request => request.status == status).flat_map(request => request.days)
}

// The days of waiting requests, apart from those that a change shares with its own leave.
pub fn Ledger.days_awaited(self) -> List<DayOff> {
  @requests.values().filter(request => request.status is :waiting).flat_map(request => {
    own = @replaced_by(request)?.days else []
    request.days.filter(day => not own.any(shared => shared.date == day.date))
  })
}

// If the request is a change, this is the leave that it's a change to.
pub fn Ledger.replaced_by(self, request: Request) -> read Request? {
  @requests.get(try request.replaces)
}

pub fn Ledger.booked(self) -> List<Date> {
  (@days_that_are(:accepted) + @days_awaited()).map(day => day.date)
}

// The first day that's in two requests.
pub fn Ledger.first_shared_day(self) -> Date? {
  claim if result is some(first) { @booked().count(it => it == first) > 1 }
  claim every date in @booked() {
    if @booked().count(it => it == date) > 1 { result is some(first) and first <= date }
  }

  dates = @booked().sorted()
  for i in 1..dates.size {
    if dates[i] == dates[i - 1] { return dates[i] }
  }

  none
}

pub fn Ledger.plan(self, holidays: [Holiday]) -> Plan {
  claim is_plan_of(result, self, holidays)

  accepted = @days_that_are(:accepted)
  prove every month: Int {
    every day: Int {
      cost(accepted, holidays, month, day) == owed(self, holidays, month, day)
    }
  } by {
    ledger_proofs.accepted_days_add_up(@requests.values(), holidays, month, day)
  }

  Plan { allowance: @allowance, leave: calendar.charged(accepted, holidays) }
}

pub fn Ledger.outlook(self, today: Date, holidays: [Holiday]) -> Outlook {
  claim is_plan_of(result.plan, self, holidays)
  claim result.today == today and result.week == @week and result.holidays == holidays

  Outlook { today, plan: @plan(holidays), week: @week, holidays, booked: @booked() }
}
