// What people do about their own leave.
import calls { Seen }
import time { Date }
import server/backend { Tx, User }
import ../share/calendar { Holiday }
import ../share/leave { Status }
import ../share/outlook { Outlook, Wish, shortfall_text }
import ../share/plan
import ../share/room
import ../share/shown_request { Replaced, ShownRequest }
import ../share/swap
import ./access
import ./account { name_of }
import ./ledger { Ledger, Request, Tally }
import ./ledger_proofs
import ./ledger_spec { gives_back, lowers_no_balance }
import ./notices
import ./request_rules {
  decides_nothing, heeds_changes, heeds_the_date, is_in_year_ahead, is_part_of,
}
import ./state { State }
import ./swap_proofs

// Each request is mailed, so without this, asking and withdrawing could send any amount of mail.
const max_requests_a_day = 100

pub type Note = ledger.Note

pub fn shown(db: State, person_id: Str, saved: Ledger, id: Int, request: Request) -> ShownRequest {
  ShownRequest {
    id,
    person_id,
    leave: request.leave(),
    holidays: request.days.filter_map(
      day => db.holidays.first_where(it => it.date == day.date)?.date
    ),
    note: request.note,
    sent: request.sent,
    status: request.status,
    decided_by: if request.decider_id is some(decider) {
      name_of(db, decider)
    } else {
      request.decided_by
    },
    reason: request.reason,
    replaces: replaced(saved, request, db.holidays),
  }
}

fn replaced(saved: Ledger, change: Request, holidays: [Holiday]) -> Replaced? {
  if change.status is not :waiting | :returned { return none }
  was = try saved.replaced_by(change)
  Replaced {
    id: try change.replaces,
    dates: was.leave().wish(),
    charged: calendar.charged(was.days, holidays),
  }
}

// Gives the saved request, if it's still as it was seen.
pub fn as_seen(db: State, person_id: Str, saved: Ledger, seen: Seen<ShownRequest>) -> Request {
  id = seen.value.id
  request = saved.requests.get(id) else fail calls.not_found("That request has been withdrawn.")
  seen.check_unchanged(shown(db, person_id, saved, id, request))
  request
}

export mutation send(user: User, edit db: State, edit tx: Tx, wish: Wish, note: Note) {
  claim if succeeds {
    saves_only_own_requests(old db, db, user, db.today(old tx.now))
  }

  var own = access.own_ledger(db, user)
  request = add_request(edit own, db.today(tx.now), db.holidays, wish, note)
  db.put_ledger(user.id, own)
  notices.requested(edit db, edit tx, user.id, request)
}

fn add_request(
  edit own: Ledger,
  today: Date,
  holidays: [Holiday],
  wish: Wish,
  note: Note,
) -> Request {
  claim if succeeds { decides_nothing(old own.requests, own.requests) }
  claim if succeeds { heeds_the_date(old own.requests, own.requests, today) }
  claim if succeeds {
    heeds_changes(old own.requests, own.requests, holidays, today)
  }

  claim identical(own.allowance, old own.allowance) and identical(own.week, old own.week)

  own.last_sent = one_more(own.last_sent, today)
  request = new_request(own.outlook(today, holidays), wish, note)
  own.add(request)
  request
}

fn one_more(last_sent: Tally?, today: Date) -> Tally {
  sent_today = if last_sent is some(tally) and tally.date == today { tally.count } else { 0 }
  if sent_today >= max_requests_a_day {
    fail calls.invalid("You've sent {sent_today} requests today. You can send more tomorrow.")
  }

  Tally { date: today, count: sent_today + 1 }
}

fn new_request(ahead: Outlook, wish: Wish, note: Note) -> Request {
  claim if succeeds { result.status is :waiting and result.replaces is none }
  claim if succeeds {
    is_in_year_ahead(result.first, ahead.today) and is_in_year_ahead(result.last, ahead.today)
  }

  // It runs from the first day that the wish would be charged for to the last.
  spec charged = ahead.charged_days(wish)
  claim if succeeds {
    (every day in charged { result.days.has(day) })
      and (any day in charged { day.date == result.first })
      and (any day in charged { day.date == result.last })
  }

  match ahead.judge(wish) {
    :bad_dates(problem) => fail calls.invalid(problem)
    :falls_short(short) => fail calls.invalid(shortfall_text(short))
    :fits => {
      days = ahead.held_days(wish)
      (first, last) = (calendar.first_date(days), calendar.last_date(days))
      Request { first, last, hours_a_day: wish.hours_a_day, days, note, sent: ahead.today }
    }
  }
}

// The result says whether the change is waiting, or has taken effect.
export mutation change(
  user: User,
  edit db: State,
  edit tx: Tx,
  seen: Seen<ShownRequest>,
  wish: Wish,
  note: Note,
) -> Status {
  claim if succeeds {
    saves_only_own_requests(old db, db, user, db.today(old tx.now))
  }

  var own = access.own_ledger(db, user)
  was = as_seen(db, user.id, own, seen)
  request = add_change(edit own, seen.value.id, db.today(tx.now), db.holidays, wish, note)
  db.put_ledger(user.id, own)
  notices.changed(edit db, edit tx, user.id, was, request)
  request.status
}

fn add_change(
  edit own: Ledger,
  id: Int,
  today: Date,
  holidays: [Holiday],
  wish: Wish,
  note: Note,
) -> Request {
  claim if succeeds { decides_nothing(old own.requests, own.requests) }
  claim if succeeds { heeds_the_date(old own.requests, own.requests, today) }
  claim if succeeds {
    heeds_changes(old own.requests, own.requests, holidays, today)
  }

  claim identical(own.allowance, old own.allowance) and identical(own.week, old own.week)

  was = copy own.requests[id]
  if was.status is not :accepted { fail calls.invalid("Only accepted leave can be changed.") }
  if was.last < today { fail calls.invalid("That leave has already been taken.") }
  if own.requests.any((_, other) => other.waits_to_replace(id)) {
    fail calls.invalid("A change to that leave is already waiting.")
  }

  own.last_sent = one_more(own.last_sent, today)
  request = new_change(own.outlook(today, holidays), id, was, wish, note)
  if request.status is :waiting {
    own.add(request)
    proof swap_proofs.asking_breaks_no_rule(
      old own.requests,
      own.requests,
      old own.next_id,
      request,
      holidays,
      today,
    )
  } else {
    own.shrink(id, request)
    proof swap_proofs.giving_back_breaks_no_rule(
      old own.requests,
      own.requests,
      id,
      old own.next_id,
      request,
      holidays,
      today,
    )
  }

  request
}

// One that only gives time back is accepted already, by whoever accepted the leave.
fn new_change(ahead: Outlook, id: Int, was: Request, wish: Wish, note: Note) -> Request {
  require was.last >= ahead.today
  claim if succeeds {
    result.replaces == id and swap.has_allowed_dates(ahead, was.leave(), result.leave())
  }

  claim if succeeds {
    if result.leave().is_within(was.leave()) {
      result.status is :accepted and is_part_of(was, result)
    } else {
      result.status is :waiting
        and is_in_year_ahead(result.last, ahead.today)
        and (result.first == was.first or is_in_year_ahead(result.first, ahead.today))
    }
  }

  now = swap.changed(ahead, was.leave(), wish) catch bad { fail calls.invalid(bad.problem) }
  swapped = ahead.plan.swapping(was.days, calendar.charged(now.days, ahead.holidays))
  if room.shortfall(swapped) is some(short) { fail calls.invalid(shortfall_text(short)) }
  request = Request {
    first: now.first,
    last: now.last,
    hours_a_day: now.hours_a_day,
    days: now.days,
    note,
    sent: ahead.today,
    replaces: id,
  }

  if not now.is_within(was.leave()) { return request }
  Request { ..request, status: :accepted, decided_by: was.decided_by, decider_id: was.decider_id }
}

export mutation withdraw(user: User, edit db: State, seen: Seen<ShownRequest>) {
  claim if succeeds {
    every today: Date { saves_only_own_requests(old db, db, user, today) }
  }

  var own = access.own_ledger(db, user)
  if as_seen(db, user.id, own, seen).status is not :waiting {
    fail calls.invalid("That request has already been decided.")
  }

  spec before = own.requests
  own.withdraw(seen.value.id)
  proof swap_proofs.no_swap_is_whole(before, own.requests)
  db.put_ledger(user.id, own)
}

export mutation cancel(user: User, edit db: State, edit tx: Tx, seen: Seen<ShownRequest>) {
  // What's saved gives back just this request's days after today, and lowers no balance.
  claim if succeeds {
    access.find_ledger(old db, user, user.id) is some(was)
      and access.find_ledger(db, user, user.id) is some(now)
      and gives_back(was, now, seen.value.id, db.today(old tx.now))
      and lowers_no_balance(was, now, db.today(old tx.now))
  }

  claim if succeeds {
    saves_only_own_requests(old db, db, user, db.today(old tx.now))
  }

  var own = access.own_ledger(db, user)
  (request, today) = (as_seen(db, user.id, own, seen), db.today(tx.now))
  if request.status is not :accepted { fail calls.invalid("Only accepted leave can be canceled.") }
  if request.last <= today { fail calls.invalid("That leave has already been taken.") }
  spec before = own
  own.cancel(seen.value.id, today)
  spec after = own
  db.put_ledger(user.id, own)

  // The second claim isn't proved without this step, which says that `after` is what was saved.
  prove identical(access.find_ledger(db, user, user.id), some(after))

  // This gives the first claim its `lowers_no_balance`.
  proof ledger_proofs.giving_back_never_hurts(before, after, seen.value.id, today)
  notices.canceled(edit db, edit tx, user.id, request)
}

// These mutations are too long for the proofs in rules.stet to look inside, so they claim this.
spec fn saves_only_own_requests(before: State, after: State, user: User, today: Date) -> Bool {
  identical(after, State { ..before, ledgers: after.ledgers, outbox: after.outbox })
    and after.ledgers.differs_only_at(before.ledgers, user.id)
    and access.find_ledger(before, user, user.id) is some(was)
    and access.find_ledger(after, user, user.id) is some(now)
    and identical(now.allowance, was.allowance)
    and identical(now.week, was.week)
    and decides_nothing(was.requests, now.requests)
    and heeds_the_date(was.requests, now.requests, today)
    and heeds_changes(was.requests, now.requests, before.holidays, today)
    and now.plan(after.holidays).is_covered()
}
