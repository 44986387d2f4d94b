// Accepting and returning other people's requests, including changes to their leave.
import calls { Seen }
import time { Date }
import server/backend { Tx, User }
import ../share/allowance { Reason }
import ../share/calendar { Holiday }
import ../share/swap
import ./access
import ./account { name_of }
import ./ledger { Ledger, Request }
import ./notices
import ./request_changes { Requests, heeds_the_date, is_decision, only_decides, signs_decisions }
import ./requests { ShownRequest }
import ./state { State }

// `put_ledger` refuses this if the balance would go below zero, then or on any later date.
export mutation accept(user: User, edit db: State, edit tx: Tx, seen: Seen<ShownRequest>) {
  person_id = seen.value.person_id
  var theirs = access.ledger_to_decide(db, user, person_id)
  request = still_waiting(db, theirs, seen)
  decided = Request {
    ..request,
    status: :accepted,
    decided_by: name_of(db, user.id),
    decider_id: tx.user_id,
  }

  record(edit theirs.requests, seen.value.id, decided, db.holidays, db.today(tx.now))
  db.put_ledger(person_id, theirs)
  notices.decided(edit tx, person_id, theirs, decided)
}

export mutation send_back(
  user: User,
  edit db: State,
  edit tx: Tx,
  seen: Seen<ShownRequest>,
  reason: Reason,
) {
  person_id = seen.value.person_id
  var theirs = access.ledger_to_decide(db, user, person_id)
  request = still_waiting(db, theirs, seen)
  decided = Request {
    ..request,
    status: :returned,
    decided_by: name_of(db, user.id),
    decider_id: tx.user_id,
    reason,
  }

  record(edit theirs.requests, seen.value.id, decided, db.holidays, db.today(tx.now))
  db.put_ledger(person_id, theirs)
  notices.decided(edit tx, person_id, theirs, decided)
}

fn record(edit saved: Requests, id: Int, decided: Request, holidays: [Holiday], today: Date) {
  proved require saved.get(id) is some(was) and is_decision(was, decided)
  claim if succeeds {
    only_decides(old saved, saved) and heeds_the_date(old saved, saved, today)
  }

  claim if decided.decider_id is some(decider) { signs_decisions(old saved, saved, decider) }

  if decided.status is :accepted {
    if decided.replaces is some(leave_id) {
      return swap_in(edit saved, id, decided, leave_id, holidays, today)
    }

    if decided.first < today {
      fail calls.invalid("Its first day has passed, so it can only be returned.")
    }
  }

  saved[id] = decided
}

fn swap_in(
  edit saved: Requests,
  id: Int,
  change: Request,
  leave_id: Int,
  holidays: [Holiday],
  today: Date,
) {
  was = copy saved[leave_id]
  has_rival = saved.any((other_id, other) => other_id != id and other.waits_to_replace(leave_id))
  if was.status is not :accepted or has_rival {
    panic("a change waits alone, beside accepted leave")
  }

  if swap.is_too_late(
    calendar.charged(was.days, holidays),
    calendar.charged(change.days, holidays),
    today,
  ) {
    fail calls.invalid(swap.too_late)
  }

  saved[leave_id] = Request { ..was, status: :changed }
  saved[id] = change
}

fn still_waiting(db: State, theirs: Ledger, seen: Seen<ShownRequest>) -> Request {
  claim if succeeds {
    result.status is :waiting and identical(theirs.requests.get(seen.value.id), some(result))
  }

  request = requests.as_seen(db, seen.value.person_id, theirs, seen)
  if request.status is not :waiting { fail calls.invalid("That request has already been decided.") }
  request
}
