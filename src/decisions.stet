// Accepting and returning other people's requests, including changes to their leave.
import calls { Seen }
import time { Date }
import server/backend { Tx, User }
import ../share/allowance { Reason }
import ../share/calendar { Holiday }
import ../share/shown_request { ShownRequest }
import ../share/swap
import ../share/wording { late_change, late_request }
import ./access
import ./account { name_of }
import ./ledger { Ledger, Request }
import ./notices
import ./request_rules {
  Requests, heeds_changes, heeds_the_date, is_decision, only_decides, signs_decisions,
  spares_the_past,
}
import ./requests
import ./state { State }
import ./swap_proofs

export mutation accept(user: User, edit db: State, edit tx: Tx, seen: Seen<ShownRequest>) {
  decide(user, edit db, edit tx, seen, :accepted)
}

export mutation send_back(
  user: User,
  edit db: State,
  edit tx: Tx,
  seen: Seen<ShownRequest>,
  reason: Reason,
) {
  decide(user, edit db, edit tx, seen, :returned(reason))
}

type Decision = accepted | returned(Reason)

// `put_ledger` refuses an acceptance if the balance would go below zero, then or on any later date.
fn decide(user: User, edit db: State, edit tx: Tx, seen: Seen<ShownRequest>, decision: Decision) {
  claim if succeeds {
    makes_one_decision(old db, db, user, old tx.user_id, seen.value.person_id, db.today(old tx.now))
  }

  person_id = seen.value.person_id
  var theirs = access.ledger_to_decide(db, user, person_id)
  request = still_waiting(db, theirs, seen)
  signed = Request { ..request, decided_by: name_of(db, user.id), decider_id: tx.user_id }
  decided = match decision {
    :accepted => Request { ..signed, status: :accepted }
    :returned(reason) => Request { ..signed, status: :returned, reason }
  }

  record(edit theirs.requests, seen.value.id, decided, db.holidays, db.today(tx.now))
  db.put_ledger(person_id, theirs)
  notices.decided(edit db, edit tx, person_id, theirs, decided)
}

// `decide` is too long for the proofs in rules.stet to look inside, so it claims this.
spec fn makes_one_decision(
  before: State,
  after: State,
  decider: User,
  signed_by: Str,
  person_id: Str,
  today: Date,
) -> Bool {
  identical(after, State { ..before, ledgers: after.ledgers, outbox: after.outbox })
    and after.ledgers.differs_only_at(before.ledgers, person_id)
    and person_id != decider.id
    and access.find_ledger(before, decider, person_id) is some(was)
    and access.find_ledger(after, decider, person_id) is some(now)
    and identical(now.allowance, was.allowance)
    and identical(now.week, was.week)
    and only_decides(was.requests, now.requests)
    and signs_decisions(was.requests, now.requests, signed_by)
    and heeds_the_date(was.requests, now.requests, today)
    and heeds_changes(was.requests, now.requests, before.holidays, today)
    and now.plan(after.holidays).is_covered()
}

fn record(edit saved: Requests, id: Int, decided: Request, holidays: [Holiday], today: Date) {
  proved require saved.get(id) is some(was) and is_decision(was, decided)
  claim if succeeds {
    only_decides(old saved, saved) and heeds_the_date(old saved, saved, today)
  }

  claim if succeeds { heeds_changes(old saved, saved, holidays, today) }
  claim if decided.decider_id is some(decider) { signs_decisions(old saved, saved, decider) }

  if decided.status is :accepted {
    if decided.replaces is some(leave_id) {
      return swap_in(edit saved, id, decided, leave_id, holidays, today)
    }

    if decided.first < today { fail calls.invalid(late_request) }
  }

  saved[id] = decided
}

fn swap_in(
  edit saved: Requests,
  id: Int,
  change: Request,
  leave_id: Int,
  holidays: [Holiday],
  today: Date,
) {
  proved require saved.get(id) is some(sent) and is_decision(sent, change)
  proved require change.status is :accepted and change.replaces == leave_id
  claim if succeeds {
    swap_proofs.is_one_swap(old saved, saved, leave_id, id, change)
  }

  claim if succeeds { heeds_changes(old saved, saved, holidays, today) }
  claim if fails { identical(saved, old saved) }

  was = copy saved[leave_id]
  has_rival = saved.any((other_id, other) => other_id != id and other.waits_to_replace(leave_id))
  if was.status is not :accepted or has_rival {
    panic("a change waits alone, beside accepted leave")
  }

  check_not_too_late(was, change, holidays, today)
  saved[leave_id] = Request { ..was, status: :changed }
  saved[id] = change
  proof swap_proofs.one_swap_heeds_changes(old saved, saved, leave_id, id, change, holidays, today)
}

fn check_not_too_late(was: Request, change: Request, holidays: [Holiday], today: Date) {
  claim succeeds == spares_the_past(was, change, holidays, today)

  (old_days, new_days) =
    (calendar.charged(was.days, holidays), calendar.charged(change.days, holidays))
  if swap.is_too_late(old_days, new_days, today) { fail calls.invalid(late_change) }
}

fn still_waiting(db: State, theirs: Ledger, seen: Seen<ShownRequest>) -> Request {
  claim if succeeds {
    result.status is :waiting and identical(theirs.requests.get(seen.value.id), some(result))
  }

  request = requests.as_seen(db, seen.value.person_id, theirs, seen)
  if request.status is not :waiting { fail calls.invalid("That request has already been decided.") }
  request
}
