// Accepting and returning other people's requests.
import calls { Seen }
import server/backend { Tx, User }
import ../share/allowance { Reason }
import ./access
import ./account { name_of }
import ./ledger { Ledger, Request }
import ./notices
import ./requests { ShownRequest }
import ./state { State }

// `put_ledger` refuses this if the balance would go below zero, then or on any later date.
export mutation accept(user: User, edit db: State, edit tx: Tx, seen: Seen<ShownRequest>) {
  person_id = seen.value.person_id
  var theirs = access.ledger_to_decide(db, user, person_id)
  request = still_waiting(db, theirs, seen)
  if request.first() < db.today(tx.now) {
    fail calls.invalid("Its first day has passed, so it can only be returned.")
  }

  decided = Request { ..request, status: :accepted, decided_by: name_of(db, user.id) }

  theirs.requests[seen.value.id] = decided
  db.put_ledger(person_id, theirs)
  notices.decided(edit tx, person_id, decided)
}

export mutation send_back(
  user: User,
  edit db: State,
  edit tx: Tx,
  seen: Seen<ShownRequest>,
  reason: Reason,
) {
  person_id = seen.value.person_id
  var theirs = access.ledger_to_decide(db, user, person_id)
  request = still_waiting(db, theirs, seen)
  decided = Request { ..request, status: :returned, decided_by: name_of(db, user.id), reason }

  theirs.requests[seen.value.id] = decided
  db.put_ledger(person_id, theirs)
  notices.decided(edit tx, person_id, decided)
}

fn still_waiting(db: State, theirs: Ledger, seen: Seen<ShownRequest>) -> Request {
  request = requests.as_seen(db, seen.value.person_id, theirs, seen)
  if request.status is not :waiting { fail calls.invalid("That request has already been decided.") }
  request
}
