// Mail about waiting requests that an admin hands over to someone else.
import server/backend { Staff, Tx, User }
import ./access
import ./account { name_of }
import ./letters
import ./outbox { Letter, Line }
import ./readers
import ./state { State }

// Runs `reassign`, which may give these people's requests to someone else. Each one that's waiting
// is then mailed to those whom a new one would go to now, and wouldn't have before.
pub fn around<E>(
  staff: Staff,
  edit db: State,
  edit tx: Tx,
  person_ids: [Text],
  reassign: fn(edit State, edit Tx) fails E,
) {
  before = person_ids.map(id => Routing { person_id: id, reader_ids: readers.ids_for(db, tx, id) })
  reassign(edit db, edit tx)
  tell_new_readers(edit db, edit tx, User.of_staff(staff), before)
}

// Whom one person's requests go to.
type Routing { person_id: Text, reader_ids: List<Text> }

fn tell_new_readers(edit db: State, edit tx: Tx, admin: User, before: [Routing]) {
  claim identical(db, State { ..old db, outbox: db.outbox })

  for was in before {
    person_id = was.person_id
    waiting = waiting_letters(db, tx, admin, person_id)
    if waiting.is_empty() or tx.members.get(person_id)?.disabled != false { continue }
    for reader_id in readers.ids_for(db, tx, person_id).filter(id => not was.reader_ids.has(id)) {
      for letter in waiting {
        outbox.add(edit db, edit tx, Line { reader_id, person_id }, letter)
      }
    }
  }
}

// These are in the order that the requests were sent.
fn waiting_letters(db: State, tx: Tx, admin: User, person_id: Str) -> List<Letter> {
  theirs = access.ledger_of(db, admin, person_id)
  theirs.requests.keys().sorted().filter_map(id => {
    request = theirs.requests[id]
    if request.status is not :waiting { return none }
    name = name_of(db, person_id)
    was = theirs.replaced_by(request) else return letters.requested(name, request, tx.now)
    letters.changed(name, was, request, tx.now)
  })
}
