// Queues the mail about each thing that happens to leave, in the same save. letters.stet has its
// words, readers.stet says who gets it, and outbox.stet sends it.
import server/backend { Tx }
import ./account { name_of }
import ./ledger { Ledger, Request }
import ./letters
import ./outbox { Letter, Line }
import ./readers
import ./state { State }

pub fn requested(edit db: State, edit tx: Tx, person_id: Str, request: Request) {
  letter = letters.requested(name_of(db, person_id), request, tx.now)
  tell_readers(edit db, edit tx, person_id, letter)
}

pub fn changed(edit db: State, edit tx: Tx, person_id: Str, was: Request, change: Request) {
  letter = letters.changed(name_of(db, person_id), was, change, tx.now)
  tell_readers(edit db, edit tx, person_id, letter)
}

pub fn canceled(edit db: State, edit tx: Tx, person_id: Str, request: Request) {
  letter = letters.canceled(name_of(db, person_id), request, db.today(tx.now), tx.now)
  tell_readers(edit db, edit tx, person_id, letter)
}

pub fn decided(edit db: State, edit tx: Tx, person_id: Str, theirs: Ledger, request: Request) {
  claim identical(db, State { ..old db, outbox: db.outbox })

  letter = letters.decided(theirs, request, tx.now)
  outbox.add(edit db, edit tx, Line { reader_id: person_id, person_id }, letter)
}

fn tell_readers(edit db: State, edit tx: Tx, person_id: Str, letter: Letter) {
  claim identical(db, State { ..old db, outbox: db.outbox })

  for reader_id in readers.ids_for(db, tx, person_id) {
    outbox.add(edit db, edit tx, Line { reader_id, person_id }, letter)
  }
}
