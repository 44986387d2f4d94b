// What admins do to someone's allowance.
import calls
import time
import server/backend { Staff, Tx }
import server/private_rows { Private }
import ../share/allowance { Allowance, Opening, Terms }
import ./ledger { Ledger }
import ./state { State }

export mutation set_up(
  _: Staff,
  edit db: State,
  edit tx: Tx,
  person_id: Text,
  opening: Opening,
  terms: Terms,
) {
  if not db.names.has(person_id) {
    fail calls.not_found("That person's account has been deleted.")
  }

  if db.ledgers.has(person_id) { fail calls.invalid("Their leave has already been set up.") }
  given = Allowance { opened: time.date(tx.now), opening, first_terms: terms }
  db.ledgers.insert(person_id, Private(person_id, Ledger { allowance: given }))
}
