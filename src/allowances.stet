// What admins do to someone's allowance.
import calls
import server/backend { Staff, Tx }
import ../share/allowance { Allowance, Opening, Terms }
import ../share/calendar { Week }
import ./ledger { Ledger }
import ./roles { Role }
import ./state { State }

// With no supervisor, a person's requests go to the admins alone.
pub data Arrangement { terms: Terms, week: Week, supervisor_id: Text? }

export mutation set_up(
  _: Staff,
  edit db: State,
  edit tx: Tx,
  person_id: Text,
  arrangement: Arrangement,
  opening: Opening,
) {
  if not db.names.has(person_id) {
    fail calls.not_found("That person's account has been deleted.")
  }

  if db.ledgers.has(person_id) { fail calls.invalid("Their leave has already been set up.") }
  given = Allowance { opened: db.today(tx.now), opening, first_terms: arrangement.terms }
  db.put_ledger(person_id, Ledger { allowance: given, week: arrangement.week })
  set_supervisor(edit db, tx, person_id, arrangement.supervisor_id)
}

fn set_supervisor(edit db: State, tx: Tx, person_id: Str, supervisor_id: Text?) {
  id = supervisor_id else return db.supervisors.remove(person_id)
  if id == person_id { fail calls.invalid("Nobody can be their own supervisor.") }
  can_supervise = tx.members.get(id) is some(member)
    and member.role >= Role.supervisor.rank()
    and not member.disabled

  if not can_supervise { fail calls.invalid("That person isn't a supervisor.") }
  db.supervisors.put(person_id, id)
}
