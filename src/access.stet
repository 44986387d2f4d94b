// Who may see and do what. Queries and mutations get their ledgers from these functions, and don't
// test the user themselves.
import server/backend { User }
import server/private_rows
import ./ledger { Ledger }
import ./roles { Role }
import ./state { State }

// This is the only way into a saved ledger. It gives none if the user may not see it.
pub fn find_ledger(db: State, user: User, person_id: Str) -> Ledger? {
  claim if result is not none { person_id == user.id or user.role >= Role.admin.rank() }

  if person_id != user.id and user.role < Role.admin.rank() { return none }
  stored = try db.ledgers.get(person_id)
  stored.read(private_rows.read_as(person_id))
}
