// Who may see and do what. Queries and mutations get their ledgers from these functions, and don't
// test the user themselves.
import calls
import server/backend { Tx, User }
import server/members { Member }
import server/private_rows
import ./ledger { Ledger }
import ./roles { Role }
import ./state { State }

// Whether the user decides this person's requests.
pub fn oversees(db: State, user: User, person_id: Str) -> Bool {
  person_id != user.id and may_see(db, user.id, user.role, person_id)
}

// The deputy who decides this person's requests. A deputy who's on the team doesn't decide their
// own.
pub fn deputy_for(db: State, person_id: Str) -> Text? {
  deputy_id = try db.deputies.get(try db.supervisors.get(person_id))
  if deputy_id == person_id { none } else { deputy_id }
}

pub fn may_be_mailed(db: State, reader: Member, person_id: Str) -> Bool {
  not reader.disabled and not reader.invited and may_see(db, reader.id, reader.role, person_id)
}

fn may_see(db: State, id: Str, role: Int, person_id: Str) -> Bool {
  id == person_id
    or role >= Role.admin.rank()
    or (role >= Role.supervisor.rank() and is_on_team_of(db, id, person_id))
}

// Their own team, or one whose supervisor has them as a deputy.
fn is_on_team_of(db: State, id: Str, person_id: Str) -> Bool {
  supervisor_id = db.supervisors.get(person_id) else return false
  supervisor_id == id or db.deputies.get(supervisor_id) == id
}

// This is an export's only way into a saved ledger. It gives none if the user may not see it.
pub fn find_ledger(db: State, user: User, person_id: Str) -> Ledger? {
  claim if result is not none and person_id != user.id {
    user.role >= Role.admin.rank()
      or (user.role > Role.employee.rank()
        and db.supervisors.row(person_id) is some(supervisor_id)
        and (supervisor_id == user.id or db.deputies.row(supervisor_id) == user.id))
  }

  if not may_see(db, user.id, user.role, person_id) { return none }
  stored = try db.ledgers.get(person_id)
  stored.read(private_rows.read_as(person_id))
}

// The refusal is the same whether or not there's such a person.
pub fn ledger_of(db: State, user: User, person_id: Str) -> Ledger {
  find_ledger(db, user, person_id) else fail calls.not_found("That person isn't on your team.")
}

pub fn own_ledger(db: State, user: User) -> Ledger {
  find_ledger(db, user, user.id)
    else fail calls.forbidden("An admin has to set up your leave first.")
}

pub fn ledger_to_decide(db: State, user: User, person_id: Str) -> Ledger {
  if person_id == user.id {
    fail calls.forbidden("Someone else has to decide your own request.")
  }

  ledger_of(db, user, person_id)
}

pub fn may_rename_self(db: State, user: User) -> Bool {
  user.role >= Role.admin.rank() or not db.ledgers.has(user.id)
}

// Whether this account may be given a team, have a deputy or be one.
pub fn can_supervise(tx: Tx, id: Str) -> Bool {
  tx.members.get(id) is some(member)
    and member.role >= Role.supervisor.rank()
    and not member.disabled
}

pub fn check_supervises(user: User) {
  if user.role < Role.supervisor.rank() { fail calls.forbidden("That's only for supervisors.") }
}
