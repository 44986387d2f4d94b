// What admins do to other people's accounts, including each other's. Nobody can demote or disable
// their own, so an admin is always left.
//
// Nothing here sets a password or an address, since whoever can do that can sign in as anyone, and
// read what's private to them. People choose their own passwords, by a link that's mailed to them.
import calls { Edit }
import fields
import server/backend { After, Staff, Tx, User }
import server/members
import server/password_reset
import ./access
import ./account { NewName, UserName }
import ./account_mail
import ./handover
import ./roles { Role }
import ./state { database, State }

// If the role went to whoever joined first, a stranger could take over a new server. If no admin
// can sign in, a new ADMIN_EMAIL adds another, who can then disable the old ones.
pub fn add_first_admin() {
  members.add_admin_from_env_with(
    "ADMIN_EMAIL",
    "ADMIN_PASSWORD",
    database,
    Role.admin.rank(),
    (draft, admin) => { draft.state.names.insert(admin.id, "Admin") },
  )
}

pub data Person {
  key id: Text,
  name: Text,
  email: Text,
  role: Role,
  is_invited: Bool,
  is_disabled: Bool,
  may_change: Bool,
  is_set_up: Bool,
  supervisor: Text?,
  deputy: Text?,
  deputy_id: Text?,
}

pub Person is fields.Fields

export query list(staff: Staff) -> List<Person> {
  db = database.state()
  database.members().list().items.map(member => Person {
    id: member.id,
    name: account.name_of(db, member.id),
    email: member.name,
    role: roles.with_rank(member.role),
    is_invited: member.invited,
    is_disabled: member.disabled,
    may_change: member.id != staff.id,
    is_set_up: db.ledgers.has(member.id),
    supervisor: db.supervisors.get(member.id).map(id => account.name_of(db, id)),
    deputy: db.deputies.get(member.id).map(id => account.name_of(db, id)),
    deputy_id: db.deputies.get(member.id),
  })
}

// `kept_role` is none unless they had already been invited.
pub data Invitee { id: Text, kept_role: Role? }

// Adds a member, and mails them a link. Until they've used it, inviting them again only sends a new
// one. Checking the mail settings needs a port, which a transaction can't use. So this returns
// `After`, and Invitation's `save` is the transaction.
export mutation invite(
  _: Staff,
  name: NewName,
  email: Text,
  role: Role,
) -> After<Invitation, Invitee> {
  account_mail.check_can_send()
  After(Invitation { name, email, role })
}

data Invitation { name: NewName, email: Text, role: Role }

Invitation is backend.Change {
  fn save(self, staff: Staff, edit db: State, edit tx: Tx) -> Invitee {
    claim if succeeds and @role is :employee and result.kept_role is none {
      is_in_no_pair(db, result.id)
    }

    // Someone who has been invited before is left as they were.
    claim if succeeds and (old db).names.has(result.id) { identical(db, old db) }

    member = password_reset.invite(edit tx, @email, members.as_staff(staff), database)
    if db.names.has(member.id) {
      return Invitee { id: member.id, kept_role: roles.with_rank(member.role) }
    }

    give_role(staff, edit db, edit tx, member.id, @role)
    db.names.put(member.id, @name)
    Invitee { id: member.id, kept_role: none }
  }
}

// Removes someone who hasn't accepted, which ends their link and frees their address.
export mutation withdraw(staff: Staff, edit db: State, edit tx: Tx, id: Text) {
  claim if succeeds { is_in_no_pair(db, id) }

  members.withdraw_invitation(edit tx, id, members.as_staff(staff), database)
  if db.ledgers.has(id) and not access.ledger_of(db, User.of_staff(staff), id).requests.is_empty() {
    panic("someone who has never signed in has no requests")
  }

  db.names.remove(id)
  db.ledgers.remove(id)
  db.supervisors.remove(id)
  step_down(edit db, id)
}

export mutation rename(_: Staff, edit db: State, id: Text, change: Edit<UserName>) -> UserName {
  account.set_name(edit db, id, change)
}

export mutation set_role(staff: Staff, edit db: State, edit tx: Tx, id: Text, role: Role) {
  claim if succeeds and role is :employee { is_in_no_pair(db, id) }

  give_role(staff, edit db, edit tx, id, role)
}

fn give_role(staff: Staff, edit db: State, edit tx: Tx, id: Str, role: Role) {
  handover.around(staff, edit db, edit tx, team_of(db, id), (draft, draft_tx) => {
    members.set_role(edit draft_tx, id, role.rank(), members.as_staff(staff), database)
    if role is :employee { step_down(edit draft, id) }
  })
}

// For someone who has left. They're signed out and can't sign in, and their rows stay.
export mutation set_disabled(
  staff: Staff,
  edit db: State,
  edit tx: Tx,
  id: Text,
  is_disabled: Bool,
) {
  claim if succeeds and is_disabled { is_in_no_pair(db, id) }

  if is_disabled {
    handover.around(staff, edit db, edit tx, team_of(db, id), (draft, draft_tx) => {
      members.disable(edit draft_tx, id, members.as_staff(staff), database)
      step_down(edit draft, id)
    })
  } else {
    members.enable(edit tx, id, members.as_staff(staff), database)
  }
}

// Names or replaces this supervisor's deputy, or with none, removes them.
export mutation set_deputy(
  staff: Staff,
  edit db: State,
  edit tx: Tx,
  id: Text,
  change: Edit<Text?>,
) -> Text? {
  deputy_id = change.over(db.deputies.get(id)) else {
    db.deputies.remove(id)
    return none
  }

  if deputy_id == id { fail calls.invalid("Nobody can be their own deputy.") }
  if not access.can_supervise(tx, id) {
    fail calls.invalid("Only a supervisor or an admin who isn't disabled can have a deputy.")
  }

  if not access.can_supervise(tx, deputy_id) {
    fail calls.invalid("A deputy has to be a supervisor or an admin who isn't disabled.")
  }

  handover.around(staff, edit db, edit tx, team_of(db, id), (draft, _) => {
    draft.deputies.put(id, deputy_id)
  })

  deputy_id
}

// For someone who can no longer supervise. Nothing of this comes back if they can again.
fn step_down(edit db: State, id: Str) {
  claim is_in_no_pair(db, id)

  release_team(edit db, id)
  db.deputies.remove(id)
  for supervisor_id in db.deputies.all().keys() {
    if db.deputies.get(supervisor_id) == id { db.deputies.remove(supervisor_id) }
  }
}

// They have no deputy, and are nobody's.
spec fn is_in_no_pair(db: State, id: Str) -> Bool {
  db.deputies.row(id) is none and every other: Text { db.deputies.row(other) != id }
}

// Their team's requests then go to the admins, and don't wait for someone who can't decide them.
fn release_team(edit db: State, supervisor_id: Str) {
  for person_id in team_of(db, supervisor_id) { db.supervisors.remove(person_id) }
}

fn team_of(db: State, supervisor_id: Str) -> List<Text> {
  db.supervisors.all().keys().filter(id => db.supervisors.get(id) == supervisor_id)
}
