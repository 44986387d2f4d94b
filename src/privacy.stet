// Proves that someone's leave makes no difference to what an outsider is told about a balance.
// Nothing calls this. The team's lists and the mutations are left to the tests in access.tests.
import server/backend { Now, User }
import server/private_rows { Private }
import ./balances { Overview }
import ./ledger { Ledger }
import ./roles { Role }
import ./state { State }

pub type Question = mine | of_person(Text)

type Outcome<E> = replied(Overview?) | refused(E)

fn outcome<E>(ask: fn() -> Overview? fails E) -> Outcome<E> {
  :replied(ask() catch refusal { return :refused(refusal) })
}

fn answer(user: User, db: State, now: Now, question: Question) -> Overview? {
  match question {
    :mine => balances.mine(user, db, now)
    :of_person(id) => balances.of_person(user, db, now, id)
  }
}

// Replacing, adding or removing a person's ledger changes neither a reply nor a refusal.
pub fn hidden_leave_changes_no_answer(
  edit db: State,
  user: User,
  now: Now,
  question: Question,
  person_id: Text,
  other: Ledger?,
) -> ProofOnly<Bool> fails nothing {
  claim result

  // This doesn't call `access.oversees`, or a slip there would be in the rule too.
  may_see = user.id == person_id
    or user.role >= Role.admin.rank()
    or (user.role >= Role.supervisor.rank()
      and db.supervisors.get(person_id) is some(supervisor_id)
      and (supervisor_id == user.id or db.deputies.get(supervisor_id) == user.id))
  if may_see { return proof_only(true) }

  before = outcome(() => answer(user, db, now, question))
  if other is some(saved) {
    db.ledgers.put(person_id, Private(person_id, saved))
  } else {
    db.ledgers.remove(person_id)
  }

  after = outcome(() => answer(user, db, now, question))
  proof_only(identical(before, after))
}
