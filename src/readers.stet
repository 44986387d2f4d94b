// Who is mailed when someone requests, changes or cancels leave.
import server/backend { Tx }
import ./access
import ./roles { Role }
import ./state { State }

pub fn ids_for(db: State, tx: Tx, person_id: Str) -> List<Text> {
  var ids = supervisor_or_admins(db, tx, person_id)
  if access.deputy_for(db, person_id) is some(id) and not ids.has(id) { ids.push(id) }
  ids
}

fn supervisor_or_admins(db: State, tx: Tx, person_id: Str) -> List<Text> {
  if db.supervisors.get(person_id) is some(id)
      and tx.members.get(id) is some(member)
      and access.may_be_mailed(db, member, person_id) {
    return [id]
  }

  tx.members.list().items
    .filter(it => it.role >= Role.admin.rank() and it.id != person_id)
    .map(it => it.id)
}
