// Joining, signing in, and a user's own account.
import calls { Edit }
import json
import server/backend { Password, Session, User }
import ../share/joining { anyone_may_join }
import ../share/plain_text { is_plain }
import ./access
import ./account_mail
import ./roles { Role }
import ./state { database, State }

pub type UserName = state.UserName

// A name as it's entered. One that an earlier release saved may not be plain.
pub type NewName = UserName
  where is_plain(it), "A name can't have a line break or another control character."

pub fn name_of(db: State, user_id: Str) -> Text { db.names.get(user_id) else "" }

pub data Me { name: UserName, is_supervisor: Bool, is_admin: Bool, may_rename: Bool }

export query me(user: User, db: State) -> Me {
  Me {
    name: db.names.get(user.id) else panic("an account is saved with its name"),
    is_supervisor: user.role >= Role.supervisor.rank(),
    is_admin: user.role >= Role.admin.rank(),
    may_rename: access.may_rename_self(db, user),
  }
}

export mutation rename(user: User, edit db: State, change: Edit<UserName>) -> UserName {
  if not access.may_rename_self(db, user) {
    fail calls.forbidden("Your leave is set up, so only an admin can change your name.")
  }

  set_name(edit db, user.id, change)
}

// The Edit has the saved name in it too, so it can't be of a NewName.
pub fn set_name(edit db: State, person_id: Str, edited: Edit<UserName>) -> UserName {
  saved =
    db.names.get(person_id) else fail calls.not_found("That person's account has been deleted.")
  name = new_name(edited.over(saved))
  db.names.put(person_id, name)
  name
}

// This reads the name as a call's argument is read, so that it's refused in NewName's own words.
// `NewName.of` wouldn't give them.
fn new_name(typed: UserName) -> NewName {
  json.decode<NewName>(json.encode(typed)) catch refusal { fail calls.invalid("{refusal.reason}") }
}

// The page calls this twice: the first call mails a code, and the second brings it. Without that, a
// stranger could take someone's address, and be given their records by staff who go by it. The
// function that's passed last runs in the transaction that adds the user. It can refuse them or
// save rows.
export mutation join(
  edit session: Session,
  name: NewName,
  email: Text,
  password: Password,
  code: Text?,
) by anyone {
  safe to repeat

  if not anyone_may_join { fail calls.forbidden("You need an invitation to join.") }
  account_mail.check_can_send()
  backend.sign_up_with_code(edit session, email, password, code, database, (draft, user) => {
    draft.state.names.insert(user.id, name)
  })
}

export mutation sign_in(edit session: Session, email: Text, password: Password) by anyone {
  safe to repeat

  backend.sign_in(edit session, email, password, database)
}

export mutation change_password(
  edit session: Session,
  user: User,
  old_password: Password,
  new_password: Password,
) {
  backend.change_password(edit session, user, old_password, new_password, database, (_, _) => {})
}
