// Joining, signing in, and a user's own account.
import calls { Edit }
import error
import server/backend { Password, Session, User }
import ../share/joining { anyone_may_join }
import ./account_mail
import ./names
import ./roles
import ./roles { Role }
import ../share/spelling { is_plain, is_same_name }
import ./state { database, State }

pub type UserName = state.UserName

pub fn name_of(db: State, user_id: Str) -> Text { db.names.get(user_id) else "" }

fn own_name(db: State, user: User) -> UserName {
  db.names.get(user.id) else panic("every account is given a name")
}

const name_taken = "Another account has that name."

// Invited and disabled accounts count too.
pub fn is_name_taken(db: State, name: Str) -> Bool {
  db.names.all().to_list().any(((_, other)) => is_same_name(other, name))
}

// The board and the logbook show only names, so nobody may take another's. Anyone can keep or
// respell their own, even one that they share from before that rule.
pub fn set_name(edit db: State, user_id: Str, name: UserName) {
  names.check(name, saved: db.names.get(user_id))
  is_own = db.names.get(user_id) is some(own) and is_same_name(own, name)
  if not is_own and is_name_taken(db, name) { fail calls.invalid(name_taken) }

  db.names.put(user_id, name)
}

export query my_name(user: User, db: State) -> UserName { own_name(db, user) }

export mutation rename(user: User, edit db: State, change: Edit<UserName>) -> UserName {
  name = change.over(own_name(db, user))
  set_name(edit db, user.id, name)
  name
}

export query is_controller(user: User) -> Bool { roles.is_controller(user.role) }
export query is_admin(user: User) -> Bool { user.role >= Role.admin.rank() }

// The page calls this twice: the first call mails a code, and the second brings it. Without that, a
// stranger could take someone's address, and be given their records by staff who go by it. The
// function that's passed last runs in the transaction that adds the user. It can refuse them or
// save rows.
export mutation join(
  edit session: Session,
  name: UserName,
  email: Text,
  password: Password,
  code: Text?,
) by anyone {
  safe to repeat

  if not anyone_may_join { fail calls.forbidden("You need an invitation to join.") }
  account_mail.check_can_send()
  backend.sign_up_with_code(edit session, email, password, code, database, (draft, user) => {
    if not is_plain(name) { fail error.bad_request(names.not_plain) }
    if is_name_taken(draft.state, name) { fail error.bad_request(name_taken) }
    draft.state.names.insert(user.id, name)
  })
}

export mutation sign_in(edit session: Session, email: Text, password: Password) by anyone {
  safe to repeat

  backend.sign_in(edit session, email, password, database)
}

export mutation change_password(
  edit session: Session,
  user: User,
  old_password: Password,
  new_password: Password,
) {
  backend.change_password(edit session, user, old_password, new_password, database, (_, _) => {})
}
