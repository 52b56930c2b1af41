// Joining, signing in, and a user's own account.
import calls { Edit }
import server/backend { Password, Session, User }
import server/private_rows { Private }
import ../share/joining { anyone_may_join }
import ./access
import ./account_mail
import ./blanks
import ./state { database, State }

pub type UserName = state.UserName

pub data Me { name: UserName, is_editor: Bool }

export query me(user: User, db: State) -> Me {
  Me { name: own_name(db, user), is_editor: access.is_editor(user) }
}

export mutation rename(user: User, edit db: State, change: Edit<UserName>) -> UserName {
  name = change.over(own_name(db, user))
  blanks.check_name(name)
  db.names.put(user.id, Private(user.id, name))
  name
}

fn own_name(db: State, user: User) -> UserName {
  UserName.of(access.name_of(db, user, user.id)) else panic("every account is given a name")
}

// The page calls this twice: the first call mails a code, and the second brings it. Without that, a
// stranger could take someone's address, and be given their records by an editor who goes by it.
// The function that's passed last runs in the transaction that adds the user. It can refuse them or
// save rows.
export mutation join(
  edit session: Session,
  name: UserName,
  email: Text,
  password: Password,
  code: Text?,
) by anyone {
  safe to repeat

  if not anyone_may_join { fail calls.forbidden("You need an invitation to join.") }
  blanks.check_name(name)
  account_mail.check_can_send()
  backend.sign_up_with_code(edit session, email, password, code, database, (draft, user) => {
    draft.state.names.insert(user.id, Private(user.id, name))
  })
}

export mutation sign_in(edit session: Session, email: Text, password: Password) by anyone {
  safe to repeat

  backend.sign_in(edit session, email, password, database)
}

export mutation change_password(
  edit session: Session,
  user: User,
  old_password: Password,
  new_password: Password,
) {
  backend.change_password(edit session, user, old_password, new_password, database, (_, _) => {})
}
