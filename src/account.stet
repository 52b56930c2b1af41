// Signing in, and a user's own account. Accounts are made by invitation, in people.stet.
import calls { Edit }
import server/backend { Password, Session, User }
import server/private_rows { Private }
import ./access
import ./blanks
import ./state { database, State }

pub type UserName = state.UserName

pub data Me { name: UserName, is_editor: Bool }

export query me(user: User, db: State) -> Me {
  Me { name: own_name(db, user), is_editor: access.is_editor(user) }
}

export mutation rename(user: User, edit db: State, change: Edit<UserName>) -> UserName {
  name = change.over(own_name(db, user))
  blanks.check_name(name)
  db.names.put(user.id, Private(user.id, name))
  name
}

fn own_name(db: State, user: User) -> UserName {
  UserName.of(access.name_of(db, user, user.id)) else panic("every account is given a name")
}

// The page never calls this. It's here so that anyone who calls it directly is told what they need.
export mutation join(
  edit _session: Session,
  name: UserName,
  email: Text,
  password: Password,
  code: Text?,
) by anyone {
  safe to repeat

  _ = (name, email, password, code)  // Without these, a call would be refused for its fields.
  fail calls.forbidden("You need an invitation to join.")
}

export mutation sign_in(edit session: Session, email: Text, password: Password) by anyone {
  safe to repeat

  backend.sign_in(edit session, email, password, database)
}

export mutation change_password(
  edit session: Session,
  user: User,
  old_password: Password,
  new_password: Password,
) {
  backend.change_password(edit session, user, old_password, new_password, database, (_, _) => {})
}
