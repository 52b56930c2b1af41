// Who may see and do what. Queries and mutations get their rows from these functions, and don't
// test the user themselves. An export that takes `Staff` is only for the editor.
import server/backend { User }
import server/private_rows { Private }
import ./roles
import ./state { State }

pub fn is_editor(user: User) -> Bool { roles.is_editor(user.role) }

// This is the only way to look inside a private row, as a claim in main.stet says.
pub fn open<T>(user: User, stored: Private<T>) -> read T? {
  from stored

  claim if result is not none {
    stored.owner == user.id or user.role >= roles.Role.editor.rank()
  }

  stored.read(private_rows.read_as(if is_editor(user) { stored.owner } else { user.id }))
}

// Returns "" unless `user` is that person or the editor.
pub fn name_of(db: State, user: User, person_id: Str) -> Text {
  stored = db.names.get(person_id) else return ""
  open(user, stored) else ""
}
