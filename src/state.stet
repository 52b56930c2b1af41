// What the server saves, and the rules that it follows. Rows are held in memory, and each change is
// synced to a log on disk before the reply is sent.
import server/members
import server/private_rows { Private }
import server/saved_state
import server/store
import ../share/plan { Words }
import ../share/weeks { Week }
import ./roles { Role }

// A form shows the message that follows each `where`.
pub type UserName = Text
  where not it.is_blank() and it.char_count() <= 100, "Enter a name of up to 100 characters."

// How many words the editor can read in one week, and how many of those are spoken for. An
// overfilled week can't be made, so it can't be saved.
pub data Load { capacity: Words = 0, booked: Int = 0 } where 0 <= booked <= capacity

pub type State {
  pub names: store.Table<Text, Private<UserName>> = store.Table(),  // by user id
  pub loads: store.Table<Week, Load> = store.Table(),
}

pub State is store.Tables

// A week that the editor hasn't entered has no room.
pub fn State.load(self, week: Week) -> Load { @loads.get(week) else Load {} }

pub const database = saved_state.Database<State>.new()

// Users sign in with an email address that they've shown is theirs. Their session is in a cookie.
pub const store_options: saved_state.Options = saved_state.Options {
  members: members.Options {
    token_transport: :cookie,
    names: :confirmed_emails,
    top_role: Role.editor.rank(),  // so that an editor's old account can be disabled from a new one
  },
}

pub State is saved_state.Stored {
  keeps_members = true
  keeps_jobs = true
  staff_role = Role.editor.rank()

  // This runs after every change, whichever mutation, job or sign-up made it. If a rule is broken,
  // nothing is saved.
  fn rules(before: State, after: State, edit tx: saved_state.Tx) {
    State { names, loads } = after
    is_editor = roles.is_editor(tx.role)

    only_own_name = names.all_changes(before.names, (member_id, _, _) => member_id == tx.user_id)
    tx.guard_rule("only the editor can set someone else's name", only_own_name or is_editor)

    same_capacities = loads.all_changes(before.loads, (week, _, _) => {
      after.load(week).capacity == before.load(week).capacity
    })

    kept_capacities =
      tx.keeps_rule("only the editor says how much she can read", same_capacities or is_editor)
    proved require kept_capacities
  }
}
