// Who may see and do what. Queries and mutations get their rows from these functions, and don't
// test the user themselves. An export that takes `Staff` is only for the editor.
import calls
import json { Json }
import server/backend { Staff, User }
import server/members { Members }
import server/private_rows { Private }
import ../share/stage { Stage }
import ../share/weeks { Week, week_of }
import ./roles
import ./state { Booking, Event, Manuscript, State }

pub fn is_editor(user: User) -> Bool { roles.is_editor(user.role) }

// This is the only way to look inside a private row, as a claim in main.stet says.
pub fn open<T>(user: User, stored: Private<T>) -> read T? {
  from stored

  claim if result is not none {
    stored.owner == user.id or user.role >= roles.Role.editor.rank()
  }

  stored.read(private_rows.read_as(if is_editor(user) { stored.owner } else { user.id }))
}

// Returns "" unless `user` is that person or the editor.
pub fn name_of(db: State, user: User, person_id: Str) -> Text {
  stored = db.names.get(person_id) else return ""
  open(user, stored) else ""
}

// Only an editor is shown an address.
pub fn author_email(_: Staff, db: State, accounts: Members, booking_id: Str) -> Text {
  found = db.bookings.get(booking_id) else fail no_such_book()
  accounts.get(found.author_id)?.name else panic("only an unused invitation is ever removed")
}

pub fn own_booking_ids(db: State, user: User) -> List<Text> {
  db.bookings.all_with_key(it => it.author, user.id).keys()
}

// Another author gets the same answer as for a book that doesn't exist.
pub fn booking(db: State, user: User, id: Str) -> Booking {
  claim succeeds
    == (db.bookings.row(id) is some(saved) and (saved.author_id == user.id or is_editor(user)))
  claim if succeeds { db.bookings.row(id) == result }

  if db.bookings.get(id) is some(found) and (found.author_id == user.id or is_editor(user)) {
    return found
  }

  fail no_such_book()
}

pub fn manuscript(db: State, user: User, id: Str) -> Manuscript {
  stored = db.manuscripts.get(id) else fail no_such_book()
  open(user, stored) else fail no_such_book()
}

fn no_such_book() -> calls.CallError { calls.not_found("We can't find that book.") }

pub type Action =
  | change_manuscript  // a later ready week, or a new length before the first reading is over
  | extend_rewrite
  | resize_draft  // a new length after that
  | cancel
  | rename

// A book's reply lists its actions, and callers know the first by this name.
pub Action is Json { change_manuscript as "delay_manuscript" }

// What NOTES.md lets someone do with a book that they may see. It goes by the dates and not by
// stages, so that a slip in `timing_rules` or in `stage_of` would show.
pub spec fn may(user: User, booking: Booking, action: Action, this_week: Week) -> Bool {
  (plan, by_editor) = (booking.plan, user.role >= roles.Role.editor.rank())
  match action {
    :change_manuscript => not booking.is_canceled and (by_editor or this_week < plan.first.start)
    :extend_rewrite => not booking.is_canceled and (by_editor or this_week < plan.second.start)
    :resize_draft => not booking.is_canceled
      and this_week > plan.first.end()
      and (if by_editor { this_week <= plan.second.end() } else { this_week < plan.second.start })
    :cancel => not booking.is_canceled and this_week <= plan.second.end()
    :rename => booking.author_id == user.id
  }
}

// For a booking that `user` may see. The page is sent these answers, so it only offers what the
// server would allow.
pub fn allowed(user: User, booking: Booking, this_week: Week) -> List<Action> {
  claim every action: Action { result.has(action) == may(user, booking, action, this_week) }

  Action.all.filter(action => refusal(user, booking, action, this_week) is none)
}

pub fn permit(user: User, booking: Booking, action: Action, this_week: Week) {
  claim succeeds == may(user, booking, action, this_week)

  if refusal(user, booking, action, this_week) is some(reason) { fail calls.forbidden(reason) }
}

fn refusal(user: User, booking: Booking, action: Action, this_week: Week) -> Str? {
  if action is :rename and booking.author_id != user.id {
    return "Only its author can change a book's title or note."
  }

  timing_rules(action, booking.stage(this_week), is_editor(user))
}

// The first row that matches wins.
table timing_rules(action: Action, stage: Stage, by_editor: Bool) -> Str? {
  :rename            | _                            | _    => none
  _                  | :canceled                    | _    => "This book has been canceled."
  :cancel            | :finished                    | _    => "Both readings are over, so there's nothing to cancel."
  :cancel            | _                            | _    => none
  :resize_draft      | :finished                    | _    => "Both readings are over, so it's too late for a new length."
  :resize_draft      | :waiting or :first_reading   | _    => "There's no rewritten draft until the first reading is over."
  _                  | _                            | true => none
  _                  | :waiting                     | _    => none
  :change_manuscript | _                            | _    => "The first reading has begun, so only the editor can move it."
  :extend_rewrite    | :first_reading or :rewriting | _    => none
  :resize_draft      | :rewriting                   | _    => none
  _                  | _                            | _    => "The second reading has begun, so only the editor can move it."
}

// Restoring goes by the history too, which only a book's own page reads, so it isn't an Action.
// `cancellation` is the book's latest. This leaves out whether there's room.
pub spec fn may_restore(
  user: User,
  booking: Booking,
  cancellation: Event?,
  this_week: Week,
) -> Bool {
  booking.is_canceled
    and this_week <= booking.plan.second.end()
    and cancellation is some(event)
    and (user.role >= roles.Role.editor.rank() or not event.by_editor)
    and every week: Week {
      if week_of(event.at) < week <= this_week { booking.plan.words_in(week) == 0 }
    }
}

pub fn restore_refusal(
  user: User,
  booking: Booking,
  cancellation: Event?,
  this_week: Week,
) -> Str? {
  claim (result is none) == may_restore(user, booking, cancellation, this_week)

  (true, some(event)) = (booking.is_canceled, cancellation) else return "This book isn't canceled."
  if this_week > booking.plan.second.end() {
    return "The second reading's last week is over, so it's too late to restore this book."
  }

  if booking.plan.has_words_between(week_of(event.at), this_week) {
    return "One of its reading weeks began while this book was canceled, so it's too late to restore it."
  }

  if event.by_editor and not is_editor(user) {
    return "The editor canceled this book, so only she can restore it."
  }

  none
}
