// The record of who booked, moved, canceled or restored each book, and when.
import server/backend { Staff, Tx, User }
import ../share/weeks { Week }
import ./access
import ./notices
import ./roles
import ./state { Booking, Event, EventKind, Events, State }

// `ready` and `last_week` are the book's dates as the change left them.
pub data Change {
  key id: Text,
  book_id: Text,
  title: Text,
  kind: EventKind,
  at: Moment,
  by: Text,
  ready: Week,
  last_week: Week,
}

// `booking` is as the change left it.
pub fn record(
  edit events: Events,
  edit tx: Tx,
  booking_id: Str,
  booking: Booking,
  kind: EventKind,
) {
  event = Event {
    booking_id,
    kind,
    at: tx.now,
    by_editor: tx.user_id != booking.author_id,
    ready: booking.plan.request.ready,
    last_week: booking.plan.second.end(),
  }

  if event.by_editor { notices.tell_author(edit tx, booking.author_id, booking_id) }
  id = tx.new_id()
  events.insert(id, event)
  if not roles.is_editor(tx.role) { notices.tell_editors(edit tx, id) }
}

// Newest first. A line goes by its position, since ids that are made together count upward, and so
// would tell an author how many other books the same time off has moved.
export query of_book(user: User, db: State, id: Text) -> List<Change> {
  _ = access.booking(db, user, id)
  newest = db.events.all_with_key(it => it.booking, id).reversed().limit(50).values()
  numbered = List.filled_by(newest.size, at => ("{at}", copy newest[at]))
  numbered.map(((position, event)) => shown(db, user, position, event))
}

export query latest(staff: Staff, db: State) -> List<Change> {
  newest = db.events.all().reversed().limit(5).to_list()
  newest.map(((key, event)) => shown(db, User.of_staff(staff), key, event))
}

fn shown(db: State, user: User, id: Str, event: Event) -> Change {
  Event { booking_id, kind, at, by_editor, ready, last_week } = event
  author_id = access.booking(db, user, booking_id).author_id
  Change {
    id,
    book_id: booking_id,
    title: access.manuscript(db, user, booking_id).title,
    kind,
    at,
    by: if by_editor { "the editor" } else { access.name_of(db, user, author_id) },
    ready,
    last_week,
  }
}
