// The books that have been booked, as their author and the editor see them.
import calls { Edit, Seen }
import server/backend { Now, Tx, User }
import server/private_rows { Private }
import ../share/plan { Plan }
import ../share/stage { Stage }
import ../share/weeks
import ../share/weeks { Week, week_of }
import ./access
import ./access { Action }
import ./blanks
import ./history
import ./ledger
import ./state { Booking, Manuscript, Note, State, Title, latest_cancellation }

pub data Details { title: Title, note: Note }

pub data Book {
  key id: Text,
  details: Details,
  author: Text,
  plan: Plan,
  stage: Stage,
  this_week: Week,
  allowed: List<Action>,
}

// The user's own books, with the one that starts soonest first.
export query mine(user: User, db: State, now: Now) -> List<Book> {
  access.own_booking_ids(db, user)
    .map(id => shown(db, user, id, week_of(now)))
    .sorted_by(book => book.plan.first.start)
}

export query one(user: User, db: State, now: Now, id: Text) -> Book {
  shown(db, user, id, week_of(now))
}

export mutation rename(
  user: User,
  edit db: State,
  edit tx: Tx,
  id: Text,
  change: Edit<Details>,
) -> Details {
  claim identical(db.bookings, old db.bookings)

  access.permit(user, access.booking(db, user, id), :rename, week_of(tx.now))
  saved = details_of(db, user, id)
  details = change.over(saved)
  if details.title != saved.title { blanks.check_title(details.title) }
  db.manuscripts.put(id, Private(user.id, Manuscript { title: details.title, note: details.note }))
  details
}

// The book stays on record, but holds no words. Nobody else is moved into the room that it leaves.
export mutation cancel(user: User, edit db: State, edit tx: Tx, id: Text, seen: Seen<Plan>) {
  claim db.bookings.differs_only_at(old db.bookings, id)
  claim succeeds
    == ((old db).bookings.row(id) is some(saved)
      and (saved.author_id == user.id or access.is_editor(user))
      and access.may(user, saved, :cancel, week_of(tx.now))
      and saved.plan == seen.value)
  claim if succeeds {
    db.bookings.row(id) is some(saved) and saved.is_canceled and saved.plan == seen.value
  }

  // All of its words are given back, and no others.
  claim if succeeds {
    every week: Week {
      db.load(week).booked == (old db).load(week).booked - seen.value.words_in(week)
    }
  }

  booking = access.booking(db, user, id)
  access.permit(user, booking, :cancel, week_of(tx.now))
  seen.check_unchanged(booking.plan, "This book's dates have just changed, so it wasn't canceled.")
  canceled = Booking { ..booking, is_canceled: true }
  ledger.replace(edit db, id, canceled)
  history.record(edit db.events, edit tx, id, canceled, :canceled)
}

pub type RestoreOffer = not_canceled | offered | refused(Text)

// A book is offered even if its room has gone, since that can come back.
export query restore_offer(user: User, db: State, now: Now, id: Text) -> RestoreOffer {
  claim (succeeds and result is :offered)
    == (db.bookings.row(id) is some(saved)
      and (saved.author_id == user.id or access.is_editor(user))
      and access.may_restore(user, saved, latest_cancellation(db.events, id), week_of(now)))

  booking = access.booking(db, user, id)
  if not booking.is_canceled { return :not_canceled }
  match access.restore_refusal(user, booking, latest_cancellation(db.events, id), week_of(now)) {
    some(reason) => :refused(reason)
    none => :offered
  }
}

// The book gets back just the words that it had, or stays canceled. Nobody is moved to make room.
export mutation restore(user: User, edit db: State, edit tx: Tx, id: Text, seen: Seen<Plan>) {
  spec cancellation = latest_cancellation((old db).events, id)
  claim db.bookings.differs_only_at(old db.bookings, id)
  claim identical(db.manuscripts, old db.manuscripts)
  claim succeeds
    == ((old db).bookings.row(id) is some(saved)
      and (saved.author_id == user.id or access.is_editor(user))
      and access.may_restore(user, saved, cancellation, week_of(tx.now))
      and saved.plan == seen.value
      and every week: Week {
        (old db).load(week).booked + saved.plan.words_in(week) <= (old db).load(week).capacity
      })

  claim if succeeds {
    db.bookings.row(id) is some(saved) and not saved.is_canceled and saved.plan == seen.value
  }

  // It takes back all of its words and no others, and no week's capacity is raised to fit them.
  claim if succeeds {
    every week: Week {
      db.load(week).booked == (old db).load(week).booked + seen.value.words_in(week)
        and db.load(week).booked <= (old db).load(week).capacity
    }
  }

  // The editor is never handed words for a week that began without them.
  claim every week: Week {
    if succeeds and week <= week_of(tx.now) and db.load(week).booked > (old db).load(week).booked {
      cancellation is some(event) and week <= week_of(event.at)
    }
  }

  booking = access.booking(db, user, id)
  if access.restore_refusal(user, booking, latest_cancellation(db.events, id), week_of(tx.now))
      is some(reason) {
    fail calls.forbidden(reason)
  }

  seen.check_unchanged(booking.plan, "This book's dates have just changed, so it wasn't restored.")
  if ledger.first_short_week(db.loads, booking.plan) is some(week) {
    fail calls.invalid(
      "There's no longer room for this book in {weeks.describe(week)}, so it wasn't restored."
    )
  }

  restored = Booking { ..booking, is_canceled: false }
  ledger.replace(edit db, id, restored)
  history.record(edit db.events, edit tx, id, restored, :restored)
}

pub fn shown(db: State, user: User, id: Str, this_week: Week) -> Book {
  booking = access.booking(db, user, id)
  Book {
    id,
    details: details_of(db, user, id),
    author: access.name_of(db, user, booking.author_id),
    plan: booking.plan,
    stage: booking.stage(this_week),
    this_week,
    allowed: access.allowed(user, booking, this_week),
  }
}

fn details_of(db: State, user: User, id: Str) -> Details {
  Manuscript { title, note } = access.manuscript(db, user, id)
  Details { title, note }
}
