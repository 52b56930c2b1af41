// A *move* gives a book a later ready week, a longer rewrite or a new length, so it can end sooner
// as well as later. This file previews one, and gives up the book's dates for the new ones.
import calls { Seen }
import server/backend { Now, Tx, User }
import ../share/plan { Length, Percent, Plan, Request, longest_rewritten }
import ../share/weeks { Week, week_of }
import ./access
import ./access { Action }
import ./history
import ./ledger
import ./offers
import ./planner
import ./planner { AlreadyRead, NoRoom, is_no_later }
import ./state { Booking, State }

// What's given up, and what's taken in its place.
pub data Move { from: Plan, to: Plan }

pub type MoveOffer = dates(Move) | refused(Text)

// Whether NOTES.md lets `user` give this book the plan `to`, as the calendar stands.
spec fn could_move(db: State, user: User, booking: Booking, to: Plan, this_week: Week) -> Bool {
  (was, asked) = (booking.plan.latest_request(), to.latest_request())
  action: Action = if asked.ready != was.ready {
    :change_manuscript
  } else if asked.words == was.words {
    :extend_rewrite
  } else if this_week > booking.plan.first.end() {
    :resize_draft
  } else {
    :change_manuscript
  }

  access.may(user, booking, action, this_week)
    and (if action is :change_manuscript {
      to.rewritten_words is none
    } else {
      to.request.words == booking.plan.request.words
    })
    and to.rewritten_words != to.request.words
    and asked != was
    and asked.rewrite_weeks >= was.rewrite_weeks
    and (asked.ready == was.ready or asked.ready > max(was.ready, this_week))
    and planner.is_fair_move(
      booking.plan,
      to,
      ledger.room(db.loads, this_week, freeing: booking),
      this_week,
    )
}

// `request` has the book's latest length, or else a new one.
export query preview(user: User, db: State, now: Now, id: Text, request: Request) -> MoveOffer {
  claim succeeds
    == (db.bookings.row(id) is some(saved)
      and (saved.author_id == user.id or access.is_editor(user)))
  claim if succeeds and result is :dates(move) {
    db.bookings.row(id) is some(saved)
      and move.from == saved.plan
      and move.to.latest_request() == request
      and could_move(db, user, saved, move.to, week_of(now))
  }

  // Whatever length is entered, the second reading has room for its whole share. If that's a
  // rewritten draft's, the first reading is untouched.
  claim if succeeds and result is :dates(move) {
    move.to.second.total() * 100 >= request.words * move.from.percent
      and (move.to.first.total() == request.words or move.to.first == move.from.first)
      and (move.to.rewritten_words is none or move.to.first == move.from.first)
  }

  // A second reading that's the right length, and still leaves the whole rewrite, stays as it is.
  claim if succeeds
      and result is :dates(move)
      and move.from.second.total() == move.to.second.total()
      and move.from.second.start > move.to.first.end() + request.rewrite_weeks {
    move.to.second == move.from.second
  }

  // A move is only refused if no plan would do, and a reading that's moved is no later than need
  // be.
  claim every other: Plan {
    if succeeds
        and db.bookings.row(id) is some(saved)
        and other.latest_request() == request
        and could_move(db, user, saved, other, week_of(now)) {
      result is :dates(move)
        and is_no_later(move.to.first, other.first)
        and (move.to.second == move.from.second or is_no_later(move.to.second, other.second))
    }
  }

  booking = access.booking(db, user, id)
  to = plan_for_move(db, user, booking, request, week_of(now)) catch refusal {
    return :refused(refusal.message)
  }

  :dates(Move { from: booking.plan, to })
}

// The move is worked out again, and only made if it's the one that was shown.
export mutation accept(user: User, edit db: State, edit tx: Tx, id: Text, seen: Seen<Move>) {
  claim db.bookings.differs_only_at(old db.bookings, id)
  claim if succeeds {
    db.bookings.row(id) is some(saved) and saved.plan == seen.value.to and not saved.is_canceled
  }

  claim succeeds
    == ((preview(user, old db, tx.now, id, seen.value.to.latest_request()) catch _ { :refused("") })
      == :dates(seen.value))

  // A new length alone changes no week that's over, and adds nothing to this one.
  spec was = seen.value.from.request
  spec asked = seen.value.to.request
  claim if succeeds and asked.ready == was.ready and asked.rewrite_weeks == was.rewrite_weeks {
    every week in 0..=week_of(tx.now) {
      db.load(week).booked == (old db).load(week).booked
        or (week == week_of(tx.now) and db.load(week).booked < (old db).load(week).booked)
    }
  }

  booking = access.booking(db, user, id)
  to = plan_for_move(db, user, booking, seen.value.to.latest_request(), week_of(tx.now))
  seen.check_unchanged(
    Move { from: booking.plan, to },
    "The calendar has just changed, so nothing was moved. Look over the dates again.",
  )

  moved = Booking { ..booking, plan: to }
  ledger.replace(edit db, id, moved)
  history.record(edit db.events, edit tx, id, moved, :moved)
}

fn plan_for_move(
  db: State,
  user: User,
  booking: Booking,
  request: Request,
  this_week: Week,
) -> Plan {
  // A move only takes room that's spare, or that the book already had.
  claim if succeeds {
    every week: Week {
      result.words_in(week) <= db.load(week).spare() + booking.words_in(week)
    }
  }

  booked = booking.plan
  action = action_for(booked, request, this_week)

  // Whoever may make any move may extend the rewrite, so the first test only chooses the reason. An
  // author whose second reading has begun is told that, whatever they asked for.
  access.permit(user, booking, :extend_rewrite, this_week)
  access.permit(user, booking, action, this_week)
  check_is_a_move(booked.latest_request(), request, this_week)

  manuscript_words = if action is :change_manuscript { request.words } else { booked.request.words }
  check_second_is_shorter(manuscript_words, request.words, booked.percent)
  planner.replan(
    booked,
    Request { ..request, words: manuscript_words },
    ledger.room(db.loads, this_week, freeing: booking),
    this_week,
    rewritten_words: if request.words == manuscript_words { none } else { request.words },
  ) catch refusal {
    fail calls.invalid(match refusal {
      NoRoom(shortage) => offers.explain(shortage)
      AlreadyRead(past) => "The weeks that are over already hold {past.words.with_commas()} words of this reading, so it has to have more than that."
    })
  }
}

// A later ready week means that the pages never came, so any length with it is the manuscript's.
fn action_for(booked: Plan, request: Request, this_week: Week) -> Action {
  if request.ready != booked.request.ready { return :change_manuscript }
  if request.words == booked.latest_request().words { return :extend_rewrite }
  if this_week > booked.first.end() { :resize_draft } else { :change_manuscript }
}

fn check_second_is_shorter(manuscript_words: Length, latest_words: Length, percent: Percent) {
  longest = longest_rewritten(manuscript_words, percent)
  if latest_words > longest {
    fail calls.invalid(
      "The second reading has to be shorter than the first, so the rewritten draft can have at most {longest.with_commas()} words."
    )
  }
}

fn check_is_a_move(current: Request, request: Request, this_week: Week) {
  if request == current {
    fail calls.invalid("That's the plan that this book already has.")
  }

  if request.rewrite_weeks < current.rewrite_weeks {
    fail calls.invalid(
      "A rewrite is never shortened. Ask for at least {current.rewrite_weeks.with_noun("week", "weeks")}."
    )
  }

  if request.ready < current.ready { fail calls.invalid("A delivery can only be moved later.") }
  if request.ready != current.ready { offers.check_ready(request.ready, this_week) }
}
