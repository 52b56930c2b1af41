// Finding dates for a new book, and booking them.
import calls { Seen }
import server/backend { Now, Tx, User }
import server/private_rows { Private }
import ../share/plan { Plan, Request }
import ../share/weeks
import ../share/weeks { Week, week_of }
import ./blanks
import ./books { Details }
import ./history
import ./ledger
import ./planner
import ./planner { NoRoom, Room, is_no_later }
import ./state { Booking, Manuscript, State }

pub type Offer = dates(Plan) | refused(Text)

// All that an author learns about the rest of the calendar.
pub data Availability { this_week: Week, room: Room, second_percent: Int }

export query availability(_: User, db: State, now: Now) -> Availability {
  this_week = week_of(now)
  Availability {
    this_week,
    room: ledger.room(db.loads, this_week),
    second_percent: db.second_percent,
  }
}

// Whether a new book could have this plan, as the calendar stands.
spec fn could_book(db: State, plan: Plan, this_week: Week) -> Bool {
  plan.request.ready > this_week
    and plan.percent == db.second_percent
    and plan.rewritten_words is none
    and every week: Week {
      plan.words_in(week) <= ledger.open_words(db.loads, week, this_week, none)
    }
}

export query preview(_: User, db: State, now: Now, request: Request) -> Offer {
  claim succeeds
  claim if succeeds and result is :dates(found) {
    found.request == request and could_book(db, found, week_of(now))
  }

  // An author is only refused if no plan would fit, and is never offered later dates than need be.
  claim every other: Plan {
    if other.request == request and could_book(db, other, week_of(now)) {
      succeeds
        and result is :dates(found)
        and is_no_later(found.first, other.first)
        and is_no_later(found.second, other.second)
    }
  }

  :dates(best_plan(db, request, week_of(now)) catch refusal { return :refused(refusal.message) })
}

// Returns the new book's id. `seen` comes from the browser, so the plan is worked out again, and
// only saved if it's the one that the author was shown.
export mutation book(
  user: User,
  edit db: State,
  edit tx: Tx,
  seen: Seen<Plan>,
  details: Details,
) -> Text {
  claim succeeds
    == (preview(user, old db, tx.now, seen.value.request) == :dates(seen.value)
      and blanks.is_visible(details.title))
  claim if succeeds {
    db.bookings.row(result)?.plan == seen.value and not (old db).bookings.has(result)
  }

  claim if succeeds {
    db.bookings.row(result) is some(saved)
      and saved.author_id == tx.user_id
      and not saved.is_canceled
  }

  claim if succeeds { db.bookings.differs_only_at(old db.bookings, result) }

  blanks.check_title(details.title)
  found = best_plan(db, seen.value.request, week_of(tx.now))
  seen.check_unchanged(
    found,
    "The calendar has just changed, so nothing was booked. Look over the new dates.",
  )

  id = tx.new_id()
  booking = Booking { author_id: tx.user_id, plan: found }
  ledger.add(edit db, id, booking)
  history.record(edit db.events, edit tx, id, booking, :booked)
  db.manuscripts.insert(id, Private(tx.user_id, Manuscript {
    title: details.title,
    note: details.note,
  }))

  id
}

fn best_plan(db: State, request: Request, this_week: Week) -> Plan {
  claim if succeeds {
    every week: Week { result.words_in(week) <= db.load(week).spare() }
  }

  check_ready(request.ready, this_week)
  planner.plan_both(request, db.second_percent, ledger.room(db.loads, this_week)) catch shortage {
    fail calls.invalid(explain(shortage))
  }
}

pub fn check_ready(ready: Week, this_week: Week) {
  if ready <= this_week {
    fail calls.invalid(
      "It's too late for {weeks.describe(ready)}. Choose a week that hasn't begun."
    )
  }
}

pub table explain(shortage: NoRoom) -> Str {
  :first  => "The editor's open weeks don't have room for the first reading."
  :second => "The first reading fits, but the editor's open weeks don't have room for the second after the rewrite."
}
