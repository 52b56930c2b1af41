// Keeps each week's total in step with the bookings, and says what room that leaves. The
// functions with loops are only given the weeks, so privacy.stet can tell that no title sways them.
import ../share/plan { Plan }
import ../share/weeks { Week, last_week, weeks_ahead }
import ./planner { Room }
import ./queue { Capacities }
import ./state { Booking, Bookings, Load, Loads, State, load_in }

// What can still be booked in a week: all that's spare, in each of the 104 weeks after this one.
// The calendar stops short of `last_week`, which is in the year 9636.
pub spec fn open_words(loads: Loads, week: Week, this_week: Week, freeing: Booking?) -> Int {
  if week <= this_week or week > this_week + 104 or week == last_week { return 0 }
  spare = if loads.row(week) is some(load) { load.capacity - load.booked } else { 0 }
  spare + words_in(freeing, week)
}

// The spare room from next week on, since this one has begun. A book that's being moved passes
// itself as `freeing`, so that it can use its own weeks again.
pub fn room(loads: Loads, this_week: Week, freeing: Booking? = none) -> Room {
  claim result.start > this_week or result.by_week.is_empty()
  claim every week: Week {
    result.spare(week) <= load_in(loads, week).spare() + words_in(freeing, week)
  }

  claim every week: Week {
    result.spare(week) == open_words(loads, week, this_week, freeing)
  }

  start = min(this_week + 1, last_week)
  by_week = List.filled_by(min(weeks_ahead, last_week - start), ahead => {
    Size(load_in(loads, start + ahead).spare() + words_in(freeing, start + ahead))
  })

  Room { start, by_week }
}

// The first week that has too little to spare for `plan`. Unlike `room`, this counts the weeks that
// have begun, since a book that's restored takes back its words in those too.
pub fn first_short_week(loads: Loads, plan: Plan) -> Week? {
  claim (result is none) == every week: Week { plan.words_in(week) <= load_in(loads, week).spare() }

  for week in plan.first.start..=plan.second.end() {
    if plan.words_in(week) > load_in(loads, week).spare() { return week }
  }

  none
}

pub fn add(edit db: State, id: Str, take booking: Booking) {
  proved require every week: Week { booking.words_in(week) <= db.load(week).spare() }

  shift_words(edit db.loads, none, booking)
  db.bookings.insert(id, booking)
}

// A book's old words are given back and its new ones taken in one change, so there's never a moment
// when its author has no dates.
pub fn replace(edit db: State, id: Str, take booking: Booking) {
  proved require every week: Week {
    booking.words_in(week) <= db.load(week).spare() + words_in(db.bookings.row(id), week)
  }

  shift_words(edit db.loads, db.bookings.get(id), booking)
  db.bookings.put(id, booking)
}

// A book whose words are moved by time off.
pub data Slid { key id: Text, from: Plan, to: Plan }

// How many more words the books have in `week` than they had.
pub spec fn gain(books: [Slid], week: Week) -> Int {
  books.sum(book => book.to.words_in(week) - book.from.words_in(week))
}

// Whether each book is listed once, and holds the plan that it's moved from.
pub spec fn are_saved(db: State, books: [Slid]) -> Bool {
  (every book in books {
    db.bookings.row(book.id) is some(saved) and saved.plan == book.from and not saved.is_canceled
  })
    and every j in 0..books.size {
      every i in 0..j { books[i].id != books[j].id }
    }
}

// Whether just these books have changed, and only by taking their new plans.
pub spec fn has_moved(before: Bookings, after: Bookings, books: [Slid]) -> Bool {
  after.has_same_origin(before)
    and (every book in books {
      before.row(book.id) is some(saved)
        and after.row(book.id) == Booking { ..saved, plan: book.to }
    })
    and every id: Text {
      after.row(id) == before.row(id) or any book in books { book.id == id }
    }
}

// Gives the books their new plans, and the weeks their new capacities. The totals change once for
// all the books, since moving one at a time could overfill a week on the way.
pub fn slide(edit db: State, books: [Slid], capacities: Capacities) {
  proved require are_saved(db, books)
  proved require every book in books {
    every week: Week {
      if not (capacities.start <= week < capacities.end()) {
        book.to.words_in(week) == book.from.words_in(week)
      }
    }
  }

  proved require every week: Week {
    if capacities.start <= week < capacities.end() and db.loads.has(week) {
      capacities.entered(week) is not none
    }
  }

  claim has_moved(old db.bookings, db.bookings, books)
  claim every week: Week {
    db.words_booked(week) - (old db).words_booked(week)
      == db.load(week).booked - (old db).load(week).booked
  }

  claim every week: Week {
    if capacities.start <= week < capacities.end() {
      db.loads.row(week)?.capacity == capacities.entered(week)
    } else {
      db.loads.row(week) == (old db).loads.row(week)
    }
  }

  prove every week: Week {
    if not (capacities.start <= week < capacities.end()) { gain(books, week) == 0 }
  } by {
    if not (capacities.start <= week < capacities.end()) {
      sum_same(books, book => book.to.words_in(week) - book.from.words_in(week), _ => 0)
    }
  }

  for at, book in books {
    invariant has_moved(old db.bookings, db.bookings, books[..at])
    invariant every week: Week {
      db.words_booked(week) - (old db).words_booked(week) == gain(books[..at], week)
    }

    saved = db.bookings.get(book.id) else panic("a booking is never removed")
    db.bookings.put(book.id, Booking { ..saved, plan: book.to })
  }

  for week in capacities.start..capacities.end() {
    invariant every other: Week {
      if capacities.start <= other < week {
        db.loads.row(other)?.capacity == capacities.entered(other)
          and db.load(other).booked - (old db).load(other).booked == gain(books, other)
      } else {
        db.loads.row(other) == (old db).loads.row(other)
      }
    }

    entered = capacities.entered(week)
    gained = books.sum(book => book.to.words_in(week) - book.from.words_in(week))
    (capacity, booked) = (entered else 0, db.load(week).booked + gained)
    if booked > capacity { panic("the queue only slides into room that's there") }
    load = Load(capacity, booked)
    if entered is not none and db.loads.get(week) != load { db.loads.put(week, load) }
  }
}

fn shift_words(edit loads: Loads, previous: Booking?, booking: Booking) {
  proved require every week: Week {
    booking.words_in(week) <= load_in(loads, week).spare() + words_in(previous, week)
  }

  claim every week: Week {
    load_in(loads, week).capacity == load_in(old loads, week).capacity
      and load_in(loads, week).booked - load_in(old loads, week).booked
        == booking.words_in(week) - words_in(previous, week)
  }

  from = min(booking.plan.first.start, previous?.plan.first.start else last_week)
  through = max(booking.plan.second.end(), previous?.plan.second.end() else 0)
  for week in from..=through {
    invariant every other: Week {
      load_in(loads, other).capacity == load_in(old loads, other).capacity
        and load_in(loads, other).booked - load_in(old loads, other).booked
          == if other < week { booking.words_in(other) - words_in(previous, other) } else { 0 }
    }

    change = booking.words_in(week) - words_in(previous, week)
    if change == 0 { continue }
    load = load_in(loads, week)
    loads.put(week, Load(load.capacity, load.booked + change))
  }
}

fn words_in(booking: Booking?, week: Week) -> Int { booking?.words_in(week) else 0 }
