// Checks for `State.invariants` that each week's total is the sum of the bookings' words in it.
//
// A week whose row has changed is checked by that row. That leaves the *steady* weeks, in which a
// booking that has changed has or had words, though the total is the same.
import ../share/weeks { Week }
import ./state { Booking, State }

// Whether each week that a change has touched, by its row or by a booking, still has the right
// total.
pub fn are_all_right(before: State, after: State) -> Bool {
  // A start counts every row as new.
  claim if result and is_start(before, after) { after.is_valid() }

  known = steady_weeks_that_add_up(before, after)
  are_right = after.loads.all_changes(
    before.loads,
    (week, _, _) => week_adds_up(before, after, week),
  )
    and after.bookings.all_changes(before.bookings, (_, was, now) => {
      booking_is_counted(before, after, was, known)
        and booking_is_counted(before, after, now, known)
    })

  prove every week: Week {
    if are_right and is_start(before, after) { after.load(week).booked == after.words_booked(week) }
  } by {
    starts_right(before, after, week, known)
  }

  are_right
}

// Whether a week's total has changed by just as much as the bookings' words in it.
fn week_adds_up(before: State, after: State, week: Week) -> Bool {
  claim if after.bookings.has_same_origin(before.bookings) {
    result
      == (after.words_booked(week) - before.words_booked(week)
        == after.load(week).booked - before.load(week).booked)
  }

  after.bookings.total_change(before.bookings, booking => booking.words_in(week))
    == i128(after.load(week).booked - before.load(week).booked)
}

// Whether each steady week of one booking adds up. Checking a week reads every booking that has
// changed, and at a start or in time off that can be all of them, so it isn't repeated for the
// weeks that are `known` to be right.
fn booking_is_counted(before: State, after: State, touched: Booking?, known: Set<Week>) -> Bool {
  claim result == every week: Week {
    if touched is some(it) and not known.has(week) and is_steady_week_of(before, after, it, week) {
      week_adds_up(before, after, week)
    }
  }

  booking = touched else return true
  for week in booking.plan.first.start..=booking.plan.second.end() {
    if known.has(week) or not is_steady_week_of(before, after, booking, week) { continue }
    if not week_adds_up(before, after, week) { return false }
  }

  true
}

// Checks each steady week once, however many bookings share it.
fn steady_weeks_that_add_up(before: State, after: State) -> Set<Week> {
  claim every week in result { week_adds_up(before, after, week) }

  var weeks = Set<Week>()
  _ = after.bookings.all_changes(before.bookings, (_, was, now) => {
    collect_steady_weeks(edit weeks, before, after, was)
    collect_steady_weeks(edit weeks, before, after, now)
    true
  })

  weeks.retain(week => week_adds_up(before, after, week))
  weeks
}

fn collect_steady_weeks(edit weeks: Set<Week>, before: State, after: State, touched: Booking?) {
  booking = touched else return
  for week in booking.plan.first.start..=booking.plan.second.end() {
    if is_steady_week_of(before, after, booking, week) { weeks.add(week) }
  }
}

fn is_steady_week_of(before: State, after: State, booking: Booking, week: Week) -> Bool {
  booking.words_in(week) > 0 and after.load(week).booked == before.load(week).booked
}

spec fn is_start(empty: State, stored: State) -> Bool {
  empty.loads.contents().is_empty()
    and stored.loads.has_same_origin(empty.loads)
    and empty.bookings.contents().is_empty()
    and stored.bookings.has_same_origin(empty.bookings)
}

// A start checks each week that has a row, and any other in which a booking has words. That's
// enough, since the rest have neither words nor a total.
proof fn starts_right(empty: State, stored: State, week: Week, known: Set<Week>) {
  require every other in known { week_adds_up(empty, stored, other) }

  spec was_checked = is_start(empty, stored)
    and (stored.loads.row(week) is none or week_adds_up(empty, stored, week))
    and every id: Text {
      booking_is_counted(empty, stored, stored.bookings.row(id), known)
    }

  claim if was_checked { stored.load(week).booked == stored.words_booked(week) }

  if not was_checked { return }
  entries = stored.bookings.contents().entry_list()
  prove stored.words_booked(week) == entries.sum(entry => entry.value.words_in(week))
  if entries.find_where(entry => entry.value.words_in(week) > 0) is some(at) {
    prove booking_is_counted(empty, stored, stored.bookings.row(entries[at].key), known)
    prove week_adds_up(empty, stored, week)
  } else {
    sum_same(entries, entry => entry.value.words_in(week), _ => 0)
  }
}
