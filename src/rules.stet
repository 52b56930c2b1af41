// What `State.rules` asks of each booking that a change has touched. `was` is none for a new
// booking, and `now` would be none for one that was removed.
import ../share/plan { Reading }
import ../share/weeks { Week, week_of }
import ./state { Booking, Event, State }

// A booking is never removed or handed on, so this also protects one author's dates from another.
pub fn is_theirs_to_change(was: Booking?, now: Booking?, user_id: Str, is_editor: Bool) -> Bool {
  booking = now else return false
  previous = was else return booking.author_id == user_id
  booking.author_id == previous.author_id and (is_editor or previous.author_id == user_id)
}

pub fn keeps_rewrite(was: Booking?, now: Booking?) -> Bool {
  (some(previous), some(booking)) = (was, now) else return true
  booking.plan.request.rewrite_weeks >= previous.plan.request.rewrite_weeks
}

pub fn is_no_sooner(was: Booking?, now: Booking?) -> Bool {
  (some(previous), some(booking)) = (was, now) else return true
  booking.plan.request.ready >= previous.plan.request.ready
    and booking.plan.first.start >= previous.plan.first.start
    and booking.plan.second.start >= previous.plan.second.start
}

pub fn is_canceling(was: Booking?, now: Booking?) -> Bool {
  was?.is_canceled == false and now?.is_canceled == true
}

pub fn is_restoring(was: Booking?, now: Booking?) -> Bool { is_canceling(now, was) }

// The plan is the same as a book is canceled, while it's canceled and as it's restored.
pub fn keeps_canceled_dates(was: Booking?, now: Booking?) -> Bool {
  (some(previous), some(booking)) = (was, now) else return true
  booking.plan == previous.plan or not (previous.is_canceled or booking.is_canceled)
}

// Words that were in a week as it began aren't new to it, but any others would be.
pub fn has_missed_nothing(now: Booking?, cancellation: Event?, this_week: Week) -> Bool {
  (some(booking), some(event)) = (now, cancellation) else return false
  this_week <= booking.plan.second.end()
    and not booking.plan.has_words_between(week_of(event.at), this_week)
}

pub fn respects_the_past(was: Booking?, now: Booking?, this_week: Week, is_editor: Bool) -> Bool {
  booking = now else return true
  previous = was else return booking.plan.first.start > this_week
  may_become(previous.plan.first, booking.plan.first, this_week, is_editor)
    and may_become(previous.plan.second, booking.plan.second, this_week, is_editor)
}

// The editor can move a reading whose week has come, since she knows if the pages never arrived. Or
// she can change the rest of it, by taking time off or giving a new length.
fn may_become(was: Reading, now: Reading, this_week: Week, is_editor: Bool) -> Bool {
  now == was
    or (now.start > this_week and (is_editor or was.start > this_week))
    or (is_editor and this_week <= was.end() and keeps_its_past(was, now, this_week))
}

// It has the same words in each week that's over, and no more in this one.
fn keeps_its_past(was: Reading, now: Reading, this_week: Week) -> Bool {
  claim result
    == ((every week: Week {
      if week < this_week { now.words_in(week) == was.words_in(week) }
    }) and now.words_in(this_week) <= was.words_in(this_week))

  for week in min(was.start, now.start)..this_week {
    if now.words_in(week) != was.words_in(week) { return false }
  }

  now.words_in(this_week) <= was.words_in(this_week)
}

// Only a later ready week says that the pages never came, or a rewrite that outgrows its gap that
// the new draft didn't. Otherwise each week that's over has been read. Without a later ready week,
// a first reading that's over has been done, and a book that's finished has no more words to read.
pub fn keeps_what_was_read(was: Booking?, now: Booking?, this_week: Week) -> Bool {
  (some(previous), some(booking)) = (was, now) else return true
  (from, to) = (previous.plan, booking.plan)
  if to.request.ready > from.request.ready { return true }
  keeps_its_past(from.first, to.first, this_week)
    and (keeps_its_past(from.second, to.second, this_week) or to.request.rewrite_weeks > from.gap())
    and (this_week <= from.first.end() or to.first == from.first)
    and (this_week <= from.second.end() or to.second.total() == from.second.total())
}

// Whether each week that a change has touched, by its row or by a booking, still has the right
// total.
pub fn totals_are_right(before: State, after: State) -> Bool {
  // A start counts every row as new.
  claim if result and is_start(before, after) { after.is_valid() }

  known = same_totals_found_right(before, after)
  are_right = after.loads.all_changes(
    before.loads,
    (week, _, _) => total_follows(before, after, week),
  )
    and after.bookings.all_changes(before.bookings, (_, was, now) => {
      totals_follow(before, after, was, known) and totals_follow(before, after, now, known)
    })

  prove every week: Week {
    if are_right and is_start(before, after) { after.load(week).booked == after.words_booked(week) }
  } by {
    starts_right(before, after, week, known)
  }

  are_right
}

// Whether a week's total has changed by just as much as the bookings' words in it.
fn total_follows(before: State, after: State, week: Week) -> Bool {
  claim if after.bookings.has_same_origin(before.bookings) {
    result
      == (after.words_booked(week) - before.words_booked(week)
        == after.load(week).booked - before.load(week).booked)
  }

  after.bookings.total_change(before.bookings, booking => booking.words_in(week))
    == i128(after.load(week).booked - before.load(week).booked)
}

// The same, for each week of one booking whose total hasn't changed. Any other is checked by its
// row. Each check reads every booking that has changed, and at a start or in time off that can be
// all of them, so it isn't repeated for the weeks that are `known` to be right.
fn totals_follow(before: State, after: State, touched: Booking?, known: Set<Week>) -> Bool {
  claim result == every week: Week {
    if touched is some(it)
        and not known.has(week)
        and has_words_but_same_total(before, after, it, week) {
      total_follows(before, after, week)
    }
  }

  booking = touched else return true
  for week in booking.plan.first.start..=booking.plan.second.end() {
    if known.has(week) or not has_words_but_same_total(before, after, booking, week) { continue }
    if not total_follows(before, after, week) { return false }
  }

  true
}

// Checks once each week that `totals_follow` would ask about, and returns those that pass.
fn same_totals_found_right(before: State, after: State) -> Set<Week> {
  claim every week in result { total_follows(before, after, week) }

  var weeks = Set<Week>()
  _ = after.bookings.all_changes(before.bookings, (_, was, now) => {
    add_same_totals(edit weeks, before, after, was)
    add_same_totals(edit weeks, before, after, now)
    true
  })

  weeks.retain(week => total_follows(before, after, week))
  weeks
}

fn add_same_totals(edit weeks: Set<Week>, before: State, after: State, touched: Booking?) {
  booking = touched else return
  for week in booking.plan.first.start..=booking.plan.second.end() {
    if has_words_but_same_total(before, after, booking, week) { weeks.add(week) }
  }
}

fn has_words_but_same_total(before: State, after: State, booking: Booking, week: Week) -> Bool {
  booking.words_in(week) > 0 and after.load(week).booked == before.load(week).booked
}

spec fn is_start(empty: State, stored: State) -> Bool {
  empty.loads.contents().is_empty()
    and stored.loads.has_same_origin(empty.loads)
    and empty.bookings.contents().is_empty()
    and stored.bookings.has_same_origin(empty.bookings)
}

// A start checks each week that has a row, and any other in which a booking has words. That's
// enough, since the rest have neither words nor a total.
proof fn starts_right(empty: State, stored: State, week: Week, known: Set<Week>) {
  require every other in known { total_follows(empty, stored, other) }

  spec was_checked = is_start(empty, stored)
    and (stored.loads.row(week) is none or total_follows(empty, stored, week))
    and every id: Text { totals_follow(empty, stored, stored.bookings.row(id), known) }
  claim if was_checked { stored.load(week).booked == stored.words_booked(week) }

  if not was_checked { return }
  entries = stored.bookings.contents().entry_list()
  prove stored.words_booked(week) == entries.sum(entry => entry.value.words_in(week))
  if entries.find_where(entry => entry.value.words_in(week) > 0) is some(at) {
    prove totals_follow(empty, stored, stored.bookings.row(entries[at].key), known)
    prove total_follows(empty, stored, week)
  } else {
    sum_same(entries, entry => entry.value.words_in(week), _ => 0)
  }
}
