// What `State.rules` asks of each booking that a change has touched. `was` is none for a new
// booking, and `now` would be none for one that was removed.
import ../share/plan { Reading }
import ../share/weeks { Week }
import ./state { Booking, State }

// A booking is never removed or handed on, so this also protects one author's dates from another.
pub fn is_theirs_to_change(was: Booking?, now: Booking?, user_id: Str, is_editor: Bool) -> Bool {
  booking = now else return false
  previous = was else return booking.author_id == user_id
  booking.author_id == previous.author_id and (is_editor or previous.author_id == user_id)
}

pub fn keeps_rewrite(was: Booking?, now: Booking?) -> Bool {
  (some(previous), some(booking)) = (was, now) else return true
  booking.plan.request.rewrite_weeks >= previous.plan.request.rewrite_weeks
}

pub fn respects_the_past(was: Booking?, now: Booking?, this_week: Week, is_editor: Bool) -> Bool {
  booking = now else return true
  previous = was else return booking.plan.first.start > this_week
  may_become(previous.plan.first, booking.plan.first, this_week, is_editor)
    and may_become(previous.plan.second, booking.plan.second, this_week, is_editor)
}

// The editor can move a reading whose week has come, since she knows if the pages never arrived.
fn may_become(was: Reading, now: Reading, this_week: Week, is_editor: Bool) -> Bool {
  now == was or (now.start > this_week and (is_editor or was.start > this_week))
}

// Whether a week's total has changed by just as much as the bookings' words in it.
pub fn total_follows(before: State, after: State, week: Week) -> Bool {
  after.bookings.total_change(before.bookings, booking => booking.words_in(week))
    == i128(after.load(week).booked - before.load(week).booked)
}

// The same, for every week of one booking.
pub fn totals_follow(before: State, after: State, touched: Booking?) -> Bool {
  booking = touched else return true
  for week in booking.plan.first.start..=booking.plan.second.end() {
    if not total_follows(before, after, week) { return false }
  }

  true
}
