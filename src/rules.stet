// What `State.rules` asks of each booking that a change has touched. `was` is none for a new
// booking, and `now` would be none for one that was removed.
import ../share/plan { Reading }
import ../share/weeks { Week, week_of }
import ./state { Booking, Event }

// A booking is never removed or handed on, so this also protects one author's dates from another.
pub fn is_theirs_to_change(was: Booking?, now: Booking?, user_id: Str, is_editor: Bool) -> Bool {
  booking = now else return false
  previous = was else return booking.author_id == user_id
  booking.author_id == previous.author_id and (is_editor or previous.author_id == user_id)
}

pub fn keeps_rewrite(was: Booking?, now: Booking?) -> Bool {
  (some(previous), some(booking)) = (was, now) else return true
  booking.plan.request.rewrite_weeks >= previous.plan.request.rewrite_weeks
}

pub fn is_no_sooner(was: Booking?, now: Booking?) -> Bool {
  (some(previous), some(booking)) = (was, now) else return true
  booking.plan.request.ready >= previous.plan.request.ready
    and booking.plan.first.start >= previous.plan.first.start
    and booking.plan.second.start >= previous.plan.second.start
}

pub fn is_canceling(was: Booking?, now: Booking?) -> Bool {
  was?.is_canceled == false and now?.is_canceled == true
}

pub fn is_restoring(was: Booking?, now: Booking?) -> Bool { is_canceling(now, was) }

// The plan is the same as a book is canceled, while it's canceled and as it's restored.
pub fn keeps_canceled_dates(was: Booking?, now: Booking?) -> Bool {
  (some(previous), some(booking)) = (was, now) else return true
  booking.plan == previous.plan or not (previous.is_canceled or booking.is_canceled)
}

// Words that were in a week as it began aren't new to it, but any others would be.
pub fn has_missed_nothing(now: Booking?, cancellation: Event?, this_week: Week) -> Bool {
  (some(booking), some(event)) = (now, cancellation) else return false
  this_week <= booking.plan.second.end()
    and not booking.plan.has_words_between(week_of(event.at), this_week)
}

pub fn respects_the_past(was: Booking?, now: Booking?, this_week: Week, is_editor: Bool) -> Bool {
  booking = now else return true
  previous = was else return booking.plan.first.start > this_week
  may_become(previous.plan.first, booking.plan.first, this_week, is_editor)
    and may_become(previous.plan.second, booking.plan.second, this_week, is_editor)
}

// The editor can move a reading whose week has come, since she knows if the pages never arrived. Or
// she can change the rest of it, by taking time off or giving a new length.
fn may_become(was: Reading, now: Reading, this_week: Week, is_editor: Bool) -> Bool {
  now == was
    or (now.start > this_week and (is_editor or was.start > this_week))
    or (is_editor and this_week <= was.end() and keeps_its_past(was, now, this_week))
}

// It has the same words in each week that's over, and no more in this one.
fn keeps_its_past(was: Reading, now: Reading, this_week: Week) -> Bool {
  claim result
    == ((every week: Week {
      if week < this_week { now.words_in(week) == was.words_in(week) }
    }) and now.words_in(this_week) <= was.words_in(this_week))

  for week in min(was.start, now.start)..this_week {
    if now.words_in(week) != was.words_in(week) { return false }
  }

  now.words_in(this_week) <= was.words_in(this_week)
}

// Only a later ready week says that the pages never came, or a rewrite that outgrows its gap that
// the new draft didn't. Otherwise each week that's over has been read. Without a later ready week,
// a first reading that's over has been done, and a book that's finished has no more words to read.
pub fn keeps_what_was_read(was: Booking?, now: Booking?, this_week: Week) -> Bool {
  (some(previous), some(booking)) = (was, now) else return true
  (from, to) = (previous.plan, booking.plan)
  if to.request.ready > from.request.ready { return true }
  keeps_its_past(from.first, to.first, this_week)
    and (keeps_its_past(from.second, to.second, this_week) or to.request.rewrite_weeks > from.gap())
    and (this_week <= from.first.end() or to.first == from.first)
    and (this_week <= from.second.end() or to.second.total() == from.second.total())
}
