// What every change to the tables has to obey, by subject. `State.rules` runs these, and
// state.tests breaks each rule on purpose.
//
// Both `guard_rule` and `keeps_rule` stop a change that breaks the rule. The `proved require` after
// a `keeps_rule` also proves that no change ever does.
//
// For a row that a change has touched, `was` is none if it's new, and `now` if it has been removed.
import server/saved_state { Tx }
import ../share/plan { Reading }
import ../share/weeks { Week, week_of }
import ./roles
import ./state { Booking, Event, State, latest_cancellation }

// ## Whose booking it is

// A booking is never removed or handed on, so this also protects one author's dates from another.
pub fn is_theirs_to_change(was: Booking?, now: Booking?, user_id: Str, is_editor: Bool) -> Bool {
  booking = now else return false
  previous = was else return booking.author_id == user_id
  booking.author_id == previous.author_id and (is_editor or previous.author_id == user_id)
}

// ## Names and titles

pub fn check_names(before: State, after: State, edit tx: Tx) {
  only_own_name =
    after.names.all_changes(before.names, (member_id, _, _) => member_id == tx.user_id)
  kept_only_own_name = tx.keeps_rule(
    "only the editor can set someone else's name",
    only_own_name or roles.is_editor(tx.role),
  )

  proved require kept_only_own_name

  // A name's owner is who may read it.
  owns_own_name = after.names.all_changes(before.names, (member_id, _, now) => {
    (now?.owner else member_id) == member_id
  })

  kept_owns_own_name = tx.keeps_rule("a name belongs to the person that it names", owns_own_name)
  proved require kept_owns_own_name
}

pub fn check_titles(before: State, after: State, edit tx: Tx) {
  only_own_titles = after.manuscripts.all_changes(before.manuscripts, (id, _, now) => {
    now?.owner == tx.user_id and after.bookings.get(id)?.author_id == tx.user_id
  })

  kept_only_own_titles = tx.keeps_rule("only its author can name a book", only_own_titles)
  proved require kept_only_own_titles

  // The rule above already makes each title its author's, but a proof starts from any rows.
  was_own_title = after.manuscripts.all_old_rows(before.manuscripts, row => row.owner == tx.user_id)
  tx.guard_rule("a title is never taken from its owner", was_own_title)
}

// ## The history

pub fn check_history(before: State, after: State, edit tx: Tx) {
  old_lines_stay = after.events.all_old_rows(before.events, _ => false)
  kept_old_lines = tx.keeps_rule("the history is never changed", old_lines_stay)
  proved require kept_old_lines

  // `check_restoring` goes by this line. It isn't proved, since a proof doesn't know that a new
  // line sorts last.
  cancellation_is_listed = after.bookings.all_changes(before.bookings, (id, was, now) => {
    not is_canceling(was, now)
      or (latest_cancellation(after.events, id) is some(event)
        and event.at == tx.now
        and event.by_editor == (now?.author_id != tx.user_id))
  })

  tx.guard_rule("the history says who canceled a book, and when", cancellation_is_listed)
}

// ## The editor's weeks, and the second reading's share

pub fn check_weeks_and_share(before: State, after: State, edit tx: Tx) {
  same_figures = after.second_percent == before.second_percent
    and after.loads.all_changes(before.loads, (week, _, _) => {
      after.load(week).capacity == before.load(week).capacity
    })

  kept_editors_figures = tx.keeps_rule(
    "only the editor says how much she reads",
    same_figures or roles.is_editor(tx.role),
  )

  proved require kept_editors_figures

  same_share = after.bookings.all_changes(before.bookings, (_, was, now) => {
    now?.plan.percent == (was?.plan.percent else after.second_percent)
  })

  kept_same_share = tx.keeps_rule("a book keeps the share that it was booked with", same_share)
  proved require kept_same_share
}

// ## Moves

pub fn check_moves(before: State, after: State, edit tx: Tx) {
  whole_rewrites =
    after.bookings.all_changes(before.bookings, (_, was, now) => keeps_rewrite(was, now))
  kept_whole_rewrites = tx.keeps_rule("a rewrite is never shortened", whole_rewrites)
  proved require kept_whole_rewrites

  nothing_sooner =
    after.bookings.all_changes(before.bookings, (_, was, now) => is_no_sooner(was, now))
  kept_nothing_sooner = tx.keeps_rule("a move never makes anything sooner", nothing_sooner)
  proved require kept_nothing_sooner
}

fn keeps_rewrite(was: Booking?, now: Booking?) -> Bool {
  (some(previous), some(booking)) = (was, now) else return true
  booking.plan.request.rewrite_weeks >= previous.plan.request.rewrite_weeks
}

fn is_no_sooner(was: Booking?, now: Booking?) -> Bool {
  (some(previous), some(booking)) = (was, now) else return true
  booking.plan.request.ready >= previous.plan.request.ready
    and booking.plan.first.start >= previous.plan.first.start
    and booking.plan.second.start >= previous.plan.second.start
}

// ## Canceling and restoring

pub fn check_restoring(before: State, after: State, edit tx: Tx) {
  same_dates =
    after.bookings.all_changes(before.bookings, (_, was, now) => keeps_canceled_dates(was, now))
  kept_same_dates = tx.keeps_rule("a canceled book keeps its dates", same_dates)
  proved require kept_same_dates

  editors_cancellation_stands = after.bookings.all_changes(before.bookings, (id, was, now) => {
    not is_restoring(was, now)
      or roles.is_editor(tx.role)
      or latest_cancellation(before.events, id)?.by_editor == false
  })

  kept_editors_cancellation =
    tx.keeps_rule("an author never undoes the editor's cancellation", editors_cancellation_stands)
  proved require kept_editors_cancellation

  no_week_missed = after.bookings.all_changes(before.bookings, (id, was, now) => {
    not is_restoring(was, now)
      or has_missed_nothing(now, latest_cancellation(before.events, id), week_of(tx.now))
  })

  kept_no_week_missed =
    tx.keeps_rule("a book is only restored if it has missed none of its weeks", no_week_missed)
  proved require kept_no_week_missed
}

fn is_canceling(was: Booking?, now: Booking?) -> Bool {
  was?.is_canceled == false and now?.is_canceled == true
}

fn is_restoring(was: Booking?, now: Booking?) -> Bool { is_canceling(now, was) }

// The plan is the same as a book is canceled, while it's canceled and as it's restored.
fn keeps_canceled_dates(was: Booking?, now: Booking?) -> Bool {
  (some(previous), some(booking)) = (was, now) else return true
  booking.plan == previous.plan or not (previous.is_canceled or booking.is_canceled)
}

// Words that were in a week as it began aren't new to it, but any others would be.
fn has_missed_nothing(now: Booking?, cancellation: Event?, this_week: Week) -> Bool {
  (some(booking), some(event)) = (now, cancellation) else return false
  this_week <= booking.plan.second.end()
    and not booking.plan.has_words_between(week_of(event.at), this_week)
}

// ## Weeks that have begun

pub fn check_the_past(before: State, after: State, edit tx: Tx) {
  begun_weeks_stay = after.bookings.all_changes(before.bookings, (_, was, now) => {
    respects_the_past(was, now, week_of(tx.now), roles.is_editor(tx.role))
  })

  kept_begun_weeks = tx.keeps_rule("a week that has begun isn't planned again", begun_weeks_stay)
  proved require kept_begun_weeks

  stays_read = after.bookings.all_changes(before.bookings, (_, was, now) => {
    keeps_what_was_read(was, now, week_of(tx.now))
  })

  kept_what_was_read =
    tx.keeps_rule("what has been read stays read, unless it never came", stays_read)
  proved require kept_what_was_read
}

fn respects_the_past(was: Booking?, now: Booking?, this_week: Week, is_editor: Bool) -> Bool {
  booking = now else return true
  previous = was else return booking.plan.first.start > this_week
  may_become(previous.plan.first, booking.plan.first, this_week, is_editor)
    and may_become(previous.plan.second, booking.plan.second, this_week, is_editor)
}

// The editor can move a reading whose week has come, since she knows if the pages never arrived. Or
// she can change the rest of it, by taking time off or giving a new length.
fn may_become(was: Reading, now: Reading, this_week: Week, is_editor: Bool) -> Bool {
  now == was
    or (now.start > this_week and (is_editor or was.start > this_week))
    or (is_editor and this_week <= was.end() and keeps_its_past(was, now, this_week))
}

// It has the same words in each week that's over, and no more in this one.
fn keeps_its_past(was: Reading, now: Reading, this_week: Week) -> Bool {
  claim result
    == ((every week: Week {
      if week < this_week { now.words_in(week) == was.words_in(week) }
    }) and now.words_in(this_week) <= was.words_in(this_week))

  for week in min(was.start, now.start)..this_week {
    if now.words_in(week) != was.words_in(week) { return false }
  }

  now.words_in(this_week) <= was.words_in(this_week)
}

// Only a later ready week says that the pages never came, or a rewrite that outgrows its gap that
// the new draft didn't. Otherwise each week that's over has been read. Without a later ready week,
// a first reading that's over has been done, and a book that's finished has no more words to read.
fn keeps_what_was_read(was: Booking?, now: Booking?, this_week: Week) -> Bool {
  (some(previous), some(booking)) = (was, now) else return true
  (from, to) = (previous.plan, booking.plan)
  if to.request.ready > from.request.ready { return true }
  keeps_its_past(from.first, to.first, this_week)
    and (keeps_its_past(from.second, to.second, this_week) or to.request.rewrite_weeks > from.gap())
    and (this_week <= from.first.end() or to.first == from.first)
    and (this_week <= from.second.end() or to.second.total() == from.second.total())
}
