// What the server saves, and the rules that it follows. Rows are held in memory, and each change is
// synced to a log on disk before the reply is sent.
import server/members
import server/private_rows { Private }
import server/saved_state
import server/store
import ../share/plan { Percent, Plan, Words }
import ../share/stage { Stage, stage_of }
import ../share/weeks { Week }
import ./roles { Role }
import ./rules
import ./totals

// A form shows the message that follows each `where`.
pub type UserName = Text
  where not it.is_blank() and it.char_count() <= 100, "Enter a name of up to 100 characters."

pub type Title = Text
  where not it.is_blank() and it.char_count() <= 200, "Enter a title of up to 200 characters."

pub type Note = Text where it.char_count() <= 2_000, "Keep the note to 2,000 characters."

// How many words the editor can read in one week, and how many of those are spoken for.
pub type Load { pub readonly capacity: Words = 0, pub readonly booked: Int = 0 }
  where 0 <= booked <= capacity

pub Load is store.Row

// Other modules can only make a Load here, so each has to prove that it doesn't overfill the week.
pub fn Load.new(capacity: Words, booked: Int) -> Load {
  proved require booked <= capacity

  Load { capacity, booked }
}

pub fn Load.spare(self) -> Words { @capacity - @booked }

// A book's place in the calendar. What the book is called is kept apart, in a private row.
pub data Booking { author_id: Text, plan: Plan, is_canceled: Bool = false }

pub fn Booking.words_in(self, week: Week) -> Int {
  if @is_canceled { 0 } else { @plan.words_in(week) }
}

pub fn Booking.stage(self, this_week: Week) -> Stage { stage_of(@plan, @is_canceled, this_week) }

pub data BookingIndexes { author: store.Index<Text>, last_week: store.Index<Week> }

pub BookingIndexes is store.Indexes<Text, Booking> {
  fn add_keys(edit self, _id: Text, booking: Booking) {
    @author.add(booking.author_id)
    if not booking.is_canceled { @last_week.add(booking.plan.second.end()) }
  }
}

pub data Manuscript { title: Title, note: Note }

// A book has slid when it was moved for the editor's time off.
pub type EventKind = booked | moved | canceled | slid | restored

// One line of a book's history, with its dates as they were afterward.
pub data Event {
  booking_id: Text,
  kind: EventKind,
  at: Moment,
  by_editor: Bool,
  ready: Week,
  last_week: Week,
}

pub data EventIndexes { booking: store.Index<Text> }

pub EventIndexes is store.Indexes<Text, Event> {
  fn add_keys(edit self, _id: Text, event: Event) { @booking.add(event.booking_id) }
}

pub type State {
  pub names: store.Table<Text, Private<UserName>> = store.Table(),  // by user id
  pub loads: store.Table<Week, Load> = store.Table(),
  pub bookings: store.Table<Text, Booking, store.InMemory, BookingIndexes> = store.Table(),
  pub manuscripts: store.Table<Text, Private<Manuscript>> = store.Table(),  // by booking id
  pub events: store.Table<Text, Event, store.InMemory, EventIndexes> = store.Table(),
  pub second_percent: Percent = 50,  // the second reading's share, for new bookings
}

pub State is store.Tables

pub type Loads = store.Table<Week, Load>
pub type Bookings = store.Table<Text, Booking, store.InMemory, BookingIndexes>
pub type Events = store.Table<Text, Event, store.InMemory, EventIndexes>

// A week that the editor hasn't entered has no room.
pub fn load_in(loads: Loads, week: Week) -> Load { loads.get(week) else Load {} }

pub fn State.load(self, week: Week) -> Load { load_in(@loads, week) }

// Who canceled a book, and when, or none if it isn't canceled. Nothing is listed for a book while
// it's canceled, so this is the last line of its history.
pub fn latest_cancellation(events: Events, id: Str) -> Event? {
  claim if result is some(found) { found.booking_id == id and found.kind is :canceled }

  newest = events.all_with_key(it => it.booking, id).reversed().limit(1).values()
  event = try newest.first()
  if event.kind is :canceled { event } else { none }
}

// What all the books add up to in one week.
pub spec fn State.words_booked(self, week: Week) -> Int {
  @bookings.sum(booking => booking.words_in(week))
}

// `invariants` proves that this is true at each start, and after each change.
pub spec fn State.is_valid(self) -> Bool {
  every week: Week { @load(week).booked == @words_booked(week) }
}

pub proof fn new_state_is_valid() { claim State {}.is_valid() }

// What the editor relies on. It goes by the books themselves, and not by the saved totals.
pub proof fn no_week_is_overfilled(db: State, week: Week) {
  require db.is_valid()
  claim db.bookings.sum(booking => if booking.is_canceled {
    0
  } else {
    booking.plan.first.words_in(week) + booking.plan.second.words_in(week)
  }) <= (db.loads.row(week)?.capacity else 0)
}

pub const database = saved_state.Database<State>.new()

// Users sign in with an email address that they've shown is theirs. Their session is in a cookie.
pub const store_options: saved_state.Options = saved_state.Options {
  members: members.Options {
    token_transport: :cookie,
    names: :confirmed_emails,
    top_role: Role.editor.rank(),  // so that an editor's old account can be disabled from a new one
  },
}

pub State is saved_state.Stored {
  keeps_members = true
  keeps_jobs = true
  staff_role = Role.editor.rank()

  // This runs after every change, whichever mutation or job made it. If a rule is broken, nothing
  // is saved.
  fn rules(before: State, after: State, edit tx: saved_state.Tx) {
    // A new table won't compile until it's listed here, as a reminder to give it rules.
    State { names: _, loads: _, bookings: _, manuscripts: _, events: _, second_percent: _ } = after

    // One proved rule has to stay here. Only a function with a `proved require` of its own hands on
    // those of the checks below, for each change to prove.
    only_own_dates = after.bookings.all_changes(before.bookings, (_, was, now) => {
      rules.is_theirs_to_change(was, now, tx.user_id, roles.is_editor(tx.role))
    })

    kept_only_own_dates = tx.keeps_rule("one author never changes another's dates", only_own_dates)
    proved require kept_only_own_dates

    rules.check_names(before, after, edit tx)
    rules.check_titles(before, after, edit tx)
    rules.check_history(before, after, edit tx)
    rules.check_weeks_and_share(before, after, edit tx)
    rules.check_moves(before, after, edit tx)
    rules.check_restoring(before, after, edit tx)
    rules.check_the_past(before, after, edit tx)
  }

  // A Load can't be over its capacity, so while its total is right, no week is overfilled.
  fn invariants(before: State, after: State, edit checks: saved_state.Checks) {
    totals_are_right = totals.are_all_right(before, after)
    kept_totals = checks.keeps_rule("a week's total is the sum of its readings", totals_are_right)
    proved require kept_totals

    prove if checks.have_passed() { totals_are_right }
    proved require if before.is_valid() and checks.have_passed() { after.is_valid() }
  }
}
