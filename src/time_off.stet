// The editor's time off, which lowers a run of her weeks and lets the books slide to make room.
import calls { Seen }
import server/backend { Now, Staff, Tx, User }
import ../share/plan { Words }
import ../share/weeks { Week, last_week, week_of, weeks_ahead }
import ./access
import ./capacity
import ./history
import ./ledger
import ./ledger { Slid }
import ./planner { Room }
import ./queue
import ./state { State, load_in, Loads }

// `words` is the most that she can read in each week of the run.
pub data Run { from: Week, through: Week, words: Words }

pub data Lowered { key week: Week, was: Words }

// All that a run would change. It has no titles or names, which can change harmlessly.
pub data Outcome { run: Run, lowered: List<Lowered>, books: List<Slid> }

pub data Label { title: Text, author: Text }

// There's a label for each of the outcome's books, in the same order.
pub type Preview = ready(outcome: Outcome, labels: List<Label>) | refused(Text)

export query preview(staff: Staff, db: State, now: Now, run: Run) -> Preview {
  outcome = work_out(staff, db, run, week_of(now)) catch refusal {
    return :refused(refusal.message)
  }

  labels = outcome.books.map(book => label(staff, db, book.id))
  :ready(outcome, labels)
}

// The outcome is worked out again, and only saved if it's the one that was shown.
export mutation accept(staff: Staff, edit db: State, edit tx: Tx, seen: Seen<Outcome>) {
  outcome = work_out(staff, db, seen.value.run, week_of(tx.now))
  seen.check_unchanged(
    outcome,
    "The calendar has just changed, so no time off was taken. Look over the new preview.",
  )

  ledger.slide(edit db, outcome.books, room(db.loads, outcome.run, week_of(tx.now)))
  for book in outcome.books {
    moved = db.bookings.get(book.id) else panic("a booking is never removed")
    history.record(edit db.events, edit tx, book.id, moved, :slid)
  }
}

fn work_out(staff: Staff, db: State, run: Run, this_week: Week) -> Outcome {
  capacity.check_run(run.from, run.through, this_week)

  // Ids sort by when they were made, so these are in the order that they were booked.
  queued = db.bookings.all()
    .to_list()
    .filter(((_, booking)) => not booking.is_canceled and booking.plan.second.end() >= run.from)
  laid_out =
    queue.slide(queued.map(((_, booking)) => copy booking.plan), room(db.loads, run, this_week))

  var books = List<Slid>(), stranded = List<Label>()
  for at, (id, booking) in queued {
    match laid_out[at] {
      some(to) => if to != booking.plan { books.push(Slid { id, from: booking.plan, to }) }
      none => stranded.push(label(staff, db, id))
    }
  }

  if not stranded.is_empty() { fail no_room_for(stranded) }
  Outcome { run, lowered: lowered(db.loads, run), books }
}

// What each week could hold in all, from the run's first week to the last that she can enter.
fn room(loads: Loads, run: Run, this_week: Week) -> Room {
  size = min(this_week + weeks_ahead + 1, last_week) - run.from
  by_week =
    List.filled_by(size, i => Size(run.limit(run.from + i, load_in(loads, run.from + i).capacity)))
  Room { start: run.from, by_week }
}

// What becomes of the capacity that she entered for a week.
fn Run.limit(self, week: Week, entered: Words) -> Words {
  if @from <= week <= @through { min(entered, @words) } else { entered }
}

fn lowered(loads: Loads, run: Run) -> List<Lowered> {
  List
    .filled_by(run.through - run.from + 1, i => {
      Lowered { week: run.from + i, was: load_in(loads, run.from + i).capacity }
    })
    .filter(it => it.was > run.words)
}

fn label(staff: Staff, db: State, id: Str) -> Label {
  editor = User.of_staff(staff)
  Label {
    title: access.manuscript(db, editor, id).title,
    author: access.name_of(db, editor, access.booking(db, editor, id).author_id),
  }
}

fn no_room_for(books: [Label]) -> calls.CallError {
  named = books.map(book => "“{book.title}” by {book.author}").join(", ")
  calls.invalid(
    "Your open weeks would have no room for {named}. Enter more weeks, and then ask again."
  )
}
