// The editor's time off, which lowers or closes a run of her weeks and lets the books slide to make
// room.
import calls { Seen }
import server/backend { Now, Staff, Tx, User }
import ../share/plan { Words }
import ../share/weeks { Week, last_week, week_of, weeks_ahead }
import ./access
import ./capacity
import ./history
import ./ledger
import ./ledger { Slid }
import ./queue
import ./queue { Capacities }
import ./state { Booking, Loads, State, load_in }

// `words` is the most that she can read in each week of the run.
pub data Run { from: Week, through: Week, words: Words }

pub data Lowered { key week: Week, was: Words }

// All that a run would change, as the editor is shown it. It has no titles or names, which can
// change harmlessly. `closed` has the weeks that are blank, and would be entered at 0.
pub data Outcome { run: Run, lowered: List<Lowered>, closed: List<Week>, books: List<Slid> }

pub data Label { title: Text, author: Text }

// There's a label for each of the outcome's books, in the same order.
pub type Preview = ready(outcome: Outcome, labels: List<Label>) | refused(Text)

export query preview(staff: Staff, db: State, now: Now, run: Run) -> Preview {
  claim if succeeds {
    worked_out(staff, db, run, week_of(now))
      == if result is :ready(outcome, _) { some(outcome) } else { none }
  }

  outcome = work_out(staff, db, run, week_of(now)) catch refusal {
    return :refused(refusal.message)
  }

  labels = outcome.books.map(book => label(staff, db, book.id))
  :ready(outcome, labels)
}

// The outcome is worked out again, and only saved if it's the one that was shown.
export mutation accept(staff: Staff, edit db: State, edit tx: Tx, seen: Seen<Outcome>) {
  spec run = seen.value.run
  claim succeeds == (worked_out(staff, old db, run, week_of(tx.now)) == seen.value)

  // The books that were shown get the plans that were shown, and no other book changes.
  claim if succeeds {
    ledger.has_moved(old db.bookings, db.bookings, seen.value.books)
  }

  // Each week of the run that had more is lowered, and each blank one is closed. The rest stay.
  claim if succeeds {
    every week in 0..last_week {
      db.loads.row(week)?.capacity == match (old db).loads.row(week)?.capacity {
        some(entered) if run.from <= week <= run.through and entered > run.words => some(run.words)
        none if run.from <= week <= run.through => some(0)
        else => (old db).loads.row(week)?.capacity
      }
    }
  }

  // No week of the run is left for a fill of blank weeks to open, and none has gained any room.
  claim if succeeds {
    every week in 0..last_week {
      if run.from <= week <= run.through {
        db.loads.row(week) is some(load)
          and load.capacity <= min(run.words, (old db).loads.row(week)?.capacity else 0)
      }
    }
  }

  claim if succeeds {
    every id: Text {
      if (old db).bookings.row(id) is some(was) {
        db.bookings.row(id) is some(now) and is_unharmed(was, now, max(run.from, week_of(tx.now)))
      }
    }
  }

  outcome = work_out(staff, db, seen.value.run, week_of(tx.now))
  seen.check_unchanged(
    outcome,
    "The calendar has just changed, so no time off was taken. Look over the new preview.",
  )

  ledger.slide(edit db, outcome.books, capacities_after(db.loads, outcome.run, week_of(tx.now)))
  for book in outcome.books {
    moved = db.bookings.get(book.id) else panic("a booking is never removed")
    history.record(edit db.events, edit tx, book.id, moved, :slid)
  }
}

// What an author relies on, whatever the order of the queue. No week before `from` changes.
spec fn is_unharmed(was: Booking, now: Booking, from: Week) -> Bool {
  now.author_id == was.author_id
    and now.is_canceled == was.is_canceled
    and now.plan.request == was.plan.request
    and now.plan.percent == was.plan.percent
    and now.plan.rewritten_words == was.plan.rewritten_words
    and every week: Week {
      (week >= from or now.words_in(week) == was.words_in(week))
        and now.plan.first.read_by(week) <= was.plan.first.read_by(week)
        and now.plan.second.read_by(week) <= was.plan.second.read_by(week)
    }
}

spec fn worked_out(staff: Staff, db: State, run: Run, this_week: Week) -> Outcome? {
  some(work_out(staff, db, run, this_week) catch _ { return none })
}

fn work_out(staff: Staff, db: State, run: Run, this_week: Week) -> Outcome {
  claim if succeeds {
    result.run == run and this_week <= run.from <= run.through <= this_week + 104
  }

  claim if succeeds { ledger.are_saved(db, result.books) }
  claim if succeeds {
    every book in result.books {
      queue.has_slid(book.from, book.to, run.from)
        and book.to.second.end() < min(this_week + 105, last_week)
    }
  }

  // All the books together then fit in each week, as it will be.
  claim if succeeds {
    every week: Week {
      if week >= run.from {
        words_in(db.bookings.entries(), week) + ledger.gain(result.books, week)
          <= (run.applied_to(week, db.loads.row(week)?.capacity) else 0)
      }
    }
  }

  claim if succeeds {
    every week: Week {
      (any it in result.lowered { it.week == week })
        == (run.from <= week <= run.through and db.load(week).capacity > run.words)
    }
  }

  claim if succeeds {
    every week: Week {
      result.closed.has(week) == (run.from <= week <= run.through and db.loads.row(week) is none)
    }
  }

  capacity.check_run(run.from, run.through, this_week)
  queued = queued_from(db, run.from)
  plans = queued.map(((_, booking)) => copy booking.plan)
  laid_out = queue.slide(plans, capacities_after(db.loads, run, this_week))

  var books = List<Slid>(), stranded = List<Label>()
  for at, (id, booking) in queued {
    invariant every book in books {
      every later in at..queued.size { book.id != queued[later].0 }
    }

    invariant every week: Week {
      if stranded.is_empty() {
        ledger.gain(books, week) + words_in(queued[..at], week)
          == laid_out[..at].sum(plan => plan?.words_in(week) else 0)
      }
    }

    match laid_out[at] {
      some(to) => if to != booking.plan { books.push(Slid { id, from: booking.plan, to }) }
      none => stranded.push(label(staff, db, id))
    }
  }

  if not stranded.is_empty() { fail no_room_for(stranded) }
  Outcome {
    run,
    lowered: weeks_to_lower(db.loads, run),
    closed: weeks_to_close(db.loads, run),
    books,
  }
}

// The books that have words in `from` or later. Ids sort by when they were made, so these are in
// the order that they were booked.
fn queued_from(db: State, from: Week) -> List<(Text, Booking)> {
  claim every (id, booking) in result { db.bookings.row(id) == booking and not booking.is_canceled }
  claim every j in 0..result.size {
    every i in 0..j { result[i].0 != result[j].0 }
  }

  claim every week: Week {
    if week >= from {
      words_in(result, week) == words_in(db.bookings.entries(), week)
    }
  }

  all = db.bookings.all().to_list()
  var queued = List<(Text, Booking)>()
  for at, (id, booking) in all {
    invariant every (earlier, _) in queued {
      every later in at..all.size { earlier != all[later].0 }
    }

    invariant every week: Week {
      if week >= from { words_in(queued, week) == words_in(all[..at], week) }
    }

    if not booking.is_canceled and booking.plan.second.end() >= from { queued.push((id, booking)) }
  }

  queued
}

// Her weeks as they'll be once the run is taken, from its first to the last that she can enter. The
// books are laid out in these, and these are what's saved.
fn capacities_after(loads: Loads, run: Run, this_week: Week) -> Capacities {
  size = min(this_week + weeks_ahead + 1, last_week) - run.from
  by_week =
    List.filled_by(size, i => run.applied_to(run.from + i, loads.get(run.from + i)?.capacity))
  Capacities { start: run.from, by_week }
}

// What becomes of her figure for a week. In the run, a higher one is lowered and a blank is closed.
fn Run.applied_to(self, week: Week, entered: Words?) -> Words? {
  if @from <= week <= @through { min(entered else 0, @words) } else { entered }
}

fn weeks_to_lower(loads: Loads, run: Run) -> List<Lowered> {
  List
    .filled_by(run.through - run.from + 1, i => {
      Lowered { week: run.from + i, was: load_in(loads, run.from + i).capacity }
    })
    .filter(it => it.was > run.words)
}

fn weeks_to_close(loads: Loads, run: Run) -> List<Week> {
  List
    .filled_by(run.through - run.from + 1, i => Week(run.from + i))
    .filter(it => not loads.has(it))
}

fn label(staff: Staff, db: State, id: Str) -> Label {
  editor = User.of_staff(staff)
  Label {
    title: access.manuscript(db, editor, id).title,
    author: access.name_of(db, editor, access.booking(db, editor, id).author_id),
  }
}

fn no_room_for(books: [Label]) -> calls.CallError {
  named = books.map(book => "“{book.title}” by {book.author}").join(", ")
  calls.invalid(
    "Your open weeks would have no room for {named}. Enter more weeks, and then ask again."
  )
}

spec fn words_in(rows: [(Text, Booking)], week: Week) -> Int {
  rows.sum(((_, booking)) => booking.words_in(week))
}
