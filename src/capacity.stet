// The words that the editor can read in each coming week.
import calls { Edit }
import server/backend { Now, Staff, Tx }
import ../share/plan { Percent, Words }
import ../share/weeks
import ../share/weeks { Week, week_of, weeks_ahead }
import ./state { Load, State }

// `words` is none for a week that she has left blank.
pub data Entry { words: Words? }

pub data WeekLoad { key week: Week, entry: Entry, booked: Int }

// Starts with this week, and has every week that she can enter.
export query coming_weeks(_: Staff, db: State, now: Now) -> List<WeekLoad> {
  List.filled_by(weeks_ahead + 1, ahead => week_load(db, week_of(now) + ahead))
}

pub fn week_load(db: State, week: Week) -> WeekLoad {
  WeekLoad { week, entry: entry_for(db, week), booked: db.load(week).booked }
}

fn entry_for(db: State, week: Week) -> Entry { Entry { words: db.loads.get(week)?.capacity } }

export mutation set_week(
  _: Staff,
  edit db: State,
  edit tx: Tx,
  week: Week,
  change: Edit<Entry>,
) -> Entry {
  claim identical(db.bookings, old db.bookings)
  claim if succeeds { db.loads.row(week)?.capacity == result.words }
  claim db.loads.differs_only_at(old db.loads, week)
  claim if succeeds { week_of(tx.now) <= week <= week_of(tx.now) + 104 }

  // It's saved as she typed it, unless it's out of reach or has more than that booked.
  spec typed = edited(change, Entry { words: (old db).loads.row(week)?.capacity })
  claim if succeeds { typed == result }
  claim succeeds
    == (week_of(tx.now) <= week <= week_of(tx.now) + 104
      and typed is some(it)
      and (old db).load(week).booked <= (it.words else 0))

  check_in_reach(week, week_of(tx.now))
  entry = change.over(entry_for(db, week))
  set_capacity(edit db, week, entry.words else 0)
  if entry.words is none { db.loads.remove(week) }
  entry
}

// What was typed over `saved`, or none if that was on an old screen.
spec fn edited<T: Owned + Copy + Equal>(change: Edit<T>, saved: T) -> T? {
  some(change.over(saved) catch _ { return none })
}

// Gives a run of weeks the same capacity, and returns how many it set. If one of them has more than
// that booked, none is changed.
export mutation fill(
  _: Staff,
  edit db: State,
  edit tx: Tx,
  from: Week,
  through: Week,
  words: Words,
  only_blank: Bool,
) -> Int {
  claim identical(db.bookings, old db.bookings)

  // It's only refused if a week is out of reach, or has more than `words` booked.
  claim succeeds
    == (week_of(tx.now) <= from <= through <= week_of(tx.now) + 104 and every week: Week {
      if from <= week <= through and is_to_fill(old db, week, only_blank) {
        (old db).load(week).booked <= words
      }
    })

  claim if succeeds {
    every week: Week {
      db.loads.row(week)?.capacity
        == if from <= week <= through and is_to_fill(old db, week, only_blank) {
          some(words)
        } else {
          (old db).loads.row(week)?.capacity
        }
    }
  }

  check_run(from, through, week_of(tx.now))
  var filled = 0
  for week in from..=through {
    invariant every later: Week {
      if later >= week { db.loads.row(later) == (old db).loads.row(later) }
    }

    if only_blank and db.loads.has(week) { continue }
    set_capacity(edit db, week, words)
    filled += 1
  }

  filled
}

spec fn is_to_fill(db: State, week: Week, only_blank: Bool) -> Bool {
  not only_blank or db.loads.row(week) is none
}

export query second_percent(_: Staff, db: State) -> Percent { db.second_percent }

// A book that's already booked keeps the share that it was booked with.
export mutation set_second_percent(_: Staff, edit db: State, change: Edit<Percent>) -> Percent {
  claim identical(db.bookings, old db.bookings)
  claim edited(change, old db.second_percent)
    == if succeeds { some(db.second_percent) } else { none }

  db.second_percent = change.over(db.second_percent)
  db.second_percent
}

pub fn check_run(from: Week, through: Week, this_week: Week) {
  claim succeeds == (this_week <= from <= through <= this_week + 104)

  check_in_reach(from, this_week)
  check_in_reach(through, this_week)
  if through < from {
    fail calls.invalid("The last week can't come before the first.", field: "through")
  }
}

fn check_in_reach(week: Week, this_week: Week) {
  claim succeeds == (this_week <= week <= this_week + 104)

  if week < this_week {
    fail calls.invalid("You can't change {weeks.describe(week)}, which is over.")
  }

  if week > this_week + weeks_ahead { fail calls.invalid("You can only plan two years ahead.") }
}

fn set_capacity(edit db: State, week: Week, capacity: Words) {
  booked = db.load(week).booked
  if capacity < booked {
    fail calls.invalid(
      "You've promised {booked.with_commas()} words in {weeks.describe(week)}. To go lower, use Time off, which moves the books for you."
    )
  }

  db.loads.put(week, Load(capacity, booked))
}
