// The editor's view of all the books together.
import fields
import time
import server/backend { Now, Staff, User }
import server/http
import ../share/stage { Stage }
import ../share/weeks { Week, last_week, monday, sunday, week_of }
import ./access
import ./books
import ./books { Book }
import ./ledger
import ./state { database, State }

pub data WeekTotal { week: Week, capacity: Int, first: Int, second: Int }

// Half a year of the calendar, and the books that have a part in it.
pub data Season { from: Week, through: Week, totals: List<WeekTotal>, books: List<Book> }

const season_weeks = 26

// `quarters` is how far she has paged from today, in steps of 13 weeks.
export query season(staff: Staff, db: State, now: Now, quarters: i16) -> Season {
  this_week = week_of(now)
  from = (this_week + Int(quarters) * 13).clamp(0, last_week - season_weeks)
  through = from + season_weeks - 1
  shown = books_from(db, staff, from, this_week).filter(book => book.plan.request.ready <= through)
  totals = List.filled_by(season_weeks, i => total(db, shown, from + i))
  Season { from, through, totals, books: shown }
}

fn total(db: State, shown: [Book], week: Week) -> WeekTotal {
  WeekTotal {
    week,
    capacity: db.load(week).capacity,
    first: shown.sum(book => Int(book.plan.first.words_in(week))),
    second: shown.sum(book => Int(book.plan.second.words_in(week))),
  }
}

// What's in front of her now. `spare_soon` is the room in the next 12 weeks.
pub data Desk { this_week: WeekTotal, books: List<Book>, next_opening: Week?, spare_soon: Int }

export query desk(staff: Staff, db: State, now: Now) -> Desk {
  this_week = week_of(now)
  (current, room) = (books_from(db, staff, this_week, this_week), ledger.room(db.loads, this_week))
  Desk {
    this_week: total(db, current, this_week),
    books: current,
    next_opening: room.by_week
      .find_where(spare => spare > 0)
      .map(ahead => Week(room.start + ahead)),
    spare_soon: room.by_week[..min(12, room.by_week.size)].sum(spare => Int(spare)),
  }
}

pub data BookRow {
  id: Text,
  title: Text,
  author: Text,
  email: Text,
  stage: Stage,
  words: Int,
  ready: time.Date,
  first_starts: time.Date,
  second_starts: time.Date,
  done_by: time.Date,
}

pub BookRow is fields.Fields

export query all_books(staff: Staff, request: http.Request, now: Now) -> List<BookRow> {
  accounts = database.members()
  database.read(request, db => db.bookings.all().keys().map(id => {
    book = books.shown(db, User.of_staff(staff), id, week_of(now))
    row(book, access.author_email(staff, db, accounts, id))
  }))
}

// This is kept out of `Book`, which authors are sent too.
export query author_email(staff: Staff, id: Text) -> Text {
  access.author_email(staff, database.state(), database.members(), id)
}

fn row(book: Book, email: Str) -> BookRow {
  BookRow {
    id: book.id,
    title: book.details.title,
    author: book.author,
    email,
    stage: book.stage,
    words: book.plan.request.words,
    ready: monday(book.plan.request.ready),
    first_starts: monday(book.plan.first.start),
    second_starts: monday(book.plan.second.start),
    done_by: sunday(book.plan.second.end()),
  }
}

// The books that aren't canceled, and end in `week` or later. The one that starts soonest is first.
fn books_from(db: State, staff: Staff, week: Week, this_week: Week) -> List<Book> {
  db.bookings
    .all_by(it => it.last_week)
    .from(week)
    .keys()
    .map(id => books.shown(db, User.of_staff(staff), id, this_week))
    .sorted_by(book => book.plan.first.start)
}
