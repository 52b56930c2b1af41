// Lets the queue of booked words slide into weeks that have less room than they had. Like the
// planner, this only sees numbers.
//
// NOTES.md fills one week after another. This gives the same dates by going through the words in
// the order of their turn, and giving each the earliest room that's left.
import ../share/plan { Plan, Reading, Words }
import ../share/weeks { Week, last_week }
import ./planner { Room }

// The editor's figure for each week from `start` on, whatever is booked in it. A blank week is
// none.
pub data Capacities { start: Week, by_week: List<Words?> } where start + by_week.size <= last_week

pub fn Capacities.end(self) -> Week { @start + @by_week.size }

pub fn Capacities.entered(self, week: Int) -> Words? { try @by_week.get(week - @start) }

// The room that there would be with nothing booked.
fn Capacities.empty_room(self) -> Room {
  claim result.start == @start and result.end() == @end()
  claim every week: Week { result.spare(week) == (@entered(week) else 0) }

  Room { start: @start, by_week: @by_week.map(words => Size(words else 0)) }
}

// Whether `now` is `was` with nothing changed but that some words from `from` on are read later.
pub spec fn has_slid(was: Plan, now: Plan, from: Week) -> Bool {
  now.request == was.request
    and now.percent == was.percent
    and now.rewritten_words == was.rewritten_words
    and is_put_off(was.first, now.first, from)
    and is_put_off(was.second, now.second, from)
    and now.second.end() >= was.second.end()
}

// `placed` may be only the first part of the reading.
pub spec fn is_put_off(was: Reading, placed: Reading?, from: Week) -> Bool {
  (every week: Week {
    if week < from { words_in(placed, week) == was.words_in(week) }
  })
    and (every week: Week { read_by(placed, week) <= was.read_by(week) })
    and read_by(placed, from) - words_in(placed, from) == was.read_by(from) - was.words_in(from)
    and words_in(placed, from) <= was.words_in(from)
    and total(placed) <= was.total()
    and (placed?.start else was.start) >= was.start
    and (was.end() >= from or placed == was)
}

// Lays the plans out again in `capacities`, which start with the first week off.
// `plans` is in the order that they were booked. One whose words don't all fit comes back as none.
pub fn slide(plans: [Plan], capacities: Capacities) -> List<Plan?> {
  claim result.size == plans.size
  claim every at in 0..plans.size {
    if result[at] is some(plan) {
      has_slid(plans[at], plan, capacities.start) and plan.second.end() < capacities.end()
    }
  }

  claim every week: Week {
    if week >= capacities.start {
      result.sum(plan => plan?.words_in(week) else 0) <= (capacities.entered(week) else 0)
    }
  }

  room = capacities.empty_room()
  var spare = copy room
  var books = plans.map(plan => Book.starting(plan, room.start))
  for due in room.start..room.end() {
    invariant is_all_accounted_for(books, plans, spare, room)

    for at in in_turn(plans, due) { books[at].place(due, edit spare) }
  }

  // A book's last week has some of its words, so it's one of the room's weeks, or was before them.
  prove every at in 0..books.size {
    if books[at].second is some(second) { second.end() < room.end() }
  } by {
    if books[at].second is some(second) {
      end = second.end()
      sum_without(books, at, book => book.words_in(end))
      sum_le(books.without(at), _ => 0, book => book.words_in(end))
      prove books[at].words_in(end) > 0
      prove books.sum(book => book.words_in(end)) > 0
      prove end < room.start or room.spare(end) > 0
    }
  }

  // Leaving out the books that don't fit only lowers a week's total.
  prove every week: Week {
    books.sum(book => book.finished()?.words_in(week) else 0)
      <= books.sum(book => book.words_in(week))
  } by {
    sum_le(books, book => book.finished()?.words_in(week) else 0, book => book.words_in(week))
  }

  books.map(book => book.finished())
}

// Each word of the room is either still spare or has gone to one book.
spec fn is_all_accounted_for(books: [Book], plans: [Plan], spare: Room, room: Room) -> Bool {
  books.size == plans.size
    and spare.start == room.start
    and (every at in 0..books.size {
      books[at].was == plans[at] and books[at].is_sound(room.start)
    })
    and every week: Week {
      if week >= room.start {
        books.sum(book => book.words_in(week)) + spare.spare(week) == room.spare(week)
      }
    }
}

// The positions of the plans that have words booked for `due`. The reading that was to start sooner
// goes first, and the sort is stable, so a tie goes to the book that was booked first.
fn in_turn(plans: [Plan], due: Week) -> List<Int> {
  List
    .filled_by(plans.size, at => at)
    .filter(at => plans[at].words_in(due) > 0)
    .sorted_by(at => reading_in(plans[at], due).start)
}

fn reading_in(plan: Plan, week: Week) -> read Reading {
  if week < plan.second.start { plan.first } else { plan.second }
}

// A book that's being laid out again. Each reading has the words that have been placed so far.
type Book { was: Plan, first: Reading?, second: Reading? }

spec fn Book.is_sound(self, from: Week) -> Bool {
  is_put_off(@was.first, @first, from)
    and is_put_off(@was.second, @second, from)
    and if @second is some(second) {
      @first is some(first)
        and first.total() == @was.first.total()
        and second.start > first.end() + @was.request.rewrite_weeks
    }
}

spec fn Book.words_in(self, week: Week) -> Int { words_in(@first, week) + words_in(@second, week) }

fn Book.starting(plan: Plan, from: Week) -> Book {
  claim result.was == plan and result.is_sound(from)
  claim every week: Week {
    if week >= from { result.words_in(week) == 0 }
  }

  Book { was: plan, first: part_before(plan.first, from), second: part_before(plan.second, from) }
}

// Places the words that were booked for `due`, or as many of them as there's room for.
fn Book.place(edit self, due: Week, edit spare: Room) {
  proved require @is_sound(spare.start) and due >= spare.start
  claim @is_sound(spare.start) and @was == old @was and spare.start == (old spare).start
  claim every week: Week {
    @words_in(week) + spare.spare(week) == (old self).words_in(week) + (old spare).spare(week)
  }

  if due < @was.second.start {
    catch_up(edit @first, @was.first, due, due, edit spare)
  } else if @first is some(first) and first.total() == @was.first.total() {
    after_rewrite = first.end() + @was.request.rewrite_weeks + 1
    catch_up(edit @second, @was.second, due, max(due, after_rewrite), edit spare)
  }
}

// The second reading only starts once the first is whole, so it's enough to count the second.
fn Book.finished(self) -> Plan? {
  claim every from: Week {
    if @is_sound(from) and result is some(plan) { has_slid(@was, plan, from) }
  }

  claim if result is some(plan) { plan.first == @first and plan.second == @second }

  (first, second) = (try @first, try @second)
  if second.total() < @was.second.total() { return none }
  prove second.read_by(second.end()) == second.total()
  Plan { ..@was, first, second }
}

// Takes the spare room of each week from `from` on, until `placed` has all the words that `was` has
// by the end of `due`.
fn catch_up(edit placed: Reading?, was: Reading, due: Week, from: Int, edit spare: Room) {
  proved require is_put_off(was, placed, spare.start) and spare.start <= due <= from
  claim is_put_off(was, placed, spare.start) and spare.start == (old spare).start
  claim if total(old placed) == was.total() { placed == old placed }
  claim if placed is some(it) { it.start >= ((old placed)?.start else from) }
  claim every week: Week {
    words_in(placed, week) + spare.spare(week)
      == words_in(old placed, week) + (old spare).spare(week)
  }

  var left = was.read_by(due) - total(placed)
  for week in max(from, placed?.end() else 0)..spare.end() {
    invariant is_put_off(was, placed, spare.start) and spare.start == (old spare).start
    invariant left == was.read_by(due) - total(placed) and week >= (placed?.end() else 0)

    if left <= 0 { return }
    share = min(left, spare.spare(week))
    if share == 0 { continue }

    // What's placed never gets ahead of `due`, and so of any later week.
    prove every later: Week {
      if later >= due { was.read_by(later) >= was.read_by(due) }
    }

    placed = extended(placed, week, share)
    spare.by_week[week - spare.start] -= share
    left -= share
  }
}

// Adds words to a reading's last week, or to a later one.
fn extended(take reading: Reading?, week: Week, words: Words) -> Reading {
  proved require words > 0 and week >= (reading?.end() else 0)
  claim result.start == (reading?.start else week) and result.end() == week
  claim result.total() == total(reading) + words
  claim every other: Week {
    result.words_in(other) == words_in(reading, other) + (if other == week { words } else { 0 })
  }

  claim every other: Week {
    result.read_by(other) == if other < week { read_by(reading, other) } else { result.total() }
  }

  Reading { start, by_week } = take reading else return Reading { start: week, by_week: [words] }
  var longer = by_week
  longer.grow_by(week - start + 1 - longer.size, 0)
  longer[week - start] += words
  Reading { start, by_week: longer }
}

fn part_before(reading: Reading, week: Week) -> Reading? {
  claim is_put_off(reading, result, week)
  claim if result is some(part) { part.start == reading.start and part.end() < week }

  earlier = reading.by_week[..(week - reading.start).clamp(0, reading.by_week.size)]
  last = try earlier.find_last_where(words => words > 0)
  Reading { start: reading.start, by_week: earlier[..last + 1] }
}

fn total(placed: Reading?) -> Int { placed?.total() else 0 }

spec fn words_in(placed: Reading?, week: Week) -> Int { placed?.words_in(week) else 0 }

spec fn read_by(placed: Reading?, week: Week) -> Int { placed?.read_by(week) else 0 }
