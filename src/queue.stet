// Lets the queue of booked words slide into weeks that have less room than they had. Like the
// planner, this only sees numbers.
//
// NOTES.md fills one week after another. This gives the same dates by going through the words in
// the order of their turn, and giving each the earliest room that's left.
import ../share/plan { Plan, Reading, Words }
import ../share/weeks { Week }
import ./planner { Room }

// Lays the plans out again in `room`, which has each week's whole capacity from the first week off.
// `plans` is in the order that they were booked. One whose words don't all fit comes back as none.
pub fn slide(plans: [Plan], room: Room) -> List<Plan?> {
  var spare = copy room
  var books = plans.map(plan => Book.starting(plan, room.start))
  for due in room.start..room.end() {
    for at in in_turn(plans, due) { books[at].place(due, edit spare) }
  }

  books.map(book => book.finished())
}

// The positions of the plans that have words booked for `due`. The reading that was to start sooner
// goes first, and the sort is stable, so a tie goes to the book that was booked first.
fn in_turn(plans: [Plan], due: Week) -> List<Int> {
  List
    .filled_by(plans.size, at => at)
    .filter(at => plans[at].words_in(due) > 0)
    .sorted_by(at => reading_in(plans[at], due).start)
}

fn reading_in(plan: Plan, week: Week) -> read Reading {
  if week < plan.second.start { plan.first } else { plan.second }
}

// A book that's being laid out again. Each reading has the words that have been placed so far.
type Book { was: Plan, first: Reading?, second: Reading? }

fn Book.starting(plan: Plan, from: Week) -> Book {
  Book { was: plan, first: part_before(plan.first, from), second: part_before(plan.second, from) }
}

// Places the words that were booked for `due`, or as many of them as there's room for.
fn Book.place(edit self, due: Week, edit spare: Room) {
  if due < @was.second.start {
    catch_up(edit @first, @was.first, due, due, edit spare)
  } else if @first is some(first) and first.total() == @was.first.total() {
    after_rewrite = first.end() + @was.request.rewrite_weeks + 1
    catch_up(edit @second, @was.second, due, max(due, after_rewrite), edit spare)
  }
}

fn Book.finished(self) -> Plan? {
  (first, second) = (try @first, try @second)
  if second.total() < @was.second.total() { return none }
  Plan { ..@was, first, second }
}

// Takes the spare room of each week from `from` on, until `placed` has all the words that `was` has
// by the end of `due`.
fn catch_up(edit placed: Reading?, was: Reading, due: Week, from: Int, edit spare: Room) {
  var left = was.read_by(due) - (placed?.total() else 0)
  for week in max(from, placed?.end() else 0)..spare.end() {
    if left <= 0 { return }
    share = min(left, spare.spare(week))
    if share == 0 { continue }
    placed = extended(placed, week, share)
    spare.by_week[week - spare.start] -= share
    left -= share
  }
}

// Adds words to a reading's last week, or to a later one.
fn extended(take reading: Reading?, week: Week, words: Words) -> Reading {
  Reading { start, by_week } = take reading else return Reading { start: week, by_week: [words] }
  var longer = by_week
  longer.grow_by(week - start + 1 - longer.size, 0)
  longer[week - start] += words
  Reading { start, by_week: longer }
}

fn part_before(reading: Reading, week: Week) -> Reading? {
  earlier = reading.by_week[..(week - reading.start).clamp(0, reading.by_week.size)]
  last = try earlier.find_last_where(words => words > 0)
  Reading { start: reading.start, by_week: earlier[..last + 1] }
}
