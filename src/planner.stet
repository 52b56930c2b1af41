// Fits a book's readings into the editor's spare room. These functions only see numbers, so they
// can neither move another book nor give away whose it is.
import ../share/plan {
  Length, Percent, Plan, Reading, Request, Words, is_read_week_by_week, second_length,
}
import ../share/weeks { Week, last_week }

// The words that are still free in each week from `start` on. Any other week has none.
pub data Room { start: Week, by_week: List<Size> } where start + by_week.size <= last_week

pub fn Room.spare(self, week: Int) -> Size { @by_week.get(week - @start) else 0 }

pub fn Room.end(self) -> Week { @start + @by_week.size }

// A move needs this of its room, so that it puts nothing new in a week that has begun. No week
// comes after `last_week`, so in that one the room starts there too, and is empty.
pub spec fn Room.is_still_to_come(self, this_week: Week) -> Bool {
  @start > this_week or @start == last_week
}

// All the words that are free from `from` on.
pub spec fn Room.total_from(self, from: Int) -> Int {
  @by_week[min(max(from - @start, 0), @by_week.size)..].sum()
}

pub spec fn Room.holds(self, reading: Reading) -> Bool {
  every week: Week { reading.words_in(week) <= @spare(week) }
}

// Whether `reading` is one way to read `words` in this room, starting no sooner than `from`.
spec fn Room.could_read(self, reading: Reading, words: Int, from: Int) -> Bool {
  reading.total() == words and reading.start >= from and @holds(reading)
}

pub spec fn is_no_later(reading: Reading, other: Reading) -> Bool {
  reading.start <= other.start and reading.end() <= other.end()
}

// Which reading there wasn't room for.
pub type NoRoom = first | second

// Takes all the spare room of each week in turn, until no words are left.
fn spread(words: Words, from: Int, room: Room) -> Reading? {
  require words > 0
  claim (result is none) == (room.total_from(from) < words)
  claim if result is some(reading) {
    reading.total() == words and reading.start >= max(from, room.start) and room.holds(reading)
  }

  // No room is passed over.
  claim if result is some(reading) {
    every week: Week {
      if from <= week < reading.end() { reading.words_in(week) == room.spare(week) }
    }
  }

  // If there's any way to read the words, this finds one, which starts and ends no later.
  claim every other: Reading {
    if room.could_read(other, words, from) {
      result is some(reading) and is_no_later(reading, other)
    }
  }

  prove every other: Reading {
    if room.could_read(other, words, from) {
      room.spare(other.start) > 0
        and room.total_from(from) - room.total_from(other.end() + 1) >= words
    }
  } by {
    needs_its_weeks(room, other, words, from)
  }

  var start = min(max(from, room.start), room.end())
  var by_week = List<Words>(), left = words
  for week in start..room.end() {
    invariant start >= room.start
      and week == start + by_week.size
      and (start >= from or week == room.end())
    invariant 0 < left <= words and by_week.sum() + left == words
    invariant by_week.is_empty() or by_week[0] > 0
    invariant room.total_from(from) == by_week.sum() + room.total_from(week)
    invariant every i in 0..by_week.size { by_week[i] == room.spare(start + i) }
    invariant every skipped: Week {
      if from <= skipped < start { room.spare(skipped) == 0 }
    }

    invariant every other: Reading {
      if room.could_read(other, words, from) { other.end() >= week }
    }

    share = min(left, room.spare(week))
    if share == 0 and by_week.is_empty() {
      start = week + 1
      continue
    }

    by_week.push(share)
    left -= share
    if left == 0 { return Reading { start, by_week } }
  }

  none
}

// A reading starts in a week that has room, and can't end before there has been room for it all.
proof fn needs_its_weeks(room: Room, reading: Reading, words: Int, from: Int) {
  claim if room.could_read(reading, words, from) {
    room.spare(reading.start) > 0
      and room.total_from(from) - room.total_from(reading.end() + 1) >= words
  }

  if not room.could_read(reading, words, from) { return }
  fits_its_weeks(room, reading, 0)
  room_runs_down(room, from, reading.start)
  prove reading.words_in(reading.start) > 0
}

// What's left of a reading after `done` weeks is within the room of the weeks that it has left.
proof fn fits_its_weeks(room: Room, reading: Reading, done: Int) {
  require room.holds(reading) and 0 <= done <= reading.by_week.size
  decreases reading.by_week.size - done
  claim reading.by_week[done..].sum()
    <= room.total_from(reading.start + done) - room.total_from(reading.end() + 1)

  if done == reading.by_week.size { return }
  prove reading.words_in(reading.start + done) <= room.spare(reading.start + done)
  fits_its_weeks(room, reading, done + 1)
}

proof fn room_runs_down(room: Room, sooner: Int, later: Int) {
  require sooner <= later
  claim room.total_from(sooner) >= room.total_from(later)
}

// Plans both readings, each as early as it can go.
pub fn plan_both(request: Request, percent: Percent, room: Room) -> Plan fails NoRoom {
  claim never panics
  claim if succeeds { result.request == request and result.percent == percent }
  claim if succeeds { room.holds(result.first) and room.holds(result.second) }
  claim if succeeds { result.first.start >= room.start }

  // If any plan would fit, this finds one, and neither of its readings is later.
  claim every other: Plan {
    if other.request == request
        and other.percent == percent
        and other.rewritten_words is none
        and room.holds(other.first)
        and room.holds(other.second) {
      succeeds
        and is_no_later(result.first, other.first)
        and is_no_later(result.second, other.second)
    }
  }

  first = spread(request.words, request.ready, room) else fail NoRoom.first
  second = spread(second_length(request.words, percent), after_rewrite(first, request), room)
    else fail NoRoom.second
  Plan { request, percent, first, second }
}

// What NOTES.md asks of a move, apart from being early.
pub spec fn is_fair_move(current: Plan, moved: Plan, room: Room, this_week: Week) -> Bool {
  (ready, drafted) = (moved.request.ready, moved.first.end() + moved.request.rewrite_weeks + 1)
  moved.percent == current.percent
    and (if moved.request.words == current.request.words and ready <= current.first.start {
      moved.first == current.first
    } else {
      may_replace(current.first, moved.first, ready, room, this_week)
    })
    and (moved.second == current.second
      or may_replace(current.second, moved.second, drafted, room, this_week))
}

// A reading that's under way carries on, unless it now has to wait until `from`.
spec fn may_replace(
  current: Reading,
  moved: Reading,
  from: Int,
  room: Room,
  this_week: Week,
) -> Bool {
  moved.start >= current.start
    and if from <= current.start <= this_week <= current.end() {
      carries_on(current, moved, room, this_week)
    } else {
      room.holds(moved)
    }
}

// The weeks that are over are the same, and don't hold it all. This week only has fewer words if it
// has the last of them.
spec fn carries_on(current: Reading, moved: Reading, room: Room, this_week: Week) -> Bool {
  moved.start == current.start
    and this_week <= moved.end() < last_week
    and moved.words_in(this_week) <= current.words_in(this_week)
    and every week: Week {
      if week > this_week {
        moved.words_in(week) <= room.spare(week)
      } else {
        moved.words_in(week) == current.words_in(week) or week == this_week == moved.end()
      }
    }
}

// A new length is too short for a reading whose weeks that are over hold this many words.
pub data AlreadyRead { words: Int }

// Plans a book again for a later delivery, a longer rewrite or a new length. A reading that still
// suits stays just as it is. Neither starts sooner, even if room has opened up, since an author who
// asks for more time mustn't be given less.
pub fn replan(
  current: Plan,
  request: Request,
  room: Room,
  this_week: Week,
  rewritten_words: Length? = none,
) -> Plan fails NoRoom | AlreadyRead {
  proved require second_length(rewritten_words else request.words, current.percent) < request.words
  proved require room.is_still_to_come(this_week)
  claim never panics
  claim if succeeds {
    result.request == request and result.rewritten_words == rewritten_words
  }

  claim if succeeds { is_fair_move(current, result, room, this_week) }

  // `is_fair_move` covers the next three too. They're kept on purpose, and worded without it, so
  // that a slip there would show.
  claim if succeeds { result.percent == current.percent }
  claim if succeeds {
    result.first.start >= current.first.start and result.second.start >= current.second.start
  }

  claim if succeeds
      and request.words == current.request.words
      and request.ready <= current.first.start {
    result.first == current.first
  }

  // `is_fair_move` lets a second reading stay, and this says when it has to.
  claim if succeeds
      and current.second.total()
        == second_length(rewritten_words else request.words, current.percent)
      and current.second.start > result.first.end() + request.rewrite_weeks {
    result.second == current.second
  }

  // If any move would do, this finds one, and each reading that it moves is no later.
  claim every other: Plan {
    if other.request == request
        and other.rewritten_words == rewritten_words
        and is_fair_move(current, other, room, this_week) {
      succeeds
        and is_no_later(result.first, other.first)
        and (result.second == current.second or is_no_later(result.second, other.second))
    }
  }

  percent = current.percent
  first = keep_or_spread(current.first, request.words, request.ready, room, this_week)
    else fail NoRoom.first
  words = second_length(rewritten_words else request.words, percent)
  second = keep_or_spread(current.second, words, after_rewrite(first, request), room, this_week)
    else fail NoRoom.second
  Plan { request, percent, first, second, rewritten_words }
}

fn keep_or_spread(
  current: Reading,
  words: Words,
  from: Int,
  room: Room,
  this_week: Week,
) -> Reading? {
  proved require words > 0 and room.is_still_to_come(this_week)

  if current.start < from { return spread(words, from, room) }
  if current.total() == words { return current }
  if current.is_under_way(this_week) { return resize(current, words, room, this_week) }
  spread(words, current.start, room)
}

// Spreads a reading that's under way from its own start. Each week that has begun offers just the
// words that the reading has there, so it's filled as it was until none are left.
fn resize(current: Reading, words: Words, room: Room, this_week: Week) -> Reading? {
  proved require words > 0 and current.is_under_way(this_week)
  proved require room.is_still_to_come(this_week)
  claim never panics
  claim fails == (words <= read_before(current, this_week))
  claim if succeeds and result is some(resized) {
    resized.total() == words and carries_on(current, resized, room, this_week)
  }

  claim every other: Reading {
    if other.total() == words and carries_on(current, other, room, this_week) {
      succeeds and result is some(resized) and is_no_later(resized, other)
    }
  }

  // A reading that carries on has all that has been read, and more.
  prove every other: Reading {
    if carries_on(current, other, room, this_week) {
      read_before(current, this_week) < other.total()
    }
  } by {
    has_read_no_more(current, other, this_week)
  }

  already_read = read_before(current, this_week)
  if words <= already_read { fail AlreadyRead { words: already_read } }

  start = current.start
  own_room = Room {
    start,
    by_week: List.filled_by(room.end() - start, i => {
      if start + i <= this_week { Size(current.words_in(start + i)) } else { room.spare(start + i) }
    }),
  }

  resized = try spread(words, start, own_room)
  proof has_read_no_more(resized, current, this_week)
  resized
}

fn read_before(reading: Reading, week: Week) -> Int {
  reading.read_by(week) - reading.words_in(week)
}

// With no more words than another in any earlier week, a reading has read no more in all.
proof fn has_read_no_more(reading: Reading, other: Reading, week: Week) {
  claim if (every earlier: Week {
    earlier >= week or reading.words_in(earlier) <= other.words_in(earlier)
  }) {
    read_before(reading, week) <= read_before(other, week)
  }

  is_read_week_by_week(reading, week)
  is_read_week_by_week(other, week)
  if week > 0 { has_read_no_more(reading, other, week - 1) }
}

fn after_rewrite(first: Reading, request: Request) -> Int {
  first.end() + request.rewrite_weeks + 1
}
