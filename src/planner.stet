// Fits a book's readings into the editor's spare room. These functions only see numbers, so they
// can neither move another book nor give away whose it is.
import ../share/plan { Percent, Plan, Reading, Request, Words, second_length }
import ../share/weeks { Week, last_week }

// The words that are still free in each week from `start` on. Any other week has none.
pub data Room { start: Week, by_week: List<Size> } where start + by_week.size <= last_week

pub fn Room.spare(self, week: Int) -> Size { @by_week.get(week - @start) else 0 }

fn Room.end(self) -> Week { @start + @by_week.size }

// All the words that are free from `from` on.
pub spec fn Room.total_from(self, from: Int) -> Int {
  @by_week[min(max(from - @start, 0), @by_week.size)..].sum()
}

pub spec fn Room.holds(self, reading: Reading) -> Bool {
  every week: Week { reading.words_in(week) <= @spare(week) }
}

// Which reading there wasn't room for.
pub type NoRoom = first | second

// Takes all the spare room of each week in turn, until no words are left.
fn spread(words: Words, from: Int, room: Room) -> Reading? {
  require words > 0
  claim (result is none) == (room.total_from(from) < words)
  claim if result is some(reading) {
    reading.total() == words and reading.start >= max(from, room.start) and room.holds(reading)
  }

  // No room is passed over, so no reading could end sooner.
  claim if result is some(reading) {
    every week: Week {
      if from <= week < reading.end() { reading.words_in(week) == room.spare(week) }
    }
  }

  var start = min(max(from, room.start), room.end())
  var by_week = List<Words>(), left = words
  for week in start..room.end() {
    invariant start >= room.start
      and week == start + by_week.size
      and (start >= from or week == room.end())
    invariant 0 < left <= words and by_week.sum() + left == words
    invariant by_week.is_empty() or by_week[0] > 0
    invariant room.total_from(from) == by_week.sum() + room.total_from(week)
    invariant every i in 0..by_week.size { by_week[i] == room.spare(start + i) }
    invariant every skipped: Week {
      if from <= skipped < start { room.spare(skipped) == 0 }
    }

    share = min(left, room.spare(week))
    if share == 0 and by_week.is_empty() {
      start = week + 1
      continue
    }

    by_week.push(share)
    left -= share
    if left == 0 { return Reading { start, by_week } }
  }

  none
}

// Plans both readings, each as early as it can go.
pub fn plan_both(request: Request, percent: Percent, room: Room) -> Plan fails NoRoom {
  claim never panics
  claim if succeeds { result.request == request and result.percent == percent }
  claim if succeeds { room.holds(result.first) and room.holds(result.second) }
  claim if succeeds { result.first.start >= room.start }

  first = spread(request.words, request.ready, room) else fail NoRoom.first
  second = spread(second_length(request.words, percent), after_rewrite(first, request), room)
    else fail NoRoom.second
  Plan { request, percent, first, second }
}

// Plans a book again for a later delivery, a longer rewrite or a new length. A reading that still
// suits stays just as it is. Neither comes sooner, even if room has opened up, since an author who
// asks for more time mustn't be given less.
pub fn postpone(current: Plan, request: Request, room: Room) -> Plan fails NoRoom {
  claim never panics
  claim if succeeds {
    result.request == request and result.percent == current.percent
  }

  claim if succeeds {
    result.first.start >= current.first.start and result.second.start >= current.second.start
  }

  claim if succeeds {
    (result.first == current.first or room.holds(result.first))
      and (result.second == current.second or room.holds(result.second))
  }

  claim if succeeds
      and request.words == current.request.words
      and request.ready <= current.first.start {
    result.first == current.first
  }

  percent = current.percent
  first = keep_or_spread(current.first, request.words, request.ready, room) else fail NoRoom.first
  words = second_length(request.words, percent)
  second = keep_or_spread(current.second, words, after_rewrite(first, request), room)
    else fail NoRoom.second
  Plan { request, percent, first, second }
}

fn keep_or_spread(current: Reading, words: Words, from: Int, room: Room) -> Reading? {
  if current.total() == words and current.start >= from { return current }
  spread(words, max(from, current.start), room)
}

fn after_rewrite(first: Reading, request: Request) -> Int {
  first.end() + request.rewrite_weeks + 1
}
