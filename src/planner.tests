import ../share/plan { Length, RewriteWeeks }

fn planned(words: Length, ready: Week, rewrite_weeks: RewriteWeeks, spare: List<Size>) -> Plan {
  plan_both(Request { words, ready, rewrite_weeks }, 50, Room { start: 10, by_week: spare })
}

test "a reading takes what's spare in each week, and skips a full one" {
  found = planned(5_000, 11, 2, [9_000, 0, 2_000, 0, 2_500, 1_000, 9_000, 9_000, 2_000, 9_000])
  expect found.first == Reading { start: 12, by_week: [2_000, 0, 2_500, 500] }
  expect found.second == Reading { start: 18, by_week: [2_000, 500] }
  expect found.gap() == 2
}

test "the gap grows when the weeks after it are full" {
  found = planned(1_000, 10, 1, [1_000, 1_000, 0, 0, 1_000])
  expect found.second.start == 14 and found.gap() == 3
}

test "an odd length rounds the second reading up" {
  expect planned(1_001, 10, 1, [2_000, 0, 2_000]).second.total() == 501
}

test "a book that fits exactly is planned, and one more word is refused" {
  expect planned(2_000, 10, 1, [2_000, 0, 1_000]).second.end() == 12
  expect planned(2_000, 10, 1, [2_000, 0, 999]) fails NoRoom.second
  expect planned(3_001, 10, 1, [2_000, 0, 1_000]) fails NoRoom.first
}

test "the rewrite isn't cut short to make a book fit" {
  expect planned(1_000, 10, 3, [9_000, 9_000, 9_000, 9_000]) fails NoRoom.second
}

test "nothing fits in an empty calendar, or after its end" {
  expect planned(1_000, 10, 1, []) fails NoRoom.first
  expect planned(1_000, last_week, 52, [9_000, 9_000, 9_000]) fails NoRoom.first
}

// A slow model, which gives each word its own place. It returns the week of each.
fn word_by_word(words: Int, from: Int, spare: [Size]) -> List<Int>? {
  var places = List<Int>()
  for i, count in spare {
    if 10 + i >= from { places.grow_by(count, 10 + i) }
  }

  if places.size < words { none } else { places[..words].map(week => week) }
}

type Few = Int where 0 <= it <= 4

test "plans match a model that places one word at a time" (
  extra: u8,
  wait: Few,
  rewrite: Few,
  halves: [Few; 14],
) {
  (words, spare) = (1_000 + Int(extra) * 9, halves.map(count => Size(count * 500)))
  first = word_by_word(words, 9 + wait, spare) else {
    expect planned(words, 9 + wait, 1 + rewrite, spare) fails NoRoom.first
    return
  }

  second = word_by_word((words + 1) / 2, first[words - 1] + rewrite + 2, spare) else {
    expect planned(words, 9 + wait, 1 + rewrite, spare) fails NoRoom.second
    return
  }

  found = planned(words, 9 + wait, 1 + rewrite, spare)
  for week in 0..30 {
    expect found.first.words_in(week) == first.count(place => place == week)
    expect found.second.words_in(week) == second.count(place => place == week)
  }
}

test "a delay leaves alone a reading that still suits, though there's room for it sooner" {
  current = planned(2_000, 10, 1, [0, 0, 2_000, 0, 0, 0, 1_000])
  roomy = Room { start: 10, by_week: List.filled(12, 9_000) }
  a_little = replan(current, Request { words: 2_000, ready: 11, rewrite_weeks: 3 }, roomy, 9)
  expect a_little.first == current.first and a_little.second == current.second

  a_lot = replan(current, Request { words: 2_000, ready: 13, rewrite_weeks: 3 }, roomy, 9)
  expect (a_lot.first.start, a_lot.second.start) == (13, 17)

  longer = replan(current, Request { words: 10_000, ready: 10, rewrite_weeks: 1 }, roomy, 9)
  expect longer.first == Reading { start: 12, by_week: [9_000, 1_000] }
  expect longer.second == Reading { start: 16, by_week: [5_000] }
}
