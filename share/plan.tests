// For 1,000 words that are ready in week 10, and need two weeks of rewriting.
fn will_do(first: Reading, second: Reading, latest_words: Length = 1_000) -> Bool {
  is_sound(Request { words: 1_000, ready: 10, rewrite_weeks: 2 }, 50, first, second, latest_words)
}

fn reading(start: Week, by_week: List<Words>) -> Reading { Reading { start, by_week } }

test "a plan can't drop a word, start early or cut the rewrite short" {
  expect will_do(reading(10, [600, 400]), reading(14, [500]))
  expect not will_do(reading(10, [600, 399]), reading(14, [500]))
  expect not will_do(reading(10, [600, 400]), reading(14, [499]))
  expect not will_do(reading(9, [600, 400]), reading(14, [500]))
  expect not will_do(reading(10, [600, 400]), reading(13, [500]))
}

test "the second reading has its share of the latest length, and stays the shorter" {
  expect will_do(reading(10, [1_000]), reading(14, [999]), latest_words: 1_998)
  expect not will_do(reading(10, [1_000]), reading(14, [500]), latest_words: 1_998)
  expect not will_do(reading(10, [1_000]), reading(14, [1_000]), latest_words: 1_999)
}
