import ./plan { Reading, Request }

test "a book goes through each stage as its weeks come" {
  booked = Plan {
    request: Request { words: 1_000, ready: 9, rewrite_weeks: 1 },
    percent: 50,
    first: Reading { start: 10, by_week: [600, 400] },
    second: Reading { start: 14, by_week: [300, 200] },
  }

  expect List.filled_by(8, i => stage_of(booked, false, 9 + i).label.first_bytes(3)).join(" ")
    == "Boo Fir Fir Rew Rew Sec Sec Fin"
  expect stage_of(booked, true, 10) is :canceled
}
