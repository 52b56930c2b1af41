import ./plan { Reading, Request }

// Week 2,983 begins on March 8, 2027.
fn file_for(title: Str) -> Text {
  booked = Plan {
    request: Request { words: 1_000, ready: 2_983, rewrite_weeks: 1 },
    percent: 50,
    first: Reading { start: 2_984, by_week: [600, 400] },
    second: Reading { start: 2_987, by_week: [500] },
  }

  write("b1", title, booked, Moment.epoch() + 3_723s)
}

test "each entry ends on the day after its last" {
  lines = file_for("Salt").split_text("\r\n").list()
  expect lines.filter_map(line => line.strip_prefix("DTSTART;VALUE=DATE:"))
    == ["20270308", "20270315", "20270329", "20270405"]
  expect lines.filter_map(line => line.strip_prefix("DTEND;VALUE=DATE:"))
    == ["20270309", "20270329", "20270405", "20270412"]
  expect lines.has("DTSTAMP:19700101T010203Z") and lines.has("SUMMARY:Rewrite: Salt")
}

test "a title can't add a line of its own" {
  expect file_for("A, b; c\\\r\nEND").contains("SUMMARY:Rewrite: A\\, b\\; c\\\\  END\r\n")
}

test "a long title is folded without losing a letter" {
  title = "é".repeat(200)
  expect file_for(title).split_text("\r\n").list().all(line => line.size <= 75)
  expect file_for(title).replace("\r\n ", "").contains("Rewrite: {title}\r\n")
}
