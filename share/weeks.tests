fn week_at(text: Str) -> Week { week_of(time.parse(text) else panic("that isn't a moment")) }

test "a week turns at midnight between Sunday and Monday" {
  week = week_at("2027-03-01T00:00:00Z")
  expect week_at("2027-02-28T23:59:59Z") == week - 1
  expect week_at("2027-03-07T23:59:59Z") == week
  expect "{monday(week)} to {sunday(week)}" == "2027-03-01 to 2027-03-07"
  expect describe(week) == "the week of March 1, 2027"
}

test "a week's Monday and Sunday are in that week" (week: Week) {
  expect week_of(monday(week).start_of_day()) == week
  expect week_of(sunday(week).start_of_day()) == week
  expect monday(week).monday() == monday(week)
}
