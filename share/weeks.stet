// The calendar counts in whole weeks, each of which runs from Monday to Sunday.
import time

// Week 0 began on Monday, January 5, 1970. The limit keeps every week within the year 9999.
pub type Week = Int where 0 <= it <= last_week, "Choose a week."

pub const last_week = 400_000
const first_monday = 4  // as a day number

// How many weeks after this one the editor can enter.
pub const weeks_ahead = 104

// The week that a moment falls in, by UTC.
pub fn week_of(moment: Moment) -> Week {
  // In milliseconds, week 0 began 345,600,000 after the epoch, and a week lasts 604,800,000.
  spec elapsed = moment.ms() - 345_600_000
  claim if 0 <= elapsed < last_week * 604_800_000 { result == elapsed / 604_800_000 }

  (time.date(moment).day_number() - first_monday).floor_div(7).clamp(0, last_week)
}

pub fn monday(week: Week) -> time.Date { time.Date.from_day_number(first_monday + week * 7) }

pub fn sunday(week: Week) -> time.Date { time.Date.from_day_number(first_monday + week * 7 + 6) }

// Names a week in a message from the server, as in "the week of March 8, 2027".
pub fn describe(week: Week) -> Text {
  day = monday(week)
  "the week of {time.month_names[day.month - 1]} {day.day}, {day.year}"
}
