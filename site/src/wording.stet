// How weeks and amounts are put into words.
import locale
import ../../share/weeks { Week, monday }

// "Mar 8"
pub fn short_date(week: Week) -> Text { locale.date(monday(week), :month_and_day) }

// "Mar 8, 2027"
pub fn full_date(week: Week) -> Text { locale.date(monday(week)) }

// "82,000 words"
pub fn words(count: Int) -> Text {
  if count == 1 { "1 word" } else { "{count.with_commas()} words" }
}

// "6 weeks"
pub fn weeks(count: Int) -> Text { count.with_noun("week", "weeks") }
