// How weeks and amounts are put into words.
import locale
import ../../share/plan { Plan, Reading }
import ../../share/weeks { Week, monday, sunday }

// "Mar 8"
pub fn short_date(week: Week) -> Text { locale.date(monday(week), :month_and_day) }

// "Mar 8, 2027"
pub fn full_date(week: Week) -> Text { locale.date(monday(week)) }

// The Sunday that a week ends on.
pub fn end_date(week: Week) -> Text { locale.date(sunday(week)) }

pub fn last_day(plan: Plan) -> Text { end_date(plan.second.end()) }

// "Mar 8 – Mar 28, 2027", from one week's Monday to another's Sunday.
pub fn dates(from: Week, through: Week) -> Text {
  is_one_year = monday(from).year == sunday(through).year
  "{if is_one_year { short_date(from) } else { full_date(from) }} – {end_date(through)}"
}

pub fn reading_dates(reading: Reading) -> Text { dates(reading.start, reading.end()) }

pub fn rewrite_dates(plan: Plan) -> Text { dates(plan.first.end() + 1, plan.second.start - 1) }

// "82,000 words"
pub fn words(count: Int) -> Text {
  if count == 1 { "1 word" } else { "{count.with_commas()} words" }
}

// "95,000 words, rewritten to 98,000"
pub fn length(plan: Plan) -> Text {
  rewritten = plan.rewritten_words else return words(plan.request.words)
  "{words(plan.request.words)}, rewritten to {rewritten.with_commas()}"
}

// "6 weeks"
pub fn weeks(count: Int) -> Text { count.with_noun("week", "weeks") }

// "2 weeks later"
pub fn shift(later: Int) -> Text {
  if later < 0 { "{weeks(-later)} sooner" } else { "{weeks(later)} later" }
}
