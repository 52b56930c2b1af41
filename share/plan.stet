// A book's plan: two readings with a rewrite between them. The rules are on the types, so a plan
// that drops a word or cuts the rewrite short can't be made, sent or saved.
import ./weeks { Week }

pub type Words = Int where 0 <= it <= 500_000, "Enter 0 to 500,000 words."
pub type Length = Int where 1_000 <= it <= 500_000, "Enter 1,000 to 500,000 words."
pub type RewriteWeeks = Int where 1 <= it <= 52, "Enter 1 to 52 weeks."
pub type Percent = Int where 10 <= it <= 90, "Enter a share from 10% to 90%."

// What an author asks for. The manuscript is ready by the Monday of the week `ready`.
pub data Request { words: Length, ready: Week, rewrite_weeks: RewriteWeeks }

// The words that are read in each week from `start` on. A week in the middle may have none.
pub data Reading { start: Week, by_week: List<Words> }
  where by_week.size > 0
    and by_week[0] > 0
    and by_week[by_week.size - 1] > 0
    and start + by_week.size - 1 <= weeks.last_week

// The last week of the reading.
pub fn Reading.end(self) -> Week { @start + @by_week.size - 1 }

pub fn Reading.is_under_way(self, this_week: Week) -> Bool { @start <= this_week <= @end() }

pub fn Reading.words_in(self, week: Week) -> Words {
  claim result == if @start <= week <= @end() { @by_week[week - @start] } else { 0 }

  @by_week.get(week - @start) else 0
}

pub fn Reading.total(self) -> Int { @by_week.sum() }

// The words that have been read by the end of `week`.
pub fn Reading.read_by(self, week: Week) -> Int {
  claim never panics
  claim 0 <= result <= @total() and (result == @total()) == (week >= @end())

  @by_week[..(week - @start + 1).clamp(0, @by_week.size)].sum()
}

// Both the queue and its claims count with `read_by`, so this ties that to each week's own words.
pub proof fn is_read_week_by_week(reading: Reading, week: Week) {
  claim reading.read_by(week)
    == reading.words_in(week) + (if week == 0 { 0 } else { reading.read_by(week - 1) })
}

// Some weeks in a row. Either each has words of the reading, or they're a pause and none does.
pub data Stretch { key from: Week, through: Week, is_pause: Bool }

pub fn Reading.stretches(self) -> List<Stretch> {
  var found = List<Stretch>()
  for week in @start..=@end() {
    is_pause = @words_in(week) == 0
    if found.last()?.is_pause == is_pause {
      found[found.size - 1].through = week
    } else {
      found.push(Stretch { from: week, through: week, is_pause })
    }
  }

  found
}

// How many words the second reading counts as.
pub fn second_length(words: Length, percent: Percent) -> Words {
  claim 0 < result < words
  claim result * 100 >= words * percent and (result - 1) * 100 < words * percent

  (words * percent).ceil_div(100)
}

// The longest rewritten draft whose second reading has fewer words than a first reading of `words`.
pub fn longest_rewritten(words: Length, percent: Percent) -> Int {
  claim every length: Length {
    (length <= result) == (second_length(length, percent) < words)
  }

  (words - 1) * 100 / percent
}

// `percent` is the second reading's share, as it was when the book was booked. `rewritten_words` is
// the rewritten draft's length, if that isn't the manuscript's.
pub data Plan {
  request: Request,
  percent: Percent,
  first: Reading,
  second: Reading,
  rewritten_words: Length? = none,
} where is_sound(request, percent, first, second, rewritten_words else request.words)

pub fn is_sound(
  request: Request,
  percent: Percent,
  first: Reading,
  second: Reading,
  latest_words: Length,
) -> Bool {
  first.total() == request.words
    and second.total() == second_length(latest_words, percent)
    and second.total() < first.total()
    and first.start >= request.ready
    and second.start > first.end() + request.rewrite_weeks
}

// What was last asked for, which has the rewritten draft's length if there is one.
pub fn Plan.latest_request(self) -> Request {
  Request { ..@request, words: @rewritten_words else @request.words }
}

pub fn Plan.words_in(self, week: Week) -> Int {
  claim result == max(@first.words_in(week), @second.words_in(week))  // They never share a week.

  @first.words_in(week) + @second.words_in(week)
}

// Whether it has words in any week that comes after `after`, and no later than `through`.
pub fn Plan.has_words_between(self, after: Week, through: Week) -> Bool {
  claim result == any week: Week { after < week <= through and @words_in(week) > 0 }

  for week in max(after + 1, @first.start)..=min(through, @second.end()) {
    if @words_in(week) > 0 { return true }
  }

  false
}

// The whole weeks between the readings. That's more than were asked for if the editor is busy.
pub fn Plan.gap(self) -> Int {
  claim result >= @request.rewrite_weeks

  @second.start - @first.end() - 1
}

// What an author relies on, for any plan at all. It's worded without `is_sound`, so that a slip
// there would show.
pub proof fn keeps_its_promises(plan: Plan, week: Week) {
  claim plan.first.by_week.sum() == plan.request.words
  claim plan.second.by_week.sum() * 100
    >= (plan.rewritten_words else plan.request.words) * plan.percent
  claim plan.second.by_week.sum() < plan.request.words
  claim if week < plan.request.ready { plan.words_in(week) == 0 }

  // After a week with any of the first reading, the second stays away for the whole rewrite.
  claim every other: Week {
    if plan.first.words_in(week) > 0 and plan.second.words_in(other) > 0 {
      other - week > plan.request.rewrite_weeks
    }
  }
}
