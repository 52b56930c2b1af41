import ../share/plan { Length, Request, RewriteWeeks }
import ./planner

fn reading(start: Week, by_week: List<Words>) -> Reading { Reading { start, by_week } }

fn plan_with(first: Reading, rewrite_weeks: RewriteWeeks, second: Reading) -> Plan {
  request = Request { words: Length(first.total()), ready: first.start, rewrite_weeks }
  Plan { request, percent: 50, first, second }
}

fn from_week_10(by_week: List<Words>) -> Capacities {
  Capacities { start: 10, by_week: by_week.map(words => some(words)) }
}

fn starts(plans: [Plan?]) -> List<(Week, Week)?> {
  plans.map(plan => plan.map(it => (it.first.start, it.second.start)))
}

test "a reading that has begun keeps its earlier weeks, and goes on after the pause" {
  plan = plan_with(reading(7, [500, 500, 0, 1_000]), 1, reading(12, [1_000]))
  expect slide([plan], from_week_10([0, 600, 600, 600, 600, 600]))
    == [some(plan_with(reading(7, [500, 500, 0, 0, 600, 400]), 1, reading(14, [600, 400])))]
}

test "words aren't pulled forward into spare room, and spare weeks in a gap are given up" {
  plan = plan_with(reading(10, [500, 0, 500]), 1, reading(15, [500]))
  expect slide([plan], from_week_10(List.filled(6, 9_000))) == [some(plan)]
  expect slide([plan], from_week_10([9_000, 9_000, 0, 9_000, 9_000, 9_000]))
    == [some(plan_with(reading(10, [500, 0, 0, 500]), 1, reading(15, [500])))]
}

test "of two readings that were to start together, the one that was booked first stays" {
  plan = plan_with(reading(10, [1_000]), 1, reading(12, [500]))
  expect starts(slide([plan, plan], from_week_10(List.filled(5, 1_000))))
    == [some((10, 12)), some((11, 13))]
}

test "a second reading's turn goes by its own start, and not by its book's" {
  older = plan_with(reading(1, [1_000]), 1, reading(10, [500]))
  newer = plan_with(reading(9, [500, 500]), 1, reading(13, [500]))
  expect starts(slide([older, newer], from_week_10(List.filled(4, 500))))
    == [some((1, 11)), some((9, 13))]
}

test "a second reading whose first has no room leaves its weeks to others" {
  stuck = plan_with(reading(10, [4_000]), 1, reading(12, [2_000]))
  done = plan_with(reading(1, [1_000]), 1, reading(9, [400, 100]))
  expect starts(slide([stuck, done], from_week_10([100, 0, 3_999]))) == [none, some((1, 9))]
}

test "a book that fits exactly slides, and with one word less of room it doesn't" {
  plan = plan_with(reading(10, [1_000]), 1, reading(12, [500]))
  expect starts(slide([plan], from_week_10([0, 1_000, 9_000, 500]))) == [some((11, 13))]
  expect starts(slide([plan], from_week_10([0, 1_000, 9_000, 499]))) == [none]
  expect slide([], from_week_10([])).is_empty()
}

// ## A slow model
// It's written from NOTES.md, and counts in pages of 100 words. A reading is a list of the week in
// which each of its pages is read.

pub data Pages { first: List<Int>, rewrite: Int, second: List<Int> }

data Waiting { due: Int, starts: Int, book: Int, is_second: Bool }

// `capacity` has the pages for each week from week 0 on. A book that doesn't fit is none.
pub fn week_by_week(books: [Pages], capacity: [Int], from: Int) -> List<Pages?> {
  var waiting = List<Waiting>()
  for book, pages in books {
    for (is_second, weeks) in [(false, copy pages.first), (true, copy pages.second)] {
      for due in weeks {
        if due >= from {
          waiting.push(Waiting { due, starts: weeks[0], book, is_second })
        }
      }
    }
  }

  waiting.sort_by(page => (page.due, page.starts, page.book))
  var laid = books.map(pages => Pages {
    first: pages.first.filter(week => week < from),
    rewrite: pages.rewrite,
    second: pages.second.filter(week => week < from),
  })

  for week in from..capacity.size {
    for _ in 0..capacity[week] {
      next = waiting.find_where(page => {
        so_far = laid[page.book]
        is_rewritten = so_far.first.size == books[page.book].first.size
          and so_far.first.all(when => when + so_far.rewrite < week)
        page.due <= week and (is_rewritten or not page.is_second)
      })

      page = waiting.remove(next else break)
      if page.is_second {
        laid[page.book].second.push(week)
      } else {
        laid[page.book].first.push(week)
      }
    }
  }

  List.filled_by(laid.size, book => {
    if waiting.any(page => page.book == book) { none } else { some(copy laid[book]) }
  })
}

fn pages_of(plan: Plan) -> Pages {
  Pages {
    first: week_of_each_page(plan.first),
    rewrite: plan.request.rewrite_weeks,
    second: week_of_each_page(plan.second),
  }
}

fn week_of_each_page(laid: Reading) -> List<Int> {
  var weeks = List<Int>()
  for i, words in laid.by_week {
    expect words % 100 == 0
    weeks.grow_by(words / 100, laid.start + i)
  }

  weeks
}

type Few = Int where 0 <= it <= 5
type Wishes = List<(Few, Few, Few)> where 2 <= it.size <= 8

test "the queue slides as it would if each week were filled in turn" (
  wishes: Wishes,
  weeks: [Few; 24],
  from: Few,
  span: Few,
  most: Few,
) {
  var capacity = weeks.map(size => size * 4)
  var plans = List<Plan>()
  for (size, ready, rewrite) in wishes {
    spare = List.filled_by(capacity.size, week => {
      Size(capacity[week] * 100 - plans.sum(plan => plan.words_in(week)))
    })

    request = Request { words: 1_000 + size * 400, ready, rewrite_weeks: 1 + rewrite / 2 }
    plans.push(planner.plan_both(request, 50, Room { start: 0, by_week: spare }) catch _ {
      continue
    })
  }

  for week in from..=from + span { capacity[week] = min(capacity[week], most * 2) }
  by_week = capacity[from..].map(pages => some(Words(pages * 100)))
  expect slide(plans, Capacities { start: from, by_week }).map(plan => plan.map(pages_of))
    == week_by_week(plans.map(pages_of), capacity, from)
}
