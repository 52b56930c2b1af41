// These tests break each rule in `State.rules` on purpose. The mutations never do, so nothing else
// would notice if a rule were weakened or removed.
import ../share/plan { Length, Reading, Request, RewriteWeeks }
import ../share/weeks { monday }
import ./ledger

// 1,000 words, with each reading in a single week.
fn booking_for(
  author_id: Str,
  first: Week,
  second: Week,
  rewrite_weeks: RewriteWeeks = 2,
) -> Booking {
  plan = Plan {
    request: Request { words: 1_000, ready: first, rewrite_weeks },
    percent: 50,
    first: Reading { start: first, by_week: [1_000] },
    second: Reading { start: second, by_week: [500] },
  }

  Booking { author_id, plan }
}

// Ann's book is read in weeks 10 and 14.
fn sample_state() -> State {
  var sample = State {}
  for week in 0..30 { sample.loads.put(week, Load { capacity: 2_000 }) }
  ledger.replace(edit sample, "anns", booking_for("ann", 10, 14))
  event = Event {
    booking_id: "anns",
    kind: :booked,
    at: Moment.epoch(),
    by_editor: false,
    ready: 10,
    last_week: 14,
  }

  sample.events.insert("first", event)
  sample
}

// Returns whether the rules let `user_id` make this edit. Only "eve" is an editor.
fn is_allowed(
  user_id: Str,
  this_week: Week = 5,
  before: State = sample_state(),
  make_edit: fn(edit State),
) -> Bool {
  role: Role = if user_id == "eve" { :editor } else { :author }
  var after = copy before
  var tx = saved_state.fake_tx(user_id, monday(this_week).start_of_day(), role.rank())
  make_edit(edit after)
  saved_state.run_rules(before, after, edit tx)
  tx.broken_rule is none
}

fn may_save(user_id: Str, id: Str, booking: Booking, this_week: Week = 5) -> Bool {
  is_allowed(user_id, this_week: this_week, current => ledger.replace(edit current, id, booking))
}

test "only the editor can set someone else's name" {
  name = Private<UserName>.new("ann", "Ann")
  expect is_allowed(each("ann", "eve"), current => current.names.put("ann", name))
  expect not is_allowed("bo", current => current.names.put("ann", name))
}

test "a name belongs to the person that it names" {
  anothers = Private<UserName>.new("bo", "Ann")
  expect not is_allowed(each("ann", "eve"), current => current.names.put("ann", anothers))
}

test "only the editor says how much she reads" {
  expect is_allowed("eve", current => current.loads.put(9, Load { capacity: 100 }))
  expect not is_allowed("ann", current => current.loads.put(9, Load { capacity: 100 }))
  expect is_allowed("eve", current => { current.second_percent = 10 })
  expect not is_allowed("ann", current => { current.second_percent = 10 })
}

fn name_book(edit current: State, owner: Str) {
  current.manuscripts.put("anns", Private(owner, Manuscript { title: "Salt", note: "" }))
}

test "only its author can name a book" {
  expect is_allowed("ann", current => name_book(edit current, "ann"))
  expect not is_allowed("ann", current => name_book(edit current, "bo"))
  expect not is_allowed("bo", current => name_book(edit current, each("ann", "bo")))
}

test "a title is never taken from its owner" {
  var before = sample_state()
  name_book(edit before, "bo")
  expect not is_allowed("ann", before: before, current => name_book(edit current, "ann"))
}

test "the history is never changed" {
  expect not is_allowed(each("ann", "eve"), current => current.events.remove("first"))
}

test "one author never changes another's dates" {
  expect may_save(each("ann", "eve"), "anns", booking_for("ann", 11, 15))
  expect may_save("bo", "new", booking_for("bo", 11, 15))
  expect not may_save("bo", "anns", booking_for(each("ann", "bo"), 11, 15))
  expect not is_allowed("bo", current => save_canceled(edit current, "bo", 5))
  expect not may_save("bo", "new", booking_for("ann", 11, 15))
  expect not may_save("eve", "anns", booking_for("bo", 10, 14))
}

test "a rewrite is never shortened, even by the editor" {
  expect may_save("ann", "anns", booking_for("ann", 10, 14, rewrite_weeks: 3))
  expect not may_save(each("ann", "eve"), "anns", booking_for("ann", 10, 14, rewrite_weeks: 1))
}

test "a move never makes anything sooner, even if it's the editor's" {
  plan = booking_for("ann", 10, 14).plan
  ready_sooner = Plan { ..plan, request: Request { ..plan.request, ready: 9 } }
  expect not may_save(each("ann", "eve"), "anns", Booking { author_id: "ann", plan: ready_sooner })
  expect not may_save(each("ann", "eve"), "anns", booking_for("ann", 10, 13))

  var waiting = sample_state()
  ledger.replace(edit waiting, "anns", Booking { author_id: "ann", plan: ready_sooner })
  first_sooner = Plan { ..ready_sooner, first: Reading { start: 9, by_week: [1_000] } }
  expect not is_allowed("ann", before: waiting, current => {
    ledger.replace(edit current, "anns", Booking { author_id: "ann", plan: first_sooner })
  })
}

test "a book keeps the share that it was booked with" {
  plan = Plan {
    ..booking_for("ann", 10, 14).plan,
    percent: 10,
    second: Reading { start: 14, by_week: [100] },
  }

  expect not may_save("ann", each("anns", "new"), Booking { author_id: "ann", plan })
}

// Cancels Ann's book, and lists that as the given person's doing.
fn save_canceled(
  edit current: State,
  by: Str,
  when: Week,
  booking: Booking = booking_for("ann", 10, 14),
) {
  ledger.replace(edit current, "anns", Booking { ..booking, is_canceled: true })
  current.events.insert("line {current.events.size()}", Event {
    booking_id: "anns",
    kind: :canceled,
    at: monday(when).start_of_day(),
    by_editor: by != "ann",
    ready: 10,
    last_week: 14,
  })
}

fn canceled_state(by: Str, when: Week = 5) -> State {
  var sample = sample_state()
  save_canceled(edit sample, by, when)
  sample
}

fn may_restore(user_id: Str, before: State, this_week: Week = 5) -> Bool {
  is_allowed(user_id, this_week: this_week, before: before, current => {
    ledger.replace(edit current, "anns", booking_for("ann", 10, 14))
  })
}

test "a canceled book keeps its dates" {
  (person, later) = (each("ann", "eve"), booking_for("ann", 11, 15))
  expect is_allowed(person, current => save_canceled(edit current, person, 5))
  expect not is_allowed(person, current => save_canceled(edit current, person, 5, booking: later))
  expect not is_allowed(person, before: canceled_state("ann"), current => {
    ledger.replace(edit current, "anns", Booking { ..later, is_canceled: each(true, false) })
  })
}

test "the history says who canceled a book, and when" {
  expect not may_save("ann", "anns", Booking { ..booking_for("ann", 10, 14), is_canceled: true })
  expect not is_allowed("eve", current => save_canceled(edit current, "ann", 5))
  expect not is_allowed("ann", current => save_canceled(edit current, "ann", 6))
}

test "an author never undoes the editor's cancellation" {
  expect may_restore("ann", canceled_state("ann")) and not may_restore("bo", canceled_state("ann"))
  expect may_restore("eve", canceled_state(each("ann", "eve")))
  expect not may_restore("ann", canceled_state("eve"))

  // Only the latest one counts.
  (earlier, latest) = each(("ann", "eve"), ("eve", "ann"))
  var twice = canceled_state(earlier)
  save_canceled(edit twice, latest, 5)
  expect may_restore("ann", twice) == (latest == "ann")
}

test "a book is only restored if it has missed none of its weeks" {
  (canceled_in, last_chance) = each((5, 9), (9, 9), (10, 13), (13, 13), (14, 14))
  (person, before) = (each("ann", "eve"), canceled_state("ann", when: canceled_in))
  expect may_restore(person, before, this_week: last_chance)
  expect not may_restore(person, before, this_week: last_chance + 1)
}

test "a week that has begun isn't planned again" {
  expect may_save("bo", "new", booking_for("bo", 6, 15))
  expect not may_save("bo", "new", booking_for("bo", 5, 15))
  expect not may_save("eve", "anns", booking_for("ann", 5, 14))
  expect not may_save("eve", "anns", booking_for("ann", 11, 14), this_week: 11)
  expect may_save("ann", "anns", booking_for("ann", 10, 15), this_week: 13)
  expect not may_save("ann", "anns", booking_for("ann", 11, 14), this_week: 10)
  expect not may_save("ann", "anns", booking_for("ann", 10, 15), this_week: 14)
  expect may_save("eve", "anns", booking_for("ann", 11, 14), this_week: 10)
}

// Returns whether `user_id` may change how a first reading of 600 and 400 words is spread.
fn may_spread(user_id: Str, by_week: List<Words>, this_week: Week) -> Bool {
  plan = booking_for("ann", 10, 20).plan
  was = Plan { ..plan, first: Reading { start: 10, by_week: [600, 400] } }
  var before = sample_state()
  ledger.replace(edit before, "anns", Booking { author_id: "ann", plan: was })

  words = Length(by_week.sum())
  now = Plan {
    ..plan,
    request: Request { ..plan.request, words },
    first: Reading { start: 10, by_week },
    second: Reading { start: 20, by_week: [Words(words / 2)] },
  }

  is_allowed(user_id, this_week: this_week, before: before, current => {
    ledger.replace(edit current, "anns", Booking { author_id: "ann", plan: now })
  })
}

test "only the editor can put off the rest of a reading, and its past stays as it was" {
  expect may_spread("eve", [600, 100, 300], this_week: each(10, 11))
  expect not may_spread("ann", [600, 100, 300], this_week: each(10, 11))
  expect may_spread("eve", [500, 400, 100], this_week: 10)
  expect not may_spread("eve", [500, 400, 100], this_week: 11)
  expect not may_spread("eve", [700, 300], this_week: 10)
}

test "only the editor can lengthen a reading that's under way, and only in the weeks to come" {
  expect may_spread("eve", [600, 400, 200], this_week: each(10, 11))
  expect not may_spread("ann", [600, 400, 200], this_week: each(10, 11))
  expect not may_spread("eve", [600, 600], this_week: 11)
  expect not may_spread("eve", [600, 400, 0, 200], this_week: 12)
}

test "what has been read stays read, unless it never came" {
  plan = booking_for("ann", 10, 14).plan
  read_again = Booking {
    author_id: "ann",
    plan: Plan { ..booking_for("ann", 16, 20).plan, request: plan.request },
  }

  expect may_save("eve", "anns", read_again, this_week: 10)
  expect not may_save("eve", "anns", read_again, this_week: each(11, 14, 15))
  expect may_save("eve", "anns", booking_for("ann", 16, 20), this_week: each(11, 14, 15))

  grown = Booking {
    author_id: "ann",
    plan: Plan { ..plan, rewritten_words: 1_200, second: Reading { start: 16, by_week: [600] } },
  }

  expect may_save("eve", "anns", grown, this_week: 14)
  expect not may_save("eve", "anns", grown, this_week: 15)
}

// Ann's book is read in weeks 10 and 11, and again in weeks 15 and 16.
test "a reading's past weeks only change for a later ready week, or a rewrite that needs them" {
  was = Plan {
    ..booking_for("ann", 10, 15).plan,
    first: Reading { start: 10, by_week: [600, 400] },
    second: Reading { start: 15, by_week: [300, 200] },
  }

  var before = sample_state()
  ledger.replace(edit before, "anns", Booking { author_id: "ann", plan: was })
  (later_first, later_second) =
    (Reading { ..was.first, start: 12 }, Reading { ..was.second, start: 17 })
  (this_week, first, ready, rewrite_weeks, is_fair) = each(
    (11, copy later_first, 10, 2, false),
    (11, copy later_first, 12, 2, true),
    (16, copy was.first, 10, 2, false),
    (16, copy was.first, 10, 3, false),
    (16, copy was.first, 10, 4, true),
  )

  request = Request { words: 1_000, ready, rewrite_weeks }
  plan = Plan { ..was, request, first, second: later_second }
  expect is_allowed("eve", this_week: this_week, before: before, current => {
    ledger.replace(edit current, "anns", Booking { author_id: "ann", plan })
  }) == is_fair
}

test "a week's total is the sum of its readings" {
  expect not is_allowed("bo", current => current.bookings.put("new", booking_for("bo", 10, 14)))
  expect not is_allowed("ann", current => current.bookings.put("anns", booking_for("ann", 10, 15)))
  expect not is_allowed("eve", current => current.loads.remove(10))
  expect not is_allowed("bo", current => current.loads.put(14, Load {
    capacity: 2_000,
    booked: 499,
  }))
}

test "moving a book gives back its old words, and leaves a neighbor's" {
  var sample = sample_state()
  ledger.replace(edit sample, "bos", booking_for("bo", 10, 15))
  ledger.replace(edit sample, "anns", booking_for("ann", 11, 15))
  expect ledger.room(sample.loads, 9).by_week[..6] == [1_000, 1_000, 2_000, 2_000, 2_000, 1_000]
}

// ## A start
// After a release, a start runs the invariants with every row counted as new, while requests wait.
// These tests rely on the usual limit of 30 seconds a run, so don't give them `set_time_limit`.

test "a start isn't held up by 3,000 canceled books" {
  expect is_allowed("eve", before: State {}, stored => {
    for week in 6..110 { stored.loads.put(week, Load { capacity: 30_000 }) }
    canceled = Booking { ..booking_for("eve", 6, 59, rewrite_weeks: 52), is_canceled: true }
    for number in 0..3_000 { ledger.add(edit stored, "{number}", canceled) }
  })
}

// Fills `span` weeks with 5,000 books, of which some are canceled.
fn fill_calendar(
  edit stored: State,
  span: Size,
  rewrite_weeks: RewriteWeeks,
  canceled_in_ten: Int,
) {
  for week in 6..span + 60 { stored.loads.put(week, Load { capacity: 500_000 }) }
  for number in 0..5_000 {
    first = 6 + number % span
    booking = booking_for("eve", first, first + rewrite_weeks + 1, rewrite_weeks: rewrite_weeks)
    is_canceled = number % 10 < canceled_in_ten
    ledger.add(edit stored, "{number}", Booking { ..booking, is_canceled })
  }
}

// Each of 5,000 books goes a week later, so most weeks keep their totals.
test "a change to every book is soon checked, and refused if one total is then wrong" {
  var before = State {}
  fill_calendar(edit before, 50, 4, 0)
  is_wrong = each(false, true)
  expect is_allowed("eve", before: before, current => {
    for number in 0..5_000 {
      first = 7 + number % 50
      ledger.replace(
        edit current,
        "{number}",
        booking_for("eve", first, first + 5, rewrite_weeks: 4),
      )
    }

    // Its first reading goes from week 31 to week 32, and neither total follows.
    if is_wrong {
      plan = booking_for("eve", 32, 37, rewrite_weeks: 4).plan
      current.bookings.put("24", Booking { author_id: "eve", plan })
    }
  }) != is_wrong
}

test "a start soon accepts any large calendar whose totals are right" {
  expect is_allowed("eve", before: State {}, stored => {
    fill_calendar(edit stored, each(50, 200), each(4, 52), each(0, 9))
  })
}

test "a start soon refuses a large calendar in which one week is wrong" {
  (week, is_missing) = (each(6, 60), each(true, false))
  expect not is_allowed("eve", before: State {}, stored => {
    fill_calendar(edit stored, 50, 4, 0)
    load = stored.load(week)
    stored.loads.put(week, Load(load.capacity, load.booked - 1))
    if is_missing { stored.loads.remove(week) }
  })
}
