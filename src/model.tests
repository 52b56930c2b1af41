// Runs generated requests on the server and on a slow model, and compares the two after each. The
// model is written from NOTES.md, and shares no code with the server.
import calls { Edit, Seen }
import server/scenarios { Reply, TestClient, kill, start }
import ../share/plan { Percent, Reading, Request }
import ./books { Details }
import ./capacity
import ./helpers { asking, cancel, invited, off, pass_weeks, restore, signed_in, week }
import ./main { play }
import ./moves
import ./offers
import ./queue { Pages, week_by_week }
import ./time_off

// The model counts in pages of 100 words, and in weeks from the scene's start. A reading is a list
// of the week in which each of its pages is read.
data Wish { pages: Int, ready: Int, rewrite: Int }

// `wish` has the latest length, which is the rewritten draft's if it isn't the size of `first`.
data Novel {
  author: Person,
  wish: Wish,
  percent: Int,
  first: List<Int>,
  second: List<Int>,
  is_canceled: Bool = false,
  canceled_by: Person = :editor,
  canceled_in: Int = 0,
}

// A week that isn't in `entered` is blank, and its capacity is 0.
data Model {
  today: Int = 0,
  percent: Int = 50,
  capacity: List<Int>,
  entered: Set<Int> = Set(),
  novels: List<Novel> = [],
}

type Person = ann | bo | editor

const calendar_weeks = 20

fn Model.booked(self, when: Int) -> Int {
  @novels
    .filter(novel => not novel.is_canceled)
    .sum(novel => (novel.first + novel.second).count(it => it == when))
}

fn Model.place(self, pages: Int, from: Int) -> List<Int>? {
  var places = List<Int>()
  for when in max(from, @today + 1)..calendar_weeks {
    places.grow_by(@capacity[when] - @booked(when), when)
  }

  if places.size < pages { none } else { places[..pages].map(when => when) }
}

fn Model.place_again(self, was: List<Int>, pages: Int, from: Int) -> List<Int>? {
  if was.size == pages and was[0] >= from { return was }
  if was[0] < from or was[0] > @today { return @place(pages, max(from, was[0])) }

  // It's under way, so the pages that were for this week or an earlier one stay, if they're needed.
  if was.count(when => when < @today) >= pages { return none }
  kept = was.filter(when => when <= @today)
  if kept.size >= pages { return kept[..pages].map(when => when) }
  kept + (try @place(pages - kept.size, @today + 1))
}

fn Model.book(self, author: Person, wish: Wish) -> Novel? {
  if wish.ready <= @today { return none }
  first = try @place(wish.pages, wish.ready)
  second = try @place(wish.pages * @percent / 100, first[wish.pages - 1] + wish.rewrite + 1)
  Novel { author, wish, percent: @percent, first, second }
}

fn Model.move(self, person: Person, at: Int, wish: Wish) -> Novel? {
  novel = @novels[at]
  was = novel.wish
  if novel.is_canceled or wish == was or wish.rewrite < was.rewrite { return none }
  if wish.ready != was.ready and wish.ready <= max(was.ready, @today) { return none }
  (is_late, is_resized) = (wish.ready != was.ready, wish.pages != was.pages)
  was_read = not is_late and novel.first.all(when => when < @today)
  if was_read and is_resized and novel.second.all(when => when < @today) { return none }
  if was_read and wish.pages * novel.percent / 100 >= novel.first.size { return none }
  if person != :editor {
    if person != novel.author or novel.second[0] <= @today { return none }
    if novel.first[0] <= @today and not was_read and (is_late or is_resized) { return none }
  }

  var others = copy self
  others.novels.remove(at)
  first = if was_read {
    novel.first
  } else {
    try others.place_again(novel.first, wish.pages, wish.ready)
  }

  after_rewrite = first[first.size - 1] + wish.rewrite + 1
  second = try others.place_again(novel.second, wish.pages * novel.percent / 100, after_rewrite)
  Novel { ..novel, wish, first, second }
}

fn Model.may_cancel(self, person: Person, at: Int) -> Bool {
  novel = @novels[at]
  (person == novel.author or person == :editor)
    and not novel.is_canceled
    and novel.second.any(when => when >= @today)
}

fn Model.may_restore(self, person: Person, at: Int) -> Bool {
  novel = @novels[at]
  pages = novel.first + novel.second
  (person == :editor or (person == novel.author and novel.canceled_by != :editor))
    and novel.is_canceled
    and novel.second.any(when => when >= @today)
    and pages.all(when => when <= novel.canceled_in or when > @today)
    and pages.all(when => @booked(when) + pages.count(it => it == when) <= @capacity[when])
}

fn Model.time_off(self, from: Int, through: Int, pages: Int) -> Model? {
  if from < @today { return none }
  var after = copy self
  for when in from..=through { after.entered.add(when) }
  for when in from..min(through + 1, calendar_weeks) {
    after.capacity[when] = min(@capacity[when], pages)
  }

  held = List.filled_by(@novels.size, at => at).filter(at => not @novels[at].is_canceled)
  queued = held.map(at => Pages {
    first: @novels[at].first,
    rewrite: @novels[at].wish.rewrite,
    second: @novels[at].second,
  })

  for i, laid in week_by_week(queued, after.capacity, from) {
    Pages { first, second, .. } = try laid
    after.novels[held[i]] = Novel { ..@novels[held[i]], first, second }
  }

  after
}

// ## The same steps on the server

type Few = Int where 0 <= it <= 3

type Step =
  | book(Person, size: Few, ready_in: Few, rewrite: Few)
  | move(Person, which: Few, size: Few?, delay: Shift, extension: Shift)
  | cancel(Person, which: Few)
  | restore(Person, which: Few)
  | fill(from: Few, span: Few, size: Few)
  | clear(from_now: Few)
  | time_off(from_now: Shift, span: Few, size: Few)
  | set_share(Few)
  | pass_weeks(Few)
  | crash

type Shift = Int where -1 <= it <= 3
type Steps = List<Step> where it.size <= 12

// `ids` has the server's id for each of the model's novels.
type Run { model: Model, people: List<TestClient>, ids: List<Text> = [] }

fn everyone() -> List<TestClient> { Person.all.map(person => signed_in(person.name)) }

fn request_for(wish: Wish) -> Request { asking(wish.pages * 100, wish.ready, wish.rewrite) }

fn Run.book(edit self, person: Person, wish: Wish) {
  (client, expected) = (@people[Int(person)], @model.book(person, wish))
  offer = client.send(Server.offers.preview(request_for(wish)))
  expect (offer is :dates(_)) == (expected is not none)
  (:dates(shown), some(novel)) = (offer, expected) else return
  @ids.push(client.send(Server.offers.book(Seen.of(shown), Details { title: "Salt", note: "" })))
  @model.novels.push(novel)
}

fn Run.move(edit self, person: Person, at: Int, wish: Wish) {
  (client, expected) = (@people[Int(person)], @model.move(person, at, wish))
  offer = client.send(Server.moves.preview(@ids[at], request_for(wish))) catch e {
    :refused(e.message)
  }

  expect (offer is :dates(_)) == (expected is not none)
  (:dates(shown), some(novel)) = (offer, expected) else return
  client.send(Server.moves.accept(@ids[at], Seen.of(shown)))
  @model.novels[at] = novel
}

fn Run.cancel(edit self, person: Person, at: Int) {
  shown = @editor().send(Server.books.one(@ids[at])).plan
  reply = @people[Int(person)].post_call(Server.books.cancel(@ids[at], Seen.of(shown)))
  expect_accepted(reply, @model.may_cancel(person, at))
  if reply.status() != 200 { return }
  @model.novels[at] = Novel {
    ..@model.novels[at],
    is_canceled: true,
    canceled_by: person,
    canceled_in: @model.today,
  }
}

fn Run.restore(edit self, person: Person, at: Int) {
  shown = @editor().send(Server.books.one(@ids[at])).plan
  reply = @people[Int(person)].post_call(Server.books.restore(@ids[at], Seen.of(shown)))
  expect_accepted(reply, @model.may_restore(person, at))
  if reply.status() == 200 { @model.novels[at].is_canceled = false }
}

fn Run.fill(edit self, from: Int, through: Int, pages: Int) {
  reply = @editor().post_call(Server.capacity.fill(week(from), week(through), pages * 100, false))
  weeks = List.filled_by(through - from + 1, i => from + i)
  expect_accepted(reply, from >= @model.today and weeks.all(when => @model.booked(when) <= pages))
  if reply.status() != 200 { return }
  for when in weeks {
    @model.capacity[when] = pages
    @model.entered.add(when)
  }
}

fn Run.clear(edit self, when: Int) {
  shown = copy @editor().send(Server.capacity.coming_weeks())[when - @model.today].entry
  change = Edit.of(shown, capacity.Entry { words: none })
  reply = @editor().post_call(Server.capacity.set_week(week(when), change))
  expect_accepted(reply, @model.booked(when) == 0)
  if reply.status() != 200 { return }
  if when < calendar_weeks { @model.capacity[when] = 0 }
  _ = @model.entered.swap_remove(when)
}

fn Run.time_off(edit self, from: Int, through: Int, pages: Int) {
  expected = @model.time_off(from, through, pages)
  offer = @editor().send(Server.time_off.preview(off(from, through, pages * 100)))
  expect (offer is :ready(_, _)) == (expected is not none)
  (:ready(shown, _), some(after)) = (offer, expected) else return
  slid = List.filled_by(@ids.size, at => at).filter(at => after.novels[at] != @model.novels[at])
  expect shown.books.map(book => copy book.id) == slid.map(at => copy @ids[at])
  @editor().send(Server.time_off.accept(Seen.of(shown)))
  @model = after
}

fn expect_accepted(reply: Reply, is_accepted: Bool) {
  expect if is_accepted { reply.status() == 200 } else { 400 <= reply.status() < 500 }
}

fn Run.editor(self) -> read TestClient { @people[Int(Person.editor)] }

fn Run.take_step(edit self, step: Step) {
  match step {
    :book(person, size, ready_in, rewrite) => @book(person, Wish {
      pages: 10 + size * 10,
      ready: @model.today + ready_in,
      rewrite: 1 + rewrite,
    })
    :move(person, which, size, delay, extension) => {
      at = which % @ids.size
      was = @model.novels[at].wish
      pages = size.map(it => 10 + it * 10) else was.pages
      @move(person, at, Wish {
        pages,
        ready: was.ready + delay,
        rewrite: max(1, was.rewrite + extension),
      })
    }
    :cancel(person, which) => @cancel(person, which % @ids.size)
    :restore(person, which) => @restore(person, which % @ids.size)
    :fill(from, span, size) => @fill(from * 3, from * 3 + span * 3, size * 10)
    :clear(from_now) => @clear(@model.today + from_now)
    :time_off(from_now, span, size) =>
      @time_off(@model.today + from_now, @model.today + from_now + span, size * 5)
    :set_share(choice) => {
      percent: Percent = [10, 30, 50, 90][choice]
      _ = @editor()
        .send(Server.capacity.set_second_percent(Edit.of(Percent(@model.percent), percent)))
      @model.percent = percent
    }
    :pass_weeks(count) => {
      pass_weeks(count + 1)
      @model.today += count + 1
      @people = everyone()
    }
    :crash => {
      kill()
      start([])
    }
  }
}

fn places_of(reading: Reading) -> List<Int> {
  var places = List<Int>()
  for i, words in reading.by_week {
    expect words % 100 == 0
    places.grow_by(words / 100, reading.start - week(0) + i)
  }

  places
}

fn Run.compare(self) {
  for at, novel in @model.novels {
    book = @people[Int(novel.author)].send(Server.books.one(@ids[at]))
    expect book.plan.request == request_for(Wish { ..novel.wish, pages: novel.first.size })
    expect (book.plan.rewritten_words else book.plan.request.words) == novel.wish.pages * 100
    expect (book.plan.rewritten_words is none) == (novel.wish.pages == novel.first.size)
    expect (places_of(book.plan.first), places_of(book.plan.second)) == (novel.first, novel.second)
    expect (book.stage is :canceled) == novel.is_canceled
  }

  for person in Person.all {
    listed = @people[Int(person)].send(Server.books.mine())
    expect listed.size == @model.novels.count(novel => novel.author == person)
  }

  for load in @editor().send(Server.capacity.coming_weeks()) {
    when = load.week - week(0)
    expect load.booked == @model.booked(when) * 100
    expect (load.entry.words is not none) == @model.entered.has(when)
    expect (load.entry.words else 0) == (@model.capacity.get(when) else 0) * 100
  }
}

// Ann and Bo each begin with a book, so that there's always one to move.
fn run_steps(steps: [Step]) {
  play(() => {
    (_, _) = (invited("ann"), invited("bo"))
    var run = Run { model: Model { capacity: List.filled(calendar_weeks, 0) }, people: everyone() }
    run.fill(0, calendar_weeks - 1, 20)
    run.book(:ann, Wish { pages: 30, ready: 1, rewrite: 2 })
    run.book(:bo, Wish { pages: 20, ready: 2, rewrite: 1 })
    for step in steps {
      run.take_step(step)
      run.compare()
    }
  })
}

test "the server agrees with a model that places one page at a time" (steps: Steps) with scenarios {
  set_time_limit(5m)
  run_steps(steps)
}

// Chance seldom puts the right person in the right week, so this tries each of them in every week
// of Ann's book, from before its first reading until after its second.
test "it agrees on each kind of change, by each person, in each week" with scenarios {
  set_time_limit(5m)
  person = each(Person.ann, Person.bo, Person.editor)
  run_steps(
    List.filled(each(0..8), Step.pass_weeks(0)) + [
      :move(person, 0, none, 0, 1),
      :move(person, 0, 1, 0, 0),
      :move(person, 0, none, 0, 1),
      :move(person, 1, 3, 0, 0),
      :move(person, 0, none, 3, 0),
      :cancel(person, 0),
    ]
  )
}

// At 90%, Ann's next book has several weeks in each reading, and time off can put a pause in one.
test "it agrees on each new length, in each week of both readings" with scenarios {
  set_time_limit(5m)
  pause = List.filled(each(0, 1), Step.time_off(0, 0, 0))
  run_steps(
    [Step.set_share(3), Step.book(:ann, 3, 3, 0)]
      + List.filled(each(2..10), Step.pass_weeks(0))
      + pause
      + [
        :move(:editor, 2, 2, 0, 0),
        :move(:editor, 2, 3, 0, 0),
        :move(:editor, 2, 1, 0, 0),
        :move(:editor, 2, 0, 0, 0),
        :move(:editor, 2, 3, 0, 1),
      ]
  )
}

test "it agrees on time off in each week, and on the changes that follow it" with scenarios {
  set_time_limit(5m)
  run_steps(
    List.filled(each(0..8), Step.pass_weeks(0)) + [
      :time_off(each(0, 1), 1, each(0, 1)),
      :move(:ann, 0, 1, 0, 0),
      :move(:bo, 1, none, 0, 1),
      :clear(0),
      :clear(3),
      :time_off(0, 3, 1),
      :move(:editor, 0, none, 3, 0),
      :cancel(:bo, 1),
    ]
  )
}

test "it agrees on restoring a book that was canceled in each week, whatever came between"
    with scenarios {
  set_time_limit(5m)
  between =
    each(Step.pass_weeks(0), Step.pass_weeks(1), Step.book(:bo, 1, 1, 0), Step.time_off(0, 1, 1))
  run_steps(
    List.filled(each(0..7), Step.pass_weeks(0)) + [
      :cancel(each(Person.ann, Person.editor), 0),
      between,
      :restore(:bo, 0),
      :restore(:ann, 0),
      :restore(:editor, 0),
      :time_off(0, 1, 1),
      :move(:ann, 0, none, 0, 1),
    ]
  )
}
