import calls { Edit }
import tasks
import server/scenarios { kill, start }
import ../share/plan { Reading }
import ./capacity { Entry }
import ./helpers {
  asking, booked, booked_words, editor_reading, invited, offered, pass_weeks, signed_in, week,
}
import ./main { play }

with scenarios

fn booking(shown: Plan) -> calls.ExportCall<Text> {
  Server.offers.book(Seen.of(shown), Details { title: "Salt", note: "" })
}

test "a second book takes the room that the first left, including its gap" {
  play(() => {
    (editor, ann, bo) = (editor_reading(30_000), invited("ann"), invited("bo"))
    _ = booked(ann, "Salt", asking(80_000, 1, 2))
    found = bo.send(Server.books.one(booked(bo, "Moth", asking(50_000, 1, 1)))).plan
    expect found.first == Reading { start: week(3), by_week: [10_000, 30_000, 10_000] }
    expect found.second == Reading { start: week(7), by_week: [20_000, 5_000] }
    expect booked_words(editor, 9)
      == [30_000, 30_000, 30_000, 30_000, 10_000, 30_000, 30_000, 5_000, 0]
  })
}

test "a preview holds nothing, and dates that have since gone aren't swapped for others" {
  play(() => {
    (editor, ann, bo) = (editor_reading(30_000), invited("ann"), invited("bo"))
    shown = offered(ann, asking(30_000, 1, 2))
    expect booked_words(editor, 2) == [0, 0]
    _ = booked(bo, "Moth", asking(1_000, 1, 2))
    expect ann.send(booking(shown)) fails e and e.message.contains("nothing was booked")
    expect ann.send(Server.books.mine()).is_empty()
  })
}

test "a plan that a caller has made up isn't booked" {
  play(() => {
    (_, ann) = (editor_reading(30_000), invited("ann"))
    real = offered(ann, asking(40_000, 1, 2))
    greedy = Plan { ..real, first: Reading { start: week(1), by_week: [40_000] } }
    expect ann.send(booking(greedy)) fails e and e.code == "changed_elsewhere"
  })
}

test "an author is told which reading doesn't fit, or that their week has begun" {
  play(() => {
    (_, ann) = (editor_reading(30_000), invited("ann"))
    expect ann.send(Server.offers.preview(asking(60_001, 29, 1))) == :refused(explain(:first))
    expect ann.send(Server.offers.preview(asking(60_000, 27, 2))) == :refused(explain(:second))

    shown = offered(ann, asking(1_000, 1, 1))
    pass_weeks(1)
    expect signed_in("ann").send(booking(shown)) fails e
      and e.message
        == "It's too late for the week of March 8, 2027. Choose a week that hasn't begun."
  })
}

test "the first and the last of the weeks that the editor can enter can both be booked" {
  play(() => {
    (editor, ann) = (signed_in("editor"), invited("ann"))
    for ahead in [0, 1, 104] {
      _ = editor.send(Server.capacity.fill(week(ahead), week(ahead), 1_000, false))
    }

    found = ann.send(Server.books.one(booked(ann, "Salt", asking(1_000, 1, 1)))).plan
    expect (found.first.start, found.second.start) == (week(1), week(104))
  })
}

test "of four authors who race for one week, just one gets it" {
  play(() => {
    editor = editor_reading(30_000)
    authors = ["ann", "bo", "cy", "di"].map(name => invited(name))
    shown = offered(authors[0], asking(20_000, 1, 1))
    simulate(only: [], () => {
      replies = tasks.map_index(authors.size, i => authors[i].post_call(booking(shown)))
      expect replies.count(reply => reply.status() == 200) == 1
      expect booked_words(editor, 4) == [20_000, 0, 10_000, 0]
    })
  })
}

test "if a booking races the editor's lowering of its week, just one of them is saved" {
  play(() => {
    (editor, ann) = (editor_reading(30_000), invited("ann"))
    shown = offered(ann, asking(20_000, 1, 1))
    simulate(only: [], () => {
      won = tasks.map_index(2, i => {
        lowering = Server.capacity.fill(week(1), week(1), 19_999, false)
        (if i == 0 { ann.post_call(booking(shown)) } else { editor.post_call(lowering) }).status()
          == 200
      })

      load = editor.send(Server.capacity.coming_weeks())[1]
      expect won[0] != won[1]
      expect (load.booked, load.entry.words else 0)
        == if won[0] { (20_000, 30_000) } else { (0, 19_999) }
    })
  })
}

test "a book is booked once, even if the server crashes or its disk fails" {
  play(() => {
    (editor, ann) = (editor_reading(30_000), invited("ann"))
    (same_call, shown) =
      (ann.with_header("idempotency-key", "k1"), offered(ann, asking(8_000, 1, 1)))
    _ = simulate(() => same_call.post_call(booking(shown)))
    _ = same_call.send(booking(shown))
    kill()
    start([])
    expect ann.send(Server.books.mine()).map(it => it.plan) == [shown]
    expect booked_words(editor, 3) == [8_000, 0, 4_000]
  })
}

test "the editor can lower a week to what's booked, and no further" {
  play(() => {
    editor = editor_reading(30_000)
    _ = booked(invited("ann"), "Salt", asking(20_000, 2, 1))
    expect editor.send(Server.capacity.fill(week(1), week(4), 19_999, false)) fails e
      and e.message.starts_with("You've promised 20,000 words in the week of March 15, 2027.")
    expect editor.send(Server.capacity.coming_weeks())[1].entry.words == 30_000

    clearing = Edit.of(Entry { words: 30_000 }, Entry { words: none })
    expect editor.send(Server.capacity.set_week(week(2), clearing)) fails e and e.kind is :invalid
    expect editor.send(Server.capacity.fill(week(1), week(4), 20_000, false)) == 4
    expect booked_words(editor, 4) == [0, 20_000, 0, 10_000]
  })
}
