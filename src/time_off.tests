import calls { Seen }
import server/scenarios { TestClient, anonymous, wait }
import ../share/plan { Reading }
import ./account { joined, signed_in }
import ./books
import ./capacity { editor_reading, entered }
import ./main { play, week }
import ./moves { plan_of }
import ./offers { asking, booked }

with scenarios

pub fn off(from: Int, through: Int, words: Words = 0) -> Run {
  Run { from: week(from), through: week(through), words }
}

pub fn outcome_of(editor: TestClient, run: Run) -> Outcome {
  :ready(outcome, _) = editor.send(Server.time_off.preview(run)) else panic("it was refused")
  outcome
}

fn refusal(editor: TestClient, run: Run) -> Text {
  :refused(reason) = editor.send(Server.time_off.preview(run)) else panic("it was offered")
  reason
}

// Each reading's first week, and its words in each week from then on.
fn weeks_of(plan: Plan) -> List<Text> {
  [copy plan.first, copy plan.second].map(reading => {
    "{reading.start - week(0)}: {reading.by_week.map(words => "{words}").join(" ")}"
  })
}

type Three { editor: TestClient, salt: Text, tide: Text, moth: Text }

//     week   1   2   3   4   5      10    11    12      20  21  24
//     Salt  30  30  30   5                30  17.5
//     Tide              25  30    27.5
//     Moth                                              30  10  20
fn three_books() -> Three {
  Three {
    editor: editor_reading(30_000),
    salt: booked(joined("ann"), "Salt", asking(95_000, 1, 6)),
    tide: booked(joined("bo"), "Tide", asking(55_000, 4, 4)),
    moth: booked(joined("cy"), "Moth", asking(40_000, 20, 2)),
  }
}

test "a preview lists the weeks to be lowered and the books that move, and changes nothing" {
  play(() => {
    Three { editor, salt, tide, .. } = three_books()
    :ready(outcome, labels) = editor.send(Server.time_off.preview(off(2, 3))) else panic("refused")
    expect outcome.lowered == [2, 3].map(ahead => Lowered { week: week(ahead), was: 30_000 })
    expect labels == [Label { title: "Salt", author: "ann" }, Label { title: "Tide", author: "bo" }]
    expect outcome.books.map(book => book.from) == [plan_of(editor, salt), plan_of(editor, tide)]
    expect outcome.books.map(book => weeks_of(book.to))
      == [["1: 30000 0 0 30000 30000 5000", "13: 30000 17500"], ["6: 25000 30000", "12: 27500"]]

    expect entered(editor, 4)[1..].all(words => words == 30_000)
  })
}

test "a canceled book takes no part" {
  play(() => {
    Three { editor, salt, .. } = three_books()
    editor.send(Server.books.cancel(salt, Seen.of(plan_of(editor, salt))))
    expect outcome_of(editor, off(2, 3)).books.is_empty()
  })
}

test "a run can't be backward, in the past or over two years off" {
  play(() => {
    _ = three_books()
    wait(168h * 2)
    editor = signed_in("editor")
    expect refusal(editor, off(1, 2))
      == "You can't change the week of March 8, 2027, which is over."
    expect refusal(editor, off(5, 4)) == "The last week can't come before the first."
    expect refusal(editor, off(5, 107)) == "You can only plan two years ahead."
    expect outcome_of(editor, off(106, 106)).lowered.is_empty()
  })
}

test "words can slide into the 104th week ahead, and no further" {
  play(() => {
    editor = signed_in("editor")
    _ = editor.send(Server.capacity.fill(week(100), week(104), 1_000, false))
    _ = booked(joined("ann"), "Salt", asking(1_000, 100, 2))
    expect outcome_of(editor, off(100, 100)).books[0].to.second
      == Reading { start: week(104), by_week: [500] }
    expect refusal(editor, off(100, 101)).contains("“Salt” by ann")
  })
}

test "a refusal names each book that has no room" {
  play(() => {
    expect refusal(three_books().editor, off(11, 30))
      == "Your open weeks would have no room for “Salt” by ann, “Moth” by cy. Enter more weeks, and then ask again."
  })
}

test "only the editor can preview time off" {
  play(() => {
    expect joined("ann").send(Server.time_off.preview(off(2, 3))) fails e and e.kind is :forbidden
    expect anonymous().send(Server.time_off.preview(off(2, 3))) fails e and e.kind is :signed_out
  })
}
