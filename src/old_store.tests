// Starts the server on a store that an earlier release saved, before plans had a rewritten length.
// In week 0, Ann and Bo joined by themselves. She booked Salt, and he gave U+200E as both his name
// and his book's title.
import calls { Edit }
import test_tabs
import server/scenarios
import ../share/plan { Plan, Reading }
import ./account
import ./books { Details }
import ./calendar
import ./helpers {
  asking, cancel, dates, moved, off, pass_weeks, restore, signed_in, take_off, week,
}
import ./history
import ./main { play }

with scenarios

const start: [u8] = embed "../test/old_store/state.0"
const log: [u8] = embed "../test/old_store/state.1"

// A scene begins in week 5. By then the store has forgotten its idempotency keys, which a scene
// would otherwise use again.
fn play_on_old_store(scene: fn()) {
  play(files: [("data/state.0", start), ("data/state.1", log)], () => {
    pass_weeks(5)
    scene()
  })
}

test "a book that was saved earlier has the same dates, and takes a rewritten length" {
  play_on_old_store(() => {
    ann = signed_in("ann")
    salt = copy ann.send(Server.books.mine())[0]
    expect salt.plan == Plan {
      request: asking(95_000, 1, 6),
      percent: 50,
      first: Reading { start: week(1), by_week: [30_000, 30_000, 30_000, 5_000] },
      second: Reading { start: week(11), by_week: [30_000, 17_500] },
    }

    expect moved(ann, salt.id, asking(98_000, 1, 6)).second.by_week == [30_000, 17_500, 0, 1_500]
  })
}

test "a book that was saved earlier slides for time off, and keeps its history" {
  play_on_old_store(() => {
    take_off(signed_in("editor"), off(11, 11))
    ann = signed_in("ann")
    salt = copy ann.send(Server.books.mine())[0]
    expect salt.plan.second == Reading { start: week(12), by_week: [30_000, 17_500] }
    expect ann.send(Server.history.of_book(salt.id)).map(change => change.kind) == [:slid, :booked]
  })
}

test "a book that was saved earlier keeps what has been read when its length changes" {
  play_on_old_store(() => {
    pass_weeks(7)
    salt = copy signed_in("ann").send(Server.books.mine())[0]
    expect moved(signed_in("editor"), salt.id, asking(70_000, 1, 6)).second
      == Reading { start: week(11), by_week: [30_000, 5_000] }
  })
}

test "a book with an invisible title still opens, and can be moved and canceled" with test_tabs {
  play_on_old_store(() => {
    bo = signed_in("bo")
    id = copy bo.send(Server.books.mine())[0].id
    _ = moved(bo, id, asking(42_500, 14, 4))
    cancel(bo, id)
    expect bo.open_tab("/books/{id}").is_visible("These dates are no longer held.")
  })
}

test "an invisible title or name can be replaced, or left while the note is changed" {
  play_on_old_store(() => {
    bo = signed_in("bo")
    book = copy bo.send(Server.books.mine())[0]
    noted = Details { title: "\u{200e}", note: "It's a ghost story." }
    named = Details { ..noted, title: "Tide" }
    expect bo.send(Server.books.rename(book.id, Edit.of(book.details, noted))) == noted
    expect bo.send(Server.books.rename(book.id, Edit.of(noted, named))) == named
    expect bo.send(Server.account.rename(Edit.of("\u{200e}", "Bo"))) == "Bo"
  })
}

// ## Earlier cancellations
// The last release that couldn't restore saved this store, with the three books of helpers.tests.
// In week 0, Bo canceled Tide and the editor canceled Moth. In week 4, Ann canceled Salt.

const canceled_start: [u8] = embed "../test/old_store/canceled/state.0"
const canceled_log: [u8] = embed "../test/old_store/canceled/state.1"

test "a book that was canceled earlier is restored by the same rules" {
  play(files: [("data/state.0", canceled_start), ("data/state.1", canceled_log)], () => {
    pass_weeks(6)
    (editor, ann, bo, cy) =
      (signed_in("editor"), signed_in("ann"), signed_in("bo"), signed_in("cy"))
    [salt, tide, moth] = [copy ann, copy bo, copy cy].map(
      author => copy author.send(Server.books.mine())[0].id
    ) else panic("there are three")
    restore(ann, salt)
    expect restore(bo, tide) fails e and e.message.starts_with("One of its reading weeks began")
    expect restore(cy, moth) fails e and e.message.starts_with("The editor canceled this book")
    restore(editor, moth)
    expect editor.send(Server.calendar.desk()).books.map(book => copy book.id)
      == [copy salt, copy moth]
    expect dates(ann, salt) == ["1: 30000 30000 30000 5000", "11: 30000 17500"]
  })
}
