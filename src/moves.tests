import tasks
import test_tabs { BrowserTab, css }
import server/scenarios { TestClient, kill, start, wait }
import ../share/plan { Length, Reading, RewriteWeeks }
import ./books
import ./capacity
import ./helpers {
  Three, asking, bars, booked, booked_words, dates, editor_reading, invited, moved, off, pass_weeks,
  plan_of, previewed, signed_in, take_off, three_books, wait_until_just_before, week, weeks_of,
}
import ./main { play }

with scenarios

// Returns why a preview is refused, having checked that the move itself is refused in the same way.
fn refusal(person: TestClient, id: Str, request: Request) -> Text {
  :refused(reason) = person.send(Server.moves.preview(id, request)) else panic("it was offered")
  roomy = planner.Room { start: request.ready, by_week: List.filled(60, 500_000) }
  forced = Move { from: plan_of(person, id), to: planner.plan_both(request, 50, roomy) }
  expect person.send(Server.moves.accept(id, Seen.of(forced))) fails e and e.message == reason
  reason
}

test "a late book reuses its own weeks, goes around the next one, and doesn't move it" {
  play(() => {
    (editor, ann, bo) = (editor_reading(30_000), invited("ann"), invited("bo"))
    salt = booked(ann, "Salt", asking(60_000, 1, 2))
    moth = booked(bo, "Moth", asking(30_000, 3, 4))
    (anns, bos) = (plan_of(ann, salt), plan_of(bo, moth))

    shown = previewed(ann, salt, asking(60_000, 2, 2))
    expect shown.to.first == Reading { start: week(2), by_week: [30_000, 0, 30_000] }
    expect shown.to.second == Reading { start: week(7), by_week: [30_000] }
    expect plan_of(ann, salt) == anns

    ann.send(Server.moves.accept(salt, Seen.of(shown)))
    expect plan_of(ann, salt) == shown.to and plan_of(bo, moth) == bos
    expect booked_words(editor, 9) == [0, 30_000, 30_000, 30_000, 0, 0, 30_000, 15_000, 0]
  })
}

test "an author keeps their dates if the previewed ones have gone, or nothing later fits" {
  play(() => {
    (_, ann, bo) = (editor_reading(30_000), invited("ann"), invited("bo"))
    salt = booked(ann, "Salt", asking(30_000, 1, 2))
    shown = previewed(ann, salt, asking(30_000, 10, 2))
    _ = booked(bo, "Moth", asking(1_000, 10, 9))
    expect ann.send(Server.moves.accept(salt, Seen.of(shown))) fails e
      and e.message.contains("nothing was moved")
    expect refusal(ann, salt, asking(30_000, 28, 2)) == offers.explain(:second)
    expect plan_of(ann, salt) == shown.from
  })
}

test "a move can't shorten the rewrite, come sooner, or be made from an old screen" {
  play(() => {
    (editor, ann) = (editor_reading(30_000), invited("ann"))
    salt = booked(ann, "Salt", asking(30_000, 3, 4))
    expect refusal(editor, salt, asking(30_000, 5, 3))
      == "A rewrite is never shortened. Ask for at least 4 weeks."
    expect refusal(ann, salt, asking(30_000, 2, 4)) == "A delivery can only be moved later."

    stale = previewed(ann, salt, asking(30_000, 9, 4))
    _ = moved(editor, salt, asking(30_000, 5, 4))
    expect ann.send(Server.moves.accept(salt, Seen.of(stale))) fails e
      and e.code == "changed_elsewhere"
  })
}

test "once a reading has begun, only the editor can move it" {
  play(() => {
    _ = editor_reading(30_000)
    salt = booked(invited("ann"), "Salt", asking(60_000, 1, 1))
    pass_weeks(1)
    ann = signed_in("ann")
    for request in [asking(60_000, 2, 1), asking(61_000, 1, 1)] {
      expect refusal(ann, salt, request)
        == "The first reading has begun, so only the editor can move it."
    }

    longer = moved(ann, salt, asking(60_000, 1, 2))
    expect longer.first.start == week(1) and longer.second.start == week(5)

    pass_weeks(4)
    expect refusal(signed_in("ann"), salt, asking(60_000, 1, 5))
      == "The second reading has begun, so only the editor can move it."

    editor = signed_in("editor")
    expect refusal(editor, salt, asking(60_000, 5, 2)).starts_with("It's too late")
    expect moved(editor, salt, asking(60_000, 1, 5)).second.start == week(8)
  })
}

test "an author whose second reading has begun is told that, whatever they ask for" {
  play(() => {
    salt = three_books().salt
    pass_weeks(each(11, 13))
    request = each(asking(95_000, 14, 6), asking(98_000, 1, 6), asking(95_000, 1, 7))
    expect refusal(signed_in("ann"), salt, request)
      == "The second reading has begun, so only the editor can move it."
  })
}

test "an author can lengthen the rewrite in each of its weeks, up to the last" {
  play(() => {
    _ = editor_reading(30_000)
    salt = booked(invited("ann"), "Salt", asking(30_000, 1, 2))
    pass_weeks(each(2, 3))
    ann = signed_in("ann")
    book = ann.send(Server.books.one(salt))
    expect book.stage is :rewriting
      and book.allowed == [:extend_rewrite, :resize_draft, :cancel, :rename]

    longer = moved(ann, salt, asking(30_000, 1, 3))
    expect longer.first == book.plan.first
    expect longer.second == Reading { start: week(5), by_week: [15_000] }
  })
}

test "another author can't preview or move a book" {
  play(() => {
    (_, ann, bo) = (editor_reading(30_000), invited("ann"), invited("bo"))
    salt = booked(ann, "Salt", asking(30_000, 1, 2))
    shown = previewed(ann, salt, asking(30_000, 5, 2))
    expect bo.send(Server.moves.preview(salt, shown.to.request)) fails e and e.kind is :not_found
    expect bo.send(Server.moves.accept(salt, Seen.of(shown))) fails e and e.kind is :not_found
  })
}

test "of two late authors who race for one week, the loser keeps their dates" {
  play(() => {
    (editor, authors) = (editor_reading(30_000), [invited("ann"), invited("bo")])
    ids = authors.map(author => booked(author, "Salt", asking(30_000, 1, 2)))
    shown = List.filled_by(2, i => previewed(authors[i], ids[i], asking(30_000, 10, 2)))
    simulate(only: [], () => {
      won = tasks.map_index(2, i => {
        authors[i].post_call(Server.moves.accept(ids[i], Seen.of(shown[i]))).status() == 200
      })

      expect won[0] != won[1] and booked_words(editor, 10)[9] == 30_000
      for i in 0..2 {
        expect plan_of(authors[i], ids[i]) == if won[i] { shown[i].to } else { shown[i].from }
      }
    })
  })
}

test "if an author's move races the editor's cancellation, just one of them is saved" {
  play(() => {
    (editor, ann) = (editor_reading(30_000), invited("ann"))
    salt = booked(ann, "Salt", asking(30_000, 1, 1))
    shown = previewed(ann, salt, asking(30_000, 2, 1))
    simulate(only: [], () => {
      won = tasks.map_index(2, i => {
        reply = if i == 0 {
          ann.post_call(Server.moves.accept(salt, Seen.of(shown)))
        } else {
          editor.post_call(Server.books.cancel(salt, Seen.of(shown.from)))
        }

        reply.status() == 200
      })

      expect won[0] != won[1] and (ann.send(Server.books.one(salt)).stage is :canceled) == won[1]
      expect booked_words(editor, 4) == if won[0] { [0, 30_000, 0, 15_000] } else { [0, 0, 0, 0] }
    })
  })
}

// ## A rewritten draft's length

// Salt is read in weeks 1 to 4, and again in weeks 11 and 12.
fn booked_salt() -> Text {
  _ = editor_reading(30_000)
  booked(invited("ann"), "Salt", asking(95_000, 1, 6))
}

test "a new length doesn't book a finished first reading again" {
  play(() => {
    salt = booked_salt()
    pass_weeks(8)
    grown = moved(signed_in("editor"), salt, asking(98_000, 1, 6))
    expect grown.first == Reading { start: week(1), by_week: [30_000, 30_000, 30_000, 5_000] }
    expect grown.second == Reading { start: week(11), by_week: [30_000, 19_000] }
  })
}

test "an author can enter a new length once the first reading's last week is over" {
  play(() => {
    salt = booked_salt()
    wait_until_just_before(5)
    ann = signed_in("ann")
    original = plan_of(ann, salt)
    expect refusal(ann, salt, asking(98_000, 1, 6))
      == "The first reading has begun, so only the editor can move it."

    wait(3m)
    second = Reading { start: week(11), by_week: [30_000, 19_000] }
    expect moved(ann, salt, asking(98_000, 1, 6))
      == Plan { ..original, second, rewritten_words: 98_000 }
    expect refusal(ann, salt, asking(98_000, 1, 6)) == "That's the plan that this book already has."
    expect moved(ann, salt, asking(95_000, 1, 6)) == original
  })
}

test "a manuscript's length that was previewed in time isn't accepted once it has been read" {
  play(() => {
    salt = booked_salt()
    wait_until_just_before(5)
    editor = signed_in("editor")
    shown = previewed(editor, salt, asking(98_000, 1, 6))
    expect shown.to.first
      == Reading { start: week(1), by_week: [30_000, 30_000, 30_000, 5_000, 3_000] }
    expect shown.to.rewritten_words is none
    wait(3m)
    expect editor.send(Server.moves.accept(salt, Seen.of(shown))) fails e
      and e.code == "changed_elsewhere"
  })
}

test "a rewritten draft goes around another's book, and can be entered again" {
  play(() => {
    salt = booked_salt()
    tide = booked(invited("bo"), "Tide", asking(42_500, 12, 4))
    pass_weeks(8)
    (ann, editor) = (signed_in("ann"), signed_in("editor"))
    bos = plan_of(editor, tide)
    expect bos.first == Reading { start: week(12), by_week: [12_500, 30_000] }
    expect bos.second == Reading { start: week(18), by_week: [21_250] }

    expect moved(ann, salt, asking(98_000, 1, 6)).second
      == Reading { start: week(11), by_week: [30_000, 17_500, 0, 1_500] }
    expect plan_of(editor, tide) == bos
    expect moved(ann, salt, asking(50_000, 1, 6)).second
      == Reading { start: week(11), by_week: [25_000] }
    expect plan_of(editor, tide) == bos
    expect booked_words(editor, 6) == [0, 0, 25_000, 12_500, 30_000, 0]
  })
}

test "a draft that's too long for a shorter second reading is told the longest that isn't" {
  play(() => {
    salt = booked_salt()
    pass_weeks(8)
    ann = signed_in("ann")
    expect refusal(ann, salt, asking(each(189_999, 500_000), 1, 6))
      == "The second reading has to be shorter than the first, so the rewritten draft can have at most 189,998 words."
    expect moved(ann, salt, asking(189_998, 1, 6)).second
      == Reading { start: week(11), by_week: [30_000, 30_000, 30_000, 4_999] }
  })
}

test "a longer rewrite keeps the rewritten length, and a later ready week drops it" {
  play(() => {
    salt = booked_salt()
    pass_weeks(8)
    (ann, is_together) = (signed_in("ann"), each(true, false))
    if not is_together { _ = moved(ann, salt, asking(98_000, 1, 6)) }
    longer = moved(ann, salt, asking(98_000, 1, 8))
    expect longer.request == asking(95_000, 1, 8) and longer.rewritten_words == 98_000
    expect longer.second == Reading { start: week(13), by_week: [30_000, 19_000] }

    late = moved(signed_in("editor"), salt, asking(95_000, 9, 8))
    expect late.first == Reading { start: week(9), by_week: [30_000, 30_000, 30_000, 5_000] }
    expect late.second == Reading { start: week(21), by_week: [30_000, 17_500] }
    expect late.rewritten_words is none
  })
}

test "only the editor can enter a length during the second reading, and nobody after it" {
  play(() => {
    salt = booked_salt()
    pass_weeks(11)
    expect refusal(signed_in("ann"), salt, asking(98_000, 1, 6))
      == "The second reading has begun, so only the editor can move it."
    shown = previewed(signed_in("editor"), salt, asking(98_000, 1, 6))
    expect shown.to.first == shown.from.first
    expect shown.to.second == Reading { start: week(11), by_week: [30_000, 19_000] }

    pass_weeks(2)
    editor = signed_in("editor")
    expect refusal(editor, salt, asking(98_000, 1, each(6, 12)))
      == "Both readings are over, so it's too late for a new length."
    expect plan_of(editor, salt) == shown.from

    late = moved(editor, salt, asking(98_000, 14, 6))
    expect late.first == Reading { start: week(14), by_week: [30_000, 30_000, 30_000, 8_000] }
  })
}

// ## A new length for a reading that's under way

test "correcting a length halfway through doesn't book what has been read again" {
  play(() => {
    Three { editor: planning, salt, tide, moth } = three_books()
    others = [plan_of(planning, tide), plan_of(planning, moth)]
    pass_weeks(2)
    editor = signed_in("editor")
    _ = moved(editor, salt, asking(90_000, 1, 6))
    expect dates(editor, salt) == ["1: 30000 30000 30000", "11: 30000 15000"]
    expect [plan_of(editor, tide), plan_of(editor, moth)] == others
  })
}

fn already_read(words: Str) -> Text {
  "The weeks that are over already hold {words} words of this reading, so it has to have more than that."
}

test "in a first reading's last week, a new length adds later words, trims this week or is refused" {
  play(() => {
    salt = three_books().salt
    pass_weeks(4)
    editor = signed_in("editor")
    expect weeks_of(previewed(editor, salt, asking(98_000, 1, 6)).to)
      == ["1: 30000 30000 30000 5000 0 3000", "13: 30000 19000"]
    expect weeks_of(previewed(editor, salt, asking(92_000, 1, 6)).to)
      == ["1: 30000 30000 30000 2000", "11: 30000 16000"]
    expect refusal(editor, salt, asking(each(90_000, 1_000), 1, 6)) == already_read("90,000")
    expect dates(editor, salt) == ["1: 30000 30000 30000 5000", "11: 30000 17500"]
    expect moved(editor, salt, asking(90_001, 1, 6)).first.by_week == [30_000, 30_000, 30_000, 1]
  })
}

test "a rewritten length keeps what has been read of the second reading" {
  play(() => {
    salt = three_books().salt
    pass_weeks(12)
    editor = signed_in("editor")
    expect weeks_of(previewed(editor, salt, asking(70_000, 1, 6)).to)
      == ["1: 30000 30000 30000 5000", "11: 30000 5000"]
    expect refusal(editor, salt, asking(60_000, 1, 6)) == already_read("30,000")

    // This week has room to spare, but it has begun.
    _ = moved(editor, salt, asking(98_000, 1, 6))
    expect dates(editor, salt)[1] == "11: 30000 17500 1500"
  })
}

test "a new length in a pause leaves this week empty, and takes room that has opened up" {
  play(() => {
    salt = booked_salt()
    planning = signed_in("editor")
    take_off(planning, off(2, 3))
    _ = planning.send(Server.capacity.fill(week(2), week(3), 30_000, false))
    pass_weeks(2)
    editor = signed_in("editor")
    _ = moved(editor, salt, asking(70_000, 1, 6))
    expect dates(editor, salt) == ["1: 30000 0 30000 10000", "13: 30000 5000"]
  })
}

test "a later ready week, or a rewrite that outgrows its gap, still books a reading in full" {
  play(() => {
    salt = three_books().salt
    pass_weeks(2)
    editor = signed_in("editor")
    expect weeks_of(previewed(editor, salt, asking(20_000, 3, 6)).to) == ["3: 20000", "11: 10000"]

    // That leaves a week to spare in the gap.
    _ = moved(editor, salt, asking(90_000, 1, 6))
    pass_weeks(10)
    later = signed_in("editor")
    expect weeks_of(previewed(later, salt, asking(70_000, 1, 7)).to)[1] == "11: 30000 5000"
    expect weeks_of(previewed(later, salt, asking(70_000, 1, 8)).to)[1] == "13: 30000 5000"
    expect weeks_of(previewed(later, salt, asking(60_000, 1, 8)).to)[1] == "13: 30000"
  })
}

test "a reading that's under way isn't lengthened beyond the room that there is" {
  play(() => {
    moth = three_books().moth
    pass_weeks(20)
    expect refusal(signed_in("editor"), moth, asking(500_000, 20, 2)) == offers.explain(:first)
  })
}

test "the longest book can be cut and made whole again, a year into a reading of two" {
  play(() => {
    _ = signed_in("editor").send(Server.capacity.fill(week(1), week(100), 5_000, false))
    _ = signed_in("editor").send(Server.capacity.fill(week(102), week(102), 500_000, false))
    salt = booked(invited("ann"), "Salt", asking(500_000, 1, 1))
    pass_weeks(52)
    editor = signed_in("editor")
    original = plan_of(editor, salt)
    expect refusal(editor, salt, asking(255_000, 1, 1)) == already_read("255,000")
    expect moved(editor, salt, asking(260_000, 1, 1)).first.end() == week(52)
    expect moved(editor, salt, asking(500_000, 1, 1)) == original
  })
}

test "the editor is told what has been read, and then takes a length that's enough" with test_tabs {
  play(() => {
    salt = three_books().salt
    pass_weeks(4)
    tab = signed_in("editor").open_tab("/books/{salt}/move")
    tab.type("Length in words", "90,000")
    expect tab.has_text(css(".alert"), already_read("90,000"))
    tab.type("Length in words", "92,000")
    expect tab.is_visible("Still done by May 30, 2027")
    tab.click("Take the new dates")
    expect tab.texts(css(".phases dd"))
      == ["30,000", "30,000", "30,000", "2,000", "30,000", "16,000"]
  })
}

// ## Through the page

test "an author compares a later delivery, keeps their dates, and then takes it" with test_tabs {
  play(() => {
    (_, ann) = (editor_reading(30_000), invited("ann"))
    salt = booked(ann, "Salt", asking(60_000, 1, 2))
    _ = booked(invited("bo"), "Moth", asking(30_000, 3, 4))
    (original, tab) = (plan_of(ann, salt), ann.open_tab("/"))
    tab.click("Preview later dates for Salt")
    tab.type("Ready by Monday", "Mar 15, 2027")
    expect tab.is_visible("Done by Apr 25, 2027, 2 weeks later")
    expect tab.texts(css(".phases .dates"))
      == ["Mar 15 – Apr 4, 2027", "Apr 5 – Apr 18, 2027", "Apr 19 – Apr 25, 2027"]
    expect tab.texts(css(".was"))
      == ["Was Mar 8 – Mar 21, 2027", "Was Mar 22 – Apr 4, 2027", "Was Apr 5 – Apr 11, 2027"]
    expect bars(tab, ".booked")[2] == "Second reading: Apr 5 – Apr 11, 2027 @ 5 / 6"
    expect bars(tab, ".preview")[1] == "First reading paused: Mar 22 – Mar 28, 2027 @ 3 / 4"
    expect bars(tab, ".preview")[4] == "Second reading: Apr 19 – Apr 25, 2027 @ 7 / 8"

    tab.click("Keep the booked dates")
    expect plan_of(ann, salt) == original
    tab.click("Preview later dates for Salt")
    tab.type("Ready by Monday", "Mar 15, 2027")
    tab.click("Take the new dates")
    expect tab.address() == "/books/{salt}"
    expect tab.is_visible("The manuscript is due on Monday, Mar 15, 2027.")
  })
}

test "during the first reading, the page only offers a longer rewrite" with test_tabs {
  play(() => {
    _ = editor_reading(30_000)
    salt = booked(invited("ann"), "Salt", asking(30_000, 1, 2))
    pass_weeks(1)
    tab = signed_in("ann").open_tab("/books/{salt}/move")
    expect tab.is_disabled("Ready by Monday") and tab.is_disabled("Length in words")
    tab.type("Weeks to rewrite", "1")
    expect tab.has_text(css(".alert"), "A rewrite is never shortened.")
    tab.type("Weeks to rewrite", "40")
    expect tab.has_text(css(".alert"), "The book keeps these dates.")
    expect not tab.is_visible("Take the new dates")
    tab.type("Weeks to rewrite", "3")
    expect tab.texts(css(".was"))[0] == "Same dates"
    expect tab.is_visible("Done by Apr 11, 2027, 1 week later")
  })
}

test "once the second reading has begun, the page has no fields for its author, and says why"
    with test_tabs {
  play(() => {
    salt = three_books().salt
    (ahead, reason) = each(
      (11, "The second reading has begun, so only the editor can move it."),
      (13, "This book has no readings left to move."),
    )

    pass_weeks(ahead)
    tab = signed_in("ann").open_tab("/books/{salt}/move")
    expect tab.is_visible(reason) and tab.count(css("main input, main select")) == 0
  })
}

test "an author enters a rewritten length, and sees both, even after a restart" with test_tabs {
  play(() => {
    salt = booked_salt()
    pass_weeks(5)
    tab = signed_in("ann").open_tab("/books/{salt}/move")
    expect tab.is_disabled("Ready by Monday")
    expect tab.has_text(css("main"), "this length is the rewritten draft's")
    tab.type("Length in words", "189,999")
    expect tab.has_text(css(".alert"), "at most 189,998 words")
    tab.type("Length in words", "97,000")
    tab.type("Length in words", "98,000")
    expect tab.is_visible("95,000 words, rewritten to 98,000")
    expect tab.texts(css(".phases dd"))
      == ["30,000", "30,000", "30,000", "5,000", "30,000", "19,000"]
    tab.click("Take the new dates")

    kill()
    start([])
    tab.reload()
    expect tab.is_visible("by ann · 95,000 words, rewritten to 98,000")
    tab.click("Your books")
    expect tab.is_visible("95,000 words, rewritten to 98,000")

    tab.click("Preview later dates for Salt")
    tab.type("Weeks to rewrite", "8")
    tab.click("Take the new dates")
    expect tab.is_visible("by ann · 95,000 words, rewritten to 98,000")
    expect tab.texts(css(".phases .second dl > div"))
      == ["Week of May 31 30,000", "Week of Jun 7 19,000"]
  })
}

test "a shorter draft is previewed as done sooner, and leaves the first reading" with test_tabs {
  play(() => {
    salt = three_books().salt
    pass_weeks(8)
    ann = signed_in("ann")
    tab = ann.open_tab("/books/{salt}/move")
    tab.type("Length in words", "60,000")
    expect tab.texts(css("h2[role=status]")) == ["Done by May 23, 2027, 1 week sooner"]
    tab.click("Take the new dates")
    expect dates(ann, salt) == ["1: 30000 30000 30000 5000", "11: 30000"]
  })
}

test "a book's page offers a rewritten length just while one can be entered" with test_tabs {
  play(() => {
    salt = booked_salt()
    (name, last_chance) = each(("ann", 10), ("editor", 12))
    ahead = each(4, 5, last_chance, last_chance + 1)
    pass_weeks(ahead)
    tab = signed_in(name).open_tab("/books/{salt}")
    expect tab.is_visible("enter the rewritten length") == (5 <= ahead <= last_chance)
    if 5 <= ahead <= last_chance {
      tab.click("enter the rewritten length")
      expect tab.is_enabled("Length in words")
    }
  })
}

test "a later week brings back the manuscript's length, unless the editor has typed another"
    with test_tabs {
  play(() => {
    salt = booked_salt()
    pass_weeks(8)
    _ = moved(signed_in("ann"), salt, asking(98_000, 1, 6))
    pass_weeks(each(0, 5))
    tab = signed_in("editor").open_tab("/books/{salt}/move")
    for request in [asking(95_000, 14, 6), asking(98_000, 1, 6)] {
      tab.type("Ready by Monday", "{request.ready}")
      expect shown_request(tab) == request
    }

    tab.type("Length in words", "90,000")
    tab.type("Ready by Monday", "{week(14)}")
    expect tab.has_text(css("main"), "this length is the manuscript's")
    tab.click("Take the new dates")
    expect tab.texts(css("hgroup p"))[0].ends_with(" · 90,000 words")
  })
}

test "a delay that the queue has already absorbed moves nothing" with test_tabs {
  play(() => {
    (_, ann) = (editor_reading(30_000), invited("ann"))
    _ = booked(invited("bo"), "Moth", asking(60_000, 1, 1))
    tab = ann.open_tab("/books/{booked(ann, "Salt", asking(30_000, 1, 2))}/move")
    tab.type("Ready by Monday", "Mar 22, 2027")
    expect tab.is_visible("Both readings stay where they are")
  })
}

test "a move is made once, whatever the network does" with test_tabs {
  play(() => {
    (_, ann) = (editor_reading(30_000), invited("ann"))
    salt = booked(ann, "Salt", asking(30_000, 1, 2))
    tab = ann.open_tab("/books/{salt}/move")
    tab.type("Ready by Monday", "Mar 22, 2027")
    tab.set_network(each(:lost_request(1), :lost_reply(1), :repeat(5s)))
    tab.click("Take the new dates")
    wait(45s)
    expect tab.address() == "/books/{salt}" and tab.count(css("#history li")) == 2
    expect plan_of(ann, salt).first.start == week(3)
  })
}

test "if the preview changes under an author's eyes, their next press is stopped" with test_tabs {
  play(() => {
    (_, ann, bo) = (editor_reading(30_000), invited("ann"), invited("bo"))
    salt = booked(ann, "Salt", asking(30_000, 1, 2))
    tab = ann.open_tab("/books/{salt}/move")
    tab.type("Ready by Monday", "Mar 22, 2027")
    _ = booked(bo, "Moth", asking(30_000, 3, 9))
    wait(5s)
    expect tab.is_visible("Done by Apr 25, 2027, 3 weeks later")
    tab.click("Take the new dates")
    expect plan_of(ann, salt).first.start == week(1) and tab.has_text(css("body"), "changed")
  })
}

// ## A screen that's left open as a week begins

test "an author who was too slow to delay can still lengthen the rewrite" with test_tabs {
  play(() => {
    _ = editor_reading(30_000)
    salt = booked(invited("ann"), "Salt", asking(30_000, 1, 2))
    wait_until_just_before(1)
    tab = signed_in("ann").open_tab("/books/{salt}/move")
    tab.type("Ready by Monday", "Mar 22, 2027")
    wait(3m)
    tab.type("Weeks to rewrite", "4")
    expect tab.is_visible("Done by Apr 18, 2027, 2 weeks later")
  })
}

test "a chosen week that has since begun is still shown" with test_tabs {
  play(() => {
    _ = editor_reading(30_000)
    _ = booked(invited("bo"), "Moth", asking(60_000, 1, 9))
    salt = booked(invited("ann"), "Salt", asking(30_000, 1, 1))
    wait_until_just_before(2)
    tab = signed_in("ann").open_tab("/books/{salt}/move")
    tab.type("Ready by Monday", "Mar 15, 2027")
    wait(3m)
    expect tab.has_text(css(".alert"), "It's too late for the week of March 15, 2027.")
    expect tab.value("Ready by Monday") == "{week(2)}"
  })
}

// What the move screen's fields show. Each has to show something.
fn shown_request(tab: BrowserTab) -> Request? {
  Request {
    words: try Length.of(try tab.value("Length in words").replace(",", "").to_int()),
    ready: try Week.of(try tab.value("Ready by Monday").to_int()),
    rewrite_weeks: try RewriteWeeks.of(try tab.value("Weeks to rewrite").to_int()),
  }
}

// Salt is ready in week 1, and is read in weeks 3 and 5.
test "whatever was typed before a week began, the screen offers what its fields show"
    with test_tabs {
  play(() => {
    editor = editor_reading(30_000)
    _ = booked(invited("bo"), "Moth", asking(60_000, 1, 9))
    salt = booked(invited("ann"), "Salt", asking(30_000, 1, 1))
    (original, ahead) = (plan_of(editor, salt).request, each(2, 3, 4))
    wait_until_just_before(ahead)
    person = signed_in(each("ann", "editor"))
    tab = person.open_tab("/books/{salt}/move")
    (field, entry) = each(
      ("Ready by Monday", "{week(ahead)}"),
      ("Ready by Monday", "{week(9)}"),
      ("Length in words", "20000"),
      ("Length in words", "5"),
    )

    tab.type("Weeks to rewrite", "4")
    could_type = tab.is_enabled(field)
    if could_type { tab.type(field, entry) }
    wait(3m)

    // Nobody is left with an entry that they can't take back, and the rest of their typing stays.
    expect tab.value("Weeks to rewrite") == "4" and tab.value("Ready by Monday") != ""
    if tab.is_disabled(field) or not could_type {
      expect shown_request(tab) == Request { ..original, rewrite_weeks: 4 }
    } else {
      expect tab.value(field) == entry
    }

    is_offered = shown_request(tab) is some(request)
      and person.send(Server.moves.preview(salt, request)) is :dates(_)
    expect tab.is_visible("Take the new dates") == is_offered
  })
}
