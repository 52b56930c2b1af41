import calls { Edit, Seen }
import tasks
import test_tabs { BrowserTab, css }
import server/scenarios { TestClient, anonymous, checkpoint, kill, start, wait }
import ../share/plan { Plan, Reading }
import ./books { Details }
import ./capacity { Entry }
import ./helpers {
  Three, asking, bar_labels, booked, booked_words, cancel, dates, editor_reading, entered, id_of,
  invited, mail_since, mail_to_author, moved, off, offered, outcome_of, pass_weeks, plan_of,
  previewed, signed_in, take_off, three_books, wait_until_just_before, week, weeks_of,
}
import ./main { play }
import ./moves
import ./offers
import ./people

with scenarios

// Returns why a preview is refused, having checked that the time off is refused in the same way.
fn refusal(editor: TestClient, run: Run) -> Text {
  :refused(reason) = editor.send(Server.time_off.preview(run)) else panic("it was offered")
  forced = Seen.of(Outcome { run, lowered: [], closed: [], books: [] })
  expect editor.send(Server.time_off.accept(forced)) fails e and e.message == reason
  reason
}

test "a preview lists the weeks to be lowered and the books that move, and changes nothing" {
  play(() => {
    Three { editor, salt, tide, .. } = three_books()
    :ready(outcome, labels) = editor.send(Server.time_off.preview(off(2, 3))) else panic("refused")
    expect outcome.lowered == [2, 3].map(ahead => Lowered { week: week(ahead), was: 30_000 })
    expect labels == [Label { title: "Salt", author: "ann" }, Label { title: "Tide", author: "bo" }]
    expect outcome.books.map(book => book.from) == [plan_of(editor, salt), plan_of(editor, tide)]
    expect outcome.books.map(book => weeks_of(book.to))
      == [["1: 30000 0 0 30000 30000 5000", "13: 30000 17500"], ["6: 25000 30000", "12: 27500"]]

    expect entered(editor, 4)[1..].all(words => words == 30_000)
  })
}

test "a canceled book takes no part" {
  play(() => {
    Three { editor, salt, .. } = three_books()
    cancel(editor, salt)
    expect outcome_of(editor, off(2, 3)).books.is_empty()
  })
}

test "a run can't be backward, in the past or over two years off" {
  play(() => {
    _ = three_books()
    pass_weeks(2)
    editor = signed_in("editor")
    expect refusal(editor, off(1, 2))
      == "You can't change the week of March 8, 2027, which is over."
    expect refusal(editor, off(5, 4)) == "The last week can't come before the first."
    expect refusal(editor, off(5, 107)) == "You can only plan two years ahead."
    expect outcome_of(editor, off(106, 106)).lowered.is_empty()
  })
}

test "words can slide into the 104th week ahead, and no further" {
  play(() => {
    editor = signed_in("editor")
    _ = editor.send(Server.capacity.fill(week(100), week(104), 1_000, false))
    _ = booked(invited("ann"), "Salt", asking(1_000, 100, 2))
    expect outcome_of(editor, off(100, 100)).books[0].to.second
      == Reading { start: week(104), by_week: [500] }
    expect refusal(editor, off(100, 101)).contains("“Salt” by ann")
  })
}

test "a refusal names each book that has no room" {
  play(() => {
    expect refusal(three_books().editor, off(11, 30))
      == "Your open weeks would have no room for “Salt” by ann, “Moth” by cy. Enter more weeks, and then ask again."
  })
}

// ## Accepting

test "two weeks off slide two books, which stay there after a restart and when the weeks are raised" {
  play(() => {
    Three { editor, salt, tide, moth } = three_books()
    fern = if each(false, true) {
      some(booked(signed_in("cy"), "Fern", asking(2_500, 10, 1)))
    } else {
      none
    }

    take_off(editor, off(2, 3))
    kill()
    start([])
    expect entered(editor, 5) == [none, some(30_000), some(0), some(0), some(30_000)]

    _ = editor.send(Server.capacity.fill(week(2), week(3), 30_000, false))
    expect dates(editor, salt) == ["1: 30000 0 0 30000 30000 5000", "13: 30000 17500"]
    expect dates(editor, tide) == ["6: 25000 30000", "12: 27500"]
    expect dates(editor, moth) == ["20: 30000 10000", "24: 20000"]
    if fern is some(id) { expect dates(editor, id) == ["10: 2500", "12: 1250"] }
    expect booked_words(editor, 8) == [30_000, 0, 0, 30_000, 30_000, 30_000, 30_000, 0]
  })
}

test "she falls ill in a week that has begun" {
  play(() => {
    Three { salt, tide, .. } = three_books()
    pass_weeks(2)
    editor = signed_in("editor")
    take_off(editor, off(2, 2, 10_000))
    expect dates(editor, salt) == ["1: 30000 10000 30000 25000", "11: 2500 30000 15000"]
    expect dates(editor, tide) == ["4: 5000 30000 20000", "11: 27500"]
  })
}

test "a reading that was to start sooner goes first, though it was booked later" {
  play(() => {
    Three { editor, moth, .. } = three_books()
    fern = booked(signed_in("cy"), "Fern", asking(40_000, 19, 4))
    original = dates(editor, fern)
    take_off(editor, off(21, 21, 10_000))
    expect original == ["19: 30000 0 10000", "26: 20000"] and dates(editor, fern) == original
    expect dates(editor, moth) == ["20: 30000 0 10000", "25: 20000"]
  })
}

test "of two readings that were to start together, the book that was booked first stays" {
  play(() => {
    (editor, ann) = (editor_reading(30_000), invited("ann"))
    ids = [9, 2, 5].map(rewrite => booked(ann, "Salt", asking(10_000, 1, rewrite)))
    take_off(editor, off(1, 1, 15_000))
    expect ids.map(id => copy dates(editor, id)[0]) == ["1: 10000", "1: 5000 5000", "2: 10000"]
  })
}

test "a rewritten book keeps its first reading and both lengths" {
  play(() => {
    Three { salt, .. } = three_books()
    pass_weeks(8)
    grown = moved(signed_in("ann"), salt, asking(98_000, 1, 6))
    pass_weeks(4)
    editor = signed_in("editor")
    expect outcome_of(editor, off(12, 13)).books.map(book => copy book.id) == [copy salt]
    take_off(editor, off(12, 13))
    second = Reading { start: week(11), by_week: [30_000, 0, 0, 19_000] }
    expect plan_of(editor, salt) == Plan { ..grown, second }
  })
}

test "time off that leaves a book no room is refused until she enters another week" {
  play(() => {
    Three { editor, moth, .. } = three_books()
    expect refusal(editor, off(21, 27))
      == "Your open weeks would have no room for “Moth” by cy. Enter more weeks, and then ask again."
    expect entered(editor, 31)[1..].all(words => words == 30_000)

    _ = editor.send(Server.capacity.fill(week(31), week(31), 30_000, false))
    take_off(editor, off(21, 27))
    expect dates(editor, moth) == ["20: 30000 0 0 0 0 0 0 0 10000", "31: 20000"]
  })
}

test "a preview that's out of date changes nothing, but a new title doesn't matter" {
  play(() => {
    Three { editor, salt, .. } = three_books()
    (shown, original) = (outcome_of(editor, off(2, 3)), plan_of(editor, salt))
    fern = booked(signed_in("cy"), "Fern", asking(10_000, 6, 1))
    expect dates(editor, fern) == ["6: 10000", "8: 5000"]
    expect editor.send(Server.time_off.accept(Seen.of(shown))) fails e
      and e.code == "changed_elsewhere"
    expect plan_of(editor, salt) == original and entered(editor, 3)[2] == 30_000

    again = outcome_of(editor, off(2, 3))
    expect again.books[..2] == shown.books
      and weeks_of(again.books[2].to) == ["8: 10000", "10: 5000"]
    renaming = Edit.of(Details { title: "Fern", note: "" }, Details { title: "Moss", note: "" })
    _ = signed_in("cy").send(Server.books.rename(fern, renaming))
    editor.send(Server.time_off.accept(Seen.of(again)))
    expect plan_of(editor, fern) == again.books[2].to
  })
}

test "a preview isn't accepted once its first week is over" {
  play(() => {
    _ = three_books()
    wait_until_just_before(3)
    editor = signed_in("editor")
    shown = outcome_of(editor, off(2, 3))
    wait(3m)
    expect editor.send(Server.time_off.accept(Seen.of(shown))) fails e
      and e.message.ends_with("which is over.")
  })
}

test "a lower week stays, a blank one is closed, and if no book moves, nobody is mailed" {
  play(() => {
    editor = three_books().editor
    _ = editor.send(Server.capacity.fill(week(29), week(29), 5_000, false))
    wait(1m)
    since = checkpoint()
    expect outcome_of(editor, off(28, 31, 10_000)).lowered.map(it => it.week)
      == [week(28), week(30)]
    take_off(editor, off(28, 31, 10_000))
    wait(1m)
    expect entered(editor, 32)[28..] == [some(10_000), some(5_000), some(10_000), some(0)]
    expect mail_since(since).is_empty()
  })
}

// The newest line of a book's history, as its page shows it.
fn latest_change(person: TestClient, id: Str) -> Text {
  copy person.open_tab("/books/{id}").texts(css("#history li"))[0]
}

test "a disabled author's book slides too, and they aren't mailed, even once they're enabled"
    with test_tabs {
  play(() => {
    Three { editor, salt, tide, .. } = three_books()
    bo_id = id_of(editor, "bo")
    editor.send(Server.people.set_disabled(bo_id, true))
    wait(1m)
    since = checkpoint()
    take_off(editor, off(2, 3))
    wait(1h)
    expect dates(editor, tide) == ["6: 25000 30000", "12: 27500"]
    expect mail_since(since) == [mail_to_author("ann", salt)]

    editor.send(Server.people.set_disabled(bo_id, false))
    wait(1h)
    expect latest_change(signed_in("bo"), tide).starts_with("Moved for the editor's time off")
    expect mail_since(since) == [mail_to_author("ann", salt)]
  })
}

test "her own book slides and is listed like any other, and nobody is mailed" with test_tabs {
  play(() => {
    editor = three_books().editor
    wait(1m)
    since = checkpoint()
    fern = booked(editor, "Fern", asking(10_000, 6, 1))
    expect dates(editor, fern) == ["6: 10000", "8: 5000"]
    take_off(editor, off(6, 6))
    wait(1h)
    expect dates(editor, fern) == ["7: 10000", "9: 5000"]
    expect latest_change(editor, fern).starts_with("Moved for the editor's time off")
    expect mail_since(since).is_empty()
  })
}

test "blank weeks are closed at 0 whatever her figure, even if the run has no others" {
  play(() => {
    editor = three_books().editor
    wait(1m)
    since = checkpoint()
    take_off(editor, off(29, 33, 10_000))
    take_off(editor, off(35, 36))
    wait(1m)
    expect entered(editor, 38)[29..]
      == [some(10_000), some(10_000), some(0), some(0), some(0), none, some(0), some(0), none]
    expect mail_since(since).is_empty()

    raised = Edit.of(Entry { words: 0 }, Entry { words: 20_000 })
    _ = editor.send(Server.capacity.set_week(week(31), raised))
    expect entered(editor, 32)[31] == 20_000
  })
}

test "all the weeks that she can enter can be closed at once" {
  play(() => {
    editor = signed_in("editor")
    take_off(editor, off(0, 104, 500_000))
    expect entered(editor, 105).all(words => words == 0)
  })
}

test "a preview is out of date once another week of its run is blank, or one no longer is" {
  play(() => {
    editor = three_books().editor
    _ = editor.send(Server.capacity.fill(week(32), week(32), 5_000, false))
    shown = outcome_of(editor, off(31, 32, 10_000))
    (ahead, change) = each(
      (31, Edit.of(Entry { words: none }, Entry { words: 5_000 })),
      (32, Edit.of(Entry { words: 5_000 }, Entry { words: none })),
    )

    _ = editor.send(Server.capacity.set_week(week(ahead), change))
    before = entered(editor, 33)
    expect editor.send(Server.time_off.accept(Seen.of(shown))) fails e
      and e.code == "changed_elsewhere"
    expect entered(editor, 33) == before
  })
}

test "a later fill of the blank weeks doesn't open her holiday" {
  play(() => {
    editor = three_books().editor
    take_off(editor, off(29, 33))
    expect editor.send(Server.capacity.fill(week(1), week(40), 30_000, true)) == 7
    expect weeks_of(offered(signed_in("cy"), asking(60_000, 29, 2)))
      == ["34: 30000 30000", "38: 30000"]
  })
}

test "an author can neither preview nor take time off, nor accept a move from before it" {
  play(() => {
    Three { editor, salt, .. } = three_books()
    (ann, shown) = (signed_in("ann"), Seen.of(outcome_of(editor, off(2, 3))))
    expect ann.send(Server.time_off.preview(off(2, 3))) fails e and e.kind is :forbidden
    expect ann.send(Server.time_off.accept(shown)) fails e and e.kind is :forbidden
    expect anonymous().send(Server.time_off.accept(shown)) fails e and e.kind is :signed_out

    longer = previewed(ann, salt, asking(95_000, 1, 7))
    editor.send(Server.time_off.accept(shown))
    expect ann.send(Server.moves.accept(salt, Seen.of(longer))) fails e
      and e.code == "changed_elsewhere"
    expect editor.send(Server.time_off.accept(shown)) fails e and e.code == "changed_elsewhere"
  })
}

test "an author can move a reading that has slid out of this week, but not one that has paused" {
  play(() => {
    salt = three_books().salt
    pass_weeks(1)
    words = each(0, 1)
    take_off(signed_in("editor"), off(1, 1, words))
    expect signed_in("ann").send(Server.books.one(salt)).allowed.has(:change_manuscript)
      == (words == 0)
  })
}

test "if time off races a booking in its weeks, just one of them is saved" {
  play(() => {
    (editor, ann) = (editor_reading(30_000), invited("ann"))
    salt = booked(ann, "Salt", asking(30_000, 1, 1))
    (shown, plan) = (outcome_of(editor, off(1, 1)), offered(ann, asking(30_000, 2, 5)))
    simulate(only: [], () => {
      won = tasks.map_index(2, i => {
        reply = if i == 0 {
          editor.post_call(Server.time_off.accept(Seen.of(shown)))
        } else {
          ann.post_call(Server.offers.book(Seen.of(plan), Details { title: "Fern", note: "" }))
        }

        reply.status() == 200
      })

      expect won[0] != won[1] and plan_of(ann, salt).first.start == week(if won[0] { 2 } else { 1 })
      expect booked_words(editor, 2) == [if won[0] { 0 } else { 30_000 }, 30_000]
    })
  })
}

test "whatever fails, the weeks, the books and their history change together or not at all" {
  play(() => {
    Three { editor, salt, tide, .. } = three_books()
    shown = outcome_of(editor, off(2, 3))
    simulate(() => { _ = editor.post_call(Server.time_off.accept(Seen.of(shown))) })
    is_taken = entered(editor, 3)[2] == 0
    expect (entered(editor, 4)[3] == 0) == is_taken
    for at, id in [salt, tide] {
      expect plan_of(editor, id) == if is_taken { shown.books[at].to } else { shown.books[at].from }
      expect editor.send(Server.history.of_book(id)).size == if is_taken { 2 } else { 1 }
    }
  })
}

// ## Through the page

fn ask(tab: BrowserTab, from: Int, through: Int) {
  tab.type("First week off", "{week(from)}")
  tab.type("Last week off", "{week(through)}")
  tab.click("Preview time off")
}

const two_weeks_off: List<Text> = [
  "Salt ann Mar 8 – Apr 18, 2027 Was Mar 8 – Apr 4, 2027 May 31 – Jun 13, 2027 Was May 17 – May 30, 2027 2 weeks later",
  "Tide bo Apr 12 – Apr 25, 2027 Was Mar 29 – Apr 11, 2027 May 24 – May 30, 2027 Was May 10 – May 16, 2027 2 weeks later",
]

test "the editor previews two weeks off, thinks better of it, and then takes them" with test_tabs {
  play(() => {
    Three { editor, salt, .. } = three_books()
    tab = editor.open_tab("/weeks")
    ask(tab, 2, 3)
    expect tab.texts(css("dialog h3")) == ["2 weeks lowered to 0 words", "2 books move"]
    expect tab.texts(css(".lowered li"))
      == ["Week of Mar 15, 2027 was 30,000", "Week of Mar 22, 2027 was 30,000"]
    expect tab.texts(css("tbody tr")) == two_weeks_off
    expect tab.is_visible("Raising these weeks again moves nobody back.")
    tab.click("Keep my weeks")
    expect entered(editor, 3)[2] == 30_000

    tab.click("Preview time off")
    tab.click("Take this time off")
    expect tab.is_visible("Your time off is booked.") and tab.count(css("dialog")) == 0
    expect tab.texts(css(".tile small"))[1..5] == ["Full", "Week off", "Week off", "Full"]
    expect tab.value("Words in the week of Mar 15, 2027") == "0"

    page = signed_in("ann").open_tab("/books/{salt}")
    expect bar_labels(page, "main")[1] == "First reading paused: Mar 15 – Mar 28, 2027"
    expect page.texts(css("#history li"))[0]
      == "Moved for the editor's time off Ready Mar 8, 2027, done by Jun 13, 2027 Mar 1, 2027"
  })
}

test "a book whose words move within the same dates is listed too" with test_tabs {
  play(() => {
    tab = three_books().editor.open_tab("/weeks")
    tab.type("Most words you can read in each", "25,000")
    ask(tab, 20, 20)
    expect tab.texts(css("tbody tr"))
      == ["Moth cy Jul 19 – Aug 1, 2027 Same dates Aug 16 – Aug 22, 2027 Same dates No later"]
  })
}

test "a preview lists the blank weeks as closed, and a run with no others can be taken"
    with test_tabs {
  play(() => {
    editor = three_books().editor
    tab = editor.open_tab("/weeks")
    ask(tab, 29, 33)
    expect tab.texts(css("dialog h3"))
      == ["2 weeks lowered to 0 words", "3 blank weeks closed at 0 words", "No book moves"]
    expect tab.texts(css("dialog li")) == [
      "Week of Sep 20, 2027 was 30,000", "Week of Sep 27, 2027 was 30,000",
      "Week of Oct 4, 2027", "Week of Oct 11, 2027", "Week of Oct 18, 2027",
    ]

    tab.click("Keep my weeks")
    ask(tab, 35, 35)
    expect tab.texts(css("dialog h3")) == ["1 blank week closed at 0 words", "No book moves"]
    tab.click("Take this time off")
    expect tab.texts(css(".tile small"))[34..37] == ["Not open", "Week off", "Not open"]
  })
}

test "a preview says if no book moves, if there's nothing to change, or why it's refused"
    with test_tabs {
  play(() => {
    editor = three_books().editor
    take_off(editor, off(31, 32))
    tab = editor.open_tab("/weeks")
    ask(tab, 28, 31)
    expect tab.texts(css("dialog h3")) == ["3 weeks lowered to 0 words", "No book moves"]
    tab.click("Keep my weeks")

    for (from, through, reason) in [
      (31, 32, "no week is lowered and no book moves"),
      (21, 27, "no room for “Moth” by cy. Enter more weeks"),
      (3, 2, "The last week can't come before the first."),
    ] {
      ask(tab, from, through)
      expect tab.has_text(css("dialog"), reason) and not tab.is_visible("Take this time off")
      tab.click("Close")
    }

    tab.type("Most words you can read in each", "500,001")
    tab.click("Preview time off")
    expect tab.is_visible("Enter 0 to 500,000 words.")
  })
}

test "if a booking changes the preview, her press changes nothing and she sees the new one"
    with test_tabs {
  play(() => {
    (editor, cy) = (three_books().editor, signed_in("cy"))
    tab = editor.open_tab("/weeks")
    ask(tab, 2, 3)

    // The page hears of the booking either before her press or only after it.
    is_cut_off = each(false, true)
    if is_cut_off { tab.set_network(:offline) }
    _ = booked(cy, "Fern", asking(10_000, 6, 1))
    wait(5s)
    expect tab.count(css("tbody tr")) == if is_cut_off { 2 } else { 3 }
    tab.click("Take this time off")
    tab.set_network(:ok)
    wait(30s)
    expect entered(editor, 3)[2] == 30_000 and tab.has_text(css("dialog"), "changed")
    expect tab.texts(css("tbody tr"))
      == two_weeks_off + [
        "Fern cy Apr 26 – May 2, 2027 Was Apr 12 – Apr 18, 2027 May 10 – May 16, 2027 Was Apr 26 – May 2, 2027 2 weeks later",
      ]

    tab.click("Take this time off")
    expect entered(editor, 3)[2] == 0
  })
}

test "time off is listed and mailed once for each moved book, whatever the network does"
    with test_tabs {
  play(() => {
    Three { editor, salt, tide, moth } = three_books()
    wait(1m)
    (tab, since) = (editor.open_tab("/weeks"), checkpoint())
    ask(tab, 2, 3)
    tab.set_network(each(:lost_request(1), :lost_reply(1), :repeat(5s)))
    tab.click("Take this time off")
    wait(2m)
    expect tab.count(css("dialog")) == 0
    expect [copy salt, copy tide, moth].map(id => editor.send(Server.history.of_book(id)).size)
      == [2, 2, 1]
    expect mail_since(since) == [mail_to_author("ann", salt), mail_to_author("bo", tide)]

    shown = signed_in("ann").open_tab("/books/{salt}").screen()
    expect not shown.contains("Tide") and not shown.contains("by bo")
  })
}
