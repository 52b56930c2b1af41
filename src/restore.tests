// Restoring a canceled book. helpers.tests has a table of the three books that these start from.
import calls { Edit, Seen }
import tasks
import test_tabs { css }
import server/scenarios { TestClient, anonymous, checkpoint, kill, start, wait }
import ../share/plan { Words }
import ./books { Details }
import ./calendar
import ./capacity { Entry }
import ./helpers {
  Three, asking, bar_labels, booked, booked_words, cancel, dates, id_of, invited, mail_since,
  mail_to_author, mail_to_editor, moved, off, offered, outcome_of, pass_weeks, plan_of, restore,
  signed_in, take_off, three_books, wait_until_just_before, week,
}
import ./history
import ./main { play }
import ./offers
import ./people
import ./time_off

with scenarios

fn is_offered(person: TestClient, id: Str) -> Bool {
  person.send(Server.books.restore_offer(id)) is :offered
}

// Returns why a restore is refused, having checked that it changed nothing and mailed nobody.
fn refusal(person: TestClient, id: Str) -> Text {
  wait(1m)
  (editor, since) = (signed_in("editor"), checkpoint())
  before = (editor.send(Server.books.one(id)), lines(editor, id), booked_words(editor, 30))
  restore(person, id) catch e {
    wait(1m)
    expect before
      == (editor.send(Server.books.one(id)), lines(editor, id), booked_words(editor, 30))
    expect mail_since(since).is_empty()
    return e.message
  }

  panic("it was restored")
}

// A book's history, newest first.
fn lines(person: TestClient, id: Str) -> List<Text> {
  person.send(Server.history.of_book(id)).map(change => "{change.kind.name} by {change.by}")
}

test "a restored book has all that it had, is listed and mailed, and survives a restart" {
  play(() => {
    (Three { editor, salt, .. }, ann) = (three_books(), signed_in("ann"))
    noted = Details { title: "Salt", note: "A saga" }
    _ = ann.send(Server.books.rename(salt, Edit.of(Details { ..noted, note: "" }, noted)))
    original = ann.send(Server.books.one(salt))
    cancel(ann, salt)
    expect booked_words(editor, 4) == [0, 0, 0, 25_000]
    wait(1m)

    since = checkpoint()
    restore(ann, salt)
    wait(1m)
    kill()
    start([])
    wait(1m)
    expect ann.send(Server.books.one(salt)) == original and original.details == noted
    expect dates(ann, salt) == ["1: 30000 30000 30000 5000", "11: 30000 17500"]
    expect booked_words(editor, 4) == [30_000, 30_000, 30_000, 30_000]
    expect editor.send(Server.calendar.season(0)).books.map(book => copy book.details.title)
      == ["Salt", "Tide", "Moth"]
    expect lines(ann, salt) == ["restored by ann", "canceled by ann", "booked by ann"]
    expect mail_since(since) == [mail_to_editor("editor", "restored", salt)]
  })
}

test "a restored book keeps the share that it was booked with" {
  play(() => {
    (Three { editor, moth, .. }, cy) = (three_books(), signed_in("cy"))
    cancel(cy, moth)
    _ = editor.send(Server.capacity.set_second_percent(Edit.of(50, 70)))
    restore(cy, moth)
    expect dates(cy, moth) == ["20: 30000 10000", "24: 20000"] and plan_of(cy, moth).percent == 50
  })
}

test "an author can restore a book unless its latest cancellation was the editor's" {
  play(() => {
    (Three { editor, tide, .. }, bo) = (three_books(), signed_in("bo"))
    cancel(editor, tide)
    expect not is_offered(bo, tide) and is_offered(editor, tide)
    expect refusal(bo, tide) == "The editor canceled this book, so only she can restore it."

    since = checkpoint()
    restore(editor, tide)
    wait(1m)
    expect lines(bo, tide)[..2] == ["restored by the editor", "canceled by the editor"]
    expect mail_since(since) == [mail_to_author("bo", tide)]

    cancel(bo, tide)
    expect is_offered(bo, tide)
    restore(bo, tide)
    cancel(editor, tide)
    expect refusal(bo, tide).starts_with("The editor canceled")
  })
}

test "an editor who canceled her own book can restore it, even once she's an author" {
  play(() => {
    (editor, eve) = (three_books().editor, invited("eve", :editor))
    fern = booked(eve, "Fern", asking(10_000, 6, 1))
    cancel(eve, fern)
    editor.send(Server.people.set_role(id_of(editor, "eve"), :author))
    restore(signed_in("eve"), fern)
    expect lines(editor, fern)[..2] == ["restored by eve", "canceled by eve"]
  })
}

test "a book whose first reading was done comes back to its rewrite, with both lengths" {
  play(() => {
    salt = three_books().salt
    pass_weeks(8)
    grown = moved(signed_in("ann"), salt, asking(98_000, 1, 6))
    cancel(signed_in("ann"), salt)
    pass_weeks(1)
    ann = signed_in("ann")
    restore(ann, salt)
    expect ann.send(Server.books.one(salt)).stage is :rewriting and plan_of(ann, salt) == grown
    expect dates(ann, salt) == ["1: 30000 30000 30000 5000", "11: 30000 19000"]
  })
}

test "it's too late once the second reading's last week is over" {
  play(() => {
    (moth, canceled_in) = (three_books().moth, each(0, 24))
    pass_weeks(canceled_in)
    cancel(signed_in("cy"), moth)
    expect is_offered(signed_in("cy"), moth)
    pass_weeks(25 - canceled_in)
    person = signed_in(each("cy", "editor"))
    expect not is_offered(person, moth)
    expect refusal(person, moth)
      == "The second reading's last week is over, so it's too late to restore this book."
  })
}

// Salt is read in weeks 1 to 4, 11 and 12.
test "a book isn't put back in a week that began while it was canceled" {
  play(() => {
    salt = three_books().salt
    (canceled_in, last_chance) = each((0, 0), (2, 2), (4, 10), (11, 11))
    pass_weeks(canceled_in)
    cancel(signed_in("ann"), salt)
    pass_weeks(last_chance - canceled_in)
    restore(signed_in("ann"), salt)
    cancel(signed_in("ann"), salt)

    pass_weeks(1)
    person = signed_in(each("ann", "editor"))
    expect not is_offered(person, salt)
    expect refusal(person, salt).starts_with("One of its reading weeks began while")
  })
}

test "another's book can't be restored, nor one that isn't canceled" {
  play(() => {
    Three { editor, salt, moth, .. } = three_books()
    cancel(signed_in("ann"), salt)
    (bo, shown) = (signed_in("bo"), Seen.of(plan_of(editor, salt)))
    expect bo.send(Server.books.restore(each(salt, "nothing"), shown)) fails e
      and e.kind is :not_found
      and e.message == "We can't find that book."
    expect bo.send(Server.books.restore_offer(salt)) fails e and e.kind is :not_found
    expect anonymous().send(Server.books.restore(salt, shown)) fails e and e.kind is :signed_out
    expect refusal(signed_in("cy"), moth) == "This book isn't canceled."
  })
}

test "a book isn't restored from a screen that shows other dates" {
  play(() => {
    (Three { editor, moth, .. }, cy) = (three_books(), signed_in("cy"))
    stale = Seen.of(plan_of(editor, moth))
    _ = moved(cy, moth, asking(40_000, 21, 2))
    cancel(cy, moth)
    expect editor.send(Server.books.restore(moth, stale)) fails e and e.code == "changed_elsewhere"
  })
}

test "a restored book slides for time off like any other" {
  play(() => {
    (Three { editor, salt, tide, .. }, ann) = (three_books(), signed_in("ann"))
    cancel(ann, salt)
    stale = Seen.of(outcome_of(editor, off(2, 3)))
    restore(ann, salt)
    expect editor.send(Server.time_off.accept(stale)) fails e and e.code == "changed_elsewhere"
    take_off(editor, off(2, 3))
    expect dates(editor, salt) == ["1: 30000 0 0 30000 30000 5000", "13: 30000 17500"]
    expect dates(editor, tide) == ["6: 25000 30000", "12: 27500"]
  })
}

test "a book that was corrected and has slid in its first reading comes back with just those words" {
  play(() => {
    Three { salt, tide, .. } = three_books()
    pass_weeks(2)
    (editor, ann) = (signed_in("editor"), signed_in("ann"))
    _ = moved(editor, salt, asking(90_000, 1, 6))
    take_off(editor, off(3, 3))
    slid: List<Text> = ["1: 30000 30000 0 30000", "11: 2500 30000 12500"]
    expect dates(ann, salt) == slid and dates(editor, tide) == ["5: 30000 25000", "11: 27500"]

    cancel(ann, salt)
    restore(ann, salt)
    expect dates(ann, salt) == slid and ann.send(Server.books.one(salt)).stage is :first_reading
    expect booked_words(editor, 11)
      == [0, 30_000, 30_000, 25_000, 0, 0, 0, 0, 30_000, 30_000, 12_500]
  })
}

// ## When its room has gone

fn no_room(monday: Str) -> Text {
  "There's no longer room for this book in the week of {monday}, 2027, so it wasn't restored."
}

test "a book whose room has been booked stays canceled until there's room again" {
  play(() => {
    (Three { editor, salt, .. }, ann, cy) = (three_books(), signed_in("ann"), signed_in("cy"))
    cancel(ann, salt)

    // Fern's second reading leaves week 12 one word short.
    fern = booked(cy, "Fern", asking(25_002, 7, 4))
    expect refusal(signed_in(each("ann", "editor")), salt) == no_room("May 24")
    _ = moved(cy, fern, asking(25_000, 7, 4))
    restore(ann, salt)
    expect dates(cy, fern) == ["7: 25000", "12: 12500"] and booked_words(editor, 12)[11] == 30_000
  })
}

test "a book stays canceled if one of its weeks has been lowered, left blank or taken off" {
  play(() => {
    (Three { editor, salt, .. }, ann) = (three_books(), signed_in("ann"))
    cancel(ann, salt)
    words: Words? = each(some(29_999), none)
    _ = editor.send(
      Server.capacity.set_week(week(3), Edit.of(Entry { words: 30_000 }, Entry { words }))
    )
    expect refusal(ann, salt) == no_room("March 22")
    take_off(editor, off(2, 2))
    expect refusal(ann, salt) == no_room("March 15")
  })
}

test "a week that's over has to have room too" {
  play(() => {
    salt = three_books().salt
    pass_weeks(4)
    cancel(signed_in("ann"), salt)
    _ = signed_in("editor").send(Server.capacity.fill(week(4), week(4), 25_000, false))
    pass_weeks(1)
    expect refusal(signed_in("ann"), salt) == no_room("March 29")
  })
}

test "if two restores and a booking race for the same room, just one of them is saved" {
  play(() => {
    (Three { editor, salt, .. }, ann, cy) = (three_books(), signed_in("ann"), signed_in("cy"))
    cancel(ann, salt)
    restoring = Server.books.restore(salt, Seen.of(plan_of(ann, salt)))
    fern = Seen.of(offered(cy, asking(10_000, 1, 1)))
    simulate(only: [], () => {
      won = tasks.map_index(3, i => match i {
        0 => cy.post_call(Server.offers.book(fern, Details { title: "Fern", note: "" })).status()
        1 => ann.post_call(restoring).status()
        else => editor.post_call(restoring).status()
      })

      expect won.count(status => status == 200) == 1 and won.all(status => status < 500)
      expect booked_words(editor, 1) == [if won[0] == 200 { 10_000 } else { 30_000 }]
      expect lines(ann, salt).size == if won[0] == 200 { 2 } else { 3 }
    })
  })
}

test "whatever fails, the book, its weeks and its history come back together or not at all" {
  play(() => {
    (Three { editor, salt, .. }, ann) = (three_books(), signed_in("ann"))
    cancel(ann, salt)
    shown = Seen.of(plan_of(ann, salt))
    simulate(() => { _ = ann.post_call(Server.books.restore(salt, shown)) })
    is_back = ann.send(Server.books.one(salt)).stage is :waiting
    expect booked_words(editor, 1) == [if is_back { 30_000 } else { 0 }]
    expect lines(ann, salt).size == if is_back { 3 } else { 2 }
  })
}

// ## Through the page

const button = "Restore this booking"

test "an author cancels a book and restores it, twice, and it's back on every screen"
    with test_tabs {
  play(() => {
    (Three { editor, salt, .. }, ann) = (three_books(), signed_in("ann"))
    (tab, calendar) = (ann.open_tab("/books/{salt}"), editor.open_tab("/calendar"))
    (card, timeline) = (tab.texts(css(".card")), bar_labels(calendar, ".season > :nth-child(3)"))
    for _ in 0..2 {
      expect not tab.is_visible(button)
      tab.click("More")
      tab.click("Cancel this booking…")
      expect tab.is_visible("Its weeks go to whoever books them next.")
      tab.click("Cancel the booking")
      wait(5s)
      expect not calendar.has_text(css(".season"), "Salt")

      tab.click(button)
      wait(5s)
      expect tab.texts(css(".card")) == card and tab.is_visible("Preview later dates for Salt")
      expect bar_labels(calendar, ".season > :nth-child(3)") == timeline
    }

    expect timeline[0] == "First reading: Mar 8 – Apr 4, 2027"
    expect tab.texts(css("#history li"))[2..] == [
      "Restored by ann Ready Mar 8, 2027, done by May 30, 2027 Mar 1, 2027",
      "Canceled by ann Mar 1, 2027",
      "Booked by ann Ready Mar 8, 2027, done by May 30, 2027 Mar 1, 2027",
    ]

    expect calendar.texts(css("#latest li"))[0] == "Salt Restored by ann Mar 1"
    tab.click("Your books")
    expect tab.texts(css("article h2")) == ["Salt"] and not tab.is_visible("Earlier books")
  })
}

test "only the editor has the button for her own cancellation, and nobody once it's too late"
    with test_tabs {
  play(() => {
    Three { editor, tide, moth, .. } = three_books()
    cancel(editor, tide)
    (his, hers) = (signed_in("bo").open_tab("/books/{tide}"), editor.open_tab("/books/{tide}"))
    expect not his.is_visible(button)
    expect his.is_visible("The editor canceled this book, so only she can restore it.")
    hers.click(button)
    wait(5s)
    expect his.texts(css("#history li"))[0].starts_with("Restored by the editor")
    expect his.count(css(".restore")) == 0
    his.close()
    hers.close()

    cancel(signed_in("cy"), moth)
    pass_weeks(25)
    late = signed_in(each("cy", "editor")).open_tab("/books/{moth}")
    expect not late.is_visible(button) and late.has_text(css(".card"), "too late to restore")
  })
}

test "a restored book's page shows both of its lengths" with test_tabs {
  play(() => {
    salt = three_books().salt
    pass_weeks(8)
    _ = moved(signed_in("ann"), salt, asking(98_000, 1, 6))
    cancel(signed_in("ann"), salt)
    pass_weeks(1)
    tab = signed_in("ann").open_tab("/books/{salt}")
    tab.click(button)
    expect tab.texts(css(".badge")) == ["Rewriting"]
    expect tab.is_visible("by ann · 95,000 words, rewritten to 98,000")
  })
}

test "the page says why there's no room, and not who has it" with test_tabs {
  play(() => {
    (salt, ann) = (three_books().salt, signed_in("ann"))
    cancel(ann, salt)
    tab = ann.open_tab("/books/{salt}")
    fern = booked(signed_in("cy"), "Fern", asking(10_000, 2, 4))
    tab.click(button)
    expect tab.is_visible(no_room("March 15")) and tab.texts(css(".badge")) == ["Canceled"]
    expect not tab.screen().contains("Fern")

    cancel(signed_in("cy"), fern)
    tab.click(button)
    expect tab.texts(css(".badge")) == ["Booked"] and not tab.is_visible(no_room("March 15"))
  })
}

test "the page says why if the book's week began while it was open" with test_tabs {
  play(() => {
    salt = three_books().salt
    cancel(signed_in("ann"), salt)
    wait_until_just_before(1)
    tab = signed_in("ann").open_tab("/books/{salt}")
    wait(2m - 1s)
    tab.set_network(:late_request(5s))
    tab.click(button)
    wait(30s)
    expect tab.has_text(css(".card"), "One of its reading weeks began while")
    expect tab.texts(css(".badge")) == ["Canceled"]
  })
}

test "a restore is listed and mailed once, whatever the network does" with test_tabs {
  play(() => {
    (salt, ann) = (three_books().salt, signed_in("ann"))
    cancel(ann, salt)
    wait(1m)
    (tab, since) = (ann.open_tab("/books/{salt}"), checkpoint())
    tab.set_network(each(:lost_request(1), :lost_reply(1), :repeat(5s)))
    tab.click(button)
    wait(2m)
    expect tab.texts(css(".badge")) == ["Booked"] and not tab.screen().contains("isn't canceled")
    expect lines(ann, salt) == ["restored by ann", "canceled by ann", "booked by ann"]
    expect mail_since(since) == [mail_to_editor("editor", "restored", salt)]
  })
}
