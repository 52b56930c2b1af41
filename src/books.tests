import test_tabs { BrowserTab, becomes_true, css }
import server/scenarios { anonymous, wait }
import ./capacity { Entry }
import ./helpers {
  asking, bar_labels, bars, booked, booked_words, editor_reading, id_of, invited, moved,
  open_by_keyboard, pass_weeks, plan_of, previewed, signed_in, three_books, wait_until_just_before,
  week,
}
import ./main { play }
import ./moves
import ./people

with scenarios

test "a book can be opened by its author and the editor, and nobody else" {
  play(() => {
    (editor, ann, bo) = (editor_reading(30_000), invited("ann"), invited("bo"))
    id = booked(ann, "Salt", asking(80_000, 1, 2))
    expect editor.send(Server.books.one(id)).author == "ann"
    expect bo.send(Server.books.one(each(id, "nothing"))) fails e
      and e.message == "We can't find that book."
    expect bo.send(Server.books.mine()).is_empty()
    expect anonymous().send(Server.books.one(id)) fails e and e.kind is :signed_out
  })
}

test "a book's reply names its actions as callers know them" {
  play(() => {
    (_, ann) = (editor_reading(30_000), invited("ann"))
    reply = ann.post_call(Server.books.one(booked(ann, "Salt", asking(10_000, 1, 1))))
    expect reply.contains(`"allowed":["delay_manuscript","extend_rewrite","cancel","rename"]`)
  })
}

test "canceling frees a book's weeks once, and nobody is moved into them" {
  play(() => {
    (editor, ann, bo) = (editor_reading(30_000), invited("ann"), invited("bo"))
    salt = booked(ann, "Salt", asking(40_000, 1, 1))
    moth = booked(bo, "Moth", asking(10_000, 1, 1))
    (bos, later) = (plan_of(bo, moth), previewed(ann, salt, asking(40_000, 9, 1)))
    canceling = Server.books.cancel(salt, Seen.of(plan_of(ann, salt)))
    expect bo.send(canceling) fails e and e.kind is :not_found

    editor.send(canceling)
    expect ann.send(canceling) fails e and e.message == "This book has been canceled."
    expect ann.send(Server.moves.accept(salt, Seen.of(later))) fails e
      and e.message == "This book has been canceled."
    expect booked_words(editor, 4) == [0, 10_000, 0, 5_000] and plan_of(bo, moth) == bos
  })
}

test "a book isn't canceled from an old screen, or after it's finished" {
  play(() => {
    (editor, ann) = (editor_reading(30_000), invited("ann"))
    salt = booked(ann, "Salt", asking(10_000, 1, 1))
    stale = Seen.of(plan_of(ann, salt))
    current = Seen.of(moved(ann, salt, asking(10_000, 2, 1)))
    expect editor.send(Server.books.cancel(salt, stale)) fails e and e.code == "changed_elsewhere"
    pass_weeks(5)
    expect signed_in(each("ann", "editor")).send(Server.books.cancel(salt, current)) fails e
      and e.message == "Both readings are over, so there's nothing to cancel."
  })
}

test "disabling an author leaves their books, and another editor shares the calendar" {
  play(() => {
    (editor, ann, eve) = (editor_reading(30_000), invited("ann"), invited("eve", :editor))
    salt = booked(ann, "Salt", asking(10_000, 1, 1))
    editor.send(Server.people.set_disabled(id_of(editor, "ann"), true))
    expect eve.send(Server.books.one(salt)).stage is :waiting
    expect booked_words(eve, 3) == [10_000, 0, 5_000]
  })
}

test "only its author can rename a book" {
  play(() => {
    (editor, ann) = (editor_reading(30_000), invited("ann"))
    salt = booked(ann, "Salt", asking(10_000, 1, 1))
    change = Edit.of(Details { title: "Salt", note: "" }, Details { title: "Tides", note: "" })
    expect editor.send(Server.books.rename(salt, change)) fails e and e.kind is :forbidden
    expect invited("bo").send(Server.books.rename(salt, change)) fails e and e.kind is :not_found
    expect not editor.send(Server.books.one(salt)).allowed.has(:rename)
  })
}

test "a title of only direction marks is refused as blank" {
  play(() => {
    (_, ann) = (editor_reading(30_000), invited("ann"))
    expect booked(ann, "\u{200f} \u{200e}", asking(10_000, 1, 1)) fails e
      and e.message == "Enter a title of up to 200 characters."
  })
}

// ## Through the page

fn ask(tab: BrowserTab, words: Str, ready: Str, rewrite_weeks: Str) {
  tab.type("Length in words", words)
  tab.type("Ready by Monday", ready)
  tab.type("Weeks to rewrite", rewrite_weeks)
}

test "an author sees dates around another's book, and books them" with test_tabs {
  play(() => {
    _ = editor_reading(30_000)
    _ = booked(invited("bo"), "Moth", asking(80_000, 1, 2))
    tab = invited("ann").open_tab("/")
    expect tab.is_visible("Nothing is booked")
    tab.visit("/plan")
    ask(tab, "50,000", "Mar 8, 2027", "1")
    expect tab.is_visible("Both readings done by May 2, 2027")
    expect tab.texts(css(".phases li")) == [
      "First reading Mar 22 – Apr 11, 2027 50,000 words in 3 weeks Week of Mar 22 10,000 Week of Mar 29 30,000 Week of Apr 5 10,000",
      "Rewrite Apr 12 – Apr 18, 2027 1 week, kept clear The new draft is due on Monday, Apr 19.",
      "Second reading Apr 19 – May 2, 2027 25,000 words in 2 weeks Week of Apr 19 20,000 Week of Apr 26 5,000",
    ]

    expect bars(tab, "main") == [
      "Waiting its turn: Mar 8 – Mar 21, 2027 @ 1 / 3",
      "First reading: Mar 22 – Apr 11, 2027 @ 3 / 6",
      "Rewrite: Apr 12 – Apr 18, 2027 @ 6 / 7",
      "Second reading: Apr 19 – May 2, 2027 @ 7 / 9",
    ]

    expect tab.name_of(css(".week:nth-child(5)"))
      == "Week of Apr 5: 30,000 words spare, 10,000 for you"
    expect tab.attribute(css(".week:nth-child(5) .first"), "style")?.contains("34%") == true
    expect tab.attribute(css(".week:nth-child(7) .room"), "style")?.contains("67%") == true
    expect not tab.screen().contains("Moth")

    tab.type("Title", "Salt")
    tab.click("Book these dates")
    expect tab.is_visible("by ann · 50,000 words")
    tab.click("Your books")
    expect tab.texts(css("article dd"))
      == ["Mar 22 – Apr 11, 2027", "Apr 12 – Apr 18, 2027", "Apr 19 – May 2, 2027"]
  })
}

test "a gap that's longer than was asked for says by how much" with test_tabs {
  play(() => {
    _ = editor_reading(30_000).send(Server.capacity.fill(week(4), week(6), 0, false))
    tab = invited("ann").open_tab("/plan")
    ask(tab, "30000", "Mar 8, 2027", "2")
    expect tab.has_text(css(".phases .rewrite"), "Mar 15 – Apr 18, 2027")
    expect tab.is_visible("2 weeks, and 3 to spare")
  })
}

test "dates that run into a new year give both years" with test_tabs {
  play(() => {
    _ = three_books().editor.send(Server.capacity.fill(week(43), week(50), 30_000, false))
    cy = signed_in("cy")
    tab = cy.open_tab("/books/{booked(cy, "Fern", asking(60_000, 43, 2))}")
    expect tab.texts(css(".phases .dates"))
      == ["Dec 27, 2027 – Jan 9, 2028", "Jan 10 – Jan 23, 2028", "Jan 24 – Jan 30, 2028"]
  })
}

// Salt's readings go around two weeks off, a blank week, and one that Moth has filled.
test "every timeline shows the weeks in which none of a reading is read as a pause" with test_tabs {
  play(() => {
    (editor, ann) = (editor_reading(30_000), invited("ann"))
    _ = editor.send(Server.capacity.fill(week(2), week(3), 0, false))
    _ = editor.send(
      Server.capacity.set_week(week(9), Edit.of(Entry { words: 30_000 }, Entry { words: none }))
    )
    _ = booked(invited("bo"), "Moth", asking(30_000, 5, 9))
    expected: List<Text> = [
      "First reading: Mar 8 – Mar 14, 2027",
      "First reading paused: Mar 15 – Mar 28, 2027",
      "First reading: Mar 29 – Apr 4, 2027",
      "First reading paused: Apr 5 – Apr 11, 2027",
      "First reading: Apr 12 – Apr 18, 2027",
      "Rewrite: Apr 19 – Apr 25, 2027",
      "Second reading: Apr 26 – May 2, 2027",
      "Second reading paused: May 3 – May 9, 2027",
      "Second reading: May 10 – May 16, 2027",
    ]

    tab = ann.open_tab("/plan")
    ask(tab, "90000", "Mar 8, 2027", "1")
    expect bar_labels(tab, "main") == expected and tab.count(css(".bar.pause")) == 3
    expect bars(tab, "main")[1].ends_with("@ 2 / 4")
    expect tab.texts(css(".paused")) == [
      "Paused Mar 15 – Mar 28, 2027",
      "Paused Apr 5 – Apr 11, 2027",
      "Paused May 3 – May 9, 2027",
    ]

    salt = booked(ann, "Salt", asking(90_000, 1, 1))
    for address in ["/", "/books/{salt}", "/books/{salt}/move"] {
      tab.visit(address)
      expect bar_labels(tab, "main") == expected
    }

    tab.type("Weeks to rewrite", "4")
    expect bar_labels(tab, ".booked") == expected
      and bar_labels(tab, ".preview")[..5] == expected[..5]
    expect bar_labels(editor.open_tab("/calendar"), ".season > :nth-child(3)") == expected
  })
}

test "an author is told when there's no room, or their length is wrong" with test_tabs {
  play(() => {
    tab = invited("ann").open_tab("/plan")
    expect tab.is_visible("The editor has no open weeks just now. Please look again soon.")
    _ = editor_reading(30_000)
    ask(tab, "60000", "Sep 6, 2027", "2")
    expect tab.has_text(css(".alert"), "The first reading fits, but")
    tab.type("Length in words", "999")
    expect tab.has_text(css("main"), "Enter a length of 1,000 to 500,000 words")
    expect not tab.is_visible("Book these dates")
  })
}

test "an author whose week has just begun isn't told to try an earlier one" with test_tabs {
  play(() => {
    _ = (editor_reading(30_000), invited("ann"))
    wait_until_just_before(1)
    tab = signed_in("ann").open_tab("/plan")
    ask(tab, "30000", "Mar 8, 2027", "2")
    wait(3m)
    expect tab.has_text(css(".alert"), "It's too late for the week of March 8, 2027.")
    expect not tab.has_text(css("main"), "An earlier week")
  })
}

test "an earlier week is suggested just when there's one to choose" with test_tabs {
  play(() => {
    _ = (editor_reading(1_000), invited("ann"))
    wait_until_just_before(1)
    (tab, ready) = (signed_in("ann").open_tab("/plan"), each(1, 2, 3, 104))
    ask(tab, "90000", "{week(ready)}", "2")
    this_week = each(0, 1)
    wait(3m * this_week)
    expect tab.is_visible("This doesn't fit yet")
    expect tab.has_text(css("main"), "An earlier week") == (ready - 1 > this_week)
  })
}

test "if the dates change under an author's eyes, their next press is stopped" with test_tabs {
  play(() => {
    (_, ann, bo) = (editor_reading(30_000), invited("ann"), invited("bo"))
    tab = ann.open_tab("/plan")
    ask(tab, "30000", "Mar 8, 2027", "2")
    tab.type("Title", "Salt")
    _ = booked(bo, "Moth", asking(30_000, 1, 8))
    expect becomes_true(5s, () => tab.is_visible("Both readings done by Apr 11, 2027"))
    wait(1s)
    tab.click("Book these dates")
    expect ann.send(Server.books.mine()).is_empty() and tab.has_text(css("body"), "changed")
    tab.click("Book these dates")
    expect ann.send(Server.books.mine())[0].plan.first.start == week(2)
  })
}

test "a book is booked once, whatever the network does" with test_tabs {
  play(() => {
    (_, ann) = (editor_reading(30_000), invited("ann"))
    tab = ann.open_tab("/plan")
    ask(tab, "30000", "Mar 8, 2027", "2")
    tab.type("Title", "Salt")
    tab.set_network(each(:lost_request(1), :lost_reply(1), :repeat(5s)))
    tab.click("Book these dates")
    wait(45s)
    expect ann.send(Server.books.mine()).size == 1 and tab.address().starts_with("/books/")
  })
}

test "a book's page says what comes next as the weeks go by" with test_tabs {
  play(() => {
    _ = editor_reading(30_000)
    _ = booked(invited("bo"), "Moth", asking(30_000, 1, 9))
    id = booked(invited("ann"), "Salt", asking(30_000, 1, 1))
    for step in [
      "Booked The manuscript is due on Monday, Mar 8, 2027.",
      "Booked The first reading starts on Monday, Mar 15, 2027.",
      "First reading The first notes are due by Mar 21, 2027.",
      "Rewriting The new draft is due on Monday, Mar 29, 2027.",
      "Second reading The final notes are due by Apr 4, 2027.",
      "Finished The second reading ended on Apr 4, 2027.",
    ] {
      tab = signed_in("ann").open_tab("/books/{id}")
      expect tab.texts(css(".next-step")) == [step]
      tab.close()
      pass_weeks(1)
    }
  })
}

test "an author renames a book, thinks better of canceling it, and then does" with test_tabs {
  play(() => {
    (_, ann) = (editor_reading(30_000), invited("ann"))
    tab = ann.open_tab("/books/{booked(ann, "Salt", asking(30_000, 1, 1))}")
    tab.click("More")
    tab.click("Edit the title or note")
    tab.type("Title", "Tides")
    tab.type("Note to the editor", "The middle sags.")
    tab.click("Save")
    expect tab.texts(css("h1")) == ["Tides"] and tab.is_visible("The middle sags.")

    for (answer, stage) in [("Keep it", "Booked"), ("Cancel the booking", "Canceled")] {
      tab.click("More")
      tab.click("Cancel this booking…")
      tab.click(answer)
      expect tab.texts(css(".badge")) == [stage]
    }

    expect not tab.is_visible("Preview later dates for Tides")
    tab.click("Your books")
    expect tab.is_visible("Nothing is booked")
    expect tab.texts(css(".list li")) == ["Tides Mar 8 – Mar 28, 2027 Canceled"]
  })
}

test "an invisible title is refused at its field, in booking and in renaming" with test_tabs {
  play(() => {
    (_, tab) = (editor_reading(30_000), invited("ann").open_tab("/plan"))
    ask(tab, "30000", "Mar 8, 2027", "2")
    tab.type("Title", "\u{200f} \u{200e}")
    tab.click("Book these dates")
    expect tab.is_visible("Enter a title of up to 200 characters.") and tab.is_focused("Title")
    tab.type("Title", "\u{200f}מלח")
    tab.click("Book these dates")

    tab.click("More")
    tab.click("Edit the title or note")
    expect tab.value("Title") == "\u{200f}מלח"
    tab.type("Title", "\u{200f} \u{200e}")
    tab.click("Save")
    expect tab.is_visible("Enter a title of up to 200 characters.") and tab.is_focused("Title")
  })
}

test "an author downloads their dates for another calendar" with test_tabs {
  play(() => {
    (_, ann) = (editor_reading(30_000), invited("ann"))
    tab = ann.open_tab("/books/{booked(ann, "Salt", asking(30_000, 1, 1))}")
    tab.click("More")
    tab.click("Download for your calendar")
    expect tab.downloads()[0].text().contains("20270329\r\nSUMMARY:Second reading: Salt\r\n")
  })
}

test "a long title and a two-year plan fit on a phone" with test_tabs {
  play(() => {
    (editor, ann) = (signed_in("editor"), invited("ann"))
    _ = editor.send(Server.capacity.fill(week(1), week(104), 15_000, false))
    id = booked(ann, Title.of("W".repeat(200)) else never, asking(500_000, 1, 52))
    for (person, address) in [(copy ann, "/"), (ann, "/books/{id}"), (editor, "/calendar")] {
      tab = person.open_tab("/account")
      tab.resize(360, 740)
      tab.visit(address)
      expect tab.is_visible(css(".track")) and not tab.overflows_horizontally(css("html"))
    }
  })
}

// ## Without a mouse

test "an author can read a week's spare room with only a keyboard" with test_tabs {
  play(() => {
    _ = editor_reading(30_000)
    _ = booked(invited("bo"), "Moth", asking(18_000, 1, 2))
    tab = invited("ann").open_tab("/plan")
    open_by_keyboard(tab, "Week by week")
    expect tab.texts(css("details li"))[..2]
      == ["Week of Mar 8: 12,000 words spare", "Week of Mar 15: 30,000 words spare"]
  })
}
