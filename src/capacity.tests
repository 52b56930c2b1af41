import test_tabs { BrowserTab, css }
import server/scenarios { anonymous, wait }
import ./helpers {
  Three, asking, booked, editor_reading, entered, invited, moved, off, offered, pass_weeks,
  signed_in, take_off, three_books, wait_until_just_before, week,
}
import ./main { play }

test "a new calendar has two years of weeks, none with any room" with scenarios {
  play(() => {
    coming = signed_in("editor").send(Server.capacity.coming_weeks())
    expect coming.size == 105 and coming[0].week == week(0) and coming[104].week == week(104)
    expect coming.all(it => it.entry.words is none)
  })
}

test "only the editor sees or changes her weeks" with scenarios {
  play(() => {
    (ann, change) = (invited("ann"), Edit.of(Entry { words: none }, Entry { words: 9 }))
    expect ann.send(Server.capacity.coming_weeks()) fails e and e.kind is :forbidden
    expect ann.send(Server.capacity.set_week(week(1), change)) fails e and e.kind is :forbidden
    expect ann.send(Server.capacity.fill(week(1), week(2), 9, false)) fails e
      and e.kind is :forbidden
    expect ann.send(Server.capacity.set_second_percent(Edit.of(50, 10))) fails e
      and e.kind is :forbidden
    expect anonymous().send(Server.capacity.coming_weeks()) fails e and e.kind is :signed_out
  })
}

test "filling a run can leave alone the weeks that she has entered" with scenarios {
  play(() => {
    editor = signed_in("editor")
    expect editor.send(Server.capacity.fill(week(2), week(2), 0, false)) == 1
    expect editor.send(Server.capacity.fill(week(1), week(3), 500, true)) == 2
    expect entered(editor, 5) == [none, some(500), some(0), some(500), none]
    expect editor.send(Server.capacity.fill(week(2), week(3), 700, false)) == 2
    expect entered(editor, 5) == [none, some(500), some(700), some(700), none]
  })
}

test "a run can't be backward, in the past or over two years off" with scenarios {
  play(() => {
    editor = signed_in("editor")
    expect editor.send(Server.capacity.fill(week(3), week(2), 9, false)) fails e
      and e.message == "The last week can't come before the first."
    expect editor.send(Server.capacity.fill(week(0), week(105), 9, false)) fails e
      and e.message == "You can only plan two years ahead."
    pass_weeks(1)
    expect signed_in("editor").send(Server.capacity.fill(week(0), week(2), 9, false)) fails e
      and e.message == "You can't change the week of March 1, 2027, which is over."
  })
}

test "an old screen doesn't overwrite a week that was changed elsewhere" with scenarios {
  play(() => {
    editor = editor_reading(500)
    stale = Edit.of(Entry { words: none }, Entry { words: 900 })
    expect editor.send(Server.capacity.set_week(week(1), stale)) fails e
      and e.code == "changed_elsewhere"
  })
}

// ## Through the page

test "the editor fills her weeks, takes one off and clears another" with scenarios, test_tabs {
  play(() => {
    editor = signed_in("editor")
    tab = editor.open_tab("/weeks")
    tab.type("Words a week", "30,000")
    tab.type("Through the week of", "Mar 22, 2027")
    tab.click("Fill these weeks")
    expect tab.is_visible("Filled 4 weeks.")

    tab.type("Words in the week of Mar 8, 2027", "0")
    tab.press("enter")
    tab.type("Words in the week of Mar 15, 2027", "")
    tab.press("tab")
    expect entered(editor, 5) == [some(30_000), some(0), none, some(30_000), none]
    expect tab.texts(css(".tile small"))[..4] == ["All free", "Week off", "Not open", "All free"]
  })
}

test "a fill of blank weeks says so if none of them was blank" with scenarios, test_tabs {
  play(() => {
    editor = three_books().editor
    tab = editor.open_tab("/weeks")
    tab.type("Words a week", "10,000")
    tab.type("From the week of", "{week(1)}")
    tab.type("Through the week of", "{week(4)}")
    expect tab.is_checked("Only weeks that are blank")
    tab.click("Fill these weeks")
    expect tab.is_visible("None of those weeks was blank, so nothing changed.")
    expect entered(editor, 5)[1..].all(words => words == 30_000)
  })
}

test "a new share is for new books, and an old one keeps its own" with scenarios, test_tabs {
  play(() => {
    (editor, ann) = (editor_reading(30_000), invited("ann"))
    salt = booked(ann, "Salt", asking(20_000, 1, 1))
    tab = editor.open_tab("/weeks")
    tab.type("Share of the words, in percent", "100")
    tab.click("Save share")
    expect tab.is_visible("Enter a share from 10% to 90%.")
    tab.type("Share of the words, in percent", "35")
    tab.click("Save share")
    expect tab.has_text(css("main"), "takes the room of 28,000.")
    expect offered(ann, asking(20_000, 9, 1)).second.total() == 7_000
    expect moved(ann, salt, asking(20_000, 9, 1)).second.total() == 10_000
  })
}

test "a week that can't go lower says why" with scenarios, test_tabs {
  play(() => {
    editor = editor_reading(30_000)
    _ = booked(invited("ann"), "Salt", asking(20_000, 1, 1))
    tab = editor.open_tab("/weeks")
    tab.type("Words in the week of Mar 8, 2027", "0")
    tab.press("enter")
    expect tab.has_text(css("main"), "You've promised 20,000 words in the week of March 8, 2027.")
    expect tab.has_text(css("main"), "To go lower, use Time off")
    expect entered(editor, 2)[1] == 30_000
  })
}

// ## A screen that's left open as a week begins

test "the weeks in her forms are the same after midnight" with scenarios, test_tabs {
  set_time_limit(2m)
  play(() => {
    editor = three_books().editor
    wait_until_just_before(1)
    tab = editor.open_tab("/weeks")
    tab.type("Last week off", "Mar 22, 2027")
    wait(5m)
    tab.click("Preview time off")
    tab.click("Take this time off")
    expect entered(editor, 4) == [some(0), some(0), some(0), some(30_000)]

    before = entered(editor, 105)
    expect tab.value("From the week of") == "{week(0)}"
    expect tab.value("Through the week of") == "{week(25)}"
    tab.type("Words a week", "20,000")
    tab.click("Fill these weeks")
    expect tab.is_visible("You can't change the week of March 1, 2027, which is over.")
    expect entered(editor, 105) == before
  })
}

// This goes by every select on the screen, so it covers one that's added later.
test "no week that a screen shows in a field changes as a week begins" with scenarios, test_tabs {
  set_time_limit(2m)
  play(() => {
    Three { editor, moth, .. } = three_books()
    (address, label, soonest) = each(
      ("/weeks", "From the week of", 0),
      ("/weeks", "Through the week of", 0),
      ("/weeks", "First week off", 0),
      ("/weeks", "Last week off", 0),
      ("/plan", "Ready by Monday", 1),
      ("/books/{moth}/move", "Ready by Monday", 21),
    )

    wait_until_just_before(1)
    tab = editor.open_tab(address)
    if each(false, true) { tab.type(label, "{week(soonest)}") }
    shown = tab.texts(css("option:checked"))
    wait(3m)
    expect not shown.is_empty() and tab.texts(css("option:checked")) == shown

    // The page has heard of the new week, since it offers one more.
    tab.type(label, "{week(105)}")
  })
}

// ## A week that was refused

const march_8 = "Words in the week of Mar 8, 2027"

test "taking a week off drops the figure that was refused there" with scenarios, test_tabs {
  play(() => {
    tab = three_books().editor.open_tab("/weeks")
    tab.type(march_8, "10,000")
    tab.press("enter")
    expect tab.has_text(css("main"), "You've promised 30,000 words")
    tab.click("Preview time off")
    tab.click("Take this time off")
    expect tab.value(march_8) == "0" and tab.texts(css(".tile"))[1] == "Mar 8 Week off"
    expect not tab.screen().contains("promised") and tab.texts(css("#notices > *")).is_empty()
  })
}

const may_10 = "Words in the week of May 10, 2027"

fn tiles(tab: BrowserTab) -> (List<Text>, Text) { (tab.texts(css(".tile")), tab.value(may_10)) }

// Tide has 27,500 words in week 10. Taking weeks 2 and 3 off only changes what's booked there.
test "whatever was refused, a week that has since changed looks as it does on a new screen"
    with scenarios, test_tabs {
  set_time_limit(2m)
  play(() => {
    editor = three_books().editor
    tab = editor.open_tab("/weeks")
    (typed, key) =
      each(("0", "enter"), ("10,000", "tab"), ("", "enter"), ("600,000", "tab"), ("lots", "enter"))
    tab.type(may_10, typed)
    tab.press(key)
    expect tab.count(css(".tile .form-error, .tile .field-error")) == 1

    match each(0..4) {
      0 => take_off(editor, off(10, 10))
      1 => take_off(editor, off(10, 10, 10_000))
      2 => take_off(editor, off(2, 3))
      else => _ = editor.send(Server.capacity.fill(week(10), week(10), 40_000, false))
    }

    wait(5s)
    expect tab.screen() == editor.open_tab("/weeks").screen()

    // Nothing is left over to stop her next entry.
    tab.type(may_10, "50,000")
    tab.press("enter")
    expect entered(editor, 11)[10] == 50_000
  })
}

test "a refusal stays while its week is the same, and a saved week keeps the focus"
    with scenarios, test_tabs {
  play(() => {
    editor = three_books().editor
    tab = editor.open_tab("/weeks")
    tab.type(may_10, "10,000")
    tab.press("enter")
    take_off(editor, off(29, 30))
    wait(5s)
    expect tab.value(may_10) == "10,000" and tab.has_text(css("main"), "You've promised 27,500")

    tab.type(may_10, "50,000")
    tab.press("enter")
    wait(5s)
    expect entered(editor, 11)[10] == 50_000 and tab.is_focused(may_10)
  })
}

test "a change to a week doesn't drop a figure that she hasn't sent yet" with scenarios, test_tabs {
  play(() => {
    editor = three_books().editor
    tab = editor.open_tab("/weeks")
    if each(false, true) {
      tab.type(may_10, "10,000")
      tab.press("enter")
    }

    tab.type(may_10, "50,000")
    take_off(editor, off(2, 3))
    wait(5s)
    expect tab.value(may_10) == "50,000" and tab.is_focused(may_10)
    tab.press("enter")
    expect entered(editor, 11)[10] == 50_000
  })
}

test "a figure that's sent from an old screen is kept, and she's asked about it"
    with scenarios, test_tabs {
  play(() => {
    editor = three_books().editor
    tab = editor.open_tab("/weeks")
    is_cut_off = each(false, true)
    if is_cut_off { tab.set_network(:offline) }
    tab.type(may_10, "50,000")
    _ = editor.send(Server.capacity.fill(week(10), week(10), 40_000, false))
    wait(5s)
    tab.press("enter")
    tab.set_network(:ok)
    wait(30s)
    expect entered(editor, 11)[10] == 40_000 and tab.value(may_10) == "50,000"
    expect tab.texts(css(".tile"))[10].contains("changed")

    take_off(editor, off(10, 10))
    wait(5s)
    expect tiles(tab) == tiles(editor.open_tab("/weeks"))
  })
}

test "taking time off drops a fill's refusal too, and leaves its fields" with scenarios, test_tabs {
  play(() => {
    tab = three_books().editor.open_tab("/weeks")
    tab.type("Words a week", "10,000")
    tab.type("Through the week of", "Mar 8, 2027")
    tab.click("Only weeks that are blank")
    tab.click("Fill these weeks")
    tab.click("Preview time off")
    tab.click("Keep my weeks")
    expect tab.screen().contains("You've promised 30,000 words")

    tab.click("Preview time off")
    tab.click("Take this time off")
    wait(5s)
    expect not tab.screen().contains("promised")
    tab.click("Fill these weeks")
    expect tab.is_visible("Filled 2 weeks.") and tab.value(march_8) == "10000"
  })
}
