import calls { Edit }
import test_tabs { css }
import server/scenarios { TestClient, anonymous, checkpoint, wait }
import ./account
import ./helpers {
  asking, bars, booked, cancel, editor_reading, invited, mailed_code, moved, open_by_keyboard,
  pass_weeks, signed_in, three_books, week,
}
import ./main { play }
import ./people
import ./reset

with scenarios

// Books four novels at 30,000 words a week, and signs the editor in during week 3.
//
//     week       1   2   3   4   5   6   7   8   9  10  11  12
//     Salt      30   .  15
//     Moth          30  15   5   .   .  25
//     Lamp                                      20   .   .  10
//
// Gone was booked too, and canceled.
fn busy_editor() -> TestClient {
  (_, ann, bo) = (editor_reading(30_000), invited("ann"), invited("bo"))
  _ = booked(ann, "Salt", asking(30_000, 1, 1))
  _ = booked(bo, "Moth", asking(50_000, 1, 2))
  _ = booked(ann, "Lamp", asking(20_000, 9, 2))
  gone = booked(bo, "Gone", asking(9_000, 5, 1))
  cancel(bo, gone)
  pass_weeks(3)
  signed_in("editor")
}

test "an author can't see the calendar" {
  play(() => {
    ann = invited("ann")
    expect ann.send(Server.calendar.desk()) fails e and e.kind is :forbidden
    expect ann.send(Server.calendar.all_books()) fails e and e.kind is :forbidden
    expect ann.send(Server.calendar.season(0)) fails e and e.kind is :forbidden
  })
}

test "the calendar can be paged as far as its address allows" {
  play(() => {
    expect busy_editor().send(Server.calendar.season(each(-32_768, 32_767))).books.is_empty()
  })
}

test "the editor's figures and lists add up" with test_tabs {
  play(() => {
    tab = busy_editor().open_tab("/")
    expect tab.address() == "/calendar"
    expect tab.texts(css(".stats > div")) == [
      "To read this week 30,000 of 30,000 words",
      "Books under way 2 and 1 to come",
      "Next week with room Mar 29, 2027",
      "Spare words 300,000 in the next 12 weeks",
    ]

    expect tab.texts(css("#on-the-desk li")) == [
      "Salt Second reading, notes due on Sunday 15,000 words",
      "Moth First reading, 90% done by Sunday 15,000 words",
    ]

    expect tab.texts(css("#coming-in li")) == [
      "Salt New draft from ann Mar 22, 2027",
      "Moth New draft from bo Apr 19, 2027",
      "Lamp Manuscript from ann May 3, 2027",
      "Lamp New draft from ann May 24, 2027",
    ]
  })
}

test "Coming in has a book's new draft, even while its manuscript is still due" with test_tabs {
  play(() => {
    deliveries: List<Text> = [
      "Salt Manuscript from ann Mar 8, 2027",
      "Tide Manuscript from bo Mar 29, 2027",
      "Tide New draft from bo May 10, 2027",
      "Salt New draft from ann May 17, 2027",
      "Moth Manuscript from cy Jul 19, 2027",
      "Moth New draft from cy Aug 16, 2027",
    ]

    tab = three_books().editor.open_tab("/calendar")
    expect tab.texts(css("#coming-in li")) == deliveries[..5]
    tab.close()
    pass_weeks(2)
    expect signed_in("editor").open_tab("/calendar").texts(css("#coming-in li")) == deliveries[1..]
  })
}

type Few = Int where 0 <= it <= 3
data Wish { extra_weeks: Few, ready_in: Few, rewrite: Few }
type Wishes = List<Wish> where it.size <= 4

// Each book fills the week that it starts in, so no two start together. Late and Soon are both due
// in week 3, and Soon starts first though it's booked later and is done later.
test "Coming in has the first five deliveries that a walk through the weeks finds" (
  wishes: Wishes,
  ahead: Few,
) with test_tabs {
  set_time_limit(5m)
  play(() => {
    (_, ann) = (editor_reading(30_000), invited("ann"))
    late = booked(ann, "Late", asking(30_000, 2, 1))
    _ = booked(ann, "Soon", asking(30_000, 3, 9))
    _ = moved(ann, late, asking(30_000, 3, 1))
    for at, Wish { extra_weeks, ready_in, rewrite } in wishes {
      _ = booked(ann, "Book {at}", asking(30_000 + extra_weeks * 9_000, 1 + ready_in, 1 + rewrite))
    }

    in_order = ann.send(Server.books.mine()).sorted_by(book => book.plan.first.start)
    var due = List<Text>()
    for when in week(ahead * 3)..=week(30) {
      for book in in_order {
        if book.plan.request.ready == when { due.push("{book.details.title} Manuscript") }
        if book.plan.second.start == when { due.push("{book.details.title} New draft") }
      }
    }

    pass_weeks(ahead * 3)
    listed = signed_in("editor").open_tab("/calendar").texts(css("#coming-in li"))
    expect listed.map(text => Text(text.cut_text(" from ").0)) == due[..min(5, due.size)]
  })
}

test "the timeline has each book in its weeks, and can be paged" with test_tabs {
  play(() => {
    tab = busy_editor().open_tab("/calendar")
    expect tab.texts(css(".book .name")) == ["Salt ann", "Moth bo", "Lamp ann"]
    expect bars(tab, ".season > :nth-child(4)") == [
      "First reading: Mar 15 – Apr 4, 2027 @ 1 / 3",
      "Rewrite: Apr 5 – Apr 18, 2027 @ 3 / 5",
      "Second reading: Apr 19 – Apr 25, 2027 @ 5 / 6",
    ]

    expect tab.name_of(css(".week:nth-child(5)")) == "Week of Apr 19: 25,000 of 30,000 words booked"
    expect tab.attribute(css(".week:nth-child(5) .second"), "style")?.contains("84%") == true
    expect tab.texts(css(".months span")) == ["Apr", "May", "Jun", "Jul", "Aug", "Sep"]
    expect tab.attribute(css(".months span", text: "May"), "style")?.contains(": 7;") == true

    expect tab.attribute(css(".season > :nth-child(3) .now"), "style")?.contains(": 1;") == true

    tab.click("Earlier")
    expect bars(tab, ".season > :nth-child(5)")[2]
      == "Second reading: May 24 – May 30, 2027 @ 23 / 24"
    expect tab.attribute(css(".season > :nth-child(3) .now"), "style")?.contains(": 14;") == true
    tab.click("Today")
    tab.click("Later")
    expect tab.is_visible("Jun 21 – Dec 19, 2027")
    expect tab.is_visible("No books are booked in these months.")
    tab.visit("/weeks")
    expect tab.texts(css(".tile small"))[..3] == ["Full", "5,000 booked", "All free"]
    meter = css(".month:first-child .tile:nth-child(2) .meter > div")
    expect tab.attribute(meter, "style")?.contains("16%") == true
  })
}

test "a book that runs past the half year is cut off at its edge" with test_tabs {
  play(() => {
    editor = editor_reading(30_000)
    _ = booked(invited("ann"), "Salt", asking(30_000, 24, 4))
    expect bars(editor.open_tab("/calendar"), ".book") == [
      "First reading: Aug 16 – Aug 22, 2027 @ 25 / 26",
      "Rewrite: Aug 23 – Sep 19, 2027 @ 26 / 27",
    ]
  })
}

test "a new editor is told to enter her weeks" with test_tabs {
  play(() => {
    tab = signed_in("editor").open_tab("/")
    expect tab.is_visible("There's nothing to read this week.")
    tab.click("Enter your weeks")
    expect tab.address() == "/weeks"
  })
}

test "the table has every book, and can be searched" with test_tabs {
  play(() => {
    tab = busy_editor().open_tab("/books")
    expect tab.texts(css("tbody tr")) == [
      "Lamp ann ann@example.com Booked 20,000 May 3, 2027 May 3, 2027 May 24, 2027 May 30, 2027",
      "Moth bo bo@example.com First reading 50,000 Mar 8, 2027 Mar 15, 2027 Apr 19, 2027 Apr 25, 2027",
      "Gone bo bo@example.com Canceled 9,000 Apr 5, 2027 Apr 5, 2027 Apr 19, 2027 Apr 25, 2027",
      "Salt ann ann@example.com Second reading 30,000 Mar 8, 2027 Mar 8, 2027 Mar 22, 2027 Mar 28, 2027",
    ]

    tab.type("Search", "moth")
    wait(1s)
    expect tab.count(css("tbody tr")) == 1
    tab.click("Moth")
    expect tab.is_visible("by bo (bo@example.com) · 50,000 words")
  })
}

test "the editor can tell two Anns apart by their addresses, and neither Ann can" with test_tabs {
  play(() => {
    (editor, ann, since) = (editor_reading(30_000), invited("ann"), checkpoint())
    _ = ann.send(Server.account.rename(Edit.of("ann", "Ann")))
    salt = booked(ann, "Salt", asking(95_000, 1, 6))
    editor.send(Server.people.invite("Ann", "eve@example.com", :author))
    anonymous().send(Server.reset.set_password(mailed_code("eve", since), "a-password"))
    eve = signed_in("eve")
    moth = booked(eve, "Moth", asking(1_000, 1, 1))

    tab = editor.open_tab("/books")
    expect tab.texts(css("tbody tr")).map(text => Text(text.cut_text(" Booked").0))
      == ["Salt Ann ann@example.com", "Moth Ann eve@example.com"]
    tab.type("Search", "ann@")
    wait(1s)
    expect tab.count(css("tbody tr")) == 1
    tab.click("Salt")
    expect tab.is_visible("by Ann (ann@example.com) · 95,000 words")
    tab.visit("/books/{moth}")
    expect tab.is_visible("by Ann (eve@example.com) · 1,000 words")

    expect eve.open_tab("/books/{moth}").is_visible("by Ann · 1,000 words")
    expect eve.send(Server.calendar.author_email(salt)) fails e and e.kind is :forbidden
    expect ann.send(Server.calendar.author_email(moth)) fails e and e.kind is :forbidden
  })
}

// A book's bars have tooltips too, but its own page gives those dates as text.
test "every figure in a chart's tooltips can be read with only a keyboard" with test_tabs {
  play(() => {
    (address, words) = each(
      ("/calendar", ""),
      ("/calendar?quarters=-1", ""),
      ("/plan", ""),
      ("/plan", "40000"),
      ("/plan", "500000"),
    )

    tab = busy_editor().open_tab(address)
    if words != "" { tab.type("Length in words", words) }
    tips = List.filled_by(tab.count(css(".week")), i => {
      tab.attribute(css(".week:nth-child({i + 1})"), "data-tip") else ""
    })

    open_by_keyboard(tab, "Week by week")
    expect tips.size >= 17 and tab.texts(css("details li")) == tips
  })
}
