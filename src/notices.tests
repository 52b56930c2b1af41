import calls { Edit, Seen }
import tasks
import test_tabs
import server/scenarios { checkpoint, kill, last_as_reply, set_peer, start, wait }
import ./books { Details }
import ./helpers {
  asking, booked, cancel, editor_reading, id_of, invited, mail_since, mail_to_editor, moved,
  plan_of, previewed,
}
import ./main { play }
import ./people

test "an author is mailed for each change by the editor, and not for their own" with scenarios {
  play(() => {
    (editor, ann, bo) = (editor_reading(30_000), invited("ann"), invited("bo"))
    since = checkpoint()
    salt = booked(ann, "Salt", asking(30_000, 1, 1))
    _ = booked(bo, "Moth", asking(30_000, 1, 1))
    _ = moved(ann, salt, asking(30_000, 2, 1))
    wait(1m)
    expect since.outgoing_calls("MAIL ann@example.com").is_empty()

    _ = moved(editor, salt, asking(30_000, 9, 1))
    cancel(editor, salt)
    wait(1m)
    sent = since.outgoing_calls("MAIL ann@example.com")
    expect sent.size == 2 and since.outgoing_calls("MAIL bo@example.com").is_empty()
    expect last_as_reply(sent).contains("https://app.example/books/{salt}")
    expect not last_as_reply(sent).contains("Salt")
  })
}

// ## The editors

test "the editor is told what an author has done, but no name, title or note" with scenarios {
  play(() => {
    (_, ann, since) = (editor_reading(30_000), invited("annika"), checkpoint())
    salt = booked(ann, "Salt", asking(30_000, 1, 1))
    _ = moved(ann, salt, asking(30_000, 2, 1))
    cancel(ann, salt)
    wait(1m)
    expect mail_since(since)
      == ["booked", "canceled", "moved"].map(verb => mail_to_editor("editor", verb, salt))
    expect since.places_reached(each("Salt", "annika")).all(place => place is not :mail(_))
  })
}

test "a cancellation that's sent twice is mailed once to each editor who can sign in"
    with scenarios, test_tabs {
  play(() => {
    (editor, ann) = (editor_reading(30_000), invited("ann"))
    salt = booked(ann, "Salt", asking(95_000, 1, 6))
    _ = (invited("bo"), invited("cy", :editor), invited("di", :editor))
    editor.send(Server.people.set_disabled(id_of(editor, "di"), true))
    editor.send(Server.people.invite("Flo", "flo@example.com", :editor))
    wait(1m)

    (since, later) = (checkpoint(), previewed(ann, salt, asking(95_000, 2, 6)))
    renaming = Edit.of(Details { title: "Salt", note: "" }, Details { title: "Brine", note: "" })
    _ = ann.send(Server.books.rename(salt, renaming))
    expect ann.send(Server.books.cancel(salt, Seen.of(later.to))) fails _

    tab = ann.open_tab("/books/{salt}")
    tab.click("More")
    tab.click("Cancel this booking…")
    tab.set_network(each(:lost_reply(1), :repeat(5s)))
    tab.click("Cancel the booking")
    wait(1h)
    expect mail_since(since) == ["cy", "editor"].map(name => mail_to_editor(name, "canceled", salt))
  })
}

test "editors aren't told what an editor does with her own book or an author's" with scenarios {
  play(() => {
    (_, cy) = (editor_reading(30_000), invited("cy", :editor))
    salt = booked(invited("ann"), "Salt", asking(30_000, 1, 1))
    wait(1m)
    since = checkpoint()
    for id in [salt, booked(cy, "Moth", asking(30_000, 1, 1))] {
      _ = moved(cy, id, asking(30_000, 9, 1))
      cancel(cy, id)
    }

    wait(1m)
    expect mail_since(since).map(sent => Text(sent.cut('@').0)) == ["ann", "ann"]
  })
}

test "a change is saved while mail is down, and those who are still editors hear later"
    with scenarios {
  play(() => {
    (editor, ann, _) = (editor_reading(30_000), invited("ann"), invited("cy", :editor))
    cy_id = id_of(editor, "cy")
    set_peer("smtp", :down)
    salt = booked(ann, "Salt", asking(30_000, 1, 1))
    editor.send(
      each(Server.people.set_disabled(cy_id, true), Server.people.set_role(cy_id, :author))
    )
    wait(1h)
    kill()
    start([])

    since = checkpoint()
    set_peer("smtp", :ok)
    wait(1h)
    expect mail_since(since) == [mail_to_editor("editor", "booked", salt)]
  })
}

test "if two authors cancel at once, the editor hears of both" with scenarios {
  play(() => {
    (_, authors) = (editor_reading(30_000), [invited("ann"), invited("bo")])
    ids = authors.map(author => booked(author, "Salt", asking(30_000, 1, 1)))
    wait(1m)
    since = checkpoint()
    simulate(only: [], () => {
      _ = tasks.map_index(2, i => {
        authors[i].post_call(Server.books.cancel(ids[i], Seen.of(plan_of(authors[i], ids[i]))))
      })
    })

    wait(1m)
    expect mail_since(since) == ids.map(id => mail_to_editor("editor", "canceled", id))
  })
}
