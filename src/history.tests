import test_tabs { css }
import server/scenarios { wait }
import ./helpers { asking, booked, cancel, editor_reading, invited, moved }
import ./main { play }

test "each change is listed for the book's author and the editor" with scenarios, test_tabs {
  play(() => {
    (editor, ann, bo) = (editor_reading(30_000), invited("ann"), invited("bo"))
    salt = booked(ann, "Salt", asking(30_000, 1, 1))
    _ = booked(bo, "Moth", asking(30_000, 9, 1))
    wait(24h)
    _ = moved(ann, salt, asking(30_000, 2, 1))
    cancel(editor, salt)

    expect ann.open_tab("/books/{salt}").texts(css("#history li")) == [
      "Canceled by the editor Mar 2, 2027",
      "Moved by ann Ready Mar 15, 2027, done by Apr 4, 2027 Mar 2, 2027",
      "Booked by ann Ready Mar 8, 2027, done by Mar 28, 2027 Mar 1, 2027",
    ]

    expect editor.open_tab("/calendar").texts(css("#latest li")) == [
      "Salt Canceled by the editor Mar 2",
      "Salt Moved by ann Mar 2",
      "Moth Booked by bo Mar 1",
      "Salt Booked by ann Mar 1",
    ]

    expect bo.send(Server.history.of_book(salt)) fails e and e.kind is :not_found
    expect bo.send(Server.history.latest()) fails e and e.kind is :forbidden
  })
}

test "a book lists its latest 50 changes" with scenarios {
  play(() => {
    (_, ann) = (editor_reading(30_000), invited("ann"))
    salt = booked(ann, "Salt", asking(1_000, 1, 1))
    for extra in 1..=50 { _ = moved(ann, salt, asking(1_000 + extra, 1, 1)) }
    listed = ann.send(Server.history.of_book(salt))
    expect listed.size == 50 and listed.all(change => change.kind is :moved)
  })
}
