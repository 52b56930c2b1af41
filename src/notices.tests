import calls { Seen }
import server/scenarios { checkpoint, last_as_reply, wait }
import ./account { joined }
import ./books
import ./capacity { editor_reading }
import ./main { play }
import ./moves { moved }
import ./offers { asking, booked }

test "an author is mailed for each change by the editor, and not for their own" with scenarios {
  play(() => {
    (editor, ann, bo) = (editor_reading(30_000), joined("ann"), joined("bo"))
    since = checkpoint()
    salt = booked(ann, "Salt", asking(30_000, 1, 1))
    _ = booked(bo, "Moth", asking(30_000, 1, 1))
    _ = moved(ann, salt, asking(30_000, 2, 1))
    wait(1m)
    expect since.outgoing_calls("MAIL ann@example.com").is_empty()

    editor.send(Server.books.cancel(salt, Seen.of(moved(editor, salt, asking(30_000, 9, 1)))))
    wait(1m)
    sent = since.outgoing_calls("MAIL ann@example.com")
    expect sent.size == 2 and since.outgoing_calls("MAIL bo@example.com").is_empty()
    expect last_as_reply(sent).contains("https://app.example/books/{salt}")
    expect not last_as_reply(sent).contains("Salt")
  })
}
