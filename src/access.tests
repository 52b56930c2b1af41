import calls { Edit, Seen }
import server/access_test { Customer }
import server/request_search
import server/scenarios { Reply, TestClient, anonymous, checkpoint }
import server/two_worlds
import ../share/plan { Plan }
import ./account
import ./books { Details }
import ./calendar
import ./capacity
import ./helpers {
  asking, booked, cancel, editor_reading, id_of, invited, mailed_code, moved, off, offered,
  previewed, restore, take_off, week,
}
import ./history
import ./main { play }
import ./moves { Move }
import ./offers
import ./people
import ./reset
import ./state
import ./time_off { Outcome }

// This fails if an author can see or change what's another's, or use what's only for the editor. It
// finds each export by itself.
test "each route keeps users apart" with scenarios {
  set_time_limit(5m)
  access_test.run(play, set_up_users, [
    :shared("/_calls/account/join"),
    :shared("/_calls/reset/*"),

    // Every booking takes from the same weeks, and every author may see what room is left.
    :shared_table("loads"),
    :shared_reply("/_calls/offers/availability"),
    :shared_reply("/_calls/offers/preview"),
  ])
}

// The test above lets a `:shared` route send anything. This one plays a scene twice, changing only
// a secret, and fails if any route then sends an outsider something different.
test "only the editor can tell an author's name or email address" with scenarios {
  set_time_limit(5m)
  two_worlds.run(play, worlds => {
    (editor, bo) = (editor_reading(30_000), invited("bo"))
    moth = booked(bo, "Moth", asking(40_000, 1, 2))
    _ = worlds.secretly_either(
      owner: editor,
      outsiders: [bo, anonymous()],
      () => editor.post_call(Server.people.invite("Ann", "ann@example.com", :author)),
      () => editor.post_call(Server.people.invite("Amy", "amy@example.com", :author)),
    )

    pry_around(bo, moth, booked(editor, "Salt", asking(30_000, 5, 2)), editor)
  })
}

test "an author can't tell which address another's book belongs to" with scenarios {
  set_time_limit(5m)
  two_worlds.run(play, worlds => {
    (editor, ann, amy, bo) = (editor_reading(30_000), invited("ann"), invited("amy"), invited("bo"))
    moth = booked(bo, "Moth", asking(40_000, 1, 2))
    shown = Seen.of(offered(ann, asking(40_000, 1, 2)))
    booking = Server.offers.book(shown, Details { title: "Salt", note: "" })
    _ = worlds.secretly_either(
      owner: editor,
      outsiders: [bo, anonymous()],
      () => ann.post_call(booking),
      () => amy.post_call(booking),
    )

    pry_around(bo, moth, editor.send(Server.history.latest())[0].book_id, editor)
  })
}

test "an author can't tell who has booked, what the book is called, or what its note says"
    with scenarios {
  set_time_limit(5m)
  two_worlds.run(play, worlds => {
    (_, ann, bo) = (editor_reading(30_000), invited("ann"), invited("bo"))
    moth = booked(bo, "Moth", asking(40_000, 1, 2))
    shown = Seen.of(offered(ann, asking(40_000, 1, 2)))
    _ = worlds.secretly_either(
      owner: ann,
      outsiders: [bo, anonymous()],
      () => book_as(ann, "Ann Lee", shown, Details { title: "Salt", note: "A saga" }),
      () => book_as(ann, "A. Nother", shown, Details { title: "Tides", note: "" }),
    )

    pry_around(bo, moth, ann.send(Server.books.mine())[0].id, ann)
  })
}

// These calls only work with arguments that agree with one another, which the test can't make up.
// Bo and a visitor go after the owner's book, and then Bo moves, cancels, restores and books.
fn pry_around(bo: TestClient, his: Str, hers: Str, owner: TestClient) {
  later = previewed(owner, hers, asking(40_000, 9, 2))
  pry(bo, hers, later)
  pry(anonymous(), hers, later)
  _ = moved(bo, his, asking(40_000, 2, 2))
  cancel(bo, his)
  restore(bo, his)
  cancel(bo, his)
  _ = booked(bo, "Lamp", asking(40_000, 1, 2))
  use_a_mailed_link(bo)
}

// Bo resets the password of a second account, since doing so signs that account out.
fn use_a_mailed_link(bo: TestClient) {
  _ = invited("bo2")
  since = checkpoint()
  bo.send(Server.reset.send_link("bo2@example.com"))
  bo.send(Server.reset.set_password(mailed_code("bo2", since), "another-password"))
}

fn pry(outsider: TestClient, id: Str, later: Move) {
  dates = Seen.of(later.from)
  replies = [
    outsider.post_call(Server.moves.accept(id, Seen.of(later))),
    outsider.post_call(Server.books.cancel(id, dates)),
    outsider.post_call(Server.books.restore(id, dates)),
    outsider.post_call(Server.offers.book(dates, Details { title: "Salt", note: "A saga" })),
    outsider.post_call(Server.calendar.author_email(id)),
    outsider.post_call(Server.capacity.fill(week(1), week(9), 0, false)),
    outsider.post_call(Server.time_off.preview(off(1, 9))),
    outsider.post_call(Server.time_off.accept(Seen.of(Outcome {
      run: off(99, 99),
      lowered: [],
      closed: [],
      books: [],
    }))),
    outsider.post_call(Server.reset.set_password("made-up", "a-password")),
  ]

  expect replies.all(reply => 400 <= reply.status() < 500)
  for request in [dates.value.request, asking(500_000, 20, 2)] {
    _ = outsider.post_call(Server.offers.preview(request))
    _ = outsider.post_call(Server.moves.preview(id, request))
  }
}

// Both worlds leave the same room in every week, and that's all that an author may learn.
test "an author can't tell how many books took the room, or what became of them" with scenarios {
  set_time_limit(5m)
  two_worlds.run(play, worlds => {
    (_, ann, bo) = (editor_reading(30_000), invited("ann"), invited("bo"))
    moth = booked(bo, "Moth", asking(30_000, 1, 2))
    (whole, half) = (offered(ann, asking(20_000, 5, 2)), offered(ann, asking(10_000, 5, 2)))
    details = Details { title: "Salt", note: "" }
    _ = worlds.secretly_either(
      owner: ann,
      outsiders: [bo, anonymous()],
      () => ann.post_call(Server.offers.book(Seen.of(whole), details)),
      () => {
        gone = booked(ann, "Gone", asking(9_000, 2, 1))
        _ = moved(ann, gone, asking(9_000, 12, 1))
        cancel(ann, gone)
        _ = ann.send(Server.offers.book(Seen.of(half), details))
        ann.post_call(Server.offers.book(Seen.of(half), details))
      },
    )

    // His new dates have to go around hers.
    pry_with_own_dates(bo, moth)
  })
}

// `pry_around` has Bo send the owner's dates, so it doesn't suit worlds in which those differ.
fn pry_with_own_dates(bo: TestClient, his: Str) {
  around = previewed(bo, his, asking(30_000, 5, 2))
  pry(bo, "nothing", around)
  pry(anonymous(), his, around)
  _ = moved(bo, his, around.to.request)
  cancel(bo, his)
  restore(bo, his)
  cancel(bo, his)
  _ = booked(bo, "Lamp", asking(40_000, 5, 2))
  use_a_mailed_link(bo)
}

// Ann's words are ahead of Bo's, as one book or as two, and the time off moves them all.
test "time off doesn't tell an author whose books it moved, or how many" with scenarios {
  set_time_limit(5m)
  two_worlds.run(play, worlds => {
    (editor, ann, bo) = (editor_reading(30_000), invited("ann"), invited("bo"))
    (whole, half) = (offered(ann, asking(20_000, 1, 2)), offered(ann, asking(10_000, 1, 2)))
    _ = worlds.secretly_either(
      owner: ann,
      outsiders: [bo, anonymous()],
      () => book_as(ann, "Ann Lee", Seen.of(whole), Details { title: "Salt", note: "A saga" }),
      () => {
        _ = ann.send(Server.offers.book(Seen.of(half), Details { title: "Tide", note: "" }))
        book_as(ann, "A. Nother", Seen.of(half), Details { title: "Fern", note: "" })
      },
    )

    moth = booked(bo, "Moth", asking(30_000, 2, 2))
    take_off(editor, off(1, 1))
    expect bo.send(Server.history.of_book(moth))[0].kind is :slid
    pry_with_own_dates(bo, moth)
  })
}

fn book_as(ann: TestClient, name: state.UserName, shown: Seen<Plan>, details: Details) -> Reply {
  _ = ann.send(Server.account.rename(Edit.of("ann", name)))
  ann.post_call(Server.offers.book(shown, details))
}

test "no run of requests panics or breaks a rule" (seed: request_search.Seed) with scenarios {
  set_time_limit(10m)
  request_search.run(play, seed, set_up_users)
}

// This is called for each of two users, on one server. If the test can't make an export work, it
// prints a line to add here, and a release waits for that.
fn set_up_users(name: Str) -> Customer {
  (author, signed_out, editor) = (invited(name), invited("old-{name}"), editor_reading(500_000))
  expect signed_out.post("/_calls/sign_out", "").status() == 204
  leaver = invited("left-{name}", :editor)
  leaver_id = id_of(editor, "left-{name}")

  // The tests vary this call, so it's for someone whose role nothing else relies on.
  _ = invited("promoted-{name}")
  editor.send(Server.people.set_role(id_of(editor, "promoted-{name}"), :editor))

  // The book is small, so that the same dates can be booked again and again.
  id = booked(author, state.Title.of("The {name} book") else never, asking(1_000, 2, 3))
  _ = moved(author, id, asking(1_000, 3, 3))
  dropped = booked(author, "Dropped", asking(1_000, 2, 3))
  cancel(author, dropped)
  restore(author, dropped)
  cancel(author, dropped)
  take_off(editor, off(30, 30))
  Customer {
    people: [author],
    staff: [copy editor],
    staff_only: [
      "/_calls/people/*", "/_calls/capacity/*", "/_calls/calendar/*", "/_calls/history/latest",
      "/_calls/time_off/*",
    ],
    refused: [(signed_out, "/_calls/account/me")],
    leavers: [(leaver, editor.new_call(Server.people.set_disabled(leaver_id, true)))],
  }
}
