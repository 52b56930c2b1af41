// What the scenes share. A helper that only one file uses stays in that file.
//
// `Server.FILE.NAME(…)` makes the call that the page would. A client's `send` sends it and returns
// the result, or fails as it would on the page. `post_call` returns the whole reply.
import calls { Seen }
import test_tabs { BrowserTab, css }
import server/scenarios {
  Checkpoint, TestClient, anonymous, as_user, becomes_true, checkpoint, last_as_reply, wait,
}
import ../share/plan { Length, Plan, Request, RewriteWeeks, Words }
import ../share/weeks { Week }
import ./account
import ./books { Details }
import ./capacity
import ./moves { Move }
import ./offers
import ./people
import ./reset
import ./roles { Role }
import ./state { Title }
import ./time_off { Outcome, Run }

// ## Time

// Counts from the week that every scene starts in, which begins on Monday, March 1, 2027.
pub fn week(ahead: Int) -> Week { 2_982 + ahead }

const one_week = 168h

// A session ends 30 days after its sign-in, so a scene that lets weeks pass gets new clients from
// `signed_in` afterward. Close any tab first, or the scene can fail with "requests in a loop".
pub fn pass_weeks(count: Int) { wait(one_week * count) }

// Goes from a scene's start, just after 09:00, to a minute or two before `week(ahead)` begins.
pub fn wait_until_just_before(ahead: Int) { wait(one_week * ahead - 9h - 2m) }

// ## People

// The settings in `play` add the editor, who is `signed_in("editor")`.
pub fn signed_in(name: Str) -> TestClient {
  signing_in = Server.account.sign_in("{name}@example.com", "a-password")
  as_user(name).with_login(anonymous().post_call(signing_in))
}

pub fn sign_in_by_form(tab: BrowserTab, name: Str, password: Str) {
  tab.type("Email", "{name}@example.com")
  tab.type("Password", password)
  tab.click("Sign in")
}

// Has the editor invite someone, who chooses a password and signs in.
pub fn invited(name: Str, role: Role = :author) -> TestClient {
  (editor, since) = (signed_in("editor"), checkpoint())
  editor.send(Server.people.invite(name, "{name}@example.com", role))
  anonymous().send(Server.reset.set_password(mailed_code(name, since), "a-password"))
  signed_in(name)
}

// The id of someone's account.
pub fn id_of(editor: TestClient, name: Str) -> Text {
  everyone = editor.send(Server.people.list())
  copy (everyone.first_where(it => it.email == "{name}@example.com") else panic("not listed")).id
}

// ## Mail

// Returns the code in the newest mail to them, which starts with a link that ends in it.
pub fn mailed_code(name: Str, since: Checkpoint) -> Text {
  to_them: Text = "MAIL {name.lower_ascii()}@example.com"
  expect becomes_true(20s, () => not since.outgoing_calls(to_them).is_empty())
  link = copy last_as_reply(since.outgoing_calls(to_them)).body.lines()[0]
  Text(link.cut('#').1 else panic("the link has no code"))
}

// Each mail's address and text, sorted.
pub fn mail_since(since: Checkpoint) -> List<Text> {
  since.outgoing_calls("MAIL").map(sent => "{sent.text.words().list()[1]}: {sent.body}").sorted()
}

// These two are as `mail_since` lists them.
pub fn mail_to_editor(name: Str, verb: Str, id: Str) -> Text {
  "{name}@example.com: A book was {verb}. See where it stands:\n\nhttps://app.example/books/{id}\n"
}

pub fn mail_to_author(name: Str, id: Str) -> Text {
  "{name}@example.com: Your editor has moved, canceled or restored one of your books. See where it stands:\n\nhttps://app.example/books/{id}\n"
}

// ## The editor's weeks

// Signs the editor in, and gives her this many words in each of the next 30 weeks.
pub fn editor_reading(words: Words) -> TestClient {
  editor = signed_in("editor")
  _ = editor.send(Server.capacity.fill(week(1), week(30), words, false))
  editor
}

// The words that she has entered for this week and the next few.
pub fn entered(editor: TestClient, count: Size) -> List<Words?> {
  editor.send(Server.capacity.coming_weeks())[..count].map(load => load.entry.words)
}

// The words that are booked in next week and those after it.
pub fn booked_words(editor: TestClient, count: Size) -> List<Int> {
  editor.send(Server.capacity.coming_weeks())[1..count + 1].map(load => load.booked)
}

pub fn off(from: Int, through: Int, words: Words = 0) -> Run {
  Run { from: week(from), through: week(through), words }
}

pub fn outcome_of(editor: TestClient, run: Run) -> Outcome {
  :ready(outcome, _) = editor.send(Server.time_off.preview(run)) else panic("it was refused")
  outcome
}

pub fn take_off(editor: TestClient, run: Run) {
  editor.send(Server.time_off.accept(Seen.of(outcome_of(editor, run))))
}

// ## Books

pub fn asking(words: Length, ready: Int, rewrite_weeks: RewriteWeeks) -> Request {
  Request { words, ready: week(ready), rewrite_weeks }
}

pub fn offered(author: TestClient, request: Request) -> Plan {
  :dates(found) = author.send(Server.offers.preview(request)) else panic("there's no room")
  found
}

// Books the dates that are offered, and returns the book's id.
pub fn booked(author: TestClient, title: Title, request: Request) -> Text {
  author.send(Server.offers.book(Seen.of(offered(author, request)), Details { title, note: "" }))
}

pub fn previewed(person: TestClient, id: Str, request: Request) -> Move {
  :dates(move) = person.send(Server.moves.preview(id, request)) else panic("it was refused")
  move
}

pub fn moved(person: TestClient, id: Str, request: Request) -> Plan {
  person.send(Server.moves.accept(id, Seen.of(previewed(person, id, request))))
  plan_of(person, id)
}

pub fn cancel(person: TestClient, id: Str) {
  person.send(Server.books.cancel(id, Seen.of(plan_of(person, id))))
}

pub fn restore(person: TestClient, id: Str) {
  person.send(Server.books.restore(id, Seen.of(plan_of(person, id))))
}

pub fn plan_of(person: TestClient, id: Str) -> Plan { person.send(Server.books.one(id)).plan }

// Each reading's first week, and its words in each week from then on, as in "11: 30000 17500".
pub fn weeks_of(plan: Plan) -> List<Text> {
  [copy plan.first, copy plan.second].map(reading => {
    "{reading.start - week(0)}: {reading.by_week.map(words => "{words}").join(" ")}"
  })
}

pub fn dates(person: TestClient, id: Str) -> List<Text> { weeks_of(plan_of(person, id)) }

pub data Three { editor: TestClient, salt: Text, tide: Text, moth: Text }

// Ann's Salt, Bo's Tide and Cy's Moth, in thousands of words:
//
//     week   1   2   3   4   5      10    11    12      20  21  24
//     Salt  30  30  30   5                30  17.5
//     Tide              25  30    27.5
//     Moth                                              30  10  20
pub fn three_books() -> Three {
  Three {
    editor: editor_reading(30_000),
    salt: booked(invited("ann"), "Salt", asking(95_000, 1, 6)),
    tide: booked(invited("bo"), "Tide", asking(55_000, 4, 4)),
    moth: booked(invited("cy"), "Moth", asking(40_000, 20, 2)),
  }
}

// ## The page

// Each bar's label, and the grid lines that it runs between.
pub fn bars(tab: BrowserTab, within: Str) -> List<Text> {
  List.filled_by(tab.count(css("{within} .track > *")), i => i + 1).filter_map(place => {
    bar = css("{within} .bar:nth-child({place})")
    if tab.count(bar) == 0 { return none }
    lines = try (try tab.attribute(bar, "style")).cut(':').1
    "{tab.name_of(bar)} @ {lines.replace(";", "").trim()}"
  })
}

pub fn bar_labels(tab: BrowserTab, within: Str) -> List<Text> {
  bars(tab, within).map(bar => Text(bar.cut_text(" @").0))
}

// Presses Tab until it reaches `target`, and then presses Enter.
pub fn open_by_keyboard(tab: BrowserTab, target: Str) {
  for _ in 0..40 {
    if tab.is_focused(target) { break }
    tab.press("tab")
  }

  expect tab.is_focused(target)
  tab.press("enter")
}
