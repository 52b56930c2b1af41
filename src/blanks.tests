import calls { Edit }
import server/scenarios { TestClient }
import ./account
import ./books { Details }
import ./helpers { asking, booked, editor_reading, invited }
import ./main { play }
import ./people
import ./state { Title, UserName }

with scenarios

// Spaces, direction marks and isolates, joiners, a soft hyphen, fillers, a variation selector, a
// tag, an annotation mark and a control character.
const unseen: List<Text> = [
  " ", "\u{a0}", "\u{3000}", "\u{2800}", "\u{200e}", "\u{200f}", "\u{61c}", "\u{202e}", "\u{2066}",
  "\u{200b}", "\u{200d}", "\u{34f}", "\u{ad}", "\u{115f}", "\u{3164}", "\u{fe0f}", "\u{e0041}",
  "\u{fff9}", "\u{7f}",
]

type Field = new_title | changed_title | own_name | invited_name

// Enters `text` in that field, and returns it as it was saved.
fn saved(field: Field, text: Str, editor: TestClient, ann: TestClient) -> Text {
  (some(title), some(name)) = (Title.of(text), UserName.of(text)) else panic("it can't be sent")
  match field {
    :new_title => {
      id = booked(ann, title, asking(1_000, 1, 1))
      ann.send(Server.books.one(id)).details.title
    }
    :changed_title => {
      id = booked(ann, "Salt", asking(1_000, 1, 1))
      change = Edit.of(Details { title: "Salt", note: "" }, Details { title, note: "" })
      ann.send(Server.books.rename(id, change)).title
    }
    :own_name => ann.send(Server.account.rename(Edit.of(ann.send(Server.account.me()).name, name)))
    :invited_name => {
      editor.send(Server.people.invite(name, "bo@example.com", :author))
      editor.send(Server.people.list())[2].name
    }
  }
}

test "wherever it's typed, a title or a name is taken just when some of it shows" (picks: [u8; 4]) {
  play(() => {
    (editor, ann) = (editor_reading(30_000), invited("ann"))
    padding = picks.map(pick => unseen[Int(pick) % unseen.size]).join("")
    for field in Field.all {
      // Plain spaces don't fit the types, so they can't even be sent.
      if not padding.is_blank() {
        expect saved(field, padding, editor, ann) fails e and e.message.starts_with("Enter a ")
      }
    }

    text = padding + each("מלח", "?", "🌊") + padding
    for field in Field.all { expect saved(field, text, editor, ann) == text }
  })
}
