// Refuses a new title or name that would show as nothing. Their types can't, since some that are
// already saved are like that.
import calls
import unicode

pub fn check_title(title: Str) {
  if not is_visible(title) {
    fail calls.invalid("Enter a title of up to 200 characters.", field: "title")
  }
}

pub fn check_name(name: Str) {
  if not is_visible(name) { fail calls.invalid("Enter a name of up to 100 characters.") }
}

pub fn is_visible(text: Str) -> Bool { not unicode.trim_where(text, leaves_no_mark).is_empty() }

const braille_space: Char = '\u{2800}'

fn leaves_no_mark(char: Char) -> Bool {
  char.is_space()
    or char == braille_space
    or unicode.is_default_ignorable(char)
    or unicode.category(char) is :format | :control
}
