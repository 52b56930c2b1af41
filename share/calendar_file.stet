// A book's dates as an iCalendar file (RFC 5545), for the calendar that a person already uses.
import time
import ./plan { Plan }
import ./weeks { Week, monday, sunday }

data Entry { id: Text, name: Text, first_day: time.Date, last_day: time.Date }

// Each entry keeps its id when a book is moved, so that a calendar can tell that it's the same one.
pub fn write(book_id: Str, title: Str, plan: Plan, now: Moment) -> Text {
  var lines: List<Text> = ["BEGIN:VCALENDAR", "VERSION:2.0", "PRODID:-//Two Passes//EN"]
  for entry in entries(plan) {
    day_after = entry.last_day.plus_days(1) else panic("every week ends before the year 9999")
    lines += [
      "BEGIN:VEVENT",
      "UID:{book_id}-{entry.id}",
      "DTSTAMP:{stamp(now)}",
      "DTSTART;VALUE=DATE:{digits(entry.first_day)}",
      "DTEND;VALUE=DATE:{digits(day_after)}",
      "SUMMARY:{entry.name}: {escaped(title)}",
      "TRANSP:TRANSPARENT",
      "END:VEVENT",
    ]
  }

  lines.push("END:VCALENDAR")
  lines.map(line => folded(line)).join("")
}

fn entries(plan: Plan) -> List<Entry> {
  due = monday(plan.request.ready)
  [
    Entry { id: "due", name: "Manuscript due", first_day: due, last_day: due },
    whole_weeks("first", "First reading", plan.first.start, plan.first.end()),
    whole_weeks("rewrite", "Rewrite", plan.first.end() + 1, plan.second.start - 1),
    whole_weeks("second", "Second reading", plan.second.start, plan.second.end()),
  ]
}

fn whole_weeks(id: Str, name: Str, from: Week, through: Week) -> Entry {
  Entry { id, name, first_day: monday(from), last_day: sunday(through) }
}

fn digits(day: time.Date) -> Text { "{day}".replace("-", "") }

fn stamp(now: Moment) -> Text {
  clock = time.time_of_day(now)
  "{digits(time.date(now))}T{clock.hour.zero_pad(2)}{clock.minute.zero_pad(2)}{clock.second.zero_pad(2)}Z"
}

fn escaped(text: Str) -> Text {
  var safe = ""
  for char in text.chars {
    if char is '\\' | ';' | ',' { safe.push('\\') }
    safe.push_char(if char < ' ' { ' ' } else { char })
  }

  safe
}

// A line holds 75 bytes, and goes on in the next after a space.
fn folded(line: Str) -> Text {
  var text = "", rest = line
  while rest.size > 74 {
    part = rest.first_bytes(74)
    text.add("{part}\r\n ")
    rest = rest[part.size..]
  }

  "{text}{rest}\r\n"
}
