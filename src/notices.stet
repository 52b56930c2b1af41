// Mail about a change to a book, for its author or the editors, since they may not look for weeks.
// It has only a link, so that no name, title or note leaves the server.
import error
import json { Json }
import smtp
import server/backend { Tx }
import server/jobs
import server/mail
import server/members { Member }
import ./mail_settings
import ./mail_settings { Mailer }
import ./roles
import ./state { database, EventKind }

// Each job holds a booking's id.
data Notices {}

Notices is jobs.Queue { name = "notices" }

pub fn tell_author(edit tx: Tx, author_id: Str, booking_id: Str) {
  Notices {}.add(edit tx, author_id, booking_id)
}

// Each editor has a job of her own, so trouble with one's mail doesn't lose or repeat another's.
data EditorNotice { editor_id: Text, event_id: Text }

EditorNotice is Json { is_saved = true }

data EditorNotices {}

EditorNotices is jobs.Queue {
  name = "editor_notices"
  Value = EditorNotice
}

pub fn tell_editors(edit tx: Tx, event_id: Str) {
  editors = tx.members.list().items.filter(is_active_editor)
  for editor in editors {
    EditorNotices {}.add(edit tx, editor.id, EditorNotice { editor_id: editor.id, event_id })
  }
}

// Someone who is still invited has no password, so can't sign in.
fn is_active_editor(member: Member) -> Bool {
  roles.is_editor(member.role) and not member.disabled and not member.invited
}

// These two send until the server stops. account_mail.stet logs what's wrong with the settings.
pub fn send_to_authors() {
  mailer = mail_settings.mailer() catch _ { return }
  site_url = mail_settings.site_url() catch _ { return }
  Notices {}.run_calls(database, :one_peer, job => send_to_author(mailer, site_url, job))
}

pub fn send_to_editors() {
  mailer = mail_settings.mailer() catch _ { return }
  site_url = mail_settings.site_url() catch _ { return }
  EditorNotices {}.run_calls(database, :one_peer, job => send_to_editor(mailer, site_url, job))
}

fn send_to_author(mailer: Mailer, site_url: Href, job: jobs.Job<Text>) {
  booking = database.state().bookings.get(job.value) else return
  author = database.members().get(booking.author_id) else return
  if author.disabled { return }

  link: Href = "{site_url}/books/{job.value}"
  text = "Your editor has moved, canceled or restored one of your books. See where it stands:\n\n{link}\n"
  send(mailer, job.idempotency_key, author, "Your editor has changed a booking", text)
}

fn send_to_editor(mailer: Mailer, site_url: Href, job: jobs.Job<EditorNotice>) {
  event = database.state().events.get(job.value.event_id) else panic("the history is never changed")
  editor = database.members().get(job.value.editor_id) else return
  if not is_active_editor(editor) { return }

  link: Href = "{site_url}/books/{event.booking_id}"
  subject = what_happened(event.kind)
  send(mailer, job.idempotency_key, editor, subject, "{subject}. See where it stands:\n\n{link}\n")
}

table what_happened(kind: EventKind) -> Str {
  :booked         => "A book was booked"
  :moved or :slid => "A book was moved"
  :canceled       => "A book was canceled"
  :restored       => "A book was restored"
}

fn send(mailer: Mailer, idempotency_key: Str, to: Member, subject: Str, text: Str) {
  address = smtp.Address.parse_international(to.name)
    else fail jobs.give_up(error.other("the member's address isn't valid"))
  message = smtp.Mail {
    sender: smtp.Mailbox { name: "", address: mailer.sender },
    to: [smtp.Mailbox { name: "", address }],
    subject,
    text,
  }

  jobs.require_sent(mail.try_send_smtp(mailer.relay, idempotency_key, message))
}
