// Mail to an author whose dates the editor has changed, since they may not look for weeks. It has
// only a link, so that no title leaves the server.
import error
import smtp
import server/backend { Tx }
import server/jobs
import server/mail
import ./mail_settings
import ./mail_settings { Mailer }
import ./state { database }

// Each job holds a booking's id.
data Notices {}

Notices is jobs.Queue { name = "notices" }

pub fn tell_author(edit tx: Tx, author_id: Str, booking_id: Str) {
  Notices {}.add(edit tx, author_id, booking_id)
}

// Sends them until the server stops. account_mail.stet logs what's wrong with the settings.
pub fn send_all() {
  mailer = mail_settings.mailer() catch _ { return }
  site_url = mail_settings.site_url() catch _ { return }
  Notices {}.run_calls(database, :one_peer, job => send(mailer, site_url, job))
}

fn send(mailer: Mailer, site_url: Href, job: jobs.Job<Text>) {
  booking = database.state().bookings.get(job.value) else return
  author = database.members().get(booking.author_id) else return
  if author.disabled { return }

  address = smtp.Address.parse_international(author.name)
    else fail jobs.give_up(error.other("the author's address isn't valid"))
  link: Href = "{site_url}/books/{job.value}"
  message = smtp.Mail {
    sender: smtp.Mailbox { name: "", address: mailer.sender },
    to: [smtp.Mailbox { name: "", address }],
    subject: "Your editor has changed a booking",
    text: "Your editor has moved or canceled one of your books. See where it stands:\n\n{link}\n",
  }

  jobs.require_sent(mail.try_send_smtp(mailer.relay, job.idempotency_key, message))
}
