// Hands the mail in the outbox to the relay, a letter at a time, and keeps trying until it's taken.
import error
import smtp
import server/jobs { Queue }
import server/mail
import ./dropping
import ./letters
import ./mail_settings { Mailer }
import ./outbox { Deliveries, Delivery }
import ./state { database }

// Sends letters until the server stops. If mail isn't set up, account_mail logs that.
pub fn send_all() {
  (mailer, site_url) = (mail_settings.mailer(), mail_settings.site_url()) catch _ { return }

  // Each member is paced on their own, so one who stalls or is refused slows nobody else.
  options = jobs.Options {
    max_concurrent: 16,
    max_concurrent_per_owner: 1,
    give_up: :not_ever,
    try_timeout: mail.try_timeout,
  }

  Deliveries {}.run(
    database,
    :peer_per_owner,
    job => send_next(mailer, site_url, job.value),
    outbox.strike_off,
    options: options,
  )
}

// Sends the oldest news that isn't dropped, and returns how many items that deals with. A letter
// may be held up, so it's written as it's sent.
fn send_next(mailer: Mailer, site_url: Href, delivery: Delivery) -> Size {
  Delivery { outing_id, member_id } = delivery
  db = database.state()
  unsent = db.backlogs.get((outing_id, member_id)) else panic("a backlog lasts as long as its job")
  account = database.members().get(member_id)
  due = dropping.next_due(db, outing_id, account, unsent, Clock.now()) else return unsent.items.size
  (subject, text) = letters.write(due.letter, due.details, "{site_url}/outings/{outing_id}")
  send(mailer, due.address, subject, text)
  due.dropped + 1
}

// No failure here gives up the job, since that would strand its backlog.
fn send(mailer: Mailer, to: Str, subject: Str, text: Str) {
  address = smtp.Address.parse_international(to) else fail error.other("bad address")
  message = smtp.Mail {
    sender: smtp.Mailbox { name: "Club Outings", address: mailer.sender },
    to: [smtp.Mailbox { name: "", address }],
    subject,
    text,
  }

  verdict = mail.try_send_smtp(mailer.relay, "", message)
  if verdict is :give_up(refusal, _) { fail refusal }
  jobs.require_sent(verdict)
}
