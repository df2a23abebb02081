// Emails members about an outing, since few of them will keep checking the page.
import error
import json { Json }
import locale
import messages
import smtp
import server/backend { Tx }
import server/jobs
import server/mail
import ../share/money { dollars }
import ./access
import ./backlog { Backlog, News }
import ./mail_settings { Mailer }
import ./outing { Details, Outing }
import ./privacy { are_same_outing }
import ./state { database, State }

// Each backlog has exactly one of these jobs, which sends its next letter.
data Delivery { outing_id: Text, member_id: Text }
Delivery is Json { is_saved = true }

data Deliveries {}

Deliveries is jobs.Queue {
  name = "deliveries"
  Value = Delivery
}

// Call this in the change that makes the news, so that a crash can't lose the letters.
pub fn announce(edit db: State, edit tx: Tx, outing_id: Str, news: News, member_ids: [Text]) {
  claim identical(db, State { ..old db, backlogs: db.backlogs })

  // Letters about an earlier list would be worded from this one, which may be for other people.
  if news is :confirmed {
    for key in db.backlogs.all().under(outing_id).keys() {
      _ = db.backlogs.update(key, unsent => unsent.mark_replaced(:confirmed))
    }
  }

  for member_id in member_ids { enqueue(edit db, edit tx, outing_id, member_id, news) }
}

pub fn enqueue(edit db: State, edit tx: Tx, outing_id: Str, member_id: Str, news: News) {
  if db.backlogs.has((outing_id, member_id)) {
    // The relay may be back, and then this news shouldn't have to wait for the next try.
    Deliveries {}.retry_now_for(edit tx, member_id)
  } else {
    Deliveries {}.add(edit tx, member_id, Delivery { outing_id, member_id })
  }

  var unsent = db.backlogs.get((outing_id, member_id)) else Backlog {}
  unsent.add(news)
  db.backlogs.put((outing_id, member_id), unsent)
}

// Sends letters until the server stops. If mail isn't set up, account_mail logs that.
pub fn send_all() {
  (mailer, site_url) = (mail_settings.mailer(), mail_settings.site_url()) catch _ { return }

  // Each member is paced on their own, so one who stalls or is refused slows nobody else.
  options = jobs.Options {
    max_concurrent: 16,
    max_concurrent_per_owner: 1,
    give_up: :not_ever,
    try_timeout: mail.try_timeout,
  }

  Deliveries {}.run(
    database,
    :peer_per_owner,
    job => send_next(mailer, site_url, job.value),
    strike_off,
    options: options,
  )
}

// Sends the oldest news that's still true, and returns how many items that deals with. A letter may
// be held up, so it's written as it's sent.
fn send_next(mailer: Mailer, site_url: Href, delivery: Delivery) -> Size {
  Delivery { outing_id, member_id } = delivery
  db = database.state()
  unsent = db.backlogs.get((outing_id, member_id)) else panic("a backlog lasts as long as its job")
  outing = db.outings.get(outing_id) else return unsent.items.size
  member = database.members().get(member_id) else return unsent.items.size
  if member.disabled or member.invited or Clock.now() >= outing.leaves_at {
    return unsent.items.size
  }

  reply_stands = access.reply_stands(db, member_id, outing_id)
  for dropped, item in unsent.items {
    if item.is_replaced { continue }
    letter = Letter { member_id, news: item.news, is_owed_reopening: unsent.owes_reopening() }
    (subject, opening) = wording(letter, outing, reply_stands) else continue
    link: Href = "{site_url}/outings/{outing_id}"
    text: Text = "{opening}\n\n{particulars(outing.details)}\n\n{link}\n"
    send(mailer, member.name, "{subject}: {outing.details.title}", text)
    return dropped + 1
  }

  unsent.items.size
}

// Any news that came while the letter was on its way is behind these items, so it's kept.
fn strike_off(edit db: State, edit tx: Tx, delivery: Delivery, count: Size) {
  key = (copy delivery.outing_id, copy delivery.member_id)
  unsent = db.backlogs.get(key) else panic("a backlog lasts as long as its job")
  if count == unsent.items.size {
    db.backlogs.remove(key)
  } else {
    db.backlogs.put(key, Backlog { items: unsent.items[count..] })
    Deliveries {}.add(edit tx, delivery.member_id, delivery)
  }
}

// No failure here gives up the job, since that would strand its backlog.
fn send(mailer: Mailer, to: Str, subject: Str, text: Str) {
  address = smtp.Address.parse_international(to) else fail error.other("bad address")
  message = smtp.Mail {
    sender: smtp.Mailbox { name: "Club Outings", address: mailer.sender },
    to: [smtp.Mailbox { name: "", address }],
    subject,
    text,
  }

  verdict = mail.try_send_smtp(mailer.relay, "", message)
  if verdict is :give_up(refusal, _) { fail refusal }
  jobs.require_sent(verdict)
}

data Letter { member_id: Text, news: News, is_owed_reopening: Bool = false }

// Returns the subject and the first paragraph, or none if later news has overtaken this.
// `reply_stands` is none for someone who has never replied.
fn wording(letter: Letter, outing: Outing, reply_stands: Bool?) -> (Text, Text)? {
  has_changed = "The destination, day, time, meeting place or cost has changed"
  match (letter.news, outing.status) {
    (:posted, :open) => ("New outing", "Would you like to come? Reply at the link below.")
    (:changed, :open) => match reply_stands {
      some(true) => (
        "Change of plan",
        "{has_changed}. Your reply is for the day below, so it stands. Please check it.",
      )
      some(false) => (
        "Please reply again",
        "The day has moved since you replied, so your reply doesn't count. Please check the plan below, and reply again at the link.",
      )
      none => ("Change of plan", "{has_changed}. Would you like to come? Reply at the link below.")
    }
    (:changed, :confirmed(_)) if reply_stands == false => (
      "Change of plan",
      "The day moved after you replied, so your reply didn't count, and the list has since been confirmed without you. If you'd like to go, tell the secretary.",
    )
    (:changed, :confirmed(_)) => (
      "Change of plan",
      "{has_changed}, and the list has since been confirmed. If you'd now reply differently, tell the secretary.",
    )
    (:reopened, :open) => (
      "Reopened",
      "The secretary has reopened the list, so places and shares aren't confirmed for now.",
    )
    (:reopened, :confirmed(list))
      if letter.is_owed_reopening
        and not list.shares.has(letter.member_id)
        and not list.waiting.has(letter.member_id) => (
          "Reopened",
          "The list was reopened, and has since been confirmed without you. If you'd like to go, tell the secretary.",
        )
    (:confirmed, :confirmed(list)) if list.waiting.find(letter.member_id) is some(ahead) => (
      "You're on the waiting list",
      "The list has been confirmed, and there weren't seats for everyone. You're number {ahead + 1} on the waiting list, and have nothing to pay. You'll be emailed if the list is reopened.",
    )
    (:confirmed, :confirmed(list)) => match list.shares.get(letter.member_id) {
      some(share) =>
        ("You're going", "Your place is confirmed. Your share of the bus is {dollars(share)}.")
      none => (
        "Not this time",
        "The list has been confirmed without you, because a condition of yours wasn't met.",
      )
    }
    (:corrected, :confirmed(list)) if list.shares.get(letter.member_id) is some(share) => (
      "Cost corrected",
      "The cost of the bus has been corrected. Your place stands, and your share is now {dollars(share)}.",
    )
    (:canceled, :canceled) => ("Canceled", "The secretary has called this outing off.")
    else => none
  }
}

// A letter's wording has only the member's own share or number from a confirmed list.
pub proof fn wording_tells_no_more(
  member_id: Text,
  news: News,
  is_owed_reopening: Bool,
  one: Outing,
  other: Outing,
  reply_stands: Bool?,
) {
  require are_same_outing(one, other, member_id)
  require if (one.status, other.status) is (:confirmed(first), :confirmed(second)) {
    first.shares.get(member_id) == second.shares.get(member_id)
      and first.waiting.find(member_id) == second.waiting.find(member_id)
  }

  letter = Letter { member_id, news, is_owed_reopening }
  claim wording(letter, one, reply_stands) == wording(letter, other, reply_stands)
}

fn particulars(details: Details) -> Text {
  with Intl = messages.English {} {
    """
      {details.title}
      When: {locale.date(details.day, :full)}, at {locale.time(details.departure)}
      Meet at: {details.meeting_place}
      The bus costs {dollars(details.cost)}, shared among those who go.
      """
  }
}
