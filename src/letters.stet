// Emails members about an outing, since few of them will keep checking the page.
import error
import json { Json }
import locale
import messages
import smtp
import server/backend { Tx }
import server/jobs
import server/mail
import ../share/money { dollars }
import ./access
import ./mail_settings { Mailer }
import ./outing { Details, Outing }
import ./privacy { are_same_outing }
import ./state { database }

pub type News = posted | changed | confirmed | corrected | reopened | canceled
pub News is Json

data Letter { outing_id: Text, member_id: Text, news: News }
Letter is Json { is_saved = true }

data Letters {}

Letters is jobs.Queue {
  name = "letters"
  Value = Letter
}

// Call this in the change that makes the news, so that a crash can't lose the letters.
pub fn announce(edit tx: Tx, outing_id: Str, news: News, member_ids: [Text]) {
  // Letters about an earlier list would be worded from this one, which may be for other people.
  batch = if news is :confirmed { "{outing_id}/confirmed" } else { Text(outing_id) }
  if news is :confirmed { Letters {}.remove_for(edit tx, batch) }
  for member_id in member_ids {
    // A correction needn't change every share, so its letters are replaced one at a time.
    own_batch = "{outing_id}/corrected/{member_id}"
    if news is :confirmed | :corrected { Letters {}.remove_for(edit tx, own_batch) }
    letter = Letter { outing_id, member_id, news }
    Letters {}.add(edit tx, if news is :corrected { own_batch } else { batch }, letter)
  }
}

// Sends letters until the server stops. If mail isn't set up, account_mail logs that.
pub fn send_all() {
  (mailer, site_url) = (mail_settings.mailer(), mail_settings.site_url()) catch _ { return }
  Letters {}.run_calls(database, :one_peer, job => send(mailer, site_url, job.value))
}

// A letter may be held up, so it's written as it's sent, and dropped if it's no longer true.
fn send(mailer: Mailer, site_url: Href, letter: Letter) {
  db = database.state()
  outing = db.outings.get(letter.outing_id) else return
  member = database.members().get(letter.member_id) else return
  if member.disabled or member.invited or Clock.now() >= outing.leaves_at { return }
  reply_stands = access.reply_stands(db, letter.member_id, letter.outing_id)
  (subject, opening) = wording(letter, outing, reply_stands) else return

  address =
    smtp.Address.parse_international(member.name) else fail jobs.give_up(error.other("bad address"))
  link: Href = "{site_url}/outings/{letter.outing_id}"
  message = smtp.Mail {
    sender: smtp.Mailbox { name: "Club Outings", address: mailer.sender },
    to: [smtp.Mailbox { name: "", address }],
    subject: "{subject}: {outing.details.title}",
    text: "{opening}\n\n{particulars(outing.details)}\n\n{link}\n",
  }

  with mail.Transport = mailer.relay { jobs.require_sent(mail.try_send("", message)) }
}

// Returns the subject and the first paragraph, or none if later news has overtaken this.
// `reply_stands` is none for someone who has never replied.
fn wording(letter: Letter, outing: Outing, reply_stands: Bool?) -> (Text, Text)? {
  has_changed = "The destination, day, time, meeting place or cost has changed"
  match (letter.news, outing.status) {
    (:posted, :open) => ("New outing", "Would you like to come? Reply at the link below.")
    (:changed, :open) => match reply_stands {
      some(true) => (
        "Change of plan",
        "{has_changed}. Your reply is for the day below, so it stands. Please check it.",
      )
      some(false) => (
        "Please reply again",
        "The day has moved since you replied, so your reply doesn't count. Please check the plan below, and reply again at the link.",
      )
      none => ("Change of plan", "{has_changed}. Would you like to come? Reply at the link below.")
    }
    (:changed, :confirmed(_)) if reply_stands == false => (
      "Change of plan",
      "The day moved after you replied, so your reply didn't count, and the list has since been confirmed without you. If you'd like to go, tell the secretary.",
    )
    (:changed, :confirmed(_)) => (
      "Change of plan",
      "{has_changed}, and the list has since been confirmed. If you'd now reply differently, tell the secretary.",
    )
    (:reopened, :open) => (
      "Reopened",
      "The secretary has reopened the list, so places and shares aren't confirmed for now.",
    )
    (:confirmed, :confirmed(list)) if list.waiting.find(letter.member_id) is some(ahead) => (
      "You're on the waiting list",
      "The list has been confirmed, and there weren't seats for everyone. You're number {ahead + 1} on the waiting list, and have nothing to pay. You'll be emailed if the list is reopened.",
    )
    (:confirmed, :confirmed(list)) => match list.shares.get(letter.member_id) {
      some(share) =>
        ("You're going", "Your place is confirmed. Your share of the bus is {dollars(share)}.")
      none => (
        "Not this time",
        "The list has been confirmed without you, because a condition of yours wasn't met.",
      )
    }
    (:corrected, :confirmed(list)) if list.shares.get(letter.member_id) is some(share) => (
      "Cost corrected",
      "The cost of the bus has been corrected. Your place stands, and your share is now {dollars(share)}.",
    )
    (:canceled, :canceled) => ("Canceled", "The secretary has called this outing off.")
    else => none
  }
}

// A letter's wording has only the member's own share or number from a confirmed list.
pub proof fn wording_tells_no_more(
  outing_id: Text,
  member_id: Text,
  news: News,
  one: Outing,
  other: Outing,
  reply_stands: Bool?,
) {
  require are_same_outing(one, other, member_id)
  require if (one.status, other.status) is (:confirmed(first), :confirmed(second)) {
    first.shares.get(member_id) == second.shares.get(member_id)
      and first.waiting.find(member_id) == second.waiting.find(member_id)
  }

  letter = Letter { outing_id, member_id, news }
  claim wording(letter, one, reply_stands) == wording(letter, other, reply_stands)
}

fn particulars(details: Details) -> Text {
  with Intl = messages.English {} {
    """
      {details.title}
      When: {locale.date(details.day, :full)}, at {locale.time(details.departure)}
      Meet at: {details.meeting_place}
      The bus costs {dollars(details.cost)}, shared among those who go.
      """
  }
}
