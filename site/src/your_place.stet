// Tells a member where they stand, in a few words or in full.
import icons
import locale
import ../../share/money { dollars }
import ../../src/group { Conditions }
import ../../src/outing { Stage }
import ../../src/outings { Clubmate, Notice, Summary }
import ../../src/tally { Place }
import ./outing_parts { Banner, people }

data Headline { title: Text, tone: Literal, icon: icons.Drawing }

fn Headline.new(title: Str, tone: Literal, icon: icons.Drawing) -> Headline {
  Headline { title, tone, icon }
}

// The first row that matches wins.
table headline(stage: Stage, place: Place) -> Headline {
  :canceled  | _                     => Headline("Canceled", "danger", icons.ban)
  :lapsed    | _                     => Headline("Never confirmed", "", icons.clock)
  :over      | :going(_)             => Headline("You had a place", "success", icons.badge_check)
  :over      | _                     => Headline("You didn't go", "", icons.circle_x)
  :confirmed | :going(_)             => Headline("Your place is confirmed", "success", icons.badge_check)
  :confirmed | :waiting(number)      => on_waiting_list(number)
  :confirmed | _                     => Headline("You're not going", "", icons.circle_x)
  :open      | :going(_)             => Headline("You're on the list", "success", icons.circle_check)
  :open      | :waiting(number)      => on_waiting_list(number)
  :open      | :left_out(:companion) => Headline("Waiting for your companion", "warning", icons.users)
  :open      | :left_out(:price)     => Headline("Waiting for a lower price", "warning", icons.piggy_bank)
  :open      | :declined             => Headline("You said no", "", icons.circle_x)
  :open      | :to_reply_again       => Headline("Please reply again", "warning", icons.calendar_days)
  :open      | _                     => Headline("Please reply", "asking", icons.mail)
}

fn on_waiting_list(number: Int) -> Headline {
  Headline { title: "Number {number} on the waiting list", tone: "warning", icon: icons.hourglass }
}

pub view PlaceBadge(outing: Summary) {
  live shown = headline(outing.stage, outing.place)

  <span class="badge {@shown.tone}">{@shown.title}</span>
}

pub view YourPlace(notice: Notice, clubmates: List<Clubmate>) {
  live shown = headline(notice.summary.stage, notice.summary.place)

  if explanation(notice, clubmates) is some(text) {
    <Banner class="your-place {@shown.tone}" icon={@shown.icon} title={@shown.title}>{text}</Banner>
  }
}

// Returns none for someone who has never replied, since the form says all that they need.
fn explanation(notice: Notice, clubmates: [Clubmate]) -> Text? {
  conditions = if notice.answer is some(:yes(given)) { given } else { Conditions {} }
  companion = clubmates.first_where(it => it.id == conditions.companion)?.name else "Your companion"
  ask = "If anything changes, tell the secretary, who can reopen the list."
  queuing = "Seats go first come, first served, but someone who replied later may be seated first, as a companion or to fill a seat."
  match (notice.summary.stage, notice.summary.place) {
    (:canceled, _) => "The secretary has called this outing off."
    (:lapsed, _) => "Its time has passed, so it takes no more replies."
    (:over, :going(share)) => "Your share was {dollars(share)}."
    (:over, _) => "The bus has left."
    (:confirmed, :going(share)) => "Your share is {dollars(share)}. {ask}"
    (:confirmed, :waiting(_)) => "The list has been confirmed without a seat for you, so you pay nothing. You may get one if it's reopened. {queuing}"
    (:confirmed, :left_out(:companion)) => "{companion} isn't going, so nor are you. {ask}"
    (:confirmed, :left_out(:price)) if notice.first_cost != notice.summary.details.cost => "When the list was confirmed, the bus cost {dollars(notice.first_cost)}, and your share would have been over your limit. The cost has since been corrected, but the list stands. {ask}"
    (:confirmed, :left_out(:price)) => "Your share would have been over your limit. {ask}"
    (:confirmed, :to_reply_again) =>
      "The day moved after you replied, so your reply didn't count. {ask}"
    (:confirmed, _) => "The list has been confirmed. {ask}"
    (:open, :going(share)) =>
      "Your share would be {dollars(share)}. That can change until the secretary confirms."
    (:open, :waiting(_)) => "There aren't seats for everyone, and you pay nothing while you wait. {queuing} Changing your companion or your limit keeps your place in the queue."
    (:open, :left_out(:companion)) => "{companion} isn't on the list at the moment, so nor are you."
    (:open, :left_out(:price)) => why_too_dear(conditions, notice.summary)
    (:open, :declined) => "You can change your mind until the secretary confirms."
    (:open, :to_reply_again) => "The day has moved since you replied, so your reply doesn't count. It's filled in below. Save it, or change it, for {locale.date(notice.summary.details.day, :full)}."
    (:open, _) => none
  }
}

fn why_too_dear(conditions: Conditions, outing: Summary) -> Text? {
  limit = try conditions.limit
  if limit == 0 { return "You said that you'd only go for free." }

  (cost, too_dear) =
    (outing.details.cost, "Your share would be over your limit of {dollars(limit)}.")
  needed = cost.units.ceil_div(limit.units)
  if outing.details.seats is some(seats) and needed > seats {
    return "{too_dear} Even a full bus is {dollars(cost.div(seats, :up))} each."
  }

  "{too_dear} It takes {people(needed)} to bring it down to that."
}
