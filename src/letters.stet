// Words the letters about an outing. dropping.stet chooses which one a member is sent.
import locale
import messages
import ../share/money { Money, dollars }
import ./outing { Details }
import ./reply { ReplyStatus }

// What one member is told. The amounts are their own share, and the number is their own.
pub type Letter =
  | new_outing
  | change_of_plan(ReplyStatus)
  | change_of_plan_then_confirmed(ReplyStatus)
  | going(Money)
  | waiting(Int)
  | left_out
  | new_share(Money)
  | reopened
  | reopened_then_confirmed_without_them
  | canceled

// Returns the subject and the text.
pub fn write(letter: Letter, details: Details, link: Href) -> (Text, Text) {
  (headline, opening) = wording(letter)
  ("{headline}: {details.title}", "{opening}\n\n{particulars(details)}\n\n{link}\n")
}

// Returns the start of the subject, and the first paragraph.
fn wording(letter: Letter) -> (Text, Text) {
  has_changed = "The destination, day, time, meeting place or cost has changed"
  match letter {
    :new_outing => ("New outing", "Would you like to come? Reply at the link below.")
    :change_of_plan(:stands) => (
      "Change of plan",
      "{has_changed}. Your reply is for the day below, so it stands. Please check it.",
    )
    :change_of_plan(:for_another_day) => (
      "Please reply again",
      "The day has moved since you replied, so your reply doesn't count. Please check the plan below, and reply again at the link.",
    )
    :change_of_plan(:never_given) =>
      ("Change of plan", "{has_changed}. Would you like to come? Reply at the link below.")
    :change_of_plan_then_confirmed(:for_another_day) => (
      "Change of plan",
      "The day moved after you replied, so your reply didn't count, and the list has since been confirmed without you. If you'd like to go, tell the secretary.",
    )
    :change_of_plan_then_confirmed(:stands | :never_given) => (
      "Change of plan",
      "{has_changed}, and the list has since been confirmed. If you'd now reply differently, tell the secretary.",
    )
    :going(share) =>
      ("You're going", "Your place is confirmed. Your share of the bus is {dollars(share)}.")
    :waiting(number) => (
      "You're on the waiting list",
      "The list has been confirmed, and there weren't seats for everyone. You're number {number} on the waiting list, and have nothing to pay. You'll be emailed if the list is reopened.",
    )
    :left_out => (
      "Not this time",
      "The list has been confirmed without you, because a condition of yours wasn't met.",
    )
    :new_share(share) => (
      "Cost corrected",
      "The cost of the bus has been corrected. Your place stands, and your share is now {dollars(share)}.",
    )
    :reopened => (
      "Reopened",
      "The secretary has reopened the list, so places and shares aren't confirmed for now.",
    )
    :reopened_then_confirmed_without_them => (
      "Reopened",
      "The list was reopened, and has since been confirmed without you. If you'd like to go, tell the secretary.",
    )
    :canceled => ("Canceled", "The secretary has called this outing off.")
  }
}

fn particulars(details: Details) -> Text {
  with Intl = messages.English {} {
    """
      {details.title}
      When: {locale.date(details.day, :full)}, at {locale.time(details.departure)}
      Meet at: {details.meeting_place}
      The bus costs {dollars(details.cost)}, shared among those who go.
      """
  }
}
