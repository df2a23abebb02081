// An outing, as it's saved. A form shows the message that follows each `where`.
import calls
import time
import server/store
import ../share/money { Amount }
import ./queue { Front, Promotion }
import ./shares { Shares }

pub type Title = Text
  where not it.is_blank() and it.char_count() <= 80, "Name the outing, in up to 80 characters."

pub type MeetingPlace = Text
  where not it.is_blank() and it.char_count() <= 120, "Say where to meet, in up to 120 characters."

pub type Description = Text where it.char_count() <= 2_000, "Keep this to 2,000 characters."
pub type Seats = Int where 1 <= it <= 500, "Enter from 1 to 500 seats, or leave this blank."

// What the secretary writes.
pub data Details {
  title: Title,
  description: Description = "",
  day: time.Date,
  departure: time.TimeOfDay,
  meeting_place: MeetingPlace,
  cost: Amount,
  seats: Seats? = none,
  reply_by: time.Date? = none,
}

// `former_members` had replied, but weren't counted because they had left the club by then.
// `waiting` is ids, in queue order. `first_cost` is the cost that the list was confirmed at. It's
// set by the first correction, and never again.
pub data Confirmation {
  shares: Shares,
  former_members: List<Text> = [],
  waiting: List<Text> = [],
  first_cost: Amount? = none,
}

pub type Status = open | confirmed(Confirmation) | canceled

// `leaves_at` is the moment when the clocks in `zone` show the day and time of departure.
// `first_moved_from` is set by the first change of day, and never again. `front` has everyone who
// has ever been confirmed for it.
pub data Outing {
  details: Details,
  zone: Text,
  leaves_at: Moment,
  status: Status = :open,
  first_moved_from: time.Date? = none,
  front: Front = Map(),
}

pub Outing is store.Row {
  version = 2

  // The passengers all get one position, which leaves them in the order of their replies.
  fn upgrade(take old: OutingV1) -> Outing {
    OutingV1 { details, zone, leaves_at, status, first_moved_from } = take old
    passengers = if status is :confirmed(list) { list.shares.keys() } else { [] }
    front = Map.of(passengers, id => (copy id, Promotion { revision: 0, position: 0 }))
    Outing { details, zone, leaves_at, status, first_moved_from, front }
  }
}

// An outing as it was saved before there was a queue.
data OutingV1 {
  details: Details,
  zone: Text,
  leaves_at: Moment,
  status: Status = :open,
  first_moved_from: time.Date? = none,
}

pub OutingV1 is store.Row

// The day that it was posted for or, if an earlier release posted it, that it had at the upgrade.
pub fn Outing.first_day(self) -> time.Date { @first_moved_from else @details.day }

// The cost that decided who goes. That's today's, unless it has been corrected.
pub fn Outing.first_cost(self) -> Amount {
  if @status is :confirmed(list) { list.first_cost else @details.cost } else { @details.cost }
}

// The status as people are shown it. An outing has lapsed if it was still open when its time came,
// and is over if it was confirmed.
pub type Stage = open | confirmed | canceled | lapsed | over

pub fn Outing.stage(self, now: Moment) -> Stage {
  match @status {
    :open => if now < @leaves_at { :open } else { :lapsed }
    :confirmed(_) => if now < @leaves_at { :confirmed } else { :over }
    :canceled => :canceled
  }
}

pub fn Outing.check_is_to_come(self, now: Moment) {
  if @status is :canceled { fail calls.invalid("This outing has been canceled.") }
  if now >= @leaves_at { fail calls.invalid("The time for this outing has passed.") }
}

pub fn Outing.check_is_open(self, now: Moment) {
  @check_is_to_come(now)
  if @status is :confirmed(_) {
    fail calls.invalid(
      "The list has been confirmed. A secretary has to reopen it before anything can change."
    )
  }
}
