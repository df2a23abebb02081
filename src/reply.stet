// A member's reply to one outing, as it's saved.
import time
import ./group { Conditions }
import ./outing { Outing }
import ./queue { Arrival, Front, Turn }

pub type Answer = yes(Conditions) | no

// `day` is the day that it was given for. Earlier releases didn't save that, so their replies have
// none, and are for the outing's `first_day()`. Nor do they have `joined`, so ask `arrival()`.
pub data Reply { answer: Answer, given_at: Moment, day: time.Date? = none, joined: Arrival? = none }

// Whether a member's latest reply, yes or no, is for the day that the outing is on.
pub type ReplyStatus = never_given | stands | for_another_day

// While the outing is on another day, a reply counts nowhere.
pub fn Reply.is_for_day_of(self, outing: Outing) -> Bool {
  (@day else outing.first_day()) == outing.details.day
}

pub fn Reply.arrival(self) -> Arrival { @joined else Arrival { revision: 0, at: @given_at } }

// `member_id` is whose reply this is.
pub fn Reply.turn(self, member_id: Str, front: Front) -> Turn {
  @arrival().turn(front.get(member_id))
}
