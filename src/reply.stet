// A member's reply to one outing, as it's saved.
import time
import ./group { Conditions }
import ./outing { Outing }

pub type Answer = yes(Conditions) | no

// `day` is the day that it was given for. Earlier releases didn't save that, so their replies have
// none, and are for the outing's `first_day()`.
pub data Reply { answer: Answer, given_at: Moment, day: time.Date? = none }

// While the outing is on another day, a reply counts nowhere.
pub fn Reply.is_for_day_of(self, outing: Outing) -> Bool {
  (@day else outing.first_day()) == outing.details.day
}
