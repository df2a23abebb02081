// A member's reply to one outing, as it's saved.
import time
import ./group { Conditions }

pub type Answer = yes(Conditions) | no

// `day` is the day that it was given for. Earlier releases didn't save that, so their replies have
// none, and are for the outing's `first_day()`.
pub data Reply { answer: Answer, given_at: Moment, day: time.Date? = none }
