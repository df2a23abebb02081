// A member's reply to one outing, as it's saved.
import ./group { Conditions }

pub type Answer = yes(Conditions) | no

pub data Reply { answer: Answer, given_at: Moment }
