// The news of one outing that one member has yet to be sent. It goes a letter at a time, oldest
// first, so that a slow letter can't be overtaken.
import json { Json }

pub type News = posted | changed | confirmed | corrected | reopened | canceled
pub News is Json

// News that's been replaced is marked, and not removed, since its letter may be on its way.
pub data Unsent { news: News, is_replaced: Bool = false }

pub data Backlog { items: List<Unsent> = [] }
