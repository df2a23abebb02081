// The news of one outing that one member has yet to be sent. It goes a letter at a time, oldest
// first, so that a slow letter can't be overtaken.
import json { Json }

pub type News = posted | changed | confirmed | corrected | reopened | canceled
pub News is Json

// News that's been replaced is marked, and not removed, since its letter may be on its way.
pub data Unsent { news: News, is_replaced: Bool = false }

pub data Backlog { items: List<Unsent> = [] }

pub fn Backlog.add(edit self, news: News) {
  // A correction needn't change every share, so it's replaced for one member at a time.
  if news is :confirmed | :corrected { @mark_replaced(:corrected) }
  @items.push(Unsent { news })
}

pub fn Backlog.mark_replaced(edit self, news: News) {
  for edit item in @items {
    if item.news == news { item.is_replaced = true }
  }
}

// The member was told of a confirmed list, and has yet to hear that it was reopened. They're in no
// later confirmation, so no other letter will put them right.
pub fn Backlog.owes_reopening(self) -> Bool {
  decisions = @items.map(item => item.news).filter(news => news is :confirmed | :reopened)
  decisions.first() is some(:reopened) and decisions.last() is some(:reopened)
}
