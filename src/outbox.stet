// Queues the news of an outing for members, since few of them will keep checking the page.
// delivery.stet sends it from here.
import json { Json }
import server/backend { Tx }
import server/jobs
import ./backlog { Backlog, News, Unsent }
import ./dropping
import ./state { State }

// Each backlog has exactly one of these jobs, which sends its next letter.
pub data Delivery { outing_id: Text, member_id: Text }
pub Delivery is Json { is_saved = true }

pub data Deliveries {}

pub Deliveries is jobs.Queue {
  name = "deliveries"
  Value = Delivery
}

// Call this in the change that makes the news, so that a crash can't lose the letters.
pub fn announce(edit db: State, edit tx: Tx, outing_id: Str, news: News, member_ids: [Text]) {
  claim identical(db, State { ..old db, backlogs: db.backlogs })

  dropping.replace_for_everyone(edit db, outing_id, news)
  for member_id in member_ids { enqueue(edit db, edit tx, outing_id, member_id, news) }
}

pub fn enqueue(edit db: State, edit tx: Tx, outing_id: Str, member_id: Str, news: News) {
  if db.backlogs.has((outing_id, member_id)) {
    // The relay may be back, and then this news shouldn't have to wait for the next try.
    Deliveries {}.retry_now_for(edit tx, member_id)
  } else {
    Deliveries {}.add(edit tx, member_id, Delivery { outing_id, member_id })
  }

  var unsent = db.backlogs.get((outing_id, member_id)) else Backlog {}
  dropping.replace_for_member(edit unsent, news)
  unsent.items.push(Unsent { news })
  db.backlogs.put((outing_id, member_id), unsent)
}

// Any news that came while the letter was on its way is behind these items, so it's kept.
pub fn strike_off(edit db: State, edit tx: Tx, delivery: Delivery, count: Size) {
  key = (copy delivery.outing_id, copy delivery.member_id)
  unsent = db.backlogs.get(key) else panic("a backlog lasts as long as its job")
  if count == unsent.items.size {
    db.backlogs.remove(key)
  } else {
    db.backlogs.put(key, Backlog { items: unsent.items[count..] })
    Deliveries {}.add(edit tx, delivery.member_id, delivery)
  }
}
