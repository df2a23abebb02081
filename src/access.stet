// Who may see what. Queries and mutations get their rows from these functions.
import calls
import server/backend { Staff, User }
import server/private_rows
import server/store
import ./outing { Outing }
import ./promises { has_replied, is_right, is_saved_demand, leaves_before, saved_answer, saved_day }
import ./reply { Reply, ReplyStatus }
import ./state { State }
import ./tally { Standing, Tally, counted_yes }

// ## Outings
// Every member may see every outing.

pub fn outing(db: State, _user: User, id: Str) -> Outing { find_outing(db, id) }

// Any secretary may run any outing. Only a secretary or an admin is given a `Staff`.
pub fn outing_to_run(db: State, _staff: Staff, id: Str) -> Outing { find_outing(db, id) }

fn find_outing(db: State, id: Str) -> Outing {
  db.outings.get(id) else fail calls.not_found("There's no such outing.")
}

// These are by id, with the soonest first.
pub fn upcoming_outings(db: State, _user: User, now: Moment) -> List<(Text, Outing)> {
  claim every (id, saved) in result { identical(db.outings.row(id), some(saved)) }

  with_outings(db, upcoming_ids(db, now))
}

// These have the latest first. `cursor` is the last id on the page before, and anything else gets
// the first page. The store's own `page` would do, but privacy.stet couldn't tell what's on it.
pub fn past_outings(
  db: State,
  _user: User,
  now: Moment,
  cursor: Str,
) -> store.Page<(Text, Outing)> {
  claim every (id, saved) in result.items { identical(db.outings.row(id), some(saved)) }

  page = page_after(cursor, past_ids(db, now).reversed())
  store.Page { items: with_outings(db, page.items), next: page.next }
}

const page_size = 20

pub fn page_after(cursor: Str, ids: [Text]) -> store.Page<Text> {
  rest = if ids.find(cursor) is some(last) { ids[last + 1..] } else { ids }
  if rest.size <= page_size { return store.Page { items: rest } }
  store.Page { items: rest[..page_size], next: rest[page_size - 1] }
}

pub fn upcoming_ids(db: State, now: Moment) -> List<Text> {
  claim every id: Text {
    result.has(id) == (db.outings.row(id) is some(saved) and saved.leaves_at > now)
  }

  claim result.strictly_sorted((one, other) => leaves_before(db, one, other))

  soonest_first(db, db.outings.all_by(it => it.leaves_at).after(now).keys())
}

pub fn past_ids(db: State, now: Moment) -> List<Text> {
  claim every id: Text {
    result.has(id) == (db.outings.row(id) is some(saved) and saved.leaves_at <= now)
  }

  claim result.strictly_sorted((one, other) => leaves_before(db, one, other))

  soonest_first(db, db.outings.all_by(it => it.leaves_at).through(now).keys())
}

// The index gives this order already, but its claims leave out how it settles a tie.
fn soonest_first(db: State, ids: [Text]) -> List<Text> {
  claim every id: Text { result.has(id) == ids.has(id) }
  claim result.strictly_sorted((one, other) => leaves_before(db, one, other))

  var times = Map<Text, Moment>()
  for done, id in ids {
    invariant every other: Text { times.has(other) == ids[..done].has(other) }
    invariant every other, time in times { db.outings.row(other)?.leaves_at == time }

    times[id] = db.outings.read(id, it => it.leaves_at) else panic("its id was just listed")
  }

  times.keys().sorted_by(id => (times[id], id[..]))
}

fn with_outings(db: State, ids: [Text]) -> List<(Text, Outing)> {
  ids.map(id => (copy id, db.outings.get(id) else panic("its id was just listed")))
}

// ## Replies
// What someone can afford is their own business, so replies are private rows. main.stet lists the
// functions that may look inside one.

// Their latest, whichever day it's for.
pub fn own_reply(db: State, user: User, outing_id: Str) -> Reply? {
  // A store rule makes each member the owner of their own reply.
  claim if db.replies.row((outing_id, user.id))?.owner == user.id {
    result?.answer == saved_answer(db, outing_id, user.id)
  } else {
    result is none
  }

  stored = try db.replies.get((outing_id, user.id))
  stored.read(private_rows.read_as(user.id))
}

// This is for the member's own mail.
pub fn reply_status(db: State, member_id: Str, outing_id: Str) -> ReplyStatus {
  claim (result is :stands) == has_replied(db, outing_id, member_id)
  claim (result is :never_given) == (saved_day(db, outing_id, member_id) is none)

  outing = db.outings.get(outing_id) else return :never_given
  reply = saved_reply(db, outing_id, member_id) else return :never_given
  if reply.is_for_day_of(outing) { :stands } else { :for_another_day }
}

pub fn standing(db: State, user: User, outing_id: Str, saved: Outing) -> Standing {
  whole_tally(db, outing_id, saved).standing_of(user.id)
}

pub fn tally(db: State, _staff: Staff, outing_id: Str, saved: Outing) -> Tally {
  whole_tally(db, outing_id, saved)
}

fn whole_tally(db: State, outing_id: Str, saved: Outing) -> Tally {
  claim result.today.cost == saved.details.cost and result.today.seats == saved.details.seats
  claim result.when_decided.cost == saved.first_cost()
  claim if identical(db.outings.row(outing_id), some(saved)) {
    is_saved_demand(result.today, db, outing_id, saved)
  }

  claim every id: Text {
    result.replies.get(id) == match saved_reply(db, outing_id, id) {
      some(reply) if reply.is_for_day_of(saved) => some(reply)
      else => none
    }
  }

  claim every id: Text {
    result.to_reply_again.has(id)
      == (saved_reply(db, outing_id, id) is not none and not result.replies.has(id))
  }

  claim every id: Text {
    result.absent_when_decided.has(id) == match saved.status {
      :confirmed(list) => list.former_members.has(id)
      :open | :canceled => result.replies.has(id) and db.departures.has(id)
    }
  }

  claim every id: Text {
    result.when_decided.yeses.get(id) == counted_yes(result.replies, result.absent_when_decided, id)
  }

  claim match saved.status {
    :confirmed(list) =>
      identical(result.allotment.shares, list.shares) and result.allotment.waiting == list.waiting
    :open | :canceled => is_right(result.allotment.shares, result.allotment.waiting, result.today)
  }

  var replies = all_replies(db, outing_id)
  to_reply_again = replies.keys().filter(id => not replies[id].is_for_day_of(saved))
  replies.retain((_, reply) => reply.is_for_day_of(saved))
  absent_today = replies.keys().filter(id => db.departures.has(id))
  Tally(saved, replies, to_reply_again, absent_today)
}

fn all_replies(db: State, outing_id: Str) -> Map<Text, Reply> {
  claim every id: Text { result.get(id) == saved_reply(db, outing_id, id) }

  var replies = Map<Text, Reply>()
  for (_, id) in db.replies.all().under(outing_id).keys() {
    invariant every earlier, reply in replies { saved_reply(db, outing_id, earlier) == reply }

    replies[id] = saved_reply(db, outing_id, id) else panic("its key was just listed")
  }

  replies
}

fn saved_reply(db: State, outing_id: Str, member_id: Str) -> Reply? {
  stored = try db.replies.get((outing_id, member_id))
  stored.read(private_rows.read_as(stored.owner))
}
