// The store's rules for who changes a reply and when, which day it's for, and its place in line.
import server/saved_state
import ../state { State }
import ./saved_replies { reply_of }

pub fn check(before: State, after: State, edit tx: saved_state.Tx) {
  kept_only_own = tx.keeps_rule(
    "only a member can give or change their own reply",
    only_own_replies(before, after, tx.user_id),
  )
  proved require kept_only_own

  kept_in_time = tx.keeps_rule(
    "replies change only while an outing is open",
    replies_while_open(before, after, tx.now),
  )
  proved require kept_in_time

  kept_dated = tx.keeps_rule(
    "a reply is for the day that the outing has as it's given",
    replies_are_dated(before, after),
  )
  proved require kept_dated

  kept_first_days = tx.keeps_rule(
    "moving an outing doesn't take an undated reply with it",
    first_days_stand(before, after),
  )
  proved require kept_first_days

  kept_arrivals = tx.keeps_rule(
    "a changed yes keeps its place in the queue, and any other joins the back",
    yeses_queue_fairly(before, after),
  )
  proved require kept_arrivals
}

fn only_own_replies(before: State, after: State, user_id: Str) -> Bool {
  after.replies.all_changes(before.replies, ((_, member_id), _, new_reply) => {
    member_id == user_id and (new_reply is not some(stored) or stored.owner == member_id)
  })
}

fn replies_while_open(before: State, after: State, now: Moment) -> Bool {
  after.replies.all_changes(before.replies, ((outing_id, _), _, _) => {
    before.outings.get(outing_id) is some(outing)
      and outing.status is :open
      and now < outing.leaves_at
  })
}

fn replies_are_dated(before: State, after: State) -> Bool {
  after.replies.all_changes(before.replies, ((outing_id, member_id), _, _) => {
    reply = reply_of(after, outing_id, member_id) else return true
    before.outings.get(outing_id) is some(outing) and reply.day == outing.details.day
  })
}

// The replies that have no day of their own are for this one.
fn first_days_stand(before: State, after: State) -> Bool {
  after.outings.all_changes(before.outings, (_, old_outing, new_outing) => {
    (some(was), some(now)) = (old_outing, new_outing) else return true
    now.first_day() == was.first_day()
  })
}

// A revision only rises, so a yes that has the newest is behind all the others.
fn yeses_queue_fairly(before: State, after: State) -> Bool {
  after.replies.all_changes(before.replies, ((outing_id, member_id), _, _) => {
    reply = reply_of(after, outing_id, member_id) else return true
    if reply.answer is :no { return true }
    outing = before.outings.get(outing_id) else return false
    was_own = before.replies.get((outing_id, member_id))?.owner == member_id
    match reply_of(before, outing_id, member_id) {
      some(last) if was_own and last.answer is :yes(_) and last.is_for_day_of(outing) =>
        reply.arrival() == last.arrival()
      else => reply.arrival().revision == after.revision(outing_id)
    }
  })
}
