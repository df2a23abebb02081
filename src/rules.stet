// The tests that `State.rules` puts every change through. Each compares the State before a change
// with the State after it.
import server/private_rows
import ./shares { Shares }
import ./state { State }

pub fn only_own_replies(before: State, after: State, user_id: Str) -> Bool {
  after.replies.all_changes(before.replies, ((_, member_id), _, new_reply) => {
    member_id == user_id and (new_reply is not some(stored) or stored.owner == member_id)
  })
}

pub fn replies_while_open(before: State, after: State, now: Moment) -> Bool {
  after.replies.all_changes(before.replies, ((outing_id, _), _, _) => {
    before.outings.get(outing_id) is some(outing)
      and outing.status is :open
      and now < outing.leaves_at
  })
}

pub fn revisions_rise(before: State, after: State) -> Bool {
  after.replies.all_changes(before.replies, ((id, _), _, _) => has_risen(before, after, id))
    and after.outings.all_changes(before.outings, (id, _, _) => has_risen(before, after, id))
    and after.revisions.all_changes(before.revisions, (id, _, _) => has_risen(before, after, id))
}

fn has_risen(before: State, after: State, outing_id: Str) -> Bool {
  after.revision(outing_id) > before.revision(outing_id)
}

// This reads each passenger's saved reply, and trusts nothing that the reckoning worked out.
pub fn conditions_hold(before: State, after: State) -> Bool {
  after.outings.all_changes(before.outings, (outing_id, _, new_outing) => {
    :confirmed(list) = (new_outing else return true).status else return true
    list.shares.all((member_id, _) => has_agreed(after, outing_id, member_id, list.shares))
  })
}

fn has_agreed(db: State, outing_id: Str, member_id: Str, shares: Shares) -> Bool {
  stored = db.replies.get((outing_id, member_id)) else return false
  reply = stored.read(private_rows.read_as(stored.owner)) else return false
  :yes(conditions) = reply.answer else return false
  (conditions.companion is not some(companion) or shares.has(companion))
    and (conditions.limit is not some(limit) or shares[member_id] <= limit)
}

pub fn lists_fit_the_bus(before: State, after: State) -> Bool {
  after.outings.all_changes(before.outings, (_, _, new_outing) => {
    outing = new_outing else return true
    :confirmed(list) = outing.status else return true
    list.shares.values().sum(share => share.units) == outing.details.cost.units
      and (outing.details.seats is not some(seats) or list.shares.size <= seats)
  })
}

// All that can happen to a confirmed outing is that it stops being confirmed.
pub fn decisions_stand(before: State, after: State) -> Bool {
  after.outings.all_changes(before.outings, (_, old_outing, new_outing) => {
    was = old_outing else return true
    now = new_outing else return false
    match was.status {
      :open => true
      :confirmed(_) => now.status is not :confirmed(_) and now.details == was.details
      :canceled => false
    }
  })
}
