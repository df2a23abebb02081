// The tests that `State.rules` puts every change through. Each compares the State before a change
// with the State after it.
import server/private_rows
import ./allotment { Demand, allot, kept_out }
import ./group { Conditions, Group }
import ./outing { Confirmation, Details, Outing }
import ./promises {
  are_saved_yeses, everyone_fits, is_demand_without, is_right, is_saved_demand,
  reopening_seats_only_passengers, contains_every_acceptable_list,
}
import ./queue { Front, Queue }
import ./reply { Reply }
import ./shares { Shares }
import ./state { State }

// A companion is chosen by name and saved by id, so renaming someone would change others' replies.
pub fn only_own_renames(before: State, after: State, user_id: Str) -> Bool {
  after.names.all_changes(before.names, (member_id, was, now) => {
    member_id == user_id or was is none or now is none
  })
}

pub fn names_differ(before: State, after: State) -> Bool {
  after.names.all_changes(before.names, (member_id, _, new_name) => {
    new_name is not some(name) or not after.is_anothers_name(member_id, name)
  })
}

pub fn only_own_replies(before: State, after: State, user_id: Str) -> Bool {
  after.replies.all_changes(before.replies, ((_, member_id), _, new_reply) => {
    member_id == user_id and (new_reply is not some(stored) or stored.owner == member_id)
  })
}

pub fn replies_while_open(before: State, after: State, now: Moment) -> Bool {
  after.replies.all_changes(before.replies, ((outing_id, _), _, _) => {
    before.outings.get(outing_id) is some(outing)
      and outing.status is :open
      and now < outing.leaves_at
  })
}

pub fn replies_are_dated(before: State, after: State) -> Bool {
  after.replies.all_changes(before.replies, ((outing_id, member_id), _, _) => {
    reply = reply_of(after, outing_id, member_id) else return true
    before.outings.get(outing_id) is some(outing) and reply.day == outing.details.day
  })
}

// The replies that have no day of their own are for this one.
pub fn first_days_stand(before: State, after: State) -> Bool {
  after.outings.all_changes(before.outings, (_, old_outing, new_outing) => {
    (some(was), some(now)) = (old_outing, new_outing) else return true
    now.first_day() == was.first_day()
  })
}

// A revision only rises, so a yes that has the newest is behind all the others.
pub fn yeses_queue_fairly(before: State, after: State) -> Bool {
  after.replies.all_changes(before.replies, ((outing_id, member_id), _, _) => {
    reply = reply_of(after, outing_id, member_id) else return true
    if reply.answer is :no { return true }
    outing = before.outings.get(outing_id) else return false
    was_own = before.replies.get((outing_id, member_id))?.owner == member_id
    match reply_of(before, outing_id, member_id) {
      some(last) if was_own and last.answer is :yes(_) and last.is_for_day_of(outing) =>
        reply.arrival() == last.arrival()
      else => reply.arrival().revision == after.revision(outing_id)
    }
  })
}

pub fn only_passengers_move_up(before: State, after: State) -> Bool {
  after.outings.all_changes(before.outings, (outing_id, old_outing, new_outing) => {
    outing = new_outing else return true
    was = old_outing?.front else Front()
    :confirmed(list) = outing.status else return outing.front == was
    if is_confirmed(old_outing) { return outing.front == was }
    list.shares.all((id, _) => outing.front.get(id)?.revision == before.revision(outing_id))
      and (was.keys() + outing.front.keys()).all(id => {
        list.shares.has(id) or outing.front.get(id) == was.get(id)
      })
  })
}

// If it was confirmed before a change and still is, `decisions_stand` sees that it has the same
// people.
fn is_confirmed(outing: Outing?) -> Bool { outing?.status is some(:confirmed(_)) }

pub fn revisions_rise(before: State, after: State) -> Bool {
  after.replies.all_changes(before.replies, ((id, _), _, _) => has_risen(before, after, id))
    and after.outings.all_changes(before.outings, (id, _, _) => has_risen(before, after, id))
    and after.revisions.all_changes(before.revisions, (id, _, _) => has_risen(before, after, id))
}

pub fn departures_raise_revisions(before: State, after: State) -> Bool {
  after.departures.all_changes(before.departures, (member_id, was, now) => {
    (was is none) == (now is none) or after.outings.all().keys().all(id => {
      is_affected =
        after.outings.get(id)?.status is some(:open) and after.replies.has((id, member_id))
      not is_affected or has_risen(before, after, id)
    })
  })
}

fn has_risen(before: State, after: State, outing_id: Str) -> Bool {
  after.revision(outing_id) > before.revision(outing_id)
}

// This reads each passenger's saved reply, and trusts nothing that the reckoning worked out.
pub fn conditions_hold(before: State, after: State) -> Bool {
  after.outings.all_changes(before.outings, (outing_id, _, new_outing) => {
    :confirmed(list) = (new_outing else return true).status else return true
    list.shares.all((member_id, _) => has_agreed(after, outing_id, member_id, list.shares))
  })
}

pub fn confirmed_for_their_day(before: State, after: State) -> Bool {
  after.outings.all_changes(before.outings, (outing_id, _, new_outing) => {
    outing = new_outing else return true
    :confirmed(list) = outing.status else return true
    list.shares.all((member_id, _) => {
      reply = reply_of(after, outing_id, member_id) else return false
      reply.answer is :yes(_) and (reply.day else outing.first_day()) == outing.details.day
    })
  })
}

fn reply_of(db: State, outing_id: Str, member_id: Str) -> Reply? {
  stored = try db.replies.get((outing_id, member_id))
  stored.read(private_rows.read_as(stored.owner))
}

// Returns none unless the member said yes.
fn conditions_of(db: State, outing_id: Str, member_id: Str) -> Conditions? {
  reply = try reply_of(db, outing_id, member_id)
  if reply.answer is :yes(conditions) { conditions } else { none }
}

fn has_agreed(db: State, outing_id: Str, member_id: Str, shares: Shares) -> Bool {
  conditions = conditions_of(db, outing_id, member_id) else return false
  (conditions.companion is not some(companion) or shares.has(companion))
    and (conditions.limit is not some(limit) or shares[member_id] <= limit)
}

pub fn lists_fit_the_bus(before: State, after: State) -> Bool {
  after.outings.all_changes(before.outings, (_, _, new_outing) => {
    outing = new_outing else return true
    :confirmed(list) = outing.status else return true
    list.shares.values().sum(share => share.units) == outing.details.cost.units
      and (outing.details.seats is not some(seats) or list.shares.size <= seats)
  })
}

pub fn shares_are_even(before: State, after: State) -> Bool {
  after.outings.all_changes(before.outings, (_, _, new_outing) => {
    :confirmed(list) = (new_outing else return true).status else return true
    list.shares.all((_, one) => list.shares.all((_, other) => one.units - 1 <= other.units))
  })
}

// This is tested as a list is confirmed, and the next as someone leaves. A passenger's companion is
// on the list too, so the two cover them as well.
pub fn only_members_confirmed(before: State, after: State) -> Bool {
  after.outings.all_changes(before.outings, (_, _, new_outing) => {
    :confirmed(list) = (new_outing else return true).status else return true
    list.shares.all((member_id, _) => not after.departures.has(member_id))
  })
}

pub fn leavers_hold_no_places(before: State, after: State, now: Moment) -> Bool {
  after.departures.all_changes(before.departures, (member_id, _, left_at) => {
    left_at is none or after.outings.all().keys().all(id => {
      outing = after.outings.get(id) else return true
      :confirmed(list) = outing.status else return true
      outing.leaves_at <= now or not list.shares.has(member_id)
    })
  })
}

// This goes by the queue as it was before the passengers moved to the front.
pub fn seats_go_by_the_queue(before: State, after: State) -> Bool {
  after.outings.all_changes(before.outings, (outing_id, old_outing, new_outing) => {
    outing = new_outing else return true
    :confirmed(list) = outing.status else return true
    if is_confirmed(old_outing) { return true }
    unmoved = Outing { ..outing, front: old_outing?.front else Front() }
    matches_the_allotment(current_demand(after, outing_id, unmoved), list)
  })
}

fn matches_the_allotment(demand: Demand, list: Confirmation) -> Bool {
  claim every saved: Demand {
    if is_demand_without([], demand, saved) and is_right(list.shares, list.waiting, saved) {
      result
    }
  }

  // With the other rules, which see to the shares, this makes the list the right one.
  claim if result {
    any right: Shares {
      is_right(right, list.waiting, demand)
        and every id: Text { right.has(id) == list.shares.has(id) }
    }
  }

  // So if everyone fits, nobody is left out who could have gone.
  claim if result and everyone_fits(demand) {
    contains_every_acceptable_list(list.shares, demand.yeses, demand.cost)
  }

  right = allot(demand)
  prove every saved: Demand {
    if is_demand_without([], demand, saved) and is_right(list.shares, list.waiting, saved) {
      list.waiting == right.waiting
        and every id: Text { list.shares.has(id) == right.shares.has(id) }
    }
  } by {
    promises.right_carries_over(list.shares, list.waiting, saved, demand)
    promises.only_one_is_right(list.shares, list.waiting, right.shares, right.waiting, demand)
  }

  list.waiting == right.waiting
    and right.shares.all((id, _) => list.shares.has(id))
    and list.shares.all((id, _) => right.shares.has(id))
}

// The rule above judges a list as it's confirmed, and this one judges it at each new cost.
pub fn corrections_deny_no_seat(before: State, after: State) -> Bool {
  after.outings.all_changes(before.outings, (outing_id, old_outing, new_outing) => {
    not (is_confirmed(old_outing) and is_confirmed(new_outing))
      or would_seat_only_passengers(after, outing_id)
  })
}

fn would_seat_only_passengers(db: State, outing_id: Str) -> Bool {
  claim result
    == (db.outings.row(outing_id) is some(saved)
      and reopening_seats_only_passengers(saved.details.cost, db, outing_id))

  outing = db.outings.get(outing_id) else return false
  :confirmed(list) = outing.status else return false
  kept_out(list, current_demand(db, outing_id, outing)).is_empty()
}

fn current_demand(db: State, outing_id: Str, outing: Outing) -> Demand {
  claim is_saved_demand(result, db, outing_id, outing)

  yeses = current_yeses(db, outing_id)
  var queue = Queue()
  for id, _ in yeses {
    reply = reply_of(db, outing_id, id) else panic("their yes was just read")
    queue[id] = reply.turn(id, outing.front)
  }

  Demand { yeses, queue, cost: outing.details.cost, seats: outing.details.seats }
}

fn current_yeses(db: State, outing_id: Str) -> Group {
  claim are_saved_yeses(result, db, outing_id)

  outing = db.outings.get(outing_id) else return Group()
  var yeses = Group()
  for (_, id) in db.replies.all().under(outing_id).keys() {
    if reply_of(db, outing_id, id) is some(reply)
        and reply.answer is :yes(conditions)
        and reply.is_for_day_of(outing)
        and not db.departures.has(id) {
      yeses[id] = conditions
    }
  }

  yeses
}

// All that can happen to a confirmed outing is that its cost is corrected, or that it stops being
// confirmed.
pub fn decisions_stand(before: State, after: State) -> Bool {
  after.outings.all_changes(before.outings, (_, old_outing, new_outing) => {
    was = old_outing else return true
    now = new_outing else return false
    match was.status {
      :open => true
      :confirmed(list) => match now.status {
        :confirmed(corrected) =>
          has_only_a_new_cost(was, now) and has_only_new_shares(list, corrected)
        :open | :canceled => now.details == was.details
      }
      :canceled => false
    }
  })
}

fn has_only_a_new_cost(was: Outing, now: Outing) -> Bool {
  details = Details { ..was.details, cost: now.details.cost }
  details != was.details
    and now == Outing { ..was, details, status: now.status }
    and now.first_cost() == was.first_cost()
}

fn has_only_new_shares(was: Confirmation, now: Confirmation) -> Bool {
  now.waiting == was.waiting
    and now.former_members == was.former_members
    and was.shares.all((id, _) => now.shares.has(id))
    and now.shares.all((id, _) => was.shares.has(id))
}

pub fn the_past_stands(before: State, after: State, now: Moment) -> Bool {
  after.outings.all_old_rows(before.outings, outing => now < outing.leaves_at)
}

pub fn news_keeps_its_order(before: State, after: State) -> Bool {
  after.backlogs.all_changes(before.backlogs, (_, old_backlog, new_backlog) => {
    (some(earlier), some(later)) = (old_backlog, new_backlog) else return true
    (was, now) = (earlier.items.map(it => it.news), later.items.map(it => it.news))
    if now.size >= was.size { now[..was.size] == was } else { was[was.size - now.size..] == now }
  })
}
