// The store's rules for a confirmed list: who is on it, what they pay and who is left off it.
import server/saved_state
import ../allotment { Demand, allot, kept_out }
import ../outing { Confirmation, Outing }
import ../promises {
  contains_every_acceptable_list, everyone_fits, is_demand_without, is_right,
  reopening_seats_only_passengers,
}
import ../queue { Front }
import ../shares { Shares }
import ../state { State }
import ./saved_replies { conditions_of, current_demand, reply_of }

pub fn check(before: State, after: State, edit tx: saved_state.Tx) {
  kept_conditions = tx.keeps_rule(
    "nobody is confirmed unless their conditions hold",
    conditions_hold(before, after),
  )
  proved require kept_conditions

  kept_days = tx.keeps_rule(
    "nobody is confirmed for a day that they didn't say yes to",
    confirmed_for_their_day(before, after),
  )
  proved require kept_days

  kept_members = tx.keeps_rule(
    "nobody is confirmed who has left the club",
    only_members_confirmed(before, after),
  )
  proved require kept_members

  kept_places = tx.keeps_rule(
    "someone who leaves the club keeps no place on a bus that hasn't left",
    leavers_hold_no_places(before, after, tx.now),
  )
  proved require kept_places

  kept_fit =
    tx.keeps_rule("the shares add up, and everyone has a seat", lists_fit_the_bus(before, after))
  proved require kept_fit

  kept_even =
    tx.keeps_rule("no two shares differ by more than a cent", shares_are_even(before, after))
  proved require kept_even

  kept_order = tx.keeps_rule(
    "seats and numbers on the waiting list go by the queue",
    seats_go_by_the_queue(before, after),
  )
  proved require kept_order

  kept_corrections = tx.keeps_rule(
    "a corrected cost keeps out nobody who could have had a seat",
    corrections_deny_no_seat(before, after),
  )
  proved require kept_corrections

  kept_front = tx.keeps_rule(
    "only the passengers of a list that's being confirmed move to the front",
    only_passengers_move_up(before, after),
  )
  proved require kept_front
}

// ## Who is on it

// This reads each passenger's saved reply, and trusts nothing that the reckoning worked out.
fn conditions_hold(before: State, after: State) -> Bool {
  after.outings.all_changes(before.outings, (outing_id, _, new_outing) => {
    :confirmed(list) = (new_outing else return true).status else return true
    list.shares.all((member_id, _) => has_agreed(after, outing_id, member_id, list.shares))
  })
}

fn has_agreed(db: State, outing_id: Str, member_id: Str, shares: Shares) -> Bool {
  conditions = conditions_of(db, outing_id, member_id) else return false
  (conditions.companion is not some(companion) or shares.has(companion))
    and (conditions.limit is not some(limit) or shares[member_id] <= limit)
}

fn confirmed_for_their_day(before: State, after: State) -> Bool {
  after.outings.all_changes(before.outings, (outing_id, _, new_outing) => {
    outing = new_outing else return true
    :confirmed(list) = outing.status else return true
    list.shares.all((member_id, _) => {
      reply = reply_of(after, outing_id, member_id) else return false
      reply.answer is :yes(_) and (reply.day else outing.first_day()) == outing.details.day
    })
  })
}

// This is tested as a list is confirmed and again at each correction, and the next as someone
// leaves. A passenger's companion is on the list too, so the two cover them as well.
fn only_members_confirmed(before: State, after: State) -> Bool {
  after.outings.all_changes(before.outings, (_, _, new_outing) => {
    :confirmed(list) = (new_outing else return true).status else return true
    list.shares.all((member_id, _) => not after.departures.has(member_id))
  })
}

fn leavers_hold_no_places(before: State, after: State, now: Moment) -> Bool {
  after.departures.all_changes(before.departures, (member_id, _, left_at) => {
    left_at is none or after.outings.all().keys().all(id => {
      outing = after.outings.get(id) else return true
      :confirmed(list) = outing.status else return true
      outing.leaves_at <= now or not list.shares.has(member_id)
    })
  })
}

// ## What they pay

fn lists_fit_the_bus(before: State, after: State) -> Bool {
  after.outings.all_changes(before.outings, (_, _, new_outing) => {
    outing = new_outing else return true
    :confirmed(list) = outing.status else return true
    list.shares.values().sum(share => share.units) == outing.details.cost.units
      and (outing.details.seats is not some(seats) or list.shares.size <= seats)
  })
}

fn shares_are_even(before: State, after: State) -> Bool {
  after.outings.all_changes(before.outings, (_, _, new_outing) => {
    :confirmed(list) = (new_outing else return true).status else return true
    list.shares.all((_, one) => list.shares.all((_, other) => one.units - 1 <= other.units))
  })
}

// ## Who is left off it, and the queue

// This goes by the queue as it was before the passengers moved to the front.
fn seats_go_by_the_queue(before: State, after: State) -> Bool {
  after.outings.all_changes(before.outings, (outing_id, old_outing, new_outing) => {
    outing = new_outing else return true
    :confirmed(list) = outing.status else return true
    if is_confirmed(old_outing) { return true }
    unmoved = Outing { ..outing, front: old_outing?.front else Front() }
    matches_the_allotment(current_demand(after, outing_id, unmoved), list)
  })
}

fn matches_the_allotment(demand: Demand, list: Confirmation) -> Bool {
  claim every saved: Demand {
    if is_demand_without([], demand, saved) and is_right(list.shares, list.waiting, saved) {
      result
    }
  }

  // With the other rules, which see to the shares, this makes the list the right one.
  claim if result {
    any right: Shares {
      is_right(right, list.waiting, demand)
        and every id: Text { right.has(id) == list.shares.has(id) }
    }
  }

  // So if everyone fits, nobody is left out who could have gone.
  claim if result and everyone_fits(demand) {
    contains_every_acceptable_list(list.shares, demand.yeses, demand.cost)
  }

  right = allot(demand)
  prove every saved: Demand {
    if is_demand_without([], demand, saved) and is_right(list.shares, list.waiting, saved) {
      list.waiting == right.waiting
        and every id: Text { list.shares.has(id) == right.shares.has(id) }
    }
  } by {
    promises.right_carries_over(list.shares, list.waiting, saved, demand)
    promises.only_one_is_right(list.shares, list.waiting, right.shares, right.waiting, demand)
  }

  list.waiting == right.waiting
    and right.shares.all((id, _) => list.shares.has(id))
    and list.shares.all((id, _) => right.shares.has(id))
}

// The rule above judges a list as it's confirmed, and this one judges it at each new cost.
fn corrections_deny_no_seat(before: State, after: State) -> Bool {
  after.outings.all_changes(before.outings, (outing_id, old_outing, new_outing) => {
    not (is_confirmed(old_outing) and is_confirmed(new_outing))
      or would_seat_only_passengers(after, outing_id)
  })
}

fn would_seat_only_passengers(db: State, outing_id: Str) -> Bool {
  claim result
    == (db.outings.row(outing_id) is some(saved)
      and reopening_seats_only_passengers(saved.details.cost, db, outing_id))

  outing = db.outings.get(outing_id) else return false
  :confirmed(list) = outing.status else return false
  kept_out(list, current_demand(db, outing_id, outing)).is_empty()
}

fn only_passengers_move_up(before: State, after: State) -> Bool {
  after.outings.all_changes(before.outings, (outing_id, old_outing, new_outing) => {
    outing = new_outing else return true
    was = old_outing?.front else Front()
    :confirmed(list) = outing.status else return outing.front == was
    if is_confirmed(old_outing) { return outing.front == was }
    list.shares.all((id, _) => outing.front.get(id)?.revision == before.revision(outing_id))
      and (was.keys() + outing.front.keys()).all(id => {
        list.shares.has(id) or outing.front.get(id) == was.get(id)
      })
  })
}

// If it was confirmed before a change and still is, `decisions_stand` in outing_rules.stet sees
// that it has the same people.
fn is_confirmed(outing: Outing?) -> Bool { outing?.status is some(:confirmed(_)) }
