// The secretary confirms an outing, reopens it, cancels it or corrects its cost.
import calls { Seen }
import server/backend { Staff, Tx }
import ../share/money { Amount }
import ./access
import ./allotment { Demand }
import ./correcting { can_be_split, is_corrected, saved_share }
import ./outbox
import ./outing { Confirmation, Outing }
import ./promises {
  follows_from_replies, is_ahead, is_saved_demand, reopening_seats_only_passengers,
}
import ./queue { Front, Queue, in_order, promote }
import ./shares { Shares }
import ./state { State }

// What the secretary was looking at when she decided.
pub data Proposal { outing_id: Text, revision: Int, shares: Shares }

const has_changed =
  "The replies or the outing have changed since you looked. Check the list, and then try again."

export mutation confirm(staff: Staff, edit db: State, edit tx: Tx, seen: Seen<Proposal>) {
  // It saves the very list that she saw, and only while that's the right one.
  claim if succeeds {
    is_ready(seen.value, old db, (old tx).now) and is_confirmed_as_seen(seen.value, old db, db)
  }

  // It doesn't refuse the list that her desk shows, if that's ready.
  claim if is_ready(seen.value, old db, (old tx).now) and is_on_desk(seen.value, old db, staff) {
    succeeds
  }

  id = seen.value.outing_id
  outing = access.outing_to_run(db, staff, id)
  outing.check_is_open(tx.now)
  tally = access.tally(db, staff, id, outing)
  shares = tally.allotment.shares
  seen.check_unchanged(Proposal { outing_id: id, revision: db.revision(id), shares }, has_changed)

  if shares.is_empty() {
    fail calls.invalid("Nobody can go yet, so there's no list to confirm.")
  }

  list = Confirmation {
    shares,
    former_members: tally.absent_when_decided,
    waiting: tally.allotment.waiting,
  }

  front = move_to_front(outing.front, shares, tally.today.queue, db.revision(id))
  db.put_outing(id, Outing { ..outing, status: :confirmed(list), front })
  outbox.announce(edit db, edit tx, id, :confirmed, tally.when_decided.yeses.keys())
}

fn move_to_front(front: Front, passengers: Shares, queue: Queue, revision: Int) -> Front {
  claim every id: Text {
    if passengers.has(id) {
      result.get(id)?.revision == revision
    } else {
      result.get(id) == front.get(id)
    }
  }

  claim keeps_their_order(result, passengers, queue)

  line = in_order(passengers.keys(), queue)
  prove every id: Text { line.has(id) == passengers.has(id) }
  promote(front, line, revision)
}

spec fn keeps_their_order(front: Front, passengers: Shares, queue: Queue) -> Bool {
  every one, _ in passengers {
    every other, _ in passengers {
      front.get(one) is some(first)
        and front.get(other) is some(second)
        and (first.position < second.position) == is_ahead(one, other, queue)
    }
  }
}

spec fn is_ready(proposal: Proposal, db: State, now: Moment) -> Bool {
  Proposal { outing_id, revision, shares } = proposal
  outing = db.outings.row(outing_id) else return false
  outing.status is :open
    and now < outing.leaves_at
    and revision == db.revision(outing_id)
    and shares.size > 0
    and (outing.details.seats is not some(seats) or shares.size <= seats)
}

spec fn is_on_desk(proposal: Proposal, db: State, staff: Staff) -> Bool {
  db.outings.row(proposal.outing_id) is some(outing)
    and proposal.shares == access.tally(db, staff, proposal.outing_id, outing).allotment.shares
}

spec fn is_confirmed_as_seen(proposal: Proposal, before: State, after: State) -> Bool {
  was = before.outings.row(proposal.outing_id) else return false
  now = after.outings.row(proposal.outing_id) else return false
  now.status is :confirmed(list)
    and list.shares == proposal.shares
    and follows_from_replies(list.shares, list.waiting, before, proposal.outing_id, was)
    and (any demand: Demand {
      is_saved_demand(demand, before, proposal.outing_id, was)
        and keeps_their_order(now.front, list.shares, demand.queue)
    })
    and identical(now, Outing { ..was, status: now.status, front: now.front })
    and after.outings.differs_only_at(before.outings, proposal.outing_id)
}

// Lets members change their replies again. The old shares no longer stand.
export mutation reopen(staff: Staff, edit db: State, edit tx: Tx, seen: Seen<Proposal>) {
  outing = as_seen(db, staff, seen, tx.now)
  if outing.status is not :confirmed(_) { fail calls.invalid("This outing is already open.") }
  id = seen.value.outing_id
  db.put_outing(id, Outing { ..outing, status: :open })
  announce_reopening(staff, edit db, edit tx, id)
}

// Mails today's members who said yes.
pub fn announce_reopening(staff: Staff, edit db: State, edit tx: Tx, id: Str) {
  tally = access.tally(db, staff, id, access.outing_to_run(db, staff, id))
  outbox.announce(edit db, edit tx, id, :reopened, tally.today.yeses.keys())
}

export mutation cancel(staff: Staff, edit db: State, edit tx: Tx, seen: Seen<Proposal>) {
  outing = as_seen(db, staff, seen, tx.now)
  db.put_outing(seen.value.outing_id, Outing { ..outing, status: :canceled })
  outbox.announce(edit db, edit tx, seen.value.outing_id, :canceled, db.member_ids())
}

// Returns the outing, if it's still to come and is as the secretary saw it.
fn as_seen(db: State, staff: Staff, seen: Seen<Proposal>, now: Moment) -> Outing {
  id = seen.value.outing_id
  outing = access.outing_to_run(db, staff, id)
  outing.check_is_to_come(now)
  seen.check_unchanged(Proposal { ..seen.value, revision: db.revision(id) }, has_changed)
  outing
}

// ## Correcting the cost

// correcting.stet does the work. This stays here since a call's address has its file's name.
export mutation correct_cost(
  staff: Staff,
  edit db: State,
  edit tx: Tx,
  seen: Seen<Proposal>,
  cost: Amount,
) {
  spec outing_id = seen.value.outing_id
  spec is_in_time = is_correctable(seen.value, old db, (old tx).now)
  spec is_same_cost = (old db).outings.row(outing_id)?.details.cost == cost

  // Nobody's reply or place changes, and nobody pays more than they said that they would.
  claim identical(db, State {
    ..old db,
    outings: db.outings,
    revisions: db.revisions,
    backlogs: db.backlogs,
  })

  claim if succeeds {
    is_in_time and (is_same_cost or is_corrected(outing_id, cost, old db, db))
  }

  // The new price keeps out nobody who could have had a seat.
  claim if succeeds and not is_same_cost { reopening_seats_only_passengers(cost, db, outing_id) }

  // A refusal, or the same cost, saves nothing and mails nobody.
  claim if fails or is_same_cost { identical(db, old db) and outbox.announce never called }

  // The letters are for just those whose share changed.
  claim every outbox.announce(_, _, _, _, member_ids) returned _ {
    every member_id: Text {
      member_ids.has(member_id)
        == (saved_share(db, outing_id, member_id) != saved_share(old db, outing_id, member_id))
    }
  }

  // It's accepted if there's any way for the same passengers to split the cost, and nobody else
  // could go.
  spec is_fair = can_be_split(outing_id, cost, old db)
    and reopening_seats_only_passengers(cost, old db, outing_id)
  claim if is_in_time and (is_same_cost or is_fair) { succeeds }

  outing = as_seen(db, staff, seen, tx.now)
  correcting.apply(staff, edit db, edit tx, seen.value.outing_id, outing, cost)
}

spec fn is_correctable(proposal: Proposal, db: State, now: Moment) -> Bool {
  outing = db.outings.row(proposal.outing_id) else return false
  outing.status is :confirmed(_)
    and now < outing.leaves_at
    and proposal.revision == db.revision(proposal.outing_id)
}
