// A correction splits a new cost among a confirmed outing's passengers, and it stays confirmed.
// The page calls `deciding.correct_cost`, whose claims use the spec functions at the end.
import calls
import server/backend { Staff, Tx }
import ../share/money { Amount, Money, dollars }
import ./access
import ./account { name_of }
import ./allotment { Demand, kept_out }
import ./group { Group }
import ./outbox
import ./outing { Confirmation, Details, Outing }
import ./promises { are_saved_yeses, is_acceptable }
import ./shares { Shares, split }
import ./state { State }

// `outing` is the one that's saved under `id`, and is still to come.
pub fn apply(staff: Staff, edit db: State, edit tx: Tx, id: Text, outing: Outing, cost: Amount) {
  :confirmed(list) = outing.status
    else fail calls.invalid("This outing isn't confirmed, so change its cost with Edit.")

  if cost == outing.details.cost { return }
  if list.shares.is_empty() or (outing.details.seats is some(seats) and list.shares.size > seats) {
    panic("no release has confirmed an empty or an overfull bus")
  }

  demand = Demand { ..access.tally(db, staff, id, outing).today, cost }
  shares = split_again(db, list.shares, demand.yeses, cost)
  missing = kept_out(list, demand)
  if not missing.is_empty() {
    fail calls.invalid(
      "At {dollars(cost)}, {names_of(db, missing)} would get a seat. To use that cost, press Reopen, edit the cost and confirm again."
    )
  }

  db.put_outing(id, Outing {
    ..outing,
    details: Details { ..outing.details, cost },
    status: :confirmed(Confirmation { ..list, shares, first_cost: outing.first_cost() }),
  })

  affected = shares.keys().filter(member_id => shares.get(member_id) != list.shares.get(member_id))
  outbox.announce(edit db, edit tx, id, :corrected, affected)
}

// Nobody can be dropped, so this refuses unless every passenger's conditions hold at the new cost.
// `yeses` are those of today's members.
fn split_again(db: State, passengers: Shares, yeses: Group, cost: Amount) -> Shares {
  proved require not passengers.is_empty()
  claim if succeeds {
    are_same_people(result, passengers)
      and result.size == passengers.size
      and is_acceptable(result, yeses, cost)
  }

  claim every other: Shares {
    if are_same_people(other, passengers) and is_acceptable(other, yeses, cost) { succeeds }
  }

  // Only an earlier release could have left someone on the list as they were removed.
  if passengers.keys().first_where(id => not yeses.has(id)) is some(leaver) {
    fail calls.invalid(
      "{name_of(db, leaver)} has left the club, so reopen the list to change its cost."
    )
  }

  going = yeses.filter((id, _) => passengers.has(id))
  prove every id: Text {
    going.get(id) == if passengers.has(id) { yeses.get(id) } else { none }
  }

  prove every other: Shares {
    if are_same_people(other, passengers) and is_acceptable(other, yeses, cost) {
      every _, conditions in going { conditions.obstacle(going, cost) is none }
    }
  } by {
    promises.round_spares_acceptable_list(other, going, yeses, cost)
  }

  unwilling = going.filter((_, conditions) => conditions.obstacle(going, cost) is not none)
  if not unwilling.is_empty() {
    names = names_of(db, unwilling.keys())
    fail calls.invalid(
      "At {dollars(cost)}, a share would be over the limit set by {names}. To charge that much, reopen the list and edit the cost."
    )
  }

  split(going, cost)
}

fn names_of(db: State, ids: [Text]) -> Text { ids.map(id => name_of(db, id)).sorted().join(", ") }

// ## What a correction is proved to do

spec fn are_same_people(one: Shares, other: Shares) -> Bool {
  every id: Text { one.has(id) == other.has(id) }
}

pub spec fn saved_share(db: State, outing_id: Text, member_id: Text) -> Money? {
  :confirmed(list) = (try db.outings.row(outing_id)).status else return none
  list.shares.get(member_id)
}

pub spec fn can_be_split(id: Text, cost: Amount, db: State) -> Bool {
  db.outings.row(id)?.status is some(:confirmed(list)) and any yeses: Group {
    are_saved_yeses(yeses, db, id) and any shares: Shares {
      are_same_people(shares, list.shares) and is_acceptable(shares, yeses, cost)
    }
  }
}

pub spec fn is_corrected(id: Text, cost: Amount, before: State, after: State) -> Bool {
  was = before.outings.row(id) else return false
  now = after.outings.row(id) else return false
  (:confirmed(first), :confirmed(list)) = (was.status, now.status) else return false
  identical(now, Outing { ..was, details: Details { ..was.details, cost }, status: now.status })
    and are_same_people(list.shares, first.shares)
    and list.waiting == first.waiting
    and (any yeses: Group {
      are_saved_yeses(yeses, before, id) and is_acceptable(list.shares, yeses, cost)
    })
    and after.outings.differs_only_at(before.outings, id)
}
