// What the club promises about a list of passengers, and the lemmas that tie the code to that.
// Nothing here is run.
import time
import server/private_rows
import ../share/money { Amount, Money }
import ./allotment { Allotment, Demand }
import ./group { Conditions, Group }
import ./outing { Outing, Status }
import ./queue { Front, Queue, Turn }
import ./reply { Answer }
import ./shares { Shares, price_each }
import ./state { State }
import ./tally { KnockOn }

// This is written from the brief, and calls none of the code that it judges.
pub spec fn is_acceptable(shares: Shares, yeses: Group, cost: Amount) -> Bool {
  conditions_hold = every id, share in shares {
    yeses.get(id) is some(conditions)
      and share >= 0
      and (conditions.companion is not some(companion) or shares.has(companion))
      and (conditions.limit is not some(limit) or share <= limit)
  }

  splits_evenly(shares, cost) and conditions_hold
}

pub spec fn splits_evenly(shares: Shares, cost: Amount) -> Bool {
  adds_up = shares.values().sum(share => share.units) == cost.units
  is_even = every _, one in shares {
    every _, other in shares { one.units <= other.units + 1 }
  }

  adds_up and is_even
}

// Everyone who is on any acceptable list is among `people`, which is a list of shares or a group.
pub spec fn contains_every_acceptable_list<V: Copy + Owned>(
  people: Map<Text, V>,
  yeses: Group,
  cost: Amount,
) -> Bool {
  every other: Shares {
    if is_acceptable(other, yeses, cost) {
      every id, _ in other { people.has(id) }
    }
  }
}

// The list that the club promises if seats are no limit. It's empty only if no list is acceptable.
pub spec fn is_fullest(shares: Shares, yeses: Group, cost: Amount) -> Bool {
  (shares.is_empty() or is_acceptable(shares, yeses, cost))
    and contains_every_acceptable_list(shares, yeses, cost)
}

// ## A bus with only so many seats

pub spec fn fits(list: Shares, demand: Demand) -> Bool {
  demand.seats is not some(seats) or list.size <= seats
}

pub spec fn everyone_fits(demand: Demand) -> Bool {
  every list: Shares {
    if is_acceptable(list, demand.yeses, demand.cost) { fits(list, demand) }
  }
}

// This person said yes, and their limit covers the price for this many, odd cent included.
pub spec fn covers_price(id: Text, head_count: Int, demand: Demand) -> Bool {
  demand.yeses.get(id) is some(conditions)
    and (conditions.limit is not some(limit) or limit.units * head_count >= demand.cost.units)
}

// It's acceptable, and has nobody whose limit is below a full bus's price.
pub spec fn suits_full_bus(list: Shares, demand: Demand) -> Bool {
  is_acceptable(list, demand.yeses, demand.cost)
    and demand.seats is some(seats)
    and every id, _ in list { covers_price(id, seats, demand) }
}

// Everyone fits once those whose limit is below a full bus's price are left out.
pub spec fn rest_fit(demand: Demand) -> Bool {
  every list: Shares {
    if suits_full_bus(list, demand) { fits(list, demand) }
  }
}

// The people on this list are a group that works. What it has them pay doesn't matter.
pub spec fn works(list: Shares, demand: Demand) -> Bool {
  fits(list, demand) and every id, _ in list {
    covers_price(id, list.size, demand)
      and (demand.yeses.get(id)?.companion is not some(companion) or list.has(companion))
  }
}

pub spec fn is_ahead(one: Text, other: Text, queue: Queue) -> Bool {
  (some(first), some(second)) = (queue.get(one), queue.get(other)) else return false
  first < second or (first == second and one < other)
}

pub spec fn is_in_order(ids: [Text], queue: Queue) -> Bool {
  every later in 0..ids.size {
    every earlier in 0..later { is_ahead(ids[earlier], ids[later], queue) }
  }
}

// No group that works, among those who go or wait, has this person and every passenger who is ahead
// of them. If that's true of all who wait, the passengers are the best group.
pub spec fn has_to_wait(id: Text, shares: Shares, waiting: [Text], demand: Demand) -> Bool {
  every other: Shares {
    if works(other, demand)
        and other.has(id)
        and (every member, _ in other { shares.has(member) or waiting.has(member) }) {
      any passenger, _ in shares {
        is_ahead(passenger, id, demand.queue) and not other.has(passenger)
      }
    }
  }
}

pub spec fn is_best(shares: Shares, waiting: [Text], demand: Demand) -> Bool {
  works(shares, demand) and is_in_order(waiting, demand.queue) and every id in waiting {
    not shares.has(id) and has_to_wait(id, shares, waiting, demand)
  }
}

// Who goes and who waits, if everyone who could go doesn't fit.
pub spec fn is_fair_on_full_bus(shares: Shares, waiting: [Text], demand: Demand) -> Bool {
  opaque

  has_all_who_remain = every id: Text {
    (shares.has(id) or waiting.has(id))
      == any list: Shares { suits_full_bus(list, demand) and list.has(id) }
  }

  has_all_who_remain
    and if rest_fit(demand) { waiting.is_empty() } else { is_best(shares, waiting, demand) }
}

// The list that the club promises, and the waiting list.
pub spec fn is_right(shares: Shares, waiting: [Text], demand: Demand) -> Bool {
  has_the_right_people = if everyone_fits(demand) {
    contains_every_acceptable_list(shares, demand.yeses, demand.cost) and waiting.is_empty()
  } else {
    is_fair_on_full_bus(shares, waiting, demand)
  }

  (shares.is_empty() or is_acceptable(shares, demand.yeses, demand.cost))
    and fits(shares, demand)
    and has_the_right_people
}

// `later` is what `demand` becomes if these people say no.
pub spec fn is_demand_without(withdrawing: [Text], later: Demand, demand: Demand) -> Bool {
  later.cost == demand.cost and later.seats == demand.seats and every id: Text {
    later.yeses.get(id) == (if withdrawing.has(id) { none } else { demand.yeses.get(id) })
      and (not later.yeses.has(id) or later.queue.get(id) == demand.queue.get(id))
  }
}

// The lists that there would be if these people said no.
pub spec fn is_right_without(
  withdrawing: [Text],
  shares: Shares,
  waiting: [Text],
  demand: Demand,
) -> Bool {
  (shares.is_empty() or is_acceptable(shares, demand.yeses, demand.cost))
    and (every id in withdrawing { not shares.has(id) })
    and every later: Demand {
      if is_demand_without(withdrawing, later, demand) { is_right(shares, waiting, later) }
    }
}

// Nobody who would get a seat is missing from this list. So if everyone fits, nobody is missing who
// is on any acceptable list.
pub spec fn contains_the_right_list(shares: Shares, demand: Demand) -> Bool {
  has_all_who_would_be_seated = every right: Allotment {
    if is_right(right.shares, right.waiting, demand) {
      every id, _ in right.shares { shares.has(id) }
    }
  }

  has_all_who_would_be_seated
    and (not everyone_fits(demand)
      or contains_every_acceptable_list(shares, demand.yeses, demand.cost))
}

// ## Figures

// The price that's shown is the largest share, and there's none for an empty list.
pub spec fn is_price_of(price: Money?, shares: Shares) -> Bool {
  largest = price else return shares.is_empty()
  (every _, share in shares { share <= largest }) and (any _, share in shares { share == largest })
}

// How many people are on one list and not the next, though they didn't withdraw.
pub spec fn dropouts(before: Shares, after: Shares, withdrawing: [Text]) -> Int {
  before.keys().count(id => not after.has(id) and not withdrawing.has(id))
}

// How many people are on the next list and not the one before.
pub spec fn newcomers(before: Shares, after: Shares) -> Int {
  after.keys().count(id => not before.has(id))
}

// `figures` says what would become of the list `shares` if this passenger said no.
pub spec fn foretells(figures: KnockOn, id: Text, shares: Shares, demand: Demand) -> Bool {
  any after: Allotment {
    is_right_without([id], after.shares, after.waiting, demand)
      and figures.others_lost == dropouts(shares, after.shares, [id])
      and figures.newly_seated == newcomers(shares, after.shares)
      and is_price_of(figures.price, after.shares)
  }
}

// ## The same, in terms of what's saved

pub spec fn saved_answer(db: State, outing_id: Str, member_id: Str) -> Answer? {
  stored = try db.replies.row((outing_id, member_id))
  stored.read(private_rows.read_as(stored.owner))?.answer
}

// The day that a member's latest reply is for. One that has no day was saved by an earlier release,
// and is for the day that the outing had then.
pub spec fn saved_day(db: State, outing_id: Str, member_id: Str) -> time.Date? {
  outing = try db.outings.row(outing_id)
  stored = try db.replies.row((outing_id, member_id))
  reply = try stored.read(private_rows.read_as(stored.owner))
  reply.day else outing.first_moved_from else outing.details.day
}

// The member has replied for the day that the outing is on now.
pub spec fn has_replied(db: State, outing_id: Str, member_id: Str) -> Bool {
  db.outings.row(outing_id) is some(outing)
    and saved_day(db, outing_id, member_id) == outing.details.day
}

// A yes counts unless it's for another day, or the member has left the club.
pub spec fn saved_yes(db: State, outing_id: Str, member_id: Str) -> Conditions? {
  if not has_replied(db, outing_id, member_id) { return none }
  if db.departures.row(member_id) is not none { return none }
  if saved_answer(db, outing_id, member_id) is some(:yes(conditions)) { conditions } else { none }
}

pub spec fn are_saved_yeses(yeses: Group, db: State, outing_id: Str) -> Bool {
  every id: Text { yeses.get(id) == saved_yes(db, outing_id, id) }
}

pub spec fn saved_turn(db: State, outing_id: Str, member_id: Str, front: Front) -> Turn? {
  stored = try db.replies.row((outing_id, member_id))
  reply = try stored.read(private_rows.read_as(stored.owner))
  reply.turn(member_id, front)
}

// `demand` has this outing's bus, and the saved yeses of current members with their turns.
pub spec fn is_saved_demand(demand: Demand, db: State, outing_id: Str, outing: Outing) -> Bool {
  demand.cost == outing.details.cost
    and demand.seats == outing.details.seats
    and are_saved_yeses(demand.yeses, db, outing_id)
    and every id, _ in demand.yeses {
      demand.queue.get(id) == saved_turn(db, outing_id, id, outing.front)
    }
}

pub spec fn follows_from_replies(
  shares: Shares,
  waiting: [Text],
  db: State,
  outing_id: Str,
  outing: Outing,
) -> Bool {
  any demand: Demand {
    is_saved_demand(demand, db, outing_id, outing) and is_right(shares, waiting, demand)
  }
}

// `demand` is what reopening this outing at `cost` would go by, without those in `absent`.
pub spec fn is_demand_on_reopening(
  demand: Demand,
  db: State,
  outing_id: Str,
  cost: Amount,
  absent: [Text],
) -> Bool {
  outing = db.outings.row(outing_id) else return false
  demand.cost == cost and demand.seats == outing.details.seats and every id: Text {
    demand.yeses.get(id) == (if absent.has(id) { none } else { saved_yes(db, outing_id, id) })
      and (not demand.yeses.has(id)
        or demand.queue.get(id) == saved_turn(db, outing_id, id, outing.front))
  }
}

// At this cost, the confirmed list has everyone who could go. That doesn't count anyone who is out
// of the club, or was when it was confirmed.
pub spec fn reopening_seats_only_passengers(cost: Amount, db: State, outing_id: Str) -> Bool {
  db.outings.row(outing_id)?.status is some(:confirmed(list)) and every demand: Demand {
    if is_demand_on_reopening(demand, db, outing_id, cost, list.former_members) {
      contains_the_right_list(list.shares, demand)
    }
  }
}

// The list that people are to be shown, and the waiting list.
pub spec fn is_list_of(shown: Allotment, db: State, outing_id: Str, outing: Outing) -> Bool {
  match outing.status {
    :confirmed(list) => identical(shown.shares, list.shares) and shown.waiting == list.waiting
    :open | :canceled => follows_from_replies(shown.shares, shown.waiting, db, outing_id, outing)
  }
}

// The order in which outings are listed. Their ids settle a tie.
pub spec fn leaves_before(db: State, one: Text, other: Text) -> Bool {
  (some(first), some(second)) = (db.outings.row(one), db.outings.row(other)) else return false
  first.leaves_at < second.leaves_at or (first.leaves_at == second.leaves_at and one < other)
}

// The member is a passenger on this outing's confirmed list, and its bus hasn't left.
pub spec fn holds_place(db: State, outing_id: Str, member_id: Str, now: Moment) -> Bool {
  outing = db.outings.row(outing_id) else return false
  outing.status is :confirmed(list) and list.shares.has(member_id) and now < outing.leaves_at
}

// The outing has been reopened if it `should` be, and is otherwise as it was.
pub spec fn is_reopened_if(should: Bool, before: State, after: State, outing_id: Str) -> Bool {
  was = before.outings.row(outing_id) else return after.outings.row(outing_id) is none
  status = if should { Status.open } else { was.status }
  identical(after.outings.row(outing_id), some(Outing { ..was, status }))
}

// ## Lemmas

// While a group has everyone from an acceptable list, a round leaves none of them out.
pub proof fn round_spares_acceptable_list(
  shares: Shares,
  going: Group,
  yeses: Group,
  cost: Amount,
) {
  require is_acceptable(shares, yeses, cost)
  require every id, _ in shares { going.has(id) }
  require every id, conditions in going { yeses.get(id) == conditions }
  claim every id, _ in shares { going[id].obstacle(going, cost) is none } by {
    if going[id].limit is some(limit) { more_people_raise_more(shares, going, limit) }
  }
}

proof fn more_people_raise_more(shares: Shares, going: Group, limit: Amount) {
  require every id, share in shares {
    going.get(id) is some(conditions) and share.units <= conditions.most_beside(limit)
  }

  claim shares.values().sum(share => share.units) <= going.values().sum(it => it.most_beside(limit))
  decreases shares.size

  if shares.size > 0 {
    id = shares.key_at(0)
    more_people_raise_more(without(shares, id), without(going, id), limit)
  }
}

spec fn without<V: Copy + Owned>(entries: Map<Text, V>, id: Text) -> Map<Text, V> {
  var rest = copy entries
  rest.swap_remove(id)
  rest
}

// In a settled group everyone would pay the even share, and enough of them would pay a cent more.
pub proof fn even_split_fits(going: Group, cost: Amount) {
  require going.size > 0
  require every _, conditions in going { conditions.obstacle(going, cost) is none }

  even = cost.units / going.size
  claim every _, conditions in going { conditions.would_pay(even) }
  claim cost.units % going.size <= going.values().count(it => it.would_pay(even + 1))

  prove every _, conditions in going {
    if conditions.limit is some(limit) {
      spare_cents = going.values().count(it => it.would_pay(limit.units + 1))
      limit.units * going.size + spare_cents >= cost.units and spare_cents < going.size
    }
  }
}

pub proof fn price_is_largest_share(shares: Shares, cost: Amount) {
  claim if shares.is_empty() or splits_evenly(shares, cost) {
    is_price_of(price_each(cost, shares.size), shares)
  }
}

// No seat stays empty while someone waits who could simply take it. `more` is the list with them.
pub proof fn no_seat_is_wasted(
  shares: Shares,
  waiting: [Text],
  demand: Demand,
  id: Text,
  more: Shares,
) {
  require is_right(shares, waiting, demand) and waiting.has(id)
  require every member: Text { more.has(member) == (shares.has(member) or member == id) }
  require demand.yeses.get(id)?.companion is not some(companion) or more.has(companion)
  require covers_price(id, more.size, demand)
  claim not fits(more, demand)

  prove is_best(shares, waiting, demand)
  prove more.size >= shares.size
  prove every member, _ in shares { covers_price(member, more.size, demand) }
  prove not works(more, demand)
}

pub proof fn fullest_decides_fit(fullest: Shares, demand: Demand) {
  require is_fullest(fullest, demand.yeses, demand.cost)
  claim everyone_fits(demand) == fits(fullest, demand)

  prove every list: Shares {
    if is_acceptable(list, demand.yeses, demand.cost) { list.size <= fullest.size }
  } by {
    pigeonhole(list.keys(), id => id, fullest.keys())
  }
}

// What's right depends only on the bus, on which lists are acceptable, and on those who are on one.
pub proof fn right_carries_over(shares: Shares, waiting: [Text], one: Demand, other: Demand) {
  require is_right(shares, waiting, one) and one.cost == other.cost and one.seats == other.seats
  require every list: Shares {
    is_acceptable(list, one.yeses, one.cost) == is_acceptable(list, other.yeses, other.cost)
  }

  require every id: Text {
    if one.yeses.has(id) and other.yeses.has(id) {
      one.yeses.get(id) == other.yeses.get(id) and one.queue.get(id) == other.queue.get(id)
    }
  }

  claim is_right(shares, waiting, other)

  prove everyone_fits(one) == everyone_fits(other)
  prove every list: Shares { suits_full_bus(list, one) == suits_full_bus(list, other) }

  if not everyone_fits(one) {
    prove every id: Text {
      if shares.has(id) or waiting.has(id) { one.yeses.has(id) and other.yeses.has(id) }
    }

    prove every list: Shares {
      if (every id, _ in list { shares.has(id) or waiting.has(id) }) {
        works(list, one) == works(list, other)
      }
    }

    prove every id in waiting {
      if has_to_wait(id, shares, waiting, one) { has_to_wait(id, shares, waiting, other) }
    }

    prove if is_in_order(waiting, one.queue) { is_in_order(waiting, other.queue) }
  }
}

// The rules leave no choice of who goes or who waits.
pub proof fn only_one_is_right(
  shares: Shares,
  waiting: [Text],
  other: Shares,
  other_waiting: [Text],
  demand: Demand,
) {
  require is_right(shares, waiting, demand) and is_right(other, other_waiting, demand)
  claim every id: Text { shares.has(id) == other.has(id) }
  claim shares.size == other.size and waiting == other_waiting

  if not everyone_fits(demand) and not rest_fit(demand) {
    prove every id: Text {
      (shares.has(id) or waiting.has(id)) == (other.has(id) or other_waiting.has(id))
    }

    disputed =
      shares.keys().filter(id => not other.has(id)) + other.keys().filter(id => not shares.has(id))
    if disputed.size > 0 {
      first = earliest(disputed, demand.queue)
      prove not (shares.has(first) and not other.has(first)) by {
        prove if not other.has(first) { has_to_wait(first, other, other_waiting, demand) }
      }

      prove not (other.has(first) and not shares.has(first)) by {
        prove if not shares.has(first) { has_to_wait(first, shares, waiting, demand) }
      }
    }

    prove every id: Text { shares.has(id) == other.has(id) }
    prove every id: Text { waiting.has(id) == other_waiting.has(id) }
    same_members_sorted(waiting, other_waiting, (a, b) => is_ahead(a, b, demand.queue))
  }
}

spec fn earliest(ids: [Text], queue: Queue) -> Text {
  require ids.size > 0
  claim ids.has(result) and every id in ids { not is_ahead(id, result, queue) }

  last = ids[ids.size - 1]
  if ids.size == 1 { return last }
  found = earliest(ids[..ids.size - 1], queue)
  if is_ahead(last, found, queue) { last } else { found }
}
