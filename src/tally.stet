// One outing's replies, and what they come to. This holds everyone's conditions, so only
// access.stet makes one, and it gives a member just their own `Standing`.
import ../share/money { Amount, Money }
import ./allotment { Allotment, Demand, allot, allot_without }
import ./group { Conditions, Group, Obstacle }
import ./outing { Confirmation, Seats }
import ./promises {
  dropouts, newcomers, foretells, is_price_of, is_right, is_right_without, splits_evenly,
}
import ./queue { Front, Queue }
import ./reply { Reply }
import ./shares { Shares, price_each }

pub type Tally {
  // The replies for the day that the outing is on, and the ids of those who replied for another.
  pub readonly replies: Map<Text, Reply>,
  pub readonly to_reply_again: List<Text>,

  // Once a list is confirmed, these three stay as they were then.
  pub readonly former_members: List<Text>,
  pub readonly yeses: Group,
  pub readonly reckoning: Allotment,

  // The cost that decided who goes, and the one that the reckoning's rounds go by. Both are today's
  // unless it has been corrected.
  pub readonly first_cost: Amount,
  pub readonly rounds_cost: Amount,

  // This has the yeses of today's members. Previews use those, since nobody can withdraw from a
  // confirmed list until it's reopened, and then it's those that count.
  pub readonly current: Demand,
}

// Where one member stands. Someone who is going has a share to pay, and those who are waiting are
// numbered from 1. The reply of someone who has left the club isn't counted. Someone whose reply is
// for another day has to reply again.
pub type Place =
  | not_replied
  | to_reply_again
  | declined
  | going(Money)
  | waiting(Int)
  | left_out(Obstacle)
  | not_counted

// What one person's withdrawal would do. There's no price if nobody would be left.
pub data KnockOn { others_lost: Int, newly_seated: Int, price: Money? }

// All that one member may know of a tally. `going` and `named_by` are ids, which are sorted so that
// their order tells nothing.
pub data Standing {
  going: List<Text>,
  price: Money?,
  place: Place,
  named_by: List<Text>,
  knock_on: KnockOn?,
}

// `departed` is those who have replied and aren't in the club today.
pub fn Tally.new(
  cost: Amount,
  seats: Seats?,
  take replies: Map<Text, Reply>,
  take to_reply_again: List<Text>,
  take departed: List<Text>,
  front: Front,
  confirmation: Confirmation?,
) -> Tally {
  claim result.current.cost == cost and result.current.seats == seats
  claim result.first_cost == (confirmation?.first_cost else cost)
  claim identical(result.replies, replies)
  claim every id, reply in replies { result.current.queue.get(id) == reply.turn(id, front) }
  claim result.to_reply_again == to_reply_again
  claim every id: Text {
    result.current.yeses.get(id) == counted_yes(replies, departed, id)
  }

  claim every id: Text {
    result.yeses.get(id) == counted_yes(replies, result.former_members, id)
  }

  claim if confirmation is some(list) {
    result.former_members == list.former_members
      and identical(result.reckoning.shares, list.shares)
      and result.reckoning.waiting == list.waiting
  } else {
    result.former_members == departed
      and is_right(result.reckoning.shares, result.reckoning.waiting, result.current)
  }

  queue = turns_of(replies, front)
  current = Demand { yeses: count_yeses(replies, departed), queue, cost, seats }
  former_members = confirmation?.former_members else departed
  yeses = count_yeses(replies, former_members)
  var reckoning = allot(if confirmation is none { current } else { Demand { ..current, yeses } })
  first_cost = confirmation?.first_cost else cost
  var rounds_cost = cost

  if confirmation is some(list) {
    // The rounds have to explain this list, and a corrected cost may lead to another.
    if first_cost != cost and not has_same_people(reckoning, list) {
      rounds_cost = first_cost
      reckoning = allot(Demand { ..current, yeses, cost: first_cost })
    }

    // What people were told stands, even if a later release would work it out differently.
    reckoning.shares = list.shares
    reckoning.waiting = list.waiting
  }

  Tally {
    replies,
    to_reply_again,
    former_members,
    yeses,
    reckoning,
    first_cost,
    rounds_cost,
    current,
  }
}

fn has_same_people(reckoning: Allotment, list: Confirmation) -> Bool {
  reckoning.shares.keys().sorted() == list.shares.keys().sorted()
    and reckoning.waiting == list.waiting
}

fn turns_of(replies: Map<Text, Reply>, front: Front) -> Queue {
  claim every id, reply in replies { result.get(id) == reply.turn(id, front) }

  var queue = Queue()
  for id, reply in replies {
    invariant every other, it in replies {
      _rest.has(other) or queue.get(other) == it.turn(other, front)
    }

    queue[id] = reply.turn(id, front)
  }

  queue
}

fn count_yeses(replies: Map<Text, Reply>, former_members: [Text]) -> Group {
  // Each member's yes is counted, with the conditions that they gave, and nothing else is.
  claim every id: Text { result.get(id) == counted_yes(replies, former_members, id) }

  var yeses = Group()
  for id, reply in replies {
    invariant every other: Text {
      yeses.get(other)
        == if _rest.has(other) { none } else { counted_yes(replies, former_members, other) }
    }

    if reply.answer is :yes(conditions) and not former_members.has(id) { yeses[id] = conditions }
  }

  yeses
}

pub spec fn counted_yes(
  replies: Map<Text, Reply>,
  former_members: [Text],
  id: Text,
) -> Conditions? {
  if replies.get(id)?.answer is some(:yes(conditions)) and not former_members.has(id) {
    conditions
  } else {
    none
  }
}

pub fn Tally.price(self) -> Money? {
  claim if @reckoning.shares.is_empty() or splits_evenly(@reckoning.shares, @current.cost) {
    is_price_of(result, @reckoning.shares)
  }

  proof promises.price_is_largest_share(@reckoning.shares, @current.cost)
  price_each(@current.cost, @reckoning.shares.size)
}

pub fn Tally.place_of(self, id: Str) -> Place {
  if @reckoning.shares.get(id) is some(share) { return :going(share) }
  if @reckoning.waiting.find(id) is some(ahead) { return :waiting(ahead + 1) }
  if @yeses.get(id) is some(conditions) { return :left_out(@reason_for(conditions)) }
  if @former_members.has(id) { return :not_counted }
  if @to_reply_again.has(id) { return :to_reply_again }
  if @replies.has(id) { :declined } else { :not_replied }
}

// Says why someone isn't going, from just the list and their own conditions. The round that left
// them out would give away whether their companion had said yes.
fn Tally.reason_for(self, conditions: Conditions) -> Obstacle {
  if @current.seats is some(seats) and not conditions.can_share(@first_cost, seats) {
    return :price
  }

  limit = conditions.limit else return :companion
  companion = conditions.companion else return :price
  if @reckoning.shares.has(companion) { return :price }

  // If the two of them joining wouldn't be enough, say so, or each might wait for the other.
  if limit.units * (@reckoning.shares.size + 2) < @first_cost.units { :price } else { :companion }
}

pub fn Tally.without(self, withdrawing: [Text]) -> Allotment {
  claim is_right_without(withdrawing, result.shares, result.waiting, @current)

  allot_without(withdrawing, @current)
}

// Today's passengers who would lose their places, though they didn't withdraw.
pub fn Tally.losing(self, withdrawing: [Text], after: Shares) -> List<Text> {
  claim result.size == dropouts(@reckoning.shares, after, withdrawing)
  claim every id: Text {
    result.has(id) == (@reckoning.shares.has(id) and not after.has(id) and not withdrawing.has(id))
  }

  @reckoning.shares.keys().filter(id => not after.has(id) and not withdrawing.has(id))
}

// Those who would get a seat that they don't have today.
pub fn Tally.gaining(self, after: Shares) -> List<Text> {
  claim result.size == newcomers(@reckoning.shares, after)
  claim every id: Text {
    result.has(id) == (after.has(id) and not @reckoning.shares.has(id))
  }

  after.keys().filter(id => not @reckoning.shares.has(id))
}

// Returns none for someone who isn't going.
pub fn Tally.knock_on(self, id: Text) -> KnockOn? {
  claim (result is not none) == @reckoning.shares.has(id)
  claim if result is some(figures) { foretells(figures, id, @reckoning.shares, @current) }

  if not @reckoning.shares.has(id) { return none }
  after = @without([id]).shares
  proof promises.price_is_largest_share(after, @current.cost)
  KnockOn {
    others_lost: @losing([id], after).size,
    newly_seated: @gaining(after).size,
    price: price_each(@current.cost, after.size),
  }
}

// By each passenger's id.
pub fn Tally.knock_ons(self) -> Map<Text, KnockOn> {
  claim every id, _ in @reckoning.shares {
    result.get(id) is some(figures) and foretells(figures, id, @reckoning.shares, @current)
  }

  var found = Map<Text, KnockOn>()
  for id, _ in @reckoning.shares { found[id] = @knock_on(id) else never }
  found
}

// Those who won't go without this member.
pub fn Tally.named_by(self, id: Text) -> List<Text> {
  claim result.all_distinct(other => other)
  claim every other: Text { result.has(other) == (@yeses.get(other)?.companion == id) }

  @yeses.keys().filter(other => @yeses[other].companion == id)
}

pub fn Tally.standing_of(self, id: Text) -> Standing {
  Standing {
    going: @reckoning.shares.keys().sorted(),
    price: @price(),
    place: @place_of(id),
    named_by: @named_by(id).sorted(),
    knock_on: @knock_on(id),
  }
}
