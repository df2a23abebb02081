// One outing's replies, and what they come to. This holds everyone's conditions, so only
// access.stet makes one, and it gives a member just their own `Standing`.
import ../share/money { Amount, Money }
import ./allotment { Allotment, Demand, Explanation, allot, allot_without }
import ./group { Conditions, Group, Obstacle }
import ./outing { Confirmation, Outing }
import ./promises {
  dropouts, newcomers, foretells, is_price_of, is_right, is_right_without, splits_evenly,
}
import ./queue { Front, Queue }
import ./reply { Reply }
import ./shares { Shares, price_each }

pub type Tally {
  // The replies for the day that the outing is on, and the ids of those who replied for another.
  pub readonly replies: Map<Text, Reply>,
  pub readonly to_reply_again: List<Text>,

  // The yeses of today's members, at today's cost. Previews go by this, as reopening would.
  pub readonly today: Demand,

  // The yeses and the cost that decided who goes, and those whose replies didn't count then because
  // they were out of the club. These follow `today` until the list is confirmed, and then stay.
  pub readonly when_decided: Demand,
  pub readonly absent_when_decided: List<Text>,

  // The list that people are shown.
  pub readonly allotment: Allotment,
}

// Where one member stands. Someone who is going has a share to pay, and those who are waiting are
// numbered from 1. The reply of someone who has left the club isn't counted. Someone whose reply is
// for another day has to reply again.
pub type Place =
  | not_replied
  | to_reply_again
  | declined
  | going(Money)
  | waiting(Int)
  | left_out(Obstacle)
  | not_counted

// What one person's withdrawal would do. There's no price if nobody would be left.
pub data KnockOn { others_lost: Int, newly_seated: Int, price: Money? }

// All that one member may know of a tally. `going` and `named_by` are ids, which are sorted so that
// their order tells nothing.
pub data Standing {
  going: List<Text>,
  price: Money?,
  place: Place,
  named_by: List<Text>,
  knock_on: KnockOn?,
}

// `absent_today` is those in `replies` who aren't in the club today.
pub fn Tally.new(
  outing: Outing,
  take replies: Map<Text, Reply>,
  take to_reply_again: List<Text>,
  take absent_today: List<Text>,
) -> Tally {
  claim result.today.cost == outing.details.cost and result.today.seats == outing.details.seats
  claim result.when_decided.cost == outing.first_cost()
  claim identical(result.replies, replies)
  claim every id, reply in replies { result.today.queue.get(id) == reply.turn(id, outing.front) }
  claim result.to_reply_again == to_reply_again
  claim every id: Text {
    result.today.yeses.get(id) == counted_yes(replies, absent_today, id)
  }

  claim every id: Text {
    result.when_decided.yeses.get(id) == counted_yes(replies, result.absent_when_decided, id)
  }

  claim if outing.status is :confirmed(list) {
    result.absent_when_decided == list.former_members
      and identical(result.allotment.shares, list.shares)
      and result.allotment.waiting == list.waiting
  } else {
    result.absent_when_decided == absent_today
      and is_right(result.allotment.shares, result.allotment.waiting, result.today)
  }

  today = Demand {
    yeses: count_yeses(replies, absent_today),
    queue: turns_of(replies, outing.front),
    cost: outing.details.cost,
    seats: outing.details.seats,
  }

  (when_decided, absent_when_decided, allotment) = match outing.status {
    :open | :canceled => (copy today, absent_today, allot(today))
    :confirmed(list) => {
      yeses = count_yeses(replies, list.former_members)
      then = Demand { ..today, yeses, cost: outing.first_cost() }
      explanation = explain(list, then, today.cost)

      // What people were told stands, even if a later release would work it out differently.
      saved = Allotment { shares: list.shares, waiting: list.waiting, explanation }
      (then, copy list.former_members, saved)
    }
  }

  Tally { replies, to_reply_again, today, when_decided, absent_when_decided, allotment }
}

// Explains a confirmed list at today's cost, unless that's a correction that leads to another list.
fn explain(list: Confirmation, when_decided: Demand, cost_today: Amount) -> Explanation {
  if cost_today != when_decided.cost {
    corrected = allot(Demand { ..when_decided, cost: cost_today })
    if arrives_at(corrected, list) { return corrected.explanation }
  }

  allot(when_decided).explanation
}

// The same people go, and the same people wait.
fn arrives_at(allotment: Allotment, list: Confirmation) -> Bool {
  allotment.shares.keys().sorted() == list.shares.keys().sorted()
    and allotment.waiting == list.waiting
}

fn turns_of(replies: Map<Text, Reply>, front: Front) -> Queue {
  claim every id, reply in replies { result.get(id) == reply.turn(id, front) }

  var queue = Queue()
  for id, reply in replies {
    invariant every other, it in replies {
      _rest.has(other) or queue.get(other) == it.turn(other, front)
    }

    queue[id] = reply.turn(id, front)
  }

  queue
}

fn count_yeses(replies: Map<Text, Reply>, absent: [Text]) -> Group {
  // Each member's yes is counted, with the conditions that they gave, and nothing else is.
  claim every id: Text { result.get(id) == counted_yes(replies, absent, id) }

  var yeses = Group()
  for id, reply in replies {
    invariant every other: Text {
      yeses.get(other) == if _rest.has(other) { none } else { counted_yes(replies, absent, other) }
    }

    if reply.answer is :yes(conditions) and not absent.has(id) { yeses[id] = conditions }
  }

  yeses
}

pub spec fn counted_yes(replies: Map<Text, Reply>, absent: [Text], id: Text) -> Conditions? {
  if replies.get(id)?.answer is some(:yes(conditions)) and not absent.has(id) {
    conditions
  } else {
    none
  }
}

pub fn Tally.price(self) -> Money? {
  claim if @allotment.shares.is_empty() or splits_evenly(@allotment.shares, @today.cost) {
    is_price_of(result, @allotment.shares)
  }

  proof promises.price_is_largest_share(@allotment.shares, @today.cost)
  price_each(@today.cost, @allotment.shares.size)
}

pub fn Tally.place_of(self, id: Str) -> Place {
  if @allotment.shares.get(id) is some(share) { return :going(share) }
  if @allotment.waiting.find(id) is some(ahead) { return :waiting(ahead + 1) }
  if @when_decided.yeses.get(id) is some(conditions) { return :left_out(@reason_for(conditions)) }
  if @absent_when_decided.has(id) { return :not_counted }
  if @to_reply_again.has(id) { return :to_reply_again }
  if @replies.has(id) { :declined } else { :not_replied }
}

// Says why someone isn't going, from just the list and their own conditions. The round that left
// them out would give away whether their companion had said yes.
fn Tally.reason_for(self, conditions: Conditions) -> Obstacle {
  if @today.seats is some(seats) and not conditions.can_share(@when_decided.cost, seats) {
    return :price
  }

  limit = conditions.limit else return :companion
  companion = conditions.companion else return :price
  if @allotment.shares.has(companion) { return :price }

  // If the two of them joining wouldn't be enough, say so, or each might wait for the other.
  if limit.units * (@allotment.shares.size + 2) < @when_decided.cost.units {
    :price
  } else {
    :companion
  }
}

pub fn Tally.without(self, withdrawing: [Text]) -> Allotment {
  claim is_right_without(withdrawing, result.shares, result.waiting, @today)

  allot_without(withdrawing, @today)
}

// Today's passengers who would lose their places, though they didn't withdraw.
pub fn Tally.losing(self, withdrawing: [Text], after: Shares) -> List<Text> {
  claim result.size == dropouts(@allotment.shares, after, withdrawing)
  claim every id: Text {
    result.has(id) == (@allotment.shares.has(id) and not after.has(id) and not withdrawing.has(id))
  }

  @allotment.shares.keys().filter(id => not after.has(id) and not withdrawing.has(id))
}

// Those who would get a seat that they don't have today.
pub fn Tally.gaining(self, after: Shares) -> List<Text> {
  claim result.size == newcomers(@allotment.shares, after)
  claim every id: Text {
    result.has(id) == (after.has(id) and not @allotment.shares.has(id))
  }

  after.keys().filter(id => not @allotment.shares.has(id))
}

// Returns none for someone who isn't going.
pub fn Tally.knock_on(self, id: Text) -> KnockOn? {
  claim (result is not none) == @allotment.shares.has(id)
  claim if result is some(figures) { foretells(figures, id, @allotment.shares, @today) }

  if not @allotment.shares.has(id) { return none }
  after = @without([id]).shares
  proof promises.price_is_largest_share(after, @today.cost)
  KnockOn {
    others_lost: @losing([id], after).size,
    newly_seated: @gaining(after).size,
    price: price_each(@today.cost, after.size),
  }
}

// By each passenger's id.
pub fn Tally.knock_ons(self) -> Map<Text, KnockOn> {
  claim every id, _ in @allotment.shares {
    result.get(id) is some(figures) and foretells(figures, id, @allotment.shares, @today)
  }

  var found = Map<Text, KnockOn>()
  for id, _ in @allotment.shares { found[id] = @knock_on(id) else never }
  found
}

// Those who won't go without this member.
pub fn Tally.named_by(self, id: Text) -> List<Text> {
  claim result.all_distinct(other => other)
  claim every other: Text {
    result.has(other) == (@when_decided.yeses.get(other)?.companion == id)
  }

  @when_decided.yeses.keys().filter(other => @when_decided.yeses[other].companion == id)
}

pub fn Tally.standing_of(self, id: Text) -> Standing {
  Standing {
    going: @allotment.shares.keys().sorted(),
    price: @price(),
    place: @place_of(id),
    named_by: @named_by(id).sorted(),
    knock_on: @knock_on(id),
  }
}
