// One outing's replies, and what they come to. This holds everyone's conditions, so only
// access.stet makes one, and it gives a member just their own `Standing`.
import ../share/money { Amount, Money }
import ./group { Conditions, Group, Obstacle }
import ./promises { is_fullest }
import ./reply { Reply }
import ./shares { Reckoning, price_each, reckon, reckon_without }

pub data Tally {
  cost: Amount,
  replies: Map<Text, Reply>,
  yeses: Group,
  former_members: List<Text>,
  reckoning: Reckoning,
}

// Where one member stands. Someone who is going has a share to pay, and the reply of someone
// who has left the club isn't counted.
pub type Place = not_replied | declined | going(Money) | left_out(Obstacle) | not_counted

// What one person's withdrawal would do. There's no price if nobody would be left.
pub data KnockOn { others_lost: Int, price: Money? }

// All that one member may know of a tally. `going` and `named_by` are ids.
pub data Standing {
  going: List<Text>,
  price: Money?,
  place: Place,
  named_by: List<Text>,
  knock_on: KnockOn?,
}

pub fn Tally.new(
  cost: Amount,
  take replies: Map<Text, Reply>,
  take former_members: List<Text>,
) -> Tally {
  // Each member's yes is counted, with the conditions that they gave, and nothing else is.
  claim every id: Text {
    result.yeses.get(id) == counted_yes(replies, former_members, id)
  }

  claim is_fullest(result.reckoning.shares, result.yeses, cost)

  var yeses = Group()
  for id, reply in replies {
    invariant every other: Text {
      yeses.get(other)
        == if _rest.has(other) { none } else { counted_yes(replies, former_members, other) }
    }

    if reply.answer is :yes(conditions) and not former_members.has(id) { yeses[id] = conditions }
  }

  reckoning = reckon(yeses, cost)
  Tally { cost, replies, yeses, former_members, reckoning }
}

spec fn counted_yes(replies: Map<Text, Reply>, former_members: [Text], id: Text) -> Conditions? {
  if replies.get(id)?.answer is some(:yes(conditions)) and not former_members.has(id) {
    conditions
  } else {
    none
  }
}

pub fn Tally.price(self) -> Money? { price_each(@cost, @reckoning.shares.size) }

pub fn Tally.place_of(self, id: Str) -> Place {
  if @reckoning.shares.get(id) is some(share) { return :going(share) }
  for round in @reckoning.rounds {
    if round.left_out.get(id) is some(obstacle) { return :left_out(obstacle) }
  }

  if @former_members.has(id) { return :not_counted }
  if @replies.has(id) { :declined } else { :not_replied }
}

pub fn Tally.without(self, withdrawing: [Text]) -> Reckoning {
  reckon_without(withdrawing, @yeses, @cost)
}

// Returns none for someone who isn't going.
pub fn Tally.knock_on(self, id: Text) -> KnockOn? {
  if not @reckoning.shares.has(id) { return none }
  remaining = @without([id]).shares.size
  KnockOn {
    others_lost: @reckoning.shares.size - 1 - remaining,
    price: price_each(@cost, remaining),
  }
}

pub fn Tally.standing_of(self, id: Str) -> Standing {
  Standing {
    going: @reckoning.shares.keys(),
    price: @price(),
    place: @place_of(id),
    named_by: @yeses.keys().filter(other => @yeses[other].companion == id),
    knock_on: @knock_on(id),
  }
}
