// Splits the cost of the bus among those who go.
import ../share/money { Amount, Money }
import ./group { Group, Round, settle }
import ./promises { is_acceptable }

// What each passenger pays, by id.
pub type Shares = Map<Text, Money>

// `rounds` shows how those who have no share came to be left out.
pub data Reckoning { shares: Shares, rounds: List<Round> }

pub fn reckon(yeses: Group, cost: Amount) -> Reckoning {
  // Everyone's conditions hold, and the shares add up.
  claim result.shares.is_empty() or is_acceptable(result.shares, yeses, cost)

  // Nobody is left out who is on any other list that would have been acceptable.
  claim every other: Shares {
    if is_acceptable(other, yeses, cost) {
      every id, _ in other { result.shares.has(id) }
    }
  }

  settled = settle(yeses, cost)
  Reckoning { shares: split(settled.group, cost), rounds: settled.rounds }
}

// The odd cents go to the first people whose limits allow it.
pub fn split(going: Group, cost: Amount) -> Shares {
  proved require every _, conditions in going { conditions.obstacle(going, cost) is none }
  claim going.is_empty() or result.values().sum(share => share.units) == cost.units
  claim every id: Text { result.has(id) == going.has(id) }
  claim every id, share in result {
    going[id].would_pay(share.units) and 0 <= share.units - cost.units / going.size <= 1
  }

  if going.is_empty() { return Shares() }
  even = cost.units / going.size
  var odd_cents = cost.units % going.size, shares = Shares()
  proof promises.even_split_fits(going, cost)
  for id, conditions in going {
    invariant 0 <= odd_cents <= _rest.entry_list().count(it => it.value.would_pay(even + 1))
    invariant shares.values().sum(share => share.units) + _rest.size() * even + odd_cents
      == cost.units
    invariant every done: Text {
      shares.has(done) == (going.has(done) and not _rest.has(done))
    }

    invariant every done, share in shares {
      going[done].would_pay(share.units) and even <= share.units <= even + 1
    }

    extra = if odd_cents > 0 and conditions.would_pay(even + 1) { 1 } else { 0 }
    shares[id] = Money.units(even + extra)
    odd_cents -= extra
  }

  shares
}

// The price that's shown for a group of this size, which is its largest share.
pub fn price_each(cost: Amount, head_count: Int) -> Money? {
  if head_count > 0 { Money.units(cost.units.ceil_div(head_count)) } else { none }
}
