// Works out who is going. It starts with everyone who said yes, and keeps leaving out those whose
// conditions fail. Leaving someone out never helps anyone else, so what remains is the one largest
// group that works.
import ../share/money { Amount }
import ./promises { is_acceptable, contains_every_acceptable_list }
import ./shares { Shares }

// What a yes depends on: a companion's id, and the most that they'd pay.
pub data Conditions { companion: Text? = none, limit: Amount? = none }

// People who said yes, by id.
pub type Group = Map<Text, Conditions>

pub type Obstacle = companion | price

// One pass over a group of `head_count` people, and whom it left out. It has `seats` if they were
// too many for the bus, and so it went by a full bus's price.
pub data Round { head_count: Size, left_out: Map<Text, Obstacle>, seats: Size? = none }

pub data Settled { group: Group, rounds: List<Round> }

pub fn settle(yeses: Group, cost: Amount) -> Settled {
  claim every id, conditions in result.group {
    yeses.get(id) == conditions and conditions.obstacle(result.group, cost) is none
  }

  claim contains_every_acceptable_list(result.group, yeses, cost)
  claim terminates

  var group = copy yeses, rounds = List<Round>()
  loop {
    // The group only loses people, and never one who could go.
    invariant every id, conditions in group { yeses.get(id) == conditions }
    invariant contains_every_acceptable_list(group, yeses, cost)
    decreases group.size

    var staying = copy group
    staying.retain((_, conditions) => conditions.obstacle(group, cost) is none)
    prove every shares: Shares {
      if is_acceptable(shares, yeses, cost) {
        every id, _ in shares { staying.has(id) }
      }
    } by {
      promises.round_spares_acceptable_list(shares, group, yeses, cost)
    }

    if staying.size == group.size { return Settled { group, rounds } }
    rounds.push(describe_round(group, cost))
    group = staying
  }
}

fn describe_round(group: Group, cost: Amount) -> Round {
  var left_out = Map<Text, Obstacle>()
  for id, conditions in group {
    if conditions.obstacle(group, cost) is some(obstacle) { left_out[id] = obstacle }
  }

  Round { head_count: group.size, left_out }
}

// Returns what keeps this person from going with `group`, which includes them.
pub fn Conditions.obstacle(self, group: Group, cost: Amount) -> Obstacle? {
  if @companion is some(id) and not group.has(id) { return :companion }
  if @limit is some(limit) and not keeps_to(limit, group, cost) { return :price }
  none
}

// Returns whether the group can pay for the bus while someone's share stays within `limit`. Shares
// may differ by a cent, so nobody is left out over an odd cent that another person could pay.
pub fn keeps_to(limit: Amount, group: Group, cost: Amount) -> Bool {
  limit.units * group.size >= cost.units
    or group.values().sum(other => other.most_beside(limit)) >= cost.units
}

// The most cents that this person can be asked for, if someone else pays no more than `limit`.
pub fn Conditions.most_beside(self, limit: Amount) -> Int {
  if @would_pay(limit.units + 1) { limit.units + 1 } else { limit.units }
}

pub fn Conditions.would_pay(self, cents: Int) -> Bool {
  @limit is not some(limit) or cents <= limit.units
}

// Returns whether this person would pay the price for a group of this size, odd cent included.
pub fn Conditions.can_share(self, cost: Amount, head_count: Int) -> Bool {
  @limit is not some(limit) or limit.units * head_count >= cost.units
}
