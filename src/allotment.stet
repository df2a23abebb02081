// Works out who goes and who waits, in the three steps that NOTES.md gives.
import ../share/money { Amount }
import ./group { Group, Obstacle, Round, settle }
import ./outing { Confirmation, Seats }
import ./promises {
  covers_price, contains_the_right_list, is_best, contains_every_acceptable_list, is_fullest,
  rest_fit, has_to_wait, is_acceptable, is_demand_without, is_in_order, is_right, is_right_without,
  suits_full_bus, works,
}
import ./queue { Queue, in_order }
import ./seating { choose, is_closed_part, lines_up, passes_nobody_over, works_among }
import ./shares { Reckoning, Shares, reckon, split }

// All that a list depends on. `queue` has a turn for each of the yeses.
pub data Demand { yeses: Group, queue: Queue, cost: Amount, seats: Seats? }

// `waiting` is ids, in queue order.
pub data Allotment { shares: Shares, waiting: List<Text> = [], explanation: Explanation }

// How a list was worked out at `cost`. `could_go` is the head count if seats were no limit, and
// `rounds` shows how those who neither go nor wait came to be left out.
pub data Explanation { cost: Amount, could_go: Size, rounds: List<Round> }

pub fn allot(demand: Demand) -> Allotment {
  claim is_right(result.shares, result.waiting, demand)

  Reckoning { shares: everyone, rounds: first_rounds } = reckon(demand.yeses, demand.cost)
  var explanation = Explanation { cost: demand.cost, could_go: everyone.size, rounds: first_rounds }
  proof promises.fullest_decides_fit(everyone, demand)
  seats = match demand.seats {
    some(count) if count < everyone.size => count
    else => return Allotment { shares: everyone, explanation }
  }

  affording = who_can_afford_full_bus(everyone, demand, seats)
  Reckoning { shares: remaining, rounds: later_rounds } = reckon(affording, demand.cost)
  proof are_those_who_remain(remaining, affording, demand)
  explanation.rounds += [full_bus_round(everyone, affording, seats)] + later_rounds
  if remaining.size <= seats { return Allotment { shares: remaining, explanation } }

  (shares, waiting) = seat_by_queue(remaining, demand, seats)
  Allotment { shares, waiting, explanation }
}

fn who_can_afford_full_bus(everyone: Shares, demand: Demand, seats: Seats) -> Group {
  proved require demand.seats == seats
    and contains_every_acceptable_list(everyone, demand.yeses, demand.cost)
  claim every list: Shares {
    suits_full_bus(list, demand) == is_acceptable(list, result, demand.cost)
  }

  affording = demand.yeses.filter((id, it) => everyone.has(id) and it.can_share(demand.cost, seats))
  prove every id: Text {
    affording.get(id)
      == if everyone.has(id) and covers_price(id, seats, demand) {
        demand.yeses.get(id)
      } else {
        none
      }
  }

  affording
}

// Returns the shares of the best group among those who remain, and the rest in queue order.
fn seat_by_queue(remaining: Shares, demand: Demand, seats: Seats) -> (Shares, List<Text>) {
  proved require demand.seats == seats and is_acceptable(remaining, demand.yeses, demand.cost)
  claim result.0.is_empty() or is_acceptable(result.0, demand.yeses, demand.cost)
  claim every id: Text { (result.0.has(id) or result.1.has(id)) == remaining.has(id) }
  claim is_best(result.0, result.1, demand)

  hopefuls = demand.yeses.filter((id, _) => remaining.has(id))
  prove every id: Text {
    hopefuls.get(id) == if remaining.has(id) { demand.yeses.get(id) } else { none }
  }

  line = in_order(hopefuls.keys(), demand.queue)
  prove every id: Text { line.has(id) == remaining.has(id) }
  going = choose(line, hopefuls, demand.cost, seats)
  prove every id, conditions in going { demand.yeses.get(id) == conditions }
  waiting = line.filter(id => not going.has(id))
  prove every id: Text { waiting.has(id) == (remaining.has(id) and not going.has(id)) }
  prove is_in_order(waiting, demand.queue)
  shares = split_among(going, demand)
  prove every id in waiting { has_to_wait(id, shares, waiting, demand) } by {
    waits_fairly(id, shares, waiting, going, line, hopefuls, demand, seats)
  }

  (shares, waiting)
}

fn split_among(going: Group, demand: Demand) -> Shares {
  proved require is_closed_part(going, demand.yeses)
  proved require demand.seats is not some(seats) or going.size <= seats
  proved require every _, conditions in going { conditions.can_share(demand.cost, going.size) }
  claim every id: Text { result.has(id) == going.has(id) }
  claim result.is_empty() or is_acceptable(result, demand.yeses, demand.cost)
  claim works(result, demand)

  shares = split(going, demand.cost)
  prove shares.size == going.size
  shares
}

fn full_bus_round(able: Shares, affording: Group, seats: Seats) -> Round {
  priced_out = able.keys().filter(id => not affording.has(id))
  left_out = Map.of(priced_out, id => (copy id, Obstacle.price))
  Round { head_count: able.size, left_out, seats }
}

// Previews a withdrawal. It starts from those who could go now, so that its rounds leave out nobody
// who couldn't anyway. The claim says that it ends as a real withdrawal would.
pub fn allot_without(withdrawing: [Text], demand: Demand) -> Allotment {
  claim is_right_without(withdrawing, result.shares, result.waiting, demand)

  var staying = settle(demand.yeses, demand.cost).group
  staying.retain((id, _) => not withdrawing.has(id))
  fewer = Demand { ..demand, yeses: staying }
  after = allot(fewer)
  prove every later: Demand {
    if is_demand_without(withdrawing, later, demand) {
      is_right(after.shares, after.waiting, later)
    }
  } by {
    promises.right_carries_over(after.shares, after.waiting, fewer, later)
  }

  after
}

// Those who aren't on a confirmed list, but would get a seat if it were worked out again. Anyone
// who was out of the club when it was confirmed isn't counted.
pub fn kept_out(list: Confirmation, demand: Demand) -> List<Text> {
  claim any counted: Demand { is_demand_without(list.former_members, counted, demand) }
  claim every counted: Demand {
    if is_demand_without(list.former_members, counted, demand) {
      result.is_empty() == contains_the_right_list(list.shares, counted)
    }
  }

  yeses = demand.yeses.filter((id, _) => not list.former_members.has(id))
  fewer = Demand { ..demand, yeses }
  prove is_demand_without(list.former_members, fewer, demand)
  again = allot(fewer)
  missing = again.shares.keys().filter(id => not list.shares.has(id))
  prove missing.is_empty() == every id, _ in again.shares { list.shares.has(id) }
  prove every counted: Demand {
    if is_demand_without(list.former_members, counted, demand) {
      missing.is_empty() == contains_the_right_list(list.shares, counted)
    }
  } by {
    promises.right_carries_over(again.shares, again.waiting, fewer, counted)
    right_list_has_all(again, list.shares, counted)
  }

  missing
}

// ## Lemmas

proof fn right_list_has_all(right: Allotment, shares: Shares, demand: Demand) {
  require is_right(right.shares, right.waiting, demand)
  claim contains_the_right_list(shares, demand) == every id, _ in right.shares { shares.has(id) }

  prove every other: Allotment {
    if is_right(other.shares, other.waiting, demand) {
      every id: Text { other.shares.has(id) == right.shares.has(id) }
    }
  } by {
    promises.only_one_is_right(other.shares, other.waiting, right.shares, right.waiting, demand)
  }
}

proof fn are_those_who_remain(remaining: Shares, affording: Group, demand: Demand) {
  require is_fullest(remaining, affording, demand.cost)
  require every list: Shares {
    suits_full_bus(list, demand) == is_acceptable(list, affording, demand.cost)
  }

  claim remaining.is_empty() or suits_full_bus(remaining, demand)
  claim every id: Text {
    remaining.has(id) == any list: Shares { suits_full_bus(list, demand) and list.has(id) }
  }

  claim rest_fit(demand) == (demand.seats is not some(seats) or remaining.size <= seats)

  prove every list: Shares {
    if suits_full_bus(list, demand) { list.size <= remaining.size }
  } by {
    pigeonhole(list.keys(), id => id, remaining.keys())
  }
}

proof fn waits_fairly(
  id: Text,
  shares: Shares,
  waiting: [Text],
  going: Group,
  line: [Text],
  hopefuls: Group,
  demand: Demand,
  seats: Seats,
) {
  require demand.seats == seats and is_in_order(line, demand.queue) and lines_up(line, hopefuls)
  require passes_nobody_over(going, line, hopefuls, demand.cost, seats)
  require every member, conditions in hopefuls { demand.yeses.get(member) == conditions }
  require every member: Text {
    shares.has(member) == going.has(member)
      and (shares.has(member) or waiting.has(member)) == hopefuls.has(member)
  }

  require line.has(id) and not going.has(id)
  claim has_to_wait(id, shares, waiting, demand)

  if line.find(id) is some(at) {
    prove every other: Shares {
      if works(other, demand)
          and other.has(id)
          and (every member, _ in other { hopefuls.has(member) }) {
        any j in 0..at { going.has(line[j]) and not other.has(line[j]) }
      }
    } by {
      prove works_among(other, hopefuls, demand.cost, seats)
    }
  }
}
