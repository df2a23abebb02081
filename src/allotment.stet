// Works out who goes and who waits, in the three steps that NOTES.md gives.
import ../share/money { Amount }
import ./group { Group, Obstacle, Round, settle }
import ./outing { Seats }
import ./promises { is_right, is_right_without }
import ./queue { Queue, in_order }
import ./seating { choose }
import ./shares { Shares, reckon }

// All that a list depends on. `queue` has a turn for each of the yeses.
pub data Demand { yeses: Group, queue: Queue, cost: Amount, seats: Seats? }

// `waiting` is ids, in queue order. `could_go` is the head count if seats were no limit, and
// `rounds` shows how those who neither go nor wait came to be left out.
pub data Allotment { shares: Shares, waiting: List<Text> = [], could_go: Size, rounds: List<Round> }

pub fn allot(demand: Demand) -> Allotment {
  claim is_right(result.shares, result.waiting, demand)

  Demand { yeses, queue, cost, .. } = demand
  everyone = reckon(yeses, cost)
  could_go = everyone.shares.size
  seats = match demand.seats {
    some(count) if count < could_go => count
    else => return Allotment { shares: everyone.shares, could_go, rounds: everyone.rounds }
  }

  able = yeses.filter((id, _) => everyone.shares.has(id))
  affording = able.filter((_, conditions) => conditions.can_share(cost, seats))
  fewer = reckon(affording, cost)
  rounds = everyone.rounds + [full_bus_round(able, affording, seats)] + fewer.rounds
  if fewer.shares.size <= seats { return Allotment { shares: fewer.shares, could_go, rounds } }

  hopefuls = affording.filter((id, _) => fewer.shares.has(id))
  line = in_order(hopefuls.keys(), queue)
  going = choose(line, hopefuls, cost, seats)
  waiting = line.filter(id => not going.has(id))
  Allotment { shares: shares.split(going, cost), waiting, could_go, rounds }
}

fn full_bus_round(able: Group, affording: Group, seats: Seats) -> Round {
  priced_out = able.keys().filter(id => not affording.has(id))
  left_out = Map.of(priced_out, id => (copy id, Obstacle.price))
  Round { head_count: able.size, left_out, seats }
}

// Previews a withdrawal. It starts from those who could go now, so that its rounds leave out nobody
// who couldn't anyway. The claim says that it ends as a real withdrawal would.
pub fn allot_without(withdrawing: [Text], demand: Demand) -> Allotment {
  claim is_right_without(withdrawing, result.shares, result.waiting, demand)

  var staying = settle(demand.yeses, demand.cost).group
  staying.retain((id, _) => not withdrawing.has(id))
  allot(Demand { ..demand, yeses: staying })
}
