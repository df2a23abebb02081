import random
import ../share/money { Money }
import ./queue { Turn }
import ./seating { Hopeful, best_by_trying_all, group_of }

// Today's list, as the largest choice of these people whose conditions can all be met.
fn fullest_by_trying_all(people: [Hopeful], among: [Int], cost: Int) -> List<Int> {
  var largest = List<Int>()
  for mask in 1..(1 << among.size) {
    var chosen = List<Int>()
    for i, person in among {
      if ((mask >> i) & 1) == 1 { chosen.push(person) }
    }

    (even, odd) = (cost / chosen.size, cost % chosen.size)
    is_possible = chosen.all(i => people[i].companion is not some(other) or chosen.has(other))
      and chosen.all(i => people[i].limit is not some(limit) or limit >= even)
      and chosen.count(i => people[i].limit is not some(limit) or limit > even) >= odd
    if is_possible and chosen.size > largest.size { largest = chosen }
  }

  largest
}

// Who goes and who waits, from the ticket's three steps. `queue` has everyone who said yes.
fn model(people: [Hopeful], queue: [Int], cost: Int, seats: Int) -> (List<Int>, List<Int>) {
  todays = fullest_by_trying_all(people, queue, cost)
  if todays.size <= seats { return (todays, []) }

  full_price = cost.ceil_div(seats)
  affording = queue.filter(i => people[i].limit is not some(limit) or limit >= full_price)
  remaining = fullest_by_trying_all(people, affording, cost)
  if remaining.size <= seats { return (remaining, []) }

  best = best_by_trying_all(people, remaining, cost, seats)
  waiting = remaining.filter(i => not best.has(i))
  (best, waiting)
}

fn ids(numbers: [Int]) -> List<Text> { numbers.map(i => Text("{i}")) }

// Small sums make ties and odd cents common. The queue is shuffled.
fn check_small_clubs(check: fn([Hopeful], [Int], Demand)) {
  var rng = random.new(2)
  for _ in 0..4_000 {
    (count, seats, cost) = (rng.below(9), 1 + rng.below(5), rng.below(25))
    people = List.filled_by(count, _ => Hopeful {
      companion: if rng.below(2) == 0 { rng.below(count + 1) } else { none },
      limit: if rng.below(2) == 0 { max(cost / seats + rng.below(5) - 1, 0) } else { none },
    })

    var order = List.filled_by(count, i => i), queue = Queue()
    rng.shuffle(edit order)
    for batch, i in order {
      queue["{i}"] = Turn { batch, position: 0, at: Moment.epoch() }
    }

    amount = Amount.of(Money.units(cost)) else never
    check(people, order, Demand {
      yeses: group_of(people),
      queue,
      cost: amount,
      seats: Seats(seats),
    })
  }
}

test "who goes and who waits, before and after a withdrawal, is as trying every group finds" {
  set_time_limit(2m)
  check_small_clubs((people, order, demand) => {
    (cost, seats) = (demand.cost.units, demand.seats else never)
    for leaving in [[], ids([0]), ids([1, 2])] {
      staying = order.filter(i => not leaving.has("{i}"))
      found = if leaving.is_empty() { allot(demand) } else { allot_without(leaving, demand) }
      (going, waiting) = model(people, staying, cost, seats)
      expect (found.shares.keys(), found.waiting) == (ids(going.sorted()), ids(waiting))
      expect found.explanation.could_go == fullest_by_trying_all(people, staying, cost).size
    }
  })
}

test "everyone who said yes goes, waits or is left out in one round, and only one of those" {
  set_time_limit(2m)
  check_small_clubs((_, _, demand) => {
    Allotment { shares, waiting, explanation } = allot(demand)
    left_out = explanation.rounds.flat_map(round => round.left_out.keys())
    expect (shares.keys() + waiting + left_out).sorted() == demand.yeses.keys()
  })
}
