// Chooses who gets a seat when more could go than the bus holds. It goes down the queue, and seats
// each person, with those whom they need, if a group that works can still be made.
import ../share/money { Amount }
import ./group { Conditions, Group }
import ./outing { Seats }
import ./shares { Shares }

part seating_proofs

// Returns the best group that works, which is empty if none does. `line` is the ids of `hopefuls`
// in queue order, and each one's companion is among them.
pub fn choose(line: [Text], hopefuls: Group, cost: Amount, seats: Seats) -> Group {
  proved require lines_up(line, hopefuls)
  claim is_closed_part(result, hopefuls) and result.size <= seats
  claim every _, conditions in result { conditions.can_share(cost, result.size) }
  claim passes_nobody_over(result, line, hopefuls, cost, seats)

  // If the first to fit can afford it, as they can whenever they fill the bus, no group is better.
  first_to_fit = board(line, hopefuls, cost, seats, none)
  if can_afford(first_to_fit, cost) { return first_to_fit }

  going = board(line, hopefuls, cost, seats, line.map(id => Rider(id, hopefuls, cost)))
  if not can_afford(going, cost) {
    panic("each was only seated if their group could be completed")
  }

  going
}

fn can_afford(going: Group, cost: Amount) -> Bool {
  going.all((_, conditions) => conditions.can_share(cost, going.size))
}

// With no `riders`, it ignores the price.
fn board(line: [Text], hopefuls: Group, cost: Amount, seats: Seats, riders: [Rider]?) -> Group {
  proved require lines_up(line, hopefuls)
  proved require riders is not some(everyone) or are_riders_of(everyone, hopefuls, cost)
  claim is_closed_part(result, hopefuls) and result.size <= seats
  claim passes_nobody_over(result, line, hopefuls, cost, seats)

  var aboard = Set<Text>()
  for at, id in line {
    invariant aboard.size <= seats and is_closed_set(aboard, hopefuls)

    // Everyone aboard is needed by someone aboard whose turn has come.
    invariant every other: Shares {
      if has_companions(other, hopefuls) and has_those_ahead(other, aboard, line, at) {
        every member in aboard { other.has(member) }
      }
    }

    invariant every other: Shares {
      every i in 0..at {
        if works_among(other, hopefuls, cost, seats)
            and other.has(line[i])
            and has_those_ahead(other, aboard, line, i) {
          aboard.has(line[i])
        }
      }
    }

    if aboard.has(id) { continue }
    joining = joining_with(id, aboard, hopefuls, cost, seats, riders) else continue
    spec was = aboard
    aboard.add_all(joining)
    prove every other: Shares {
      every i in 0..=at {
        if has_those_ahead(other, aboard, line, i) { has_those_ahead(other, was, line, i) }
      }
    }
  }

  going = hopefuls.filter((id, _) => aboard.has(id))
  proof pigeonhole(going.keys(), id => id, aboard.keys())
  prove every other: Shares {
    every i in 0..line.size {
      if (every j in 0..i {
        if going.has(line[j]) { other.has(line[j]) }
      }) {
        has_those_ahead(other, aboard, line, i)
      }
    }
  }

  going
}

// Returns this person and those whom they'd bring, or none if they have to wait.
fn joining_with(
  id: Text,
  aboard: Set<Text>,
  hopefuls: Group,
  cost: Amount,
  seats: Seats,
  riders: [Rider]?,
) -> Set<Text>? {
  proved require hopefuls.has(id) and is_closed_part(hopefuls, hopefuls) and not aboard.has(id)
  proved require riders is not some(everyone) or are_riders_of(everyone, hopefuls, cost)
  claim if result is some(joining) {
    aboard.size + joining.size <= seats and every member: Text {
      joining.has(member) == (party_of(id, hopefuls).has(member) and not aboard.has(member))
    }
  } else {
    every other: Shares {
      not (other.has(id) and completes(other, aboard, hopefuls, cost, seats))
    }
  }

  prove every other: Shares {
    if other.has(id) and (every member in aboard { other.has(member) }) { other.size > aboard.size }
  } by {
    pigeonhole(aboard.keys() + [id], member => member, other.keys())
  }

  if aboard.size == seats { return none }
  joining = party_of(id, hopefuls).difference(aboard)
  prove every other: Shares {
    if other.has(id) and completes(other, aboard, hopefuls, cost, seats) {
      other.size >= aboard.size + joining.size
    }
  } by {
    pigeonhole(aboard.keys() + joining.keys(), member => member, other.keys())
  }

  if aboard.size + joining.size > seats { return none }
  everyone = riders else return joining
  if can_complete(joining.union(aboard), everyone, hopefuls, cost, seats) { joining } else { none }
}

// This person, their companion, that one's companion and so on, in that order.
fn party_of(id: Text, hopefuls: Group) -> Set<Text> {
  proved require hopefuls.has(id) and is_closed_part(hopefuls, hopefuls)
  claim result.has(id) and is_closed_set(result, hopefuls)
  claim every other: Shares {
    if has_companions(other, hopefuls) and other.has(id) {
      every member in result { other.has(member) }
    }
  }

  var party = Set<Text>(), next = copy id
  while not party.has(next) {
    invariant hopefuls.has(next) and (next == id or party.has(id))
    invariant every member in party {
      hopefuls.get(member) is some(conditions)
        and (conditions.companion is not some(companion)
          or party.has(companion)
          or companion == next)
    }

    invariant every other: Shares {
      if has_companions(other, hopefuls) and other.has(id) {
        other.has(next) and every member in party { other.has(member) }
      }
    }

    party.add(next)
    next = hopefuls[next].companion else break
  }

  party
}

// ## Whether a group can be completed
// Every party ends in a *core*: a ring of people who need each other, or one who needs nobody. A
// core and all who depend on it make a *circle*. A circle can send nobody, or its core, and then
// the others one at a time. So only its size matters, and there's no need to try every group.

// `budget` is the lowest limit in their party, in cents. `circle` is a number that it alone has.
data Rider { id: Text, budget: Int, circle: Size, is_in_core: Bool }

fn Rider.new(id: Text, hopefuls: Group, cost: Amount) -> Rider {
  proved require hopefuls.has(id) and is_closed_part(hopefuls, hopefuls)
  claim result.id == id and describes(result, hopefuls, cost)

  party = party_of(id, hopefuls)
  head = party_of(party.key_at(party.size - 1), hopefuls).keys().min() else never
  Rider {
    id,
    budget: party.keys().map(other => (hopefuls[other].limit else cost).units).min() else never,
    circle: hopefuls.position(head) else never,
    is_in_core: party_of(head, hopefuls).has(id),
  }
}

// Returns whether some group that works has everyone who is `aboard`.
fn can_complete(
  aboard: Set<Text>,
  riders: [Rider],
  hopefuls: Group,
  cost: Amount,
  seats: Seats,
) -> Bool {
  proved require are_riders_of(riders, hopefuls, cost) and aboard.size > 0

  // That it's never true in vain is checked by `choose`.
  claim result or every other: Shares { not completes(other, aboard, hopefuls, cost, seats) }

  budget = riders.filter(it => aboard.has(it.id)).map(it => it.budget).min() else cost.units
  if budget * aboard.size >= cost.units { return true }

  others = riders.filter(it => not aboard.has(it.id))
  for size in reverse aboard.size..seats + 1 {
    invariant every other: Shares {
      if completes(other, aboard, hopefuls, cost, seats) { other.size < size }
    }

    if budget * size < cost.units { continue }
    (room, circles) = (size - aboard.size, circles_of(others, hopefuls.size, cost, size))
    if most_joining(circles, room) >= room { return true }
    prove every other: Shares {
      if completes(other, aboard, hopefuls, cost, seats) and other.size == size {
        room <= most_within(circles, room)
      }
    } by {
      rest_are_others(other, aboard, others)
      takes_within_bounds(other, others, circles, hopefuls, cost, seats, circles.size, room)
    }
  }

  false
}

// If anyone more from a circle goes, at least `fewest` do and at most `most`.
data Circle { fewest: Size = 0, most: Size = 0 }

// What each circle could add to a group of this size.
fn circles_of(others: [Rider], count: Size, cost: Amount, size: Size) -> List<Circle> {
  claim result.size == count and are_circles_of(result, others, cost, size)

  var circles = List.filled(count, Circle {})
  for at, rider in others {
    invariant circles.size == count and are_circles_of(circles, others[..at], cost, size)

    if rider.is_in_core { circles[rider.circle].fewest += 1 }
    if rider.budget * size >= cost.units { circles[rider.circle].most += 1 }
  }

  circles
}

// The most people in any choice of circles whose cores fit in `room` seats. If that's at least
// `room`, they can fill just that many.
fn most_joining(circles: [Circle], room: Size) -> Int {
  claim result == most_within(circles, room)

  var most = List.filled(room + 1, 0)  // by the number of seats
  for at, circle in circles {
    invariant most.size == room + 1
    invariant every free in 0..=room { most[free] == most_within(circles[..at], free) }

    if circle.most == 0 or circle.fewest > room { continue }
    for free in reverse circle.fewest..room + 1 {
      invariant most.size == room + 1
      invariant every count in 0..free { most[count] == most_within(circles[..at], count) }
      invariant every count in free..=room { most[count] == most_within(circles[..at + 1], count) }

      most[free] = max(most[free], most[free - circle.fewest] + circle.most)
    }
  }

  most[room]
}

// ## What `choose` claims

// `line` has each of the hopefuls once, and they have each other's companions.
pub spec fn lines_up(line: [Text], hopefuls: Group) -> Bool {
  line.all_distinct(id => id)
    and (every id: Text { line.has(id) == hopefuls.has(id) })
    and is_closed_part(hopefuls, hopefuls)
}

// These are some of the hopefuls, with their companions.
pub spec fn is_closed_part(some_of: Group, hopefuls: Group) -> Bool {
  every id, conditions in some_of {
    hopefuls.get(id) == conditions
      and (conditions.companion is not some(companion) or some_of.has(companion))
  }
}

pub spec fn has_companions(list: Shares, hopefuls: Group) -> Bool {
  every id, _ in list {
    hopefuls.get(id) is some(conditions)
      and (conditions.companion is not some(companion) or list.has(companion))
  }
}

pub spec fn works_among(list: Shares, hopefuls: Group, cost: Amount, seats: Seats) -> Bool {
  list.size <= seats and has_companions(list, hopefuls) and every id, _ in list {
    hopefuls[id].limit is not some(limit) or limit.units * list.size >= cost.units
  }
}

// Anyone goes who is in a group that works with all the passengers ahead of them.
pub spec fn passes_nobody_over(
  going: Group,
  line: [Text],
  hopefuls: Group,
  cost: Amount,
  seats: Seats,
) -> Bool {
  every other: Shares {
    every i in 0..line.size {
      has_all_ahead = every j in 0..i {
        if going.has(line[j]) { other.has(line[j]) }
      }

      if works_among(other, hopefuls, cost, seats) and other.has(line[i]) and has_all_ahead {
        going.has(line[i])
      }
    }
  }
}
