// Chooses who gets a seat when more could go than the bus holds. It goes down the queue, and seats
// each person, with those whom they need, if a group that works can still be made.
import ../share/money { Amount }
import ./group { Conditions, Group }
import ./outing { Seats }

// Returns the best group that works, which is empty if none does. `line` is the ids of `hopefuls`
// in queue order, and each one's companion is among them.
pub fn choose(line: [Text], hopefuls: Group, cost: Amount, seats: Seats) -> Group {
  // If the first to fit can afford it, as they can whenever they fill the bus, no group is better.
  first_to_fit = board(line, hopefuls, cost, seats, none)
  if can_afford(first_to_fit, cost) { return first_to_fit }

  going = board(line, hopefuls, cost, seats, line.map(id => Rider(id, hopefuls, cost)))
  if not can_afford(going, cost) {
    panic("each was only seated if their group could be completed")
  }

  going
}

fn can_afford(going: Group, cost: Amount) -> Bool {
  going.all((_, conditions) => conditions.can_share(cost, going.size))
}

// With no `riders`, it ignores the price.
fn board(line: [Text], hopefuls: Group, cost: Amount, seats: Seats, riders: [Rider]?) -> Group {
  var aboard = Set<Text>()
  for id in line {
    if aboard.size == seats { break }
    if aboard.has(id) { continue }
    joining = party_of(id, hopefuls).difference(aboard)
    if aboard.size + joining.size > seats { continue }
    if riders is some(everyone) and not can_complete(joining.union(aboard), everyone, cost, seats) {
      continue
    }

    aboard.add_all(joining)
  }

  hopefuls.filter((id, _) => aboard.has(id))
}

// This person, their companion, that one's companion and so on, in that order.
fn party_of(id: Text, hopefuls: Group) -> Set<Text> {
  var party = Set<Text>(), next = copy id
  while party.add(next) { next = hopefuls[next].companion else break }

  party
}

// ## Whether a group can be completed
// Every party ends in a *core*: a ring of people who need each other, or one who needs nobody. A
// core and all who depend on it make a *circle*. A circle can send nobody, or its core, and then
// the others one at a time. So only its size matters, and there's no need to try every group.

// `budget` is the lowest limit in their party, in cents. `circle` is a number that it alone has.
data Rider { id: Text, budget: Int, circle: Size, is_in_core: Bool }

fn Rider.new(id: Text, hopefuls: Group, cost: Amount) -> Rider {
  party = party_of(id, hopefuls)
  head = party_of(party.key_at(party.size - 1), hopefuls).keys().min() else never
  Rider {
    id,
    budget: party.keys().map(other => (hopefuls[other].limit else cost).units).min() else never,
    circle: hopefuls.position(head) else never,
    is_in_core: party_of(head, hopefuls).has(id),
  }
}

// Returns whether some group that works has everyone who is `aboard`.
fn can_complete(aboard: Set<Text>, riders: [Rider], cost: Amount, seats: Seats) -> Bool {
  budget = riders.filter(it => aboard.has(it.id)).map(it => it.budget).min() else cost.units
  if budget * aboard.size >= cost.units { return true }

  others = riders.filter(it => not aboard.has(it.id))
  for size in reverse aboard.size..=seats {
    if budget * size < cost.units { continue }
    room = size - aboard.size
    if most_joining(circles_of(others, riders.size, cost, size), room) >= room { return true }
  }

  false
}

// If anyone more from a circle goes, at least `fewest` do and at most `most`.
data Circle { fewest: Size = 0, most: Size = 0 }

// What each circle could add to a group of this size.
fn circles_of(others: [Rider], count: Size, cost: Amount, size: Size) -> List<Circle> {
  var circles = List.filled(count, Circle {})
  for rider in others {
    if rider.is_in_core { circles[rider.circle].fewest += 1 }
    if rider.budget * size >= cost.units { circles[rider.circle].most += 1 }
  }

  circles
}

// The most people in any choice of circles whose cores fit in `room` seats. If that's at least
// `room`, they can fill just that many.
fn most_joining(circles: [Circle], room: Size) -> Int {
  var most = List.filled(room + 1, 0)  // by the number of seats
  for circle in circles {
    if circle.most == 0 { continue }
    for free in reverse circle.fewest..room + 1 {
      most[free] = max(most[free], most[free - circle.fewest] + circle.most)
    }
  }

  most[room]
}
