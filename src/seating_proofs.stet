// Why `choose` passes nobody over. Nothing here is run.
part of seating

spec fn is_closed_set(ids: Set<Text>, hopefuls: Group) -> Bool {
  every id in ids {
    hopefuls.get(id) is some(conditions)
      and (conditions.companion is not some(companion) or ids.has(companion))
  }
}

// The list has each of the first `count` in line who is aboard.
spec fn has_those_ahead(list: Shares, aboard: Set<Text>, line: [Text], count: Int) -> Bool {
  every j in 0..min(count, line.size) {
    if aboard.has(line[j]) { list.has(line[j]) }
  }
}

spec fn completes(
  list: Shares,
  aboard: Set<Text>,
  hopefuls: Group,
  cost: Amount,
  seats: Seats,
) -> Bool {
  works_among(list, hopefuls, cost, seats) and every id in aboard { list.has(id) }
}

// A circle's number is the position of its head, whom all in it need, and who needs all its core.
spec fn describes(rider: Rider, hopefuls: Group, cost: Amount) -> Bool {
  rider.circle < hopefuls.size and every other: Shares {
    if has_companions(other, hopefuls) {
      has_head = other.has(hopefuls.key_at(rider.circle))
      (if rider.is_in_core and has_head { other.has(rider.id) })
        and if other.has(rider.id) {
          has_head
            and any member, _ in other { rider.budget == (hopefuls[member].limit else cost).units }
        }
    }
  }
}

spec fn are_riders_of(riders: [Rider], hopefuls: Group, cost: Amount) -> Bool {
  riders.all_distinct(it => it.id)
    and (every id, _ in hopefuls {
      any rider in riders { rider.id == id }
    })
    and every rider in riders { describes(rider, hopefuls, cost) }
}

spec fn are_circles_of(circles: [Circle], others: [Rider], cost: Amount, size: Size) -> Bool {
  every number in 0..circles.size {
    circles[number].fewest == others.count(it => it.circle == number and it.is_in_core)
      and circles[number].most
        == others.count(it => it.circle == number and it.budget * size >= cost.units)
  }
}

spec fn most_within(circles: [Circle], room: Int) -> Int {
  last = circles.last() else return 0
  earlier = circles[..circles.size - 1]
  if last.most == 0 or last.fewest > room { return most_within(earlier, room) }
  max(most_within(earlier, room), most_within(earlier, room - last.fewest) + last.most)
}

proof fn rest_are_others(list: Shares, aboard: Set<Text>, others: [Rider]) {
  require every id in aboard { list.has(id) }
  require others.all_distinct(it => it.id) and every rider in others { not aboard.has(rider.id) }
  require every id, _ in list {
    aboard.has(id) or any rider in others { rider.id == id }
  }

  claim others.count(it => list.has(it.id)) == list.size - aboard.size

  ids = aboard.keys() + others.filter(it => list.has(it.id)).map(it => it.id)
  pigeonhole(ids, id => id, list.keys())
  pigeonhole(list.keys(), id => id, ids)
}

// From each circle, a group that works takes nobody, or a number between its fewest and its most.
proof fn takes_within_bounds(
  list: Shares,
  others: [Rider],
  circles: [Circle],
  hopefuls: Group,
  cost: Amount,
  seats: Seats,
  count: Int,
  room: Int,
) {
  require works_among(list, hopefuls, cost, seats)
  require every rider in others { describes(rider, hopefuls, cost) }
  require are_circles_of(circles, others, cost, list.size) and 0 <= count <= circles.size

  taken = others.count(it => it.circle < count and list.has(it.id))
  claim if taken <= room { taken <= most_within(circles[..count], room) }

  decreases count

  if count > 0 {
    (last, circle) = (count - 1, circles[count - 1])
    from_last = others.count(it => it.circle == last and list.has(it.id))
    prove taken == others.count(it => it.circle < last and list.has(it.id)) + from_last
    prove every rider in others {
      if list.has(rider.id) { rider.budget * list.size >= cost.units }
    }

    prove from_last <= circle.most
    prove from_last == 0 or from_last >= circle.fewest
    takes_within_bounds(list, others, circles, hopefuls, cost, seats, last, room)
    takes_within_bounds(list, others, circles, hopefuls, cost, seats, last, room - circle.fewest)
  }
}
