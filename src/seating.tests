import random
import ../share/money { Money }
import ./club { at_most, only_with, plain }

fn seated(cost: Amount, seats: Seats, take queue: List<(Text, Conditions)>) -> List<Text> {
  hopefuls: Group = Map.of_pairs(queue)
  choose(hopefuls.keys(), hopefuls, cost, seats).keys()
}

fn both(companion: Str, limit: Amount) -> Conditions {
  Conditions { companion: Text(companion), limit }
}

test "someone later is seated first as a companion, or to fill a seat" {
  expect seated(120, 2, [("ann", only_with("cy")), ("bo", plain()), ("cy", plain())])
    == ["ann", "cy"]
  expect seated(120, 2, [
    ("ann", plain()),
    ("bo", only_with("cy")),
    ("cy", only_with("bo")),
    ("di", plain()),
  ]) == ["ann", "di"]
}

test "the first in the queue waits if no group that has them could afford the bus" {
  expect seated(120, 2, [("ann", at_most(60)), ("bo", only_with("cy")), ("cy", only_with("bo"))])
    == ["bo", "cy"]
}

test "a seat may stay empty, and nobody goes if no group works" {
  limit: Amount = each(60, 59.99)
  expect seated(120, 3, [
    ("ann", both("bo", limit)),
    ("bo", only_with("ann")),
    ("cy", both("di", 40)),
    ("di", only_with("cy")),
  ]).join(" ") == if limit == 60 { "ann bo" } else { "" }
}

// ## Against every possible group

// People are numbered in queue order. A limit is in cents.
pub data Hopeful { companion: Int?, limit: Int? }

// The best group, from the ticket's words. The first person is the highest bit, so the better of
// two groups is the larger number.
pub fn best_by_trying_all(people: [Hopeful], among: [Int], cost: Int, seats: Int) -> List<Int> {
  for mask in reverse 1..(1 << among.size) {
    var chosen = List<Int>()
    for i, person in among {
      if ((mask >> (among.size - 1 - i)) & 1) == 1 { chosen.push(person) }
    }

    price = cost.ceil_div(chosen.size)
    works = chosen.size <= seats
      and chosen.all(i => people[i].companion is not some(other) or chosen.has(other))
      and chosen.all(i => people[i].limit is not some(limit) or limit >= price)
    if works { return chosen }
  }

  []
}

pub fn group_of(people: [Hopeful]) -> Group {
  var yeses = Group()
  for i, it in people {
    yeses["{i}"] = Conditions {
      companion: it.companion.map(other => Text("{other}")),
      limit: it.limit.map(limit => Amount.of(Money.units(limit)) else never),
    }
  }

  yeses
}

fn expect_the_best(people: [Hopeful], seats: Seats) {
  hopefuls = group_of(people)
  best = best_by_trying_all(people, List.filled_by(people.size, i => i), 61, seats)
  expect choose(hopefuls.keys(), hopefuls, 0.61, seats).keys() == best.map(i => Text("{i}"))
}

test "the best group goes, however four people name each other and whatever their limits" {
  set_time_limit(2m)

  // Each names one of the four, which for themselves means nobody, and needs 1, 2 or 3 to go.
  limits: [Int?] = [none, 31, 30]
  for choices in 0..12.pow(4) {
    people = List.filled_by(4, i => {
      choice = choices / 12.pow(i) % 12
      Hopeful {
        companion: if choice % 4 != i { choice % 4 } else { none },
        limit: limits[choice / 4],
      }
    })

    for seats in 2..=3 { expect_the_best(people, Seats(seats)) }
  }
}

test "the best group goes in clubs with many rings and tight limits" {
  set_time_limit(2m)
  var rng = random.new(1)
  for _ in 0..3_000 {
    (count, seats) = (5 + rng.below(6), 2 + rng.below(6))
    var order = List.filled_by(count, i => i)
    rng.shuffle(edit order)

    // A shuffle makes rings, and the few who name anyone else hang off them.
    people = order.map(partner => Hopeful {
      companion: if rng.below(5) == 0 { rng.below(count) } else { partner },
      limit: if rng.below(3) > 0 { 61.ceil_div(max(seats - rng.below(3), 1)) } else { none },
    })

    expect_the_best(people, Seats(seats))
  }
}
