import ./club { at_most, plain }
import ./group { Conditions }

fn shares_of(cost: Amount, take yeses: List<(Text, Conditions)>) -> List<Money> {
  reckon(Map.of_pairs(yeses), cost).shares.values()
}

test "the odd cents go to the first people who would pay them" {
  expect shares_of(100, [("ann", plain()), ("bo", plain()), ("cy", plain())])
    == [33.34, 33.33, 33.33]
  expect shares_of(100, [("ann", at_most(33.33)), ("bo", plain()), ("cy", plain())])
    == [33.33, 33.34, 33.33]
}

test "the largest cost can fall on one person" {
  expect shares_of(100_000, [("ann", plain())]) == [100_000]
}

// Small numbers make ties and odd cents common.
type Few = Int where 0 <= it <= 5
type Cents = Int where 0 <= it <= 40
data Yes { companion: Few?, limit: Few? }

// Tries every subset of the people, and returns the size of the largest that works.
fn largest_by_trying_all(people: [Yes], cost: Int) -> Int {
  var largest = 0
  for mask in 1..(1 << people.size) {
    var chosen = List<Int>()
    for i in 0..people.size {
      if ((mask >> i) & 1) == 1 { chosen.push(i) }
    }

    (even, odd) = (cost / chosen.size, cost % chosen.size)
    works = chosen.all(i => people[i].companion is not some(other) or chosen.has(other))
      and chosen.all(i => people[i].limit is not some(limit) or limit >= even)
      and chosen.count(i => people[i].limit is not some(limit) or limit > even) >= odd
    if works { largest = max(largest, chosen.size) }
  }

  largest
}

test "as many go as any choice of people allows, and the price is the largest share" (
  drawn: List<Yes>,
  cents: Cents,
) {
  (people, cost) = (drawn[..min(drawn.size, 6)], Money.units(cents))
  var yeses = Group()
  for i, yes in people {
    yeses["{i}"] = Conditions {
      companion: yes.companion.map(other => Text("{other}")),
      limit: yes.limit.map(limit => Amount.of(Money.units(limit)) else never),
    }
  }

  shares = reckon(yeses, cost).shares
  expect shares.size == largest_by_trying_all(people, cents)
  expect price_each(cost, shares.size) == shares.values().max()
}
