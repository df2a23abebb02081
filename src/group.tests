import ./club { at_most, only_with, plain }

fn going(cost: Amount, take yeses: List<(Text, Conditions)>) -> List<Text> {
  settle(Map.of_pairs(yeses), cost).group.keys().sorted()
}

test "nobody goes if nobody said yes" { expect going(100, []).is_empty() }

test "two people who need each other go together, and so does a ring of three" {
  expect going(100, [("ann", only_with("bo")), ("bo", only_with("ann"))]) == ["ann", "bo"]
  expect going(100, [("ann", only_with("bo")), ("bo", only_with("cy")), ("cy", only_with("ann"))])
    == ["ann", "bo", "cy"]
}

test "a missing companion takes a whole chain with them" {
  expect going(100, [("ann", only_with("bo")), ("bo", only_with("cy")), ("di", plain())]) == ["di"]
}

test "people go who can only afford it together" {
  expect going(100, [("ann", at_most(50)), ("bo", at_most(50))]) == ["ann", "bo"]
  expect going(100.01, [("ann", at_most(50)), ("bo", at_most(50))]).is_empty()
}

test "nobody is left out over an odd cent that someone else can pay" {
  expect going(100, [("ann", at_most(33.33)), ("bo", at_most(33.33)), ("cy", plain())]).size == 3
  expect going(100.01, [("ann", at_most(33.33)), ("bo", at_most(33.33)), ("cy", plain())]) == ["cy"]
}

test "a free bus suits someone who would pay nothing" {
  expect going(0, [("ann", at_most(0))]) == ["ann"]
}

test "each round says who was left out, and why" {
  yeses: Group = Map.of_pairs([
    ("ann", only_with("zed")),
    ("bo", at_most(25)),
    ("cy", only_with("bo")),
    ("di", plain()),
  ])

  expect settle(yeses, 100).rounds == [
    Round { head_count: 4, left_out: Map.of_pairs([("ann", :companion)]) },
    Round { head_count: 3, left_out: Map.of_pairs([("bo", :price)]) },
    Round { head_count: 2, left_out: Map.of_pairs([("cy", :companion)]) },
  ]
}

test "everyone who said yes either goes or is left out in just one round" (
  yeses: Group,
  cost: Amount,
) {
  Settled { group, rounds } = settle(yeses, cost)
  for id, _ in yeses {
    expect rounds.count(round => round.left_out.has(id)) == if group.has(id) { 0 } else { 1 }
  }
}
