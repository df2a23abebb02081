import ./club { plain }
import ./reply { Reply }

// A yes from before there was a queue, given this many minutes into the day.
fn undated(minutes: Int) -> Reply {
  Reply { answer: :yes(plain()), given_at: Moment.epoch() + 1m * minutes }
}

// They all arrive within one instant.
fn arrived(revision: Int) -> Reply {
  Reply { ..undated(0), joined: Arrival { revision, at: Moment.epoch() } }
}

fn order_of(replies: [(Text, Reply)], front: Front = Map()) -> Text {
  queue = Map.of(replies, ((id, reply)) => (copy id, reply.turn(id, front)))
  in_order(queue.keys(), queue).join(" ")
}

test "yeses queue as they arrived, behind older ones that go by time and then by standing" {
  expect order_of([
    ("ann", arrived(9)),
    ("bo", arrived(8)),
    ("ed", undated(2)),
    ("di", undated(2)),
    ("flo", undated(1)),
  ]) == "flo di ed bo ann"
}

test "the latest passengers come first and then earlier ones, unless they've joined again" {
  front = promote(promote(Map(), ["cy", "di", "ed"], 6), ["di", "bo"], 9)
  others: List<(Text, Reply)> = [
    ("ann", undated(0)), ("bo", arrived(2)), ("cy", arrived(3)), ("ed", arrived(5)),
  ]
  expect order_of(others + [("di", arrived(4))], front) == "di bo cy ed ann"
  expect order_of(others + [("di", arrived(10))], front) == "bo cy ed ann di"
}
