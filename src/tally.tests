import ./club { at_most, gardens, only_with, plain }
import ./outing { Details, Seats }
import ./reply { Answer }

fn tally_of(cost: Amount, answers: [(Text, Answer)], seats: Seats? = none) -> Tally {
  replies = Map.of(answers, ((id, answer)) => (copy id, Reply { answer, given_at: Moment.epoch() }))
  details = Details { ..gardens(cost), seats }
  Tally(Outing { details, zone: "UTC", leaves_at: Moment.epoch() }, replies, [], [])
}

fn both(companion: Str, limit: Amount) -> Answer {
  :yes(Conditions { companion: Text(companion), limit })
}

test "someone with two conditions is told of the price, unless their companion is all they lack" {
  // With Ann, Bo and Cy, it would be $40 each.
  (limit, reason) =
    each((Money.units(40_00), Obstacle.companion), (Money.units(39_99), Obstacle.price))
  anns = each(Answer.no, :yes(at_most(1)), :yes(only_with("zed")))
  tally = tally_of(120, [("ann", anns), ("bo", both("ann", limit)), ("cy", :yes(plain()))])
  expect tally.place_of("bo") == :left_out(reason)
}

test "two who need each other aren't both told to wait for the other, if it's the price" {
  tally = tally_of(100, [("ann", both("bo", 10)), ("bo", :yes(only_with("ann")))])
  expect [tally.place_of("ann"), tally.place_of("bo")] == [:left_out(:price), :left_out(:companion)]
}

test "a limit below a full bus's price is always the reason" {
  // With no limit on seats, Bo is told that it's for want of Ann.
  (seats, reason) = each((Seats(3), Obstacle.companion), (Seats(2), Obstacle.price))
  tally = tally_of(120, [("ann", :no), ("bo", both("ann", 40)), ("cy", :yes(plain()))], seats)
  expect tally.place_of("bo") == :left_out(reason)
}

// Few people and small sums make chains, ties and odd cents common.
type Who = ann | bo | cy | di | ed
type Cents = Int where 0 <= it <= 24
type Drawn = no | yes(Who?, Cents?)

fn amount(cents: Cents) -> Amount { Amount.of(Money.units(cents)) else never }

fn answer_of(drawn: Drawn) -> Answer {
  :yes(companion, limit) = drawn else return :no
  :yes(Conditions { companion: companion.map(who => Text(who.name)), limit: limit.map(amount) })
}

fn drawn_tally(cost: Cents, drawn: Map<Who, Drawn>) -> Tally {
  tally_of(amount(cost), drawn.map((who, it) => (Text(who.name), answer_of(it))))
}

test "the reason that someone is given is true" (cost: Cents, drawn: Map<Who, Drawn>) {
  tally = drawn_tally(cost, drawn)
  going = tally.allotment.shares
  for id, conditions in tally.when_decided.yeses {
    match tally.place_of(id) {
      :left_out(:companion) => expect conditions.companion is some(other) and not going.has(other)
      :left_out(:price) =>
        expect conditions.limit is some(limit) and limit.units * (going.size + 1) < cost
      place => expect place == :going(going[id])
    }
  }
}

test "a preview's rounds name each of the others who would drop out, once" (
  cost: Cents,
  drawn: Map<Who, Drawn>,
  who: List<Who>,
) {
  (tally, withdrawing) = (drawn_tally(cost, drawn), who.map(it => Text(it.name)))
  after = tally.without(withdrawing)
  lost =
    tally.allotment.shares.keys().filter(id => not withdrawing.has(id) and not after.shares.has(id))
  expect after.explanation.rounds.flat_map(round => round.left_out.keys()).sorted() == lost.sorted()
}

// The privacy proof lets a member know the list and their knock-on. This checks that those don't
// give away why someone isn't going.
test "to the others, a yes that's left out is just like a no" (
  cost: Cents,
  drawn: Map<Who, Drawn>,
) {
  tally = drawn_tally(cost, drawn)
  for absent, _ in drawn {
    if tally.allotment.shares.has(absent.name) { continue }
    var declined = copy drawn
    declined[absent] = :no
    for viewer in Who.all {
      if viewer == absent or tally.when_decided.yeses.get(absent.name)?.companion == viewer.name {
        continue
      }

      expect tally.standing_of(viewer.name) == drawn_tally(cost, declined).standing_of(viewer.name)
    }
  }
}
