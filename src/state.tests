// These tests break each rule in src/rules on purpose. The mutations never do, so nothing else
// would notice if a rule were weakened or removed.
import time
import ../share/money { Money }
import ./backlog { News, Unsent }
import ./club { at_most, day, gardens, only_with, plain }
import ./outing { Confirmation, Details, Status }
import ./queue { Arrival, promote }
import ./reply { Answer }

const departure = Moment.epoch() + 24h
const next_week = day("2027-03-25")

fn open_outing() -> Outing {
  Outing { details: gardens(), zone: "UTC", leaves_at: departure }
}

// Saves a reply without any of the mutation's checks.
fn put_reply(
  edit current: State,
  member_id: Str,
  take answer: Answer,
  owner: Str? = none,
  given_for: time.Date? = gardens().day,
  arrived_as: Int? = none,
) {
  current.next_revision("1")
  joined = Arrival { revision: arrived_as else current.revision("1"), at: Moment.epoch() }
  reply = Reply { answer, given_at: Moment.epoch(), day: given_for, joined }
  current.replies.put(("1", member_id), Private(owner else member_id, reply))
}

// One open outing, which Ann has declined.
fn with_a_no() -> State {
  var current = State {}
  current.outings.insert("1", open_outing())
  put_reply(edit current, "ann", :no)
  current
}

// Returns the first rule that this edit breaks. A bad change often breaks several, so a test that
// only expected a refusal wouldn't miss one of them. The editor is Di, a secretary, by default.
fn broken_by(
  before: State,
  user: Str = "di",
  role: Role = :secretary,
  now: Moment = Moment.epoch(),
  make_edit: fn(edit State),
) -> Text? {
  var after = copy before, tx = saved_state.fake_tx(user, now, role.rank())
  make_edit(edit after)
  saved_state.run_rules(before, after, edit tx)
  tx.broken_rule.map(error => Text("{error.text()}"))
}

fn confirmed(take shares: List<(Text, Money)>) -> Status {
  :confirmed(Confirmation { shares: Map.of_pairs(shares) })
}

// The bus costs $100. Ann said no, Bo needs Cy, Cy would pay up to $25, and Di and Ed said a plain
// yes. So the right list is `all_four()`.
fn with_replies(take status: Status) -> State {
  var current = State {}
  current.put_outing("1", Outing { ..open_outing(), status })
  put_reply(edit current, "ann", :no)
  put_reply(edit current, "bo", :yes(only_with("cy")))
  put_reply(edit current, "cy", :yes(at_most(25)))
  for id in ["di", "ed"] { put_reply(edit current, id, :yes(plain())) }
  current
}

fn all_four(bo: Money = 25, cy: Money = 25, di: Money = 25, ed: Money = 25) -> Status {
  confirmed([("bo", bo), ("cy", cy), ("di", di), ("ed", ed)])
}

fn broken_by_move(before: State, to: Status, cost: Money = 100, seats: Int? = none) -> Text? {
  passengers = if to is :confirmed(list) { list.shares.keys() } else { [] }
  front = promote(Map(), passengers, before.revision("1"))
  moved = Outing { ..open_outing(), details: gardens(cost, seats), status: to, front }
  broken_by(before, current => current.put_outing("1", moved))
}

fn broken_by_confirming(list: Status, cost: Money = 100, seats: Int? = none) -> Text? {
  broken_by_move(with_replies(:open), list, cost, seats)
}

// All four were confirmed at $100. This corrects that to $80, and then makes one more edit.
fn broken_by_correction(slip: fn(edit Outing)) -> Text? {
  var corrected = Outing { ..open_outing(), details: gardens(80), status: all_four(20, 20, 20, 20) }
  slip(edit corrected)
  if edit corrected.status is :confirmed(list) { list.first_cost = list.first_cost else 100 }
  broken_by(with_replies(all_four()), current => current.put_outing("1", corrected))
}

// ## Members

test "only staff can set someone else's name" {
  rule = "only staff can set someone else's name"
  expect broken_by(with_a_no(), "ann", :member, it => it.names.put("ann", "Ann")) is none
  expect broken_by(with_a_no(), "bo", :member, it => it.names.put("ann", "Ann")) == rule
  expect broken_by(with_a_no(), "bo", :secretary, it => it.names.put("ann", "Ann")) is none
}

test "once a member has a name, only they can change it" {
  var before = State {}
  for id in ["ann", "di"] { before.names.put(id, UserName.of(id) else never) }
  expect broken_by(before, current => current.names.put("ann", "Edith"))
    == "once a member has a name, only they can change it"
  expect broken_by(before, current => current.names.put(each("di", "newcomer"), "Edith")) is none
  expect broken_by(before, current => _ = current.names.remove("ann")) is none
}

test "no two members have the same name" {
  var before = State {}
  before.names.put("di", "Ann Lee")
  expect broken_by(before, current => current.names.put("bo", "ann  LEE"))
    == "no two members have the same name"
  expect broken_by(before, current => current.names.put("bo", "Ann Lee B.")) is none
  expect broken_by(before, current => current.names.put("di", "ANN LEE")) is none
}

test "only a secretary removes or restores a member" {
  rule = "only a secretary removes or restores a member"
  expect broken_by(with_a_no(), "sue", :secretary, it => it.set_departure("ann", departure)) is none
  expect broken_by(with_a_no(), "bo", :member, it => it.set_departure("ann", departure)) == rule
}

// ## Replies

test "only a member can give or change their own reply" {
  rule = "only a member can give or change their own reply"
  before = with_a_no()
  expect broken_by(before, "ann", :member, it => put_reply(edit it, "ann", :yes(plain()))) is none
  expect broken_by(before, "ann", :member, it => put_reply(edit it, "ann", :no, owner: "bo"))
    == rule

  (role, other) = (each(Role.member, Role.secretary, Role.admin), each("ann", "cy"))
  expect broken_by(before, "bo", role, it => put_reply(edit it, other, :yes(plain()))) == rule
  expect broken_by(before, "bo", role, it => {
    it.replies.remove(("1", "ann"))
    it.next_revision("1")
  }) == rule
}

test "replies change only while an outing is open" {
  rule = "replies change only while an outing is open"
  before = with_a_no()
  expect broken_by(before, "bo", :member, departure - 1s, it => put_reply(edit it, "bo", :no))
    is none
  expect broken_by(before, "bo", :member, departure, it => put_reply(edit it, "bo", :no)) == rule
}

test "a confirmed or canceled outing takes no replies" {
  expect broken_by(with_replies(:open), current => put_reply(edit current, "di", :no)) is none
  closed = with_replies(each(all_four(), :canceled))
  expect broken_by(closed, current => put_reply(edit current, "di", :no))
    == "replies change only while an outing is open"
}

test "a reply is for the day that the outing has as it's given" {
  wrong = each(none, some(next_week))
  expect broken_by(
    with_replies(:open),
    current => put_reply(edit current, "di", :no, given_for: wrong),
  ) == "a reply is for the day that the outing has as it's given"
}

test "moving an outing doesn't take an undated reply with it" {
  later = Outing { ..open_outing(), details: Details { ..gardens(), day: next_week } }
  remembering = Outing { ..later, first_moved_from: gardens().day }
  expect broken_by(with_replies(:open), current => current.put_outing("1", remembering)) is none
  expect broken_by(with_replies(:open), current => current.put_outing("1", later))
    == "moving an outing doesn't take an undated reply with it"
}

test "a changed yes keeps its place in the queue, and any other joins the back" {
  rule = "a changed yes keeps its place in the queue, and any other joins the back"

  // Di's yes made revision 5.
  var before = with_replies(:open)
  case = each("yes", "no", "yes for another day")
  if case == "no" { put_reply(edit before, "di", :no, arrived_as: 5) }
  if case == "yes for another day" {
    put_reply(edit before, "di", :yes(plain()), given_for: next_week, arrived_as: 5)
  }

  back = before.revision("1") + 1
  number = each(1, 5, back)
  broken = broken_by(
    before,
    current => put_reply(edit current, "di", :yes(at_most(90)), arrived_as: number),
  )
  is_fair = number == if case == "yes" { 5 } else { back }
  expect broken == if is_fair { none } else { some(rule) }
}

// ## Outings

test "only a secretary posts or changes an outing" {
  rule = "only a secretary posts or changes an outing"
  expect broken_by(with_a_no(), "sue", :secretary, it => it.put_outing("2", open_outing())) is none
  expect broken_by(with_a_no(), "bo", :member, it => it.put_outing("2", open_outing())) == rule
}

test "a confirmed list changes only by a new cost, and a cancellation isn't undone" {
  rule = "a confirmed list changes only by a new cost, and a cancellation isn't undone"
  settled = with_replies(all_four())
  expect broken_by_move(settled, each(:open, :canceled)) is none
  expect broken_by_move(settled, all_four(ed: 25.01), cost: 100.01) == rule
  expect broken_by_move(with_replies(confirmed([("di", 100)])), all_four()) == rule
  expect broken_by_move(settled, :open, cost: 90) == rule
  expect broken_by_move(with_replies(:canceled), :open) == rule
}

test "a correction changes nothing but the cost and the shares" {
  rule = "a confirmed list changes only by a new cost, and a cancellation isn't undone"
  expect broken_by_correction(_ => {}) is none
  expect broken_by_correction(it => { it.details.title = "Casino" }) == rule
  expect broken_by_correction(it => { it.leaves_at = departure + 1h }) == rule
  expect broken_by_correction(it => { it.status = confirmed([("di", 40), ("ed", 40)]) }) == rule
  expect broken_by_correction(it => {
    if edit it.status is :confirmed(list) { list.waiting = ["ann"] }
  }) == rule

  expect broken_by_correction(it => {
    if edit it.status is :confirmed(list) { list.first_cost = 80 }
  }) == rule

  expect broken_by_correction(it => { it.front = promote(Map(), ["di"], 6) }) == rule
}

test "the odd cents can't be moved without a new cost" {
  var before = with_replies(:open)
  settled = Outing { ..open_outing(), details: gardens(100.01), status: all_four(di: 25.01) }
  before.put_outing("1", settled)
  shuffled = Outing { ..settled, status: all_four(ed: 25.01) }
  expect broken_by(before, current => current.put_outing("1", shuffled))
    == "a confirmed list changes only by a new cost, and a cancellation isn't undone"
}

test "an outing doesn't change once its time has passed" {
  settled = with_replies(all_four())
  expect broken_by(settled, now: departure - 1s, current => current.put_outing("1", open_outing()))
    is none
  expect broken_by(settled, now: departure, current => current.put_outing("1", open_outing()))
    == "an outing doesn't change once its time has passed"
}

test "every change raises the outing's revision" {
  rule = "every change raises the outing's revision"
  expect broken_by(with_a_no(), "ann", :member, it => it.replies.remove(("1", "ann"))) == rule
  expect broken_by(with_a_no(), "ann", :member, it => it.revisions.put("1", 0)) == rule
  expect broken_by(with_a_no(), it => it.outings.put("2", open_outing())) == rule
}

test "leaving or coming back raises the revision of each open outing that's been replied to" {
  rule = "leaving or coming back raises the revision of each open outing that's been replied to"
  var before = with_replies(:open)
  before.departures.put("ed", Moment.epoch())
  expect broken_by(before, current => current.departures.put("bo", departure)) == rule
  expect broken_by(before, current => _ = current.departures.remove("ed")) == rule
  expect broken_by(before, current => current.set_departure("ed", none)) is none
  expect broken_by(before, current => current.departures.put("stranger", departure)) is none
  expect broken_by(with_replies(all_four()), current => current.departures.put("ann", departure))
    is none
}

// ## Confirmed lists

test "nobody is confirmed unless their conditions hold" {
  rule = "nobody is confirmed unless their conditions hold"
  expect broken_by_confirming(all_four()) is none
  expect broken_by_confirming(confirmed([(each("ann", "bo", "stranger"), 50), ("di", 50)])) == rule
  expect broken_by_confirming(all_four(cy: 25.01), cost: 100.01) == rule
}

test "nobody is confirmed for a day that they didn't say yes to" {
  rule = "nobody is confirmed for a day that they didn't say yes to"
  var before = with_replies(:open)
  put_reply(edit before, "ed", :yes(plain()), given_for: next_week)
  expect broken_by_move(before, all_four()) == rule
  expect broken_by_move(before, confirmed([("di", 100)])) is none

  // An undated reply is for the first day.
  put_reply(edit before, "ed", :yes(plain()), given_for: none)
  expect broken_by_move(before, all_four()) is none
  moved = Outing { ..open_outing(), first_moved_from: next_week }
  before.put_outing("1", moved)
  expect broken_by(before, current => current.put_outing("1", Outing {
    ..moved,
    status: all_four(),
  })) == rule
}

test "nobody is confirmed who has left the club, and nobody waits for them" {
  var before = with_replies(:open)
  before.departures.put("ed", Moment.epoch())
  expect broken_by_move(before, all_four()) == "nobody is confirmed who has left the club"
  expect broken_by_move(before, confirmed([("di", 100)])) is none
}

test "someone who leaves the club keeps no place on a bus that hasn't left" {
  settled = with_replies(all_four())
  expect broken_by(settled, now: departure - 1s, current => current.departures.put("cy", departure))
    == "someone who leaves the club keeps no place on a bus that hasn't left"
  expect broken_by(settled, now: departure, current => current.departures.put("cy", departure))
    is none
}

test "the shares add up, and everyone has a seat" {
  rule = "the shares add up, and everyone has a seat"
  expect broken_by_confirming(all_four(ed: each(24.99, 25.01))) == rule
  expect broken_by_confirming(all_four(), seats: 3) == rule
  expect broken_by_confirming(all_four(), seats: 4) is none
}

test "no two shares differ by more than a cent" {
  expect broken_by_confirming(all_four(ed: 25.01), cost: 100.01) is none
  expect broken_by_confirming(all_four(di: 24.99, ed: 25.01))
    == "no two shares differ by more than a cent"
}

test "a correction has to keep within limits, add up and be even" {
  expect broken_by_correction(it => {
    (it.details.cost, it.status) = (104, all_four(26, 26, 26, 26))
  }) == "nobody is confirmed unless their conditions hold"

  expect broken_by_correction(it => { it.details.cost = 80.01 })
    == "the shares add up, and everyone has a seat"
  expect broken_by_correction(it => { it.status = all_four(19.99, 20, 20, 20.01) })
    == "no two shares differ by more than a cent"
}

test "if everyone fits, nobody is left out who could have gone" {
  two = confirmed([("di", 50), ("ed", 50)])
  expect broken_by_confirming(two) == "seats and numbers on the waiting list go by the queue"

  // At $26 each, Cy can't go, and so nor can Bo.
  expect broken_by_confirming(confirmed([("di", 52), ("ed", 52)]), cost: 104) is none
}

test "seats and numbers on the waiting list go by the queue" {
  // With one seat, Cy's limit is too low, and Bo needs Cy. Di said yes before Ed.
  (passenger, waiting, is_fair) =
    each(("di", "ed", true), ("ed", "di", false), ("di", "", false), ("di", "ed bo", false))
  list = Confirmation {
    shares: Map.of_pairs([(Text(passenger), 100)]),
    waiting: waiting.words().list().map(id => Text(id)),
  }

  expect broken_by_confirming(:confirmed(list), seats: 1)
    == if is_fair {
      none
    } else {
      some("seats and numbers on the waiting list go by the queue")
    }
}

test "a corrected cost keeps out nobody who could have had a seat" {
  // At $104, Cy couldn't go, and so nor could Bo. At $100 they both could, if there are seats.
  (cost, seats, is_fair) = each((Money(102), 4, true), (Money(100), 4, false), (Money(50), 2, true))
  absence = each("never", "now", "then")
  former_members: List<Text> = if absence == "then" { ["cy"] } else { [] }
  first = Confirmation { shares: Map.of_pairs([("di", 52), ("ed", 52)]), former_members }
  front = promote(Map(), ["di", "ed"], 6)
  var before = with_replies(:open)
  before.put_outing("1", Outing {
    ..open_outing(),
    details: gardens(104, seats),
    status: :confirmed(first),
    front,
  })

  if absence == "now" { before.departures.put("cy", Moment.epoch()) }

  half = Money.units(cost.units / 2)
  list = Confirmation {
    ..first,
    shares: Map.of_pairs([("di", half), ("ed", half)]),
    first_cost: 104,
  }

  corrected = Outing {
    ..open_outing(),
    details: gardens(cost, seats),
    status: :confirmed(list),
    front,
  }

  expect broken_by(before, current => current.put_outing("1", corrected))
    == if is_fair or absence != "never" {
      none
    } else {
      some("a corrected cost keeps out nobody who could have had a seat")
    }
}

test "only the passengers of a list that's being confirmed move to the front" {
  rule = "only the passengers of a list that's being confirmed move to the front"
  before = with_replies(:open)
  (status, moved) =
    each((Status.open, "ed"), (all_four(), "bo cy di"), (all_four(), "ann bo cy di ed"))

  front = promote(Map(), moved.words().list().map(id => Text(id)), before.revision("1"))
  expect broken_by(before, current => current.put_outing("1", Outing {
    ..open_outing(),
    status,
    front,
  })) == rule
}

// ## Mail

fn put_backlog(edit current: State, all_news: [News]) {
  current.backlogs.put(("1", "ann"), Backlog { items: all_news.map(news => Unsent { news }) })
}

test "news joins the back of a backlog, and leaves from the front" {
  rule = "news joins the back of a backlog, and leaves from the front"
  var before = State {}
  put_backlog(edit before, [:posted, :changed])
  expect broken_by(before, it => put_backlog(edit it, [:posted, :changed, :canceled])) is none
  expect broken_by(before, it => put_backlog(edit it, [:changed])) is none
  expect broken_by(before, it => put_backlog(edit it, [:canceled, :posted, :changed])) == rule
  expect broken_by(before, it => put_backlog(edit it, [:posted])) == rule
}
