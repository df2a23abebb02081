// These tests break each rule in `State.rules` on purpose. The mutations never do, so nothing else
// would notice if a rule were weakened or removed.
import ../share/money { Money }
import ./group { at_most, only_with, plain }
import ./outing { Confirmation, Status, gardens }
import ./reply { Answer }

const secretary = Role.secretary.rank()
const departure = Moment.epoch() + 24h

fn open_outing() -> Outing {
  Outing { details: gardens(), zone: "UTC", leaves_at: departure }
}

// Saves a reply without any of the mutation's checks.
fn put_reply(edit current: State, member_id: Str, take answer: Answer, owner: Str? = none) {
  stored = Private(owner else member_id, Reply { answer, given_at: Moment.epoch() })
  current.replies.put(("1", member_id), stored)
  current.next_revision("1")
}

// Returns whether the rules let `user_id` make this edit, starting from a State with one outing,
// which Ann has declined.
fn is_allowed(
  user_id: Str,
  role: Int = 0,
  now: Moment = Moment.epoch(),
  make_edit: fn(edit State),
) -> Bool {
  var before = State {}
  before.outings.insert("1", open_outing())
  put_reply(edit before, "ann", :no)
  var after = copy before, tx = saved_state.fake_tx(user_id, now, role)
  make_edit(edit after)
  saved_state.run_rules(before, after, edit tx)
  tx.broken_rule is none  // It's an Error, whose text() is the rule's message, or else its name.
}

test "only staff can set someone else's name" {
  expect is_allowed("ann", current => current.names.put("ann", "Ann"))
  expect not is_allowed("bo", current => current.names.put("ann", "Ann"))
  expect is_allowed("bo", secretary, current => current.names.put("ann", "Ann"))
}

test "only a secretary posts or changes an outing" {
  expect is_allowed("sue", secretary, current => current.put_outing("2", open_outing()))
  expect not is_allowed("bo", current => current.put_outing("2", open_outing()))
}

test "only a member can give or change their own reply" {
  expect is_allowed("ann", current => put_reply(edit current, "ann", :yes(plain())))
  expect not is_allowed("ann", current => put_reply(edit current, "ann", :no, owner: "bo"))

  role = each(0, secretary, Role.admin.rank())
  expect not is_allowed(
    "bo",
    role,
    current => put_reply(edit current, each("ann", "cy"), :yes(plain())),
  )
  expect not is_allowed("bo", role, current => {
    current.replies.remove(("1", "ann"))
    current.next_revision("1")
  })
}

test "replies change only while an outing is open" {
  expect is_allowed("bo", 0, departure - 1s, current => put_reply(edit current, "bo", :no))
  expect not is_allowed("bo", 0, departure, current => put_reply(edit current, "bo", :no))
}

test "every change raises the outing's revision" {
  expect not is_allowed("ann", current => current.replies.remove(("1", "ann")))
  expect not is_allowed("ann", current => current.revisions.put("1", 0))
  expect not is_allowed("sue", secretary, current => current.outings.put("2", open_outing()))
}

// ## Confirmed lists

fn confirmed(take shares: List<(Text, Money)>) -> Status {
  :confirmed(Confirmation { shares: Map.of_pairs(shares) })
}

// The bus costs $100 and has two seats. Ann said no, Bo needs Cy, Cy would pay up to $50, and Di
// and Ed said a plain yes.
fn with_replies(take status: Status) -> State {
  var current = State {}
  current.put_outing("1", Outing { ..open_outing(), details: gardens(seats: 2), status })
  put_reply(edit current, "ann", :no)
  put_reply(edit current, "bo", :yes(only_with("cy")))
  put_reply(edit current, "cy", :yes(at_most(50)))
  for id in ["di", "ed"] { put_reply(edit current, id, :yes(plain())) }
  current
}

// Returns whether the rules let Di, who is a secretary, make this edit.
fn may_edit(status: Status, make_edit: fn(edit State)) -> Bool {
  before = with_replies(status)
  var after = copy before, tx = saved_state.fake_tx("di", Moment.epoch(), secretary)
  make_edit(edit after)
  saved_state.run_rules(before, after, edit tx)
  tx.broken_rule is none
}

fn may_move(from: Status, to: Status, cost: Money = 100) -> Bool {
  moved = Outing { ..open_outing(), details: gardens(cost, seats: 2), status: to }
  may_edit(from, current => current.put_outing("1", moved))
}

test "nobody is confirmed unless their conditions hold" {
  expect may_move(:open, confirmed([("bo", 50), ("cy", 50)]))
  expect not may_move(:open, confirmed([(each("ann", "bo", "stranger"), 50), ("di", 50)]))
  expect not may_move(:open, confirmed([("cy", 50.01), ("di", 49.99)]))
}

test "the shares add up, and everyone has a seat" {
  expect not may_move(:open, confirmed([("di", 50), ("ed", each(49.99, 50.01))]))
  expect not may_move(:open, confirmed([("cy", 33.33), ("di", 33.33), ("ed", 33.34)]))
}

test "a confirmed list isn't edited, and a cancellation isn't undone" {
  list = confirmed([("di", 100)])
  expect may_move(list, each(:open, :canceled))
  expect not may_move(list, confirmed([("ed", 100)]))
  expect not may_move(list, :open, cost: 90)
  expect not may_move(:canceled, :open)
}

test "a confirmed or canceled outing takes no replies" {
  expect may_edit(:open, current => put_reply(edit current, "di", :no))
  expect not may_edit(
    each(confirmed([("di", 100)]), :canceled),
    current => put_reply(edit current, "di", :no),
  )
}

test "only a secretary removes or restores a member" {
  expect is_allowed("sue", secretary, current => current.departures.put("ann", departure))
  expect not is_allowed("bo", current => current.departures.put("ann", departure))
}
