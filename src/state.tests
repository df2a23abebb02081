// These tests break each rule in `State.rules` on purpose. The mutations never do, so nothing else
// would notice if a rule were weakened or removed.
import ./outing { gardens }

const secretary = Role.secretary.rank()
const departure = Moment.epoch() + 24h

fn open_outing() -> Outing {
  Outing { details: gardens(), zone: "UTC", leaves_at: departure }
}

// Returns whether the rules let `user_id` make this edit, starting from a State with one outing.
fn is_allowed(user_id: Str, role: Int = 0, make_edit: fn(edit State)) -> Bool {
  var before = State {}
  before.outings.insert("1", open_outing())
  var after = copy before, tx = saved_state.fake_tx(user_id, Moment.epoch(), role)
  make_edit(edit after)
  saved_state.run_rules(before, after, edit tx)
  tx.broken_rule is none  // It's an Error, whose text() is the rule's message, or else its name.
}

test "only staff can set someone else's name" {
  expect is_allowed("ann", current => current.names.put("ann", "Ann"))
  expect not is_allowed("bo", current => current.names.put("ann", "Ann"))
  expect is_allowed("bo", secretary, current => current.names.put("ann", "Ann"))
}

test "only a secretary posts or changes an outing" {
  expect is_allowed("sue", secretary, current => current.outings.put("2", open_outing()))
  expect not is_allowed("bo", current => current.outings.put("2", open_outing()))
  expect not is_allowed("bo", current => current.outings.remove("1"))
}
