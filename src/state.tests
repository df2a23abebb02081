// These tests break each rule in `State.rules` on purpose. The mutations never do, so nothing else
// would notice if a rule were weakened or removed.
import ./group { plain }
import ./outing { gardens }
import ./reply { Answer }

const secretary = Role.secretary.rank()
const departure = Moment.epoch() + 24h

fn open_outing() -> Outing {
  Outing { details: gardens(), zone: "UTC", leaves_at: departure }
}

// Saves a reply without any of the mutation's checks.
fn put_reply(edit current: State, member_id: Str, take answer: Answer, owner: Str? = none) {
  stored = Private(owner else member_id, Reply { answer, given_at: Moment.epoch() })
  current.replies.put(("1", member_id), stored)
  current.next_revision("1")
}

// Returns whether the rules let `user_id` make this edit, starting from a State with one outing,
// which Ann has declined.
fn is_allowed(
  user_id: Str,
  role: Int = 0,
  now: Moment = Moment.epoch(),
  make_edit: fn(edit State),
) -> Bool {
  var before = State {}
  before.outings.insert("1", open_outing())
  put_reply(edit before, "ann", :no)
  var after = copy before, tx = saved_state.fake_tx(user_id, now, role)
  make_edit(edit after)
  saved_state.run_rules(before, after, edit tx)
  tx.broken_rule is none  // It's an Error, whose text() is the rule's message, or else its name.
}

test "only staff can set someone else's name" {
  expect is_allowed("ann", current => current.names.put("ann", "Ann"))
  expect not is_allowed("bo", current => current.names.put("ann", "Ann"))
  expect is_allowed("bo", secretary, current => current.names.put("ann", "Ann"))
}

test "only a secretary posts or changes an outing" {
  expect is_allowed("sue", secretary, current => current.outings.put("2", open_outing()))
  expect not is_allowed("bo", current => current.outings.put("2", open_outing()))
  expect not is_allowed("bo", current => current.outings.remove("1"))
}

test "only a member can give or change their own reply" {
  expect is_allowed("ann", current => put_reply(edit current, "ann", :yes(plain())))
  expect not is_allowed("ann", current => put_reply(edit current, "ann", :no, owner: "bo"))

  role = each(0, secretary, Role.admin.rank())
  expect not is_allowed(
    "bo",
    role,
    current => put_reply(edit current, each("ann", "cy"), :yes(plain())),
  )
  expect not is_allowed("bo", role, current => {
    current.replies.remove(("1", "ann"))
    current.next_revision("1")
  })
}

test "replies change only while an outing is open" {
  expect is_allowed("bo", 0, departure - 1s, current => put_reply(edit current, "bo", :no))
  expect not is_allowed("bo", 0, departure, current => put_reply(edit current, "bo", :no))
}

test "every change raises the outing's revision" {
  expect not is_allowed("ann", current => current.replies.remove(("1", "ann")))
  expect not is_allowed("ann", current => current.revisions.put("1", 0))
}
