// Proves that a member is sent nothing of the others' replies, beyond what NOTES.md allows. It
// compares whole answers and refusals, so it covers any field that's added to them. Nothing here is
// run.
import calls { Edit, Seen }
import server/backend { Now, Staff, Tx, User }
import server/private_rows
import ./access
import ./outing { Confirmation, Outing, Status }
import ./outings
import ./promises { leaves_before }
import ./replies { Offer }
import ./reply { Answer, Reply }
import ./state { State }
import ./tally { Tally }

// The others' replies may be anything, or missing, and may have changed any number of times. So may
// all that Confirm saved from them, such as the waiting list.
spec fn differ_in_others_replies(one: State, other: State, viewer: Text) -> Bool {
  State { outings: saved, replies: answers, revisions, .. } = other
  identical(other, State { ..one, outings: saved, replies: answers, revisions })
    and every id: Text {
      identical(own_words(one, id, viewer), own_words(other, id, viewer))
        and match (one.outings.row(id), other.outings.row(id)) {
          (some(first), some(second)) => are_same_outing(first, second, viewer)
          (none, none) => true
          else => false
        }
    }
}

// Their shares, their waiting lists, their fronts and who else had left the club may all differ.
pub spec fn are_same_outing(one: Outing, other: Outing, viewer: Text) -> Bool {
  identical(other, Outing { ..one, status: other.status, front: other.front })
    and match (one.status, other.status) {
      (:confirmed(first), :confirmed(second)) => first.first_cost == second.first_cost
        and first.former_members.has(viewer) == second.former_members.has(viewer)
      (:open, :open) | (:canceled, :canceled) => true
      else => false
    }
}

// A member's reply and its owner, without its arrival, which counts the replies that came before.
spec fn own_words(db: State, id: Text, viewer: Str) -> (Text, Reply)? {
  stored = try db.replies.row((id, viewer))
  reply = try stored.read(private_rows.read_as(stored.owner))
  (stored.owner, Reply { ..reply, joined: none })
}

// All that a member may learn from the others' replies to an outing.
spec fn agree_on_what_is_told(one: Tally, other: Tally, viewer: Text) -> Bool {
  (shares, other_shares) = (one.allotment.shares, other.allotment.shares)
  who_goes = every id: Text { shares.has(id) == other_shares.has(id) }
  own_share = shares.get(viewer) == other_shares.get(viewer)
  own_number = one.allotment.waiting.find(viewer) == other.allotment.waiting.find(viewer)
  who_named_them = every id: Text {
    (one.when_decided.yeses.get(id)?.companion == viewer)
      == (other.when_decided.yeses.get(id)?.companion == viewer)
  }

  (knock_on, other_knock_on) = (one.knock_on(viewer), other.knock_on(viewer))
  own_knock_on = knock_on?.others_lost == other_knock_on?.others_lost
    and knock_on?.newly_seated == other_knock_on?.newly_seated
    and knock_on?.price == other_knock_on?.price
  who_goes and own_share and own_number and who_named_them and own_knock_on
}

// `staff` is only there to see the whole tallies.
spec fn look_alike(one: State, other: State, viewer: Text, id: Text, staff: Staff) -> Bool {
  (some(first), some(second)) = (one.outings.row(id), other.outings.row(id)) else return true
  agree_on_what_is_told(
    access.tally(one, staff, id, first),
    access.tally(other, staff, id, second),
    viewer,
  )
}

type Outcome<T, E> = answered(T) | refused(E)

fn outcome<T, E>(call: fn() -> T fails E) -> Outcome<T, E> {
  :answered(call() catch refusal { return :refused(refusal) })
}

// An outing's own screen.
pub fn notice_tells_no_more(
  user: User,
  one: State,
  other: State,
  now: Now,
  id: Text,
  staff: Staff,
) -> ProofOnly<Bool> fails nothing {
  proved require differ_in_others_replies(one, other, user.id)
  proved require look_alike(one, other, user.id, id, staff)
  claim result

  proof standing_tells_no_more(user, one, other, id, staff)
  if one.outings.get(id) is some(outing) {
    standing = access.standing(one, user, id, outing)
    proof names_agree(one, other, standing.going)
    proof names_agree(one, other, standing.named_by)
  }

  prove identical(
    access.own_reply(one, user, id)?.answer,
    access.own_reply(other, user, id)?.answer,
  )
  first = outcome(() => outings.one(user, one, now, id))
  second = outcome(() => outings.one(user, other, now, id))
  proof_only(identical(first, second))
}

// The lists of upcoming and past outings.
pub fn lists_tell_no_more(
  user: User,
  one: State,
  other: State,
  now: Now,
  cursor: Text?,
  staff: Staff,
) -> ProofOnly<Bool> fails nothing {
  proved require differ_in_others_replies(one, other, user.id)
  proved require every id: Text { look_alike(one, other, user.id, id, staff) }
  claim result

  to_come = access.upcoming_ids(one, now)
  gone = access.past_ids(one, now)
  proof orders_agree(one, other, user.id, to_come, access.upcoming_ids(other, now))
  proof orders_agree(one, other, user.id, gone, access.past_ids(other, now))
  proof summaries_agree(
    user,
    one,
    other,
    access.upcoming_outings(one, user, now),
    access.upcoming_outings(other, user, now),
    now,
    staff,
  )
  proof summaries_agree(
    user,
    one,
    other,
    access.past_outings(one, user, now, cursor else "").items,
    access.past_outings(other, user, now, cursor else "").items,
    now,
    staff,
  )
  upcoming = outcome(() => outings.upcoming(user, one, now))
  other_upcoming = outcome(() => outings.upcoming(user, other, now))
  past = outcome(() => outings.past(user, one, now, cursor))
  other_past = outcome(() => outings.past(user, other, now, cursor))
  proof_only(identical(upcoming, other_upcoming) and identical(past, other_past))
}

// Whether a reply is taken, and what's said if it isn't, doesn't depend on the others' at all.
pub fn replying_tells_nothing(
  user: User,
  edit one: State,
  edit other: State,
  edit tx: Tx,
  edit other_tx: Tx,
  seen: Seen<Offer>,
  change: Edit<Answer?>,
) -> ProofOnly<Bool> fails nothing {
  proved require differ_in_others_replies(one, other, user.id) and identical(tx, other_tx)
  claim result

  first = outcome(() => replies.give(user, edit one, edit tx, seen, change))
  second = outcome(() => replies.give(user, edit other, edit other_tx, seen, change))
  proof_only(identical(first, second))
}

// ## Lemmas

proof fn orders_agree(one: State, other: State, viewer: Text, ids: [Text], other_ids: [Text]) {
  require differ_in_others_replies(one, other, viewer)
  require every id: Text { ids.has(id) == other_ids.has(id) }
  require ids.strictly_sorted((a, b) => leaves_before(one, a, b))
  require other_ids.strictly_sorted((a, b) => leaves_before(other, a, b))
  claim identical(ids, other_ids)

  same_members_sorted(ids, other_ids, (a, b) => leaves_before(one, a, b))
}

proof fn summaries_agree(
  user: User,
  one: State,
  other: State,
  listed: [(Text, Outing)],
  other_listed: [(Text, Outing)],
  now: Moment,
  staff: Staff,
) {
  require differ_in_others_replies(one, other, user.id)
  require every id: Text { look_alike(one, other, user.id, id, staff) }
  require every (id, outing) in listed { identical(one.outings.row(id), some(outing)) }
  require every (id, outing) in other_listed { identical(other.outings.row(id), some(outing)) }
  require listed.size == other_listed.size
  require every i in 0..listed.size { listed[i].0 == other_listed[i].0 }
  claim if outings.summarize_all(one, user, listed, now) returns first
      and outings.summarize_all(other, user, other_listed, now) returns second {
    identical(first, second)
  }

  prove every i in 0..listed.size {
    if outings.summary_for(one, user, listed[i].0, listed[i].1, now) returns first
        and outings.summary_for(other, user, listed[i].0, other_listed[i].1, now) returns second {
      identical(first, second)
    }
  } by {
    standing_tells_no_more(user, one, other, listed[i].0, staff)
  }
}

proof fn standing_tells_no_more(user: User, one: State, other: State, id: Text, staff: Staff) {
  require differ_in_others_replies(one, other, user.id)
  require look_alike(one, other, user.id, id, staff)
  claim if one.outings.row(id) is some(outing)
      and other.outings.row(id) is some(other_outing)
      and access.standing(one, user, id, outing) returns first
      and access.standing(other, user, id, other_outing) returns second {
    identical(first, second)
  }

  if one.outings.row(id) is some(outing) and other.outings.row(id) is some(other_outing) {
    standings_agree(
      access.tally(one, staff, id, outing),
      access.tally(other, staff, id, other_outing),
      user.id,
    )
  }
}

proof fn standings_agree(one: Tally, other: Tally, viewer: Text) {
  require agree_on_what_is_told(one, other, viewer)
  require one.today.cost == other.today.cost and one.today.seats == other.today.seats
  require one.when_decided.cost == other.when_decided.cost
  require identical(one.when_decided.yeses.get(viewer), other.when_decided.yeses.get(viewer))
  require one.replies.has(viewer) == other.replies.has(viewer)
  require one.to_reply_again.has(viewer) == other.to_reply_again.has(viewer)
  require one.absent_when_decided.has(viewer) == other.absent_when_decided.has(viewer)
  claim if one.standing_of(viewer) returns first and other.standing_of(viewer) returns second {
    identical(first, second)
  }

  sorts_agree(one.allotment.shares.keys(), other.allotment.shares.keys())
  sorts_agree(one.named_by(viewer), other.named_by(viewer))
  prove one.allotment.shares.keys().sorted().size == one.allotment.shares.size
  prove one.allotment.shares.size == other.allotment.shares.size
  prove identical(one.place_of(viewer), other.place_of(viewer))
  prove identical(one.knock_on(viewer), other.knock_on(viewer))
}

proof fn sorts_agree(one: List<Text>, other: List<Text>) {
  require one.all_distinct(id => id) and other.all_distinct(id => id)
  require every id: Text { one.has(id) == other.has(id) }
  claim identical(one.sorted(), other.sorted())
}

proof fn names_agree(one: State, other: State, ids: [Text]) {
  require identical(one.names, other.names)
  claim identical(outings.sorted_names(one, ids), outings.sorted_names(other, ids))
}
