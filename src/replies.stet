// A member gives or changes their own reply. Nothing here takes the id of whose reply it is.
import calls { Edit, Seen }
import server/backend { Tx, User }
import server/private_rows { Private }
import ./access
import ./outing { Details }
import ./promises { has_replied, saved_answer, saved_day }
import ./queue { Arrival }
import ./reply { Answer, Reply }
import ./state { State }

// The outing that the member was looking at, so that a yes can't land on another day or cost.
pub data Offer { outing_id: Text, details: Details }

export mutation give(
  user: User,
  edit db: State,
  edit tx: Tx,
  seen: Seen<Offer>,
  change: Edit<Answer?>,
) -> Answer? {
  // The server always makes this true, but a proof doesn't know that.
  spec is_caller = user.id == (old tx).user_id
  spec is_open = is_on_offer(seen.value, old db, (old tx).now)
  spec was = access.own_reply(old db, user, seen.value.outing_id)?.answer
  spec was_for_this_day = has_replied(old db, seen.value.outing_id, user.id)

  // What's saved is the answer that they gave, to the outing as they saw it and for that day.
  claim if is_caller and succeeds {
    is_open
      and result == change.over(was)
      and result == saved_answer(db, seen.value.outing_id, user.id)
      and saved_day(db, seen.value.outing_id, user.id) == seen.value.details.day
      and ((was_for_this_day and result == was)
        or result is some(given) and has_fair_companion(given, old db, user.id))
  }

  // No fair reply is refused.
  claim if is_caller and is_open and change.over(was) returns some(given) {
    if has_fair_companion(given, old db, user.id) { succeeds }
  }

  outing_id = seen.value.outing_id
  outing = access.outing(db, user, outing_id)
  outing.check_is_open(tx.now)
  seen.check_unchanged(
    Offer { outing_id, details: outing.details },
    "The secretary has just changed this outing. Have another look, and then reply again.",
  )

  saved = access.own_reply(db, user, outing_id)
  answer = change.over(saved?.answer) else fail calls.invalid("Choose yes or no.")

  // Saving the same answer for the same day mustn't stop the secretary from confirming.
  if saved is some(last) and last.answer == answer and last.is_for_day_of(outing) { return answer }

  if answer is :yes(conditions) and conditions.companion is some(companion) {
    check_companion(db, tx.user_id, companion)
  }

  db.next_revision(outing_id)
  joined = match saved {
    some(last) if last.answer is :yes(_) and last.is_for_day_of(outing) => last.arrival()
    else => Arrival { revision: db.revision(outing_id), at: tx.now }
  }

  reply = Reply { answer, given_at: tx.now, day: outing.details.day, joined }
  db.replies.put((outing_id, tx.user_id), Private(tx.user_id, reply))
  answer
}

spec fn is_on_offer(offer: Offer, db: State, now: Moment) -> Bool {
  outing = db.outings.row(offer.outing_id) else return false
  outing.status is :open and now < outing.leaves_at and outing.details == offer.details
}

spec fn has_fair_companion(answer: Answer, db: State, member_id: Str) -> Bool {
  :yes(conditions) = answer else return true
  id = conditions.companion else return true
  id != member_id and db.names.row(id) is not none and db.departures.row(id) is none
}

fn check_companion(db: State, member_id: Str, companion_id: Str) {
  if companion_id == member_id {
    fail calls.invalid("Choose a companion other than yourself.")
  }

  if not db.is_member(companion_id) { fail calls.invalid("That companion isn't in the club.") }
}
