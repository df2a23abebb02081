// A member gives or changes their own reply. Nothing here takes the id of whose reply it is.
import calls { Edit, Seen }
import server/backend { Tx, User }
import server/private_rows { Private }
import ./access
import ./outing { Details }
import ./reply { Answer, Reply }
import ./state { State }

// The outing that the member was looking at, so that a yes can't land on another day or cost.
pub data Offer { outing_id: Text, details: Details }

export mutation give(
  user: User,
  edit db: State,
  edit tx: Tx,
  seen: Seen<Offer>,
  change: Edit<Answer?>,
) -> Answer? {
  outing_id = seen.value.outing_id
  outing = access.outing(db, user, outing_id)
  outing.check_is_open(tx.now)
  seen.check_unchanged(
    Offer { outing_id, details: outing.details },
    "The secretary has just changed this outing. Have another look, and then reply again.",
  )

  saved = access.own_answer(db, user, outing_id)
  answer = change.over(saved) else fail calls.invalid("Choose yes or no.")

  // Saving the same answer again mustn't stop the secretary from confirming.
  if saved == answer { return saved }

  if answer is :yes(conditions) and conditions.companion is some(companion) {
    check_companion(db, tx.user_id, companion)
  }

  db.replies.put((outing_id, tx.user_id), Private(tx.user_id, Reply { answer, given_at: tx.now }))
  db.next_revision(outing_id)
  answer
}

fn check_companion(db: State, member_id: Str, companion_id: Str) {
  if companion_id == member_id {
    fail calls.invalid("Choose a companion other than yourself.")
  }

  if not db.is_member(companion_id) { fail calls.invalid("That companion isn't in the club.") }
}
