// The store's rules for who changes an outing, what stays once it's decided, and its revision.
import server/saved_state
import ../outing { Confirmation, Details, Outing }
import ../roles { Role }
import ../state { State }

pub fn check(before: State, after: State, edit tx: saved_state.Tx) {
  kept_by_secretary = tx.keeps_rule(
    "only a secretary posts or changes an outing",
    only_staff_change_outings(before, after, tx.role),
  )
  proved require kept_by_secretary

  kept_decisions = tx.keeps_rule(
    "a confirmed list changes only by a new cost, and a cancellation isn't undone",
    decisions_stand(before, after),
  )
  proved require kept_decisions

  kept_past = tx.keeps_rule(
    "an outing doesn't change once its time has passed",
    the_past_stands(before, after, tx.now),
  )
  proved require kept_past

  kept_counted =
    tx.keeps_rule("every change raises the outing's revision", revisions_rise(before, after))
  proved require kept_counted

  kept_departures = tx.keeps_rule(
    "leaving or coming back raises the revision of each open outing that's been replied to",
    departures_raise_revisions(before, after),
  )
  proved require kept_departures
}

fn only_staff_change_outings(before: State, after: State, role: Int) -> Bool {
  role >= Role.secretary.rank() or after.outings.all_changes(before.outings, (_, _, _) => false)
}

// All that can happen to a confirmed outing is that its cost is corrected, or that it stops being
// confirmed.
fn decisions_stand(before: State, after: State) -> Bool {
  after.outings.all_changes(before.outings, (_, old_outing, new_outing) => {
    was = old_outing else return true
    now = new_outing else return false
    match was.status {
      :open => true
      :confirmed(list) => match now.status {
        :confirmed(corrected) =>
          has_only_a_new_cost(was, now) and has_only_new_shares(list, corrected)
        :open | :canceled => now.details == was.details
      }
      :canceled => false
    }
  })
}

fn has_only_a_new_cost(was: Outing, now: Outing) -> Bool {
  details = Details { ..was.details, cost: now.details.cost }
  details != was.details
    and now == Outing { ..was, details, status: now.status }
    and now.first_cost() == was.first_cost()
}

fn has_only_new_shares(was: Confirmation, now: Confirmation) -> Bool {
  now.waiting == was.waiting
    and now.former_members == was.former_members
    and was.shares.all((id, _) => now.shares.has(id))
    and now.shares.all((id, _) => was.shares.has(id))
}

fn the_past_stands(before: State, after: State, now: Moment) -> Bool {
  after.outings.all_old_rows(before.outings, outing => now < outing.leaves_at)
}

fn revisions_rise(before: State, after: State) -> Bool {
  after.replies.all_changes(before.replies, ((id, _), _, _) => has_risen(before, after, id))
    and after.outings.all_changes(before.outings, (id, _, _) => has_risen(before, after, id))
    and after.revisions.all_changes(before.revisions, (id, _, _) => has_risen(before, after, id))
}

fn departures_raise_revisions(before: State, after: State) -> Bool {
  after.departures.all_changes(before.departures, (member_id, was, now) => {
    (was is none) == (now is none) or after.outings.all().keys().all(id => {
      is_affected =
        after.outings.get(id)?.status is some(:open) and after.replies.has((id, member_id))
      not is_affected or has_risen(before, after, id)
    })
  })
}

fn has_risen(before: State, after: State, outing_id: Str) -> Bool {
  after.revision(outing_id) > before.revision(outing_id)
}
