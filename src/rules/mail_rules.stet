// The store's rule for the mail that has yet to go.
import server/saved_state
import ../state { State }

pub fn check(before: State, after: State, edit tx: saved_state.Tx) {
  tx.guard_rule(
    "news joins the back of a backlog, and leaves from the front",
    news_keeps_its_order(before, after),
  )
}

fn news_keeps_its_order(before: State, after: State) -> Bool {
  after.backlogs.all_changes(before.backlogs, (_, old_backlog, new_backlog) => {
    (some(earlier), some(later)) = (old_backlog, new_backlog) else return true
    (was, now) = (earlier.items.map(it => it.news), later.items.map(it => it.news))
    if now.size >= was.size { now[..was.size] == was } else { was[was.size - now.size..] == now }
  })
}
