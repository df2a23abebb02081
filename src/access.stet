// Who may see what. Queries and mutations get their rows from these functions.
import server/backend { User }
import ./outing { Outing }
import ./state { State }

// Every member may see every outing. These are by id, with the soonest first.
pub fn upcoming_outings(db: State, _user: User, now: Moment) -> List<(Text, Outing)> {
  db.outings.all_by(it => it.leaves_at).after(now).map(row => (row.key(), row.value()))
}
