// The outings, as every member sees them.
import server/backend { Now, User }
import ./access
import ./outing { Details }
import ./state { State }

pub data Summary { key id: Text, details: Details }

export query upcoming(user: User, db: State, now: Now) -> List<Summary> {
  access.upcoming_outings(db, user, now)
    .map(((id, outing)) => Summary { id, details: outing.details })
}
