// The rules' own reading of the saved replies. It's kept apart from access.stet and tally.stet, so
// that a slip there can't get past the rules too.
import server/private_rows
import ../allotment { Demand }
import ../group { Conditions, Group }
import ../outing { Outing }
import ../promises { are_saved_yeses, is_saved_demand }
import ../queue { Queue }
import ../reply { Reply }
import ../state { State }

pub fn reply_of(db: State, outing_id: Str, member_id: Str) -> Reply? {
  stored = try db.replies.get((outing_id, member_id))
  stored.read(private_rows.read_as(stored.owner))
}

// Returns none unless the member said yes.
pub fn conditions_of(db: State, outing_id: Str, member_id: Str) -> Conditions? {
  reply = try reply_of(db, outing_id, member_id)
  if reply.answer is :yes(conditions) { conditions } else { none }
}

pub fn current_demand(db: State, outing_id: Str, outing: Outing) -> Demand {
  claim is_saved_demand(result, db, outing_id, outing)

  yeses = current_yeses(db, outing_id)
  var queue = Queue()
  for id, _ in yeses {
    reply = reply_of(db, outing_id, id) else panic("their yes was just read")
    queue[id] = reply.turn(id, outing.front)
  }

  Demand { yeses, queue, cost: outing.details.cost, seats: outing.details.seats }
}

fn current_yeses(db: State, outing_id: Str) -> Group {
  claim are_saved_yeses(result, db, outing_id)

  outing = db.outings.get(outing_id) else return Group()
  var yeses = Group()
  for (_, id) in db.replies.all().under(outing_id).keys() {
    if reply_of(db, outing_id, id) is some(reply)
        and reply.answer is :yes(conditions)
        and reply.is_for_day_of(outing)
        and not db.departures.has(id) {
      yeses[id] = conditions
    }
  }

  yeses
}
