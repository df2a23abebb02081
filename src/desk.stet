// The secretary's view of an outing: every reply, and how the list was worked out.
import server/backend { Now, Staff }
import ../share/money { Money }
import ./access
import ./account { name_of }
import ./group { Conditions, Obstacle, Round }
import ./outings { Summary, summarize }
import ./shares { price_each }
import ./state { State }
import ./tally { Place, Tally }

// Someone who has replied, and their conditions. `companion` is a name.
pub data Respondent {
  key id: Text,
  name: Text,
  companion: Text?,
  limit: Money?,
  place: Place,
  replied_at: Moment,
}

// A round of the reckoning: how many were still in, what each would have paid, and who dropped out.
pub data Step { head_count: Int, price: Money?, dropouts: List<Dropout> }
pub data Dropout { who: Respondent, obstacle: Obstacle }

// `yet_to_reply` is names.
pub data Desk {
  summary: Summary,
  respondents: List<Respondent>,
  steps: List<Step>,
  yet_to_reply: List<Text>,
}

export query overview(staff: Staff, db: State, now: Now, id: Text) -> Desk {
  outing = access.outing_to_run(db, staff, id)
  tally = access.tally(db, staff, id, outing)
  silent = db.names.all().keys().filter(member_id => not tally.replies.has(member_id))
  Desk {
    summary: summarize(id, outing, tally.standing_of(staff.id), now),
    respondents: tally.replies.keys().map(member_id => respondent(db, tally, member_id)),
    steps: tally.reckoning.rounds.map(round => step(db, tally, round)),
    yet_to_reply: silent.map(member_id => name_of(db, member_id)).sorted(),
  }
}

fn respondent(db: State, tally: Tally, id: Str) -> Respondent {
  conditions = tally.yeses.get(id) else Conditions {}
  Respondent {
    id,
    name: name_of(db, id),
    companion: conditions.companion.map(companion_id => name_of(db, companion_id)),
    limit: conditions.limit,
    place: tally.place_of(id),
    replied_at: tally.replies[id].given_at,
  }
}

fn step(db: State, tally: Tally, round: Round) -> Step {
  dropouts =
    round.left_out.map((id, obstacle) => Dropout { who: respondent(db, tally, id), obstacle })
  Step {
    head_count: round.head_count,
    price: price_each(tally.cost, round.head_count),
    dropouts: dropouts.sorted_by(dropout => dropout.who.name[..]),
  }
}
