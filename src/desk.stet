// The secretary's view of an outing: every reply, and how the list was worked out.
import server/backend { Now, Staff }
import ../share/money { Money }
import ./access
import ./account { name_of }
import ./allotment { Allotment, Demand, Explanation }
import ./deciding { Proposal }
import ./group { Conditions, Obstacle }
import ./outings { Summary, is_place_in, sorted_names, summarize, sums_up }
import ./promises {
  dropouts, foretells, has_replied, is_list_of, is_price_of, is_right_without, is_saved_demand,
  newcomers,
}
import ./shares { Shares, price_each }
import ./state { State }
import ./tally { KnockOn, Place, Tally }

// Someone who has replied for this day, and their conditions. `companion` is a name.
pub data Respondent {
  key id: Text,
  name: Text,
  companion: Text?,
  limit: Money?,
  place: Place,
  replied_at: Moment,
}

// A round of the reckoning: how many were still in, what each would have paid, and who dropped out.
// It has `seats` if they were too many for the bus, and then its price is a full bus's.
pub data Step { head_count: Int, seats: Int?, price: Money?, dropouts: List<Dropout> }
pub data Dropout { who: Respondent, obstacle: Obstacle }

// `respondents` is in order of name, and `knock_ons` has each passenger's, by their id.
// `yet_to_reply` is names, and `to_reply_again` is those of them who replied for another day.
// `could_go` is the head count if seats were no limit. That and `steps` go by `steps_cost`, which
// is today's cost unless that's a correction that would lead to another list.
pub data Desk {
  summary: Summary,
  proposal: Proposal,
  respondents: List<Respondent>,
  steps: List<Step>,
  steps_cost: Money,
  could_go: Int,
  yet_to_reply: List<Text>,
  to_reply_again: List<Text>,
  knock_ons: Map<Text, KnockOn>,
}

export query overview(staff: Staff, db: State, now: Now, id: Text) -> Desk {
  claim if succeeds {
    Proposal { outing_id, revision, shares } = result.proposal
    db.outings.row(id) is some(outing)
      and outing_id == id
      and revision == db.revision(id)
      and (any list: Allotment {
        identical(list.shares, shares)
          and is_list_of(list, db, id, outing)
          and sums_up(result.summary, outing, list, staff.id)
          and every who in result.respondents { is_place_in(who.place, list, who.id) }
      })
      and any demand: Demand {
        is_saved_demand(demand, db, id, outing) and every member_id, _ in shares {
          result.knock_ons.get(member_id) is some(figures)
            and foretells(figures, member_id, shares, demand)
        }
      }
  }

  // The passenger list is printed from `respondents`, so it names everyone who has replied for this
  // day.
  claim if succeeds {
    (every who in result.respondents { db.names.row(who.id) is not some(name) or who.name == name })
      and every member_id: Text {
        has_replied(db, id, member_id) == (any who in result.respondents { who.id == member_id })
      }
  }

  outing = access.outing_to_run(db, staff, id)
  tally = access.tally(db, staff, id, outing)
  respondents = tally.replies.keys().map(member_id => respondent(db, tally, member_id))
  silent = db.member_ids().filter(member_id => not tally.replies.has(member_id))
  explanation = tally.allotment.explanation
  Desk {
    summary: summarize(id, outing, tally.standing_of(staff.id), now),
    proposal: Proposal { outing_id: id, revision: db.revision(id), shares: tally.allotment.shares },
    respondents: respondents.sorted_by(who => who.name.lower_ascii()),
    steps: steps_of(db, tally, explanation),
    steps_cost: explanation.cost,
    could_go: explanation.could_go,
    yet_to_reply: sorted_names(db, silent),
    to_reply_again: sorted_names(
      db,
      silent.filter(member_id => tally.to_reply_again.has(member_id)),
    ),
    knock_ons: tally.knock_ons(),
  }
}

// `withdrawing` counts only those who are on the list now. `losing` and `gaining` are the ids of
// the others who would lose a seat or get one. `has_club_changed` says that someone who said yes
// has left or come back since the list was confirmed.
pub data Preview {
  withdrawing: Int,
  losing: List<Text>,
  gaining: List<Text>,
  steps: List<Step>,
  waiting: Int,
  head_count: Int,
  price: Money?,
  has_club_changed: Bool,
}

export query preview(staff: Staff, db: State, id: Text, member_ids: List<Text>) -> Preview {
  claim if succeeds {
    db.outings.row(id) is some(outing) and any list: Allotment {
      is_list_of(list, db, id, outing)
        and result.withdrawing == list.shares.keys().count(it => member_ids.has(it))
        and any demand: Demand {
          is_saved_demand(demand, db, id, outing) and any after: Allotment {
            is_right_without(member_ids, after.shares, after.waiting, demand)
              and result.losing.size == dropouts(list.shares, after.shares, member_ids)
              and result.gaining.size == newcomers(list.shares, after.shares)
              and names_who_moves(result, member_ids, list.shares, after.shares)
              and result.waiting == after.waiting.size
              and result.head_count == after.shares.size
              and is_price_of(result.price, after.shares)
          }
        }
    }
  }

  tally = access.tally(db, staff, id, access.outing_to_run(db, staff, id))
  after = tally.without(member_ids)
  proof promises.price_is_largest_share(after.shares, tally.today.cost)
  Preview {
    withdrawing: tally.allotment.shares.keys().count(member_id => member_ids.has(member_id)),
    losing: tally.losing(member_ids, after.shares),
    gaining: tally.gaining(after.shares),
    steps: preview_steps(db, tally, after.explanation),
    waiting: after.waiting.size,
    head_count: after.shares.size,
    price: price_each(tally.today.cost, after.shares.size),
    has_club_changed: tally.today.yeses != tally.when_decided.yeses,
  }
}

pub spec fn names_who_moves(
  shown: Preview,
  withdrawing: [Text],
  before: Shares,
  after: Shares,
) -> Bool {
  every id: Text {
    shown.gaining.has(id) == (after.has(id) and not before.has(id))
      and shown.losing.has(id) == (before.has(id) and not after.has(id) and not withdrawing.has(id))
  }
}

// If the bus is full, the rounds go over those whom it has left out already, which isn't news.
fn preview_steps(db: State, tally: Tally, explanation: Explanation) -> List<Step> {
  var steps = steps_of(db, tally, explanation)
  if tally.allotment.explanation.could_go > tally.allotment.shares.size {
    for edit it in steps {
      it.dropouts.retain(dropout => dropout.who.place is not :left_out(_))
    }

    steps.retain(it => it.seats is not none or not it.dropouts.is_empty())
  }

  steps
}

fn respondent(db: State, tally: Tally, id: Str) -> Respondent {
  conditions = tally.when_decided.yeses.get(id) else tally.today.yeses.get(id) else Conditions {}
  Respondent {
    id,
    name: name_of(db, id),
    companion: conditions.companion.map(companion_id => name_of(db, companion_id)),
    limit: conditions.limit,
    place: tally.place_of(id),
    replied_at: tally.replies[id].given_at,
  }
}

fn steps_of(db: State, tally: Tally, explanation: Explanation) -> List<Step> {
  explanation.rounds.map(round => {
    leaving =
      round.left_out.map((id, obstacle) => Dropout { who: respondent(db, tally, id), obstacle })
    Step {
      head_count: round.head_count,
      seats: round.seats,
      price: price_each(explanation.cost, round.seats else round.head_count),
      dropouts: leaving.sorted_by(dropout => dropout.who.name[..]),
    }
  })
}
