// The outings, as every member sees them.
import server/backend { Now, User }
import ../share/money { Money }
import ./access
import ./account { name_of }
import ./allotment { Allotment, Demand }
import ./outing { Details, Outing, Stage }
import ./promises { foretells, is_list_of, is_price_of, is_saved_demand, splits_evenly }
import ./reply { Answer }
import ./state { State }
import ./tally { KnockOn, Place, Standing }

// `place` is that of the member who asked.
pub data Summary {
  key id: Text,
  details: Details,
  stage: Stage,
  head_count: Int,
  price: Money?,
  place: Place,
}

// `answer` is the latest from the member who asked, even if it's for another day. `going` is
// everyone's names, and `named_by` those who won't go without that member. `first_cost` is the
// cost that decided who goes, which may have been corrected since.
pub data Notice {
  summary: Summary,
  answer: Answer?,
  going: List<Text>,
  named_by: List<Text>,
  knock_on: KnockOn?,
  first_cost: Money,
}

pub data Clubmate { key id: Text, name: Text }

export query upcoming(user: User, db: State, now: Now) -> List<Summary> {
  claim if succeeds {
    every summary in result { is_true_of(summary, db, user.id) }
  }

  summarize_all(db, user, access.upcoming_outings(db, user, now), now)
}

// `next` is the cursor for the page of earlier ones, if there is one.
pub data PastOutings { outings: List<Summary>, next: Text? }

export query past(user: User, db: State, now: Now, cursor: Text?) -> PastOutings {
  claim if succeeds {
    every summary in result.outings { is_true_of(summary, db, user.id) }
  }

  page = access.past_outings(db, user, now, cursor else "")
  PastOutings { outings: summarize_all(db, user, page.items, now), next: page.next }
}

export query one(user: User, db: State, now: Now, id: Text) -> Notice {
  claim if succeeds {
    db.outings.row(id) is some(outing) and any list: Allotment {
      is_list_of(list, db, id, outing)
        and sums_up(result.summary, outing, list, user.id)
        and is_permutation(
          result.going,
          list.shares.keys().sorted().map(other => name_of(db, other)),
        )
        and (result.knock_on is not none) == list.shares.has(user.id)
        and any demand: Demand {
          is_saved_demand(demand, db, id, outing)
            and if result.knock_on is some(figures) {
              foretells(figures, user.id, list.shares, demand)
            }
        }
    }
  }

  outing = access.outing(db, user, id)
  standing = access.standing(db, user, id, outing)
  Notice {
    summary: summarize(id, outing, standing, now),
    answer: access.own_reply(db, user, id)?.answer,
    going: sorted_names(db, standing.going),
    named_by: sorted_names(db, standing.named_by),
    knock_on: standing.knock_on,
    first_cost: outing.first_cost(),
  }
}

pub fn sorted_names(db: State, ids: [Text]) -> List<Text> {
  ids.map(id => name_of(db, id)).sorted()
}

// The people whom this member could name as a companion.
export query clubmates(user: User, db: State) -> List<Clubmate> {
  others = db.member_ids().filter(id => id != user.id)
  others.map(id => Clubmate { id, name: name_of(db, id) }).sorted_by(it => it.name.lower_ascii())
}

pub fn summarize_all(
  db: State,
  user: User,
  outings: [(Text, Outing)],
  now: Moment,
) -> List<Summary> {
  claim if every (id, outing) in outings { identical(db.outings.row(id), some(outing)) } {
    every summary in result { is_true_of(summary, db, user.id) }
  }

  outings.map(((id, outing)) => summary_for(db, user, id, outing, now))
}

pub fn summary_for(db: State, user: User, id: Str, outing: Outing, now: Moment) -> Summary {
  claim if identical(db.outings.row(id), some(outing)) { is_true_of(result, db, user.id) }

  summarize(id, outing, access.standing(db, user, id, outing), now)
}

pub fn summarize(id: Str, outing: Outing, standing: Standing, now: Moment) -> Summary {
  Summary {
    id,
    details: outing.details,
    stage: outing.stage(now),
    head_count: standing.going.size,
    price: standing.price,
    place: standing.place,
  }
}

spec fn is_true_of(summary: Summary, db: State, member_id: Str) -> Bool {
  db.outings.row(summary.id) is some(outing) and any list: Allotment {
    is_list_of(list, db, summary.id, outing) and sums_up(summary, outing, list, member_id)
  }
}

// `summary` has the figures of `list`, whether it's confirmed, and this member's place
// on it. The store's rules see that a confirmed list splits the cost evenly, and every other list
// is proved to.
pub spec fn sums_up(summary: Summary, outing: Outing, list: Allotment, member_id: Str) -> Bool {
  shares = list.shares
  is_even = shares.is_empty() or splits_evenly(shares, outing.details.cost)
  summary.details == outing.details
    and (summary.stage is :confirmed | :over) == (outing.status is :confirmed(_))
    and (summary.stage is :canceled) == (outing.status is :canceled)
    and summary.head_count == shares.size
    and is_place_in(summary.place, list, member_id)
    and (not is_even or is_price_of(summary.price, shares))
}

pub spec fn is_place_in(place: Place, list: Allotment, member_id: Str) -> Bool {
  match place {
    :going(share) => list.shares.get(member_id) == share
    :waiting(number) => not list.shares.has(member_id)
      and 1 <= number <= list.waiting.size
      and list.waiting[number - 1] == member_id
    else => not list.shares.has(member_id) and not list.waiting.has(member_id)
  }
}
