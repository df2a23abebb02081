// Proves that a preview comes true. The claims in desk.stet say how its figures are worked out, and
// these compare them with what the desk shows after the real thing. Nothing here is run.
import server/backend { Now, Staff }
import ./access
import ./desk
import ./promises { everyone_fits, is_demand_without, saved_turn, saved_yes }
import ./shares { Shares }
import ./state { State }

// `later` is any State in which the outing is open with the same bus, these people's yeses are
// gone, and the others' are as they were, with their turns. The outing may have been confirmed when
// it was previewed.
pub proof fn preview_comes_true(
  staff: Staff,
  db: State,
  later: State,
  now: Now,
  id: Text,
  withdrawing: List<Text>,
) {
  require db.outings.row(id) is some(was)
    and later.outings.row(id) is some(outing)
    and outing.status is :open
    and outing.details.cost == was.details.cost
    and outing.details.seats == was.details.seats
    and every member_id: Text {
      withdrawing.has(member_id)
        or saved_turn(later, id, member_id, outing.front)
          == saved_turn(db, id, member_id, was.front)
    }

  require every member_id: Text {
    saved_yes(later, id, member_id)
      == if withdrawing.has(member_id) { none } else { saved_yes(db, id, member_id) }
  }

  claim if desk.preview(staff, db, id, withdrawing) returns foreseen
      and desk.overview(staff, later, now, id) returns real {
    foreseen.head_count == real.summary.head_count and foreseen.price == real.summary.price
  }

  // Those who really gain or lose a seat are the ones that it named.
  claim if desk.preview(staff, db, id, withdrawing) returns foreseen
      and desk.overview(staff, db, now, id) returns shown
      and desk.overview(staff, later, now, id) returns real {
    desk.names_who_moves(foreseen, withdrawing, shown.proposal.shares, real.proposal.shares)
  }

  if db.outings.row(id) is some(was) and later.outings.row(id) is some(outing) {
    before = access.tally(db, staff, id, was)
    after = access.tally(later, staff, id, outing)
    foreseen = before.without(withdrawing)
    prove is_demand_without(withdrawing, after.today, before.today)
    promises.only_one_is_right(
      foreseen.shares, foreseen.waiting, after.allotment.shares, after.allotment.waiting,
      after.today,
    )
  }
}

// On an open outing, everyone on the list either withdraws, drops out or still goes, and anyone
// else who would go is among those who gain a seat.
pub proof fn preview_accounts_for_everyone(
  staff: Staff,
  db: State,
  now: Now,
  id: Text,
  withdrawing: List<Text>,
) {
  require db.outings.row(id) is some(outing) and outing.status is :open
  claim if desk.preview(staff, db, id, withdrawing) returns foreseen
      and desk.overview(staff, db, now, id) returns shown {
    foreseen.withdrawing + foreseen.losing.size + foreseen.head_count
      == shown.summary.head_count + foreseen.gaining.size
  }

  // If everyone fits, nobody gains by another's withdrawal.
  claim if db.outings.row(id) is some(outing)
      and desk.preview(staff, db, id, withdrawing) returns foreseen
      and everyone_fits(access.tally(db, staff, id, outing).today) {
    foreseen.gaining.is_empty()
  }

  if db.outings.row(id) is some(outing) {
    tally = access.tally(db, staff, id, outing)
    counts_add_up(withdrawing, tally.allotment.shares, tally.without(withdrawing).shares)
  }
}

proof fn counts_add_up(withdrawing: [Text], before: Shares, after: Shares) {
  require every id, _ in after { not withdrawing.has(id) }
  claim before.keys().count(id => withdrawing.has(id))
      + promises.dropouts(before, after, withdrawing)
      + after.size
    == before.size + promises.newcomers(before, after)

  staying = before.keys().filter(id => after.has(id))
  stayed = after.keys().filter(id => before.has(id))
  pigeonhole(staying, id => id, stayed)
  pigeonhole(stayed, id => id, staying)
}
