// Proves that a preview comes true. The claims in desk.stet say how its figures are worked out, and
// these compare them with what the desk shows after the real thing. Nothing here is run.
import server/backend { Now, Staff }
import ../share/money { Amount }
import ./access
import ./desk
import ./group { Group }
import ./promises { is_acceptable, is_fullest, is_fullest_without, saved_yes }
import ./shares { Shares }
import ./state { State }

// `later` is any State in which the outing is open at the same cost, these people's yeses are gone,
// and the others' are as they were. The outing may have been confirmed when it was previewed.
pub proof fn preview_comes_true(
  staff: Staff,
  db: State,
  later: State,
  now: Now,
  id: Text,
  withdrawing: List<Text>,
) {
  require db.outings.row(id) is some(was)
    and later.outings.row(id) is some(outing)
    and outing.status is :open
    and outing.details.cost == was.details.cost
  require every member_id: Text {
    saved_yes(later, id, member_id)
      == if withdrawing.has(member_id) { none } else { saved_yes(db, id, member_id) }
  }

  claim if desk.preview(staff, db, id, withdrawing) returns foreseen
      and desk.overview(staff, later, now, id) returns real {
    foreseen.head_count == real.summary.head_count and foreseen.price == real.summary.price
  }

  if db.outings.row(id) is some(was) and later.outings.row(id) is some(outing) {
    before = access.tally(db, staff, id, was)
    after = access.tally(later, staff, id, outing)
    same_people(
      withdrawing,
      before.without(withdrawing).shares,
      before.current_yeses,
      after.reckoning.shares,
      after.current_yeses,
      before.cost,
    )
  }
}

proof fn same_people(
  withdrawing: [Text],
  foreseen: Shares,
  yeses: Group,
  real: Shares,
  fewer: Group,
  cost: Amount,
) {
  require every id: Text {
    fewer.get(id) == if withdrawing.has(id) { none } else { yeses.get(id) }
  }

  require is_fullest_without(withdrawing, foreseen, yeses, cost)
  require is_fullest(real, fewer, cost)
  claim every id: Text { foreseen.has(id) == real.has(id) }
  claim foreseen.size == real.size

  // Each list would be acceptable in the other's place, so each has everyone who is on the other.
  prove foreseen.is_empty() or is_acceptable(foreseen, fewer, cost)
  prove real.is_empty() or is_acceptable(real, yeses, cost)
}

// On an open outing, everyone on the list either withdraws, drops out or still goes.
pub proof fn preview_accounts_for_everyone(
  staff: Staff,
  db: State,
  now: Now,
  id: Text,
  withdrawing: List<Text>,
) {
  require db.outings.row(id) is some(outing) and outing.status is :open
  claim if desk.preview(staff, db, id, withdrawing) returns foreseen
      and desk.overview(staff, db, now, id) returns shown {
    foreseen.withdrawing + foreseen.others_lost + foreseen.head_count == shown.summary.head_count
  }

  if db.outings.row(id) is some(outing) {
    tally = access.tally(db, staff, id, outing)
    counts_add_up(withdrawing, tally.reckoning.shares, tally.without(withdrawing).shares)
  }
}

proof fn counts_add_up(withdrawing: [Text], before: Shares, after: Shares) {
  require every id, _ in after { before.has(id) and not withdrawing.has(id) }
  claim before.keys().count(id => withdrawing.has(id))
      + promises.dropouts(before, after, withdrawing)
      + after.size
    == before.size

  staying = before.keys().filter(id => after.has(id))
  pigeonhole(staying, id => id, after.keys())
  pigeonhole(after.keys(), id => id, staying)
}
