// The order in which yeses are offered a seat. It isn't saved as a list, since only a member can
// change their reply and only a secretary an outing. A reply has its arrival, an outing has those
// whom it has moved to the front, and the two give each member a turn.
import ./promises { is_in_order }

// When a yes joined the queue. `revision` is the one that it gave the outing, so no two are alike.
// It's 0 for a yes from before there was a queue.
pub data Arrival { revision: Int, at: Moment }

// A passenger's position on the list that was confirmed at this revision.
pub data Promotion { revision: Int, position: Int }

// By member id.
pub type Front = Map<Text, Promotion>

// The lowest comes first.
pub data Turn { batch: Int, position: Int, at: Moment }
pub Turn is Ordered

// By member id, which settles a tie in favor of the longest-standing member.
pub type Queue = Map<Text, Turn>

// Those who were confirmed have a negative batch, with the latest list first. That's lost by
// joining the queue again.
pub fn Arrival.turn(self, promotion: Promotion?) -> Turn {
  if promotion is some(moved) and @revision <= moved.revision {
    return Turn { batch: -1 - moved.revision, position: moved.position, at: @at }
  }

  Turn { batch: @revision, position: 0, at: @at }
}

pub fn in_order(ids: [Text], queue: Queue) -> List<Text> {
  require ids.all(id => queue.has(id))
  claim is_permutation(result, ids)
  claim if ids.all_distinct(id => id) { is_in_order(result, queue) }

  ids.sorted_by(id => (queue[id], id[..]))
}

// Puts these passengers, who are in queue order, ahead of everyone else.
pub fn promote(take front: Front, passengers: [Text], revision: Int) -> Front {
  claim every id: Text {
    if passengers.has(id) {
      result.get(id) is some(moved)
        and moved.revision == revision
        and passengers.get(moved.position) == id
    } else {
      result.get(id) == (old front).get(id)
    }
  }

  for position, id in passengers {
    invariant every other: Text {
      if passengers[..position].has(other) {
        front.get(other) is some(moved)
          and moved.revision == revision
          and passengers.get(moved.position) == other
      } else {
        front.get(other) == (old front).get(other)
      }
    }

    front[id] = Promotion { revision, position }
  }

  front
}

// A yes that has just joined is behind every earlier one, whoever has been confirmed before.
pub proof fn nobody_overtakes_by_replying(
  earlier: Arrival,
  earlier_promotion: Promotion?,
  latest: Arrival,
  old_promotion: Promotion?,
) {
  require 0 <= earlier.revision < latest.revision
  require old_promotion is not some(moved) or moved.revision < latest.revision
  claim earlier.turn(earlier_promotion) < latest.turn(old_promotion)
}

// A passenger is ahead of anyone who was confirmed before or never, and of those further down the
// same list.
pub proof fn passengers_come_first(
  passenger: Arrival,
  promotion: Promotion,
  other: Arrival,
  other_promotion: Promotion?,
) {
  require 0 <= passenger.revision <= promotion.revision and 0 <= other.revision
  require other_promotion is not some(moved)
    or moved.revision < promotion.revision
    or (moved.revision == promotion.revision and moved.position > promotion.position)
  claim passenger.turn(promotion) < other.turn(other_promotion)
}
