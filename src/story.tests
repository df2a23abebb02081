// A model of the news that one member is due, as events happen to an outing. dropping.tests and
// delivery.tests compare the real mail with it.
import calls { Edit }
import time
import server/scenarios { TestClient }
import ./backlog { News }
import ./club { Member, day, gardens, look_at, plain, removal_call, reply_call, signed_in }
import ./deciding
import ./people
import ./planning
import ./replies { Offer }
import ./reply { Answer }

// Each happens if it can. Bo's leaving reopens a list that he's on. A decision confirms an open
// list, and reopens a confirmed one. A new day is one of two, so the next moves it back. A
// correction changes every share.
pub type Event =
  | new_place
  | new_day
  | decision
  | correction
  | bo_changes_his_mind
  | bo_leaves_or_returns

// Ann is always going, and Bo has no conditions. `news` is all that there has been for him, in
// order, and the last four fields are what he has yet to be told.
pub data Story {
  offer: Offer,
  ann: Member,
  bo: Member,
  replied_for: time.Date = gardens().day,
  is_confirmed: Bool = false,
  says_yes: Bool = true,
  is_away: Bool = false,
  news: List<News> = [],
  unheard_changes: Int = 0,
  has_unheard_place: Bool = false,
  has_unheard_share: Bool = false,
  unheard_reopenings: Int = 0,
}

// Posts an outing, to which both say a plain yes.
pub fn Story.new(sue: TestClient, ann: Member, bo: Member) -> Story {
  offer = Offer { outing_id: sue.send(Server.planning.post("UTC", gardens())), details: gardens() }
  for it in [ann, bo] { _ = it.client.send(reply_call(offer, :yes(plain()))) }
  Story { offer, ann, bo }
}

fn Story.reply_stands(self) -> Bool { @replied_for == @offer.details.day }

fn Story.is_going(self) -> Bool { @says_yes and @reply_stands() and not @is_away }

pub fn Story.go_on(edit self, sue: TestClient, event: Event) {
  match event {
    :new_place | :new_day => if not @is_confirmed {
      was = copy @offer.details
      if event is :new_day {
        @offer.details.day = if was.day == gardens().day {
          day("2027-03-25")
        } else {
          gardens().day
        }
      } else {
        @offer.details.meeting_place = if was.meeting_place == "Library steps" {
          "Town square"
        } else {
          "Library steps"
        }
      }

      _ = sue.send(Server.planning.update(@offer.outing_id, Edit.of(was, @offer.details)))
      if event is :new_day { @ann.reply_again(@offer) }
      if not @is_away {
        @unheard_changes += 1
        @news.push(:changed)
      }
    }
    :decision => {
      seen = look_at(@offer, sue)
      sue.send(
        if @is_confirmed { Server.deciding.reopen(seen) } else { Server.deciding.confirm(seen) }
      )
      @is_confirmed = not @is_confirmed
      @has_unheard_place = @is_confirmed and @is_going()
      @has_unheard_share = false
      if not @is_confirmed and @is_going() { @unheard_reopenings += 1 }
      if @is_going() {
        @news.push(if @is_confirmed { :confirmed } else { :reopened })
      }
    }
    :correction => if @is_confirmed {
      @offer.details.cost = if @offer.details.cost == 100 { 130 } else { 100 }
      seen = look_at(@offer, sue)
      sue.send(Server.deciding.correct_cost(seen, @offer.details.cost))
      @has_unheard_share = @has_unheard_place
      if @has_unheard_place { @news.push(:corrected) }
    }
    :bo_changes_his_mind => if not @is_confirmed and not @is_away {
      (was, now) = if @says_yes {
        (Answer.yes(plain()), Answer.no)
      } else {
        (Answer.no, Answer.yes(plain()))
      }

      _ = @bo.client.send(reply_call(@offer, now, was))
      @says_yes = not @says_yes
      @replied_for = @offer.details.day
    }
    :bo_leaves_or_returns => {
      if @has_unheard_place {
        (@is_confirmed, @has_unheard_place, @has_unheard_share) = (false, false, false)
      }

      @is_away = not @is_away
      sue.send(if @is_away { removal_call(@bo.id) } else { Server.people.welcome_back(@bo.id) })
      if not @is_away { @bo.client = signed_in("bo") }
    }
  }
}

pub fn Story.subjects_due(self) -> List<Text> {
  if @is_away { return [] }
  change: Text = if @is_confirmed or @reply_stands() {
    "Change of plan"
  } else {
    "Please reply again"
  }

  List.filled(@unheard_changes, change)
    + List.filled(if @has_unheard_share { 1 } else { 0 }, Text("Cost corrected"))
    + List.filled(if @is_confirmed { 0 } else { @unheard_reopenings }, Text("Reopened"))
    + List.filled(if @has_unheard_place { 1 } else { 0 }, Text("You're going"))
}
