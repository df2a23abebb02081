import calls { Edit }
import time
import server/scenarios { TestClient, anonymous, checkpoint, set_peer, wait }
import ./club {
  Member, Party, at_most, cancel_now, confirm_now, confirmed_six, correct_now, day, desk_of, edited,
  gardens, going, look_at, mail_after, mailed_code, member, mixed_replies, moved, party, plain,
  post, removal_call, remove_member, reopen_now, reply_call, replying, secretary, signed_in,
  waiting, with_seats,
}
import ./deciding
import ./main { play }
import ./outing { Confirmation, Details }
import ./people
import ./planning
import ./replies { Offer }
import ./reply { Answer }
import ./reset

with scenarios

test "a new outing is mailed to members, but not to one who has left" {
  play(() => {
    (_, bo) = (member("ann"), member("bo"))
    remove_member(bo.id)
    [to_ann, to_bo] = mail_after(["ann", "bo"], () => _ = post(gardens())) else never
    expect to_ann.contains("When: Thursday, March 18, 2027, at 8:30") and to_ann.contains("$100.00")
    expect to_ann.contains("https://app.example/outings/") and to_bo == ""
  })
}

test "everyone who said yes is told their own outcome, and told again if it's undone" {
  play(() => {
    offer = post(gardens(cost: 100.01))
    for name in ["ann", "bo"] { _ = replying(name, offer, :yes(plain())) }
    _ = (replying("cy", offer, :yes(at_most(5))), replying("di", offer, :no))
    everyone: [Str] = ["ann", "bo", "cy", "di"]
    [ann, bo, cy, di] = mail_after(everyone, () => confirm_now(offer)) else never
    expect ann.contains("Your share of the bus is $50.01.") and bo.contains("is $50.00.")
    expect cy.contains("confirmed without you") and di == ""

    reopened = mail_after(everyone, () => reopen_now(offer))
    expect reopened.map(text => text.contains("reopened the list")) == [true, true, true, false]
    canceled = mail_after(everyone, () => cancel_now(offer))
    expect canceled.all(text => text.contains("called this outing off"))
  })
}

test "a change of cost or destination is mailed, but a corrected description isn't" {
  play(() => {
    (_, offer) = (member("ann"), post(gardens()))
    (details, is_news) = each(
      (gardens(cost: 120), true),
      (Details { ..gardens(), title: "Casino" }, true),
      (Details { ..gardens(), description: "Hats!" }, false),
    )
    editing = Server.planning.update(offer.outing_id, Edit.of(gardens(), details))
    expect mail_after(["ann"], () => _ = secretary().send(editing))[0].contains("has changed")
      == is_news
  })
}

test "nobody is mailed about more seats, even as they get one, or a new day to reply by" {
  play(() => {
    Party { offer: first, ed, .. } = party(yeses: 4, seats: 4)
    ed.change_to(first, :yes(plain()))
    expect waiting(first) == "1 Ed"

    everyone: [Str] = ["ann", "bo", "cy", "di", "ed", "admin"]
    var offer = copy first
    expect mail_after(everyone, () => offer = with_seats(offer, 5)).all(text => text == "")
    expect going(offer) == "Ann $24.00, Bo $24.00, Cy $24.00, Di $24.00, Ed $24.00"
    sooner = Details { ..offer.details, reply_by: day("2027-05-01") }
    expect mail_after(everyone, () => _ = edited(offer, sooner)).all(text => text == "")
  })
}

test "someone who is invited hears only the news from after they've accepted" {
  play(() => {
    (sue, since) = (secretary(), checkpoint())
    sue.send(Server.people.invite("Harold", "harold@example.com", :member))
    code = mailed_code("harold", since)
    offer = party(yeses: 4).offer
    expect desk_of(offer).yet_to_reply.has("Harold")
    wait(1m)
    anonymous().send(Server.reset.set_password(code, "a-password"))
    wait(1h)
    cancel_now(offer)
    wait(1m)
    expect since.outgoing_calls("MAIL harold@").map(sent => sent.header("Subject"))
      == ["You're invited to Club Outings", "Canceled: Gardens"]
  })
}

test "each change of plan asks for a new reply from just those whose reply is for another day" {
  play(() => {
    Party { offer: first, cy, .. } = mixed_replies()
    everyone: [Str] = ["ann", "bo", "cy", "di", "admin"]
    var offer = copy first
    on_moving = mail_after(everyone, () => offer = moved(offer, "2027-06-08"))
    expect on_moving.map(gist) == ["again", "again", "again", "again", "invited"]
    expect on_moving.all(text => text.contains("When: Tuesday, June 8, 2027"))

    cy.reply_again(offer)
    dearer = Details { ..offer.details, cost: 130 }
    expect mail_after(everyone, () => offer = edited(offer, dearer)).map(gist)
      == ["again", "again", "stands", "again", "invited"]
    expect mail_after(everyone, () => _ = moved(offer, "2027-06-01")).map(gist)
      == ["stands", "stands", "again", "stands", "invited"]
  })
}

// What a letter says about the member's reply.
fn gist(text: Str) -> Text {
  phrases: [(Str, Str)] = [
    ("reply again", "again"),
    ("stands", "stands"),
    ("Would you like to come?", "invited"),
  ]
  phrases.filter(it => text.contains(it.0)).map(it => it.1).join(" and ")
}

test "someone whose reply is for another day isn't told that a condition of theirs wasn't met" {
  play(() => {
    Party { offer: first, ann, bo, .. } = mixed_replies()
    offer = moved(first, "2027-06-08")
    for it in [ann, bo] { it.reply_again(offer) }
    [to_ann, to_cy] = mail_after(["ann", "cy"], () => confirm_now(offer)) else never
    expect to_ann.contains("Your share of the bus is $60.00.") and to_cy == ""
  })
}

test "a change of day that was held up says if the list has been confirmed without them" {
  outing = Outing {
    details: gardens(),
    zone: "UTC",
    leaves_at: Moment.epoch(),
    status: :confirmed(Confirmation { shares: Map() }),
  }

  stands = each(none, some(true), some(false))
  (_, text) = wording(Letter { member_id: "ann", news: :changed }, outing, stands) else never
  expect text.contains("your reply didn't count") == (stands == false)
}

test "a confirmation that was held up isn't sent once the list has been reopened" {
  reopened = Outing { details: gardens(), zone: "UTC", leaves_at: Moment.epoch(), status: :open }
  expect wording(Letter { member_id: "ann", news: :confirmed }, reopened, true) is none
}

test "someone who was welcomed back is told when the list is reopened" {
  play(() => {
    (sue, offer) = (secretary(), post(gardens()))
    (_, bo) = (replying("ann", offer, :yes(plain())), replying("bo", offer, :yes(plain())))
    remove_member(bo.id)
    confirm_now(offer)
    sue.send(Server.people.welcome_back(bo.id))
    expect mail_after(["bo"], () => reopen_now(offer))[0].contains("reopened the list")
  })
}

// Does something while the mail relay is down, and returns the subjects of the mail that Bo gets
// once it's back, without the outing's title.
fn held_up_for_bo(act: fn()) -> List<Text> {
  wait(1m)
  since = checkpoint()
  set_peer("smtp", :down, optional: true)
  act()
  set_peer("smtp", :ok)
  wait(2m)
  since.outgoing_calls("MAIL bo@").map(sent => Text(sent.header("Subject").cut(':').0)).sorted()
}

test "a change of day is still mailed if the list is confirmed before it goes out" {
  play(() => {
    offer = post(gardens())
    bo = replying("bo", offer, :yes(plain()))
    subjects = held_up_for_bo(() => {
      bo.reply_again(moved(offer, "2027-03-10"))
      confirm_now(offer)
    })

    expect subjects == ["Change of plan", "You're going"]
  })
}

test "someone who has withdrawn isn't told that a condition of theirs wasn't met" {
  play(() => {
    offer = post(gardens())
    (_, bo) = (replying("ann", offer, :yes(plain())), replying("bo", offer, :yes(plain())))
    subjects = held_up_for_bo(() => {
      confirm_now(offer)
      reopen_now(offer)
      _ = bo.client.send(reply_call(offer, :no, was: Answer.yes(plain())))
      confirm_now(offer)
    })

    expect subjects.is_empty()
  })
}

test "a held-up correction gives way to a later one only for those whose share changes again" {
  play(() => {
    offer = confirmed_six().offer
    [to_ann, to_bo] = mail_after(["ann", "bo"], () => {
      set_peer("smtp", :down, optional: true)
      correct_now(offer, 130)
      correct_now(offer, 130.01)
      set_peer("smtp", :ok)
      wait(2m)
    }) else never

    expect to_ann.contains("is now $32.51.") and to_bo.contains("is now $32.50.")
  })
}

// ## Any run of events

// Each happens if it can. Bo's leaving reopens a list that he's on.
// A decision confirms an open list, and reopens a confirmed one. A new
// day is one of two, so the next moves it back. A correction changes every share.
pub type Event =
  | new_place
  | new_day
  | decision
  | correction
  | bo_changes_his_mind
  | bo_leaves_or_returns

// Ann is always going, and Bo has no conditions. `news` is all that there has been for him, in
// order, and the last four fields are what he has yet to be told.
pub data Story {
  offer: Offer,
  ann: Member,
  bo: Member,
  replied_for: time.Date = gardens().day,
  is_confirmed: Bool = false,
  says_yes: Bool = true,
  is_away: Bool = false,
  news: List<News> = [],
  unheard_changes: Int = 0,
  has_unheard_place: Bool = false,
  has_unheard_share: Bool = false,
  unheard_reopenings: Int = 0,
}

// Posts an outing, to which both say a plain yes.
pub fn Story.new(sue: TestClient, ann: Member, bo: Member) -> Story {
  offer = Offer { outing_id: sue.send(Server.planning.post("UTC", gardens())), details: gardens() }
  for it in [ann, bo] { _ = it.client.send(reply_call(offer, :yes(plain()))) }
  Story { offer, ann, bo }
}

fn Story.reply_stands(self) -> Bool { @replied_for == @offer.details.day }

fn Story.is_going(self) -> Bool { @says_yes and @reply_stands() and not @is_away }

pub fn Story.go_on(edit self, sue: TestClient, event: Event) {
  match event {
    :new_place | :new_day => if not @is_confirmed {
      was = copy @offer.details
      if event is :new_day {
        @offer.details.day = if was.day == gardens().day {
          day("2027-03-25")
        } else {
          gardens().day
        }
      } else {
        @offer.details.meeting_place = if was.meeting_place == "Library steps" {
          "Town square"
        } else {
          "Library steps"
        }
      }

      _ = sue.send(Server.planning.update(@offer.outing_id, Edit.of(was, @offer.details)))
      if event is :new_day { @ann.reply_again(@offer) }
      if not @is_away {
        @unheard_changes += 1
        @news.push(:changed)
      }
    }
    :decision => {
      seen = look_at(@offer, sue)
      sue.send(
        if @is_confirmed { Server.deciding.reopen(seen) } else { Server.deciding.confirm(seen) }
      )
      @is_confirmed = not @is_confirmed
      @has_unheard_place = @is_confirmed and @is_going()
      @has_unheard_share = false
      if not @is_confirmed and @is_going() { @unheard_reopenings += 1 }
      if @is_going() {
        @news.push(if @is_confirmed { :confirmed } else { :reopened })
      }
    }
    :correction => if @is_confirmed {
      @offer.details.cost = if @offer.details.cost == 100 { 130 } else { 100 }
      seen = look_at(@offer, sue)
      sue.send(Server.deciding.correct_cost(seen, @offer.details.cost))
      @has_unheard_share = @has_unheard_place
      if @has_unheard_place { @news.push(:corrected) }
    }
    :bo_changes_his_mind => if not @is_confirmed and not @is_away {
      (was, now) = if @says_yes {
        (Answer.yes(plain()), Answer.no)
      } else {
        (Answer.no, Answer.yes(plain()))
      }

      _ = @bo.client.send(reply_call(@offer, now, was))
      @says_yes = not @says_yes
      @replied_for = @offer.details.day
    }
    :bo_leaves_or_returns => {
      if @has_unheard_place {
        (@is_confirmed, @has_unheard_place, @has_unheard_share) = (false, false, false)
      }

      @is_away = not @is_away
      sue.send(if @is_away { removal_call(@bo.id) } else { Server.people.welcome_back(@bo.id) })
      if not @is_away { @bo.client = signed_in("bo") }
    }
  }
}

fn Story.subjects_due(self) -> List<Text> {
  if @is_away { return [] }
  change: Text = if @is_confirmed or @reply_stands() {
    "Change of plan"
  } else {
    "Please reply again"
  }

  List.filled(@unheard_changes, change)
    + List.filled(if @has_unheard_share { 1 } else { 0 }, Text("Cost corrected"))
    + List.filled(if @is_confirmed { 0 } else { @unheard_reopenings }, Text("Reopened"))
    + List.filled(if @has_unheard_place { 1 } else { 0 }, Text("You're going"))
}

fn every_run(length: Int) -> List<List<Event>> {
  if length == 0 { return [[]] }
  every_run(length - 1).flat_map(run => Event.all.map(event => run + [event]))
}

test "however long mail is held up, a member hears all that still holds and nothing else" {
  set_time_limit(5m)
  first = Event.all[each(0..Event.all.size)]
  play(() => {
    (sue, ann) = (secretary(), member("ann"))
    var bo = member("bo")
    for events in every_run(3).map(rest => [first] + rest) {
      var story = Story(sue, ann, bo)
      subjects = held_up_for_bo(() => for event in events { story.go_on(sue, event) })
      expect (events, subjects) == (events, story.subjects_due())
      if story.is_away { story.go_on(sue, :bo_leaves_or_returns) }
      bo = story.bo
    }
  })
}
