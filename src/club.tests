// Helpers that set up a club for a scene.
import calls { Edit, ExportCall, Seen }
import test_tabs { BrowserTab }
import server/scenarios { TestClient }
import ../share/money { dollars }
import ./account { signed_in }
import ./desk
import ./group { at_most, only_with, plain }
import ./outing { Details, Seats, day, gardens }
import ./outings { Notice }
import ./people { invited }
import ./planning
import ./replies { Offer }
import ./reply { Answer }

pub data Member { client: TestClient, id: Text }

pub fn member(name: Str) -> Member {
  (client, id) = invited(name)
  Member { client, id }
}

pub fn secretary() -> TestClient { signed_in("admin") }

pub fn post(details: Details) -> Offer {
  Offer { outing_id: secretary().send(Server.planning.post("UTC", details)), details }
}

// The call that the reply form makes, if it began from the answer `was`.
pub fn reply_call(offer: Offer, answer: Answer, was: Answer? = none) -> ExportCall<Answer?> {
  Server.replies.give(Seen.of(offer), Edit<Answer?>.of(was, answer))
}

// Has a new member reply.
pub fn replying(name: Str, offer: Offer, answer: Answer) -> Member {
  newcomer = member(name)
  _ = newcomer.client.send(reply_call(offer, answer))
  newcomer
}

pub fn Member.notice(self, offer: Offer) -> Notice {
  @client.send(Server.outings.one(offer.outing_id))
}

// Saves their last answer unchanged.
pub fn Member.reply_again(self, offer: Offer) {
  answer = @notice(offer).answer else panic("they haven't replied")
  _ = @client.send(reply_call(offer, answer, was: answer))
}

pub fn Member.open(self, offer: Offer) -> BrowserTab {
  @client.open_tab("/outings/{offer.outing_id}")
}

// Has the secretary edit an outing, and returns it as it then is.
pub fn edited(offer: Offer, details: Details) -> Offer {
  _ = secretary().send(Server.planning.update(offer.outing_id, Edit.of(offer.details, details)))
  Offer { ..offer, details }
}

pub fn moved(offer: Offer, date: Str) -> Offer {
  edited(offer, Details { ..offer.details, day: day(date) })
}

// The call that the secretary's page makes, once she has seen what it would reopen.
pub fn removal_call(id: Str) -> ExportCall<()> {
  Server.people.remove(Seen.of(secretary().send(Server.people.removal(id))))
}

pub fn remove_member(id: Str) { secretary().send(removal_call(id)) }

pub data Party { offer: Offer, ann: Member, bo: Member, cy: Member, di: Member }

// Gardens is on June 1, with a $120 bus. Ann goes only with Bo, Cy would pay up to $70, and Di says
// no. So Ann, Bo and Cy are going at $40 each.
pub fn party_of_four() -> Party {
  (ann, bo, cy, di) = (member("Ann"), member("Bo"), member("Cy"), member("Di"))
  offer = post(Details { ..gardens(cost: 120), title: "Gardens", day: day("2027-06-01") })
  _ = ann.client.send(reply_call(offer, :yes(only_with(bo.id))))
  _ = bo.client.send(reply_call(offer, :yes(plain())))
  _ = cy.client.send(reply_call(offer, :yes(at_most(70))))
  _ = di.client.send(reply_call(offer, :no))
  Party { offer, ann, bo, cy, di }
}

pub data Five { offer: Offer, ann: Member, bo: Member, cy: Member, di: Member, ed: Member }

// Gardens is on June 1, with a $120 bus. The first four say a plain yes, and Ed hasn't replied.
pub fn four_of_five(seats: Int? = none) -> Five {
  offer = post(Details { ..gardens(120, seats), title: "Gardens", day: day("2027-06-01") })
  names: [Str] = ["Ann", "Bo", "Cy", "Di"]
  [ann, bo, cy, di] = names.map(name => replying(name, offer, :yes(plain()))) else never
  Five { offer, ann, bo, cy, di, ed: member("Ed") }
}

pub data Six {
  offer: Offer,
  ann: Member,
  bo: Member,
  cy: Member,
  di: Member,
  ed: Member,
  flo: Member,
}

// Gardens is on June 1, with a 4-seat bus at $120. All six say a plain yes, in the order that they
// joined.
pub fn six_for_four_seats() -> Six {
  offer = post(Details { ..gardens(cost: 120, seats: 4), title: "Gardens", day: day("2027-06-01") })
  names: [Str] = ["Ann", "Bo", "Cy", "Di", "Ed", "Flo"]
  [ann, bo, cy, di, ed, flo] = names.map(name => replying(name, offer, :yes(plain()))) else never
  Six { offer, ann, bo, cy, di, ed, flo }
}

// Di and Ed each go only with the other.
pub fn with_a_couple() -> Six {
  six = six_for_four_seats()
  six.di.change_to(six.offer, :yes(only_with(six.ed.id)))
  six.ed.change_to(six.offer, :yes(only_with(six.di.id)))
  six
}

pub fn Member.change_to(self, offer: Offer, answer: Answer) {
  _ = @client.send(reply_call(offer, answer, was: @notice(offer).answer))
}

pub fn with_seats(offer: Offer, seats: Seats) -> Offer {
  edited(offer, Details { ..offer.details, seats })
}

// What `going` says if these people pay $30 each.
pub fn at_30(names: Str) -> Text { names.words().list().map(name => "{name} $30.00").join(", ") }

// Who the desk says is waiting, as in "1 Flo, 2 Bo".
pub fn waiting(offer: Offer) -> Text {
  respondents = secretary().send(Server.desk.overview(offer.outing_id)).respondents
  respondents
    .filter_map(who => if who.place is :waiting(number) {
      Text("{number} {who.name}")
    } else {
      none
    })
    .sorted()
    .join(", ")
}

// Who the desk says is going, as in "Ann $60.00, Bo $60.00".
pub fn going(offer: Offer) -> Text {
  respondents = secretary().send(Server.desk.overview(offer.outing_id)).respondents
  respondents
    .filter_map(who => if who.place is :going(share) {
      Text("{who.name} {dollars(share)}")
    } else {
      none
    })
    .join(", ")
}

// Fourteen say yes to a $420 bus. Joan is left out for want of Percy, and then Arthur over the
// price, which leaves twelve at $35. Rose hasn't replied.
pub fn busy_outing() -> Offer {
  description = "A guided walk among 3,000 roses, then lunch in the orangery. The paths are level, and we'll be home by five."
  offer = post(Details { ..gardens(cost: 420, seats: 24), description })
  (harold, _) = (member("Harold Marsh"), member("Rose Tanaka"))
  edith = replying("Edith Marsh", offer, :yes(only_with(harold.id)))
  _ = harold.client.send(reply_call(offer, :yes(only_with(edith.id))))
  mabel = replying("Mabel Okafor", offer, :yes(at_most(35)))
  doris = replying("Doris Lindqvist", offer, :yes(plain()))
  percy = replying("Percy Adeyemi", offer, :no)
  others: List<(Text, Answer)> = [
    ("Walter Reyes", :yes(only_with(mabel.id))),
    ("Len Kowalski", :yes(only_with(doris.id))),
    ("Joan Whitfield", :yes(only_with(percy.id))),
    ("Arthur Pym", :yes(at_most(30))),
    ("Grace Chen", :yes(at_most(40))),
    ("Nora Quinn", :yes(at_most(60))),
    ("Frank Bell", :yes(plain())),
    ("Irene Vasquez", :yes(plain())),
    ("Stan Novak", :yes(plain())),
    ("Vera Singh", :yes(plain())),
  ]

  for (name, answer) in others { _ = replying(name, offer, answer) }
  offer
}
