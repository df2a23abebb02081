// The helpers that test files share. This imports no other file's helpers, so any may import it.
//
// `Server.FILE.NAME(…)` makes the call that the page would. A client's `send` sends it and returns
// the result, or fails as it would on the page. `post_call` returns the whole reply.
import calls { Edit, ExportCall, Seen }
import test_tabs { BrowserTab, css }
import time
import server/scenarios {
  Checkpoint, TestClient, anonymous, as_user, becomes_true, checkpoint, last_as_reply, wait,
}
import ../share/money { Amount, Money, dollars }
import ./account
import ./deciding { Proposal }
import ./desk { Desk }
import ./group { Conditions }
import ./outing { Details, Seats, Stage }
import ./outings { Notice }
import ./people
import ./planning
import ./replies { Offer }
import ./reply { Answer }
import ./reset
import ./roles { Role }

// ## Plain values

pub fn plain() -> Conditions { Conditions {} }
pub fn only_with(companion: Str) -> Conditions { Conditions { companion: Text(companion) } }
pub fn at_most(limit: Amount) -> Conditions { Conditions { limit } }

pub fn day(text: Str) -> time.Date { time.Date.parse(text) else panic("not a date") }

// Scenes start on March 1, 2027, so this is 17 days ahead.
pub fn gardens(cost: Money = 100, seats: Int? = none) -> Details {
  Details {
    title: "Rose gardens",
    day: day("2027-03-18"),
    departure: time.TimeOfDay.parse("08:30") else panic("not a time"),
    meeting_place: "Library steps",
    cost,
    seats: seats.map(count => Seats.of(count) else panic("too many seats")),
  }
}

// ## Members

// The settings in `play` add an admin, who is `signed_in("admin")`.
pub fn signed_in(name: Str) -> TestClient {
  signing_in = Server.account.sign_in("{name}@example.com", "a-password")
  as_user(name).with_login(anonymous().post_call(signing_in))
}

pub fn secretary() -> TestClient { signed_in("admin") }

pub data Member { client: TestClient, id: Text }

// Invites someone, who accepts and signs in. Ann Lee signs in as "ann".
pub fn member(name: Str, role: Role = :member) -> Member {
  (admin, since, login) = (secretary(), checkpoint(), name.cut(' ').0.lower_ascii())
  admin.send(Server.people.invite(name, "{login}@example.com", role))
  anonymous().send(Server.reset.set_password(mailed_code(login, since), "a-password"))
  Member { client: signed_in(login), id: id_of(admin, login) }
}

pub fn id_of(staff: TestClient, name: Str) -> Text {
  everyone = staff.send(Server.people.list())
  copy (everyone.first_where(it => it.email == "{name}@example.com") else panic("not listed")).id
}

// The call that the secretary's page makes, once she has seen what it would reopen.
pub fn removal_call(id: Str) -> ExportCall<()> {
  Server.people.remove(Seen.of(secretary().send(Server.people.removal(id))))
}

pub fn remove_member(id: Str) { secretary().send(removal_call(id)) }

// ## Posting and editing

pub fn post(details: Details) -> Offer {
  Offer { outing_id: secretary().send(Server.planning.post("UTC", details)), details }
}

// Has the secretary edit an outing, and returns it as it then is.
pub fn edited(offer: Offer, details: Details) -> Offer {
  _ = secretary().send(Server.planning.update(offer.outing_id, Edit.of(offer.details, details)))
  Offer { ..offer, details }
}

pub fn moved(offer: Offer, date: Str) -> Offer {
  edited(offer, Details { ..offer.details, day: day(date) })
}

pub fn with_seats(offer: Offer, seats: Seats) -> Offer {
  edited(offer, Details { ..offer.details, seats })
}

// ## Replying

// The call that the reply form makes, if it began from the answer `was`.
pub fn reply_call(offer: Offer, answer: Answer, was: Answer? = none) -> ExportCall<Answer?> {
  Server.replies.give(Seen.of(offer), Edit<Answer?>.of(was, answer))
}

// Has a new member reply.
pub fn replying(name: Str, offer: Offer, answer: Answer) -> Member {
  newcomer = member(name)
  _ = newcomer.client.send(reply_call(offer, answer))
  newcomer
}

pub fn Member.notice(self, offer: Offer) -> Notice {
  @client.send(Server.outings.one(offer.outing_id))
}

pub fn Member.change_to(self, offer: Offer, answer: Answer) {
  _ = @client.send(reply_call(offer, answer, was: @notice(offer).answer))
}

// Saves their last answer unchanged.
pub fn Member.reply_again(self, offer: Offer) {
  answer = @notice(offer).answer else panic("they haven't replied")
  _ = @client.send(reply_call(offer, answer, was: answer))
}

// ## Reading the desk

// A race or a long run passes a secretary who is signed in already, since signing in slows it.
pub fn desk_of(offer: Offer, staff: TestClient? = none) -> Desk {
  (staff else secretary()).send(Server.desk.overview(offer.outing_id))
}

pub fn stage_of(offer: Offer) -> Stage {
  secretary().send(Server.outings.one(offer.outing_id)).summary.stage
}

// Who the desk says is going, as in "Ann $60.00, Bo $60.00".
pub fn going(offer: Offer) -> Text {
  desk_of(offer).respondents
    .filter_map(who => if who.place is :going(share) {
      Text("{who.name} {dollars(share)}")
    } else {
      none
    })
    .join(", ")
}

// Who the desk says is waiting, as in "1 Flo, 2 Bo".
pub fn waiting(offer: Offer) -> Text {
  desk_of(offer).respondents
    .filter_map(who => if who.place is :waiting(number) {
      Text("{number} {who.name}")
    } else {
      none
    })
    .sorted()
    .join(", ")
}

// What `going` says if these people all pay the same.
pub fn all_at(names: Str, share: Str) -> Text {
  names.words().list().map(name => "{name} {share}").join(", ")
}

// ## Deciding

// What the secretary's page sends back with a decision.
pub fn look_at(offer: Offer, staff: TestClient? = none) -> Seen<Proposal> {
  Seen.of(desk_of(offer, staff).proposal)
}

pub fn confirm_now(offer: Offer) { secretary().send(Server.deciding.confirm(look_at(offer))) }

pub fn reopen_now(offer: Offer) { secretary().send(Server.deciding.reopen(look_at(offer))) }

pub fn cancel_now(offer: Offer) { secretary().send(Server.deciding.cancel(look_at(offer))) }

pub fn correction_call(offer: Offer, cost: Amount) -> ExportCall<()> {
  Server.deciding.correct_cost(look_at(offer), cost)
}

pub fn correct_now(offer: Offer, cost: Amount) { secretary().send(correction_call(offer, cost)) }

// ## Mail

// Returns the code in the newest mail to them, which starts with a link that ends in it.
pub fn mailed_code(name: Str, since: Checkpoint) -> Text {
  to_them: Text = "MAIL {name.lower_ascii()}@example.com"
  expect becomes_true(20s, () => not since.outgoing_calls(to_them).is_empty())
  line = copy last_as_reply(since.outgoing_calls(to_them)).body.lines()[0]
  Text(line.cut('#').1 else panic("that mail has no link"))
}

// Does something, and returns the text of the mail that each of these people then gets, or "".
pub fn mail_after(names: [Str], act: fn()) -> List<Text> {
  wait(1m)
  since = checkpoint()
  act()
  wait(1m)
  names.map(name => {
    sent = since.outgoing_calls("MAIL {name}@example.com")
    expect sent.size <= 1
    if sent.is_empty() { "" } else { copy last_as_reply(sent).body }
  })
}

// ## The page

pub fn sign_in_by_form(tab: BrowserTab, name: Str, password: Str) {
  tab.type("Email", "{name}@example.com")
  tab.type("Password", password)
  tab.click("Sign in")
}

pub fn Member.open(self, offer: Offer) -> BrowserTab {
  @client.open_tab("/outings/{offer.outing_id}")
}

pub fn open_desk(offer: Offer) -> BrowserTab {
  secretary().open_tab("/outings/{offer.outing_id}/desk")
}

// The lines of the steps that are shown inside `area`.
pub fn steps_in(tab: BrowserTab, area: Str) -> List<Text> {
  tab.texts(css("{area} .steps h3, {area} .steps p"))
}

pub fn column(tab: BrowserTab, position: Int) -> List<Text> {
  tab.texts(css("tbody td:nth-child({position})"))
}

pub fn warning_for(passenger: Member, offer: Offer) -> Text {
  tab = passenger.open(offer)
  tab.click("No, not this time")
  warning = tab.texts(css(".knock-on")).join("")
  tab.click("Yes, I'd like to")
  tab.close()
  warning
}

// ## Outings to start from

// Six members, who joined in this order, and Gardens, which is on June 1 with a $120 bus.
pub data Party {
  offer: Offer,
  ann: Member,
  bo: Member,
  cy: Member,
  di: Member,
  ed: Member,
  flo: Member,
}

// The first few say a plain yes, in order, and the rest haven't replied.
pub fn party(yeses: Int, seats: Int? = none) -> Party {
  members = ["Ann", "Bo", "Cy", "Di", "Ed", "Flo"].map(name => member(name))
  offer = post(Details { ..gardens(120, seats), title: "Gardens", day: day("2027-06-01") })
  for it in members[..yeses] { _ = it.client.send(reply_call(offer, :yes(plain()))) }
  [ann, bo, cy, di, ed, flo] = members else never
  Party { offer, ann, bo, cy, di, ed, flo }
}

// Ann goes only with Bo, Cy would pay up to $70, and Di says no. So Ann, Bo and Cy are going at $40
// each.
pub fn mixed_replies() -> Party {
  six = party(yeses: 0)
  six.ann.change_to(six.offer, :yes(only_with(six.bo.id)))
  six.bo.change_to(six.offer, :yes(plain()))
  six.cy.change_to(six.offer, :yes(at_most(70)))
  six.di.change_to(six.offer, :no)
  six
}

// Ann, Bo, Cy and Di are going at $30. Ed is waiting as 1, and Flo as 2.
pub fn six_for_four_seats() -> Party { party(yeses: 6, seats: 4) }

// The same, once it's confirmed.
pub fn confirmed_six() -> Party {
  six = six_for_four_seats()
  confirm_now(six.offer)
  six
}

// All six say yes for four seats, but Di and Ed each go only with the other.
pub fn with_a_couple() -> Party {
  six = six_for_four_seats()
  six.di.change_to(six.offer, :yes(only_with(six.ed.id)))
  six.ed.change_to(six.offer, :yes(only_with(six.di.id)))
  six
}

// Fourteen say yes to a $420 bus. Joan is left out for want of Percy, and then Arthur over the
// price, which leaves twelve at $35. Rose hasn't replied.
pub fn busy_outing() -> Offer {
  description = "A guided walk among 3,000 roses, then lunch in the orangery. The paths are level, and we'll be home by five."
  offer = post(Details { ..gardens(cost: 420, seats: 24), description })
  (harold, _) = (member("Harold Marsh"), member("Rose Tanaka"))
  edith = replying("Edith Marsh", offer, :yes(only_with(harold.id)))
  _ = harold.client.send(reply_call(offer, :yes(only_with(edith.id))))
  mabel = replying("Mabel Okafor", offer, :yes(at_most(35)))
  doris = replying("Doris Lindqvist", offer, :yes(plain()))
  percy = replying("Percy Adeyemi", offer, :no)
  others: List<(Text, Answer)> = [
    ("Walter Reyes", :yes(only_with(mabel.id))),
    ("Len Kowalski", :yes(only_with(doris.id))),
    ("Joan Whitfield", :yes(only_with(percy.id))),
    ("Arthur Pym", :yes(at_most(30))),
    ("Grace Chen", :yes(at_most(40))),
    ("Nora Quinn", :yes(at_most(60))),
    ("Frank Bell", :yes(plain())),
    ("Irene Vasquez", :yes(plain())),
    ("Stan Novak", :yes(plain())),
    ("Vera Singh", :yes(plain())),
  ]

  for (name, answer) in others { _ = replying(name, offer, answer) }
  offer
}
