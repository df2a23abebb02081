// Helpers that set up a club for a scene.
import calls { Edit, ExportCall, Seen }
import test_tabs { BrowserTab }
import server/scenarios { TestClient }
import ./account { signed_in }
import ./group { at_most, only_with, plain }
import ./outing { Details, gardens }
import ./people { invited }
import ./planning
import ./replies { Offer }
import ./reply { Answer }

pub data Member { client: TestClient, id: Text }

pub fn member(name: Str) -> Member {
  (client, id) = invited(name)
  Member { client, id }
}

pub fn secretary() -> TestClient { signed_in("admin") }

pub fn post(details: Details) -> Offer {
  Offer { outing_id: secretary().send(Server.planning.post("UTC", details)), details }
}

// The call that the reply form makes, if it began from the answer `was`.
pub fn reply_call(offer: Offer, answer: Answer, was: Answer? = none) -> ExportCall<Answer?> {
  Server.replies.give(Seen.of(offer), Edit<Answer?>.of(was, answer))
}

// Has a new member reply.
pub fn replying(name: Str, offer: Offer, answer: Answer) -> Member {
  newcomer = member(name)
  _ = newcomer.client.send(reply_call(offer, answer))
  newcomer
}

pub fn Member.open(self, offer: Offer) -> BrowserTab {
  @client.open_tab("/outings/{offer.outing_id}")
}

// Fourteen say yes to a $420 bus. Joan is left out for want of Percy, and then Arthur over the
// price, which leaves twelve at $35. Rose hasn't replied.
pub fn busy_outing() -> Offer {
  description = "A guided walk among 3,000 roses, then lunch in the orangery. The paths are level, and we'll be home by five."
  offer = post(Details { ..gardens(cost: 420, seats: 24), description })
  (harold, _) = (member("Harold Marsh"), member("Rose Tanaka"))
  edith = replying("Edith Marsh", offer, :yes(only_with(harold.id)))
  _ = harold.client.send(reply_call(offer, :yes(only_with(edith.id))))
  mabel = replying("Mabel Okafor", offer, :yes(at_most(35)))
  doris = replying("Doris Lindqvist", offer, :yes(plain()))
  percy = replying("Percy Adeyemi", offer, :no)
  others: List<(Text, Answer)> = [
    ("Walter Reyes", :yes(only_with(mabel.id))),
    ("Len Kowalski", :yes(only_with(doris.id))),
    ("Joan Whitfield", :yes(only_with(percy.id))),
    ("Arthur Pym", :yes(at_most(30))),
    ("Grace Chen", :yes(at_most(40))),
    ("Nora Quinn", :yes(at_most(60))),
    ("Frank Bell", :yes(plain())),
    ("Irene Vasquez", :yes(plain())),
    ("Stan Novak", :yes(plain())),
    ("Vera Singh", :yes(plain())),
  ]

  for (name, answer) in others { _ = replying(name, offer, answer) }
  offer
}
