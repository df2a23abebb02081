// Helpers that set up a club for a scene.
import calls { Edit, ExportCall, Seen }
import test_tabs { BrowserTab }
import server/scenarios { TestClient }
import ./account { signed_in }
import ./outing { Details }
import ./people { invited }
import ./planning
import ./replies { Offer }
import ./reply { Answer }

pub data Member { client: TestClient, id: Text }

pub fn member(name: Str) -> Member {
  (client, id) = invited(name)
  Member { client, id }
}

pub fn secretary() -> TestClient { signed_in("admin") }

pub fn post(details: Details) -> Offer {
  Offer { outing_id: secretary().send(Server.planning.post("UTC", details)), details }
}

// The call that the reply form makes, if it began from the answer `was`.
pub fn reply_call(offer: Offer, answer: Answer, was: Answer? = none) -> ExportCall<Answer?> {
  Server.replies.give(Seen.of(offer), Edit<Answer?>.of(was, answer))
}

// Has a new member reply.
pub fn replying(name: Str, offer: Offer, answer: Answer) -> Member {
  newcomer = member(name)
  _ = newcomer.client.send(reply_call(offer, answer))
  newcomer
}

pub fn Member.open(self, offer: Offer) -> BrowserTab {
  @client.open_tab("/outings/{offer.outing_id}")
}
