// What becomes of a confirmed list when someone is removed from the club.
import server/scenarios
import ./club { Party, going, party_of_four, reply_call, secretary }
import ./deciding { confirm_now, stage_of }
import ./group { plain }
import ./main { play }
import ./people
import ./reply { Answer }

with scenarios

// Di changes to yes, and the four are confirmed at $30 each.
fn all_four_confirmed() -> Party {
  party = party_of_four()
  _ = party.di.client.send(reply_call(party.offer, :yes(plain()), was: Answer.no))
  confirm_now(party.offer)
  party
}

test "removing a passenger reopens the list, and welcoming them back doesn't confirm it" {
  play(() => {
    Party { offer, ann, bo, .. } = all_four_confirmed()
    secretary().send(Server.people.set_disabled(bo.id, true))
    expect going(offer) == "Cy $60.00, Di $60.00" and stage_of(offer) is :open
    expect ann.notice(offer).summary.place == :left_out(:companion)

    secretary().send(Server.people.set_disabled(bo.id, false))
    expect going(offer) == "Ann $30.00, Bo $30.00, Cy $30.00, Di $30.00"
      and stage_of(offer) is :open
  })
}
