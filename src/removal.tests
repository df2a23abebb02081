// What becomes of a confirmed list when someone is removed from the club.
import server/scenarios { wait }
import ./club { Member, Party, going, party_of_four, post, reply_call, secretary }
import ./deciding { confirm_now, look_at, stage_of }
import ./group { plain }
import ./letters { mail_after }
import ./main { play }
import ./outing { Details, day, gardens }
import ./people
import ./people { invited }
import ./replies { Offer }
import ./reply { Answer }

with scenarios

const everyone: [Str] = ["ann", "bo", "cy", "di"]

// Di changes to yes, and the four are confirmed at $30 each.
fn all_four_confirmed() -> Party {
  party = party_of_four()
  _ = party.di.client.send(reply_call(party.offer, :yes(plain()), was: Answer.no))
  confirm_now(party.offer)
  party
}

test "removing a passenger reopens the list, and welcoming them back doesn't confirm it" {
  play(() => {
    Party { offer, ann, bo, .. } = all_four_confirmed()
    mail = mail_after(everyone, () => secretary().send(Server.people.set_disabled(bo.id, true)))
    expect mail.map(text => text.contains("reopened the list")) == [true, false, true, true]
    expect mail[1] == ""
    expect going(offer) == "Cy $60.00, Di $60.00" and stage_of(offer) is :open
    expect ann.notice(offer).summary.place == :left_out(:companion)

    secretary().send(Server.people.set_disabled(bo.id, false))
    expect going(offer) == "Ann $30.00, Bo $30.00, Cy $30.00, Di $30.00"
      and stage_of(offer) is :open
  })
}

test "removing someone who isn't a passenger leaves the list confirmed, and mails nobody" {
  play(() => {
    Party { offer, di, .. } = party_of_four()
    confirm_now(offer)
    mail = mail_after(everyone, () => secretary().send(Server.people.set_disabled(di.id, true)))
    expect mail.all(text => text.is_empty())
    expect going(offer) == "Ann $40.00, Bo $40.00, Cy $40.00" and stage_of(offer) is :confirmed
  })
}

// Posts an outing with a $100 bus, and confirms these people for it.
fn confirmed_for(passengers: [Member], title: Str, date: Str) -> Offer {
  offer = post(Details { ..gardens(), title, day: day(date) })
  for it in passengers { _ = it.client.send(reply_call(offer, :yes(plain()))) }
  confirm_now(offer)
  offer
}

test "a removal reopens each of their lists that's to come, and no other" {
  play(() => {
    Party { offer, bo, cy, .. } = all_four_confirmed()
    to_come = confirmed_for([bo, cy], "Lighthouse", "2027-04-01")
    gone = confirmed_for([bo, cy], "Abbey", "2027-03-02")
    canceled = confirmed_for([bo, cy], "Casino", "2027-04-02")
    without_him = confirmed_for([cy], "Zoo", "2027-04-03")
    secretary().send(Server.deciding.cancel(look_at(canceled)))
    wait(24h)
    secretary().send(Server.people.set_disabled(bo.id, true))
    expect [offer, to_come, gone, canceled, without_him].map(stage_of)
      == [:open, :open, :over, :canceled, :confirmed]
    expect going(to_come) == "Cy $100.00" and going(gone) == "Bo $50.00, Cy $50.00"
  })
}

test "a removal that's refused reopens nothing" {
  play(() => {
    Party { offer, bo, .. } = all_four_confirmed()
    (clerk, _) = invited("Flo", :secretary)
    secretary().send(Server.people.set_role(bo.id, :secretary))
    expect clerk.send(Server.people.set_disabled(bo.id, true)) fails e and e.kind is :forbidden
    expect stage_of(offer) is :confirmed
  })
}

test "whatever fails, a removal and its reopening are saved together or not at all" {
  set_time_limit(5m)
  play(() => {
    Party { offer, bo, .. } = all_four_confirmed()
    sue = secretary()
    simulate(() => _ = sue.post_call(Server.people.set_disabled(bo.id, true)))
    is_removed = sue.send(Server.people.list()).any(it => it.is_disabled)
    expect stage_of(offer) == if is_removed { :open } else { :confirmed }
  })
}
