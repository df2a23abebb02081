import calls { Edit }
import server/scenarios { Checkpoint, checkpoint, last_as_reply, set_peer, wait }
import ./club { member, post, reply_call, replying, secretary }
import ./deciding { confirm_now, look_at }
import ./group { at_most, plain }
import ./main { play }
import ./outing { Details, day, gardens }
import ./people
import ./planning
import ./reply { Answer }

with scenarios

// Does something, and returns the text of the mail that each of these people then gets, or "".
fn mail_after(names: [Str], act: fn()) -> List<Text> {
  wait(1m)
  since = checkpoint()
  act()
  wait(1m)
  names.map(name => {
    sent = since.outgoing_calls("MAIL {name}@example.com")
    expect sent.size <= 1
    if sent.is_empty() { "" } else { copy last_as_reply(sent).body }
  })
}

test "a new outing is mailed to members, but not to one who has left" {
  play(() => {
    (_, bo) = (member("ann"), member("bo"))
    secretary().send(Server.people.set_disabled(bo.id, true))
    [to_ann, to_bo] = mail_after(["ann", "bo"], () => _ = post(gardens())) else never
    expect to_ann.contains("When: Thursday, March 18, 2027, at 8:30") and to_ann.contains("$100.00")
    expect to_ann.contains("https://app.example/outings/") and to_bo == ""
  })
}

test "everyone who said yes is told their own outcome, and told again if it's undone" {
  play(() => {
    offer = post(gardens(cost: 100.01))
    for name in ["ann", "bo"] { _ = replying(name, offer, :yes(plain())) }
    _ = (replying("cy", offer, :yes(at_most(5))), replying("di", offer, :no))
    everyone: [Str] = ["ann", "bo", "cy", "di"]
    [ann, bo, cy, di] = mail_after(everyone, () => confirm_now(offer)) else never
    expect ann.contains("Your share of the bus is $50.01.") and bo.contains("is $50.00.")
    expect cy.contains("confirmed without you") and di == ""

    reopened = mail_after(everyone, () => secretary().send(Server.deciding.reopen(look_at(offer))))
    expect reopened.map(text => text.contains("reopened the list")) == [true, true, true, false]
    canceled = mail_after(everyone, () => secretary().send(Server.deciding.cancel(look_at(offer))))
    expect canceled.all(text => text.contains("called this outing off"))
  })
}

test "a change of cost or destination is mailed, but a corrected description isn't" {
  play(() => {
    (_, offer) = (member("ann"), post(gardens()))
    (edited, is_news) = each(
      (gardens(cost: 120), true),
      (Details { ..gardens(), title: "Casino" }, true),
      (Details { ..gardens(), description: "Hats!" }, false),
    )
    editing = Server.planning.update(offer.outing_id, Edit.of(gardens(), edited))
    expect mail_after(["ann"], () => _ = secretary().send(editing))[0].contains("has changed")
      == is_news
  })
}

test "a confirmation that was held up isn't sent once the list has been reopened" {
  reopened = Outing { details: gardens(), zone: "UTC", leaves_at: Moment.epoch(), status: :open }
  expect wording(Letter { outing_id: "1", member_id: "ann", news: :confirmed }, reopened) is none
}

test "someone who was welcomed back is told when the list is reopened" {
  play(() => {
    (sue, offer) = (secretary(), post(gardens()))
    (_, bo) = (replying("ann", offer, :yes(plain())), replying("bo", offer, :yes(plain())))
    sue.send(Server.people.set_disabled(bo.id, true))
    confirm_now(offer)
    sue.send(Server.people.set_disabled(bo.id, false))
    expect mail_after(["bo"], () => sue.send(Server.deciding.reopen(look_at(offer))))[0]
      .contains("reopened the list")
  })
}

// Does something while the mail relay is down, and returns the subjects of the mail that Bo gets
// once it's back, without the outing's title.
fn held_up_for_bo(act: fn()) -> List<Text> {
  wait(1m)
  since = checkpoint()
  set_peer("smtp", :down, optional: true)
  act()
  set_peer("smtp", :ok)
  wait(15m)
  since.outgoing_calls("MAIL bo@").map(sent => Text(sent.header("Subject").cut(':').0)).sorted()
}

test "a change of day is still mailed if the list is confirmed before it goes out" {
  play(() => {
    offer = post(gardens())
    _ = replying("bo", offer, :yes(plain()))
    subjects = held_up_for_bo(() => {
      sooner = Details { ..gardens(), day: day("2027-03-10") }
      _ = secretary().send(Server.planning.update(offer.outing_id, Edit.of(gardens(), sooner)))
      confirm_now(offer)
    })

    expect subjects == ["Change of plan", "You're going"]
  })
}

test "someone who has withdrawn isn't told that a condition of theirs wasn't met" {
  play(() => {
    offer = post(gardens())
    (_, bo) = (replying("ann", offer, :yes(plain())), replying("bo", offer, :yes(plain())))
    subjects = held_up_for_bo(() => {
      confirm_now(offer)
      secretary().send(Server.deciding.reopen(look_at(offer)))
      _ = bo.client.send(reply_call(offer, :no, was: Answer.yes(plain())))
      confirm_now(offer)
    })

    expect subjects.is_empty()
  })
}
