import calls { Edit }
import server/scenarios { anonymous, checkpoint, wait }
import ./club {
  Party, at_most, cancel_now, confirm_now, day, desk_of, edited, gardens, going, mail_after,
  mailed_code, member, mixed_replies, moved, party, plain, post, remove_member, reopen_now,
  replying, secretary, waiting, with_seats,
}
import ./main { play }
import ./outing { Details }
import ./people
import ./planning
import ./reset

with scenarios

test "a new outing is mailed to members, but not to one who has left" {
  play(() => {
    (_, bo) = (member("ann"), member("bo"))
    remove_member(bo.id)
    [to_ann, to_bo] = mail_after(["ann", "bo"], () => _ = post(gardens())) else never
    expect to_ann.contains("When: Thursday, March 18, 2027, at 8:30") and to_ann.contains("$100.00")
    expect to_ann.contains("https://app.example/outings/") and to_bo == ""
  })
}

test "everyone who said yes is told their own outcome, and told again if it's undone" {
  play(() => {
    offer = post(gardens(cost: 100.01))
    for name in ["ann", "bo"] { _ = replying(name, offer, :yes(plain())) }
    _ = (replying("cy", offer, :yes(at_most(5))), replying("di", offer, :no))
    everyone: [Str] = ["ann", "bo", "cy", "di"]
    [ann, bo, cy, di] = mail_after(everyone, () => confirm_now(offer)) else never
    expect ann.contains("Your share of the bus is $50.01.") and bo.contains("is $50.00.")
    expect cy.contains("confirmed without you") and di == ""

    reopened = mail_after(everyone, () => reopen_now(offer))
    expect reopened.map(text => text.contains("reopened the list")) == [true, true, true, false]
    canceled = mail_after(everyone, () => cancel_now(offer))
    expect canceled.all(text => text.contains("called this outing off"))
  })
}

test "a change of cost or destination is mailed, but a reworded description isn't" {
  play(() => {
    (_, offer) = (member("ann"), post(gardens()))
    (details, is_news) = each(
      (gardens(cost: 120), true),
      (Details { ..gardens(), title: "Casino" }, true),
      (Details { ..gardens(), description: "Hats!" }, false),
    )
    editing = Server.planning.update(offer.outing_id, Edit.of(gardens(), details))
    expect mail_after(["ann"], () => _ = secretary().send(editing))[0].contains("has changed")
      == is_news
  })
}

test "nobody is mailed about more seats, even as they get one, or a new day to reply by" {
  play(() => {
    Party { offer: first, ed, .. } = party(yeses: 4, seats: 4)
    ed.change_to(first, :yes(plain()))
    expect waiting(first) == "1 Ed"

    everyone: [Str] = ["ann", "bo", "cy", "di", "ed", "admin"]
    var offer = copy first
    expect mail_after(everyone, () => offer = with_seats(offer, 5)).all(text => text == "")
    expect going(offer) == "Ann $24.00, Bo $24.00, Cy $24.00, Di $24.00, Ed $24.00"
    sooner = Details { ..offer.details, reply_by: day("2027-05-01") }
    expect mail_after(everyone, () => _ = edited(offer, sooner)).all(text => text == "")
  })
}

test "someone who is invited hears only the news from after they've accepted" {
  play(() => {
    (sue, since) = (secretary(), checkpoint())
    sue.send(Server.people.invite("Harold", "harold@example.com", :member))
    code = mailed_code("harold", since)
    offer = party(yeses: 4).offer
    expect desk_of(offer).yet_to_reply.has("Harold")
    wait(1m)
    anonymous().send(Server.reset.set_password(code, "a-password"))
    wait(1h)
    cancel_now(offer)
    wait(1m)
    expect since.outgoing_calls("MAIL harold@").map(sent => sent.header("Subject"))
      == ["You're invited to Club Outings", "Canceled: Gardens"]
  })
}

test "each change of plan asks for a new reply from just those whose reply is for another day" {
  play(() => {
    Party { offer: first, cy, .. } = mixed_replies()
    everyone: [Str] = ["ann", "bo", "cy", "di", "admin"]
    var offer = copy first
    on_moving = mail_after(everyone, () => offer = moved(offer, "2027-06-08"))
    expect on_moving.map(gist) == ["again", "again", "again", "again", "invited"]
    expect on_moving.all(text => text.contains("When: Tuesday, June 8, 2027"))

    cy.reply_again(offer)
    dearer = Details { ..offer.details, cost: 130 }
    expect mail_after(everyone, () => offer = edited(offer, dearer)).map(gist)
      == ["again", "again", "stands", "again", "invited"]
    expect mail_after(everyone, () => _ = moved(offer, "2027-06-01")).map(gist)
      == ["stands", "stands", "again", "stands", "invited"]
  })
}

// What a letter says about the member's reply.
fn gist(text: Str) -> Text {
  phrases: [(Str, Str)] = [
    ("reply again", "again"),
    ("stands", "stands"),
    ("Would you like to come?", "invited"),
  ]
  phrases.filter(it => text.contains(it.0)).map(it => it.1).join(" and ")
}

test "someone whose reply is for another day isn't told that a condition of theirs wasn't met" {
  play(() => {
    Party { offer: first, ann, bo, .. } = mixed_replies()
    offer = moved(first, "2027-06-08")
    for it in [ann, bo] { it.reply_again(offer) }
    [to_ann, to_cy] = mail_after(["ann", "cy"], () => confirm_now(offer)) else never
    expect to_ann.contains("Your share of the bus is $60.00.") and to_cy == ""
  })
}

test "someone who was welcomed back is told when the list is reopened" {
  play(() => {
    (sue, offer) = (secretary(), post(gardens()))
    (_, bo) = (replying("ann", offer, :yes(plain())), replying("bo", offer, :yes(plain())))
    remove_member(bo.id)
    confirm_now(offer)
    sue.send(Server.people.welcome_back(bo.id))
    expect mail_after(["bo"], () => reopen_now(offer))[0].contains("reopened the list")
  })
}
