import tasks
import test_tabs { BrowserTab, css }
import server/scenarios { anonymous, becomes_true, kill, start, wait }
import ../share/money { Amount }
import ./club {
  Party, all_at, at_most, cancel_now, column, confirm_now, confirmed_six, correct_now,
  correction_call, desk_of, edited, going, id_of, look_at, mail_after, member, only_with, open_desk,
  party, plain, remove_member, reopen_now, secretary, signed_in, six_for_four_seats, stage_of,
  steps_in, waiting, with_a_couple, with_seats,
}
import ./deciding
import ./earlier_releases { play_upgraded, saved_outing }
import ./group { Conditions }
import ./main { play }
import ./outing
import ./outings
import ./people
import ./replies { Offer }

with scenarios

const everyone: [Str] = ["ann", "bo", "cy", "di", "ed", "flo", "admin"]

fn expect_no_effect(offer: Offer, attempt: fn()) {
  before = desk_of(offer)
  expect mail_after(everyone, attempt).all(text => text == "")
  expect desk_of(offer) == before
}

test "the same passengers split the new cost and the rest still wait, even after a restart" {
  play(() => {
    Party { offer, ann, flo, .. } = confirmed_six()
    correct_now(offer, 130)
    for _ in 0..2 {
      expect stage_of(offer) is :confirmed and waiting(offer) == "1 Ed, 2 Flo"
      expect going(offer) == all_at("Ann Bo Cy Di", "$32.50")
      summary = ann.notice(offer).summary
      expect summary.place == :going(32.5) and summary.price == 32.5 and summary.details.cost == 130
      expect flo.notice(offer).summary.place == :waiting(2)
      kill()
      start([])
    }
  })
}

test "the odd cents go to the longest-standing passengers" {
  play(() => {
    offer = confirmed_six().offer
    correct_now(offer, 100.02)
    expect going(offer) == "Ann $25.01, Bo $25.01, Cy $25.00, Di $25.00"
    expect desk_of(offer).summary.price == 25.01
  })
}

test "each passenger is mailed once, with their new share, and nobody else is" {
  play(() => {
    offer = confirmed_six().offer
    mail = mail_after(everyone, () => correct_now(offer, 130))
    for text in mail[..4] {
      expect text.contains("has been corrected. Your place stands, and your share is now $32.50.")
      expect text.contains("The bus costs $130.00")
    }

    expect mail[4..] == ["", "", ""]
  })
}

test "a share that's the same isn't mailed, and entering the same cost changes nothing" {
  play(() => {
    offer = confirmed_six().offer
    mail = mail_after(everyone, () => correct_now(offer, 120.01))
    expect mail[0].contains("your share is now $30.01.") and mail[1..].all(text => text == "")
    expect going(offer) == "Ann $30.01, {all_at("Bo Cy Di", "$30.00")}"
    expect_no_effect(offer, () => correct_now(offer, 120.01))
  })
}

test "a couple who were passed over still wait, and reopening keeps the new cost" {
  play(() => {
    offer = with_a_couple().offer
    confirm_now(offer)
    correct_now(offer, 140)
    expect going(offer) == all_at("Ann Bo Cy Flo", "$35.00") and waiting(offer) == "1 Di, 2 Ed"
    reopen_now(offer)
    expect stage_of(offer) is :open and desk_of(offer).summary.details.cost == 140
    expect going(offer) == all_at("Ann Bo Cy Flo", "$35.00")
  })
}

test "nobody's number moves, though someone ahead of them has left the club" {
  play(() => {
    Party { offer, ed, flo, .. } = confirmed_six()
    remove_member(ed.id)
    correct_now(offer, 130)
    expect going(offer) == all_at("Ann Bo Cy Di", "$32.50")
    expect flo.notice(offer).summary.place == :waiting(2)
  })
}

test "someone who was welcomed back doesn't get a seat by a correction" {
  play(() => {
    Party { offer, ann, .. } = six_for_four_seats()
    remove_member(ann.id)
    confirm_now(offer)
    secretary().send(Server.people.welcome_back(ann.id))
    correct_now(offer, 130)
    expect going(offer) == all_at("Bo Cy Di Ed", "$32.50") and waiting(offer) == "1 Flo"
  })
}

test "a correction stops another, or a Reopen, from the desk as it was" {
  play(() => {
    (offer, other) = (confirmed_six().offer, member("Sue", :secretary).client)
    seen = look_at(offer)
    correct_now(offer, 130)
    for call in [
      Server.deciding.correct_cost(seen, 140),
      Server.deciding.correct_cost(seen, 130),
      Server.deciding.reopen(seen),
    ] {
      expect_no_effect(offer, () => {
        expect other.send(call) fails e and e.message.contains("changed since you looked")
      })
    }

    expect stage_of(offer) is :confirmed and desk_of(offer).summary.details.cost == 130
  })
}

test "when corrections race with each other and with Reopen, just one of them happens" {
  play(() => {
    (offer, sue) = (confirmed_six().offer, secretary())
    rivals = [
      correction_call(offer, 130),
      correction_call(offer, 140),
      Server.deciding.reopen(look_at(offer)),
    ]
    simulate(only: [], () => {
      saved = tasks.map(rivals, call => sue.post_call(call).status() < 300)
      expect saved.count(it => it) == 1
      shown = desk_of(offer, sue)
      cost = if saved[0] { 130 } else if saved[1] { 140 } else { 120 }
      expect shown.summary.details.cost.units == cost * 100
      expect shown.proposal.shares.values().sum().units == cost * 100
      expect (shown.summary.stage is :open) == saved[2]
    })
  })
}

// ## Limits

// Four are confirmed with nobody waiting, and the first few would pay no more than $30.
fn confirmed_with_limits(count: Int) -> Offer {
  Party { offer, ann, bo, cy, di, .. } = party(yeses: 4, seats: 4)
  for it in [ann, bo, cy, di][..count] { it.change_to(offer, :yes(at_most(30))) }
  confirm_now(offer)
  offer
}

test "the odd cents pass over someone at their limit, and one cent more is refused" {
  play(() => {
    offer = confirmed_with_limits(2)
    correct_now(offer, 120.02)
    expect going(offer) == "Ann $30.00, Bo $30.00, Cy $30.01, Di $30.01"
    expect_no_effect(offer, () => {
      expect correct_now(offer, 120.03) fails e
        and e.message.starts_with("At $120.03, a share would be over the limit set by Ann, Bo.")
    })
  })
}

test "the limits of those who aren't going don't matter, and a lower cost lets nobody in" {
  play(() => {
    Party { offer, bo, flo, .. } = six_for_four_seats()
    bo.change_to(offer, :yes(at_most(25)))
    flo.change_to(offer, :yes(at_most(30)))
    confirm_now(offer)
    (cost, share) = each((Amount(130), "$32.50"), (Amount(100), "$25.00"))
    correct_now(offer, cost)
    expect going(offer) == all_at("Ann Cy Di Ed", share) and waiting(offer) == "1 Flo"
  })
}

// ## Someone else could go

// Four are confirmed at $30, and Ed is left out by his limit of $20.
fn confirmed_without_ed() -> Party {
  six = party(yeses: 4)
  six.ed.change_to(six.offer, :yes(at_most(20)))
  confirm_now(six.offer)
  six
}

fn expect_refusal_for(names: Str, offer: Offer, cost: Amount) {
  expect_no_effect(offer, () => {
    expect correct_now(offer, cost) fails e
      and e.message.contains(", {names} would get a seat.")
      and e.message.contains("Reopen")
  })
}

test "a cost at which someone else could go is refused, to the cent" {
  play(() => {
    offer = confirmed_without_ed().offer
    for cost in [Amount(80), Amount(100.04)] { expect_refusal_for("Ed", offer, cost) }
    expect going(offer) == all_at("Ann Bo Cy Di", "$30.00")
    correct_now(offer, 100.05)
    expect going(offer) == "Ann $25.02, {all_at("Bo Cy Di", "$25.01")}"
  })
}

test "someone who is out of the club, or was at the confirmation, doesn't stop a correction" {
  play(() => {
    Party { offer, ed, .. } = confirmed_without_ed()
    remove_member(ed.id)
    if each(false, true) {
      reopen_now(offer)
      confirm_now(offer)
      secretary().send(Server.people.welcome_back(ed.id))
    }

    correct_now(offer, 80)
    expect going(offer) == all_at("Ann Bo Cy Di", "$20.00")
  })
}

test "a cost that would fill an empty seat takes reopening" {
  play(() => {
    Party { offer, di, .. } = party(yeses: 4, seats: 4)
    di.change_to(offer, :yes(at_most(25)))
    confirm_now(offer)
    expect_refusal_for("Di", offer, 100)
    reopen_now(offer)
    confirm_now(edited(offer, outing.Details { ..offer.details, cost: 100 }))
    expect going(offer) == all_at("Ann Bo Cy Di", "$25.00")
  })
}

test "someone who would only wait doesn't stop a correction, and doesn't join the waiting list" {
  play(() => {
    Party { offer, ann, ed, .. } = party(yeses: 4, seats: 4)
    ann.change_to(offer, :yes(at_most(25)))
    ed.change_to(offer, :yes(plain()))
    confirm_now(offer)
    expect mail_after(["ann"], () => correct_now(offer, 100)) == [""]
    expect going(offer) == all_at("Bo Cy Di Ed", "$25.00") and waiting(offer) == ""
  })
}

test "someone who came back after the confirmation doesn't lower the price for another" {
  play(() => {
    Party { offer, di, ed, .. } = party(yeses: 4)
    ed.change_to(offer, :yes(at_most(20)))
    remove_member(di.id)
    confirm_now(offer)
    secretary().send(Server.people.welcome_back(di.id))
    correct_now(offer, 90)
    expect going(offer) == all_at("Ann Bo Cy", "$30.00")
    expect_refusal_for("Ed", offer, 80)
  })
}

// With others waiting, a passenger's limit has to cover the odd cent too.
test "even a higher cost is refused if reopening would give someone a passenger's seat" {
  play(() => {
    Party { offer, ann, bo, .. } = six_for_four_seats()
    for it in [ann, bo] { it.change_to(offer, :yes(at_most(30))) }
    confirm_now(offer)
    expect_refusal_for("Ed, Flo", offer, 120.02)
    expect correct_now(offer, 120.03) fails e
      and e.message.contains("over the limit set by Ann, Bo.")
  })
}

test "the page says who would get a seat" with test_tabs {
  play(() => {
    tab = open_desk(confirmed_without_ed().offer)
    enter_cost(tab, "80")
    tab.click("Yes, correct it")
    expect tab.has_text(
      css("dialog[open]"),
      "At $80.00, Ed would get a seat. To use that cost, press Reopen, edit the cost and confirm again.",
    )
  })
}

// ## Refusals

test "only a secretary corrects a cost" {
  play(() => {
    Party { offer, ann, .. } = confirmed_six()
    expect_no_effect(offer, () => {
      expect ann.client.send(correction_call(offer, 130)) fails e and e.kind is :forbidden
      expect anonymous().send(correction_call(offer, 130)) fails e and e.kind is :signed_out
    })
  })
}

test "a cost is from $0 to $100,000" {
  play(() => {
    offer = confirmed_six().offer
    call = secretary().new_call(correction_call(offer, 777))
    expect_no_effect(offer, () => {
      for cost in ["-1", "-0.01", "100000.01"] {
        refusal = scenarios.Call { ..call, body: call.body.replace("777.00", cost) }.send()
        expect refusal.body.contains("Enter an amount from $0 to $100,000.")
      }
    })

    correct_now(offer, 0)
    expect going(offer) == all_at("Ann Bo Cy Di", "$0.00")
    correct_now(offer, 100_000)
    expect going(offer) == all_at("Ann Bo Cy Di", "$25,000.00")
  })
}

test "an outing that's open, is canceled or has left isn't corrected" {
  play(() => {
    offer = confirmed_six().offer
    why = each("isn't confirmed", "has been canceled", "has passed")
    match why {
      "isn't confirmed" => reopen_now(offer)
      "has been canceled" => cancel_now(offer)
      else => wait(24h * 92)
    }

    expect_no_effect(offer, () => {
      for cost in [Amount(130), Amount(120)] {
        expect correct_now(offer, cost) fails e and e.message.contains(why)
      }
    })
  })
}

test "a list that an earlier release left with a removed passenger is corrected once they're back" {
  play_upgraded(:before_reply_days, () => {
    (sue, offer) = (secretary(), saved_outing("Lighthouse"))
    expect_no_effect(offer, () => {
      expect correct_now(offer, 130) fails e and e.message.starts_with("Ed has left the club")
    })

    sue.send(Server.people.welcome_back(id_of(sue, "ed")))
    correct_now(offer, 130)
    expect going(offer) == all_at("Ann Cy Di Ed", "$32.50")
  })
}

// ## Through the page

fn enter_cost(tab: BrowserTab, cost: Str) {
  tab.click("Correct the cost")
  tab.type("New cost of the bus", cost)
}

test "she sees the new price and agrees, and every screen has the new figures" with test_tabs {
  play(() => {
    Party { offer, di, ed, .. } = confirmed_six()
    (tab, dis_tab) = (open_desk(offer), di.open(offer))
    enter_cost(tab, "100.02")
    expect tab.is_visible("That's $25.01 each, for 4 people. Some pay a cent less.")
    tab.type("New cost of the bus", "130")
    expect tab.is_visible("That's $32.50 each, for 4 people.")
    expect going(offer) == all_at("Ann Bo Cy Di", "$30.00")
    tab.click("Yes, correct it")

    expect tab.count(css("dialog[open]")) == 0
    expect tab.is_visible("The shares add up to $130.00, and replies are closed.")
    expect column(tab, 5) == ["$32.50", "$32.50", "$32.50", "$32.50", "—", "—"]
    expect tab.texts(css(".waiting-list li")) == ["1. Ed", "2. Flo"]
    expect steps_in(tab, ".reasoning") == [
      "6 people said yes",
      "6 people could go, but the bus seats 4. Full, it's $32.50 each",
      "2 people wait for a seat",
      "4 people can go, at $32.50 each",
    ]

    expect becomes_true(2s, () => dis_tab.has_text(css(".your-place"), "Your share is $32.50."))
    for it in [tab, dis_tab, ed.open(offer)] {
      expect it.texts(css(".stats dd")) == ["4", "$32.50", "$130.00"]
    }

    expect di.client.open_tab("/").has_text(css(".outing-card"), "$32.50")
    tab.click("Passenger list")
    expect tab.texts(css(".share")) == ["$32.50", "$32.50", "$32.50", "$32.50", "$130.00"]
  })
}

test "her own correction doesn't stop her next one, and a cost of $0 can be entered"
    with test_tabs {
  play(() => {
    offer = confirmed_six().offer
    tab = open_desk(offer)
    for cost in ["130", "0"] {
      enter_cost(tab, cost)
      tab.click("Yes, correct it")
    }

    expect going(offer) == all_at("Ann Bo Cy Di", "$0.00")
  })
}

test "the page says why a cost is refused, and never sends the one typed before it" with test_tabs {
  play(() => {
    offer = confirmed_with_limits(1)
    (cost, why) = each(
      ("-1", "Enter an amount from $0 to $100,000."),
      ("100000.01", "Enter an amount from $0 to $100,000."),
      ("130", "over the limit set by Ann."),
    )

    expect_no_effect(offer, () => {
      tab = open_desk(offer)
      enter_cost(tab, "100")
      tab.type("New cost of the bus", cost)
      expect not tab.is_visible("That's $25.00 each, for 4 people.")
      tab.click("Yes, correct it")
      expect tab.has_text(css("dialog[open]"), why)
      tab.click("Leave it")
      expect tab.count(css("dialog[open]")) == 0
    })
  })
}

test "another secretary's change stops the correction that she's entering" with test_tabs {
  play(() => {
    offer = confirmed_six().offer
    tab = member("Sue", :secretary).client.open_tab("/outings/{offer.outing_id}/desk")
    enter_cost(tab, "140")

    // Her page either hears of it before she presses, or sends its request too late.
    is_overtaken = each(false, true)
    if is_overtaken {
      tab.set_network(:late_request(2s))
      tab.click("Yes, correct it")
    }

    correct_now(offer, 130)
    wait(5s)
    if not is_overtaken { tab.click("Yes, correct it") }
    expect tab.has_text(css("dialog[open]"), "changed since")
    expect desk_of(offer).summary.details.cost == 130
  })
}

test "only a confirmed outing that hasn't left offers a correction" with test_tabs {
  play(() => {
    offer = confirmed_six().offer
    match each("open", "canceled", "over") {
      "open" => reopen_now(offer)
      "canceled" => cancel_now(offer)
      else => wait(24h * 92)
    }

    tab = open_desk(offer)
    expect tab.is_visible("Replies") and not tab.is_visible("Correct the cost")
  })
}

// ## When the new cost would have led to another list

test "the desk's steps still account for every yes, and a preview goes by the new cost"
    with test_tabs {
  play(() => {
    Party { offer, ed, .. } = six_for_four_seats()
    ed.change_to(offer, :yes(at_most(30)))
    confirm_now(offer)
    for cost in [Amount(140), Amount(130)] { correct_now(offer, cost) }
    kill()
    start([])
    tab = open_desk(offer)
    expect steps_in(tab, ".reasoning") == [
      "6 people said yes",
      "6 people could go, but the bus seats 4. Full, it's $30.00 each",
      "2 people wait for a seat",
      "The cost was then corrected from $120.00 to $130.00",
      "The list stands, though it would be worked out differently at that cost.",
      "4 people can go, at $32.50 each",
    ]

    tab.click("What if Ann withdraws?")
    expect steps_in(tab, ".what-if") == [
      "1 person withdraws",
      "5 people could go, but the bus seats 4. Full, it's $32.50 each",
      "Ed won't pay more than $30.00.",
      "4 people can go, at $32.50 each",
    ]

    expect tab.texts(css(".what-if .moves")) == ["Flo would get a seat."]
  })
}

test "those who were left out keep their reasons at a lower cost, until it's reopened"
    with test_tabs {
  play(() => {
    Party { offer: first, ed, flo, .. } = six_for_four_seats()
    offer = with_seats(first, 6)
    ed.change_to(offer, :yes(Conditions { companion: copy flo.id, limit: 15 }))
    flo.change_to(offer, :yes(only_with(ed.id)))
    confirm_now(offer)
    expect_refusal_for("Ed, Flo", offer, 90)
    remove_member(flo.id)
    correct_now(offer, 90)
    secretary().send(Server.people.welcome_back(flo.id))
    expect ed.open(offer).has_text(
      css(".your-place"),
      "When the list was confirmed, the bus cost $120.00, and your share would have been over your limit.",
    )

    expect signed_in("flo").send(Server.outings.one(offer.outing_id)).summary.place
      == :left_out(:companion)
    expect steps_in(open_desk(offer), ".reasoning") == [
      "6 people said yes",
      "With 6 people, it's $20.00 each",
      "Ed won't pay more than $15.00.",
      "With 5 people, it's $24.00 each",
      "Flo won't go without Ed.",
      "The cost was then corrected from $120.00 to $90.00",
      "The list stands, though it would be worked out differently at that cost.",
      "4 people can go, at $22.50 each",
    ]

    reopen_now(offer)
    confirm_now(offer)
    expect going(offer) == all_at("Ann Bo Cy Di Ed Flo", "$15.00")
    expect ed.notice(offer).first_cost == 90
  })
}
