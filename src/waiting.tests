// Who goes and who waits when more say yes than the bus seats.
import tasks
import test_tabs { css }
import server/scenarios { kill, start }
import ./club {
  Party, all_at, at_most, column, confirm_now, edited, gardens, going, mail_after, member,
  only_with, open_desk, plain, post, remove_member, reopen_now, reply_call, secretary,
  six_for_four_seats, stage_of, steps_in, waiting, warning_for, with_a_couple, with_seats,
}
import ./group { Conditions }
import ./main { play }
import ./outing { Details }
import ./people
import ./replies { Offer }

with scenarios

const all_six = "Ann $20.00, Bo $20.00, Cy $20.00, Di $20.00, Ed $20.00, Flo $20.00"

test "the first to say yes have the seats, however many there are" {
  play(() => {
    offer = six_for_four_seats().offer
    expect going(offer) == all_at("Ann Bo Cy Di", "$30.00") and waiting(offer) == "1 Ed, 2 Flo"
    smaller = with_seats(offer, 3)
    expect going(offer) == "Ann $40.00, Bo $40.00, Cy $40.00"
    expect waiting(offer) == "1 Di, 2 Ed, 3 Flo"
    _ = with_seats(smaller, 6)
    expect going(offer) == all_six and waiting(offer) == ""
  })
}

test "those who wait are mailed their numbers, which stand even if one of them is removed" {
  play(() => {
    Party { offer, ed, flo, .. } = six_for_four_seats()
    [to_di, to_ed, to_flo] = mail_after(["di", "ed", "flo"], () => confirm_now(offer)) else never
    expect to_di.contains("Your share of the bus is $30.00.")
    expect to_ed.contains("number 1 on the waiting") and to_flo.contains("number 2 on the waiting")
    expect not (to_ed + to_flo).contains("condition")

    expect mail_after(["ann", "flo"], () => remove_member(ed.id)) == ["", ""]
    expect stage_of(offer) is :confirmed and going(offer) == all_at("Ann Bo Cy Di", "$30.00")
    expect waiting(offer) == "1 Ed, 2 Flo" and flo.notice(offer).summary.place == :waiting(2)
    reopen_now(offer)
    expect waiting(offer) == "1 Flo"
  })
}

test "a new limit or a welcome back keeps one's place, and a yes after a no joins the back" {
  play(() => {
    Party { offer, ann, bo, .. } = six_for_four_seats()
    ann.change_to(offer, :yes(at_most(50)))
    expect going(offer) == all_at("Ann Bo Cy Di", "$30.00")
    bo.change_to(offer, :no)
    bo.change_to(offer, :yes(plain()))
    for _ in 0..2 {
      expect going(offer) == all_at("Ann Cy Di Ed", "$30.00") and waiting(offer) == "1 Flo, 2 Bo"
      kill()
      start([])
    }

    remove_member(ann.id)
    expect going(offer) == all_at("Cy Di Ed Flo", "$30.00") and waiting(offer) == "1 Bo"
    secretary().send(Server.people.welcome_back(ann.id))
    expect going(offer) == all_at("Ann Cy Di Ed", "$30.00") and waiting(offer) == "1 Flo, 2 Bo"
  })
}

test "a couple wait for two seats, and then take one from someone behind them" {
  play(() => {
    Party { offer, ann, .. } = with_a_couple()
    expect going(offer) == all_at("Ann Bo Cy Flo", "$30.00") and waiting(offer) == "1 Di, 2 Ed"
    ann.change_to(offer, :no)
    expect going(offer) == all_at("Bo Cy Di Ed", "$30.00") and waiting(offer) == "1 Flo"
  })
}

test "confirmed passengers come first once the list is reopened" {
  play(() => {
    Party { offer, ann, bo, .. } = with_a_couple()
    confirm_now(offer)
    reopen_now(offer)
    ann.change_to(offer, :no)
    expect going(offer) == "Bo $40.00, Cy $40.00, Flo $40.00" and waiting(offer) == "1 Di, 2 Ed"
    bo.change_to(offer, :no)
    expect going(offer) == all_at("Cy Di Ed Flo", "$30.00") and waiting(offer) == ""
  })
}

test "a passenger keeps their place at the front through a new limit, but not through a no" {
  play(() => {
    Party { offer, ann, flo, .. } = with_a_couple()
    confirm_now(offer)
    reopen_now(offer)
    flo.change_to(offer, :yes(at_most(120)))
    ann.change_to(offer, :no)
    ann.change_to(offer, :yes(plain()))
    _ = with_seats(offer, 1)
    expect going(offer) == "Bo $120.00" and waiting(offer) == "1 Cy, 2 Flo, 3 Di, 4 Ed, 5 Ann"
  })
}

test "a companion is seated ahead of their turn, and a limit below a full bus's price is left out" {
  play(() => {
    Party { offer, ann, bo, flo, .. } = six_for_four_seats()
    ann.change_to(offer, :yes(only_with(flo.id)))
    bo.change_to(offer, :yes(at_most(25)))
    expect going(offer) == all_at("Ann Cy Di Flo", "$30.00") and waiting(offer) == "1 Ed"
    expect bo.notice(offer).summary.place == :left_out(:price)
    _ = with_seats(offer, 6)
    expect going(offer) == all_six
  })
}

test "the first in the queue waits if no group that has her works" {
  play(() => {
    Party { offer, ann, bo, cy, di, ed, flo } = six_for_four_seats()
    flo.change_to(offer, :no)
    ann.change_to(offer, :yes(at_most(30)))
    for (one, other) in [(bo, cy), (cy, bo), (di, ed), (ed, di)] {
      one.change_to(offer, :yes(Conditions { companion: other.id, limit: 30 }))
    }

    expect going(offer) == all_at("Bo Cy Di Ed", "$30.00") and waiting(offer) == "1 Ann"
  })
}

test "a limit has to cover the odd cent only if there aren't seats for everyone" {
  play(() => {
    Party { offer: first, ann, di, ed, flo, .. } = six_for_four_seats()
    offer = edited(first, Details { ..first.details, cost: 100, seats: 3 })
    ann.change_to(offer, :yes(at_most(33.33)))
    expect going(offer) == "Bo $33.34, Cy $33.33, Di $33.33" and waiting(offer) == "1 Ed, 2 Flo"
    expect ann.notice(offer).summary.place == :left_out(:price)
    for it in [di, ed, flo] { it.change_to(offer, :no) }
    expect going(offer) == "Ann $33.33, Bo $33.34, Cy $33.33"
  })
}

test "yeses that arrive one after another queue in that order, and not by standing" {
  play(() => {
    offer = post(gardens(seats: 1))
    for it in [member("Ann"), member("Bo"), member("Cy")].reversed() {
      _ = it.client.send(reply_call(offer, :yes(plain())))
    }

    expect going(offer) == "Cy $100.00" and waiting(offer) == "1 Bo, 2 Ann"
  })
}

test "when yeses race for the last seat, nobody is overtaken once they've been told their place" {
  play(() => {
    offer = post(gardens(seats: 1))
    rivals = [member("Ann"), member("Bo"), member("Cy")]
    simulate(only: [], () => {
      told = tasks.map(rivals, it => {
        expect it.client.post_call(reply_call(offer, :yes(plain()))).status() < 300
        it.notice(offer).summary.place
      })

      expect told == rivals.map(it => it.notice(offer).summary.place)
      expect told.has(:going(100)) and told.has(:waiting(1)) and told.has(:waiting(2))
    })
  })
}

// ## Through the page

test "someone who is waiting sees their number, on the outing and in the list" with test_tabs {
  play(() => {
    Party { offer, ed, flo, .. } = six_for_four_seats()
    if each(false, true) { confirm_now(offer) }
    for (who, number) in [(ed, 1), (flo, 2)] {
      tab = who.client.open_tab("/")
      expect tab.texts(css(".outing-card .badge")) == ["Number {number} on the waiting list"]
      tab.click("Gardens")
      expect tab.texts(css(".your-place h2")) == ["Number {number} on the waiting list"]
      expect tab.has_text(css(".your-place"), "seated first, as a companion or to fill a seat")
      expect tab.texts(css(".stats dd")) == ["4", "$30.00", "$120.00"]
      expect tab.texts(css(".passengers .name")) == ["Ann", "Bo", "Cy", "Di"]
    }
  })
}

test "someone whose limit is below a full bus's price isn't told to wait for more people"
    with test_tabs {
  play(() => {
    Party { offer, bo, .. } = six_for_four_seats()
    bo.change_to(offer, :yes(at_most(25)))
    expect bo.open(offer).texts(css(".your-place p"))
      == ["Your share would be over your limit of $25.00. Even a full bus is $30.00 each."]
  })
}

test "the desk shows the waiting list in order, and the printed list has only the passengers"
    with test_tabs {
  play(() => {
    Party { offer, bo, .. } = six_for_four_seats()
    bo.change_to(offer, :no)
    bo.change_to(offer, :yes(plain()))
    tab = open_desk(offer)
    for is_confirmed in [false, true] {
      expect tab.texts(css(".waiting-list li")) == ["1. Flo", "2. Bo"]
      expect tab.is_visible("6 people could go if seats were no limit.")
      expect column(tab, 2)[3..] == ["Going", "Waiting", "Waiting"]
      expect column(tab, 5)[3..] == ["$30.00", "—", "—"]
      if is_confirmed { break }
      tab.click("Confirm the list")
      expect tab.is_visible("Confirm 4 people at $30.00 each?")
      tab.click("Yes, confirm")
    }

    tab.click("Passenger list")
    expect tab.texts(css("li .name")) == ["1. Ann", "2. Cy", "3. Di", "4. Ed"]
  })
}

test "the desk's steps account for every yes" with test_tabs {
  play(() => {
    Party { offer: first, ann, bo, cy, .. } = six_for_four_seats()
    offer = with_seats(first, 2)
    ann.change_to(offer, :yes(at_most(1)))
    bo.change_to(offer, :yes(at_most(25)))
    cy.change_to(offer, :yes(only_with(bo.id)))
    tab = open_desk(offer)
    expect steps_in(tab, ".reasoning") == [
      "6 people said yes",
      "With 6 people, it's $20.00 each",
      "Ann won't pay more than $1.00.",
      "5 people could go, but the bus seats 2. Full, it's $60.00 each",
      "Bo won't pay more than $25.00.",
      "With 4 people, it's $30.00 each",
      "Cy won't go without Bo.",
      "1 person waits for a seat",
      "2 people can go, at $60.00 each",
    ]
    expect tab.is_visible("5 people could go if seats were no limit.")
  })
}

test "if no group works, everyone waits and there's nothing to confirm" with test_tabs {
  play(() => {
    (offer, ann, bo) = (post(gardens(seats: 1)), member("Ann"), member("Bo"))
    for (one, other) in [(bo, ann), (ann, bo)] { one.change_to(offer, :yes(only_with(other.id))) }
    tab = open_desk(offer)
    expect tab.texts(css(".waiting-list li")) == ["1. Bo, only with Ann", "2. Ann, only with Bo"]
    expect steps_in(tab, ".reasoning")[2..]
      == ["2 people wait for a seat", "No group that fits the bus has its conditions met"]
    expect tab.is_disabled("Confirm the list")
    expect confirm_now(offer) fails e and e.message.starts_with("Nobody can go yet")
  })
}

// Who the desk's preview says would get or lose a seat, and then its verdict.
fn preview_of(name: Str, offer: Offer) -> List<Text> {
  tab = open_desk(offer)
  tab.click("What if {name} withdraws?")
  tab.texts(css(".what-if .moves, .what-if .alert"))
}

test "a preview names who would move up, and the passenger is told only how many" with test_tabs {
  play(() => {
    Party { offer, bo, .. } = six_for_four_seats()
    expect preview_of("Bo", offer)
      == ["Ed would get a seat.", "Nobody else would drop out, and the price would stay at $30.00."]
    expect warning_for(bo, offer)
      == "If you withdraw, the others will pay $30.00 each. 1 person will get a seat."
  })
}

test "a preview names who would lose their seat to a couple ahead of them" with test_tabs {
  play(() => {
    Party { offer, ann, .. } = with_a_couple()
    expect preview_of("Ann", offer) == [
      "Di and Ed would get a seat.",
      "Flo would lose a seat.",
      "Another 1 person would drop out, and the price would stay at $30.00.",
    ]
    expect warning_for(ann, offer)
      == "If you withdraw, 1 other person loses their place, and the rest will pay $30.00 each. 2 people will get a seat."
  })
}

test "a preview knows that confirmed passengers come first" with test_tabs {
  play(() => {
    Party { offer, ann, .. } = with_a_couple()
    confirm_now(offer)
    expect preview_of("Ann", offer)
      == ["Nobody else would drop out, and the rest would each pay $10.00 more."]
    reopen_now(offer)
    expect warning_for(ann, offer)
      == "If you withdraw, the others will pay $40.00 each. Nobody will get your seat."
  })
}

test "a preview's steps don't go over those who are left out already" with test_tabs {
  play(() => {
    Party { offer: first, ann, bo, ed, .. } = six_for_four_seats()
    offer = with_seats(first, 2)
    bo.change_to(offer, :yes(at_most(40)))
    ed.change_to(offer, :yes(only_with(ann.id)))
    tab = open_desk(offer)
    tab.click("What if Ann withdraws?")
    expect steps_in(tab, ".what-if") == [
      "1 person withdraws",
      "With 5 people, it's $24.00 each",
      "Ed won't go without Ann.",
      "4 people could go, but the bus seats 2. Full, it's $60.00 each",
      "1 person waits for a seat",
      "2 people can go, at $60.00 each",
    ]
  })
}
