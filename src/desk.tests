import test_tabs { css }
import server/scenarios { becomes_true, wait }
import ./club {
  at_most, busy_outing, column, confirm_now, gardens, look_at, member, only_with, open_desk, plain,
  post, remove_member, reopen_now, reply_call, replying, secretary, signed_in, steps_in,
  warning_for,
}
import ./earlier_releases { play_upgraded, saved_member, saved_outing }
import ./main { play }
import ./people
import ./reply { Answer }

with scenarios

test "the secretary sees every reply, and how the list was worked out" with test_tabs {
  play(() => {
    _ = busy_outing()
    tab = secretary().open_tab("/")
    tab.click("Rose gardens")
    tab.click("Your reply")
    tab.click("Secretary's desk")
    expect steps_in(tab, ".reasoning") == [
      "14 people said yes",
      "With 14 people, it's $30.00 each",
      "Joan Whitfield won't go without Percy Adeyemi.",
      "With 13 people, it's $32.31 each",
      "Arthur Pym won't pay more than $30.00.",
      "12 people can go, at $35.00 each",
    ]

    expect column(tab, 1)[11..] == ["Walter Reyes", "Arthur Pym", "Joan Whitfield", "Percy Adeyemi"]
    expect column(tab, 2)[11..] == ["Going", "Left out", "Left out", "Said no"]
    expect column(tab, 3)[11..] == ["Mabel Okafor", "—", "Percy Adeyemi", "—"]
    expect column(tab, 4)[11..] == ["—", "$30.00", "—", "—"]
    expect column(tab, 5)[11..] == ["$35.00", "—", "—", "—"]
    expect tab.texts(css(".yet-to-reply")) == ["Admin and Rose Tanaka"]
  })
}

test "the desk says when nobody has replied, and when nobody is left" with test_tabs {
  play(() => {
    offer = post(gardens())
    tab = open_desk(offer)
    expect tab.is_visible("Nobody has said yes yet.") and tab.is_visible("Nobody has replied yet.")
    _ = replying("ann", offer, :yes(at_most(10)))
    tab.reload()
    expect steps_in(tab, ".reasoning")[1..] == [
      "With 1 person, it's $100.00 each",
      "ann won't pay more than $10.00.",
      "Nobody is left to go",
    ]
  })
}

test "a member isn't offered the desk, and can't call for it" with test_tabs {
  play(() => {
    (ann, offer) = (member("ann"), post(gardens()))
    expect not ann.open(offer).is_visible("Secretary's desk")
    expect ann.client.send(Server.desk.overview(offer.outing_id)) fails e and e.kind is :forbidden
  })
}

test "the preview shows what a withdrawal would unravel, and the real one agrees" with test_tabs {
  play(() => {
    offer = busy_outing()
    tab = open_desk(offer)

    // Anyone's withdrawal puts the price over Mabel's limit. Doris's also takes Len.
    expect column(tab, 7)[..3] == ["4 more drop out", "4 more drop out", "3 more drop out"]
    expect tab.has_text(css(".linchpin"), "If Doris Lindqvist withdrew, another 4 people")
    tab.click(each("See how", "What if Doris Lindqvist withdraws?"))
    expect steps_in(tab, ".what-if") == [
      "1 person withdraws",
      "With 11 people, it's $38.19 each",
      "Len Kowalski won't go without Doris Lindqvist.",
      "Mabel Okafor won't pay more than $35.00.",
      "With 9 people, it's $46.67 each",
      "Grace Chen won't pay more than $40.00.",
      "Walter Reyes won't go without Mabel Okafor.",
      "7 people can go, at $60.00 each",
    ]
    expect tab.is_visible(
      "Another 4 people would drop out, and the rest would each pay $25.00 more."
    )
    expect tab.texts(css(".stats dd"))[..2] == ["12", "$35.00"]

    doris = signed_in("doris").open_tab("/outings/{offer.outing_id}")
    doris.click("No, not this time")
    expect doris.texts(css(".knock-on"))
      == ["If you withdraw, 4 others lose their places, and the rest will pay $60.00 each."]
    doris.click("Save my reply")
    expect doris.texts(css(".stats dd"))[..2] == ["7", "$60.00"]
  })
}

test "one passenger's preview isn't shown as another's when the network is down" with test_tabs {
  play(() => {
    tab = open_desk(busy_outing())
    tab.click("What if Frank Bell withdraws?")
    expect steps_in(tab, ".what-if").last() == "8 people can go, at $52.50 each"
    tab.set_network(:offline)
    tab.click("What if Doris Lindqvist withdraws?")
    wait(2m)
    expect steps_in(tab, ".what-if").is_empty()
    expect tab.has_text(css(".what-if"), "The server can't be reached.")
  })
}

test "whatever the network does, a preview is that of the people who are chosen" with test_tabs {
  play(() => {
    offer = post(gardens(cost: 120))
    ann = replying("ann", offer, :yes(plain()))
    _ = replying("bo", offer, :yes(only_with(ann.id)))
    for name in ["cy", "di"] { _ = replying(name, offer, :yes(plain())) }
    tab = open_desk(offer)
    tab.click("What if cy withdraws?")
    if each(true, false) {
      tab.set_network(:offline)
    } else {
      tab.set_network(each(:lost_request(4), :lost_reply(4), :late_reply(20s)), only: "/_calls/")
    }

    is_added = each(false, true)
    if is_added {
      tab.type("Who might withdraw", "ann")
      tab.click(css("[role=option]", text: "ann"))
    } else {
      tab.click("What if ann withdraws?")
    }

    right = if is_added {
      "1 person can go, at $120.00 each"
    } else {
      "2 people can go, at $60.00 each"
    }

    for _ in 0..12 {
      expect steps_in(tab, ".what-if").last() is not some(outcome) or outcome == right
      wait(5s)
    }

    tab.set_network(:ok)
    expect becomes_true(1m, () => steps_in(tab, ".what-if").last() == right)
  })
}

test "several withdrawals can be tried at once" with test_tabs {
  play(() => {
    offer = post(gardens())
    for name in ["ann", "bo"] { _ = replying(name, offer, :yes(at_most(100))) }
    _ = replying("cy", offer, :yes(at_most(50)))
    tab = open_desk(offer)
    tab.click("What if ann withdraws?")
    expect tab.is_visible("Nobody else would drop out, and the rest would each pay $16.66 more.")
    tab.type("Who might withdraw", "bo")
    tab.click(css("[role=option]", text: "bo"))
    expect steps_in(tab, ".what-if")[0] == "2 people withdraw"
    expect tab.is_visible("The whole outing would fall through.")
  })
}

test "a confirmed list's preview allows for a passenger whom an earlier release removed"
    with test_tabs {
  play_upgraded(:before_reply_days, () => {
    (sue, offer, ann) = (secretary(), saved_outing("Lighthouse"), saved_member("ann"))
    tab = open_desk(offer)
    expect column(tab, 7)
      == ["1 more drops out", "1 more drops out", "1 more drops out", "Nobody else drops out"]
    tab.click("What if Ann withdraws?")
    expect steps_in(tab, ".what-if") == ["1 person withdraws", "2 people can go, at $60.00 each"]
    expect tab.has_text(css(".what-if"), "left the club or come back")

    reopen_now(offer)
    _ = ann.client.send(reply_call(offer, :no, was: Answer.yes(plain())))
    expect look_at(offer).value.shares.values() == [60, 60]
  })
}

test "a confirmed list's preview allows for those who have been welcomed back" with test_tabs {
  play(() => {
    (sue, offer) = (secretary(), post(gardens(cost: 120)))
    for name in ["ann", "bo"] { _ = replying(name, offer, :yes(plain())) }
    away = [
      replying("cy", offer, :yes(plain())),
      replying("di", offer, :yes(plain())),
      replying("ed", offer, :yes(at_most(25))),
    ]

    for it in away { remove_member(it.id) }
    confirm_now(offer)
    for it in away { sue.send(Server.people.welcome_back(it.id)) }
    tab = open_desk(offer)
    tab.click("What if ann withdraws?")
    expect steps_in(tab, ".what-if")[2..]
      == ["ed won't pay more than $25.00.", "3 people can go, at $40.00 each"]
    expect tab.is_visible("Nobody else would drop out, and the rest would each pay $20.00 less.")
  })
}

test "the desk and each passenger agree on what their withdrawal would do" with test_tabs {
  play(() => {
    offer = post(gardens())
    ann = replying("ann", offer, :yes(at_most(100)))
    bo = replying("bo", offer, :yes(only_with(ann.id)))
    cy = replying("cy", offer, :yes(at_most(50)))
    expect column(open_desk(offer), 7)
      == ["2 more drop out", "Nobody else drops out", "Nobody else drops out"]
    expect warning_for(ann, offer) == "If you withdraw, nobody will be left on the list."
    expect warning_for(bo, offer) == "If you withdraw, the others will pay $50.00 each."

    _ = cy.client.send(reply_call(offer, :yes(plain()), was: Answer.yes(at_most(50))))
    expect column(open_desk(offer), 7)[0] == "1 more drops out"
    expect warning_for(ann, offer)
      == "If you withdraw, 1 other person loses their place, and the rest will pay $100.00 each."
  })
}
