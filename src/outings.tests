import test_tabs { css }
import server/scenarios { wait }
import ./club {
  at_most, busy_outing, confirm_now, day, gardens, member, only_with, plain, post, reply_call,
  replying, secretary, signed_in,
}
import ./main { play }
import ./outing { Details }
import ./planning

with scenarios

test "each member sees who is going, and where they stand themselves" {
  play(() => {
    (offer, ed) = (post(gardens()), member("ed"))
    ann = replying("ann", offer, :yes(plain()))
    everyone = [
      copy ann,
      replying("bo", offer, :yes(at_most(24.99))),
      replying("cy", offer, :yes(only_with(ed.id))),
      replying("di", offer, :yes(only_with(ann.id))),
      copy ed,
      replying("flo", offer, :no),
    ]

    notices = everyone.map(it => it.client.send(Server.outings.one(offer.outing_id)))
    expect notices.all(it => it.going == ["ann", "di"] and it.summary.price == 50)
    expect notices.map(it => it.summary.place)
      == [:going(50), :left_out(:price), :left_out(:companion), :going(50), :not_replied, :declined]
    expect notices.map(it => it.named_by.join(",")) == ["di", "", "", "", "cy", ""]
  })
}

test "a reply counts only for its own outing" {
  play(() => {
    (first, second) = (post(gardens(cost: 60)), post(gardens(cost: 90)))
    ann = replying("ann", first, :yes(plain())).client
    _ = replying("bo", first, :yes(plain()))
    _ = ann.send(reply_call(second, :yes(plain())))
    expect ann.send(Server.outings.upcoming()).map(it => it.place) == [:going(30), :going(90)]
  })
}

// ## Through the page

test "the screen shows the figures, the seats and the names of a busy outing" with test_tabs {
  play(() => {
    _ = busy_outing()
    tab = signed_in("arthur").open_tab("/")
    expect tab.is_visible("Waiting for a lower price")
    tab.click("Rose gardens")
    expect tab.texts(css(".stats dd")) == ["12", "$35.00", "$420.00"]
    expect tab.count(css(".seat")) == 24 and tab.count(css(".seat.taken")) == 12
    expect tab.texts(css(".passengers .name")).map(name => Text(name.cut(' ').0)).join(" ")
      == "Doris Edith Frank Grace Harold Irene Len Mabel Nora Stan Vera Walter"
    expect tab.has_text(css(".your-place"), "It takes 14 people")
  })
}

test "the drawing says how many seats are free" with test_tabs {
  (seats, caption) = each(
    (7, "5 of 7 seats free. $14.29 each if it fills."),
    (2, "The bus is full"),
    (1, "The bus is full"),
  )
  play(() => {
    offer = post(gardens(seats: seats))
    _ = replying("ann", offer, :yes(plain()))
    expect replying("bo", offer, :yes(plain())).open(offer).texts(css("figcaption")) == [caption]
  })
}

test "past outings say what became of them, with the latest first" with test_tabs {
  play(() => {
    offer = post(gardens())
    _ = post(Details { ..gardens(), title: "Lighthouse", day: day("2027-03-17") })
    _ = post(Details { ..gardens(), title: "Still to come", day: day("2027-03-19") })
    ann = replying("ann", offer, :yes(plain()))
    confirm_now(offer)
    wait(24h * 17)
    tab = ann.client.open_tab("/")
    expect tab.texts(css(".outing-card h2")) == ["Still to come"]
    tab.click("Past")
    expect tab.texts(css(".outing-card h2")) == ["Rose gardens", "Lighthouse"]
    expect tab.texts(css(".outing-card .badge")) == ["You had a place", "Never confirmed"]
    expect tab.is_visible("1 person went, at $100.00 each")
    tab.click("Lighthouse")
    expect tab.count(css("form")) == 0
    expect ann.open(offer).is_visible("Your share was $100.00.")
  })
}

test "a page of past outings has a next one only if some are left, and a strange cursor is the first" {
  ids = List.filled_by(40, n => Text("{n}"))
  first = access.page_after(each("", "unknown"), ids)
  expect first.items == ids[..20] and first.next == "19"
  last = access.page_after("19", ids)
  expect last.items == ids[20..] and last.next is none
  expect access.page_after("39", ids).items.is_empty()
}

test "the second page of past outings starts where the first one ends" with test_tabs {
  play(() => {
    sue = secretary()
    for number in 1..=22 {
      _ = sue.send(Server.planning.post("UTC", Details { ..gardens(), title: "Trip {number}" }))
    }

    wait(24h * 17)
    tab = sue.open_tab("/past")
    expect tab.texts(css(".outing-card h2")).last() == "Trip 3"
    tab.click("Earlier outings")
    expect tab.texts(css(".outing-card h2")) == ["Trip 2", "Trip 1"]
  })
}
