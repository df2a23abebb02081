import test_tabs { BrowserTab, css }
import time
import server/scenarios { anonymous, kill, start, wait }
import ./club {
  at_most, confirm_now, day, gardens, look_at, member, open_desk, plain, post, replying, secretary,
}
import ./deciding
import ./main { play }
import ./outings

with scenarios

fn fill_in(tab: BrowserTab, date: Str, cost: Str) {
  tab.click("Post an outing")
  tab.type("Where are you going?", "Lighthouse")
  tab.type("Day", date)
  tab.type("The bus leaves at", "09:15")
  tab.type("Meeting place", "Church hall")
  tab.type("Cost of the bus", cost)
}

test "the secretary posts an outing, and members see the soonest first" with test_tabs {
  play(() => {
    sue = secretary()
    tab = sue.open_tab("/")
    expect tab.is_visible("No outings are planned")
    _ = sue.send(Server.planning.post("UTC", gardens()))
    fill_in(tab, "2027-03-09", "1250.5")
    tab.click("Post it")

    anns_tab = member("ann").client.open_tab("/")
    expect anns_tab.texts(css(".outing-card h2")) == ["Lighthouse", "Rose gardens"]
    expect anns_tab.has_text(css("main"), "Tuesday, March 9, 2027")
    expect anns_tab.has_text(css("main"), "$1,250.50")
    expect not anns_tab.is_visible("Post an outing")
  })
}

test "a mistake in the form is explained, and what was typed stays" with test_tabs {
  play(() => {
    tab = secretary().open_tab("/")
    fill_in(tab, "2027-02-28", "-5")
    tab.click("Post it")
    expect tab.is_visible("Enter an amount from $0 to $100,000.")
    tab.type("Cost of the bus", "500")
    tab.click("Post it")
    expect tab.is_visible("That day and time have already passed.")
    tab.type("Day", "2027-03-09")
    tab.type("Ask for replies by (optional)", "2027-03-10")
    tab.click("Post it")
    expect tab.is_visible("Ask for replies by the day of the outing, or sooner.")
    expect tab.value("Meeting place") == "Church hall"
  })
}

// Posts an outing with one field changed to a value that `Details` may be unable to hold.
fn post_with(field: Str, json: Str) -> scenarios.Reply {
  details = Details { ..gardens(seats: 7), title: "x", meeting_place: "x", description: "x" }
  call = secretary().new_call(Server.planning.post("UTC", details))
  was = if field == "seats" { "7" } else { `"x"` }
  body = call.body.replace("\"{field}\":{was}", "\"{field}\":{json}")
  expect body != call.body
  scenarios.Call { ..call, body }.send()
}

test "the limits on an outing's texts count characters, and not bytes" {
  (field, most, why) = each(
    ("title", 80, "Name the outing, in up to 80 characters."),
    ("meeting_place", 120, "Say where to meet, in up to 120 characters."),
    ("description", 2_000, "Keep this to 2,000 characters."),
  )

  play(() => {
    expect post_with(field, "\"{"é".repeat(most)}\"").status() == 200
    expect post_with(field, "\"{"é".repeat(most + 1)}\"").contains(why)
    expect secretary().send(Server.outings.upcoming()).size == 1
  })
}

test "a bus has from 1 to 500 seats" {
  play(() => {
    for seats in ["1", "500"] { expect post_with("seats", seats).status() == 200 }
    for seats in ["0", "501"] {
      expect post_with("seats", seats).contains("Enter from 1 to 500 seats, or leave this blank.")
    }

    expect secretary().send(Server.outings.upcoming()).map(it => it.details.seats) == [1, 500]
  })
}

test "only a secretary can post" {
  play(() => {
    posting = Server.planning.post("UTC", gardens())
    expect member("ann").client.send(posting) fails e and e.kind is :forbidden
    expect anonymous().send(posting) fails e and e.kind is :signed_out
  })
}

test "the bus leaves by the secretary's clock, and not the server's" {
  play(() => {
    sue = secretary()

    // It's 9:00 in London and 1:00 in Los Angeles, where 8:30 is still to come.
    today = Details { ..gardens(), day: day("2027-03-01") }
    expect sue.send(Server.planning.post(each("Europe/London", "Nowhere"), today)) fails _
    _ = sue.send(Server.planning.post("America/Los_Angeles", today))
    wait(7h)
    expect sue.send(Server.outings.upcoming()).size == 1
    wait(1h)
    expect sue.send(Server.outings.upcoming()).is_empty()
  })
}

test "a time that comes twice is the second, and one that's skipped goes by the old clock" {
  (date, clock, utc) = each(
    ("2027-11-07", "01:30", "2027-11-07T06:30:00Z"),
    ("2027-03-14", "02:30", "2027-03-14T07:30:00Z"),
  )

  departure = time.TimeOfDay.parse(clock) else never
  details = Details { ..gardens(), day: day(date), departure }
  play(() => {
    id = secretary().send(Server.planning.post("America/New_York", details))
    wait((time.parse(utc) else never) - 10s - Clock.now(), jumps: 20)
    expect secretary().send(Server.outings.one(id)).summary.stage is :open
    wait(10s)
    expect secretary().send(Server.outings.one(id)).summary.stage is :lapsed
  })
}

test "an outing is posted once, even if it's sent again after the server is killed" {
  play(() => {
    same_call = secretary().with_header("idempotency-key", "k1")
    id = same_call.send(Server.planning.post("UTC", gardens()))
    kill()
    start([])
    expect same_call.send(Server.planning.post("UTC", gardens())) == id
    expect same_call.send(Server.outings.upcoming()).size == 1
  })
}

test "a cheaper bus brings back someone who was left out" with test_tabs {
  play(() => {
    offer = post(gardens())
    _ = replying("ann", offer, :yes(plain()))
    _ = replying("bo", offer, :yes(at_most(40)))
    tab = open_desk(offer)
    expect tab.texts(css(".stats dd")) == ["1", "$100.00", "$100.00"]
    tab.click("Edit")
    tab.type("Cost of the bus", "80")
    tab.click("Save the changes")
    expect tab.texts(css(".stats dd")) == ["2", "$40.00", "$80.00"]
  })
}

test "moving the day moves when replies close" {
  play(() => {
    (sue, offer) = (secretary(), post(gardens()))
    sooner = Details { ..gardens(), day: day("2027-03-02") }
    _ = sue.send(Server.planning.update(offer.outing_id, Edit.of(gardens(), sooner)))
    wait(24h)
    expect sue.send(Server.outings.one(offer.outing_id)).summary.stage is :lapsed
  })
}

test "an edit stops a confirmation from an older screen, and is refused once confirmed" {
  play(() => {
    (sue, offer) = (secretary(), post(gardens()))
    ann = replying("ann", offer, :yes(plain())).client
    (seen, moved) = (look_at(offer), Details { ..gardens(), meeting_place: "Town square" })
    moving = Server.planning.update(offer.outing_id, Edit.of(gardens(), moved))
    expect ann.send(moving) fails e and e.kind is :forbidden
    _ = sue.send(moving)
    expect sue.send(moving) fails e and e.code == "changed_elsewhere"
    expect sue.send(Server.deciding.confirm(seen)) fails e and e.code == "changed_elsewhere"

    confirm_now(offer)
    expect sue.send(Server.planning.update(offer.outing_id, Edit.of(moved, gardens()))) fails e
      and e.message.starts_with("The list has been confirmed.")
  })
}
