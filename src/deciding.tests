import tasks
import test_tabs { css }
import server/scenarios { anonymous, becomes_true, kill, start, wait }
import ./club {
  at_most, cancel_now, confirm_now, desk_of, gardens, look_at, member, only_with, open_desk, plain,
  post, removal_call, remove_member, reply_call, replying, secretary, stage_of,
}
import ./main { play }
import ./people
import ./reply { Answer }

with scenarios

test "confirming fixes the shares and closes the replies, even after a restart" {
  play(() => {
    offer = post(gardens())
    ann = replying("ann", offer, :yes(at_most(33.33)))
    for name in ["bo", "cy"] { _ = replying(name, offer, :yes(only_with(ann.id))) }
    confirm_now(offer)
    kill()
    start([])
    expect stage_of(offer) is :confirmed
    expect look_at(offer).value.shares.values() == [33.33, 33.34, 33.33]
    expect ann.client.send(reply_call(offer, :no, was: Answer.yes(at_most(33.33)))) fails e
      and e.message.starts_with("The list has been confirmed.")
  })
}

test "confirming fails if any reply has changed, even one that leaves the list as it was" {
  play(() => {
    offer = post(gardens())
    (ann, bo) = (replying("ann", offer, :yes(plain())).client, member("bo").client)
    seen = look_at(offer)
    match each("a new no", "a harmless limit", "a change that's undone") {
      "a new no" => _ = bo.send(reply_call(offer, :no))
      "a harmless limit" => _ = ann.send(reply_call(offer, :yes(at_most(500)), Answer.yes(plain())))
      else => {
        _ = ann.send(reply_call(offer, :no, Answer.yes(plain())))
        _ = ann.send(reply_call(offer, :yes(plain()), Answer.no))
      }
    }

    expect secretary().send(Server.deciding.confirm(seen)) fails e and e.message == has_changed
    confirm_now(offer)
  })
}

test "confirming fails if someone who replied has left or come back, even if the list is the same" {
  play(() => {
    (sue, offer) = (secretary(), post(gardens()))
    (ann, bo) = (replying("ann", offer, :yes(plain())), replying("bo", offer, :yes(at_most(5))))
    case = each("left out and removed", "removed and welcomed back", "welcomed back")
    if case == "welcomed back" { remove_member(bo.id) }
    seen = look_at(offer)
    match case {
      "left out and removed" => remove_member(bo.id)
      "welcomed back" => sue.send(Server.people.welcome_back(bo.id))
      else => {
        remove_member(ann.id)
        sue.send(Server.people.welcome_back(ann.id))
      }
    }

    expect look_at(offer).value.shares == seen.value.shares
    expect sue.send(Server.deciding.confirm(seen)) fails e and e.message == has_changed
    confirm_now(offer)
  })
}

test "removing someone who hasn't replied, or who had already left, doesn't stop her" {
  play(() => {
    (sue, offer) = (secretary(), post(gardens()))
    _ = replying("ann", offer, :yes(plain()))
    (bo, cy) = (replying("bo", offer, :no), replying("cy", post(gardens()), :no))
    remove_member(bo.id)
    seen = look_at(offer)
    for leaver in [bo, cy] { remove_member(leaver.id) }
    sue.send(Server.deciding.confirm(seen))
  })
}

test "saving the same reply again, or replying to another outing, doesn't stop her" {
  play(() => {
    (offer, other) = (post(gardens()), post(gardens()))
    ann = replying("ann", offer, :yes(plain())).client
    seen = look_at(offer)
    _ = ann.send(reply_call(offer, :yes(plain()), was: Answer.yes(plain())))
    _ = ann.send(reply_call(other, :no))
    secretary().send(Server.deciding.confirm(seen))
  })
}

test "when a withdrawal races with confirming, just one of them happens" {
  play(() => {
    (sue, offer) = (secretary(), post(gardens()))
    ann = replying("ann", offer, :yes(plain()))
    _ = replying("bo", offer, :yes(only_with(ann.id)))
    seen = look_at(offer)
    simulate(only: [], () => {
      saved = tasks.map_index(2, i => {
        reply = if i == 0 {
          sue.post_call(Server.deciding.confirm(seen))
        } else {
          ann.client.post_call(reply_call(offer, :no, was: Answer.yes(plain())))
        }

        reply.status() < 300
      })

      expect saved[0] != saved[1]
      shares = desk_of(offer, sue).proposal.shares
      expect shares.size == if saved[0] { 2 } else { 0 }
    })
  })
}

test "when a removal races with confirming, just one of them happens" {
  play(() => {
    (sue, offer) = (secretary(), post(gardens()))
    ann = replying("ann", offer, :yes(plain()))
    _ = replying("bo", offer, :yes(plain()))
    seen = look_at(offer)
    rivals = [Server.deciding.confirm(seen), removal_call(ann.id)]
    simulate(only: [], () => {
      [is_confirmed, is_removed] =
        tasks.map(rivals, call => sue.post_call(call).status() < 300) else never
      shown = desk_of(offer, sue)
      expect is_removed != is_confirmed and (shown.summary.stage is :confirmed) == is_confirmed
      expect shown.proposal.shares.size == if is_confirmed { 2 } else { 1 }
    })
  })
}

test "she can't confirm an empty bus, an overfull one, or shares of her own making" {
  play(() => {
    offer = post(gardens(seats: 1))
    expect confirm_now(offer) fails e and e.message.starts_with("Nobody can go yet")
    ann = replying("ann", offer, :yes(plain()))
    bo = replying("bo", offer, :yes(plain()))
    shares: Shares = Map.of_pairs(each([(copy bo.id, 100)], [(copy ann.id, 50), (copy bo.id, 50)]))
    forged = Proposal { ..look_at(offer).value, shares }
    expect secretary().send(Server.deciding.confirm(Seen.of(forged))) fails e
      and e.message == has_changed
    confirm_now(offer)
  })
}

test "a reopened outing takes replies again, and a late second Reopen doesn't undo the new list" {
  play(() => {
    offer = post(gardens())
    _ = replying("ann", offer, :yes(plain()))
    confirm_now(offer)
    reopening = Server.deciding.reopen(look_at(offer))
    secretary().send(reopening)
    _ = replying("bo", offer, :yes(plain()))
    confirm_now(offer)
    expect secretary().send(reopening) fails e and e.message == has_changed
    expect look_at(offer).value.shares.values() == [50, 50]
  })
}

test "nothing more happens to an outing that's canceled, or whose bus has left" {
  play(() => {
    offer = post(gardens())
    ann = replying("ann", offer, :yes(plain())).client
    if each(false, true) { confirm_now(offer) }
    is_canceled = each(false, true)
    if is_canceled { cancel_now(offer) } else { wait(24h * 17) }

    why = if is_canceled {
      "This outing has been canceled."
    } else {
      "The time for this outing has passed."
    }

    seen = look_at(offer)
    for call in [
      Server.deciding.confirm(seen),
      Server.deciding.reopen(seen),
      Server.deciding.cancel(seen),
    ] {
      expect secretary().send(call) fails e and e.message == why
    }

    expect ann.send(reply_call(offer, :no, was: Answer.yes(plain()))) fails e and e.message == why
  })
}

test "only a secretary decides" {
  play(() => {
    offer = post(gardens())
    ann = replying("ann", offer, :yes(plain())).client
    seen = look_at(offer)
    for call in [
      Server.deciding.confirm(seen),
      Server.deciding.reopen(seen),
      Server.deciding.cancel(seen),
    ] {
      expect ann.send(call) fails e and e.kind is :forbidden
      expect anonymous().send(call) fails e and e.kind is :signed_out
    }
  })
}

// ## Through the page

test "the secretary confirms, and everyone sees their own outcome" with test_tabs {
  play(() => {
    offer = post(gardens())
    cy = replying("cy", offer, :yes(plain()))
    for name in ["bo", "ann"] { _ = replying(name, offer, :yes(plain())) }
    di = replying("di", offer, :yes(at_most(20)))
    tab = open_desk(offer)
    tab.click("Confirm the list")
    expect tab.is_visible("Confirm 3 people at $33.34 each?")
    tab.click("Yes, confirm")
    tab.click("Passenger list")
    expect tab.texts(css("li .name")) == ["1. ann", "2. bo", "3. cy"]
    expect tab.texts(css(".share")) == ["$33.33", "$33.33", "$33.34", "$100.00"]

    (cys_tab, dis_tab) = (cy.open(offer), di.open(offer))
    expect cys_tab.is_visible("Your place is confirmed") and not cys_tab.is_visible("Save my reply")
    expect cys_tab.has_text(css(".your-place"), "Your share is $33.34.")
    expect dis_tab.has_text(css(".your-place"), "Your share would have been over your limit.")
  })
}

test "a reply that arrives while she's being asked stops the confirmation" with test_tabs {
  play(() => {
    (bo, offer) = (member("bo").client, post(gardens()))
    _ = replying("ann", offer, :yes(plain()))
    tab = open_desk(offer)
    tab.click("Confirm the list")

    // Her page either hears of the reply before she presses, or sends its request too late.
    is_overtaken = each(false, true)
    if is_overtaken {
      tab.set_network(:late_request(2s))
      tab.click("Yes, confirm")
    }

    _ = bo.send(reply_call(offer, :yes(plain())))
    wait(5s)
    if not is_overtaken { tab.click("Yes, confirm") }
    expect tab.has_text(css("body"), "changed since") and stage_of(offer) is :open

    tab.set_network(:ok)
    wait(5s)
    tab.click("Confirm the list")
    expect tab.is_visible("Confirm 2 people at $50.00 each?")
    tab.click("Yes, confirm")
    expect stage_of(offer) is :confirmed
  })
}

test "the desk says why a list can't be confirmed" with test_tabs {
  play(() => {
    offer = post(gardens(seats: 1))
    tab = open_desk(offer)
    expect tab.is_disabled("Confirm the list") and tab.is_visible("Nobody can go yet.")
    for name in ["ann", "bo"] { _ = replying(name, offer, :yes(plain())) }
    expect becomes_true(2s, () => not tab.is_disabled("Confirm the list"))
  })
}

test "a member's screen follows as the secretary reopens and then cancels" with test_tabs {
  play(() => {
    offer = post(gardens())
    ann = replying("ann", offer, :yes(plain()))
    confirm_now(offer)
    (tab, anns_tab) = (open_desk(offer), ann.open(offer))
    tab.click("Reopen")
    tab.click("Yes, reopen")
    expect becomes_true(2s, () => anns_tab.is_visible("Save my reply"))
    tab.click("Cancel the outing")
    tab.click("Yes, cancel it")
    expect becomes_true(2s, () => anns_tab.is_visible("The secretary has called this outing off."))
    expect anns_tab.count(css("form, .stats, .passengers")) == 0
    tab.visit("/outings/{offer.outing_id}/passengers")
    expect tab.is_visible("This outing has no confirmed list.")
  })
}
