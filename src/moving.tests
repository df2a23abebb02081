// What becomes of the replies when an outing moves to another day.
import calls { Edit }
import tasks
import test_tabs { css }
import time
import server/scenarios { becomes_true, wait }
import ./club {
  Party, column, confirm_now, day, desk_of, edited, gardens, going, look_at, mixed_replies, moved,
  only_with, open_desk, plain, post, remove_member, reply_call, replying, secretary,
}
import ./deciding
import ./main { play }
import ./outing { Details }
import ./planning
import ./replies { Offer }
import ./reply { Answer }

with scenarios

test "nobody is going, or can be confirmed, just after the day has moved" {
  play(() => {
    Party { offer, ann, bo, .. } = mixed_replies()
    expect going(offer) == "Ann $40.00, Bo $40.00, Cy $40.00"
    expect bo.notice(offer).named_by == ["Ann"]
    _ = moved(offer, "2027-06-08")
    expect confirm_now(offer) fails e and e.message.starts_with("Nobody can go yet")
    expect going(offer) == ""
    expect desk_of(offer).yet_to_reply == ["Admin", "Ann", "Bo", "Cy", "Di", "Ed", "Flo"]
    expect ann.notice(offer).answer == Answer.yes(only_with(bo.id))
    expect bo.notice(offer).named_by.is_empty()
  })
}

test "the same answer for a new day is a change of reply" {
  play(() => {
    Party { offer: first, ann, bo, .. } = mixed_replies()
    offer = moved(first, "2027-06-08")
    ann.reply_again(offer)
    expect ann.notice(offer).summary.place == :left_out(:companion)
    seen = look_at(offer)
    bo.reply_again(offer)
    expect secretary().send(Server.deciding.confirm(seen)) fails e and e.code == "changed_elsewhere"

    // Saving it once more isn't.
    fresh = look_at(offer)
    bo.reply_again(offer)
    secretary().send(Server.deciding.confirm(fresh))
    expect going(offer) == "Ann $60.00, Bo $60.00"
  })
}

test "moving back revives the replies of those who haven't replied since" {
  play(() => {
    Party { offer: first, cy, di, .. } = mixed_replies()
    later = moved(first, "2027-06-08")
    cy.reply_again(later)
    offer = moved(later, "2027-06-01")
    expect going(offer) == "Ann $60.00, Bo $60.00"
    expect di.notice(offer).summary.place is :declined
    expect desk_of(offer).yet_to_reply == ["Admin", "Cy", "Ed", "Flo"]
  })
}

test "any other edit keeps the replies" {
  play(() => {
    offer = mixed_replies().offer
    departure = time.TimeOfDay.parse("23:45") else never
    _ = edited(offer, Details {
      ..offer.details,
      title: "Casino",
      departure,
      meeting_place: "Pier",
      cost: 150,
    })

    confirm_now(offer)
    expect going(offer) == "Ann $50.00, Bo $50.00, Cy $50.00"
  })
}

test "an old answer can't be given again if its companion has left the club" {
  play(() => {
    Party { offer: first, ann, bo, .. } = mixed_replies()
    offer = moved(first, "2027-06-08")
    remove_member(bo.id)
    expect ann.reply_again(offer) fails e and e.message == "That companion isn't in the club."
  })
}

test "when a yes races with a change of day, it never counts for the new one" {
  play(() => {
    // A whole Party would make each run longer, so that fewer orders were tried.
    offer = post(gardens())
    (_, di) = (replying("Bo", offer, :yes(plain())), replying("Di", offer, :no))
    (sue, later) = (secretary(), Details { ..offer.details, day: day("2027-06-08") })
    simulate(only: [], () => {
      [is_moved, is_taken] = tasks.map_index(2, i => {
        reply = if i == 0 {
          sue.post_call(Server.planning.update(offer.outing_id, Edit.of(offer.details, later)))
        } else {
          di.client.post_call(reply_call(offer, :yes(plain()), was: Answer.no))
        }

        reply.status() < 300
      }) else never

      expect is_moved and going(offer) == ""
      expect (di.notice(offer).answer == Answer.no) != is_taken
    })
  })
}

// ## Through the page

test "the secretary is warned before she moves the day, and then sees who has to reply again"
    with test_tabs {
  play(() => {
    Party { offer, ann, di, .. } = mixed_replies()
    tab = open_desk(offer)
    tab.click("Edit")
    expect tab.has_text(css("hgroup"), "A new day means new replies")
    expect tab.has_text(
      css("hgroup"),
      "For a different destination, cancel this outing and post it afresh",
    )
    tab.type("Cost of the bus", "150")
    expect tab.count(css(".new-day")) == 0
    tab.type("Day", "2027-06-08")
    expect tab.has_text(css(".new-day"), "Only replies for Tuesday, June 8, 2027 will count.")
    tab.click("Save the changes")
    expect tab.is_disabled("Confirm the list") and tab.texts(css(".stats dd"))[0] == "0"
    expect tab.texts(css(".to-reply-again")) == ["Ann, Bo, Cy, and Di"]
    expect tab.texts(css(".yet-to-reply")) == ["Admin, Ed, and Flo"]

    di.reply_again(Offer { ..offer, details: di.notice(offer).summary.details })
    remove_member(ann.id)
    tab.reload()
    expect tab.texts(css(".to-reply-again")) == ["Bo and Cy"]
    expect column(tab, 1) == ["Di"] and column(tab, 2) == ["Said no"]
  })
}

test "a member is told that the day has moved, and one press gives their old answer for it"
    with test_tabs {
  play(() => {
    Party { offer: first, ann, bo, di, .. } = mixed_replies()
    bos_tab = bo.open(first)
    expect bos_tab.is_visible("Ann will only go if you do.")
    offer = moved(first, "2027-06-08")
    expect becomes_true(2s, () => bos_tab.is_visible("Please reply again"))
    expect bos_tab.count(css(".named-by")) == 0

    tab = ann.client.open_tab("/")
    expect tab.texts(css(".badge")) == ["Please reply again"]
    tab.click("Gardens")
    expect tab.has_text(css(".your-place"), "The day has moved since you replied")
    expect tab.is_checked("Yes, I'd like to") and tab.value("Only if this person goes too") == bo.id
    tab.click("Save my reply")
    expect tab.is_visible("Bo isn't on the list at the moment, so nor are you.")

    dis_tab = di.open(offer)
    expect dis_tab.is_visible("Please reply again") and dis_tab.is_checked("No, not this time")
    dis_tab.click("Save my reply")
    expect dis_tab.is_visible("You said no")

    // The day changed while Bo's screen was open, and he may not have noticed.
    bos_tab.click("Save my reply")
    expect bos_tab.has_text(css("form"), "changed") and going(offer) == ""
    wait(2s)
    bos_tab.click("Save my reply")
    expect going(offer) == "Ann $60.00, Bo $60.00"
  })
}

test "someone who didn't reply again is told why the list was confirmed without them"
    with test_tabs {
  play(() => {
    Party { offer: first, bo, cy, .. } = mixed_replies()
    offer = moved(first, "2027-06-08")
    bo.reply_again(offer)
    confirm_now(offer)
    tab = cy.open(offer)
    expect tab.is_visible("You're not going")
    expect tab.has_text(
      css(".your-place"),
      "The day moved after you replied, so your reply didn't count.",
    )
  })
}
