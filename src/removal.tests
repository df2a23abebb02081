// What becomes of a confirmed list when someone is removed from the club.
import test_tabs { BrowserTab, css }
import server/scenarios { wait }
import ./club {
  Member, Party, cancel_now, column, confirm_now, day, gardens, going, mail_after, member,
  mixed_replies, only_with, open_desk, party, plain, post, removal_call, remove_member, reopen_now,
  reply_call, replying, secretary, stage_of,
}
import ./main { play }
import ./outing { Details }
import ./people
import ./replies { Offer }

with scenarios

const everyone: [Str] = ["ann", "bo", "cy", "di"]

// Di changes to yes, and the four are confirmed at $30 each.
fn all_four_confirmed() -> Party {
  six = mixed_replies()
  six.di.change_to(six.offer, :yes(plain()))
  confirm_now(six.offer)
  six
}

fn named_for(leaver: Member) -> List<Text> {
  secretary().send(Server.people.removal(leaver.id)).reopens.map(it => it.title)
}

test "removing a passenger reopens the list, and welcoming them back doesn't confirm it" {
  play(() => {
    Party { offer, ann, bo, .. } = all_four_confirmed()
    mail = mail_after(everyone, () => remove_member(bo.id))
    expect mail.map(text => text.contains("reopened the list")) == [true, false, true, true]
    expect mail[1] == ""
    expect going(offer) == "Cy $60.00, Di $60.00" and stage_of(offer) is :open
    expect ann.notice(offer).summary.place == :left_out(:companion)

    secretary().send(Server.people.welcome_back(bo.id))
    expect going(offer) == "Ann $30.00, Bo $30.00, Cy $30.00, Di $30.00"
      and stage_of(offer) is :open
  })
}

test "removing someone who isn't a passenger leaves the list confirmed, and mails nobody" {
  play(() => {
    Party { offer, di, .. } = mixed_replies()
    confirm_now(offer)
    expect named_for(di).is_empty()
    mail = mail_after(everyone, () => remove_member(di.id))
    expect mail.all(text => text.is_empty())
    expect going(offer) == "Ann $40.00, Bo $40.00, Cy $40.00" and stage_of(offer) is :confirmed
  })
}

test "a list that was confirmed while someone was away stands until it's reopened" {
  play(() => {
    Party { offer, di, .. } = party(yeses: 4)
    confirm_now(offer)
    remove_member(di.id)
    confirm_now(offer)
    mail = mail_after(everyone, () => secretary().send(Server.people.welcome_back(di.id)))
    expect mail.all(text => text.is_empty())
    expect going(offer) == "Ann $40.00, Bo $40.00, Cy $40.00" and stage_of(offer) is :confirmed

    expect mail_after(everyone, () => reopen_now(offer)).all(it => it.contains("reopened the list"))
    expect going(offer) == "Ann $30.00, Bo $30.00, Cy $30.00, Di $30.00"
  })
}

test "a removal leaves a canceled outing canceled, and its desk goes by today's members"
    with test_tabs {
  play(() => {
    Party { offer, di, .. } = party(yeses: 4)
    confirm_now(offer)
    cancel_now(offer)
    expect mail_after(everyone, () => remove_member(di.id)).all(text => text.is_empty())
    expect going(offer) == "Ann $40.00, Bo $40.00, Cy $40.00" and stage_of(offer) is :canceled
    tab = open_desk(offer)
    expect [1, 2].map(it => column(tab, it)[3]) == ["Di", "Left the club"]
  })
}

// Posts an outing with a $100 bus, and confirms these people for it.
fn confirmed_for(passengers: [Member], title: Str, date: Str) -> Offer {
  offer = post(Details { ..gardens(), title, day: day(date) })
  for it in passengers { _ = it.client.send(reply_call(offer, :yes(plain()))) }
  confirm_now(offer)
  offer
}

test "a removal reopens each of their lists that's to come, and no other" {
  play(() => {
    Party { offer, bo, cy, .. } = all_four_confirmed()
    to_come = confirmed_for([bo, cy], "Lighthouse", "2027-04-01")
    gone = confirmed_for([bo, cy], "Abbey", "2027-03-02")
    canceled = confirmed_for([bo, cy], "Casino", "2027-04-02")
    without_him = confirmed_for([cy], "Zoo", "2027-04-03")
    cancel_now(canceled)
    wait(24h)
    expect named_for(bo) == ["Lighthouse", "Gardens"]
    remove_member(bo.id)
    expect [offer, to_come, gone, canceled, without_him].map(stage_of)
      == [:open, :open, :over, :canceled, :confirmed]
    expect going(to_come) == "Cy $100.00" and going(gone) == "Bo $50.00, Cy $50.00"
  })
}

test "a removal that's refused reopens nothing" {
  play(() => {
    Party { offer, bo, .. } = all_four_confirmed()
    clerk = member("Sue", :secretary).client
    secretary().send(Server.people.set_role(bo.id, :secretary))
    expect clerk.send(removal_call(bo.id)) fails e and e.kind is :forbidden
    expect stage_of(offer) is :confirmed
  })
}

test "a passenger can't be taken out of the club as if they were only invited" {
  play(() => {
    Party { offer, bo, .. } = all_four_confirmed()
    _ = secretary().post_call(Server.people.invite("Bo", "bo@example.com", :member))
    expect secretary().send(Server.people.withdraw(bo.id)) fails _
    expect going(offer) == "Ann $30.00, Bo $30.00, Cy $30.00, Di $30.00"
  })
}

test "whatever fails, a removal and its reopening are saved together or not at all" {
  set_time_limit(5m)
  play(() => {
    // A whole Party would make each run longer, so that fewer faults were tried.
    offer = post(gardens())
    bo = replying("Bo", offer, :yes(plain()))
    _ = (replying("Ann", offer, :yes(only_with(bo.id))), replying("Cy", offer, :yes(plain())))
    confirm_now(offer)
    (sue, removing) = (secretary(), removal_call(bo.id))
    simulate(() => _ = sue.post_call(removing))
    is_removed = sue.send(Server.people.list()).any(it => it.is_disabled)
    expect stage_of(offer) == if is_removed { :open } else { :confirmed }
  })
}

// ## Through the page

fn ask_to_remove(tab: BrowserTab, name: Str) {
  tab.click("Manage {name}")
  tab.click("Remove from the club")
}

test "the secretary is shown what a removal would reopen, and can back out" with test_tabs {
  play(() => {
    Party { offer, ann, bo, .. } = mixed_replies()
    confirm_now(offer)
    _ = confirmed_for([bo], "Lighthouse", "2027-04-01")
    tab = secretary().open_tab("/people")
    ask_to_remove(tab, "Di")
    expect tab.has_text(css("dialog"), "No outing will be reopened.")
    tab.click("Cancel")

    ask_to_remove(tab, "Bo")
    expect tab.has_text(
      css("dialog"),
      "will reopen Lighthouse (Thursday, April 1, 2027) and Gardens (Tuesday, June 1, 2027).",
    )
    tab.click("Cancel")
    expect not tab.is_visible("left the club") and bo.notice(offer).summary.stage is :confirmed

    ask_to_remove(tab, "Bo")
    tab.click("Yes, remove")
    expect tab.is_visible("left the club")
    anns_tab = ann.open(offer)
    expect anns_tab.is_visible("Waiting for your companion")
    expect anns_tab.texts(css(".passengers .name")).is_empty()

    tab.click("Manage Bo")
    tab.click("Welcome back")
    expect going(offer) == "Ann $40.00, Bo $40.00, Cy $40.00" and stage_of(offer) is :open
  })
}

test "a list that's confirmed while she's being asked isn't reopened unseen" with test_tabs {
  play(() => {
    offer = mixed_replies().offer
    tab = secretary().open_tab("/people")
    ask_to_remove(tab, "Bo")
    confirm_now(offer)
    tab.click("Yes, remove")
    expect tab.has_text(css("body"), "nobody was removed") and not tab.is_visible("left the club")
    expect stage_of(offer) is :confirmed

    ask_to_remove(tab, "Bo")
    expect tab.has_text(css("dialog"), "will reopen Gardens (Tuesday, June 1, 2027).")
    tab.click("Yes, remove")
    expect stage_of(offer) is :open
  })
}
