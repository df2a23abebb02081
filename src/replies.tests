import test_tabs { BrowserTab, css }
import server/scenarios { anonymous, becomes_true, wait }
import ./club {
  Party, at_most, day, edited, gardens, going, member, only_with, party, plain, post, reply_call,
  replying,
}
import ./main { play }
import ./outings

with scenarios

test "a reply from an out-of-date screen doesn't overwrite a newer one" {
  play(() => {
    (ann, offer) = (member("ann").client, post(gardens()))
    _ = ann.send(reply_call(offer, :yes(plain())))
    expect ann.send(reply_call(offer, :no)) fails e and e.code == "changed_elsewhere"
    expect ann.send(reply_call(offer, :no, was: Answer.yes(plain()))) == Answer.no
  })
}

test "a yes to one cost isn't taken as a yes to another" {
  play(() => {
    cheaper = Offer { ..post(gardens(cost: 900)), details: gardens(cost: 90) }
    expect member("ann").client.send(reply_call(cheaper, :yes(plain()))) fails e
      and e.message.starts_with("The secretary has just changed this outing.")
  })
}

test "a companion has to be another member" {
  play(() => {
    (ann, offer) = (member("ann"), post(gardens()))
    expect ann.client.send(reply_call(offer, :yes(only_with(ann.id)))) fails e
      and e.message == "Choose a companion other than yourself."
    expect ann.client.send(reply_call(offer, :yes(only_with("nobody")))) fails e
      and e.message == "That companion isn't in the club."
  })
}

test "a stranger can't reply, and nobody can once the bus has left" {
  play(() => {
    (ann, offer) = (member("ann").client, post(gardens()))
    expect anonymous().send(reply_call(offer, :no)) fails e and e.kind is :signed_out
    expect ann.send(reply_call(Offer { ..offer, outing_id: "other" }, :no)) fails e
      and e.kind is :not_found
    wait(24h * 17)
    expect ann.send(reply_call(offer, :no)) fails e
      and e.message == "The time for this outing has passed."
  })
}

test "a reply is taken after the day that replies were asked for by" {
  play(() => {
    Party { offer: first, ed, .. } = party(yeses: 4)
    offer = edited(first, Details { ..first.details, reply_by: day("2027-03-02") })
    wait(72h)
    ed.change_to(offer, :yes(plain()))
    expect going(offer) == "Ann $24.00, Bo $24.00, Cy $24.00, Di $24.00, Ed $24.00"
  })
}

// ## Through the page

const limit_field = "Only if my share is no more than"

fn say_yes(tab: BrowserTab, companion: Str = "", limit: Str = "") {
  tab.click("Yes, I'd like to")
  tab.type("Only if this person goes too", companion)
  tab.type(limit_field, limit)
  tab.click("Save my reply")
}

fn figures(tab: BrowserTab) -> List<Text> { tab.texts(css(".stats dd")) }

test "two members who name each other go together" with test_tabs {
  play(() => {
    (ann, bo, offer) = (member("ann"), member("bo"), post(gardens(cost: 100.01)))
    (anns_tab, bos_tab) = (ann.open(offer), bo.open(offer))
    say_yes(anns_tab, companion: bo.id)
    expect anns_tab.is_visible("bo isn't on the list at the moment, so nor are you.")
    expect figures(anns_tab) == ["0", "—", "$100.01"]

    expect becomes_true(2s, () => bos_tab.is_visible("ann will only go if you do."))
    wait(1s)
    say_yes(bos_tab, companion: ann.id)
    expect bos_tab.has_text(css(".your-place"), "Your share would be $50.00.")
    expect becomes_true(2s, () => anns_tab.has_text(css(".your-place"), "would be $50.01."))
    expect figures(anns_tab) == ["2", "$50.01", "Some pay a cent less", "$100.01"]
    expect anns_tab.texts(css(".passengers .name")) == ["ann", "bo"]

    anns_tab.click("Outings")
    expect anns_tab.is_visible("2 people so far, at $50.01 each")
    expect anns_tab.is_visible("You're on the list")
  })
}

test "a member waits for a lower price, raises their limit, and then says no" with test_tabs {
  play(() => {
    offer = post(gardens())
    _ = replying("bo", offer, :yes(plain()))
    tab = member("ann").open(offer)
    say_yes(tab, limit: "30")
    expect tab.has_text(css(".your-place"), "over your limit of $30.00. It takes 4 people")
    tab.type(limit_field, "50")
    tab.click("Save my reply")
    expect figures(tab) == ["2", "$50.00", "$100.00"]

    tab.reload()
    expect tab.is_checked("Yes, I'd like to") and tab.value(limit_field) == "50.00"
    tab.click("No, not this time")
    tab.click("Save my reply")
    expect tab.is_visible("You said no") and figures(tab) == ["1", "$100.00", "$100.00"]
  })
}

test "a reply with no answer or a mistyped limit isn't saved" with test_tabs {
  play(() => {
    (ann, offer) = (member("ann"), post(gardens()))
    tab = ann.open(offer)
    tab.click("Save my reply")
    expect tab.is_visible("Choose yes or no.")
    say_yes(tab, limit: each("forty", "-1", "12.345", "4,5"))
    expect tab.count(css(".field-error")) == 1
    expect ann.client.send(Server.outings.one(offer.outing_id)).answer is none
  })
}

test "a reply is saved, whatever the network does" with test_tabs {
  play(() => {
    (ann, offer) = (member("ann"), post(gardens()))
    tab = ann.open(offer)
    tab.set_network(each(:lost_request(1), :lost_reply(1), :repeat(5s)))
    say_yes(tab, limit: "120")
    wait(45s)
    expect tab.is_visible("You're on the list") and tab.count(css(".form-error")) == 0
    expect ann.client.send(Server.outings.one(offer.outing_id)).answer == Answer.yes(at_most(120))
  })
}
