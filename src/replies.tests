import server/scenarios { anonymous, wait }
import ./club { member, post, reply_call }
import ./group { only_with, plain }
import ./main { play }
import ./outing { gardens }

with scenarios

test "a reply from an out-of-date screen doesn't overwrite a newer one" {
  play(() => {
    (ann, offer) = (member("ann").client, post(gardens()))
    _ = ann.send(reply_call(offer, :yes(plain())))
    expect ann.send(reply_call(offer, :no)) fails e and e.code == "changed_elsewhere"
    expect ann.send(reply_call(offer, :no, was: Answer.yes(plain()))) == Answer.no
  })
}

test "a yes to one cost isn't taken as a yes to another" {
  play(() => {
    cheaper = Offer { ..post(gardens(cost: 900)), details: gardens(cost: 90) }
    expect member("ann").client.send(reply_call(cheaper, :yes(plain()))) fails e
      and e.message.starts_with("The secretary has just changed this outing.")
  })
}

test "a companion has to be another member" {
  play(() => {
    (ann, offer) = (member("ann"), post(gardens()))
    expect ann.client.send(reply_call(offer, :yes(only_with(ann.id)))) fails e
      and e.message == "Choose a companion other than yourself."
    expect ann.client.send(reply_call(offer, :yes(only_with("nobody")))) fails e
      and e.message == "That companion isn't in the club."
  })
}

test "a stranger can't reply, and nobody can once the bus has left" {
  play(() => {
    (ann, offer) = (member("ann").client, post(gardens()))
    expect anonymous().send(reply_call(offer, :no)) fails e and e.kind is :signed_out
    expect ann.send(reply_call(Offer { ..offer, outing_id: "other" }, :no)) fails e
      and e.kind is :not_found
    wait(24h * 17)
    expect ann.send(reply_call(offer, :no)) fails e
      and e.message == "The time for this outing has passed."
  })
}
