import server/scenarios
import ./club { member, post, reply_call, replying }
import ./group { at_most, only_with, plain }
import ./main { play }
import ./outing { gardens }

with scenarios

test "each member sees who is going, and where they stand themselves" {
  play(() => {
    (offer, ed) = (post(gardens()), member("ed"))
    ann = replying("ann", offer, :yes(plain()))
    everyone = [
      copy ann,
      replying("bo", offer, :yes(at_most(24.99))),
      replying("cy", offer, :yes(only_with(ed.id))),
      replying("di", offer, :yes(only_with(ann.id))),
      copy ed,
      replying("flo", offer, :no),
    ]

    notices = everyone.map(it => it.client.send(Server.outings.one(offer.outing_id)))
    expect notices.all(it => it.going == ["ann", "di"] and it.summary.price == 50)
    expect notices.map(it => it.summary.place)
      == [:going(50), :left_out(:price), :left_out(:companion), :going(50), :not_replied, :declined]
    expect notices.map(it => it.named_by.join(",")) == ["di", "", "", "", "cy", ""]
  })
}

test "a reply counts only for its own outing" {
  play(() => {
    (first, second) = (post(gardens(cost: 60)), post(gardens(cost: 90)))
    ann = replying("ann", first, :yes(plain())).client
    _ = replying("bo", first, :yes(plain()))
    _ = ann.send(reply_call(second, :yes(plain())))
    expect ann.send(Server.outings.upcoming()).map(it => it.place) == [:going(30), :going(90)]
  })
}
