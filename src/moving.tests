// What becomes of the replies when an outing moves to another day.
import server/scenarios
import ./club { going, moved, party_of_four }
import ./deciding { confirm_now }
import ./main { play }

with scenarios

test "nobody is going, or can be confirmed, just after the day has moved" {
  play(() => {
    offer = party_of_four().offer
    expect going(offer) == "Ann $40.00, Bo $40.00, Cy $40.00"
    _ = moved(offer, "2027-06-08")
    expect confirm_now(offer) fails e and e.message.starts_with("Nobody can go yet")
    expect going(offer) == ""
  })
}
