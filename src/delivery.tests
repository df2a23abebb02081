// What members are sent when the mail relay is slow, is down or refuses a letter.
import server/scenarios { wait }
import ./club { Five, four_of_five, moved }
import ./correcting { correct }
import ./deciding { cancel_now, confirm_now, reopen_now }
import ./main { play_on }
import ./relay { Mailroom, Relay, subjects, switch_relay }

with scenarios, Relay = Mailroom()

fn play_with_relay(is_confirmed: Bool = true, scene: fn(Five)) {
  play_on([], beside: relay.serve, () => {
    five = four_of_five()
    if is_confirmed { confirm_now(five.offer) }
    switch_relay()
    scene(five)
  })
}

fn last_text(name: Str) -> Text { Relay.inbox(name).last()?.text else "" }

// ## Order

test "a mistyped share that's slow to go doesn't follow the right one, or hold up the others'" {
  play_with_relay(five => {
    Relay.set_trouble("ann", :slow(20s))
    correct(five.offer, 1_300)
    wait(10s)
    correct(five.offer, 130)
    wait(1s)
    expect last_text("bo").contains("is now $32.50.")
    wait(1m)
    expect last_text("ann").contains("is now $32.50.")
  })
}

test "a slow reopening doesn't follow the next confirmation" {
  play_with_relay(five => {
    Relay.set_trouble("ann", :slow(20s))
    reopen_now(five.offer)
    wait(10s)
    confirm_now(five.offer)
    wait(1m)
    expect subjects("ann") == ["Reopened", "You're going"]
  })
}

test "a slow confirmation doesn't follow the cancellation" {
  play_with_relay(is_confirmed: false, five => {
    Relay.set_trouble("ann", :slow(20s))
    confirm_now(five.offer)
    wait(10s)
    cancel_now(five.offer)
    wait(1m)
    expect subjects("ann") == ["You're going", "Canceled"]
  })
}

test "a slow change of day, which is never dropped, doesn't follow the confirmation" {
  play_with_relay(is_confirmed: false, five => {
    Relay.set_trouble("ann", :slow(20s))
    five.ann.reply_again(moved(five.offer, "2027-06-08"))
    confirm_now(five.offer)
    wait(1m)
    expect subjects("ann") == ["Please reply again", "You're going"]
  })
}

test "a passenger who has since withdrawn isn't left with a letter that says they're going" {
  play_with_relay(is_confirmed: false, five => {
    Relay.set_trouble("ann", :slow(20s))
    confirm_now(five.offer)
    reopen_now(five.offer)
    five.ann.change_to(five.offer, :no)
    confirm_now(five.offer)
    wait(1m)
    expect subjects("ann") == ["You're going", "Reopened"]
    expect last_text("ann").contains("has since been confirmed without you")
  })
}
