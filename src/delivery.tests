// What members are sent when the mail relay is slow, is down or refuses a letter.
import random
import server/scenarios { becomes_true, wait }
import ../share/money { dollars }
import ./backlog { News }
import ./club { Five, four_of_five, member, moved, secretary }
import ./correcting { correct }
import ./deciding { cancel_now, confirm_now, reopen_now }
import ./letters { Event, Story }
import ./main { play_on }
import ./relay { Mailroom, Relay, Trouble, subjects, switch_relay }

with scenarios, Relay = Mailroom()

fn play_with_relay(is_confirmed: Bool = true, scene: fn(Five)) {
  play_on([], beside: relay.serve, () => {
    five = four_of_five()
    if is_confirmed { confirm_now(five.offer) }
    switch_relay()
    scene(five)
  })
}

fn last_text(name: Str) -> Text { Relay.inbox(name).last()?.text else "" }

// ## Order

test "a mistyped share that's slow to go doesn't follow the right one, or hold up the others'" {
  play_with_relay(five => {
    Relay.set_trouble("ann", :slow(20s))
    correct(five.offer, 1_300)
    wait(10s)
    correct(five.offer, 130)
    wait(1s)
    expect last_text("bo").contains("is now $32.50.")
    wait(1m)
    expect last_text("ann").contains("is now $32.50.")
  })
}

test "a slow reopening doesn't follow the next confirmation" {
  play_with_relay(five => {
    Relay.set_trouble("ann", :slow(20s))
    reopen_now(five.offer)
    wait(10s)
    confirm_now(five.offer)
    wait(1m)
    expect subjects("ann") == ["Reopened", "You're going"]
  })
}

test "a slow confirmation doesn't follow the cancellation" {
  play_with_relay(is_confirmed: false, five => {
    Relay.set_trouble("ann", :slow(20s))
    confirm_now(five.offer)
    wait(10s)
    cancel_now(five.offer)
    wait(1m)
    expect subjects("ann") == ["You're going", "Canceled"]
  })
}

test "a slow change of day, which is never dropped, doesn't follow the confirmation" {
  play_with_relay(is_confirmed: false, five => {
    Relay.set_trouble("ann", :slow(20s))
    five.ann.reply_again(moved(five.offer, "2027-06-08"))
    confirm_now(five.offer)
    wait(1m)
    expect subjects("ann") == ["Please reply again", "You're going"]
  })
}

test "a passenger who has since withdrawn isn't left with a letter that says they're going" {
  play_with_relay(is_confirmed: false, five => {
    Relay.set_trouble("ann", :slow(20s))
    confirm_now(five.offer)
    reopen_now(five.offer)
    five.ann.change_to(five.offer, :no)
    confirm_now(five.offer)
    wait(1m)
    expect subjects("ann") == ["You're going", "Reopened"]
    expect last_text("ann").contains("has since been confirmed without you")
  })
}

// ## Any run of events, with any trouble at the relay

const troubles: [Trouble?] = [none, some(:slow(20s)), some(:never_answers)]
const pauses: [Duration] = [0s, 10s, 70s]

table news_in(subject: Str) -> News {
  "Change of plan" or "Please reply again" => :changed
  "You're going"                           => :confirmed
  "Cost corrected"                         => :corrected
  "Reopened"                               => :reopened
  "Canceled"                               => :canceled
  else                                     => panic("Bo was sent {subject}")
}

fn keeps_order(heard: [News], made: [News]) -> Bool {
  first = heard.first() else return true
  made.find(first) is some(at) and keeps_order(heard[1..], made[at + 1..])
}

test "a member hears news in the order that it was made, and is left with the truth" (seed: u32) {
  set_time_limit(5m)
  play_on([], beside: relay.serve, () => {
    (sue, ann) = (secretary(), member("ann"))
    var bo = member("bo"), rng = random.new(seed)
    switch_relay()
    for _ in 0..8 {
      var story = Story(sue, ann, bo)
      wait(1s)
      Relay.empty_inboxes()
      events = List.filled_by(8, _ => Event.all[rng.below(Event.all.size)])
      for event in events {
        Relay.set_trouble("bo", troubles[rng.below(troubles.size)])
        story.go_on(sue, event)
        wait(pauses[rng.below(pauses.size)])
      }

      is_canceled = rng.below(4) == 0
      if is_canceled {
        cancel_now(story.offer)
        story.news.push(:canceled)
        expect becomes_true(1s, () => subjects("ann").last() == "Canceled")
      }

      Relay.set_trouble("bo", none)
      wait(1h, jumps: 20)
      expect keeps_order(subjects("bo").map(it => news_in(it)), story.news)

      // Nobody is told what happens while they're out of the club.
      if is_canceled {
        expect story.is_away or subjects("bo").last() == "Canceled"
      } else if not events.has(:bo_leaves_or_returns) {
        expect_knows_his_place(story)
      }

      if story.is_away { story.go_on(sue, :bo_leaves_or_returns) }
      bo = story.bo
    }
  })
}

fn expect_knows_his_place(story: Story) {
  if story.bo.notice(story.offer).summary.place is :going(share) and story.is_confirmed {
    expect last_text("bo").contains("Your place") and last_text("bo").contains(dollars(share))
  } else {
    expect not last_text("bo").contains("Your place")
  }
}
