// What members are sent when the mail relay is slow, is down or refuses a letter.
import random
import server/scenarios { becomes_true, checkpoint, kill, set_peer, start, wait }
import ../share/money { dollars }
import ./backlog { News }
import ./club {
  Party, cancel_now, confirm_now, correct_now, member, moved, party, post, remove_member,
  reopen_now, secretary,
}
import ./main { play, play_on }
import ./planning
import ./relay { Mailroom, Relay, Trouble, subjects, switch_relay }
import ./story { Event, Story }

with scenarios, Relay = Mailroom()

fn play_with_relay(is_confirmed: Bool = true, scene: fn(Party)) {
  play_on([], beside: relay.serve, () => {
    six = party(yeses: 4)
    if is_confirmed { confirm_now(six.offer) }
    switch_relay()
    scene(six)
  })
}

fn last_text(name: Str) -> Text { Relay.inbox(name).last()?.text else "" }

// ## Order

test "a mistyped share that's slow to go doesn't follow the right one, or hold up the others'" {
  play_with_relay(six => {
    Relay.set_trouble("ann", :slow(20s))
    correct_now(six.offer, 1_300)
    wait(10s)
    correct_now(six.offer, 130)
    wait(1s)
    expect last_text("bo").contains("is now $32.50.")
    wait(1m)
    expect last_text("ann").contains("is now $32.50.")
  })
}

test "a slow reopening doesn't follow the next confirmation" {
  play_with_relay(six => {
    Relay.set_trouble("ann", :slow(20s))
    reopen_now(six.offer)
    wait(10s)
    confirm_now(six.offer)
    wait(1m)
    expect subjects("ann") == ["Reopened", "You're going"]
  })
}

test "a slow confirmation doesn't follow the cancellation" {
  play_with_relay(is_confirmed: false, six => {
    Relay.set_trouble("ann", :slow(20s))
    confirm_now(six.offer)
    wait(10s)
    cancel_now(six.offer)
    wait(1m)
    expect subjects("ann") == ["You're going", "Canceled"]
  })
}

test "a slow change of day, which is never dropped, doesn't follow the confirmation" {
  play_with_relay(is_confirmed: false, six => {
    Relay.set_trouble("ann", :slow(20s))
    six.ann.reply_again(moved(six.offer, "2027-06-08"))
    confirm_now(six.offer)
    wait(1m)
    expect subjects("ann") == ["Please reply again", "You're going"]
  })
}

test "a passenger who has since withdrawn isn't left with a letter that says they're going" {
  play_with_relay(is_confirmed: false, six => {
    Relay.set_trouble("ann", :slow(20s))
    confirm_now(six.offer)
    reopen_now(six.offer)
    six.ann.change_to(six.offer, :no)
    confirm_now(six.offer)
    wait(1m)
    expect subjects("ann") == ["You're going", "Reopened"]
    expect last_text("ann").contains("has since been confirmed without you")
  })
}

// ## Trying again

const mailbox_full = Trouble.refuses("552 5.2.2 Mailbox full")

// Returns the subjects of what Ann gets within an hour of the relay's coming back.
fn after_canceling_in(outage: fn()) -> List<Text> {
  offer = party(yeses: 4).offer
  confirm_now(offer)
  wait(1m)
  since = checkpoint()
  set_peer("smtp", :down)
  cancel_now(offer)
  outage()
  set_peer("smtp", :ok, optional: true)
  wait(1h)
  since.outgoing_calls("MAIL ann@").map(sent => sent.header("Subject"))
}

test "a cancellation outlasts an outage of over three days" {
  play(() => {
    expect after_canceling_in(() => wait(73h)) == ["Canceled: Gardens"]
  })
}

test "a cancellation outlasts a month's outage and a restart" {
  play(() => {
    expect after_canceling_in(() => {
      wait(24h * 15)
      kill()
      start([])
      wait(24h * 15)
    }) == ["Canceled: Gardens"]
  })
}

test "a cancellation is dropped once the bus would have left" {
  play(() => { expect after_canceling_in(() => wait(24h * 92)).is_empty() })
}

test "a full mailbox gets its letter once there's room, and holds up nobody else's" {
  play_with_relay(six => {
    Relay.set_trouble("ann", mailbox_full)
    cancel_now(six.offer)
    wait(1s)
    for name in ["bo", "cy", "di", "ed", "flo"] { expect subjects(name) == ["Canceled"] }
    wait(48h)
    expect subjects("ann").is_empty()
    Relay.set_trouble("ann", none)
    wait(1h)
    expect subjects("ann") == ["Canceled"]
  })
}

test "no trouble loses a letter, however long it lasts, or holds up another member's" {
  trouble = each(
    Trouble.never_answers,
    Trouble.refuses("421 4.3.2 Closing down"),
    Trouble.refuses("450 4.7.1 Try later"),
    Trouble.refuses("530 5.7.0 Sign in first"),
    Trouble.refuses("550 5.1.1 No such user"),
    Trouble.refuses("554 5.7.1 Looks like spam"),
    Trouble.refuses("nonsense"),
  )

  play_with_relay(six => {
    Relay.set_trouble("ann", trouble)
    cancel_now(six.offer)
    for pause in [10s, 5m, 20m, 24h * 80] {
      wait(pause, jumps: 40)
      Relay.empty_inboxes()
      _ = post(six.offer.details)
      wait(1s)
      expect subjects("ed") == ["New outing"]
    }

    Relay.set_trouble("ann", none)
    wait(1h, jumps: 20)
    expect subjects("ann").sorted() == [Text("Canceled")] + List.filled(4, Text("New outing"))
  })
}

test "a relay that always takes minutes over an address is waited for" {
  play_with_relay(six => {
    Relay.set_trouble("ann", :always_slow(4m))
    cancel_now(six.offer)
    wait(1h)
    expect subjects("ann") == ["Canceled"]
  })
}

test "someone whose letters about many outings are all stuck holds up nobody else" {
  play_with_relay(six => {
    Relay.set_trouble("ann", :never_answers)
    sue = secretary()
    for _ in 0..40 { _ = sue.send(Server.planning.post("UTC", six.offer.details)) }

    wait(each(0s, 6m))
    cancel_now(six.offer)
    wait(1s)
    expect subjects("bo").size == 41
    wait(24h)
    Relay.set_trouble("ann", none)
    wait(1h)
    expect subjects("ann").size == 41
  })
}

test "after an outage, one member's stall doesn't hold up the rest" {
  (names, stalled) = (["admin", "ann", "bo", "cy", "di", "ed", "flo"], each(0..7))
  play_with_relay(six => {
    Relay.limit_connections(0)
    cancel_now(six.offer)
    wait(each(10s, 24h))
    Relay.set_trouble(names[stalled], :never_answers)
    Relay.limit_connections(none)
    _ = post(six.offer.details)
    wait(5s)
    expect names.count(name => subjects(name).has("New outing")) == 6
  })
}

test "a relay that takes one connection at a time is kept busy" {
  play_with_relay(six => {
    remove_member(six.flo.id)  // The time below is for six people's mail.
    names = ["admin", "ann", "bo", "cy", "di", "ed"]
    Relay.limit_connections(1)
    for name in names { Relay.set_trouble(name, :always_slow(1s)) }
    sue = secretary()
    for _ in 0..40 { _ = sue.send(Server.planning.post("UTC", six.offer.details)) }

    wait(10m)  // It has four minutes' work.
    expect names.map(name => subjects(name).size) == List.filled(6, 40)
  })
}

// ## Any run of events, with any trouble at the relay

const troubles: [Trouble?] = [none, some(:slow(20s)), some(:never_answers), some(mailbox_full)]
const pauses: [Duration] = [0s, 10s, 70s]

table news_in(subject: Str) -> News {
  "Change of plan" or "Please reply again" => :changed
  "You're going"                           => :confirmed
  "Cost corrected"                         => :corrected
  "Reopened"                               => :reopened
  "Canceled"                               => :canceled
  else                                     => panic("Bo was sent {subject}")
}

fn keeps_order(heard: [News], made: [News]) -> Bool {
  first = heard.first() else return true
  made.find(first) is some(at) and keeps_order(heard[1..], made[at + 1..])
}

test "a member hears news in the order that it was made, and is left with the truth" (seed: u32) {
  set_time_limit(5m)
  play_on([], beside: relay.serve, () => {
    (sue, ann) = (secretary(), member("ann"))
    var bo = member("bo"), rng = random.new(seed)
    switch_relay()
    for _ in 0..8 {
      var story = Story(sue, ann, bo)
      wait(1s)
      Relay.empty_inboxes()
      events = List.filled_by(8, _ => Event.all[rng.below(Event.all.size)])
      for event in events {
        Relay.set_trouble("bo", troubles[rng.below(troubles.size)])
        story.go_on(sue, event)
        wait(pauses[rng.below(pauses.size)])
      }

      is_canceled = rng.below(4) == 0
      if is_canceled {
        cancel_now(story.offer)
        story.news.push(:canceled)
        expect becomes_true(1s, () => subjects("ann").last() == "Canceled")
      }

      Relay.set_trouble("bo", none)
      wait(1h, jumps: 20)
      expect keeps_order(subjects("bo").map(it => news_in(it)), story.news)

      // Nobody is told what happens while they're out of the club.
      if is_canceled {
        expect story.is_away or subjects("bo").last() == "Canceled"
      } else if not events.has(:bo_leaves_or_returns) {
        expect_knows_his_place(story)
      }

      if story.is_away { story.go_on(sue, :bo_leaves_or_returns) }
      bo = story.bo
    }
  })
}

fn expect_knows_his_place(story: Story) {
  if story.bo.notice(story.offer).summary.place is :going(share) and story.is_confirmed {
    expect last_text("bo").contains("Your place") and last_text("bo").contains(dollars(share))
  } else {
    expect not last_text("bo").contains("Your place")
  }
}
