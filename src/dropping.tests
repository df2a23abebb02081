import server/scenarios { checkpoint, set_peer, wait }
import ./club {
  confirm_now, confirmed_six, correct_now, gardens, mail_after, member, moved, plain, post,
  reopen_now, reply_call, replying, secretary,
}
import ./main { play }
import ./outing { Confirmation }
import ./reply { Answer }
import ./story { Event, Story }

with scenarios

test "a change of day that was held up says if the list has been confirmed without them" {
  outing = Outing {
    details: gardens(),
    zone: "UTC",
    leaves_at: Moment.epoch(),
    status: :confirmed(Confirmation { shares: Map() }),
  }

  reply = each(ReplyStatus.never_given, :stands, :for_another_day)
  letter = letter_for(:changed, Reader { id: "ann", reply }, outing) else never
  (_, text) = letters.write(letter, outing.details, "/")
  expect text.contains("your reply didn't count") == (reply is :for_another_day)
}

test "a confirmation that was held up isn't sent once the list has been reopened" {
  reopened = Outing { details: gardens(), zone: "UTC", leaves_at: Moment.epoch(), status: :open }
  expect letter_for(:confirmed, Reader { id: "ann", reply: :stands }, reopened) is none
}

// Does something while the mail relay is down, and returns the subjects of the mail that Bo gets
// once it's back, without the outing's title.
fn held_up_for_bo(act: fn()) -> List<Text> {
  wait(1m)
  since = checkpoint()
  set_peer("smtp", :down, optional: true)
  act()
  set_peer("smtp", :ok)
  wait(2m)
  since.outgoing_calls("MAIL bo@").map(sent => Text(sent.header("Subject").cut(':').0)).sorted()
}

test "a change of day is still mailed if the list is confirmed before it goes out" {
  play(() => {
    offer = post(gardens())
    bo = replying("bo", offer, :yes(plain()))
    subjects = held_up_for_bo(() => {
      bo.reply_again(moved(offer, "2027-03-10"))
      confirm_now(offer)
    })

    expect subjects == ["Change of plan", "You're going"]
  })
}

test "someone who has withdrawn isn't told that a condition of theirs wasn't met" {
  play(() => {
    offer = post(gardens())
    (_, bo) = (replying("ann", offer, :yes(plain())), replying("bo", offer, :yes(plain())))
    subjects = held_up_for_bo(() => {
      confirm_now(offer)
      reopen_now(offer)
      _ = bo.client.send(reply_call(offer, :no, was: Answer.yes(plain())))
      confirm_now(offer)
    })

    expect subjects.is_empty()
  })
}

test "a held-up correction gives way to a later one only for those whose share changes again" {
  play(() => {
    offer = confirmed_six().offer
    [to_ann, to_bo] = mail_after(["ann", "bo"], () => {
      set_peer("smtp", :down, optional: true)
      correct_now(offer, 130)
      correct_now(offer, 130.01)
      set_peer("smtp", :ok)
      wait(2m)
    }) else never

    expect to_ann.contains("is now $32.51.") and to_bo.contains("is now $32.50.")
  })
}

// ## Any run of events

fn every_run(length: Int) -> List<List<Event>> {
  if length == 0 { return [[]] }
  every_run(length - 1).flat_map(run => Event.all.map(event => run + [event]))
}

test "however long mail is held up, a member hears all that still holds and nothing else" {
  set_time_limit(5m)
  first = Event.all[each(0..Event.all.size)]
  play(() => {
    (sue, ann) = (secretary(), member("ann"))
    var bo = member("bo")
    for events in every_run(3).map(rest => [first] + rest) {
      var story = Story(sue, ann, bo)
      subjects = held_up_for_bo(() => for event in events { story.go_on(sue, event) })
      expect (events, subjects) == (events, story.subjects_due())
      if story.is_away { story.go_on(sue, :bo_leaves_or_returns) }
      bo = story.bo
    }
  })
}
