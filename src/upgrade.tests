// What becomes of the data that earlier releases saved. earlier_releases.tests says what it holds.
import calls { Edit }
import server/scenarios { Checkpoint, kill, move_clock, start, wait }
import ./account
import ./club {
  all_at, at_most, confirm_now, correct_now, desk_of, edited, gardens, going, id_of, look_at, moved,
  plain, post, reopen_now, secretary, stage_of, waiting, with_seats,
}
import ./earlier_releases { files_saved, play_upgraded, saved_member, saved_outing }
import ./main { play_on }
import ./outing { Details }
import ./people

with scenarios

// ## From before replies had a day

const all_three = "Ann $40.00, Bo $40.00, Cy $40.00"

test "an earlier release's replies are for the day that their outing had at the upgrade" {
  play_upgraded(:before_reply_days, () => {
    var offer = saved_outing("Gardens")
    expect going(offer) == all_three
    for date in ["2027-06-08", "2027-05-25", "2027-06-01"] {
      offer = moved(offer, date)
      for _ in 0..2 {
        overview = desk_of(offer)
        if date == "2027-06-01" {
          expect going(offer) == all_three and overview.to_reply_again.is_empty()
        } else {
          expect overview.to_reply_again == ["Ann", "Bo", "Cy", "Di"]
          expect confirm_now(offer) fails e and e.message.starts_with("Nobody can go yet")
        }

        kill()
        start([])
      }
    }

    confirm_now(offer)
  })
}

test "saving an earlier release's reply again is a change only on a new day" {
  play_upgraded(:before_reply_days, () => {
    (first, bo) = (saved_outing("Gardens"), saved_member("bo"))
    revision = look_at(first).value.revision
    bo.reply_again(first)
    expect look_at(first).value.revision == revision

    later = moved(edited(first, Details { ..first.details, cost: 140 }), "2027-06-08")
    bo.reply_again(later)
    expect going(later) == "Bo $140.00"
  })
}

test "a list that an earlier release left with a removed passenger stays, even as they come back" {
  play_upgraded(:before_reply_days, () => {
    (sue, offer) = (secretary(), saved_outing("Lighthouse"))
    if each(false, true) { sue.send(Server.people.welcome_back(id_of(sue, "ed"))) }

    expect going(offer) == "Ann $30.00, Cy $30.00, Di $30.00, Ed $30.00"
    expect stage_of(offer) is :confirmed
  })
}

// ## From before there was a queue

test "yeses from before the queue keep their places through a new limit and a move back" {
  play_upgraded(:before_the_queue, () => {
    (first, bo) = (saved_outing("Gardens"), saved_member("bo"))
    if each(false, true) { saved_member("ann").change_to(first, :yes(at_most(50))) }
    expect going(first) == all_at("Ann Bo Cy Di", "$30.00") and waiting(first) == "1 Ed, 2 Flo"

    later = moved(first, "2027-06-08")
    bo.reply_again(later)
    offer = moved(later, "2027-06-01")
    expect going(offer) == all_at("Ann Cy Di Ed", "$30.00") and waiting(offer) == "1 Flo"
    expect bo.notice(offer).summary.place == :to_reply_again
    bo.reply_again(offer)
    expect going(offer) == all_at("Ann Cy Di Ed", "$30.00") and waiting(offer) == "1 Flo, 2 Bo"
  })
}

test "passengers who were confirmed before the queue are at its front, by time of reply" {
  play_upgraded(:before_the_queue, () => {
    offer = saved_outing("Lighthouse")
    reopen_now(offer)
    kill()
    start([])
    saved_member("ed").change_to(offer, :yes(plain()))
    expect going(offer) == "Bo $40.00, Cy $40.00, Di $40.00" and waiting(offer) == "1 Flo, 2 Ed"
    _ = with_seats(offer, 1)
    expect going(offer) == "Di $120.00" and waiting(offer) == "1 Cy, 2 Bo, 3 Flo, 4 Ed"
  })
}

// ## From before mail was kept in order

// The subjects of all that this person has been sent about an outing, in order.
fn news_of(title: Str, login: Str) -> List<Text> {
  sent = Checkpoint {}.outgoing_calls("MAIL {login}@example.com")
  sent.filter_map(it => it.header("Subject").strip_suffix(": {title}").map(news => Text(news)))
}

test "mail that an earlier release held up goes once, and in order" {
  play_upgraded(:before_backlogs, () => {
    for _ in 0..2 {
      wait(1m)
      expect news_of("Gardens", "ann") == ["Change of plan", "You're going", "Cost corrected"]
      expect news_of("Gardens", "pat") == ["Change of plan", "Not this time"]
      kill()
      start([])
    }
  })
}

test "a letter that an earlier release gave up on a week ago is sent after all" {
  play_on(files_saved(:before_backlogs), autostart: false, () => {
    move_clock(24h * -44)
    start([])
    wait(1m)
    expect news_of("Lighthouse", "ann") == ["Canceled"] and news_of("Lighthouse", "bo").is_empty()
  })
}

test "a list that an earlier release corrected to leave someone out stays, until its next change" {
  play_upgraded(:before_backlogs, () => {
    offer = saved_outing("Gardens")
    expect correct_now(offer, 59) fails e and e.message.contains("Pat O'Neil would get a seat.")
    expect going(offer) == all_at("Ann Bo", "$30.00")
    correct_now(offer, 80)
    expect going(offer) == "Ann $40.00, Bo $40.00"
  })
}

test "members whose saved names would be refused today can reply, keep them or take others" {
  play_upgraded(:before_backlogs, () => {
    offer = post(gardens(cost: 90))
    members = [saved_member("pat"), saved_member("patsy"), saved_member("cy")]
    for it in members { it.change_to(offer, :yes(plain())) }
    expect going(offer) == "Pat O'Neil $30.00, Pat O’Neil $30.00, \u{2800} $30.00"

    saved: [account.UserName] = ["Pat O'Neil", "Pat O’Neil", "\u{2800}"]
    others: [account.UserName] = ["Pat", "Patsy", "Cy"]
    for names in [saved, others] {
      for index, it in members {
        _ = it.client.send(Server.account.rename(Edit.of(saved[index], names[index])))
      }
    }

    expect going(offer) == all_at("Cy Pat Patsy", "$30.00")
  })
}
