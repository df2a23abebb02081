// Starts the server on data that was saved by the last release whose replies had no day. That
// release wrote the files in earlier_release/, so don't edit them. They hold two outings, each with
// a $120 bus:
// - Gardens is open, and has the replies of `mixed_replies`. It was then moved from May 25 to
//   June 1.
// - Lighthouse is confirmed for Ann, Cy, Di and Ed, who all said a plain yes. Ed was then removed.
import calls { Edit }
import server/scenarios { Checkpoint, anonymous, checkpoint, kill, move_clock, start, wait }
import ./account
import ./club {
  Member, all_at, at_most, confirm_now, correct_now, desk_of, edited, gardens, going, id_of,
  look_at, mailed_code, moved, plain, post, reopen_now, secretary, signed_in, stage_of, waiting,
  with_seats,
}
import ./main { play_on }
import ./outing { Details }
import ./outings
import ./people
import ./replies { Offer }
import ./reset

with scenarios

const first_file: [u8] = embed "earlier_release/state.0"
const second_file: [u8] = embed "earlier_release/state.1"

pub fn play_upgraded(scene: fn()) {
  play_on([("data/state.0", first_file), ("data/state.1", second_file)], () => {
    choose_password("admin")
    scene()
  })
}

// A scene can't check a real server's password hashes.
fn choose_password(login: Str) {
  since = checkpoint()
  anonymous().send(Server.reset.send_link("{login}@example.com"))
  anonymous().send(Server.reset.set_password(mailed_code(login, since), "a-password"))
}

pub fn saved_member(login: Str) -> Member {
  choose_password(login)
  Member { client: signed_in(login), id: id_of(secretary(), login) }
}

pub fn saved_outing(title: Str) -> Offer {
  upcoming = secretary().send(Server.outings.upcoming())
  found = upcoming.first_where(it => it.details.title == title) else panic("not listed")
  Offer { outing_id: found.id, details: found.details }
}

const all_three = "Ann $40.00, Bo $40.00, Cy $40.00"

test "an earlier release's replies are for the day that their outing had at the upgrade" {
  play_upgraded(() => {
    var offer = saved_outing("Gardens")
    expect going(offer) == all_three
    for date in ["2027-06-08", "2027-05-25", "2027-06-01"] {
      offer = moved(offer, date)
      for _ in 0..2 {
        overview = desk_of(offer)
        if date == "2027-06-01" {
          expect going(offer) == all_three and overview.to_reply_again.is_empty()
        } else {
          expect overview.to_reply_again == ["Ann", "Bo", "Cy", "Di"]
          expect confirm_now(offer) fails e and e.message.starts_with("Nobody can go yet")
        }

        kill()
        start([])
      }
    }

    confirm_now(offer)
  })
}

test "saving an earlier release's reply again is a change only on a new day" {
  play_upgraded(() => {
    (first, bo) = (saved_outing("Gardens"), saved_member("bo"))
    revision = look_at(first).value.revision
    bo.reply_again(first)
    expect look_at(first).value.revision == revision

    later = moved(edited(first, Details { ..first.details, cost: 140 }), "2027-06-08")
    bo.reply_again(later)
    expect going(later) == "Bo $140.00"
  })
}

test "a list that an earlier release left with a removed passenger stays, even as they come back" {
  play_upgraded(() => {
    (sue, offer) = (secretary(), saved_outing("Lighthouse"))
    if each(false, true) { sue.send(Server.people.welcome_back(id_of(sue, "ed"))) }

    expect going(offer) == "Ann $30.00, Cy $30.00, Di $30.00, Ed $30.00"
    expect stage_of(offer) is :confirmed
  })
}

// ## From before there was a queue
// The release before it wrote the files in before_the_queue/. Ann, Bo, Cy, Di, Ed and Flo joined in
// that order, and there are two outings, each with a $120 bus:
// - Gardens is open on June 1, with 4 seats. All six said a plain yes in order, a minute apart.
// - Lighthouse has 3 seats. Flo said yes only with Ed, who hasn't replied. Then Di, Cy and Bo said
//   a plain yes in that order, and were confirmed.

const first_unqueued_file: [u8] = embed "before_the_queue/state.0"
const second_unqueued_file: [u8] = embed "before_the_queue/state.1"

fn play_unqueued(scene: fn()) {
  play_on([("data/state.0", first_unqueued_file), ("data/state.1", second_unqueued_file)], () => {
    choose_password("admin")
    scene()
  })
}

test "yeses from before the queue keep their places through a new limit and a move back" {
  play_unqueued(() => {
    (first, bo) = (saved_outing("Gardens"), saved_member("bo"))
    if each(false, true) { saved_member("ann").change_to(first, :yes(at_most(50))) }
    expect going(first) == all_at("Ann Bo Cy Di", "$30.00") and waiting(first) == "1 Ed, 2 Flo"

    later = moved(first, "2027-06-08")
    bo.reply_again(later)
    offer = moved(later, "2027-06-01")
    expect going(offer) == all_at("Ann Cy Di Ed", "$30.00") and waiting(offer) == "1 Flo"
    expect bo.notice(offer).summary.place == :to_reply_again
    bo.reply_again(offer)
    expect going(offer) == all_at("Ann Cy Di Ed", "$30.00") and waiting(offer) == "1 Flo, 2 Bo"
  })
}

test "passengers who were confirmed before the queue are at its front, by time of reply" {
  play_unqueued(() => {
    offer = saved_outing("Lighthouse")
    reopen_now(offer)
    kill()
    start([])
    saved_member("ed").change_to(offer, :yes(plain()))
    expect going(offer) == "Bo $40.00, Cy $40.00, Di $40.00" and waiting(offer) == "1 Flo, 2 Ed"
    _ = with_seats(offer, 1)
    expect going(offer) == "Di $120.00" and waiting(offer) == "1 Cy, 2 Bo, 3 Flo, 4 Ed"
  })
}

// ## From before mail was kept in order
// The release before that wrote the files in before_backlogs/ on January 9. The members are Ann,
// Bo, Pat O'Neil (pat), Pat O’Neil (patsy) and someone whose name is U+2800 alone (cy).
// - Lighthouse is canceled. The relay refused Ann's letter, which was given up.
// - Gardens has a $120 bus. Ann and Bo said a plain yes, and the first Pat would pay $20. With the
//   relay down, it was confirmed, reopened, given a new meeting place, confirmed again and
//   corrected to $60.

const first_unordered_file: [u8] = embed "before_backlogs/state.0"
const second_unordered_file: [u8] = embed "before_backlogs/state.1"

const unordered_files: [(Str, [u8])] = [
  ("data/state.0", first_unordered_file),
  ("data/state.1", second_unordered_file),
]

fn play_unordered(scene: fn()) {
  play_on(unordered_files, () => {
    choose_password("admin")
    scene()
  })
}

// The subjects of all that this person has been sent about an outing, in order.
fn news_of(title: Str, login: Str) -> List<Text> {
  sent = Checkpoint {}.outgoing_calls("MAIL {login}@example.com")
  sent.filter_map(it => it.header("Subject").strip_suffix(": {title}").map(news => Text(news)))
}

test "mail that an earlier release held up goes once, and in order" {
  play_unordered(() => {
    for _ in 0..2 {
      wait(1m)
      expect news_of("Gardens", "ann") == ["Change of plan", "You're going", "Cost corrected"]
      expect news_of("Gardens", "pat") == ["Change of plan", "Not this time"]
      kill()
      start([])
    }
  })
}

test "a letter that an earlier release gave up on a week ago is sent after all" {
  play_on(unordered_files, autostart: false, () => {
    move_clock(24h * -44)
    start([])
    wait(1m)
    expect news_of("Lighthouse", "ann") == ["Canceled"] and news_of("Lighthouse", "bo").is_empty()
  })
}

test "a list that an earlier release corrected to leave someone out stays, until its next change" {
  play_unordered(() => {
    offer = saved_outing("Gardens")
    expect correct_now(offer, 59) fails e and e.message.contains("Pat O'Neil would get a seat.")
    expect going(offer) == all_at("Ann Bo", "$30.00")
    correct_now(offer, 80)
    expect going(offer) == "Ann $40.00, Bo $40.00"
  })
}

test "members whose saved names would be refused today can reply, keep them or take others" {
  play_unordered(() => {
    offer = post(gardens(cost: 90))
    members = [saved_member("pat"), saved_member("patsy"), saved_member("cy")]
    for it in members { it.change_to(offer, :yes(plain())) }
    expect going(offer) == "Pat O'Neil $30.00, Pat O’Neil $30.00, \u{2800} $30.00"

    saved: [account.UserName] = ["Pat O'Neil", "Pat O’Neil", "\u{2800}"]
    others: [account.UserName] = ["Pat", "Patsy", "Cy"]
    for names in [saved, others] {
      for index, it in members {
        _ = it.client.send(Server.account.rename(Edit.of(saved[index], names[index])))
      }
    }

    expect going(offer) == all_at("Cy Pat Patsy", "$30.00")
  })
}
