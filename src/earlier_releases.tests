// Helpers that start the server on data that an earlier release saved. Those releases wrote the
// files in earlier_releases/, so don't edit them.
import server/scenarios { anonymous, checkpoint }
import ./club { Member, id_of, mailed_code, secretary, signed_in }
import ./main { play_on }
import ./outings
import ./replies { Offer }
import ./reset

// The last release before each change to the saved data, oldest first.
pub type Release =
  // There are two outings, each with a $120 bus:
  // - Gardens is open, and has the replies of `mixed_replies`. It was then moved from May 25 to
  //   June 1.
  // - Lighthouse is confirmed for Ann, Cy, Di and Ed, who all said a plain yes. Ed was then
  //   removed.
  | before_reply_days

  // Ann, Bo, Cy, Di, Ed and Flo joined in that order. There are two outings, each with a $120 bus:
  // - Gardens is open on June 1, with 4 seats. All six said a plain yes in order, a minute apart.
  // - Lighthouse has 3 seats. Flo said yes only with Ed, who hasn't replied. Then Di, Cy and Bo
  //   said a plain yes in that order, and were confirmed.
  | before_the_queue

  // This was saved on January 9. The members are Ann, Bo, Pat O'Neil (pat), Pat O’Neil (patsy) and
  // someone whose name is U+2800 alone (cy).
  // - Lighthouse is canceled. The relay refused Ann's letter, which was given up.
  // - Gardens has a $120 bus. Ann and Bo said a plain yes, and the first Pat would pay $20. With
  //   the relay down, it was confirmed, reopened, given a new meeting place, confirmed again and
  //   corrected to $60.
  | before_backlogs

const before_reply_days_0: [u8] = embed "earlier_releases/before_reply_days/state.0"
const before_reply_days_1: [u8] = embed "earlier_releases/before_reply_days/state.1"
const before_the_queue_0: [u8] = embed "earlier_releases/before_the_queue/state.0"
const before_the_queue_1: [u8] = embed "earlier_releases/before_the_queue/state.1"
const before_backlogs_0: [u8] = embed "earlier_releases/before_backlogs/state.0"
const before_backlogs_1: [u8] = embed "earlier_releases/before_backlogs/state.1"

pub fn files_saved(release: Release) -> List<(Str, [u8])> {
  (first, second) = match release {
    :before_reply_days => (before_reply_days_0, before_reply_days_1)
    :before_the_queue => (before_the_queue_0, before_the_queue_1)
    :before_backlogs => (before_backlogs_0, before_backlogs_1)
  }

  [("data/state.0", first), ("data/state.1", second)]
}

pub fn play_upgraded(release: Release, scene: fn()) {
  play_on(files_saved(release), () => {
    choose_password("admin")
    scene()
  })
}

// A scene can't check a real server's password hashes.
fn choose_password(login: Str) {
  since = checkpoint()
  anonymous().send(Server.reset.send_link("{login}@example.com"))
  anonymous().send(Server.reset.set_password(mailed_code(login, since), "a-password"))
}

pub fn saved_member(login: Str) -> Member {
  choose_password(login)
  Member { client: signed_in(login), id: id_of(secretary(), login) }
}

pub fn saved_outing(title: Str) -> Offer {
  upcoming = secretary().send(Server.outings.upcoming())
  found = upcoming.first_where(it => it.details.title == title) else panic("not listed")
  Offer { outing_id: found.id, details: found.details }
}
