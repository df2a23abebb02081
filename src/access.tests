import calls { Edit }
import server/access_test { Customer }
import server/scenarios { anonymous }
import server/two_worlds
import ./club {
  at_most, confirm_now, gardens, look_at, member, only_with, plain, post, removal_call, reply_call,
  secretary,
}
import ./deciding
import ./group { Conditions }
import ./main { play }
import ./outing { Details }
import ./outings
import ./people
import ./planning
import ./reply { Answer }

// This fails if a user can see or change what's another's, or use what's only for staff. It finds
// each export by itself. What is listed here is meant for every member.
test "each route keeps users apart" with scenarios {
  set_time_limit(5m)
  access_test.run(play, set_up_users, [
    :shared("/_calls/account/join"),
    :shared("/_calls/reset/*"),
    :shared("/_calls/outings/*"),
    :shared_input("POST /_calls/replies/give", "outing_id"),
  ])
}

// The test above lets a `:shared` route send anything. This one plays a scene twice, changing only
// a secret, and fails if any route then sends an outsider something different.
test "only staff can tell what a member's email address is" with scenarios {
  set_time_limit(5m)
  two_worlds.run(play, worlds => {
    (admin, bo, offer) = (secretary(), member("bo").client, post(gardens()))
    _ = worlds.secretly_either(
      owner: admin,
      outsiders: [bo, anonymous()],
      () => admin.post_call(Server.people.invite("Ann", "ann@example.com", :member)),
      () => admin.post_call(Server.people.invite("Ann", "amy@example.com", :member)),
    )

    // two_worlds can't make up these calls. They name Ann by her id, and by a guess at her address.
    ann = bo.send(Server.outings.clubmates()).first_where(it => it.name == "Ann") else never
    for outsider in [copy bo, anonymous()] {
      _ = outsider.post_call(Server.deciding.correct_cost(look_at(offer), 130))
      for guess in [Text("ann@example.com"), copy ann.id] {
        details = Details { ..gardens(), title: guess, meeting_place: guess }
        _ = outsider.post_call(Server.planning.post("UTC", details))
        _ = outsider.post_call(Server.planning.update(offer.outing_id, Edit.of(gardens(), details)))
        _ = outsider.post_call(reply_call(offer, :yes(only_with(guess))))
      }
    }

    expect bo.send(Server.outings.one(offer.outing_id)).answer == Answer.yes(only_with(ann.id))
  })
}

test "a member can't tell another's limit, whom they named, or why they aren't going"
    with scenarios {
  set_time_limit(5m)
  (one, another) = each(("no", "low"), ("low", "named"), ("high", "plain"))
  two_worlds.run(play, worlds => {
    (ann, bo, cy, offer) = (member("ann"), member("bo"), member("cy"), post(gardens()))
    answers: Map<Text, Answer> = Map.of_pairs([
      ("no", :no),
      ("low", :yes(at_most(12))),
      ("named", :yes(only_with(cy.id))),
      ("high", :yes(at_most(150))),
      ("plain", :yes(plain())),
    ])

    _ = worlds.secretly_either(
      owner: ann.client,
      outsiders: [copy bo.client, anonymous()],
      () => ann.client.post_call(reply_call(offer, answers[one])),
      () => ann.client.post_call(reply_call(offer, answers[another])),
    )

    _ = bo.client.send(reply_call(offer, :yes(only_with(ann.id))))
  })
}

// Bo has both conditions, and both fail. Which of them the reckoning meets first depends on whether
// Ann said yes.
test "the reason that a member is given says nothing of their companion's reply" with scenarios {
  set_time_limit(5m)
  two_worlds.run(play, worlds => {
    (ann, bo, offer) = (member("ann"), member("bo"), post(gardens()))
    _ = worlds.secretly_either(
      owner: ann.client,
      outsiders: [copy bo.client],
      () => ann.client.post_call(reply_call(offer, :no)),
      () => ann.client.post_call(reply_call(offer, :yes(at_most(12)))),
    )

    _ = bo.client.send(reply_call(offer, :yes(Conditions { companion: copy ann.id, limit: 20 })))
  })
}

test "a member can't tell who else is waiting" with scenarios {
  set_time_limit(5m)
  is_confirmed = each(false, true)
  two_worlds.run(play, worlds => {
    (ann, bo, cy, di) = (member("ann"), member("bo"), member("cy"), member("di"))
    offer = post(gardens(seats: 1))
    _ = ann.client.send(reply_call(offer, :yes(plain())))
    _ = worlds.secretly_either(
      owner: secretary(),
      outsiders: [copy di.client],
      () => bo.client.post_call(reply_call(offer, :yes(plain()))),
      () => cy.client.post_call(reply_call(offer, :yes(plain()))),
    )

    _ = di.client.send(reply_call(offer, :yes(plain())))
    if is_confirmed { confirm_now(offer) }
    expect di.notice(offer).summary.place == :waiting(2)
  })
}

// What a secretary may use comes after `except`, so that a route that's added later is refused too.
const only_for_admins = """
  /_calls/people/* except /_calls/people/list /_calls/people/invite /_calls/people/withdraw
  /_calls/people/removal /_calls/people/remove /_calls/people/welcome_back
  /_calls/people/correct_address
  """

// This is called for each of two users, on one server.
fn set_up_users(name: Str) -> Customer {
  (user, signed_out, admin) = (member(name).client, member("old-{name}").client, secretary())
  expect signed_out.post("/_calls/sign_out", "").status() == 204
  (clerk, leaver) = (member("clerk-{name}", :secretary).client, member("left-{name}", :secretary))
  _ = user.send(reply_call(post(gardens()), :yes(at_most(73.5))))
  Customer {
    people: [user],
    staff: [copy admin, copy clerk],  // They may see every user's data.
    staff_only: ["/_calls/people/*", "/_calls/planning/*", "/_calls/desk/*", "/_calls/deciding/*"],
    refused: [(signed_out, "/_calls/account/my_name"), (clerk, only_for_admins)],
    leavers: [(copy leaver.client, admin.new_call(removal_call(leaver.id)))],
  }
}
