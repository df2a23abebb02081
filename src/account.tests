// Scenes get their users from `joined`, `signed_in` and `join_by_form`, and from people.tests.
import test_tabs { BrowserTab, open_tab }
import server/scenarios {
  Checkpoint, Reply, TestClient, anonymous, as_user, becomes_true, checkpoint, last_as_reply,
}
import ./main { play }
import ./people { invited }

// `Server.FILE.NAME(…)` makes the call that the page would. A client's `send` sends it and returns
// the result, or fails as it would on the page. `post_call` returns the whole reply.
pub fn joined(name: Str) -> TestClient {
  if not anyone_may_join { return invited(name).0 }
  since = checkpoint()
  _ = post_join(name, none)
  as_user(name).with_login(post_join(name, mailed_code(name, since)))
}

fn post_join(name: Str, code: Text?) -> Reply {
  anonymous().post_call(Server.account.join(name, "{name}@example.com", "a-password", code))
}

// Returns the code in the newest mail to them, which starts with that or with a link that ends in
// it.
pub fn mailed_code(name: Str, since: Checkpoint) -> Text {
  to_them: Text = "MAIL {name.lower_ascii()}@example.com"
  expect becomes_true(20s, () => not since.outgoing_calls(to_them).is_empty())
  line = copy last_as_reply(since.outgoing_calls(to_them)).body.lines()[0]
  Text(line.cut('#').1 else line)
}

// The settings in `play` add an admin, who is `signed_in("admin")`.
pub fn signed_in(name: Str) -> TestClient {
  signing_in = Server.account.sign_in("{name}@example.com", "a-password")
  as_user(name).with_login(anonymous().post_call(signing_in))
}

pub fn join_by_form(tab: BrowserTab, name: Str) {
  if not anyone_may_join {
    _ = invited(name)
    return sign_in_by_form(tab, name, "a-password")
  }

  tab.click("Create an account")
  tab.type("Email", "{name}@example.com")
  tab.type("Name", name)
  tab.type("Password", "a-password")
  since = checkpoint()
  tab.click("Join")
  tab.type("Code", mailed_code(name, since))
  tab.click("Join")
}

pub fn sign_in_by_form(tab: BrowserTab, name: Str, password: Str) {
  tab.type("Email", "{name}@example.com")
  tab.type("Password", password)
  tab.click("Sign in")
}

test "signing in takes the right password, which its owner can change" with scenarios, test_tabs {
  play(() => {
    (_, tab) = (joined("ann"), open_tab("/"))
    sign_in_by_form(tab, "ann", "a-wrong-one")
    expect tab.is_visible("Those details don't match an account.")
    sign_in_by_form(tab, "ann", "a-password")
    tab.visit("/account")
    tab.type("Current password", "a-password")
    tab.type("New password", "another-password")
    tab.click("Change password")
    expect tab.is_visible("Your password has been changed.")
  })
}

test "nobody joins without the code that was mailed to their address" with scenarios {
  play(() => {
    since = checkpoint()
    _ = post_join("ann", none)
    code = if anyone_may_join { mailed_code("ann", since) } else { "" }
    refusal = if anyone_may_join { "That code is wrong" } else { "You need an invitation" }
    expect post_join("bo", code).contains(refusal)
    expect anonymous().send(Server.account.sign_in("bo@example.com", "a-password")) fails _
  })
}

test "someone can change their name, but not to another member's" with scenarios, test_tabs {
  play(() => {
    (_, sue) = (joined("Ann Lee"), signed_in("admin"))
    tab = sue.open_tab("/account")
    tab.type("As other members know you", "ANN  lee ")
    tab.click("Save name")
    expect tab.is_visible("Another member has that name. Add an initial or a nickname.")
    tab.type("As other members know you", "Sue Park")
    tab.click("Save name")
    expect sue.send(Server.account.my_name()) == "Sue Park"
    expect sue.send(Server.people.invite("Sue Park", "park@example.com", :member)) fails e
      and e.message.starts_with("Another member has that name.")
  })
}

test "a name that only looks like another member's is refused too" with scenarios {
  play(() => {
    (_, bo) = (joined("Ann Lee"), joined("bo"))
    twin = UserName.of(each("Ann\u{a0}Lee", "Ann\tLee", "Ann Lee\u{200b}")) else never
    expect bo.send(Server.account.rename(Edit.of("bo", twin))) fails e
      and e.message == name_is_taken
  })
}

test "a name that shows as nothing is refused" with scenarios {
  play(() => {
    expect joined("bo").send(Server.account.rename(Edit.of("bo", "\u{200e}"))) fails e
      and e.message == "Enter a name that can be read."
  })
}

test "a blank Braille pattern or a control character doesn't make a name" with scenarios {
  play(() => {
    (_, bo) = (joined("Ann"), joined("Bo"))
    for twin in [UserName("Ann\u{2800}"), UserName("Ann\u{1}")] {
      expect bo.send(Server.account.rename(Edit.of("Bo", twin))) fails e
        and e.message == name_is_taken
    }

    expect bo.send(Server.account.rename(Edit.of("Bo", "\u{2800}"))) fails e
      and e.message == "Enter a name that can be read."
  })
}

test "another apostrophe doesn't make another name, but another alphabet does" with scenarios {
  play(() => {
    (_, _, bo) = (joined("Anna"), joined("Pat O'Neil"), joined("Bo"))
    expect bo.send(Server.account.rename(Edit.of("Bo", "Pat O’Neil"))) fails e
      and e.message == name_is_taken
    inviting = Server.people.invite("Pat O’Neil", "patsy@example.com", :member)
    expect signed_in("admin").send(inviting) fails e and e.message == name_is_taken
    expect bo.send(Server.account.rename(Edit.of("Bo", "Zoë"))) == "Zoë"
    expect bo.send(Server.account.rename(Edit.of("Zoë", "Анна"))) == "Анна"
  })
}
