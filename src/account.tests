import test_tabs { BrowserTab, open_tab }
import server/scenarios {
  Checkpoint, TestClient, anonymous, as_user, becomes_true, checkpoint, last_as_reply,
}
import ./main { play }
import ./people { invited }

pub fn joined(name: Str) -> TestClient { invited(name).0 }

// Returns the code in the newest mail to them, which starts with a link that ends in it.
pub fn mailed_code(name: Str, since: Checkpoint) -> Text {
  to_them: Text = "MAIL {name.lower_ascii()}@example.com"
  expect becomes_true(20s, () => not since.outgoing_calls(to_them).is_empty())
  line = copy last_as_reply(since.outgoing_calls(to_them)).body.lines()[0]
  Text(line.cut('#').1 else panic("that mail has no link"))
}

// The settings in `play` add an admin, who is `signed_in("admin")`.
pub fn signed_in(name: Str) -> TestClient {
  signing_in = Server.account.sign_in("{name}@example.com", "a-password")
  as_user(name).with_login(anonymous().post_call(signing_in))
}

pub fn sign_in_by_form(tab: BrowserTab, name: Str, password: Str) {
  tab.type("Email", "{name}@example.com")
  tab.type("Password", password)
  tab.click("Sign in")
}

test "signing in takes the right password, which its owner can change" with scenarios, test_tabs {
  play(() => {
    (_, tab) = (joined("ann"), open_tab("/"))
    sign_in_by_form(tab, "ann", "a-wrong-one")
    expect tab.is_visible("Those details don't match an account.")
    sign_in_by_form(tab, "ann", "a-password")
    tab.visit("/account")
    tab.type("Current password", "a-password")
    tab.type("New password", "another-password")
    tab.click("Change password")
    expect tab.is_visible("Your password has been changed.")
  })
}

test "nobody joins without an invitation, or is mailed for asking" with scenarios {
  play(() => {
    (since, code) = (checkpoint(), each(none, some(Text("123456"))))
    joining = Server.account.join("Bo", "bo@example.com", "a-password", code)
    expect anonymous().send(joining) fails e
      and e.kind is :forbidden
      and e.message == "You need an invitation to join."
    expect anonymous().send(Server.account.sign_in("bo@example.com", "a-password")) fails _
    scenarios.wait(1m)
    expect since.outgoing_calls("MAIL").is_empty()
  })
}

test "someone can change their name, but not to another member's" with scenarios, test_tabs {
  play(() => {
    (_, sue) = (joined("Ann Lee"), signed_in("admin"))
    tab = sue.open_tab("/account")
    tab.type("As other members know you", "ANN  lee ")
    tab.click("Save name")
    expect tab.is_visible("Another member has that name. Add an initial or a nickname.")
    tab.type("As other members know you", "Sue Park")
    tab.click("Save name")
    expect sue.send(Server.account.my_name()) == "Sue Park"
    expect sue.send(Server.people.invite("Sue Park", "park@example.com", :member)) fails e
      and e.message.starts_with("Another member has that name.")
  })
}

test "a name that only looks like another member's is refused too" with scenarios {
  play(() => {
    (_, bo) = (joined("Ann Lee"), joined("bo"))
    twin = UserName.of(each("Ann\u{a0}Lee", "Ann\tLee", "Ann Lee\u{200b}")) else never
    expect bo.send(Server.account.rename(Edit.of("bo", twin))) fails e
      and e.message == name_is_taken
  })
}

test "a name that shows as nothing is refused" with scenarios {
  play(() => {
    expect joined("bo").send(Server.account.rename(Edit.of("bo", "\u{200e}"))) fails e
      and e.message == "Enter a name that can be read."
  })
}

test "a blank Braille pattern or a control character doesn't make a name" with scenarios {
  play(() => {
    (_, bo) = (joined("Ann"), joined("Bo"))
    for twin in [UserName("Ann\u{2800}"), UserName("Ann\u{1}")] {
      expect bo.send(Server.account.rename(Edit.of("Bo", twin))) fails e
        and e.message == name_is_taken
    }

    expect bo.send(Server.account.rename(Edit.of("Bo", "\u{2800}"))) fails e
      and e.message == "Enter a name that can be read."
  })
}

test "another apostrophe doesn't make another name, but another alphabet does" with scenarios {
  play(() => {
    (_, _, bo) = (joined("Anna"), joined("Pat O'Neil"), joined("Bo"))
    expect bo.send(Server.account.rename(Edit.of("Bo", "Pat O’Neil"))) fails e
      and e.message == name_is_taken
    inviting = Server.people.invite("Pat O’Neil", "patsy@example.com", :member)
    expect signed_in("admin").send(inviting) fails e and e.message == name_is_taken
    expect bo.send(Server.account.rename(Edit.of("Bo", "Zoë"))) == "Zoë"
    expect bo.send(Server.account.rename(Edit.of("Zoë", "Анна"))) == "Анна"
  })
}
