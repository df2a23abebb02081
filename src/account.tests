import test_tabs { open_tab }
import server/scenarios { anonymous, checkpoint }
import ./club { member, secretary, sign_in_by_form }
import ./main { play }
import ./people

test "signing in takes the right password, which its owner can change" with scenarios, test_tabs {
  play(() => {
    (_, tab) = (member("ann").client, open_tab("/"))
    sign_in_by_form(tab, "ann", "a-wrong-one")
    expect tab.is_visible("Those details don't match an account.")
    sign_in_by_form(tab, "ann", "a-password")
    tab.visit("/account")
    tab.type("Current password", "a-password")
    tab.type("New password", "another-password")
    tab.click("Change password")
    expect tab.is_visible("Your password has been changed.")
  })
}

test "nobody joins without an invitation, or is mailed for asking" with scenarios {
  play(() => {
    (since, code) = (checkpoint(), each(none, some(Text("123456"))))
    joining = Server.account.join("Bo", "bo@example.com", "a-password", code)
    expect anonymous().send(joining) fails e
      and e.kind is :forbidden
      and e.message == "You need an invitation to join."
    expect anonymous().send(Server.account.sign_in("bo@example.com", "a-password")) fails _
    scenarios.wait(1m)
    expect since.outgoing_calls("MAIL").is_empty()
  })
}

test "someone can change their name, but not to another member's" with scenarios, test_tabs {
  play(() => {
    (_, sue) = (member("Ann Lee").client, secretary())
    tab = sue.open_tab("/account")
    tab.type("As other members know you", "ANN  lee ")
    tab.click("Save name")
    expect tab.is_visible("Another member has that name. Add an initial or a nickname.")
    tab.type("As other members know you", "Sue Park")
    tab.click("Save name")
    expect sue.send(Server.account.my_name()) == "Sue Park"
    expect sue.send(Server.people.invite("Sue Park", "park@example.com", :member)) fails e
      and e.message.starts_with("Another member has that name.")
  })
}

test "a name that only looks like another member's is refused too" with scenarios {
  play(() => {
    (_, bo) = (member("Ann Lee").client, member("bo").client)
    twin = UserName.of(each("Ann\u{a0}Lee", "Ann\tLee", "Ann Lee\u{200b}")) else never
    expect bo.send(Server.account.rename(Edit.of("bo", twin))) fails e
      and e.message == name_is_taken
  })
}

test "a name that shows as nothing is refused" with scenarios {
  play(() => {
    expect member("bo").client.send(Server.account.rename(Edit.of("bo", "\u{200e}"))) fails e
      and e.message == "Enter a name that can be read."
  })
}

test "a blank Braille pattern or a control character doesn't make a name" with scenarios {
  play(() => {
    (_, bo) = (member("Ann").client, member("Bo").client)
    for twin in [UserName("Ann\u{2800}"), UserName("Ann\u{1}")] {
      expect bo.send(Server.account.rename(Edit.of("Bo", twin))) fails e
        and e.message == name_is_taken
    }

    expect bo.send(Server.account.rename(Edit.of("Bo", "\u{2800}"))) fails e
      and e.message == "Enter a name that can be read."
  })
}

test "another apostrophe doesn't make another name, but another alphabet does" with scenarios {
  play(() => {
    (_, _, bo) = (member("Anna").client, member("Pat O'Neil").client, member("Bo").client)
    expect bo.send(Server.account.rename(Edit.of("Bo", "Pat O’Neil"))) fails e
      and e.message == name_is_taken
    inviting = Server.people.invite("Pat O’Neil", "patsy@example.com", :member)
    expect secretary().send(inviting) fails e and e.message == name_is_taken
    expect bo.send(Server.account.rename(Edit.of("Bo", "Zoë"))) == "Zoë"
    expect bo.send(Server.account.rename(Edit.of("Zoë", "Анна"))) == "Анна"
  })
}
