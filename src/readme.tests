// Plays the example in README.md, a step to a paragraph. Here the secretary signs in as "admin".
import test_tabs { BrowserTab, css, open_tab }
import server/scenarios { checkpoint }
import ./club { id_of, mail_after, mailed_code, secretary, sign_in_by_form }
import ./main { play }

// Follows someone's invitation, and starts their yes to Gardens.
fn accept_and_say_yes(tab: BrowserTab, login: Str, code: Str) {
  tab.visit("/reset#{code}")
  tab.type("Password", "choose-a-password")
  for button in ["Set password", "Sign in with it"] { tab.click(button) }
  sign_in_by_form(tab, login, "choose-a-password")
  for button in ["Gardens", "Yes, I'd like to"] { tab.click(button) }
}

test "README.md's first outing goes as it says" with scenarios, test_tabs {
  play(() => {
    (tab, since) = (open_tab("/"), checkpoint())
    sign_in_by_form(tab, "admin", "a-password")
    tab.click("Your account")
    tab.type("As other members know you", "Sue")
    tab.click("Save name")

    tab.click("Members")
    for name in ["Ann", "Bo"] {
      tab.type("Their name", name)
      tab.type("Their email", "{name.lower_ascii()}@example.com")
      tab.click("Invite")
    }

    for button in ["Outings", "Post an outing"] { tab.click(button) }
    tab.type("Where are you going?", "Gardens")
    tab.type("Day", "2027-04-01")
    tab.type("The bus leaves at", "08:30")
    tab.type("Meeting place", "Library steps")
    tab.type("Cost of the bus", "100")
    tab.click("Post it")

    accept_and_say_yes(tab, "ann", mailed_code("ann", since))
    tab.type("Only if this person goes too", id_of(secretary(), "bo"))
    tab.click("Save my reply")
    expect tab.texts(css(".your-place h2")) == ["Waiting for your companion"]

    accept_and_say_yes(tab, "bo", mailed_code("bo", since))
    tab.type("Only if my share is no more than", "35")
    tab.click("Save my reply")
    expect tab.texts(css(".your-place h2")) == ["Waiting for a lower price"]

    tab.click("Sign out")
    sign_in_by_form(tab, "admin", "a-password")
    for button in ["Gardens", "Your reply", "Yes, I'd like to", "Save my reply"] {
      tab.click(button)
    }

    mail = mail_after(["ann", "bo", "admin"], () => {
      for button in ["Secretary's desk", "Confirm the list", "Yes, confirm"] { tab.click(button) }
    })

    expect mail.all(text => text.contains("Your place is confirmed."))
    tab.click("Passenger list")
    expect tab.texts(css("li .name")) == ["1. Ann", "2. Bo", "3. Sue"]
    expect tab.texts(css(".share")) == ["$33.33", "$33.33", "$33.34", "$100.00"]
  })
}
