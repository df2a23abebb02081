import calls { Edit, ExportCall, Seen }
import tasks
import test_tabs { css, open_tab }
import server/scenarios { anonymous, checkpoint, kill, set_peer, start, wait }
import ./account
import ./club {
  Member, Party, column, confirm_now, desk_of, gardens, going, id_of, look_at, mailed_code, member,
  only_with, open_desk, party, plain, post, removal_call, remove_member, reply_call, replying,
  secretary, signed_in,
}
import ./deciding
import ./main { play }
import ./people
import ./reset
import ./roles { Role }

test "an admin invites someone as staff, demotes them, and disables them"
    with scenarios, test_tabs {
  play(() => {
    (office, since) = (secretary().open_tab("/account"), checkpoint())
    office.click("Members")
    office.type("Their name", "ann")
    office.type("Their email", "ann@example.com")
    office.type("Their role", "secretary")
    office.click("Invite")
    anonymous().send(Server.reset.set_password(mailed_code("ann", since), "a-password"))

    ann = signed_in("ann")
    expect ann.send(Server.people.list()).size == 2
    office.click("Manage ann")
    office.click("Change role to member")
    expect ann.send(Server.people.list()) fails e and e.kind is :forbidden
    office.click("Manage ann")
    office.click("Remove from the club")
    office.click("Yes, remove")
    expect ann.send(Server.people.list()) fails e and e.kind is :signed_out
  })
}

test "staff can't give a role, or change their equals or an admin" with scenarios {
  play(() => {
    (ann, _) = (member("ann", :secretary).client, member("bo", :secretary))
    inviting = Server.people.invite("cy", "cy@example.com", :secretary)
    expect ann.send(inviting) fails e and e.kind is :forbidden
    for person in ann.send(Server.people.list()) {
      expect ann.send(removal_call(person.id)) fails e and e.kind is :forbidden
    }
  })
}

test "an admin can disable another, even the first, but not themselves" with scenarios {
  play(() => {
    (Member { client: ann, id: ann_id }, first) = (member("ann", :admin), secretary())
    ann.send(removal_call(id_of(ann, "admin")))
    expect first.send(Server.people.list()) fails e and e.kind is :signed_out
    expect ann.send(Server.people.remove(Seen.of(ann.send(Server.people.removal(ann_id))))) fails e
      and e.kind is :forbidden
  })
}

test "an admin who is added by a new ADMIN_EMAIL gets a name of their own" with scenarios {
  play(() => {
    _ = member("bo").client.send(Server.account.rename(Edit.of("bo", "ADMIN  2")))
    kill()
    start(["ADMIN_EMAIL=sue@example.com"])
    expect signed_in("sue").send(Server.people.list()).map(it => it.name).sorted()
      == ["ADMIN  2", "Admin", "Admin 3"]
  })
}

test "someone who shares an address doesn't take over the invitation that's waiting there"
    with scenarios {
  play(() => {
    (sue, bo, offer) = (secretary(), member("bo").client, post(gardens()))
    sue.send(Server.people.invite("Harold Marsh", "marsh@example.com", :member))
    _ = bo.send(reply_call(offer, :yes(only_with(id_of(sue, "marsh")))))
    reply = sue.post_call(Server.people.invite("Edith Marsh", "marsh@example.com", :member))
    expect desk_of(offer).respondents[0].companion == "Harold Marsh"
    expect reply.contains("That address already has an invitation, for Harold Marsh.")
  })
}

test "inviting the same person again sends a link that works" with scenarios {
  play(() => {
    secretary().send(Server.people.invite("Ann Lee", "ann@example.com", :member))
    wait(24h * 8)
    ann = member(each("Ann Lee", "ann  lee")).client
    expect ann.send(Server.account.my_name()) == "Ann Lee"
  })
}

test "someone who is invited afresh isn't the companion whose invitation was withdrawn"
    with scenarios, test_tabs {
  play(() => {
    (Party { offer, ann, .. }, sue) = (party(yeses: 4), secretary())
    sue.send(Server.people.invite("Ivy", "ivy@example.com", :member))
    ann.change_to(offer, :yes(only_with(id_of(sue, "ivy"))))
    sue.send(Server.people.withdraw(id_of(sue, "ivy")))
    tab = open_desk(offer)
    expect [1, 2, 3].map(it => column(tab, it)[3]) == ["Ann", "Left out", "a former member"]
    expect going(offer) == "Bo $40.00, Cy $40.00, Di $40.00"

    wait(1m)
    _ = replying("Ivy", offer, :yes(plain()))
    expect ann.notice(offer).summary.place == :left_out(:companion)
    expect going(offer) == "Bo $30.00, Cy $30.00, Di $30.00, Ivy $30.00"
  })
}

// ## A mistyped address

test "a companion whose invitation is readdressed is still the one who was named"
    with scenarios, test_tabs {
  play(() => {
    (Party { offer, ann, .. }, sue, since) = (party(yeses: 4), secretary(), checkpoint())
    sue.send(Server.people.invite("Harold", "harlod@example.com", :member))
    (id, first_code) = (id_of(sue, "harlod"), mailed_code("harlod", since))
    ann.change_to(offer, :yes(only_with(id)))

    tab = sue.open_tab("/people")
    tab.click("Manage Harold")
    tab.click("Correct the address")
    tab.type("Email for Harold", "bo@example.com")
    tab.click("Send a new link")
    expect tab.has_text(css("dialog[open]"), "Someone else has that address.")
    tab.type("Email for Harold", "harold@example.com")
    tab.click("Send a new link")
    expect tab.count(css("dialog[open]")) == 0 and tab.is_visible("harold@example.com")

    expect accept(first_code) fails e and e.code == "bad-link"
    accept(mailed_code("harold", since))
    Member { client: signed_in("harold"), id }.change_to(offer, :yes(plain()))
    expect going(offer) == "Ann $24.00, Bo $24.00, Cy $24.00, Di $24.00, Harold $24.00"
    tab.reload()
    tab.click("Manage Harold")
    expect tab.is_visible("Remove from the club") and not tab.is_visible("Correct the address")
  })
}

// Returns Harold's id, and the code that went to the wrong address.
fn mistyped(role: Role = :member) -> (Text, Text) {
  (sue, since) = (secretary(), checkpoint())
  sue.send(Server.people.invite("Harold", "harlod@example.com", role))
  (id_of(sue, "harlod"), mailed_code("harlod", since))
}

fn readdress_call(
  id: Str,
  email: Str = "harold@example.com",
  was: Str = "harlod@example.com",
) -> ExportCall<Text> {
  Server.people.correct_address(id, Edit<Text>.of(was, email))
}

fn accept(code: Str) {
  anonymous().send(Server.reset.set_password(code, "a-password"))
}

fn listed(id: Str) -> Person {
  secretary().send(Server.people.list()).first_where(it => it.id == id) else panic("not listed")
}

test "just those who may withdraw an invitation may readdress it, and only its address changes"
    with scenarios {
  play(() => {
    (own_role, role) =
      (each(Role.member, Role.secretary, Role.admin), each(Role.member, Role.secretary, Role.admin))
    (caller, (id, _)) = (member("Sue", own_role).client, mistyped(role))
    before = listed(id)
    if own_role is :admin or (own_role is :secretary and role is :member) {
      expect caller.send(readdress_call(id)) == "harold@example.com"
      expect listed(id) == Person { ..before, email: "harold@example.com" }
      caller.send(Server.people.withdraw(id))
    } else {
      expect caller.send(readdress_call(id)) fails e and e.kind is :forbidden
      expect caller.send(Server.people.withdraw(id)) fails e and e.kind is :forbidden
      expect listed(id) == before
    }
  })
}

test "an address that's invalid or someone else's is refused, and the first link still works"
    with scenarios {
  play(() => {
    ((id, code), sue) = (mistyped(), secretary())
    remove_member(member("bo").id)
    sue.send(Server.people.invite("Cy", "cy@example.com", :member))
    for email in ["", "harold", "a b@example.com", "a@example.com\r\nBcc: b@example.com"] {
      expect sue.send(readdress_call(id, email)) fails e and e.message == "Enter an email address."
    }

    for email in ["ADMIN@example.com", "bo@example.com", "cy@example.com"] {
      expect sue.send(readdress_call(id, email)) fails e
        and e.message == "Someone else has that address."
    }

    accept(code)
  })
}

test "nobody changes the address of someone who has accepted, even once they've left"
    with scenarios {
  play(() => {
    ((id, code), admin) = (mistyped(), secretary())
    accept(code)
    if each(false, true) { remove_member(id) }
    expect admin.send(readdress_call(id)) fails e and e.message.starts_with("They've accepted")
    expect listed(id).email == "harlod@example.com"
  })
}

test "when accepting races with readdressing, just one of them happens" with scenarios {
  play(() => {
    ((id, code), sue) = (mistyped(), secretary())
    rivals = [
      sue.new_call(readdress_call(id)),
      anonymous().new_call(Server.reset.set_password(code, "a-password")),
    ]
    simulate(only: [], () => {
      [is_readdressed, has_accepted] =
        tasks.map(rivals, call => call.send().status() < 300) else never
      harold = listed(id)
      expect is_readdressed != has_accepted and harold.is_invited == is_readdressed
      expect (harold.email == "harold@example.com") == is_readdressed
    })
  })
}

test "readdressing from a screen that shows an older address is refused" with scenarios {
  play(() => {
    (id, _) = mistyped()
    _ = secretary().send(readdress_call(id))
    expect secretary().send(readdress_call(id, "hal@example.com")) fails e
      and e.code == "changed_elsewhere"
  })
}

test "a readdressed invitation can be sent again, and its first address is free" with scenarios {
  play(() => {
    (id, _) = mistyped()
    wait(24h * 8)
    _ = secretary().send(readdress_call(id))
    wait(1h)
    since = checkpoint()
    if each(false, true) {
      anonymous().send(Server.reset.send_link("harold@example.com"))
    } else {
      secretary().send(Server.people.invite("Harold", "harold@example.com", :member))
    }

    accept(mailed_code("harold", since))
    expect not listed(id).is_invited and member("Harlod").id != id
  })
}

test "an invitation that was held up goes only to the new address" with scenarios {
  play(() => {
    (sue, since) = (secretary(), checkpoint())
    set_peer("smtp", :down, optional: true)
    sue.send(Server.people.invite("Harold", "harlod@example.com", :member))
    _ = sue.send(readdress_call(id_of(sue, "harlod")))
    set_peer("smtp", :ok)
    wait(1h)
    expect since.outgoing_calls("MAIL").size == 1
    accept(mailed_code("harold", since))
  })
}

test "leaving the address as it is sends a new link too" with scenarios, test_tabs {
  play(() => {
    ((_, code), since) = (mistyped(), checkpoint())
    tab = secretary().open_tab("/people")
    for button in ["Manage Harold", "Correct the address", "Send a new link"] { tab.click(button) }
    expect accept(code) fails e and e.code == "bad-link"
    accept(mailed_code("harlod", since))
  })
}

test "readdressing doesn't bring back someone who was removed before they accepted" with scenarios {
  play(() => {
    (id, _) = mistyped()
    remove_member(id)
    before = listed(id)
    _ = secretary().send(readdress_call(id))
    expect listed(id) == Person { ..before, email: "harold@example.com" }
  })
}

// ## Members who leave

test "a former member's yes stops counting, and so does that of someone who needs them"
    with scenarios, test_tabs {
  play(() => {
    offer = post(gardens())
    ann = replying("ann", offer, :yes(plain()))
    bo = replying("bo", offer, :yes(only_with(ann.id)))
    _ = replying("cy", offer, :yes(plain()))
    seen = look_at(offer)
    remove_member(ann.id)
    expect secretary().send(Server.deciding.confirm(seen)) fails e and e.code == "changed_elsewhere"
    expect column(open_desk(offer), 2) == ["Going", "Left out", "Left the club"]

    tab = bo.open(offer)
    expect tab.texts(css("option"))
      == ["I'll go either way", "Admin", "cy", "Someone who has left the club"]
    tab.type("Only if this person goes too", "")
    tab.click("Save my reply")
    expect look_at(offer).value.shares.size == 2

    secretary().send(Server.people.welcome_back(ann.id))
    expect look_at(offer).value.shares.size == 3
  })
}

test "a confirmed list stays as it is when people who aren't on it leave or come back"
    with scenarios {
  play(() => {
    (sue, offer) = (secretary(), post(gardens()))
    (ann, _) = (replying("ann", offer, :yes(plain())), replying("bo", offer, :yes(plain())))
    cy = replying("cy", offer, :yes(only_with(ann.id)))
    remove_member(ann.id)
    confirm_now(offer)
    sue.send(Server.people.welcome_back(ann.id))
    remove_member(cy.id)
    respondents = desk_of(offer).respondents
    expect respondents.map(who => who.place) == [:not_counted, :going(100), :left_out(:companion)]
  })
}

test "a former member isn't waited for, and can't be named as a companion" with scenarios {
  play(() => {
    (ann, bo, offer) = (member("ann"), member("bo"), post(gardens()))
    remove_member(ann.id)
    expect desk_of(offer).yet_to_reply == ["Admin", "bo"]
    expect bo.client.send(reply_call(offer, :yes(only_with(ann.id)))) fails e
      and e.message == "That companion isn't in the club."
  })
}
