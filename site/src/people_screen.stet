// The secretary's list of members. For anyone else the query is refused, and they get the error
// page.
import avatar { Avatar }
import calls { Seen }
import editing { Draft }
import icons { Icon }
import locale
import widgets/dialog
import widgets/menus { Menu, MenuItem }
import widgets/toasts
import ../../src/account
import ../../src/people { Person, Removal }
import ../../src/roles { Role }
import ./layout { Field, MemberLayout }

view PeopleScreen() at "/people" in MemberLayout {
  live everyone = await Server.people.list()
  live is_admin = await Server.account.is_admin()
  live in_order = @everyone.sorted_by(person => (person.is_disabled, person.name.lower_ascii()))

  <title>"Members"</title>
  <h1>"Members"</h1>
  <div class="halves">
    <InviteForm is_admin={@is_admin}/>
    <ul class="list">
      for person in @in_order { <PersonRow person={person} is_admin={@is_admin}/> }
    </ul>
  </div>
}

view InviteForm(is_admin: Bool) {
  <form
    class="card"
    on.submit={
      await Server.people.invite(form)
      form.reset()
      toasts.show("The invitation is on its way.", kind: :success)
    }
  >
    <hgroup>
      <h2>"Invite someone"</h2>
      <p>"They'll be emailed a link to choose a password."</p>
    </hgroup>
    <Field label="Their name" name="name" required autocomplete="off"/>
    <Field label="Their email" name="email" type="email" required autocomplete="off"/>
    <label>
      "Their role"
      <select name="role">
        for role in Role.all.filter(it => is_admin or it is :member) key role {
          <option value={role}>{role.name}</option>
        }
      </select>
    </label>
    if is_admin {
      <p class="muted">
        "A secretary runs outings and sees every reply. An admin can also change anyone's role, including yours."
      </p>
    }
    <footer><button class="primary">"Invite"</button></footer>
  </form>
}

view PersonRow(person: Person, is_admin: Bool) {
  <li tabindex="-1">
    <Avatar name={person.name} aria-hidden="true"/>
    <div>{person.name}<small>{person.email}</small></div>
    if person.is_disabled {
      <span class="badge">"left the club"</span>
    } else if person.is_invited {
      <span class="badge warning">"invited"</span>
    }
    if person.role is not :member { <span class="badge primary">{person.role.name}</span> }
    if person.may_change { <PersonMenu person={person} is_admin={is_admin}/> }
  </li>
}

view PersonMenu(person: Person, is_admin: Bool) {
  var is_readdressing = false

  fn remove() {
    removal = await Server.people.removal(person.id)
    is_sure = await dialog.confirm(
      "Remove {person.name} from the club?",
      detail: "They won't be able to sign in, and their replies will stop counting. {reopenings(removal)}",
      accept: "Yes, remove",
      is_destructive: true,
    )

    // allow(unchecked-edit): `removal` is never refreshed, so it's just what she was shown.
    if is_sure { await Server.people.remove(Seen.of(removal)) }
  }

  <Menu aria-label="Manage {person.name}" class="ghost icon">
    view label() { <Icon name={icons.ellipsis}/> }
    for role in Role.all.filter(it => is_admin and it != person.role) key role {
      <MenuItem on.click={await Server.people.set_role(person.id, role)}>
        "Change role to {role.name}"
      </MenuItem>
    }
    if person.is_disabled {
      <MenuItem on.click={await Server.people.welcome_back(person.id)}>"Welcome back"</MenuItem>
    } else if not person.is_invited {
      <MenuItem on.click={await remove()}>"Remove from the club"</MenuItem>
    }
    if person.is_invited {
      <MenuItem on.click={@is_readdressing = true}>"Correct the address"</MenuItem>
      <MenuItem on.click={await Server.people.withdraw(person.id)}>
        "Withdraw the invitation"
      </MenuItem>
    }
  </Menu>
  if @is_readdressing {
    <AddressDialog person={person} on.close={@is_readdressing = false}/>
  }
}

view AddressDialog(person: Person, on.close) {
  var draft = Draft.of(person.email)

  <dialog.Dialog aria-label="Correct the address" on.close={on.close()}>
    <form
      edits={edit @draft}
      key={person.id}
      on.submit={
        await Server.people.correct_address(person.id, form)
        toasts.show("The invitation is on its way.", kind: :success)
        await on.close()
      }
    >
      <hgroup>
        <h2>"Correct the address"</h2>
        <p>
          "The old link will stop working. Anyone who has named {person.name} as a companion needn't reply again."
        </p>
      </hgroup>
      <Field
        label="Email for {person.name}"
        value={edit @draft}
        type="email"
        required
        autocomplete="off"
      />
      <footer>
        <button class="primary">"Send a new link"</button>
        <button type="button" on.click={on.close()}>"Leave it"</button>
      </footer>
    </form>
  </dialog.Dialog>
}

fn reopenings(removal: Removal) -> Text {
  if removal.reopens.is_empty() { return "No outing will be reopened." }
  outings = locale.list(removal.reopens.map(it => "{it.title} ({locale.date(it.day, :full)})"))
  "They have a confirmed place, so this will reopen {outings}. The others who said yes will be emailed, and you'll need to confirm again."
}
