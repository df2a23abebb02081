// What staff and admins do to other people's accounts. Each can change those of a lower rank, and
// admins can also demote or disable each other. Nobody can change their own, so an admin is always
// left.
//
// Nothing here sets a password, or the address of someone who has joined, since whoever can do that
// can sign in as them, and read what's private to them. People choose their own passwords, by a
// link that's mailed to them.
import calls { Edit, Seen }
import time
import server/backend { After, Now, Staff, Tx }
import server/members
import server/password_reset
import ./access
import ./account
import ./account { UserName }
import ./account_mail
import ./deciding
import ./names { is_same_name }
import ./promises { holds_place, is_reopened_if }
import ./roles
import ./roles { Role }
import ./state { database, State }

// Nobody can join uninvited, so the first admin comes from the server's settings. If no admin can
// sign in, a new ADMIN_EMAIL adds another, who can then disable the old ones.
pub fn add_first_admin() {
  members.add_admin_from_env_with(
    "ADMIN_EMAIL",
    "ADMIN_PASSWORD",
    database,
    Role.admin.rank(),
    (draft, admin) => {
      draft.state.names.insert(admin.id, unused_admin_name(draft.state, admin.id))
    },
  )
}

// An earlier admin may still be called "Admin".
fn unused_admin_name(db: State, id: Str) -> UserName {
  var name: UserName = "Admin", number = 1
  while db.is_anothers_name(id, name) {
    number += 1
    name = UserName.of("Admin {number}") else panic("a number is short")
  }

  name
}

pub data Person {
  key id: Text,
  name: Text,
  email: Text,
  role: Role,
  is_invited: Bool,
  is_disabled: Bool,
  may_change: Bool,
}

export query list(staff: Staff) -> List<Person> {
  database.members().list().items.map(member => Person {
    id: member.id,
    name: account.name_of(database.state(), member.id),
    email: member.name,
    role: roles.with_rank(member.role),
    is_invited: member.invited,
    is_disabled: member.disabled,
    may_change: member.role < staff.role
      or (member.role == staff.role and staff.role >= Role.admin.rank() and member.id != staff.id),
  })
}

// Adds a member, and mails them a link. Until they've used it, inviting them again sends a new one.
// Checking the mail settings needs a port, which a transaction can't use. So this returns `After`,
// and Invitation's `save` is the transaction.
export mutation invite(_: Staff, name: UserName, email: Text, role: Role) -> After<Invitation, ()> {
  account_mail.check_can_send()
  After(Invitation { name, email, role })
}

data Invitation { name: UserName, email: Text, role: Role }

Invitation is backend.Change {
  fn save(self, staff: Staff, edit db: State, edit tx: Tx) {
    if @role is not :member { roles.check_at_least(staff.role, :admin) }
    member = password_reset.invite(edit tx, @email, members.as_staff(staff), database)
    members.set_role(edit tx, member.id, @role.rank(), members.as_staff(staff), database)

    // Others may already have named this person as a companion, so the invitation stays theirs.
    invitee = db.names.get(member.id) else return account.set_name(edit db, member.id, @name)
    if not is_same_name(invitee, @name) {
      fail calls.invalid(
        "That address already has an invitation, for {invitee}. To send it again, enter that name. To invite someone else there, withdraw it first."
      )
    }
  }
}

// Moves an invitation to another address. It keeps its id, so whoever named that person still has.
export mutation correct_address(_: Staff, id: Text, change: Edit<Text>) -> After<NewAddress, Text> {
  account_mail.check_can_send()
  After(NewAddress { id, change })
}

data NewAddress { id: Text, change: Edit<Text> }

NewAddress is backend.Change {
  fn save(self, staff: Staff, edit _db: State, edit tx: Tx) -> Text {
    readdress(edit tx, staff, @id, @change)
  }
}

pub fn readdress(edit tx: Tx, staff: Staff, id: Str, change: Edit<Text>) -> Text {
  claim before members.set_name(_, member_id, _, _, _) {
    (old tx).members.get(member_id)?.invited == true
  }

  invitee = tx.members.get(id) else fail calls.not_found("There's no such invitation.")
  if not invitee.invited {
    fail calls.invalid("They've accepted their invitation, so their address can't be changed.")
  }

  email = change.over(invitee.name)

  // Stet only lets staff change the address of someone of a lower rank, so that nobody can take
  // over an equal's account. To get around that for an invited admin, this demotes them and then
  // promotes them again. That's safe: only an admin can demote one, an invitation has no account
  // to take over yet, and it's all one change, so nobody sees the lower role and a refusal undoes
  // it.
  permission = members.as_staff(staff)
  is_admin = invitee.role == Role.admin.rank()
  if is_admin {
    members.set_role(edit tx, id, Role.member.rank(), permission, database)
  }

  members.set_name(edit tx, id, email, permission, database) catch e {
    if e.client_code() == "taken" { fail calls.invalid("Someone else has that address.") }
    if e.client_code() == "bad_name" { fail calls.invalid("Enter an email address.") }
    fail e
  }

  if is_admin {
    members.set_role(edit tx, id, invitee.role, permission, database)
  }

  password_reset.queue_code(edit tx, id, database)
  email
}

// Removes someone who hasn't accepted, which ends their link and frees their address.
export mutation withdraw(staff: Staff, edit db: State, edit tx: Tx, id: Text) {
  members.withdraw_invitation(edit tx, id, members.as_staff(staff), database)
  db.names.remove(id)
  db.set_departure(id, none)
}

export mutation set_role(staff: Staff, edit _db: State, edit tx: Tx, id: Text, role: Role) {
  roles.check_at_least(staff.role, :admin)
  members.set_role(edit tx, id, role.rank(), members.as_staff(staff), database)
}

// What the secretary is shown before she removes someone. The soonest outing is first.
pub data Removal { member_id: Text, reopens: List<Booking> }
pub data Booking { outing_id: Text, title: Text, day: time.Date }

export query removal(staff: Staff, db: State, now: Now, id: Text) -> Removal {
  claim if succeeds {
    result.member_id == id and every outing_id: Text {
      is_named_in(result, outing_id) == holds_place(db, outing_id, id, now)
    }
  }

  describe_removal(staff, db, id, now)
}

fn describe_removal(staff: Staff, db: State, member_id: Str, now: Moment) -> Removal {
  reopens = db.places_of(member_id, now).map(outing_id => {
    details = access.outing_to_run(db, staff, outing_id).details
    Booking { outing_id, title: details.title, day: details.day }
  })

  Removal { member_id, reopens }
}

spec fn is_named_in(shown: Removal, outing_id: Str) -> Bool {
  any booking in shown.reopens { booking.outing_id == outing_id }
}

// For someone who has left. They're signed out and can't sign in, and their replies stop counting,
// since nobody else could take one back. Any list that they have a place on is reopened.
export mutation remove(staff: Staff, edit db: State, edit tx: Tx, seen: Seen<Removal>) {
  claim if succeeds { db.departures.has(seen.value.member_id) }

  // It reopens just the lists that they have a place on, and those are the ones that she was shown.
  claim if succeeds {
    every outing_id: Text {
      has_place = holds_place(old db, outing_id, seen.value.member_id, (old tx).now)
      is_reopened_if(has_place, old db, db, outing_id)
        and has_place == is_named_in(seen.value, outing_id)
    }
  }

  id = seen.value.member_id
  members.disable(edit tx, id, members.as_staff(staff), database)
  seen.check_unchanged(
    describe_removal(staff, db, id, tx.now),
    "The outings that this would reopen have changed since you looked, so nobody was removed. Please try again.",
  )

  db.set_departure(id, tx.now)
  for booking in seen.value.reopens {
    deciding.announce_reopening(staff, edit db, edit tx, booking.outing_id)
  }
}

export mutation welcome_back(staff: Staff, edit db: State, edit tx: Tx, id: Text) {
  claim if succeeds { not db.departures.has(id) }
  claim identical(db.outings, old db.outings)
  claim db.departures.differs_only_at(old db.departures, id)

  members.enable(edit tx, id, members.as_staff(staff), database)
  db.set_departure(id, none)
}
