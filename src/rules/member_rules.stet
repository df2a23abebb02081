// The store's rules for members' names, and for who is in the club.
import server/saved_state
import ../roles { Role }
import ../state { State }

pub fn check(before: State, after: State, edit tx: saved_state.Tx) {
  kept_names = tx.keeps_rule(
    "only staff can set someone else's name",
    only_staff_name_others(before, after, tx.user_id, tx.role),
  )
  proved require kept_names

  kept_identities = tx.keeps_rule(
    "once a member has a name, only they can change it",
    only_own_renames(before, after, tx.user_id),
  )
  proved require kept_identities

  tx.guard_rule("no two members have the same name", names_differ(before, after))

  kept_membership = tx.keeps_rule(
    "only a secretary removes or restores a member",
    only_staff_change_departures(before, after, tx.role),
  )
  proved require kept_membership
}

fn only_staff_name_others(before: State, after: State, user_id: Str, role: Int) -> Bool {
  role >= Role.secretary.rank()
    or after.names.all_changes(before.names, (member_id, _, _) => member_id == user_id)
}

// A companion is chosen by name and saved by id, so renaming someone would change others' replies.
fn only_own_renames(before: State, after: State, user_id: Str) -> Bool {
  after.names.all_changes(before.names, (member_id, was, now) => {
    member_id == user_id or was is none or now is none
  })
}

fn names_differ(before: State, after: State) -> Bool {
  after.names.all_changes(before.names, (member_id, _, new_name) => {
    new_name is not some(name) or not after.is_anothers_name(member_id, name)
  })
}

fn only_staff_change_departures(before: State, after: State, role: Int) -> Bool {
  role >= Role.secretary.rank()
    or after.departures.all_changes(before.departures, (_, _, _) => false)
}
