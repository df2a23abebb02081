// What the server saves, and the rules that it follows. Rows are held in memory, and each change is
// synced to a log on disk before the reply is sent.
import server/members
import server/private_rows { Private }
import server/saved_state
import server/store
import ./outing { Outing }
import ./reply { Reply }
import ./roles { Role }

// A form shows the message that follows each `where`.
pub type UserName = Text
  where not it.is_blank() and it.char_count() <= 100, "Enter a name of up to 100 characters."

pub data OutingIndexes { leaves_at: store.Index<Moment> }

pub OutingIndexes is store.Indexes<Text, Outing> {
  fn add_keys(edit self, _id: Text, outing: Outing) { @leaves_at.add(outing.leaves_at) }
}

pub type State {
  // By user id. Show these to others, and not email addresses.
  pub names: store.Table<Text, UserName> = store.Table(),
  pub outings: store.Table<Text, Outing, store.InMemory, OutingIndexes> = store.Table(),  // by id

  // By the outing's id and the member's.
  pub replies: store.Table<(Text, Text), Private<Reply>> = store.Table(),

  // How many times each outing's replies have changed. This catches even a change that was undone.
  pub revisions: store.Table<Text, Int> = store.Table(),
}

pub State is store.Tables

pub fn State.revision(self, outing_id: Str) -> Int { @revisions.get(outing_id) else 0 }

pub fn State.next_revision(edit self, outing_id: Str) {
  @revisions.put(outing_id, @revision(outing_id) + 1)
}

pub const database = saved_state.Database<State>.new()

// Users sign in with an email address that they've shown is theirs. Their session is in a cookie.
pub const store_options: saved_state.Options = saved_state.Options {
  members: members.Options {
    token_transport: :cookie,
    names: :confirmed_emails,
    // So that an admin who leaves can be removed by another.
    top_role: Role.admin.rank(),
  },
}

pub State is saved_state.Stored {
  keeps_members = true
  keeps_jobs = true
  staff_role = Role.secretary.rank()  // The lowest rank for an export that takes `Staff`.

  // This runs after every change, whichever mutation, job or sign-up made it. If a rule is broken,
  // nothing is saved. state.tests breaks each rule on purpose.
  fn rules(before: State, after: State, edit tx: saved_state.Tx) {
    // A new table won't compile until it's listed here. Give it a rule, or write `name: _`.
    State { names, outings, replies, revisions } = after

    only_own_name = names.all_changes(before.names, (member_id, _, _) => member_id == tx.user_id)
    tx.guard_rule(
      "only staff can set someone else's name",
      only_own_name or tx.role >= Role.secretary.rank(),
    )

    by_secretary =
      tx.role >= Role.secretary.rank() or outings.all_changes(before.outings, (_, _, _) => false)
    kept_by_secretary = tx.keeps_rule("only a secretary posts or changes an outing", by_secretary)
    proved require kept_by_secretary

    only_own = replies.all_changes(before.replies, ((_, member_id), _, new_reply) => {
      member_id == tx.user_id and (new_reply is not some(stored) or stored.owner == member_id)
    })

    kept_only_own = tx.keeps_rule("only a member can give or change their own reply", only_own)
    proved require kept_only_own

    in_time = replies.all_changes(before.replies, ((outing_id, _), _, _) => {
      before.outings.get(outing_id) is some(outing) and tx.now < outing.leaves_at
    })

    kept_in_time = tx.keeps_rule("replies change only while an outing is open", in_time)
    proved require kept_in_time

    is_counted = replies.all_changes(before.replies, ((outing_id, _), _, _) => {
      after.revision(outing_id) > before.revision(outing_id)
    })
      and revisions.all_changes(
        before.revisions,
        (id, _, _) => after.revision(id) > before.revision(id),
      )
    kept_counted = tx.keeps_rule("every change raises the outing's revision", is_counted)
    proved require kept_counted
  }
}
