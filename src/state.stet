// What the server saves, and the rules that it follows. Rows are held in memory, and each change is
// synced to a log on disk before the reply is sent.
import server/members
import server/private_rows { Private }
import server/saved_state
import server/store
import ./backlog { Backlog }
import ./names { name_key }
import ./outing { Outing }
import ./promises { holds_place, is_reopened_if }
import ./reply { Reply }
import ./roles { Role }
import ./rules/list_rules
import ./rules/mail_rules
import ./rules/member_rules
import ./rules/outing_rules
import ./rules/reply_rules

// A form shows the message that follows each `where`.
pub type UserName = Text
  where not it.is_blank() and it.char_count() <= 100, "Enter a name of up to 100 characters."

pub data OutingIndexes { leaves_at: store.Index<Moment> }

pub OutingIndexes is store.Indexes<Text, Outing> {
  fn add_keys(edit self, _id: Text, outing: Outing) { @leaves_at.add(outing.leaves_at) }
}

pub type State {
  // By user id. Show these to others, and not email addresses.
  pub names: store.Table<Text, UserName> = store.Table(),

  // When each former member was removed, by their id. Their names and replies stay.
  pub departures: store.Table<Text, Moment> = store.Table(),

  pub outings: store.Table<Text, Outing, store.InMemory, OutingIndexes> = store.Table(),  // by id

  // By the outing's id and the member's.
  pub replies: store.Table<(Text, Text), Private<Reply>> = store.Table(),

  // How many times each outing has changed, or its replies, or which of them count. This catches
  // even a change that was undone.
  pub revisions: store.Table<Text, Int> = store.Table(),

  // The mail that has yet to go, by the outing's id and the member's.
  pub backlogs: store.Table<(Text, Text), Backlog> = store.Table(),
}

pub State is store.Tables

pub fn State.is_member(self, id: Str) -> Bool { @names.has(id) and not @departures.has(id) }

pub fn State.member_ids(self) -> List<Text> { @names.all().keys().filter(id => @is_member(id)) }

pub fn State.is_anothers_name(self, member_id: Str, name: Str) -> Bool {
  wanted = name_key(name)
  for row in @names.all() {
    if row.key() != member_id and name_key(row.value()) == wanted { return true }
  }

  false
}

pub fn State.revision(self, outing_id: Str) -> Int { @revisions.get(outing_id) else 0 }

pub fn State.next_revision(edit self, outing_id: Str) {
  @revisions.put(outing_id, @revision(outing_id) + 1)
}

pub fn State.put_outing(edit self, id: Str, take outing: Outing) {
  @outings.put(id, outing)
  @next_revision(id)
}

// Records when a member left, or with none that they haven't. That decides whether their replies
// count, so it's a change to each open outing that they've replied to. Leaving also reopens each
// list that they have a place on.
pub fn State.set_departure(edit self, member_id: Str, left_at: Moment?) {
  if @departures.has(member_id) != (left_at is not none) { @revise_outings_of(member_id) }

  if left_at is some(moment) {
    @departures.put(member_id, moment)
    @reopen_all(@places_of(member_id, moment))
  } else {
    @departures.remove(member_id)
  }
}

// The ids of the confirmed outings, still to come, on which this member is a passenger. The soonest
// is first.
pub fn State.places_of(self, member_id: Str, now: Moment) -> List<Text> {
  claim every id: Text { result.has(id) == holds_place(self, id, member_id, now) }

  to_come = @outings.all_by(it => it.leaves_at).after(now).keys()
  to_come.filter(id => {
    @outings.get(id)?.status is some(:confirmed(list)) and list.shares.has(member_id)
  })
}

fn State.reopen_all(edit self, ids: [Text]) {
  claim identical(self, State { ..old self, outings: @outings, revisions: @revisions })
  claim every id: Text { is_reopened_if(ids.has(id), old self, self, id) }
  claim every id: Text { is_revised_if(ids.has(id), old self, self, id) }

  for done, id in ids {
    invariant every other: Text {
      is_reopened_if(ids[..done].has(other), old self, self, other)
    }

    invariant every other: Text { is_revised_if(ids[..done].has(other), old self, self, other) }

    outing = @outings.get(id) else panic("its id was just listed")
    @put_outing(id, Outing { ..outing, status: :open })
  }
}

fn State.revise_outings_of(edit self, member_id: Str) {
  claim identical(self, State { ..old self, revisions: @revisions })
  claim every id: Text {
    is_revised_if(@has_open_reply(id, member_id), old self, self, id)
  }

  ids = @outings.all().keys()
  for done, id in ids {
    invariant every other: Text {
      is_revised_if(
        ids[..done].has(other) and @has_open_reply(other, member_id),
        old self,
        self,
        other,
      )
    }

    if @has_open_reply(id, member_id) { @next_revision(id) }
  }
}

spec fn is_revised_if(should: Bool, before: State, after: State, outing_id: Str) -> Bool {
  if should {
    after.revision(outing_id) > before.revision(outing_id)
  } else {
    after.revisions.row(outing_id) == before.revisions.row(outing_id)
  }
}

fn State.has_open_reply(self, outing_id: Str, member_id: Str) -> Bool {
  @replies.has((outing_id, member_id)) and @outings.get(outing_id)?.status is some(:open)
}

pub const database = saved_state.Database<State>.new()

// Users sign in with an email address that they've shown is theirs. Their session is in a cookie.
pub const store_options: saved_state.Options = saved_state.Options {
  members: members.Options {
    token_transport: :cookie,
    names: :confirmed_emails,
    // So that an admin who leaves can be removed by another.
    top_role: Role.admin.rank(),
  },
}

pub State is saved_state.Stored {
  keeps_members = true
  keeps_jobs = true
  staff_role = Role.secretary.rank()  // The lowest rank for an export that takes `Staff`.

  // This runs after every change, whichever mutation or job made it. If a rule is broken,
  // nothing is saved. state.tests breaks each rule on purpose.
  fn rules(before: State, after: State, edit tx: saved_state.Tx) {
    // A new table won't compile until it's listed here. Give it a rule in src/rules.
    State { names: _, departures: _, outings: _, replies: _, revisions: _, backlogs: _ } = after

    member_rules.check(before, after, edit tx)
    reply_rules.check(before, after, edit tx)
    outing_rules.check(before, after, edit tx)
    list_rules.check(before, after, edit tx)
    mail_rules.check(before, after, edit tx)

    // With a `proved require` of its own, this passes theirs on, for every mutation and job to
    // prove.
    proved require true
  }
}
