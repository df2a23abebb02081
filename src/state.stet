// What the server saves, and the rules that it follows. Rows are held in memory, and each change is
// synced to a log on disk before the reply is sent.
import server/members
import server/private_rows { Private }
import server/saved_state
import server/store
import ./backlog { Backlog }
import ./names { name_key }
import ./outing { Outing }
import ./promises { holds_place, is_reopened_if }
import ./reply { Reply }
import ./roles { Role }
import ./rules

// A form shows the message that follows each `where`.
pub type UserName = Text
  where not it.is_blank() and it.char_count() <= 100, "Enter a name of up to 100 characters."

pub data OutingIndexes { leaves_at: store.Index<Moment> }

pub OutingIndexes is store.Indexes<Text, Outing> {
  fn add_keys(edit self, _id: Text, outing: Outing) { @leaves_at.add(outing.leaves_at) }
}

pub type State {
  // By user id. Show these to others, and not email addresses.
  pub names: store.Table<Text, UserName> = store.Table(),

  // When each former member was removed, by their id. Their names and replies stay.
  pub departures: store.Table<Text, Moment> = store.Table(),

  pub outings: store.Table<Text, Outing, store.InMemory, OutingIndexes> = store.Table(),  // by id

  // By the outing's id and the member's.
  pub replies: store.Table<(Text, Text), Private<Reply>> = store.Table(),

  // How many times each outing has changed, or its replies, or which of them count. This catches
  // even a change that was undone.
  pub revisions: store.Table<Text, Int> = store.Table(),

  // The mail that has yet to go, by the outing's id and the member's.
  pub backlogs: store.Table<(Text, Text), Backlog> = store.Table(),
}

pub State is store.Tables

pub fn State.is_member(self, id: Str) -> Bool { @names.has(id) and not @departures.has(id) }

pub fn State.member_ids(self) -> List<Text> { @names.all().keys().filter(id => @is_member(id)) }

pub fn State.is_anothers_name(self, member_id: Str, name: Str) -> Bool {
  wanted = name_key(name)
  for row in @names.all() {
    if row.key() != member_id and name_key(row.value()) == wanted { return true }
  }

  false
}

pub fn State.revision(self, outing_id: Str) -> Int { @revisions.get(outing_id) else 0 }

pub fn State.next_revision(edit self, outing_id: Str) {
  @revisions.put(outing_id, @revision(outing_id) + 1)
}

pub fn State.put_outing(edit self, id: Str, take outing: Outing) {
  @outings.put(id, outing)
  @next_revision(id)
}

// Records when a member left, or with none that they haven't. That decides whether their replies
// count, so it's a change to each open outing that they've replied to. Leaving also reopens each
// list that they have a place on.
pub fn State.set_departure(edit self, member_id: Str, left_at: Moment?) {
  if @departures.has(member_id) != (left_at is not none) { @revise_outings_of(member_id) }

  if left_at is some(moment) {
    @departures.put(member_id, moment)
    @reopen_all(@places_of(member_id, moment))
  } else {
    @departures.remove(member_id)
  }
}

// The ids of the confirmed outings, still to come, on which this member is a passenger. The soonest
// is first.
pub fn State.places_of(self, member_id: Str, now: Moment) -> List<Text> {
  claim every id: Text { result.has(id) == holds_place(self, id, member_id, now) }

  to_come = @outings.all_by(it => it.leaves_at).after(now).keys()
  to_come.filter(id => {
    @outings.get(id)?.status is some(:confirmed(list)) and list.shares.has(member_id)
  })
}

fn State.reopen_all(edit self, ids: [Text]) {
  claim identical(self, State { ..old self, outings: @outings, revisions: @revisions })
  claim every id: Text { is_reopened_if(ids.has(id), old self, self, id) }
  claim every id: Text { is_revised_if(ids.has(id), old self, self, id) }

  for done, id in ids {
    invariant every other: Text {
      is_reopened_if(ids[..done].has(other), old self, self, other)
    }

    invariant every other: Text { is_revised_if(ids[..done].has(other), old self, self, other) }

    outing = @outings.get(id) else panic("its id was just listed")
    @put_outing(id, Outing { ..outing, status: :open })
  }
}

fn State.revise_outings_of(edit self, member_id: Str) {
  claim identical(self, State { ..old self, revisions: @revisions })
  claim every id: Text {
    is_revised_if(@has_open_reply(id, member_id), old self, self, id)
  }

  ids = @outings.all().keys()
  for done, id in ids {
    invariant every other: Text {
      is_revised_if(
        ids[..done].has(other) and @has_open_reply(other, member_id),
        old self,
        self,
        other,
      )
    }

    if @has_open_reply(id, member_id) { @next_revision(id) }
  }
}

spec fn is_revised_if(should: Bool, before: State, after: State, outing_id: Str) -> Bool {
  if should {
    after.revision(outing_id) > before.revision(outing_id)
  } else {
    after.revisions.row(outing_id) == before.revisions.row(outing_id)
  }
}

fn State.has_open_reply(self, outing_id: Str, member_id: Str) -> Bool {
  @replies.has((outing_id, member_id)) and @outings.get(outing_id)?.status is some(:open)
}

pub const database = saved_state.Database<State>.new()

// Users sign in with an email address that they've shown is theirs. Their session is in a cookie.
pub const store_options: saved_state.Options = saved_state.Options {
  members: members.Options {
    token_transport: :cookie,
    names: :confirmed_emails,
    // So that an admin who leaves can be removed by another.
    top_role: Role.admin.rank(),
  },
}

pub State is saved_state.Stored {
  keeps_members = true
  keeps_jobs = true
  staff_role = Role.secretary.rank()  // The lowest rank for an export that takes `Staff`.

  // This runs after every change, whichever mutation or job made it. If a rule is broken,
  // nothing is saved. state.tests breaks each rule on purpose.
  fn rules(before: State, after: State, edit tx: saved_state.Tx) {
    // A new table won't compile until it's listed here. Give it a rule in rules.stet.
    State { names, departures, outings, replies: _, revisions: _, backlogs: _ } = after

    only_own_name = names.all_changes(before.names, (member_id, _, _) => member_id == tx.user_id)
    kept_names = tx.keeps_rule(
      "only staff can set someone else's name",
      only_own_name or tx.role >= Role.secretary.rank(),
    )
    proved require kept_names

    kept_identities = tx.keeps_rule(
      "once a member has a name, only they can change it",
      rules.only_own_renames(before, after, tx.user_id),
    )
    proved require kept_identities

    tx.guard_rule("no two members have the same name", rules.names_differ(before, after))

    kept_membership = tx.keeps_rule(
      "only a secretary removes or restores a member",
      tx.role >= Role.secretary.rank()
        or departures.all_changes(before.departures, (_, _, _) => false),
    )
    proved require kept_membership

    by_secretary =
      tx.role >= Role.secretary.rank() or outings.all_changes(before.outings, (_, _, _) => false)
    kept_by_secretary = tx.keeps_rule("only a secretary posts or changes an outing", by_secretary)
    proved require kept_by_secretary

    kept_only_own = tx.keeps_rule(
      "only a member can give or change their own reply",
      rules.only_own_replies(before, after, tx.user_id),
    )
    proved require kept_only_own

    kept_in_time = tx.keeps_rule(
      "replies change only while an outing is open",
      rules.replies_while_open(before, after, tx.now),
    )
    proved require kept_in_time

    kept_dated = tx.keeps_rule(
      "a reply is for the day that the outing has as it's given",
      rules.replies_are_dated(before, after),
    )
    proved require kept_dated

    kept_first_days = tx.keeps_rule(
      "moving an outing doesn't take an undated reply with it",
      rules.first_days_stand(before, after),
    )
    proved require kept_first_days

    kept_arrivals = tx.keeps_rule(
      "a changed yes keeps its place in the queue, and any other joins the back",
      rules.yeses_queue_fairly(before, after),
    )
    proved require kept_arrivals

    kept_counted = tx.keeps_rule(
      "every change raises the outing's revision",
      rules.revisions_rise(before, after),
    )
    proved require kept_counted

    kept_departures = tx.keeps_rule(
      "leaving or coming back raises the revision of each open outing that's been replied to",
      rules.departures_raise_revisions(before, after),
    )
    proved require kept_departures

    kept_conditions = tx.keeps_rule(
      "nobody is confirmed unless their conditions hold",
      rules.conditions_hold(before, after),
    )
    proved require kept_conditions

    kept_days = tx.keeps_rule(
      "nobody is confirmed for a day that they didn't say yes to",
      rules.confirmed_for_their_day(before, after),
    )
    proved require kept_days

    kept_fit = tx.keeps_rule(
      "the shares add up, and everyone has a seat",
      rules.lists_fit_the_bus(before, after),
    )
    proved require kept_fit

    kept_even = tx.keeps_rule(
      "no two shares differ by more than a cent",
      rules.shares_are_even(before, after),
    )
    proved require kept_even

    kept_members = tx.keeps_rule(
      "nobody is confirmed who has left the club",
      rules.only_members_confirmed(before, after),
    )
    proved require kept_members

    kept_places = tx.keeps_rule(
      "someone who leaves the club keeps no place on a bus that hasn't left",
      rules.leavers_hold_no_places(before, after, tx.now),
    )
    proved require kept_places

    kept_order = tx.keeps_rule(
      "seats and numbers on the waiting list go by the queue",
      rules.seats_go_by_the_queue(before, after),
    )
    proved require kept_order

    kept_decisions = tx.keeps_rule(
      "a confirmed list changes only by a new cost, and a cancellation isn't undone",
      rules.decisions_stand(before, after),
    )
    proved require kept_decisions

    kept_corrections = tx.keeps_rule(
      "a corrected cost keeps out nobody who could have had a seat",
      rules.corrections_deny_no_seat(before, after),
    )
    proved require kept_corrections

    kept_front = tx.keeps_rule(
      "only the passengers of a list that's being confirmed move to the front",
      rules.only_passengers_move_up(before, after),
    )
    proved require kept_front

    kept_past = tx.keeps_rule(
      "an outing doesn't change once its time has passed",
      rules.the_past_stands(before, after, tx.now),
    )
    proved require kept_past

    tx.guard_rule(
      "news joins the back of a backlog, and leaves from the front",
      rules.news_keeps_its_order(before, after),
    )
  }
}
