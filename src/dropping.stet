// Says which news is dropped, and which letter the rest becomes. No other file drops any.
//
// News is dropped for one of three reasons:
// 1. Newer news replaced it, which is marked as that news is made.
// 2. The member isn't mailed about this outing, when their letter's turn comes.
// 3. It isn't true of the outing as it then stands.
import server/members
import ./access
import ./backlog { Backlog, News }
import ./letters { Letter }
import ./outing { Details, Outing }
import ./privacy { are_same_outing }
import ./reply { ReplyStatus }
import ./state { State }

// `dropped` is how many items are ahead of this letter's in the backlog.
pub data Due { dropped: Size, letter: Letter, address: Text, details: Details }

// Returns the oldest letter to send from a member's backlog, or none if it's all dropped. They have
// no `account` if their invitation was withdrawn.
pub fn next_due(
  db: State,
  outing_id: Str,
  account: members.Member?,
  unsent: Backlog,
  now: Moment,
) -> Due? {
  (outing, member) = (try db.outings.get(outing_id), try account)
  if not is_mailed(member, outing, now) { return none }

  reader = Reader {
    id: member.id,
    reply: access.reply_status(db, member.id, outing_id),
    is_owed_reopening: owes_reopening(unsent),
  }

  for dropped, item in unsent.items {
    if not item.is_replaced and letter_for(item.news, reader, outing) is some(letter) {
      return Due { dropped, letter, address: member.name, details: outing.details }
    }
  }

  none
}

// ## 1. Replaced

// A new list replaces every unsent confirmation, even for those who aren't told of this one. Their
// letters would be worded from it, and it may be for other people.
pub fn replace_for_everyone(edit db: State, outing_id: Str, news: News) {
  if news is not :confirmed { return }
  for key in db.backlogs.all().under(outing_id).keys() {
    _ = db.backlogs.update(key, unsent => mark_replaced(edit unsent, :confirmed))
  }
}

// A correction needn't change every share, so it's replaced only for those who get a newer one.
pub fn replace_for_member(edit unsent: Backlog, news: News) {
  if news is :confirmed | :corrected { mark_replaced(edit unsent, :corrected) }
}

fn mark_replaced(edit unsent: Backlog, news: News) {
  for edit item in unsent.items {
    if item.news == news { item.is_replaced = true }
  }
}

// ## 2. Not mailed

// Nothing is kept for later, so someone who accepts or is welcomed back isn't sent what they
// missed.
fn is_mailed(member: members.Member, outing: Outing, now: Moment) -> Bool {
  not member.disabled and not member.invited and now < outing.leaves_at
}

// ## 3. No longer true

// What a letter depends on, of the member whom it's for.
data Reader { id: Text, reply: ReplyStatus, is_owed_reopening: Bool = false }

// The member was told of a confirmed list, and has yet to hear that it was reopened. They're in no
// later confirmation, so no other letter will put them right.
fn owes_reopening(unsent: Backlog) -> Bool {
  decisions = unsent.items.map(item => item.news).filter(news => news is :confirmed | :reopened)
  decisions.first() is some(:reopened) and decisions.last() is some(:reopened)
}

// Returns none if the outing has moved on, so that this news is dropped.
fn letter_for(news: News, reader: Reader, outing: Outing) -> Letter? {
  match outing.status {
    :open => match news {
      :posted => :new_outing
      :changed => :change_of_plan(reader.reply)
      :reopened => :reopened
      :confirmed | :corrected | :canceled => none
    }
    :confirmed(list) => {
      (share, ahead) = (list.shares.get(reader.id), list.waiting.find(reader.id))
      match news {
        :changed => :change_of_plan_then_confirmed(reader.reply)
        :confirmed if ahead is some(count) => :waiting(count + 1)
        :confirmed if share is some(amount) => :going(amount)
        :confirmed => :left_out
        :corrected if share is some(amount) => :new_share(amount)
        :reopened if reader.is_owed_reopening and share is none and ahead is none =>
          :reopened_then_confirmed_without_them
        :posted | :corrected | :reopened | :canceled => none
      }
    }
    :canceled => if news is :canceled { :canceled } else { none }
  }
}

// A letter has only the member's own share or number from a confirmed list, and its wording goes by
// nothing but the letter.
pub proof fn letter_tells_no_more(
  member_id: Text,
  news: News,
  reply: ReplyStatus,
  is_owed_reopening: Bool,
  one: Outing,
  other: Outing,
) {
  require are_same_outing(one, other, member_id)
  require if (one.status, other.status) is (:confirmed(first), :confirmed(second)) {
    first.shares.get(member_id) == second.shares.get(member_id)
      and first.waiting.find(member_id) == second.waiting.find(member_id)
  }

  reader = Reader { id: member_id, reply, is_owed_reopening }
  claim identical(letter_for(news, reader, one), letter_for(news, reader, other))
}
