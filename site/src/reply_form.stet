// Where a member says yes or no, and on what conditions.
import calls
import editing { Draft }
import locale
import widgets/toasts
import ../../share/money { dollars }
import ../../src/outings { Clubmate, Notice, Summary }
import ../../src/replies { Offer }
import ../../src/tally { KnockOn }
import ./layout { MoneyField }
import ./outing_parts { people }

pub view ReplyForm(notice: Notice, clubmates: List<Clubmate>) {
  live outing = notice.summary
  live decision = calls.deciding_on(Offer { outing_id: @outing.id, details: @outing.details })
  var draft = Draft.of(notice.answer)

  <form
    class="card"
    edits={edit @draft}
    key={@outing.id}
    on.submit={
      await Server.replies.give(@decision.seen, form)
      toasts.show("Your reply is saved.", kind: :success)
    }
  >
    <hgroup>
      <h2>"Would you like to go?"</h2>
      if @outing.details.reply_by is some(day) {
        <p>"Please reply by {locale.date(day, :full)}."</p>
      }
    </hgroup>
    if not notice.named_by.is_empty() {
      <p class="alert primary named-by">"{locale.list(notice.named_by)} will only go if you do."</p>
    }
    <fieldset class="choices" aria-label="Your answer">
      <label><input type="radio" value="yes" checked={edit @draft}/> "Yes, I'd like to"</label>
      <label><input type="radio" value="no" checked={edit @draft}/> "No, not this time"</label>
    </fieldset>
    if @draft.yes.is_on() {
      <div>
        <label>
          "Only if this person goes too"
          <select aria-label="Only if this person goes too" value={edit @draft.yes.companion}>
            <option value="">"I'll go either way"</option>
            for clubmate in clubmates { <option value={clubmate.id}>{clubmate.name}</option> }
            chosen = @draft.yes.companion.text()
            if not chosen.is_empty() and not clubmates.any(it => it.id == chosen) {
              <option value={chosen}>"Someone who has left the club"</option>
            }
          </select>
          <small>"They'll see that you've named them. It's fine if they name you too."</small>
        </label>
      </div>
      <MoneyField
        label="Only if my share is no more than"
        hint="Leave this blank for no limit. It's shown only to you and the secretary."
        value={edit @draft.yes.limit}
      />
    }
    if @draft.text() == "no" and notice.knock_on is some(knock_on) {
      <p class="alert warning knock-on" role="status">
        {consequences(knock_on)}{moving_up(knock_on, @outing)}
      </p>
    }
    <footer><button class="primary">"Save my reply"</button></footer>
  </form>
}

fn consequences(knock_on: KnockOn) -> Text {
  price = knock_on.price else return "If you withdraw, nobody will be left on the list."
  if knock_on.others_lost == 0 {
    return "If you withdraw, the others will pay {dollars(price)} each."
  }

  others =
    knock_on.others_lost.with_noun("other person loses their place", "others lose their places")
  "If you withdraw, {others}, and the rest will pay {dollars(price)} each."
}

// On a bus with seats to spare, it goes without saying that nobody moves up.
fn moving_up(knock_on: KnockOn, outing: Summary) -> Text {
  if knock_on.newly_seated > 0 { return " {people(knock_on.newly_seated)} will get a seat." }
  if outing.details.seats == outing.head_count { " Nobody will get your seat." } else { "" }
}
