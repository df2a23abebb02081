// Shows the secretary what would unravel if some people withdrew. It changes nothing.
import locale
import text_search
import widgets/combobox { Option }
import ../../share/money { dollars }
import ../../src/desk { Desk, Preview, Respondent }
import ./outing_parts { people }
import ./steps { Steps }

pub view WhatIf(desk: Desk, edit withdrawing: List<Text>) {
  var search = ""
  live passengers = desk.respondents
    .filter(who => who.place is :going(_))
    .map(who => Option { value: who.id, label: who.name })
  live chosen = @passengers.filter(option => @withdrawing.has(option.value))
  live preview = Server.desk.preview(desk.summary.id, @chosen.map(option => option.value))

  <div id="what-if" class="card stack what-if" tabindex="-1">
    <hgroup>
      <h2>"What if someone withdraws?"</h2>
      <p class="muted">"Try anyone on the list. This changes nobody's reply."</p>
    </hgroup>
    <combobox.MultiSelect
      aria-label="Who might withdraw"
      placeholder="Type a name"
      chosen={@chosen}
      options={@passengers.filter(option => text_search.contains(option.label, @search))}
      on.search={@search = value}
      on.change={@withdrawing = value.map(option => option.value)}
    />
    if @chosen.is_empty() and linchpin(desk) is some((who, others_lost)) {
      <p class="linchpin">
        "If {who.name} withdrew, another {people(others_lost)} would drop out. Nobody would take more with them. "
        <button class="link" on.click={@withdrawing = [who.id]}>"See how"</button>
      </p>
    }
    if @preview is none and not @chosen.is_empty() {
      <p class="muted" role="status">{@preview.failure?.message else "Working it out…"}</p>
    }
    if @preview is some(shown) and shown.withdrawing > 0 {
      if shown.has_club_changed {
        <p class="muted">
          "Someone has left the club or come back since the list was confirmed. These figures allow for that, as reopening would."
        </p>
      }
      <Steps
        steps={shown.steps}
        head_count={shown.head_count}
        price={shown.price}
        waiting={shown.waiting}
      >
        "{shown.withdrawing.with_noun("person withdraws", "people withdraw")}"
      </Steps>
      if not shown.gaining.is_empty() {
        <p class="moves"><strong>{names(shown.gaining, desk)}</strong>" would get a seat."</p>
      }
      if not shown.losing.is_empty() {
        <p class="moves"><strong>{names(shown.losing, desk)}</strong>" would lose a seat."</p>
      }
      <p class="alert" class.warning={not shown.losing.is_empty()} role="status">
        {verdict(shown, desk)}
      </p>
    }
  </div>
}

// The passenger whose withdrawal would take the most others with it, unless nobody's would take
// any.
fn linchpin(desk: Desk) -> (Respondent, Int)? {
  ranked = desk.respondents.map(who => (copy who, desk.knock_ons.get(who.id)?.others_lost else 0))
  ranked.filter(((_, lost)) => lost > 0).min_by(((_, lost)) => -lost)
}

fn names(ids: [Text], desk: Desk) -> Text {
  locale.list(desk.respondents.filter(who => ids.has(who.id)).map(who => copy who.name))
}

fn verdict(preview: Preview, desk: Desk) -> Text {
  (some(now), some(then)) =
    (desk.summary.price, preview.price) else return "The whole outing would fall through."

  others = if preview.losing.is_empty() {
    "Nobody else"
  } else {
    "Another {people(preview.losing.size)}"
  }

  if then == now {
    return "{others} would drop out, and the price would stay at {dollars(now)}."
  }

  change = if then < now { "{dollars(now - then)} less" } else { "{dollars(then - now)} more" }
  "{others} would drop out, and the rest would each pay {change}."
}
