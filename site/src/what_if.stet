// Shows the secretary what would unravel if some people withdrew. It changes nothing.
import calls
import text_search
import widgets/combobox { Option }
import ../../share/money { dollars }
import ../../src/desk { Desk, Preview }
import ./outing_parts { people }
import ./steps { Steps }

pub view WhatIf(desk: Desk, edit withdrawing: List<Text>) {
  var search = ""
  live passengers = desk.respondents
    .filter(who => who.place is :going(_))
    .map(who => Option { value: who.id, label: who.name })
    .sorted_by(option => option.label.lower_ascii())
  live chosen = @passengers.filter(option => @withdrawing.has(option.value))
  live fresh = Server.desk.preview(desk.summary.id, @chosen.map(option => option.value))
  live preview = calls.keep_previous(@fresh)

  <div id="what-if" class="card stack what-if" tabindex="-1">
    <hgroup>
      <h2>"What if someone withdraws?"</h2>
      <p class="muted">"Try anyone on the list. This changes nobody's reply."</p>
    </hgroup>
    <combobox.MultiSelect
      aria-label="Who might withdraw"
      placeholder="Type a name"
      chosen={@chosen}
      options={@passengers.filter(option => text_search.contains(option.label, @search))}
      on.search={@search = value}
      on.change={@withdrawing = value.map(option => option.value)}
    />
    if @preview.value is some(shown) and shown.withdrawing > 0 and not @chosen.is_empty() {
      <Steps steps={shown.steps} head_count={shown.head_count} price={shown.price}>
        "{shown.withdrawing.with_noun("person withdraws", "people withdraw")}"
      </Steps>
      <p class="alert" class.warning={shown.others_lost > 0} role="status">
        {verdict(shown, desk)}
      </p>
    }
  </div>
}

fn verdict(preview: Preview, desk: Desk) -> Text {
  (some(now), some(then)) =
    (desk.summary.price, preview.price) else return "The whole outing would fall through."

  others = if preview.others_lost == 0 {
    "Nobody else"
  } else {
    "Another {people(preview.others_lost)}"
  }

  "{others} would drop out, and the rest would each pay {dollars(then - now)} more."
}
