// Where the secretary enters a confirmed outing's new cost, and sees the price before she agrees.
import editing { Draft }
import widgets/dialog
import ../../share/money { Amount, dollars }
import ../../src/outings { Summary }
import ./layout { MoneyField }
import ./outing_parts { people }

pub view CorrectionDialog(outing: Summary, on.agree: Amount, on.close) {
  var draft = Draft<Amount>.blank()

  <dialog.Dialog aria-label="Correct the cost" on.close={on.close()}>
    <form edits={edit @draft} key={outing.id} on.submit={await on.agree(form)}>
      <hgroup>
        <h2>"Correct the cost"</h2>
        <p>
          "The bus is down as {dollars(outing.details.cost)}. Everyone keeps their place, and only those whose share changes are emailed."
        </p>
      </hgroup>
      <MoneyField label="New cost of the bus" value={edit @draft} required/>
      if @draft.value() is some(cost) and outing.head_count > 0 {
        <p class="alert primary new-price" role="status">{new_price(cost, outing.head_count)}</p>
      }
      <footer>
        <button class="primary">"Yes, correct it"</button>
        <button type="button" on.click={on.close()}>"Leave it"</button>
      </footer>
    </form>
  </dialog.Dialog>
}

fn new_price(cost: Amount, head_count: Int) -> Text {
  price = cost.div(head_count, :up)
  odd_cents = if price * head_count == cost { "" } else { " Some pay a cent less." }
  "That's {dollars(price)} each, for {people(head_count)}.{odd_cents}"
}
