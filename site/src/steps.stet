// Shows a group unraveling, a round at a time, down to the people who remain.
import ../../share/money { Money, dollars }
import ../../src/desk { Dropout, Step }
import ./outing_parts { people, price_text }

// `children` says where it all starts. `correction` is the cost that the steps go by and today's,
// if they differ.
pub view Steps(
  steps: List<Step>,
  head_count: Int,
  price: Money?,
  waiting: Int = 0,
  correction: (Money, Money)? = none,
  children: view(),
) {
  <ol class="steps">
    <li><h3>children()</h3></li>
    for i, step in steps key i {
      <li class="round">
        <h3>{heading(step)}</h3>
        for dropout in step.dropouts key dropout.who.id {
          <p><strong>{dropout.who.name}</strong>" {reason(dropout)}."</p>
        }
      </li>
    }
    if waiting > 0 {
      <li class="round">
        <h3>"{waiting.with_noun("person waits", "people wait")} for a seat"</h3>
      </li>
    }
    if correction is some((was, now)) {
      <li class="round">
        <h3>"The cost was then corrected from {dollars(was)} to {dollars(now)}"</h3>
        <p>"The list stands, though it would be worked out differently at that cost."</p>
      </li>
    }
    <li class="outcome" class.nobody={head_count == 0}>
      <h3>
        if head_count == 0 and waiting > 0 {
          "No group that fits the bus has its conditions met"
        } else if head_count == 0 {
          "Nobody is left to go"
        } else {
          "{people(head_count)} can go, at {price_text(price)} each"
        }
      </h3>
    </li>
  </ol>
}

fn heading(step: Step) -> Text {
  (count, price) = (people(step.head_count), price_text(step.price))
  seats = step.seats else return "With {count}, it's {price} each"
  "{count} could go, but the bus seats {seats}. Full, it's {price} each"
}

fn reason(dropout: Dropout) -> Text {
  match dropout.obstacle {
    :companion => "won't go without {dropout.who.companion else "their companion"}"
    :price => "won't pay more than {price_text(dropout.who.limit)}"
  }
}
