// Shows a group unraveling, a round at a time, down to the people who remain.
import ../../share/money { Money }
import ../../src/desk { Dropout, Step }
import ./outing_parts { people, price_text }

// `children` says where it all starts.
pub view Steps(steps: List<Step>, head_count: Int, price: Money?, children: view()) {
  <ol class="steps">
    <li><h3>children()</h3></li>
    for i, step in steps key i {
      <li class="round">
        <h3>"With {people(step.head_count)}, it's {price_text(step.price)} each"</h3>
        for dropout in step.dropouts key dropout.who.id {
          <p><strong>{dropout.who.name}</strong>" {reason(dropout)}."</p>
        }
      </li>
    }
    <li class="outcome" class.nobody={head_count == 0}>
      <h3>
        if head_count == 0 {
          "Nobody is left to go"
        } else {
          "{people(head_count)} can go, at {price_text(price)} each"
        }
      </h3>
    </li>
  </ol>
}

fn reason(dropout: Dropout) -> Text {
  match dropout.obstacle {
    :companion => "won't go without {dropout.who.companion else "their companion"}"
    :price => "won't pay more than {price_text(dropout.who.limit)}"
  }
}
