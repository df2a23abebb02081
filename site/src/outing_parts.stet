// Pieces that several screens use to show an outing.
import icons { Icon }
import locale
import time
import ../../share/money { Money, dollars }
import ../../src/outing { Details }
import ../../src/outings { Summary }
import ./bus_drawing { BusDrawing }

// The date is always written out beside this, so a screen reader skips it.
pub view CalendarLeaf(day: time.Date) {
  <div class="calendar-leaf" aria-hidden="true">
    <span>{locale.date(day, :short_month)}</span>
    <strong>"{day.day}"</strong>
  </div>
}

pub fn when(details: Details) -> Text {
  "{locale.date(details.day, :full)}, at {locale.time(details.departure)}"
}

pub fn price_text(price: Money?) -> Text { price.map(dollars) else "—" }

pub fn people(count: Int) -> Text { count.with_noun("person", "people") }

pub view OutingHeader(outing: Summary) {
  live details = outing.details

  <title>{@details.title}</title>
  <header class="outing-header">
    <CalendarLeaf day={@details.day}/>
    <div>
      <h1>{@details.title}</h1>
      <p class="facts">
        <span><Icon name={icons.clock}/>{when(@details)}</span>
        <span><Icon name={icons.map_pin}/>{@details.meeting_place}</span>
      </p>
    </div>
  </header>
}

// A secretary is a member too, so she has two screens for each outing.
pub view OutingTabs(id: Str, is_desk: Bool) {
  <nav class="outing-tabs" aria-label="This outing">
    <a href="/outings/{id}" aria-current={if not is_desk { "page" }}>
      "Your reply"
    </a>
    <a href="/outings/{id}/desk" aria-current={if is_desk { "page" }}>
      "Secretary's desk"
    </a>
  </nav>
}

pub view Figures(outing: Summary) {
  <div class="figures">
    <dl class="stats">
      <div><dt>"Going"</dt><dd>"{outing.head_count}"</dd></div>
      <div>
        <dt>"Price each"</dt>
        <dd>{price_text(outing.price)}</dd> if outing.price is some(price)
            and price * outing.head_count != outing.details.cost {
          <dd>"Some pay a cent less"</dd>
        }
      </div>
      <div><dt>"The bus costs"</dt><dd>{dollars(outing.details.cost)}</dd></div>
    </dl>
    if outing.details.seats is some(seats) {
      <BusDrawing seats={seats} head_count={outing.head_count} cost={outing.details.cost}/>
    }
  </div>
}

pub view Banner(icon: icons.Drawing, title: Str, children: view(), ...div) {
  <div class="alert banner" role="status" ...>
    <Icon name={icon}/>
    <div><h2>{title}</h2><p>children()</p></div>
  </div>
}
