// The outings that are still to come.
import icons { Icon }
import locale
import time
import ../../share/money { dollars }
import ../../src/account
import ../../src/outings { Summary }
import ./layout { MemberLayout }

view HomeScreen() at "/" in MemberLayout {
  live upcoming = await Server.outings.upcoming()
  live is_secretary = await Server.account.is_staff()

  <header>
    <hgroup>
      <h1>"Coming up"</h1>
      <p>"The more of us who go, the less the bus costs each."</p>
    </hgroup>
    if @is_secretary {
      <a class="button primary" href="/outings/new"><Icon name={icons.plus}/>"Post an outing"</a>
    }
  </header>
  if @upcoming.is_empty() {
    <div class="empty">
      <Icon name={icons.bus}/>
      <h2>"No outings are planned"</h2>
      <p>"When the secretary posts one, it will be here."</p>
    </div>
  }
  <ul class="outing-cards">
    for outing in @upcoming { <OutingCard outing={outing}/> }
  </ul>
}

view OutingCard(outing: Summary) {
  live details = outing.details

  <li class="card outing-card">
    <CalendarLeaf day={@details.day}/>
    <div>
      <h2>{@details.title}</h2>
      <p class="muted">
        "{locale.date(@details.day, :full)}, at {locale.time(@details.departure)}"
      </p>
      <p>"The bus costs {dollars(@details.cost)}."</p>
    </div>
  </li>
}

// The date is always written out beside this, so a screen reader skips it.
pub view CalendarLeaf(day: time.Date) {
  <div class="calendar-leaf" aria-hidden="true">
    <span>{locale.date(day, :short_month)}</span>
    <strong>"{day.day}"</strong>
  </div>
}
