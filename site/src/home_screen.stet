// The outings that are still to come, and those that are past.
import icons { Icon }
import ../../share/money { dollars }
import ../../src/account
import ../../src/outings { Summary }
import ./layout { MemberLayout }
import ./outing_parts { CalendarLeaf, people, when }
import ./your_place { PlaceBadge }

view HomeScreen() at "/" in MemberLayout {
  live upcoming = await Server.outings.upcoming()
  live is_secretary = await Server.account.is_staff()

  <header>
    <hgroup>
      <h1>"Coming up"</h1>
      <p>"The more of us who go, the less the bus costs each."</p>
    </hgroup>
    if @is_secretary {
      <a class="button primary" href="/outings/new"><Icon name={icons.plus}/>"Post an outing"</a>
    }
  </header>
  if @upcoming.is_empty() {
    <div class="empty">
      <Icon name={icons.bus}/>
      <h2>"No outings are planned"</h2>
      <p>"When the secretary posts one, it will be here."</p>
    </div>
  }
  <ul class="outing-cards">
    for outing in @upcoming { <OutingCard outing={outing} opens_desk={@is_secretary}/> }
  </ul>
}

view PastScreen(before: Text? = none) at "/past" in MemberLayout {
  live page = await Server.outings.past(before)

  <title>"Past outings"</title>
  <h1>"Past outings"</h1>
  if @page.outings.is_empty() {
    <p class="empty">"Outings move here once the bus has left."</p>
  }
  <ul class="outing-cards">
    for outing in @page.outings { <OutingCard outing={outing}/> }
  </ul>
  if @page.next is some(next) {
    <p><a class="button" href="/past?before={next}">"Earlier outings"</a></p>
  }
}

view OutingCard(outing: Summary, opens_desk: Bool = false) {
  live link: Href = if opens_desk { "/outings/{outing.id}/desk" } else { "/outings/{outing.id}" }

  <li class="card outing-card">
    <CalendarLeaf day={outing.details.day}/>
    <div class="about">
      <h2><a href={@link}>{outing.details.title}</a></h2>
      <p class="muted">{when(outing.details)}</p>
      if outing.stage is not :canceled | :lapsed { <p>{so_far(outing)}</p> }
    </div>
    <PlaceBadge outing={outing}/>
  </li>
}

fn so_far(outing: Summary) -> Text {
  price = outing.price
    else return "Nobody is on the list yet. The bus costs {dollars(outing.details.cost)}."
  verb = match outing.stage {
    :over => "went"
    :confirmed => "confirmed"
    else => "so far"
  }

  "{people(outing.head_count)} {verb}, at {dollars(price)} each"
}
