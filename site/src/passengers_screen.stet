// The confirmed list, to print and take to the bus. It leaves out everyone's conditions.
import icons { Icon }
import ../../share/money { dollars }
import ../../src/desk
import ./layout { MemberLayout }
import ./outing_parts { OutingHeader }

view PassengersScreen(id: Text) at "/outings/{id}/passengers" in MemberLayout {
  live overview = await Server.desk.overview(id)
  live shares = @overview.proposal.shares
  live passengers = @overview.respondents.filter(who => @shares.has(who.id))

  <OutingHeader outing={@overview.summary}/>
  <div class="row screen-only">
    <a class="button" href="/outings/{id}/desk">
      <Icon name={icons.arrow_left}/>"Back to the desk"
    </a>
    <button class="primary" on.click={Window.print()}>
      <Icon name={icons.printer}/>"Print"
    </button>
  </div>
  if @overview.summary.stage is :confirmed | :over {
    <div class="sheet">
      <h2>"Passengers"</h2>
      <ol>
        for i, who in @passengers key who.id {
          <li>
            <span class="tick-box"></span>
            <span class="name">"{i + 1}. {who.name}"</span>
            <span class="share">{dollars(@shares[who.id])}</span>
          </li>
        }
      </ol>
      <p class="total">
        <span>"Total"</span><span class="share">{dollars(@shares.values().sum())}</span>
      </p>
    </div>
  } else {
    <p class="empty">"This outing has no confirmed list."</p>
  }
}
