// One outing, as any member sees it.
import avatar { Avatar }
import ../../src/account
import ../../src/outing { Stage }
import ../../src/outings
import ./layout { MemberLayout }
import ./outing_parts { Figures, OutingHeader, OutingTabs }
import ./reply_form { ReplyForm }
import ./your_place { YourPlace }

view OutingScreen(id: Text) at "/outings/{id}" in MemberLayout {
  live notice = await Server.outings.one(id)
  live clubmates = await Server.outings.clubmates()
  live is_secretary = await Server.account.is_staff()
  live outing = @notice.summary
  live has_list = @outing.stage is not :canceled | :lapsed

  <OutingHeader outing={@outing}/>
  if @is_secretary { <OutingTabs id={id} is_desk={false}/> }
  if not @outing.details.description.is_blank() {
    <p class="description">{@outing.details.description}</p>
  }
  if @has_list { <Figures outing={@outing}/> }
  <div class="halves">
    <div class="stack">
      <YourPlace notice={@notice} clubmates={@clubmates}/>
      if @outing.stage is :open { <ReplyForm notice={@notice} clubmates={@clubmates}/> }
    </div>
    if @has_list {
      <Passengers names={@notice.going} stage={@outing.stage}/>
    }
  </div>
}

view Passengers(names: List<Text>, stage: Stage) {
  <div class="card stack">
    <h2>
      match stage {
        :open => "Who's going so far"
        :over => "Who went"
        else => "Who's going"
      }
    </h2>
    if names.is_empty() { <p class="muted">"Nobody is on the list yet."</p> }
    <ul class="passengers">
      for i, name in names key i {
        <li><Avatar name={name} aria-hidden="true"/><span class="name">{name}</span></li>
      }
    </ul>
  </div>
}
