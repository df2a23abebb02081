// The secretary's screen for one outing. For anyone else the query is refused.
import locale
import ../../src/desk { Desk, Respondent }
import ./decision { Decision }
import ./layout { MemberLayout }
import ./outing_parts { Figures, OutingHeader, OutingTabs, people }
import ./replies_table { RepliesTable }
import ./steps { Steps }
import ./what_if { WhatIf }

view DeskScreen(id: Text) at "/outings/{id}/desk" in MemberLayout {
  live desk = await Server.desk.overview(id)
  live outing = @desk.summary
  live waiting = waiting_list(@desk)
  var withdrawing = List<Text>()

  <OutingHeader outing={@outing}/>
  <OutingTabs id={id} is_desk={true}/>
  <Figures outing={@outing}/>
  <Decision desk={@desk}/>
  <div class="halves">
    <Reasoning desk={@desk} waiting={@waiting.size}/>
    if @outing.head_count > 0 and @outing.stage is :open | :confirmed {
      <WhatIf desk={@desk} withdrawing={edit @withdrawing}/>
    }
  </div>
  if not @waiting.is_empty() {
    <WaitingList waiting={@waiting} could_go={@desk.could_go}/>
  }
  <section>
    <h2>"Replies"</h2>
    <RepliesTable
      desk={@desk}
      on.preview={
        @withdrawing = [value]
        Window.focus("what-if")
      }
    />
  </section>
  if @outing.stage is :open and not @desk.yet_to_reply.is_empty() { <YetToReply desk={@desk}/> }
}

// Those who are waiting, each with their number, in order.
fn waiting_list(desk: Desk) -> List<(Int, Respondent)> {
  desk.respondents
    .filter_map(who => if who.place is :waiting(number) { (number, copy who) } else { none })
    .sorted_by(((number, _)) => number)
}

view WaitingList(waiting: List<(Int, Respondent)>, could_go: Int) {
  <section class="waiting-list">
    <hgroup>
      <h2>"Waiting list"</h2>
      <p>"{people(could_go)} could go if seats were no limit."</p>
    </hgroup>
    <ol>
      for (number, who) in waiting key who.id {
        <li>
          "{number}. {who.name}"
          if who.companion is some(companion) {
            <span class="muted">", only with {companion}"</span>
          }
        </li>
      }
    </ol>
  </section>
}

view YetToReply(desk: Desk) {
  live never_replied = desk.yet_to_reply.filter(name => not desk.to_reply_again.has(name))

  <section>
    <h2>"Yet to reply"</h2>
    if not desk.to_reply_again.is_empty() {
      <h3>"Replied for another day"</h3>
      <p class="to-reply-again">{locale.list(desk.to_reply_again)}</p>
      if not @never_replied.is_empty() { <h3>"Never replied"</h3> }
    }
    if not @never_replied.is_empty() { <p class="yet-to-reply">{locale.list(@never_replied)}</p> }
  </section>
}

view Reasoning(desk: Desk, waiting: Int) {
  live yes_count = desk.steps.first()?.head_count else desk.summary.head_count
  live cost = desk.summary.details.cost

  <div class="card stack reasoning">
    <h2>"How the list was worked out"</h2>
    if @yes_count == 0 {
      <p class="muted">"Nobody has said yes yet."</p>
    } else {
      <Steps
        steps={desk.steps}
        head_count={desk.summary.head_count}
        price={desk.summary.price}
        waiting={waiting}
        correction={if desk.steps_cost != @cost { (desk.steps_cost, @cost) } else { none }}
      >
        "{people(@yes_count)} said yes"
      </Steps>
    }
  </div>
}
