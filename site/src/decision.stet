// The buttons with which the secretary confirms, reopens or cancels an outing, or corrects its
// cost.
import calls
import icons { Icon }
import widgets/dialog
import ../../share/money { dollars }
import ../../src/deciding
import ../../src/desk { Desk }
import ../../src/outings { Summary }
import ./correction { CorrectionDialog }
import ./outing_parts { Banner, people, price_text }

pub view Decision(desk: Desk) {
  live outing = desk.summary

  // If a reply arrives while she's reading, this stops her next press and tells her so.
  live decision = calls.deciding_on(desk.proposal)
  var is_correcting = false

  fn confirm() {
    is_sure = await dialog.confirm(
      "Confirm {people(@outing.head_count)} at {price_text(@outing.price)} each?",
      detail: "Replies will close, and everyone who said yes will be emailed. You can reopen the list until the bus leaves.",
      accept: "Yes, confirm",
      decline: "Not yet",
    )

    if is_sure { await Server.deciding.confirm(@decision.seen) }
  }

  fn reopen() {
    is_sure = await dialog.confirm(
      "Reopen this outing?",
      detail: "Nobody will have a confirmed place until you confirm again, and the price may change.",
      accept: "Yes, reopen",
      decline: "Leave it",
    )

    if is_sure { await Server.deciding.reopen(@decision.seen) }
  }

  fn cancel() {
    is_sure = await dialog.confirm(
      "Cancel {@outing.details.title}?",
      detail: "Every member will be emailed. This can't be undone.",
      accept: "Yes, cancel it",
      decline: "Keep it",
      is_destructive: true,
    )

    if is_sure { await Server.deciding.cancel(@decision.seen) }
  }

  <div class="decision">
    <Advice outing={@outing}/>
    <div class="row">
      if @outing.stage is :open {
        <button class="primary" disabled={hold_up(@outing) is not none} on.click={await confirm()}>
          <Icon name={icons.check}/>"Confirm the list"
        </button>
        <a class="button" href="/outings/{@outing.id}/edit"><Icon name={icons.pencil}/>"Edit"</a>
      }
      if @outing.stage is :confirmed | :over {
        <a class="button primary" href="/outings/{@outing.id}/passengers">
          <Icon name={icons.clipboard_list}/>"Passenger list"
        </a>
      }
      if @outing.stage is :confirmed {
        <button on.click={@is_correcting = true}>"Correct the cost"</button>
        <button on.click={await reopen()}>"Reopen"</button>
      }
      if @outing.stage is :open | :confirmed {
        <button class="ghost" on.click={await cancel()}>"Cancel the outing"</button>
      }
    </div>
  </div>
  if @is_correcting {
    <CorrectionDialog
      outing={@outing}
      on.agree={
        await Server.deciding.correct_cost(@decision.seen, value)
        @is_correcting = false
      }
      on.close={@is_correcting = false}
    />
  }
}

view Advice(outing: Summary) {
  match outing.stage {
    :open => if hold_up(outing) is some(why) {
      <Banner class="warning" icon={icons.hourglass} title="Not ready to confirm">{why}</Banner>
    } else {
      <Banner icon={icons.list_checks} title="Ready when you are">
        "Everyone on the list has their conditions met."
      </Banner>
    }
    :confirmed | :over => <Banner
      class="success"
      icon={icons.badge_check}
      title="The list is confirmed"
    >
      "The shares add up to {dollars(outing.details.cost)}, and replies are closed."
    </Banner>
    :canceled => <Banner class="danger" icon={icons.ban} title="This outing is canceled">
      "The replies below are as they stood then."
    </Banner>
    :lapsed => <Banner icon={icons.clock} title="This outing was never confirmed">
      "Its time has passed."
    </Banner>
  }
}

// Says why the server would refuse to confirm.
fn hold_up(outing: Summary) -> Text? {
  if outing.head_count == 0 { "Nobody can go yet." } else { none }
}
