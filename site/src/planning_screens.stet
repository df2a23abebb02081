// Where the secretary posts an outing, and edits it.
import editing { Draft }
import locale
import router
import ../../src/outing { Details }
import ../../src/account
import ../../src/desk
import ../../src/planning
import ./layout { Field, MemberLayout, MoneyField }

view NewOutingScreen() at "/outings/new" in MemberLayout {
  live is_secretary = await Server.account.is_staff()
  var draft = Draft<Details>.blank()

  <title>"Post an outing"</title>
  <hgroup>
    <h1>"Post an outing"</h1>
    <p>"Every member will be emailed, and asked to reply."</p>
  </hgroup>
  if not @is_secretary {
    <p class="empty">"Only a secretary can post an outing."</p>
    return
  }
  <form
    class="card sheet"
    edits={edit @draft}
    key={1}
    on.submit={
      id = await Server.planning.post(locale.zone_name() else "UTC", form)
      form.reset()
      router.push("/outings/{id}/desk")
    }
  >
    <OutingFields details={edit @draft}/>
    <footer>
      <button class="primary">"Post it"</button>
      <button type="button" on.click={router.push("/")}>"Cancel"</button>
    </footer>
  </form>
}

view EditOutingScreen(id: Text) at "/outings/{id}/edit" in MemberLayout {
  live overview = await Server.desk.overview(id)
  var draft = Draft.of(@overview.summary.details)

  <title>"Edit the outing"</title>
  <hgroup>
    <h1>"Edit the outing"</h1>
    <p>
      "A new day means new replies, and any other change keeps them. Members are emailed if the destination, day, time, meeting place or cost changes."
    </p>
    <p>
      "For a different destination, cancel this outing and post it afresh, so that members are asked again."
    </p>
  </hgroup>
  <form
    class="card sheet"
    edits={edit @draft}
    key={id}
    on.submit={
      await Server.planning.update(id, form)
      router.push("/outings/{id}/desk")
    }
  >
    <OutingFields details={edit @draft}/>
    if @draft.day.value() is some(day) and day != @overview.summary.details.day {
      <p class="alert warning new-day" role="status">
        "Only replies for {locale.date(day, :full)} will count. Members who replied for another day will be asked to reply again."
      </p>
    }
    <footer>
      <button class="primary">"Save the changes"</button>
      <button type="button" on.click={router.push("/outings/{id}/desk")}>"Go back"</button>
    </footer>
  </form>
}

view OutingFields(edit details: Draft<Details>) {
  <Field label="Where are you going?" value={edit @details.title} required/>
  <div>
    <label>
      "About the day (optional)"
      <textarea rows="3" value={edit @details.description}></textarea>
    </label>
  </div>
  <div class="field-pair">
    <Field label="Day" type="date" value={edit @details.day} required/>
    <Field label="The bus leaves at" type="time" value={edit @details.departure} required/>
  </div>
  <Field label="Meeting place" value={edit @details.meeting_place} required/>
  <div class="field-pair">
    <MoneyField label="Cost of the bus" value={edit @details.cost} required/>
    <Field label="Seats on the bus (optional)" inputmode="numeric" value={edit @details.seats}/>
  </div>
  <div class="field-pair">
    <Field label="Ask for replies by (optional)" type="date" value={edit @details.reply_by}/>
  </div>
}
