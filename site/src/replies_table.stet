// Every reply to an outing, for the secretary to sort.
import fields
import locale
import extra/data_table
import ../../share/money { Money }
import ../../src/desk { Desk, Respondent }
import ../../src/tally { KnockOn, Place }
import ./outing_parts { price_text }

// The table sorts by the order of these.
table Outcome | label: Str      | tone: Literal {
  going       | "Going"         | "success"
  waiting     | "Waiting"       | "hue-1"
  left_out    | "Left out"      | "warning"
  not_counted | "Left the club" | ""
  declined    | "Said no"       | ""
}

Outcome is fields.Fields

data Line {
  id: Text,
  name: Text,
  outcome: Outcome,
  companion: Text?,
  limit: Money?,
  share: Money?,
  others_lost: Int?,
  replied_at: Moment,
}

Line is fields.Fields

fn outcome_of(place: Place) -> Outcome {
  match place {
    :going(_) => :going
    :waiting(_) => :waiting
    :left_out(_) => :left_out
    :not_counted => :not_counted
    :declined | :not_replied | :to_reply_again => :declined
  }
}

fn Line.new(who: Respondent, knock_on: KnockOn?) -> Line {
  Line {
    id: who.id,
    name: who.name,
    outcome: outcome_of(who.place),
    companion: who.companion,
    limit: who.limit,
    share: if who.place is :going(share) { share } else { none },
    others_lost: knock_on?.others_lost,
    replied_at: who.replied_at,
  }
}

// `on.preview` is given the id of a passenger whose withdrawal the secretary wants to see.
pub view RepliesTable(desk: Desk, on.preview: Text) {
  live columns = [
    data_table.column("name", "Name"),
    data_table.column("outcome", "Place", cell_class: "card-top"),
    data_table.column("companion", "Only with"),
    data_table.column("limit", "Limit"),
    data_table.column("share", "Share"),
    data_table.column("replied_at", "Replied", cell_class: "wide-only"),
    data_table.column("others_lost", "If they withdraw", hidden: not @is_to_come),
  ]
  live is_to_come = desk.summary.stage is :open | :confirmed
  live lines = desk.respondents.map(who => Line(who, desk.knock_ons.get(who.id)))
  var query = data_table.Query { page_size: 100 }
  live table = data_table.table(
    @lines,
    line => line.id,
    @columns,
    @query,
    default_sort: "outcome",
    on.query: @query = value,
  )

  <data_table.Table table={@table} label="Replies" empty="Nobody has replied yet.">
    view cell(line, field) {
      match field {
        "outcome" => <span class="badge {line.outcome.tone}">{line.outcome.label}</span>
        "companion" => "{line.companion else "—"}"
        "limit" => "{price_text(line.limit)}"
        "share" => "{price_text(line.share)}"
        "replied_at" => "{locale.moment_date(line.replied_at, :month_and_day)}"
        "others_lost" => if line.others_lost is some(count) {
          <button
            class="link"
            aria-label="What if {line.name} withdraws?"
            on.click={on.preview(line.id)}
          >
            {knock_on_text(count)}
          </button>
        } else {
          "—"
        }
        else => "{line.name}"
      }
    }
  </data_table.Table>
  if @table.page_count > 1 { <data_table.Footer table={@table}/> }
}

table knock_on_text(others_lost: Int) -> Text {
  0    => "Nobody else drops out"
  1    => "1 more drops out"
  else => "{others_lost} more drop out"
}
