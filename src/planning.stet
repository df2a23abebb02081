// The secretary posts an outing, and edits it.
import calls { Edit }
import tzdata
import zone
import server/backend { Staff, Tx }
import ./access
import ./outbox
import ./outing { Details, Outing }
import ./state { State }

// `zone_name` comes from the secretary's browser, so the club has no time zone to set up.
export mutation post(
  _: Staff,
  edit db: State,
  edit tx: Tx,
  zone_name: Text,
  details: Details,
) -> Text {
  known_zone = if tzdata.load(zone_name) is none { "UTC" } else { zone_name }
  leaves_at = checked_departure(details, known_zone, tx.now)
  id = tx.new_id()
  db.outings.insert(id, Outing { details, zone: known_zone, leaves_at })
  db.next_revision(id)
  outbox.announce(edit db, edit tx, id, :posted, db.member_ids())
  id
}

// The replies stay as they were given. Those for the new day are weighed again at the new cost.
export mutation update(
  staff: Staff,
  edit db: State,
  edit tx: Tx,
  id: Text,
  change: Edit<Details>,
) -> Details {
  // The store's rules would let it change the secretary's own.
  claim identical(db.replies, old db.replies)

  outing = access.outing_to_run(db, staff, id)
  outing.check_is_open(tx.now)
  details = change.over(outing.details)
  if details != outing.details {
    leaves_at = checked_departure(details, outing.zone, tx.now)
    var revised = Outing { ..outing, details, leaves_at }
    if details.day != outing.details.day { revised.first_moved_from = outing.first_day() }
    db.put_outing(id, revised)
  }

  if affects_plans(outing.details, details) {
    outbox.announce(edit db, edit tx, id, :changed, db.member_ids())
  }

  details
}

// Nobody needs an email about a reworded description.
fn affects_plans(was: Details, now: Details) -> Bool {
  was.title != now.title
    or was.day != now.day
    or was.departure != now.departure
    or was.meeting_place != now.meeting_place
    or was.cost != now.cost
}

// Returns when the bus leaves, or refuses dates that make no sense.
fn checked_departure(details: Details, zone_name: Str, now: Moment) -> Moment {
  clocks = tzdata.load(zone_name) else zone.Zone.new_utc()
  leaves_at = match clocks.to_moment(zone.LocalTime {
    date: details.day,
    time: details.departure,
  }) {
    :unique(moment) | :ambiguous(_, moment) | :skipped(_, moment) => moment
  }

  if leaves_at <= now {
    fail calls.invalid("That day and time have already passed.", field: "day")
  }

  if details.reply_by is some(last_day) and last_day > details.day {
    fail calls.invalid("Ask for replies by the day of the outing, or sooner.", field: "reply_by")
  }

  leaves_at
}
