import ../share/money { Money }

pub fn day(text: Str) -> time.Date { time.Date.parse(text) else panic("not a date") }

// Scenes start on March 1, 2027, so this is 17 days ahead.
pub fn gardens(cost: Money = 100, seats: Int? = none) -> Details {
  Details {
    title: "Rose gardens",
    day: day("2027-03-18"),
    departure: time.TimeOfDay.parse("08:30") else panic("not a time"),
    meeting_place: "Library steps",
    cost,
    seats: seats.map(count => Seats.of(count) else panic("too many seats")),
  }
}
