// The bus from above, with a seat filled in for each person who is going.
import ../../share/money { Money, dollars }

const seats_across = 4
const seat_pitch = 28

pub view BusDrawing(seats: Int, head_count: Int, cost: Money) {
  live length = seats.ceil_div(seats_across) * seat_pitch + 60

  <figure class="bus">
    <svg viewBox="0 0 {@length} 116" aria-hidden="true">
      for x in [26, @length - 70] {
        <rect class="wheel" x={x} y="0" width="26" height="116" rx="4"/>
      }
      <rect class="body" x="1" y="4" width={@length - 2} height="108" rx="16"/>
      <rect class="windshield" x={@length - 22} y="16" width="11" height="84" rx="5"/>
      for seat in 0..seats {
        across = seat % seats_across
        aisle = if across >= 2 { 12 } else { 0 }
        <rect
          class="seat"
          class.taken={seat < head_count}
          x={@length - 56 - seat / seats_across * seat_pitch}
          y={13 + across * 20 + aisle}
          width="20"
          height="17"
          rx="5"
        />
      }
    </svg>
    <figcaption>
      {caption(seats, head_count)}
      if head_count < seats { ". {dollars(cost.div(seats, :up))} each if it fills." }
    </figcaption>
  </figure>
}

fn caption(seats: Int, head_count: Int) -> Text {
  if head_count == seats { return "The bus is full" }
  "{seats - head_count} of {seats.with_noun("seat", "seats")} free"
}
