// A bus's seats from above, with a color for each family.
import ../console
import ../rules/manifest { seats }

type Use = booked | rescued | kept | spare
data Seat { use: Use, hue: Int = 0, tip: Text }

// Those who booked this bus come first, then those it has picked up, and then those it's going for.
fn seating(bus: Size) -> List<Seat> {
  var all = List<Seat>()
  for id, family in console.trip.manifest.families {
    if family.place != :on_bus(bus) and family.pickup != bus { continue }
    booking = console.bookings[id]
    use: Use = if family.pickup == bus {
      :kept
    } else if booking.bus == bus {
      :booked
    } else {
      :rescued
    }

    all.grow_by(family.size, Seat { use, hue: id * 137 % 360, tip: booking.label() })
  }

  all.grow_by(seats - all.size, Seat { use: :spare, tip: "Spare" })
  all.sorted_by(seat => Int(seat.use))
}

pub view Seats(bus: Size) {
  live aboard = console.trip.manifest.aboard(bus)
  live spare = console.trip.manifest.spare(bus)
  live kept = seats - @aboard - @spare

  <figure>
    <svg viewBox="0 0 320 96" role="img" aria-label="Seats">
      <path class="hull" d="M9 1H295q24 0 24 24V71q0 24-24 24H9q-8 0-8-8V9q0-8 8-8"/>
      <circle class="hull" cx="298" cy="24" r="8"/>
      for number, seat in seating(bus) key number {
        // The rows are filled back and forth, so that a family sits together.
        across = if number / 4 % 2 == 0 { number % 4 } else { 3 - number % 4 }
        <rect
          class="seat {seat.use.name}"
          x={258 - number / 4 * 25}
          y={7 + across * 19 + across / 2 * 9}
          width="20"
          height="16"
          rx="4"
          fill="hsl({seat.hue} 38% 62%)"
          data-tip={seat.tip}
        />
      }
    </svg>
    <figcaption>
      "{@aboard} aboard"
      if @kept > 0 { ", " <span class="pickup">"{@kept} to pick up"</span> }
      if console.trip.is_under_way(bus) { ", {@spare} spare" }
    </figcaption>
  </figure>
}
