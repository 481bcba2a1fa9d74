// How the page writes times, places, buses and families.
import ./rules/bus { Bus }
import ./rules/club { Booking }
import ./rules/route

// The time on a clock, from the minutes since some midnight.
pub fn clock(minutes: Int) -> Text {
  today = minutes.floor_mod(24 * 60)
  "{(today / 60).zero_pad(2)}:{(today % 60).zero_pad(2)}"
}

pub fn span(minutes: Int) -> Text {
  if minutes < 60 { "{minutes} min" } else { "{minutes / 60} h {(minutes % 60).zero_pad(2)}" }
}

pub fn bus(id: Int) -> Text { "Bus {id + 1}" }

pub fn marked_bus(id: Int) -> Text {
  if club.is_relief(id) { "{bus(id)} (relief)" } else { bus(id) }
}

// A captain's sheet gives the size of every family that's picked up, even a lone fan's.
pub fn family_and_size(booking: Booking) -> Text { "{booking.label()} ({booking.members.size})" }

// The rescue panel leaves a lone fan's out.
pub fn family_and_size_unless_alone(booking: Booking) -> Text {
  if booking.members.size == 1 { booking.label() } else { family_and_size(booking) }
}

// A point on the road is a town if there's a stop there, and otherwise the nearest kilometer post.
pub fn point(position: Int) -> Text {
  stop = route.stop_before(position)
  if route.position(stop) == position { return route.name(stop) }
  "km {(position + route.steps_per_km / 2) / route.steps_per_km}"
}

pub fn list(items: [Text]) -> Text {
  if items.size < 2 { return items.join("") }
  "{items[..items.size - 1].join(", ")} and {items[items.size - 1]}"
}

pub fn status(coach: Bus) -> Text {
  here = point(coach.position())
  match coach.activity() {
    :waiting => "Waiting to leave {here}"
    :driving if coach.along == 0 => "Leaving {here}"
    :driving => "At {here}, heading for {route.name(coach.stop + 1)}"
    :resting => "Resting at {here}, {span(coach.rest_left)} to go"
    :overflowing => "No bay at {here}, {span(coach.rest_left)} to go"
    :boarding => "Picking up stranded fans"
    :held => "Held up at {here}, {span(coach.held_for)} to go"
    :broken => "Broken down at {here}"
    :arrived => "At the meeting point"
  }
}

expect [clock(-1), clock(0), clock(32 * 60 + 5)] == ["23:59", "00:00", "08:05"]
expect [span(59), span(60), span(125)] == ["59 min", "1 h 00", "2 h 05"]
expect [point(95 * 60), point(100 * 60 + 30)] == ["Itaguara", "km 101"]
expect [list([]), list(["a"]), list(["a", "b", "c"])] == ["", "a", "a, b and c"]
