// The latest safe departure. It's safe whatever the other buses do, because it allows for every
// stop where the driver has yet to rest being full.
import ./bus { Bus, boarding_minutes, overflow_minutes, rests_at }
import ./driver { max_wheel_minutes }
import ./route { Speed, Stop, leg_minutes, longest_leg, meeting_point }

// The minutes from leaving a stop to reaching the meeting point, if no bay is ever free.
fn longest_from(stop: Stop, at_wheel: Int, speed: Speed, chosen: [Stop]) -> Int {
  require 0 <= at_wheel <= max_wheel_minutes - leg_minutes(stop, speed)
  claim never panics except ["deep recursion"]
  claim terminates
  claim leg_minutes(stop, speed)
    <= result
    <= (meeting_point - stop) * (longest_leg + overflow_minutes)

  if stop == meeting_point { return 0 }
  leg = leg_minutes(stop, speed)
  if rests_at(stop + 1, at_wheel + leg, speed, chosen) {
    leg + overflow_minutes + longest_from(stop + 1, 0, speed, chosen)
  } else {
    leg + longest_from(stop + 1, at_wheel + leg, speed, chosen)
  }
}

// The most minutes that a bus can still need.
pub fn longest_to_go(bus: Bus) -> Int {
  claim never panics except ["deep recursion"]
  claim terminates

  standing = bus.leaves_in + bus.held_for + bus.rest_left
  boarding = bus.pickups.size * boarding_minutes - bus.boarding_for
  at_wheel = bus.at_wheel_on_leaving()
  standing + boarding + longest_from(bus.stop, at_wheel, bus.speed, bus.chosen_rests) - bus.along
}

// The last minute at which a bus that is ready to pull out can do so, and be sure of the escort.
pub fn latest_departure(bus: Bus, escort: Size) -> Int { escort - longest_to_go(bus) }

// This is what "safe" means. A bus that leaves by its latest departure has arrived when the escort
// goes, whichever stops turn out to be full. `free_bays` has an answer for each minute between.
fn makes_escort(start: Bus, departure: Int, escort: Size, free_bays: [Bool]) -> Bool {
  require free_bays.size == escort - departure and not start.is_broken
  claim if departure <= latest_departure(start, escort) { result }

  var bus = start
  for minute, is_bay_free in free_bays {
    // Each minute takes at least one off the most that the bus can need.
    invariant bus.activity() == :arrived or longest_to_go(bus) <= longest_to_go(start) - minute

    bus.tick(is_bay_free)
  }

  bus.activity() == :arrived
}
