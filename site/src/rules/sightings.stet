// For proofs alone. These tie the times in a journey, which the page shows, to where the bus was.
import ./bus { Bus, is_one_minute }
import ./deadline { longest_to_go }
import ./forecast { Departure, Journey }
import ./hours { least_to_go }

// All the buses at each minute, from `start` on.
pub spec data Sightings { start: Int, minutes: List<List<Bus>> }

pub spec fn Sightings.end(self) -> Int { @start + @minutes.size }

pub spec fn Sightings.and_then(self, buses: List<Bus>) -> Sightings {
  Sightings { start: @start, minutes: @minutes + [buses] }
}

pub spec fn Sightings.of(self, id: Int, minute: Int) -> Bus? {
  @minutes.get(minute - @start)?.get(id)
}

pub spec fn Sightings.has_arrived(self, id: Int, minute: Int) -> Bool {
  @of(id, minute) is some(bus) and bus.activity() == :arrived
}

spec fn is_pulling_out(bus: Bus) -> Bool { bus.along == 0 and bus.activity() == :driving }

spec fn has_departure(journey: Journey, stop: Int) -> Bool {
  any visit in journey.visits { visit.stop == stop and visit.departure is not none }
}

spec fn is_departure_of(departure: Departure, bus: Bus, stop: Int, escort: Int) -> Bool {
  bus.stop == stop and is_pulling_out(bus) and departure.latest_safe == escort - longest_to_go(bus)
}

// A journey's arrival is the first minute that its bus was in. It has a departure for just the
// stops that the bus pulled out of, with that minute, and the latest safe time for the bus as it
// was then.
pub spec fn Sightings.bear_out(self, id: Int, journey: Journey, escort: Int) -> Bool {
  (if journey.arrival is some(arrival) { @has_arrived(id, arrival) })
    and (every minute in @start..(journey.arrival else @end()) {
      not @has_arrived(id, minute)
        and if @of(id, minute) is some(bus) and is_pulling_out(bus) {
          has_departure(journey, bus.stop)
        }
    })
    and every visit in journey.visits {
      if visit.departure is some(departure) {
        @of(id, departure.minute) is some(bus)
          and is_departure_of(departure, bus, visit.stop, escort)
      }
    }
}

pub spec fn Sightings.bear_out_all(self, journeys: [Journey], escort: Int) -> Bool {
  (every buses in @minutes { buses.size <= journeys.size })
    and every id, journey in journeys { @bear_out(id, journey, escort) }
}

// Whether nothing but time has changed a bus since some minute.
pub spec fn Sightings.is_left_alone(self, id: Int, since: Int) -> Bool {
  every minute in since + 1..@end() {
    if @of(id, minute - 1) is some(before) {
      @of(id, minute) is some(after) and is_one_minute(before, after)
    }
  }
}

pub proof fn safe_means_on_time(seen: Sightings, id: Int, journey: Journey, escort: Int) {
  require seen.bear_out(id, journey, escort)
  require seen.of(id, seen.end() - 1) is some(last) and not last.is_under_way()
  claim every visit in journey.visits {
    if visit.departure is some(departure)
        and departure.is_safe()
        and seen.is_left_alone(id, departure.minute) {
      journey.is_in_by(escort)
    }
  } by {
    gains_at_least_a_minute(seen, id, visit.departure?.minute else 0, min(escort, seen.end() - 1))
    prove seen.has_arrived(id, min(escort, seen.end() - 1))
  }
}

proof fn gains_at_least_a_minute(seen: Sightings, id: Int, since: Int, now: Int) {
  require seen.is_left_alone(id, since) and since <= now < seen.end()
  decreases now - since
  claim if seen.of(id, since) is some(first) and not first.is_broken {
    seen.of(id, now) is some(bus)
      and not bus.is_broken
      and (bus.activity() == :arrived or longest_to_go(bus) <= longest_to_go(first) - (now - since))
  }

  if now > since { gains_at_least_a_minute(seen, id, since, now - 1) }
}

pub proof fn no_arrival_is_too_soon(
  seen: Sightings,
  id: Int,
  first: Bus,
  journey: Journey,
  escort: Int,
) {
  require seen.bear_out(id, journey, escort)
  require seen.of(id, seen.start) == first and seen.is_left_alone(id, seen.start)
  claim not journey.is_in_by(seen.start + least_to_go(first) - 1)

  if journey.arrival is some(arrival) { gains_no_more_than_a_minute(seen, id, first, arrival) }
}

proof fn gains_no_more_than_a_minute(seen: Sightings, id: Int, first: Bus, now: Int) {
  require seen.of(id, seen.start) == first and seen.is_left_alone(id, seen.start)
  require seen.start <= now < seen.end()
  decreases now - seen.start
  claim seen.of(id, now) is some(bus)
    and least_to_go(bus) >= least_to_go(first) - (now - seen.start)

  if now > seen.start { gains_no_more_than_a_minute(seen, id, first, now - 1) }
}

// What one more sighting does to a journey.
pub spec fn is_noted(before: Journey, after: Journey, bus: Bus, minute: Int, escort: Int) -> Bool {
  opaque
  (if before.arrival is none and bus.activity() == :arrived {
    after.arrival is some(at) and at == minute
  } else {
    after.arrival == before.arrival
  })
    and (if before.arrival is none and is_pulling_out(bus) { has_departure(after, bus.stop) })
    and (every visit in before.visits {
      visit.departure is none or has_departure(after, visit.stop)
    })
    and every visit in after.visits {
      if visit.departure is some(departure) {
        (any earlier in before.visits {
          earlier.stop == visit.stop and earlier.departure == departure
        }) or (departure.minute == minute and is_departure_of(departure, bus, visit.stop, escort))
      }
    }
}

pub spec fn are_noted(
  before: [Journey],
  after: [Journey],
  buses: [Bus],
  minute: Int,
  escort: Int,
) -> Bool {
  after.size == buses.size and every id, bus in buses {
    is_noted(before.get(id) else Journey {}, after[id], bus, minute, escort)
  }
}

pub proof fn notes_are_borne_out(
  seen: Sightings,
  before: [Journey],
  after: [Journey],
  buses: List<Bus>,
  escort: Int,
) {
  require seen.bear_out_all(before, escort) and before.size <= buses.size
  require are_noted(before, after, buses, seen.end(), escort)
  claim seen.and_then(buses).bear_out_all(after, escort)
}
