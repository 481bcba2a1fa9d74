// What becomes of each bus, read off a run of the caravan minute by minute.
import ./bus { Bus }
import ./deadline { latest_departure }
import ./fleet
import ./hours { least_to_go }
import ./route { Stop, meeting_point }
import ./sightings { Sightings }

pub type Rest = no_rest | in_bay | overflow

pub data Departure { minute: Int, latest_safe: Int }

pub fn Departure.is_safe(self) -> Bool { @minute <= @latest_safe }

// A bus's time at one stop. If it drives straight past, it leaves in the minute that it arrives.
pub data Visit {
  stop: Stop,
  arrives: Int,
  departure: Departure? = none,  // This is none if it breaks down here, or at the meeting point.
  rest: Rest = :no_rest,
  rest_ends: Int = 0,
}

// One bus's trip. It has no arrival if the bus breaks down.
pub data Journey { visits: List<Visit> = [], arrival: Int? = none }

pub fn Journey.visit(self, stop: Stop) -> Visit? {
  @visits.first_where(visit => visit.stop == stop)
}

pub fn Journey.minutes_late(self, escort: Int) -> Int { max(0, (@arrival else escort) - escort) }

pub spec fn Journey.is_in_by(self, minute: Int) -> Bool {
  @arrival is some(arrival) and arrival <= minute
}

pub fn Journey.overflows(self) -> Int { @visits.count(visit => visit.rest == :overflow) }

// How both searches count the fans who would miss the escort. `Outcome` counts them its own way,
// family by family, so that the tests can check one against the other.
pub fn fans_late(journeys: [Journey], escort: Int, load_of: fn(Size) -> Int) -> Int {
  var late = 0
  for bus, journey in journeys {
    if journey.minutes_late(escort) > 0 { late += load_of(bus) }
  }

  late
}

fn Journey.observe(edit self, bus: Bus, minute: Int, escort: Size) {
  claim sightings.is_noted(old self, self, bus, minute, escort)

  if bus.along > 0 or @arrival is not none { return }
  if @visits.last()?.stop != bus.stop { @visits.push(Visit { stop: bus.stop, arrives: minute }) }

  edit visit = @visits[@visits.size - 1]
  match bus.activity() {
    :arrived => @arrival = minute
    :driving => visit.departure = Departure { minute, latest_safe: latest_departure(bus, escort) }
    :broken => {}
    else => if bus.rest_left > 0 {
      visit.rest = if bus.has_bay { :in_bay } else { :overflow }
      visit.rest_ends = minute + 1
    }
  }
}

// Adds one minute to each bus's journey. A relief bus gets a journey when it's first seen.
pub fn observe(edit journeys: List<Journey>, buses: [Bus], minute: Int, escort: Size) {
  proved require journeys.size <= buses.size
  claim sightings.are_noted(old journeys, journeys, buses, minute, escort)

  for id, bus in buses {
    invariant journeys.size == max(id, old journeys.size)
    invariant every other in id..journeys.size { journeys[other] == (old journeys)[other] }

    if id == journeys.size { journeys.push(Journey {}) }
    journeys[id].observe(bus, minute, escort)
  }
}

// The rest of each journey, if nothing else happens after `now`.
pub fn look_ahead(take buses: List<Bus>, now: Int, escort: Size) -> List<Journey> {
  claim result.size == old buses.size

  // Both searches time their plans here, so neither can gain by leaving out a rest.
  claim every id, bus in old buses { not result[id].is_in_by(now + least_to_go(bus) - 1) }

  // A bus whose departure is called safe makes the escort.
  claim every journey in result {
    every visit in journey.visits {
      if visit.departure is some(departure) and departure.is_safe() { journey.is_in_by(escort) }
    }
  }

  var journeys = List<Journey>(), minute = now
  spec var seen = Sightings { start: now, minutes: [] }
  loop {
    invariant seen.start == now
      and seen.end() == minute
      and journeys.size <= buses.size
      and buses.size == old buses.size
    invariant seen.and_then(buses).minutes[0] == old buses
    invariant every id in 0..buses.size { seen.and_then(buses).is_left_alone(id, now) }

    // The journeys so far are true to where the buses have been.
    invariant seen.bear_out_all(journeys, escort)

    spec earlier = journeys
    observe(edit journeys, buses, minute, escort)
    proof sightings.notes_are_borne_out(seen, earlier, journeys, buses, escort)
    spec seen = seen.and_then(buses)
    if not buses.any(bus => bus.is_under_way()) { break }
    fleet.tick(edit buses)
    minute += 1
  }

  prove every id, bus in old buses { not journeys[id].is_in_by(now + least_to_go(bus) - 1) } by {
    sightings.no_arrival_is_too_soon(seen, id, bus, journeys[id], escort)
  }

  prove every id, journey in journeys {
    every visit in journey.visits {
      if visit.departure is some(departure) and departure.is_safe() { journey.is_in_by(escort) }
    }
  } by {
    sightings.safe_means_on_time(seen, id, journey, escort)
  }

  journeys
}
