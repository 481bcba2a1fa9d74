// What becomes of each bus, read off a run of the caravan minute by minute.
import ./bus { Bus }
import ./deadline { latest_departure }
import ./fleet
import ./route { Stop, meeting_point }

pub type Rest = no_rest | in_bay | overflow

pub data Departure { minute: Int, latest_safe: Int }

pub fn Departure.is_safe(self) -> Bool { @minute <= @latest_safe }

// A bus's time at one stop. If it drives straight past, it leaves in the minute that it arrives.
pub data Visit {
  stop: Stop,
  arrives: Int,
  departure: Departure? = none,  // This is none if it breaks down here, or at the meeting point.
  rest: Rest = :no_rest,
  rest_ends: Int = 0,
}

// One bus's trip. It has no arrival if the bus breaks down.
pub data Journey { visits: List<Visit> = [], arrival: Int? = none }

pub fn Journey.visit(self, stop: Stop) -> Visit? {
  @visits.first_where(visit => visit.stop == stop)
}

pub fn Journey.minutes_late(self, escort: Int) -> Int { max(0, (@arrival else escort) - escort) }

pub fn Journey.overflows(self) -> Int { @visits.count(visit => visit.rest == :overflow) }

fn Journey.observe(edit self, bus: Bus, minute: Int, escort: Size) {
  if bus.along > 0 or @arrival is not none { return }
  if @visits.last()?.stop != bus.stop { @visits.push(Visit { stop: bus.stop, arrives: minute }) }

  edit visit = @visits[@visits.size - 1]
  match bus.activity() {
    :arrived => @arrival = minute
    :driving => visit.departure = Departure { minute, latest_safe: latest_departure(bus, escort) }
    :broken => {}
    else => if bus.rest_left > 0 {
      visit.rest = if bus.has_bay { :in_bay } else { :overflow }
      visit.rest_ends = minute + 1
    }
  }
}

// Adds one minute to each bus's journey. A relief bus gets a journey when it's first seen.
pub fn observe(edit journeys: List<Journey>, buses: [Bus], minute: Int, escort: Size) {
  for id, bus in buses {
    if id == journeys.size { journeys.push(Journey {}) }
    journeys[id].observe(bus, minute, escort)
  }
}

// The rest of each journey, if nothing else happens after `now`.
pub fn look_ahead(take buses: List<Bus>, now: Int, escort: Size) -> List<Journey> {
  var journeys = List<Journey>(), minute = now
  loop {
    observe(edit journeys, buses, minute, escort)
    if not buses.any(bus => bus.is_under_way()) { return journeys }
    fleet.tick(edit buses)
    minute += 1
  }
}
