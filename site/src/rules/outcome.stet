// How a night ends, in the few figures that an organizer asks for.
import ./rehearsal { Night }

pub data Outcome {
  fans_on_time: Int = 0,
  fans_late: Int = 0,
  fans_stranded: Int = 0,
  late_buses: List<Size> = [],
  overflows: Int,
  first_arrival: Int?,
  last_arrival: Int?,
}

pub fn Outcome.new(night: Night, escort: Int) -> Outcome {
  arrivals = night.journeys.filter_map(journey => journey.arrival)
  var outcome = Outcome {
    overflows: night.journeys.sum(journey => journey.overflows()),
    first_arrival: arrivals.min(),
    last_arrival: arrivals.max(),
  }

  for bus, journey in night.journeys {
    if journey.minutes_late(escort) > 0 { outcome.late_buses.push(bus) }
  }

  ending = night.at(night.last_minute())
  for family in ending.manifest.families {
    if ending.is_stranded(family) {
      outcome.fans_stranded += family.size
    } else if family.place is :on_bus(bus) and outcome.late_buses.has(bus) {
      outcome.fans_late += family.size
    } else {
      outcome.fans_on_time += family.size
    }
  }

  outcome
}

// The minutes between the first bus and the last at the meeting point.
pub fn Outcome.spread(self) -> Int? { try @last_arrival - try @first_arrival }
