// How a night ends, in the few figures that an organizer asks for.
import ./lists { positions }
import ./manifest { Family }
import ./rehearsal { Night }
import ./trip { is_stuck }

pub data Outcome {
  fans_on_time: Int = 0,
  fans_late: Int = 0,
  fans_stranded: Int = 0,
  used_buses: List<Size>,  // The buses that don't end the night empty. Only their times count.
  late_buses: List<Size> = [],
  overflows: Int,
  first_arrival: Int?,
  last_arrival: Int?,
}

// The fans on a working bus that is in by the escort.
spec fn fans_in_by(families: [Family], night: Night, escort: Int) -> Int {
  families.sum(family => {
    is_in = family.place is :on_bus(bus)
      and night.journeys.get(bus) is some(journey)
      and journey.is_in_by(escort)
    if is_in and not is_stuck(night.ending().buses, family.place) { Int(family.size) } else { 0 }
  })
}

spec fn fans_stuck(families: [Family], night: Night) -> Int {
  families.sum(family => if is_stuck(night.ending().buses, family.place) {
    Int(family.size)
  } else {
    0
  })
}

// Each fan is counted once, and under the right heading.
spec fn Outcome.counts(self, families: [Family], night: Night, escort: Int) -> Bool {
  @fans_on_time == fans_in_by(families, night, escort)
    and @fans_stranded == fans_stuck(families, night)
    and @fans_on_time + @fans_stranded + @fans_late == families.sum(family => Int(family.size))
}

pub fn Outcome.new(night: Night, escort: Int) -> Outcome {
  claim result.counts(night.ending().manifest.families, night, escort)

  // A bus is only called late if somebody is on it.
  claim every bus in result.late_buses {
    any family in night.ending().manifest.families { family.place == :on_bus(bus) }
  }

  ending = night.ending()
  used_buses = positions(night.journeys.size)
    .filter(bus => ending.manifest.families.any(family => family.place == :on_bus(bus)))
  arrivals = used_buses.filter_map(bus => night.journeys[bus].arrival)
  var outcome = Outcome {
    used_buses,
    overflows: night.journeys.sum(journey => journey.overflows()),
    first_arrival: arrivals.min(),
    last_arrival: arrivals.max(),
  }

  for bus, journey in night.journeys {
    invariant every other, its in night.journeys {
      outcome.late_buses.has(other)
        == (other < bus
          and used_buses.has(other)
          and its.arrival is some(arrival)
          and arrival > escort)
    }

    if used_buses.has(bus) and journey.minutes_late(escort) > 0 { outcome.late_buses.push(bus) }
  }

  for done, family in ending.manifest.families {
    invariant outcome.counts(ending.manifest.families[..done], night, escort)

    if ending.is_stranded(family) {
      outcome.fans_stranded += family.size
    } else if family.place is :on_bus(bus) and outcome.late_buses.has(bus) {
      outcome.fans_late += family.size
    } else {
      outcome.fans_on_time += family.size
    }
  }

  outcome
}

// The minutes between the first bus and the last at the meeting point.
pub fn Outcome.spread(self) -> Int? { try @last_arrival - try @first_arrival }
