// What goes on the captains' sheets at one minute. Families are given by their place in the
// manifest.
import ./forecast { Rest, Visit }
import ./manifest { Family, Place }
import ./rehearsal { Night }
import ./rides { Ride }
import ./route { Stop, meeting_point, origin }

// A stop that a bus has yet to leave.
pub type Call {
  pub readonly stop: Stop,
  pub readonly leaves: Int,
  pub readonly latest_safe: Int?,  // This is none if the rest comes first.
  pub readonly rest: Rest,
  pub readonly rest_ends: Int,
}
  // A captain who leaves at the latest safe departure cuts no rest short.
  claim if @rest != :no_rest and @latest_safe is some(minute) { minute >= @rest_ends }

pub data BusSheet { aboard: List<Size>, ahead: List<Call>, pickups: List<Ride> }

// There's a sheet for each bus, and a list of the families standing at each stop.
pub data Sheets { buses: List<BusSheet>, standing: List<List<Size>> }

spec fn Sheets.listed_at(self, place: Place) -> List<Size> {
  match place {
    :on_bus(bus) => @buses.get(bus)?.aboard else []
    :at_stop(stop) => @standing.get(stop) else []
  }
}

pub fn draw_up(night: Night, now: Int) -> Sheets {
  claim result.buses.size == night.at(now).buses.size and result.standing.size == meeting_point + 1

  // Each family is listed once where it is, and nowhere else.
  claim every id, family in night.at(now).manifest.families {
    every place: Place {
      result.listed_at(place).count_of(id) == if place == family.place { 1 } else { 0 }
    }
  }

  trip = night.at(now)
  families = trip.manifest.families
  coming = rides.coming(night, now)
  Sheets {
    buses: List.filled_by(trip.buses.size, bus => BusSheet {
      aboard: families_at(families, :on_bus(bus)),
      ahead: night.journeys[bus].visits.filter_map(visit => call_ahead(visit, now)),
      pickups: coming.filter(ride => ride.bus == bus),
    }),
    standing: List.filled_by(meeting_point + 1, stop => families_at(families, :at_stop(stop))),
  }
}

fn call_ahead(visit: Visit, now: Int) -> Call? {
  departure = try visit.departure
  if departure.minute < now { return none }
  is_cut_short = visit.rest != :no_rest and departure.latest_safe < visit.rest_ends
  Call {
    stop: visit.stop,
    leaves: departure.minute,
    latest_safe: if is_cut_short { none } else { departure.latest_safe },
    rest: visit.rest,
    rest_ends: visit.rest_ends,
  }
}

fn families_at(families: [Family], place: Place) -> List<Size> {
  claim every id, family in families {
    result.count_of(id) == if family.place == place { 1 } else { 0 }
  }

  var found = List<Size>()
  for id, family in families {
    invariant every other, its in families {
      found.count_of(other) == if other < id and its.place == place { 1 } else { 0 }
    }

    if family.place == place { found.push(id) }
  }

  found
}
