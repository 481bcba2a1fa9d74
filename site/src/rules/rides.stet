// The pickups that are arranged and have yet to happen.
import ./rehearsal { Night }

// The families that one bus takes from one point.
pub data Ride { bus: Size, point: Int, aboard_by: Int, families: List<Size> = [], fans: Int = 0 }

// The soonest comes first.
pub fn coming(night: Night, now: Int) -> List<Ride> {
  trip = night.at(now)
  var rides = Map<(Size, Int), Ride>()
  for id, family in trip.manifest.families {
    bus = family.pickup else continue
    point = trip.point_of(family)
    aboard_by = end_of_wait(night, id, now)
    edit ride = rides.get_or_insert((bus, point), Ride { bus, point, aboard_by })
    ride.families.push(id)
    ride.fans += family.size
  }

  rides.values().sorted_by(ride => (ride.aboard_by, ride.bus))
}

fn end_of_wait(night: Night, family: Size, now: Int) -> Int {
  waited = night.minutes[now..].find_where(trip => trip.manifest.families[family].pickup is none)
  now + (waited else panic("a bus never came for its pickup"))
}
