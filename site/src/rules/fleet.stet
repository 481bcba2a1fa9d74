// The buses together. All that they share is the bays at each stop.
import ./bus { Bus, is_one_minute }
import ./route { Stop }

// A bus that has finished taking fans aboard, and the point where they were waiting.
pub data Pickup { bus: Size, point: Int }

pub fn tick(edit buses: [Bus]) -> ignorable List<Pickup> {
  claim every id, bus in buses { is_one_minute((old buses)[id], bus) }
  claim if fits_the_bays(old buses) { fits_the_bays(buses) }
  claim overflows_only_when_full(old buses, buses)
  claim are_the_pickups_made(old buses, buses, result)

  is_pulling_in = buses.map(bus => bus.is_pulling_in())
  var pickups = List<Pickup>()
  for id in 0..buses.size {
    invariant every other, bus in old buses {
      if other < id and not is_pulling_in[other] {
        is_one_minute(bus, buses[other])
      } else {
        buses[other] == bus
      }
    }

    invariant every other, bus in old buses { buses[other].stop == bus.stop }
    invariant if fits_the_bays(old buses) { fits_the_bays(buses) }
    invariant are_the_pickups_made(old buses, buses, pickups)
    invariant every pickup in pickups { pickup.bus < id and not is_pulling_in[pickup.bus] }

    if is_pulling_in[id] { continue }
    if buses[id].tick(is_bay_free: false) is some(point) { pickups.push(Pickup { bus: id, point }) }
  }

  // These go last, so that they can have a bay that another bus has just left.
  for id in 0..buses.size {
    invariant every other, bus in old buses {
      if other < id or not is_pulling_in[other] {
        is_one_minute(bus, buses[other])
      } else {
        buses[other] == bus
      }
    }

    invariant if fits_the_bays(old buses) { fits_the_bays(buses) }
    invariant overflows_only_when_full(old buses, buses)
    invariant are_the_pickups_made(old buses, buses, pickups)

    if is_pulling_in[id] { pull_in(edit buses, id) }
  }

  pickups
}

fn pull_in(edit buses: [Bus], id: Size) {
  proved require id < buses.size and buses[id].is_pulling_in()
  claim buses == (old buses).with_item_at(id, buses[id])
  claim is_one_minute(old buses[id], buses[id]) and buses[id].pickups == old buses[id].pickups
  claim every stop: Stop { bays_taken(buses, stop) >= bays_taken(old buses, stop) }
  claim if fits_the_bays(old buses) { fits_the_bays(buses) }
  claim if buses[id].rest_left > 0 and not buses[id].has_bay {
    bays_taken(buses, buses[id].stop) >= route.bays(buses[id].stop)
  }

  is_bay_free = has_free_bay(buses, buses[id].stop + 1)
  buses[id].tick(is_bay_free)
}

fn has_free_bay(buses: [Bus], stop: Stop) -> Bool {
  buses.count(bus => bus.is_in_bay_at(stop)) < route.bays(stop)
}

// A bus has its bay until its rest ends or it breaks down. This doesn't call `Bus.is_in_bay_at`, so
// that a slip there can't change the claims too.
pub spec fn bays_taken(buses: [Bus], stop: Stop) -> Int {
  buses.count(bus => bus.stop == stop and bus.rest_left > 0 and bus.has_bay and not bus.is_broken)
}

pub spec fn fits_the_bays(buses: [Bus]) -> Bool {
  every stop: Stop { bays_taken(buses, stop) <= route.bays(stop) }
}

// A bus is only turned away from a stop whose bays are all taken.
pub spec fn overflows_only_when_full(before: [Bus], after: [Bus]) -> Bool {
  after.size == before.size and every id, bus in after {
    if bus.stop != before[id].stop and bus.rest_left > 0 and not bus.has_bay {
      bays_taken(after, bus.stop) >= route.bays(bus.stop)
    }
  }
}

// Each of these buses is beside its fans, and every other pickup is still to come.
spec fn are_the_pickups_made(before: [Bus], after: [Bus], made: [Pickup]) -> Bool {
  after.size == before.size
    and (every pickup in made {
      pickup.bus < after.size and after[pickup.bus].is_beside(pickup.point)
    })
    and every id, bus in after {
      every point in before[id].pickups {
        bus.pickups.has(point) or made.has(Pickup { bus: id, point })
      }
    }
}
