// The buses together. All that they share is the bays at each stop.
import ./bus { Bus }
import ./route { Stop }

// A bus that has finished taking fans aboard, and the point where they were waiting.
pub data Pickup { bus: Size, point: Int }

// A bus has its bay until its rest ends or it breaks down. This doesn't call `Bus.is_in_bay_at`, so
// that a slip there can't change the claims too.
pub spec fn bays_taken(buses: [Bus], stop: Stop) -> Int {
  buses.count(bus => bus.stop == stop and bus.rest_left > 0 and bus.has_bay and not bus.is_broken)
}

pub spec fn fits_the_bays(buses: [Bus]) -> Bool {
  every stop: Stop { bays_taken(buses, stop) <= route.bays(stop) }
}

// A bus is only turned away from a stop whose bays are all taken.
spec fn overflows_only_when_full(before: [Bus], after: [Bus]) -> Bool {
  after.size == before.size and every id, bus in after {
    if bus.stop != before[id].stop and bus.rest_left > 0 and not bus.has_bay {
      bays_taken(after, bus.stop) >= route.bays(bus.stop)
    }
  }
}

pub fn tick(edit buses: [Bus]) -> ignorable List<Pickup> {
  claim if fits_the_bays(old buses) { fits_the_bays(buses) }
  claim overflows_only_when_full(old buses, buses)

  var pickups = List<Pickup>(), pulling_in = List<Size>()
  for id in 0..buses.size {
    invariant every other, bus in buses { bus.stop == (old buses)[other].stop }
    invariant every other in pulling_in { other < id and buses[other].is_pulling_in() }
    invariant every later in 0..pulling_in.size {
      every earlier in 0..later { pulling_in[earlier] < pulling_in[later] }
    }

    if buses[id].is_pulling_in() {
      pulling_in.push(id)
    } else if buses[id].tick(is_bay_free: false) is some(point) {
      pickups.push(Pickup { bus: id, point })
    }
  }

  // These go last, so that they can have a bay that another bus has just left.
  for done, id in pulling_in {
    invariant every turn in done..pulling_in.size { buses[pulling_in[turn]].is_pulling_in() }
    invariant overflows_only_when_full(old buses, buses)

    pull_in(edit buses, id)
  }

  pickups
}

fn pull_in(edit buses: [Bus], id: Size) {
  proved require id < buses.size and buses[id].is_pulling_in()
  claim buses == (old buses).with_item_at(id, buses[id])
  claim every stop: Stop { bays_taken(buses, stop) >= bays_taken(old buses, stop) }
  claim if fits_the_bays(old buses) { fits_the_bays(buses) }
  claim if buses[id].rest_left > 0 and not buses[id].has_bay {
    bays_taken(buses, buses[id].stop) >= route.bays(buses[id].stop)
  }

  is_bay_free = has_free_bay(buses, buses[id].stop + 1)
  buses[id].tick(is_bay_free)
}

fn has_free_bay(buses: [Bus], stop: Stop) -> Bool {
  buses.count(bus => bus.is_in_bay_at(stop)) < route.bays(stop)
}
