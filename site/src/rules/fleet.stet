// The buses together. All that they share is the bays at each stop.
import ./bus { Bus }
import ./route

// A bus that has finished taking fans aboard, and the point where they were waiting.
pub data Pickup { bus: Size, point: Int }

pub fn tick(edit buses: [Bus]) -> ignorable List<Pickup> {
  var pickups = List<Pickup>(), pulling_in = List<Size>()
  for id in 0..buses.size {
    if buses[id].is_pulling_in() {
      pulling_in.push(id)
    } else if buses[id].tick(is_bay_free: false) is some(point) {
      pickups.push(Pickup { bus: id, point })
    }
  }

  // These go last, so that they can have a bay that another bus has just left.
  for id in pulling_in {
    is_bay_free = has_free_bay(buses, buses[id].stop + 1)
    buses[id].tick(is_bay_free)
  }

  pickups
}

fn has_free_bay(buses: [Bus], stop: route.Stop) -> Bool {
  buses.count(bus => bus.is_in_bay_at(stop)) < route.bays(stop)
}
