import ./bus { Activity }

// Buses at 60 km/h reach the three bays of Perdões 215 minutes after they leave.
fn activities_at(minute: Int, departures: [Size]) -> List<Activity> {
  var buses = departures.map(leaves_in => Bus(60, leaves_in))
  for _ in 0..minute { tick(edit buses) }
  buses.map(bus => bus.activity())
}

test "bays go to the buses that come first" {
  expect activities_at(220, [3, 0, 1, 2]) == [:overflowing, :resting, :resting, :resting]
  expect activities_at(220, [0, 0, 0, 0]) == [:resting, :resting, :resting, :overflowing]
}

test "a bay is free again in the minute that a rest ends" {
  expect activities_at(245, [30, 0, 0, 0])[0] == :resting
  expect activities_at(245, [29, 0, 0, 0])[0] == :overflowing
}

test "no stop has more buses in bays than it has bays" (departures: List<u8>) {
  var buses = departures.map(leaves_in => Bus(70, leaves_in % 40))
  while buses.any(bus => bus.is_under_way()) {
    tick(edit buses)
    for stop in [3, 7] {
      expect buses.count(bus => bus.is_in_bay_at(stop)) <= route.bays(stop)
    }
  }
}

test "a bus that breaks down while resting gives up its bay" {
  departures: List<Size> = [0, 0, 0, 0, 10]
  var buses = departures.map(leaves_in => Bus(60, leaves_in))
  for _ in 0..220 { tick(edit buses) }
  for id in [0, 3] { buses[id].break_down() }
  for _ in 0..5 { tick(edit buses) }
  expect buses.map(bus => bus.is_in_bay_at(3)) == [false, true, true, false, true]
  expect not buses.any(bus => bus.is_overflowing_at(3))
}
