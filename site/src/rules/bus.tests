// At 60 km/h a kilometer takes a minute, so these times can be read off the route.

// Returns the minutes that the rest of the trip takes, and the stops where the driver rests.
fn finish(take bus: Bus, is_bay_free: Bool = true) -> (Int, List<Text>) {
  var minutes = 0, rests = List<Text>()
  while bus.is_under_way() {
    bus.tick(is_bay_free)
    minutes += 1
    if bus.rest_left == 1 { rests.push(route.name(bus.stop)) }
  }

  (minutes, rests)
}

test "with no plan, a driver rests at the last stop within four hours" {
  expect finish(Bus(60)) == (560 + 2 * 30, ["Perdões", "Pouso Alegre"])
}

test "a stop that overflows takes an hour" {
  expect finish(Bus(60), is_bay_free: false).0 == 560 + 2 * 60
}

test "a plan with too few rests gets the ones that it lacks" {
  var bus = Bus(60)
  bus.choose_rests([1])
  expect finish(bus).1 == ["Itaguara", "Três Corações", "Extrema"]
}

test "a driver may drive exactly four hours, and no more" {
  expect not rests_at(3, 155, 60, [])
  expect rests_at(3, 156, 60, [])
}

test "in its first four and a half hours, a bus drives for four" {
  var bus = Bus(60)
  for _ in 0..270 { bus.tick(true) }
  expect bus.position() == 240 * route.steps_per_km
}

test "a late start, a hold and a pickup add their minutes, and none counts as a rest" {
  var bus = Bus(60, leaves_in: 5)
  for _ in 0..105 { bus.tick(true) }
  bus.hold(45)
  bus.add_pickup(120 * route.steps_per_km)
  bus.add_pickup(120 * route.steps_per_km)
  expect finish(bus) == (460 + 45 + 8 + 2 * 30, ["Perdões", "Pouso Alegre"])
}

test "a broken bus stays where it is" {
  var bus = Bus(60)
  bus.tick(true)
  bus.break_down()
  bus.tick(true)
  expect bus.position() == route.steps_per_km and bus.activity() == :broken
}
