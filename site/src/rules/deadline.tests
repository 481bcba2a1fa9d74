type Minutes = Int where 0 <= it < 370
type Kilometer = Int where 0 <= it <= 560

test "the latest departure allows an hour for each rest ahead" {
  expect latest_departure(Bus(60), 700) == 700 - 560 - 2 * 60
}

test "with every stop full, it makes the escort and a minute later doesn't" (
  speed: Speed,
  rests: List<Stop>,
  pickups: List<Kilometer>,
  so_far: Minutes,
) {
  var bus = Bus(speed)
  bus.choose_rests(rests)
  for km in pickups { bus.add_pickup(km * route.steps_per_km) }
  for _ in 0..so_far { bus.tick(true) }

  latest = latest_departure(bus, 900)
  expect makes_escort(bus, latest, 900, List.filled(900 - latest, false))
  expect not makes_escort(bus, latest + 1, 900, List.filled(899 - latest, false))
}
