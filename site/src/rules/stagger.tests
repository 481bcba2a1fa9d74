import ./fleet

fn followed(take buses: List<Bus>, orders: [Orders]) -> List<Bus> {
  for order in orders {
    buses[order.bus].leave_in(order.leaves_in)
    buses[order.bus].choose_rests(order.rests)
  }

  buses
}

fn club_buses(minute: Int) -> List<Bus> {
  var buses = club.line_up([]).buses
  for _ in 0..minute { fleet.tick(edit buses) }
  buses
}

test "at 60 km/h, these are the pairs of rests that leave no stretch over 240 km" {
  expect shortest_plans(Bus(60)) == [[2, 5], [3, 5], [3, 6]]
}

test "a driver who has been at the wheel since the start has no plan that passes Perdões" {
  var bus = Bus(60)
  for _ in 0..160 { bus.tick(true) }
  expect shortest_plans(bus) == [[3, 5], [3, 6]]
}

test "a plan's cost counts a bus as late from the minute after the escort" {
  // It's in after 560 minutes of driving and 60 of rest.
  expect cost_of([Bus(60)], 0, 620) == (0, 0, 620, 620)
  expect cost_of([Bus(60)], 0, 619) == (1, 0, 620, 620)
}

test "a plan's cost has its overflows, then its last arrival, and then all the arrivals" {
  expect cost_of(List.filled(5, Bus(60)), 0, 700) == (0, 2, 650, 3 * 620 + 2 * 650)
}

test "a broken bus and a relief bus take no part in swapping turns" {
  var trip = club.line_up([])
  trip.break_down(0)
  trip.hire_relief(route.origin)
  trip.leave_in(12, 1)
  var buses = copy trip.buses
  send_slowest_first(edit buses)
  expect buses.map(bus => bus.leaves_in) == [0, 30, 24, 33, 27, 9, 15, 3, 21, 12, 18, 6, 1]
}

test "staggering the club's trip clears every overflow, and gets every bus to the escort" {
  buses = club_buses(0)
  expect cost_of(buses, 0, 620).0 > 0
  staggered = followed(buses, suggest(buses, 0, 620))
  expect cost_of(staggered, 0, 620) is (0, 0, _, _)
  expect suggest(staggered, 0, 620).is_empty()
}

test "a suggestion made on the road is never worse than carrying on" {
  now = each(1, 20, 150, 230, 400, 700)
  buses = club_buses(now)
  expect cost_of(followed(buses, suggest(buses, now, 620)), now, 620) <= cost_of(buses, now, 620)
}
