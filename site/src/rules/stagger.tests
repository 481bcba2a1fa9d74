import ./fleet

fn followed(take buses: List<Bus>, orders: [Orders]) -> List<Bus> {
  for order in orders {
    buses[order.bus].leave_in(order.leaves_in)
    buses[order.bus].choose_rests(order.rests)
  }

  buses
}

fn club_buses(minute: Int) -> List<Bus> {
  var buses = club.line_up([]).buses
  for _ in 0..minute { fleet.tick(edit buses) }
  buses
}

test "at 60 km/h, these are the pairs of rests that leave no stretch over 240 km" {
  expect shortest_plans(Bus(60)) == [[2, 5], [3, 5], [3, 6]]
}

test "staggering the club's trip clears every overflow, and gets every bus to the escort" {
  buses = club_buses(0)
  expect cost_of(buses, 0, 620).0 > 0
  staggered = followed(buses, suggest(buses, 0, 620))
  expect cost_of(staggered, 0, 620) is (0, 0, _, _)
  expect suggest(staggered, 0, 620).is_empty()
}

test "a suggestion made on the road is never worse than carrying on" {
  now = each(1, 20, 150, 230, 400, 700)
  buses = club_buses(now)
  expect cost_of(followed(buses, suggest(buses, now, 620)), now, 620) <= cost_of(buses, now, 620)
}
