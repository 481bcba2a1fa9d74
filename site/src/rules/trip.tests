import ./manifest { Place }
import ./samples { caravan, run }

fn places(trip: Trip) -> List<Place> { trip.manifest.families.map(family => family.place) }

test "fans stay on a broken bus until the one behind has reached it and loaded" {
  var trip = caravan([[4], [40]], after_minutes: 50)
  trip.break_down(0)
  expect trip.send_for(0, 1)
  run(edit trip, 10 + 7)
  expect places(trip) == [:on_bus(0), :on_bus(1)]
  run(edit trip, 1)
  expect places(trip) == [:on_bus(1), :on_bus(1)]
}

test "fans whose bus breaks down at a stop wait in the stop" {
  var trip = caravan([[4], [40]], after_minutes: 220)
  trip.break_down(0)
  expect places(trip) == [:at_stop(3), :on_bus(1)]
}

test "a bus isn't sent if it's ahead, too full or broken, or for a family that has a ride" {
  var trip = caravan([[1], [4], [41], [1], [1]], after_minutes: 50)
  expect not trip.send_for(1, 3)
  trip.break_down(1)
  for bus in [0, 1, 2, 99] { expect not trip.send_for(1, bus) }
  expect trip.send_for(1, 3)
  expect not trip.send_for(1, 4)
}

test "a bus that is level with the fans can be sent, and one that has just gone by can't" {
  // After a minute, each km/h puts a bus one step further on.
  var trip = Trip([Bus(60), Bus(60), Bus(61)])
  expect trip.book(2, 0)
  run(edit trip, 1)
  trip.break_down(0)
  expect not trip.send_for(0, 2)
  expect trip.send_for(0, 1)
}

test "of two buses that are sent to one point, each takes only its own families" {
  var trip = caravan([[2, 3], [], []], after_minutes: 50)
  trip.break_down(0)
  expect trip.send_for(0, 2) and trip.send_for(1, 1)
  run(edit trip, 10 + 8)
  expect places(trip) == [:on_bus(0), :on_bus(1)]
}

test "a family needs seats again if the bus that's coming for it breaks down" {
  var trip = caravan([[4], [40]], after_minutes: 50)
  trip.break_down(0)
  expect trip.send_for(0, 1)
  trip.break_down(1)
  expect trip.manifest.families.all(family => trip.needs_seats(family))
}

test "a bus with two pickups takes each family where it's waiting" {
  var trip = caravan([[2], [3], [1]], after_minutes: 50)
  trip.break_down(0)
  trip.break_down(1)
  expect trip.send_for(0, 2) and trip.send_for(1, 2)
  run(edit trip, 10 + 8)
  expect places(trip) == [:on_bus(0), :on_bus(2), :on_bus(2)]
  run(edit trip, 10 + 8)
  expect places(trip) == [:on_bus(2), :on_bus(2), :on_bus(2)]
}
