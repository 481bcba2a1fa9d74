import ./rehearsal { play }
import ./samples { caravan }

test "a bus that stops twice has a ride for each stop, the sooner first" {
  var trip = caravan([[2, 4], [3], [1]], after_minutes: 50)
  for bus in 0..2 { trip.break_down(bus) }
  for family in 0..3 { expect trip.send_for(family, 2) }

  // From km 30, each takes 10 minutes to reach and 8 to load.
  expect coming(play(trip, [], 620), 0) == [
    Ride { bus: 2, point: 40 * 60, aboard_by: 18, families: [2], fans: 3 },
    Ride { bus: 2, point: 50 * 60, aboard_by: 36, families: [0, 1], fans: 6 },
  ]
}
