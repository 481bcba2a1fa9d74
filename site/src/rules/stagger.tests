import ./made_up
import ./outcome { Outcome }
import ./rehearsal { Event, play }
import ./samples

fn followed(take buses: List<Bus>, orders: [Orders]) -> List<Bus> {
  for order in orders {
    buses[order.bus].leave_in(order.leaves_in)
    buses[order.bus].choose_rests(order.rests)
  }

  buses
}

fn club_trip(minute: Int) -> Trip {
  var trip = club.line_up(made_up.families(44))
  samples.run(edit trip, minute)
  trip
}

const full: List<Int> = List.filled(12, 44)

test "at 60 km/h, these are the pairs of rests that leave no stretch over 240 km" {
  expect shortest_plans(Bus(60)) == [[2, 5], [3, 5], [3, 6]]
}

test "a driver who has been at the wheel since the start has no plan that passes Perdões" {
  var bus = Bus(60)
  for _ in 0..160 { bus.tick(true) }
  expect shortest_plans(bus) == [[3, 5], [3, 6]]
}

test "a plan's cost counts a bus's fans as late from the minute after the escort" {
  // It's in after 560 minutes of driving and 60 of rest.
  expect cost_of([Bus(60)], [7], 0, 620) == (0, 0, 620, 620)
  expect cost_of([Bus(60)], [7], 0, 619) == (7, 0, 620, 620)
}

test "a plan's cost has its overflows, then its last arrival, and then all the arrivals" {
  expect cost_of(List.filled(5, Bus(60)), full, 0, 700) == (0, 2, 650, 3 * 620 + 2 * 650)
}

test "a broken bus and a relief bus take no part in swapping turns" {
  var trip = club.line_up([])
  trip.break_down(0)
  trip.hire_relief(route.origin)
  trip.leave_in(12, 1)
  var buses = copy trip.buses
  send_slowest_first(edit buses)
  expect buses.map(bus => bus.leaves_in) == [0, 30, 24, 33, 27, 9, 15, 3, 21, 12, 18, 6, 1]
}

test "staggering the club's trip clears every overflow, and gets every bus to the escort" {
  var trip = club_trip(0)
  expect cost_of(trip.buses, full, 0, 620).0 > 0
  rehearsal.apply(edit trip, :stagger(suggest(trip, 0, 620)))
  expect cost_of(trip.buses, full, 0, 620) is (0, 0, _, _)
  expect suggest(trip, 0, 620).is_empty()
}

test "a suggestion made on the road is never worse than carrying on" {
  now = each(1, 20, 150, 230, 400, 700)
  trip = club_trip(now)
  staggered = followed(trip.buses, suggest(trip, now, 620))
  expect cost_of(staggered, full, now, 620) <= cost_of(trip.buses, full, now, 620)
}

fn fans_on_time_if_staggered(trip: Trip, escort: Size) -> Int {
  staggered = Event { minute: 0, change: :stagger(suggest(trip, 0, escort)) }
  Outcome(play(trip, [staggered], escort), escort).fans_on_time
}

test "the only bus with fans gets the bays, even if every other bus is then late" {
  set_time_limit(120s)

  // Each escort is the soonest that its bus can be in, with both rests in a bay.
  (bus, escort) = each((4, 541), (6, 555), (11, 560))
  var trip = club.line_up([])
  expect trip.book(40, bus)
  expect fans_on_time_if_staggered(trip, escort) == 40
}

test "the fans that a bus has yet to pick up count too" {
  var trip = club.line_up([])
  expect trip.book(40, 0)
  trip.break_down(0)
  expect trip.send_for(0, 4)

  // At best Bus 5 leaves at minute 12, loads for 8, drives for 469 and rests for 60.
  expect fans_on_time_if_staggered(trip, 549) == 40
}
