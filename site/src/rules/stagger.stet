// Spreads the rests over the stops, so that they stop overflowing. This only proposes orders. Their
// times come from running the buses, so it has no way to save time by leaving out a rest.
import json { Json }
import ./bus { Bus, rests_at }
import ./club
import ./forecast { look_ahead }
import ./route { Stop, leg_minutes, meeting_point }
import ./trip { Trip }

pub data Orders { bus: Size, leaves_in: Size, rests: List<Stop> }
pub Orders is Json

// In order of weight: the fans who miss the escort, the rests that overflow, the last arrival,
// and all of the arrivals added up.
type Cost = (Int, Int, Int, Int)

// `loads` has the fans that each bus will bring in.
fn cost_of(buses: List<Bus>, loads: [Int], now: Int, escort: Size) -> Cost {
  journeys = look_ahead(buses, now, escort)
  arrivals = journeys.filter_map(journey => journey.arrival)
  late = forecast.fans_late(journeys, escort, id => loads[id])
  (late, journeys.sum(journey => journey.overflows()), arrivals.max() else now, arrivals.sum())
}

// New orders for the buses whose plan should change. There are none if it finds nothing better.
pub fn suggest(trip: Trip, now: Int, escort: Size) -> List<Orders> {
  current = trip.buses
  loads = List.filled_by(current.size, id => trip.manifest.load(id))

  // Buses that travel close together compete for bays, so the present order may be the better one.
  var reordered = copy current
  send_slowest_first(edit reordered)
  var best = search(current, loads, now, escort)
  if reordered != current {
    other = search(reordered, loads, now, escort)
    if other.0 < best.0 { best = other }
  }

  (cost, buses) = best
  var orders = List<Orders>()
  if cost >= cost_of(current, loads, now, escort) { return orders }
  for id, bus in buses {
    if bus == current[id] { continue }
    orders.push(Orders { bus: id, leaves_in: bus.leaves_in, rests: bus.chosen_rests })
  }

  orders
}

// The buses that have yet to leave swap their turns, so that the fast ones catch up with the slow.
fn send_slowest_first(edit buses: [Bus]) {
  var waiting = List<Size>()
  for id in 0..min(buses.size, club.bus_count) {
    if buses[id].position() == 0 and not buses[id].is_broken { waiting.push(id) }
  }

  turns = waiting.map(id => buses[id].leaves_in).sorted()
  waiting.sort_by(id => buses[id].speed)
  for turn, id in waiting { buses[id].leave_in(turns[turn]) }
}

// Improves one bus at a time, until none can do better. That may not be the best plan of all.
fn search(take buses: List<Bus>, loads: [Int], now: Int, escort: Size) -> (Cost, List<Bus>) {
  var cost = cost_of(buses, loads, now, escort)
  loop {
    before = copy cost
    for id in 0..buses.size { improve(edit buses, id, edit cost, loads, now, escort) }
    if cost == before { return (cost, buses) }
  }
}

// Gives one bus the rests that suit the caravan best, while the others keep theirs.
fn improve(edit buses: List<Bus>, id: Size, edit cost: Cost, loads: [Int], now: Int, escort: Size) {
  if not buses[id].is_under_way() { return }

  var best = copy buses[id].chosen_rests
  for rests in shortest_plans(buses[id]) {
    buses[id].choose_rests(rests)
    tried = cost_of(buses, loads, now, escort)
    if tried < cost { (best, cost) = (rests, tried) }
  }

  buses[id].choose_rests(best)
}

// Every way to finish the trip with the fewest rests that the driver is allowed.
fn shortest_plans(bus: Bus) -> List<List<Stop>> {
  plans = plans_from(bus.stop, bus.at_wheel_on_leaving(), bus.speed)
  fewest = plans.map(plan => plan.size).min()
  plans.filter(plan => plan.size == fewest)
}

fn plans_from(stop: Stop, at_wheel: Int, speed: route.Speed) -> List<List<Stop>> {
  if stop + 1 >= meeting_point { return [[]] }

  next: Stop = stop + 1
  on_arrival = at_wheel + leg_minutes(stop, speed)
  var plans = plans_from(next, 0, speed)
  for edit plan in plans { plan.insert(0, next) }
  if not rests_at(next, on_arrival, speed, []) { plans.append(plans_from(next, on_arrival, speed)) }
  plans
}
