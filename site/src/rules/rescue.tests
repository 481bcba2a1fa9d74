import ./outcome { Outcome }
import ./rehearsal { Event, play }
import ./samples { caravan }
import ./manifest

const distant_escort = 2000

fn proposal(trip: Trip, now: Int, escort: Size) -> Rescue {
  propose(trip, now, escort, relief_left: 50).proposed.rescue
}

fn moves(rescue: Rescue) -> List<(Int, Int)> {
  rescue.transfers.map(transfer => (Int(transfer.family), Int(transfer.bus))).sorted()
}

test "families go whole to the buses behind, and not to an empty one ahead" {
  var trip = caravan([[], [4, 3], [41], [40]], after_minutes: 120)
  trip.break_down(1)
  rescue = proposal(trip, 120, distant_escort)
  expect moves(rescue) == [(0, 3), (1, 2)] and rescue.relief.is_empty()
}

test "one bus stops if one is enough" {
  var trip = caravan([[2, 2], [42], [42], [40]], after_minutes: 120)
  trip.break_down(0)
  expect moves(proposal(trip, 120, distant_escort)) == [(0, 3), (1, 3)]
}

test "a bus that a pickup would make late is passed over" {
  var trip = caravan([[2], [42], [10]], after_minutes: 120)
  trip.break_down(0)

  // Bus 2 is due at minute 20 + 560 + 60, and a pickup takes 8.
  expect moves(proposal(trip, 120, 648)) == [(0, 2)]
  expect moves(proposal(trip, 120, 647)) == [(0, 1)]
}

test "a bus is passed over if its pickup would cost another bus a bay, and the escort" {
  var trip = caravan([[2], [10], [40], [41], [42]], after_minutes: 120)
  trip.break_down(0)

  // Buses 1 to 3 have the bays of Perdões, and Bus 1 leaves just as Bus 4 pulls in. After a pickup
  // it would still be there, so Bus 4 would overflow, and be in at minute 40 + 560 + 90.
  expect moves(proposal(trip, 120, 690)) == [(0, 1)]
  expect moves(proposal(trip, 120, 689)) == [(0, 2)]
}

test "a family that fits nowhere gets a relief bus from the last town" {
  var trip = caravan([[5, 2], [41], [41]], after_minutes: 120)
  trip.break_down(0)
  rescue = proposal(trip, 120, distant_escort)
  expect moves(rescue) == [(0, 3), (1, 1)] and rescue.relief == [1]
  expect moves(
    propose(trip, 120, distant_escort, relief_left: 50).only_relief?.rescue else Rescue {}
  ) == [(0, 3), (1, 3)]
}

test "if a relief bus is coming anyway, no bus makes itself late to take a few" {
  var trip = caravan([[5, 2], [41]], after_minutes: 120)
  trip.break_down(0)

  // Bus 1 is due at minute 10 + 560 + 60, and a pickup takes 8. Bus 2 is the relief.
  expect moves(proposal(trip, 120, 638)) == [(0, 2), (1, 1)]
  expect moves(proposal(trip, 120, 637)) == [(0, 2), (1, 2)]
}

test "of two buses with the same room, the nearer one stops" {
  var trip = caravan([[2], [40], [40]], after_minutes: 120)
  trip.break_down(0)
  expect moves(proposal(trip, 120, distant_escort)) == [(0, 1)]
}

test "two breakdowns don't count on the same seats" {
  var trip = caravan([[3], [3], [40]], after_minutes: 120)
  trip.break_down(0)
  trip.break_down(1)
  expect moves(proposal(trip, 120, distant_escort)) == [(0, 3), (1, 2)]
}

test "with nobody stranded, there's nothing to do" {
  expect proposal(caravan([[3], [3]]), 0, distant_escort) == Rescue {}
}

// Six buses ten minutes apart only just share the bays, and the last is in at about minute 670.
type Load = Int where 38 <= it <= 44
type Heads = Int where 1 <= it <= 6
type Minute = Int where 0 <= it < 620
type CloseEscort = Int where 650 <= it <= 700

fn first_bus_broken(families: [Heads], loads: [Load], now: Minute) -> Trip {
  var all: List<List<manifest.FamilySize>> = [families.map(size => manifest.FamilySize(size))]
  for load in loads { all.push([load]) }
  var trip = caravan(all, after_minutes: now)
  trip.break_down(0)
  trip
}

// This is the page's own count, and owes nothing to the search.
fn fans_missing(trip: Trip, rescue: Rescue, minutes_left: Size) -> Int {
  night = play(trip, [Event { minute: 0, change: :rescue(rescue) }], minutes_left)
  outcome = Outcome(night, minutes_left)
  outcome.fans_late + outcome.fans_stranded
}

test "no other bus could take a stranded family, and get more fans to the escort" (
  size: Heads,
  loads: [Load; 5],
  now: Minute,
  escort: CloseEscort,
) {
  trip = first_bus_broken([size], loads, now)
  missing = fans_missing(trip, proposal(trip, now, escort), escort - now)
  for bus in 1..=5 {
    if trip.manifest.spare(bus) < size { continue }
    if not trip.is_behind(bus, trip.buses[0].position()) { continue }
    other = Rescue { transfers: [Transfer { family: 0, bus }] }
    expect missing <= fans_missing(trip, other, escort - now)
  }
}

test "a rescue gets as many fans to the escort as a relief bus alone would" (
  families: [Heads; 5],
  loads: [Load; 5],
  now: Minute,
  escort: CloseEscort,
) {
  trip = first_bus_broken(families, loads, now)
  alone = Rescue {
    relief: [route.stop_before(trip.buses[0].position())],
    transfers: List.filled_by(5, family => Transfer { family, bus: 6 }),
  }

  missing = fans_missing(trip, proposal(trip, now, escort), escort - now)
  expect missing <= fans_missing(trip, alone, escort - now)
}
