import ./club
import ./made_up
import ./outcome { Outcome }
import ./rehearsal { Event, play }
import ./samples { caravan }
import ./manifest

const distant_escort = 2000

fn proposal(trip: Trip, now: Int, escort: Size) -> Rescue {
  propose(trip, now, escort, relief_left: 50).proposed.rescue
}

fn moves(rescue: Rescue) -> List<(Int, Int)> {
  rescue.transfers.map(transfer => (Int(transfer.family), Int(transfer.bus))).sorted()
}

test "families go whole to the buses behind, and not to an empty one ahead" {
  var trip = caravan([[], [4, 3], [41], [40]], after_minutes: 120)
  trip.break_down(1)
  rescue = proposal(trip, 120, distant_escort)
  expect moves(rescue) == [(0, 3), (1, 2)] and rescue.relief.is_empty()
}

test "one bus stops if one is enough" {
  var trip = caravan([[2, 2], [42], [42], [40]], after_minutes: 120)
  trip.break_down(0)
  expect moves(proposal(trip, 120, distant_escort)) == [(0, 3), (1, 3)]
}

test "a bus that a pickup would make late is passed over" {
  var trip = caravan([[2], [42], [10]], after_minutes: 120)
  trip.break_down(0)

  // Bus 2 is due at minute 20 + 560 + 60, and a pickup takes 8.
  expect moves(proposal(trip, 120, 648)) == [(0, 2)]
  expect moves(proposal(trip, 120, 647)) == [(0, 1)]
}

test "a bus is passed over if its pickup would cost another bus a bay, and the escort" {
  var trip = caravan([[2], [10], [40], [41], [42]], after_minutes: 120)
  trip.break_down(0)

  // Buses 1 to 3 have the bays of Perdões, and Bus 1 leaves just as Bus 4 pulls in. After a pickup
  // it would still be there, so Bus 4 would overflow, and be in at minute 40 + 560 + 90.
  expect moves(proposal(trip, 120, 690)) == [(0, 1)]
  expect moves(proposal(trip, 120, 689)) == [(0, 2)]
}

test "a family that fits nowhere gets a relief bus from the last town" {
  var trip = caravan([[5, 2], [41], [41]], after_minutes: 120)
  trip.break_down(0)
  rescue = proposal(trip, 120, distant_escort)
  expect moves(rescue) == [(0, 3), (1, 1)] and rescue.relief == [1]
  expect moves(
    propose(trip, 120, distant_escort, relief_left: 50).only_relief?.rescue else Rescue {}
  ) == [(0, 3), (1, 3)]
}

test "if a relief bus is coming anyway, no bus makes itself late to take a few" {
  var trip = caravan([[5, 2], [41]], after_minutes: 120)
  trip.break_down(0)

  // Bus 1 is due at minute 10 + 560 + 60, and a pickup takes 8. Bus 2 is the relief.
  expect moves(proposal(trip, 120, 638)) == [(0, 2), (1, 1)]
  expect moves(proposal(trip, 120, 637)) == [(0, 2), (1, 2)]
}

test "of two buses with the same room, the nearer one stops" {
  var trip = caravan([[2], [40], [40]], after_minutes: 120)
  trip.break_down(0)
  expect moves(proposal(trip, 120, distant_escort)) == [(0, 1)]
}

test "two breakdowns don't count on the same seats" {
  var trip = caravan([[3], [3], [40]], after_minutes: 120)
  trip.break_down(0)
  trip.break_down(1)
  expect moves(proposal(trip, 120, distant_escort)) == [(0, 3), (1, 2)]
}

test "with nobody stranded, there's nothing to do" {
  expect proposal(caravan([[3], [3]]), 0, distant_escort) == Rescue {}
}

// Six buses ten minutes apart only just share the bays, and the last is in at about minute 670.
type Load = Int where 38 <= it <= 44
type Heads = Int where 1 <= it <= 6
type Minute = Int where 0 <= it < 620
type CloseEscort = Int where 650 <= it <= 700

fn first_bus_broken(families: [Heads], loads: [Load], now: Minute) -> Trip {
  var all: List<List<manifest.FamilySize>> = [families.map(size => manifest.FamilySize(size))]
  for load in loads { all.push([load]) }
  var trip = caravan(all, after_minutes: now)
  trip.break_down(0)
  trip
}

// This is the page's own count, and owes nothing to the search.
fn fans_missing(trip: Trip, rescue: Rescue, minutes_left: Size) -> Int {
  night = play(trip, [Event { minute: 0, change: :rescue(rescue) }], minutes_left)
  outcome = Outcome(night, minutes_left)
  outcome.fans_late + outcome.fans_stranded
}

test "no other bus could take a stranded family, and get more fans to the escort" (
  size: Heads,
  loads: [Load; 5],
  now: Minute,
  escort: CloseEscort,
) {
  trip = first_bus_broken([size], loads, now)
  missing = fans_missing(trip, proposal(trip, now, escort), escort - now)
  for bus in 1..=5 {
    if trip.manifest.spare(bus) < size { continue }
    if not trip.is_behind(bus, trip.buses[0].position()) { continue }
    other = Rescue { transfers: [Transfer { family: 0, bus }] }
    expect missing <= fans_missing(trip, other, escort - now)
  }
}

test "a rescue gets as many fans to the escort as a relief bus alone would" (
  families: [Heads; 5],
  loads: [Load; 5],
  now: Minute,
  escort: CloseEscort,
) {
  trip = first_bus_broken(families, loads, now)
  alone = Rescue {
    relief: [route.stop_before(trip.buses[0].position())],
    transfers: List.filled_by(5, family => Transfer { family, bus: 6 }),
  }

  missing = fans_missing(trip, proposal(trip, now, escort), escort - now)
  expect missing <= fans_missing(trip, alone, escort - now)
}

fn club_with_breakdowns(fans_per_bus: club.FansPerBus, now: Int, buses: [Size]) -> Trip {
  var trip = club.line_up(made_up.families(fans_per_bus))
  samples.run(edit trip, now)
  for bus in buses { rehearsal.apply(edit trip, :break_down(bus)) }
  trip
}

// The fans who would miss the escort, and the buses hired, for the proposal and the two choices.
fn costs(trip: Trip, now: Int, escort: Size, relief_left: Int = 50) -> List<(Int, Int)?> {
  options = propose(trip, now, escort, relief_left)
  Choice.all.map(choice => {
    options.get(choice).map(plan => (fans_missing(trip, plan.rescue, escort - now), plan.hires()))
  })
}

test "of two breakdowns, only the one that needs it gets a relief bus" {
  trip = club_with_breakdowns(37, 458, [3, 11])
  expect costs(trip, 458, 640) == [some((0, 1)), none, some((0, 2))]
}

test "three buses that break down at one stop don't get three relief buses if one does as well" {
  trip = club_with_breakdowns(30, 198, [1, 2, 3])
  expect costs(trip, 198, 600) == [some((118, 1)), some((151, 0)), some((118, 3))]
  expect costs(trip, 198, 600, relief_left: 1) == [some((118, 1)), some((151, 0)), none]
  expect costs(trip, 198, 600, relief_left: 0) == [some((151, 0)), none, none]
}

type ClubBus = Int where 0 <= it < club.bus_count
type FewHires = Int where 0 <= it <= 3
type ClubEscort = Int where 600 <= it <= 660

test "each rescue on offer seats everyone, and none ends better than the proposal" (
  fans_per_bus: club.FansPerBus,
  broken: [ClubBus; 3],
  now: Minute,
  escort: ClubEscort,
  relief_left: FewHires,
) {
  set_time_limit(240s)
  start = club.line_up(made_up.families(fans_per_bus))
  events = broken.map(bus => Event { minute: now, change: :break_down(bus) })
  options = propose(play(start, events, escort).at(now), now, escort, relief_left)
  var ends = List<(Int, Int)>()
  for choice in Choice.all {
    plan = options.get(choice) else continue
    sent = Event { minute: now, change: :rescue(plan.rescue) }
    outcome = Outcome(play(start, events + [sent], escort), escort)
    expect outcome.fans_stranded == 0
    ends.push((outcome.fans_late, plan.rescue.relief.size))

    // The panel quotes the search's own count for this one.
    if choice == :seats_first { expect plan.fans_late == outcome.fans_late }
  }

  expect ends.first() == ends.min()
}

type AnyLoad = Int where 0 <= it <= 44

test "with loads that differ widely, a rescue seats everyone and counts the late as the page does" (
  loads: [AnyLoad; 6],
  now: Minute,
  escort: CloseEscort,
) {
  set_time_limit(120s)
  families = loads.map(load => List<manifest.FamilySize>.filled(min(load, 1), max(load, 1)))
  var trip = caravan(families, after_minutes: now)
  for bus in [0, 2] { trip.break_down(bus) }
  plan = propose(trip, now, escort, relief_left: 50).proposed
  expect fans_missing(trip, plan.rescue, escort - now) == plan.fans_late
}
