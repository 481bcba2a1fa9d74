// Finds seats for stranded fans. This only proposes, and the trip checks each transfer again when
// the plan is carried out.
import json { Json }
import ./bus { boarding_minutes }
import ./forecast { look_ahead }
import ./packing
import ./route { Stop }
import ./trip { Trip }

pub data Transfer { family: Size, bus: Size }
pub Transfer is Json

// `relief` has the town of each bus that has to be hired.
pub data Rescue { relief: List<Stop> = [], transfers: List<Transfer> = [] }
pub Rescue is Json

pub fn Rescue.carry_out(self, edit trip: Trip) {
  for town in @relief { trip.hire_relief(town) }
  for transfer in @transfers { _ = trip.send_for(transfer.family, transfer.bus) }
}

// A rescue, and how it ends.
pub type Plan { pub readonly rescue: Rescue, pub readonly fans_late: Int }

pub fn Plan.hires(self) -> Int { @rescue.relief.size }

// The rescue that the page proposes, and those that she may send in its place.
pub type Options {
  pub readonly proposed: Plan,
  pub readonly seats_first: Plan?,  // This is none unless the proposal hires more than it does.
  pub readonly only_relief: Plan?,  // This is none if the night can't hire that many.
}
  // No rescue on offer gets more fans to the escort than the proposal.
  claim if @only_relief is some(other) { @proposed.fans_late <= other.fans_late }
  // An extra bus is only hired if it gets somebody there.
  claim if @seats_first is some(other) {
    @proposed.fans_late < other.fans_late and @proposed.hires() > other.hires()
  }

pub type Choice = proposed | seats_first | only_relief

// This is none if the choice isn't on offer.
pub fn Options.get(self, choice: Choice) -> Plan? {
  match choice {
    :proposed => @proposed
    :seats_first => @seats_first
    :only_relief => @only_relief
  }
}

// `relief_left` is how many more relief buses the night may hire.
pub fn propose(trip: Trip, now: Int, escort: Size, relief_left: Int) -> Options {
  relief_trial = Draft { trip, uses_spare_seats: false }.finish(now, escort)
  only_relief = relief_trial.plan
  Search { best, tried } = search_by_passing_over_buses(trip, now, escort)

  // This uses the spare seats of the buses behind, and only hires if somebody doesn't fit.
  is_relief_better = only_relief.hires() <= best.hires() and only_relief.fans_late < best.fans_late
  seats_first = if is_relief_better { only_relief } else { best }
  mixed = if seats_first.fans_late > 0 {
    search_by_dropping_hires(trip, now, escort, relief_trial.hired_for)
  } else {
    []
  }

  choose(seats_first, only_relief, tried + mixed, relief_left)
}

// The fewest fans late comes first, and then the fewest relief buses.
fn choose(seats_first: Plan, only_relief: Plan, others: [Plan], relief_left: Int) -> Options {
  claim result.proposed.is_as_good_as(seats_first)
  claim only_relief.hires() > relief_left or result.proposed.is_as_good_as(only_relief)
  claim every other in others {
    other.hires() > relief_left or result.proposed.is_as_good_as(other)
  }

  claim result.proposed == seats_first or result.proposed.hires() <= relief_left
  claim result.proposed == seats_first
    or result.proposed == only_relief
    or others.has(result.proposed)
  claim result.seats_first
    == if result.proposed.hires() > seats_first.hires() { some(seats_first) } else { none }
  claim result.only_relief
    == if only_relief.hires() <= relief_left { some(only_relief) } else { none }

  within_limit = ([only_relief] + others).filter(plan => plan.hires() <= relief_left)
  proposed = if within_limit.min_by(plan => plan.cost()) is some(best)
      and best.cost() < seats_first.cost() {
    best
  } else {
    seats_first
  }

  Options {
    proposed,
    seats_first: if proposed.hires() > seats_first.hires() { seats_first } else { none },
    only_relief: if only_relief.hires() <= relief_left { only_relief } else { none },
  }
}

fn Plan.cost(self) -> (Int, Int) { (@fans_late, @hires()) }

spec fn Plan.is_as_good_as(self, other: Plan) -> Bool {
  @fans_late < other.fans_late
    or (@fans_late == other.fans_late and @rescue.relief.size <= other.rescue.relief.size)
}

// The best plan that hires no more than the first did, and the others that were timed on the way.
data Search { best: Plan, tried: List<Plan> }

// This starts from the spare seats. A pickup can lose a bus its bay, or keep it in one that another
// needs, so only timing a plan shows who is late. While anyone is, each round passes over the bus
// that is best done without.
fn search_by_passing_over_buses(trip: Trip, now: Int, escort: Size) -> Search {
  var latest = Draft { trip }.finish(now, escort)
  var best = copy latest.plan, tried = List<Plan>(), tries_left = most_tries(trip)
  while best.fans_late > 0 {
    var round = List<Trial>()
    for bus in Set.of(latest.plan.rescue.transfers.map(transfer => transfer.bus)) {
      if bus >= trip.buses.size or tries_left == 0 { continue }
      tries_left -= 1
      round.push(Draft { trip, passed_over: latest.passed_over + [bus] }.finish(now, escort))
    }

    tried.append(round.map(trial => trial.plan))
    round.retain(trial => trial.plan.hires() <= best.hires())
    latest = round.min_by(trial => trial.plan.fans_late) else break
    if latest.plan.fans_late < best.fans_late { best = latest.plan }
  }

  Search { best, tried }
}

// This starts from only relief buses, which go to the points in `hires`. Some of the stranded may
// need one to be in time, and not others. So each round uses the spare seats in place of the hire
// that is best done without. It returns all that it timed.
fn search_by_dropping_hires(trip: Trip, now: Int, escort: Size, hires: List<Int>) -> List<Plan> {
  var kept = copy hires, tried = List<Plan>(), tries_left = most_tries(trip)
  while kept.size > 1 {
    var round = List<Trial>()
    for hire, point in kept {
      if kept.find(point) != hire or tries_left == 0 { continue }
      tries_left -= 1
      round.push(Draft { trip, hires_first: kept[..hire] + kept[hire + 1..] }.finish(now, escort))
    }

    tried.append(round.map(trial => trial.plan))
    kept = round.min_by(trial => trial.plan.cost())?.hires_first else break
  }

  tried
}

// The page proposes a rescue each time that the clock is moved, so each search for a better one is
// bounded. A plan takes a forecast for each point where fans are waiting, and one more to time it.
const most_forecasts = 60

fn most_tries(trip: Trip) -> Int { most_forecasts / (stranded_points(trip).size + 1) }

// The fans furthest back have the fewest buses to choose from, so they choose first.
fn stranded_points(trip: Trip) -> Set<Int> {
  stranded = trip.manifest.families.filter(family => trip.needs_seats(family))
  Set.of(stranded.map(family => trip.point_of(family)).sorted())
}

// A rescue that's being worked out, and the trip as it would leave it.
type Draft {
  trip: Trip,
  uses_spare_seats: Bool = true,
  passed_over: List<Size> = [],  // It asks nothing of these buses.
  hires_first: List<Int> = [],   // It hires for these points before it looks for seats.
  rescue: Rescue = Rescue {},
  hired_for: List<Int> = [],  // The point that each of the rescue's relief buses goes to.
}

// A finished draft's plan, and what a search needs of that draft to make its next one.
data Trial { plan: Plan, passed_over: List<Size>, hires_first: List<Int>, hired_for: List<Int> }

fn Draft.finish(take self, now: Int, escort: Size) -> Trial {
  for point in stranded_points(@trip) {
    for _ in 0..@hires_first.count(other => other == point) { @hire_relief(point) }
    if @uses_spare_seats { @use_spare_seats(point, now, escort) }
    while not @waiting_at(point).is_empty() { @hire_relief(point) }
  }

  journeys = look_ahead(@trip.buses, now, escort)
  fans_late = forecast.fans_late(journeys, escort, bus => @trip.manifest.load(bus))
  Trial {
    plan: Plan { rescue: @rescue, fans_late },
    passed_over: @passed_over,
    hires_first: @hires_first,
    hired_for: @hired_for,
  }
}

fn Draft.use_spare_seats(edit self, point: Int, now: Int, escort: Size) {
  journeys = look_ahead(@trip.buses, now, escort)
  has_time = journeys.map(journey => journey.minutes_late(escort - boarding_minutes) == 0)
  buses = @buses_behind(point).sorted_by(bus => not has_time[bus])

  // A pickup costs a bus time, so this stops at the first few that can seat everyone.
  for count in 1..=buses.size {
    transfers = @pack(point, buses[..count])
    if transfers.size == @waiting_at(point).size { return @add(transfers) }
  }

  // A relief bus has to come anyway, so no bus needs to make itself late.
  @add(@pack(point, buses.filter(bus => has_time[bus])))
}

fn Draft.hire_relief(edit self, point: Int) {
  town = route.stop_before(point)
  @trip.hire_relief(town)
  @rescue.relief.push(town)
  @hired_for.push(point)
  @add(@pack(point, [@trip.buses.size - 1]))
}

// The emptiest come first, and of those the nearest.
fn Draft.buses_behind(self, point: Int) -> List<Size> {
  var behind = List<Size>()
  for bus in 0..@trip.buses.size {
    if @trip.is_behind(bus, point) and not @passed_over.has(bus) { behind.push(bus) }
  }

  behind.sorted_by(bus => (-@trip.manifest.spare(bus), -@trip.buses[bus].position()))
}

fn Draft.waiting_at(self, point: Int) -> List<Size> {
  var waiting = List<Size>()
  for id, family in @trip.manifest.families {
    if @trip.needs_seats(family) and @trip.point_of(family) == point { waiting.push(id) }
  }

  waiting
}

fn Draft.pack(self, point: Int, buses: [Size]) -> List<Transfer> {
  waiting = @waiting_at(point)
  sizes = waiting.map(id => Int(@trip.manifest.families[id].size))
  var transfers = List<Transfer>()
  for at, seat in packing.pack(sizes, buses.map(bus => @trip.manifest.spare(bus))) {
    if seat is some(chosen) {
      transfers.push(Transfer { family: waiting[at], bus: buses[chosen] })
    }
  }

  transfers
}

fn Draft.add(edit self, take transfers: List<Transfer>) {
  for transfer in transfers {
    if not @trip.send_for(transfer.family, transfer.bus) { panic("a transfer was refused") }
  }

  @rescue.transfers.append(transfers)
}
