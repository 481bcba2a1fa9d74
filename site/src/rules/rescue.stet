// Finds seats for stranded fans. This only proposes, and the trip checks each transfer again when
// the plan is carried out.
import json { Json }
import ./bus { boarding_minutes }
import ./forecast { look_ahead }
import ./packing
import ./route { Stop }
import ./trip { Trip }

pub data Transfer { family: Size, bus: Size }
pub Transfer is Json

// `relief` has the town of each bus that has to be hired.
pub data Rescue { relief: List<Stop> = [], transfers: List<Transfer> = [] }
pub Rescue is Json

pub fn Rescue.carry_out(self, edit trip: Trip) {
  for town in @relief { trip.hire_relief(town) }
  for transfer in @transfers { _ = trip.send_for(transfer.family, transfer.bus) }
}

// A rescue that's being worked out, and the trip as it would leave it.
type Draft { trip: Trip, rescue: Rescue = Rescue {} }

// Uses the spare seats of the buses behind, and hires a relief bus for whoever doesn't fit.
pub fn propose(trip: Trip, now: Int, escort: Size, only_relief: Bool = false) -> Rescue {
  var draft = Draft { trip }
  stranded = trip.manifest.families.filter(family => trip.needs_seats(family))

  // The fans furthest back have the fewest buses to choose from, so they choose first.
  for point in Set.of(stranded.map(family => trip.point_of(family)).sorted()) {
    if not only_relief { draft.use_spare_seats(point, now, escort) }
    while not draft.waiting_at(point).is_empty() { draft.hire_relief(point) }
  }

  draft.rescue
}

fn Draft.use_spare_seats(edit self, point: Int, now: Int, escort: Size) {
  journeys = look_ahead(@trip.buses, now, escort)
  has_time = journeys.map(journey => journey.minutes_late(escort - boarding_minutes) == 0)
  buses = @buses_behind(point).sorted_by(bus => not has_time[bus])

  // A pickup costs a bus time, so this stops at the first few that can seat everyone.
  for count in 1..=buses.size {
    transfers = @pack(point, buses[..count])
    if transfers.size == @waiting_at(point).size { return @add(transfers) }
  }

  // A relief bus has to come anyway, so no bus needs to make itself late.
  @add(@pack(point, buses.filter(bus => has_time[bus])))
}

fn Draft.hire_relief(edit self, point: Int) {
  town = route.stop_before(point)
  @trip.hire_relief(town)
  @rescue.relief.push(town)
  @add(@pack(point, [@trip.buses.size - 1]))
}

// The emptiest come first, and of those the nearest.
fn Draft.buses_behind(self, point: Int) -> List<Size> {
  var behind = List<Size>()
  for bus in 0..@trip.buses.size {
    if @trip.is_behind(bus, point) { behind.push(bus) }
  }

  behind.sorted_by(bus => (-@trip.manifest.spare(bus), -@trip.buses[bus].position()))
}

fn Draft.waiting_at(self, point: Int) -> List<Size> {
  var waiting = List<Size>()
  for id, family in @trip.manifest.families {
    if @trip.needs_seats(family) and @trip.point_of(family) == point { waiting.push(id) }
  }

  waiting
}

fn Draft.pack(self, point: Int, buses: [Size]) -> List<Transfer> {
  waiting = @waiting_at(point)
  sizes = waiting.map(id => Int(@trip.manifest.families[id].size))
  var transfers = List<Transfer>()
  for at, seat in packing.pack(sizes, buses.map(bus => @trip.manifest.spare(bus))) {
    if seat is some(chosen) {
      transfers.push(Transfer { family: waiting[at], bus: buses[chosen] })
    }
  }

  transfers
}

fn Draft.add(edit self, take transfers: List<Transfer>) {
  for transfer in transfers {
    if not @trip.send_for(transfer.family, transfer.bus) { panic("a transfer was refused") }
  }

  @rescue.transfers.append(transfers)
}
