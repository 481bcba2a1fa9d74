// The whole caravan at one minute: its buses, and who is on them.
import ./bus { Bus, is_one_minute, is_only_ordered }
import ./fleet { Pickup, fits_the_bays }
import ./manifest { Family, FamilySize, Manifest, Place, has_same_people }
import ./route { Stop }

// A relief bus is hired in a town on the road. It's quick, and its driver is fresh.
pub const relief_call_out_minutes = 45
const relief_speed = 76

pub type Trip { pub readonly buses: List<Bus>, pub readonly manifest: Manifest = Manifest() }
  // A family's bus is a real one, and so is the bus that it's waiting for.
  claim every family in @manifest.families {
    (if family.place is :on_bus(bus) { bus < @buses.size })
      and (if family.pickup is some(bus) { bus < @buses.size })
  }
  // Seats are only kept for a stranded family, on a working bus that is going to stop for it.
  claim every family in @manifest.families {
    if family.pickup is some(bus) {
      is_stuck(@buses, family.place)
        and not @buses[bus].is_broken
        and @buses[bus].pickups.has(point_at(@buses, family.place))
    }
  }
  // No stop has more buses in its bays than it has bays.
  claim fits_the_bays(@buses)

// The claims use these two, and not `point_of` and `is_stranded`, so that a slip in one of those
// can't change the claims too.
pub spec fn point_at(buses: [Bus], place: Place) -> Int {
  match place {
    :on_bus(bus) => buses.get(bus)?.position() else 0
    :at_stop(stop) => route.position(stop)
  }
}

pub spec fn is_stuck(buses: [Bus], place: Place) -> Bool {
  if place is :on_bus(bus) { bus < buses.size and buses[bus].is_broken } else { true }
}

// A family only leaves a stop or a broken bus, for a place that is beside it: no further back, and
// under a kilometer and a half on, which is a minute's drive for the fastest bus.
pub spec fn moves_only_the_stranded(before: Manifest, after: Trip) -> Bool {
  has_same_people(before, after.manifest) and every id, family in after.manifest.families {
    family.place == before.families[id].place
      or (is_stuck(after.buses, before.families[id].place)
        and 0
          <= point_at(after.buses, family.place) - point_at(after.buses, before.families[id].place)
          < 90)
  }
}

// What the organizer's changes may do. They can hire a bus, but they move nothing along the road.
pub spec fn takes_no_time(before: Trip, after: Trip) -> Bool {
  after.buses.size >= before.buses.size
    and (every id, bus in before.buses { is_only_ordered(bus, after.buses[id]) })
    and has_same_people(before.manifest, after.manifest)
    and every id, family in before.manifest.families {
      after.manifest.families[id].place == family.place
        or (is_stuck(after.buses, family.place)
          and after.manifest.families[id].place is :at_stop(stop)
          and route.position(stop) == point_at(after.buses, family.place))
    }
}

pub fn Trip.new(take buses: List<Bus>) -> Trip {
  proved require every bus in buses { bus.rest_left == 0 }

  Trip { buses }
}

pub fn Trip.book(edit self, size: FamilySize, bus: Size) -> Bool {
  bus < @buses.size and @manifest.book(size, bus)
}

// How far along the road a family is.
pub fn Trip.point_of(self, family: Family) -> Int { position_of(@buses, family.place) }

fn position_of(buses: [Bus], place: Place) -> Int {
  match place {
    :on_bus(bus) => buses[bus].position()
    :at_stop(stop) => route.position(stop)
  }
}

pub fn Trip.is_stranded(self, family: Family) -> Bool {
  match family.place {
    :on_bus(bus) => @buses[bus].is_broken
    :at_stop(_) => true
  }
}

pub fn Trip.needs_seats(self, family: Family) -> Bool {
  @is_stranded(family) and family.pickup is none
}

pub fn Trip.is_under_way(self, bus: Size) -> Bool {
  bus < @buses.size and @buses[bus].is_under_way()
}

// Buses don't turn back, so only one that has yet to pass a point can pick anyone up there.
pub fn Trip.is_behind(self, bus: Size, point: Int) -> Bool {
  @is_under_way(bus) and @buses[bus].position() <= point
}

pub fn Trip.tick(edit self) {
  claim @buses.size == old @buses.size
  claim every id, bus in old @buses { is_one_minute(bus, @buses[id]) }
  claim fleet.overflows_only_when_full(old @buses, @buses)
  claim moves_only_the_stranded(old @manifest, self)

  // A family's wait only ends on the bus that was sent for it.
  claim every id, family in old @manifest.families {
    @manifest.families[id] == family
      or (family.pickup is some(bus) and @manifest.families[id].place == :on_bus(bus))
  }

  pickups = fleet.tick(edit @buses)

  // The stranded stay where they are, so the buses that are going for them have the right points.
  prove every family in @manifest.families {
    if is_stuck(old @buses, family.place) {
      is_stuck(@buses, family.place)
        and point_at(@buses, family.place) == point_at(old @buses, family.place)
    }
  }

  if not pickups.is_empty() { board(edit @manifest, @buses, pickups) }
}

fn board(edit manifest: Manifest, buses: [Bus], pickups: [Pickup]) {
  claim manifest.families
    == (old manifest.families).map(family => after_boarding(family, buses, pickups))

  for id in 0..manifest.families.size {
    invariant manifest.families.size == old manifest.families.size
    invariant every other, family in old manifest.families {
      manifest.families[other]
        == if other < id { after_boarding(family, buses, pickups) } else { family }
    }

    family = manifest.families[id]
    bus = family.pickup else continue
    if pickups.has(Pickup { bus, point: position_of(buses, family.place) }) { manifest.board(id) }
  }
}

spec fn after_boarding(family: Family, buses: [Bus], pickups: [Pickup]) -> Family {
  if family.pickup is some(bus)
      and (any pickup in pickups {
        pickup.bus == bus and pickup.point == point_at(buses, family.place)
      }) {
    Family { size: family.size, place: :on_bus(bus) }
  } else {
    family
  }
}

pub fn Trip.break_down(edit self, id: Size) {
  claim has_same_people(old @manifest, @manifest)

  @buses[id].break_down()
  bus = @buses[id]
  @manifest.abandon(id, if bus.along == 0 { bus.stop } else { none })
}

// Sends a bus for a stranded family, unless it has gone by or can't seat them all.
pub fn Trip.send_for(edit self, id: Size, bus: Size) -> Bool {
  claim has_same_people(old @manifest, @manifest)
  claim result
    == old (@manifest.families.get(id) is some(waiting)
      and @buses.get(bus) is some(sent)
      and is_stuck(@buses, waiting.place)
      and waiting.pickup is none
      and sent.is_under_way()
      and sent.position() <= point_at(@buses, waiting.place)
      and waiting.size <= @manifest.spare(bus))
  claim if result { @manifest.families[id].pickup == bus } else { self == old self }

  family = @manifest.families.get(id) else return false
  point = @point_of(family)
  if not @needs_seats(family) or not @is_behind(bus, point) { return false }
  if not @manifest.reserve(id, bus) { return false }
  @buses[bus].add_pickup(point)
  true
}

pub fn Trip.hire_relief(edit self, town: Stop) {
  @buses.push(Bus(relief_speed, leaves_in: relief_call_out_minutes, from: town))
}

pub fn Trip.hold(edit self, bus: Size, minutes: Size) { @buses[bus].hold(minutes) }

pub fn Trip.leave_in(edit self, bus: Size, minutes: Size) { @buses[bus].leave_in(minutes) }

pub fn Trip.choose_rests(edit self, bus: Size, stops: [Stop]) { @buses[bus].choose_rests(stops) }
