// The whole caravan at one minute: its buses, and who is on them.
import ./bus { Bus }
import ./fleet { Pickup, fits_the_bays }
import ./manifest { Family, FamilySize, Manifest, has_same_people }
import ./route { Stop }

// A relief bus is hired in a town on the road. It's quick, and its driver is fresh.
pub const relief_call_out_minutes = 45
const relief_speed = 76

pub type Trip { pub readonly buses: List<Bus>, pub readonly manifest: Manifest = Manifest() }
  // A family's bus is a real one, and so is the bus that it's waiting for.
  claim every family in @manifest.families {
    (if family.place is :on_bus(bus) { bus < @buses.size })
      and (if family.pickup is some(bus) { bus < @buses.size })
  }
  // No stop has more buses in its bays than it has bays.
  claim fits_the_bays(@buses)

pub fn Trip.new(take buses: List<Bus>) -> Trip {
  require buses.all(bus => bus.rest_left == 0)

  Trip { buses }
}

pub fn Trip.book(edit self, size: FamilySize, bus: Size) -> Bool {
  bus < @buses.size and @manifest.book(size, bus)
}

// How far along the road a family is.
pub fn Trip.point_of(self, family: Family) -> Int {
  match family.place {
    :on_bus(bus) => @buses[bus].position()
    :at_stop(stop) => route.position(stop)
  }
}

pub fn Trip.is_stranded(self, family: Family) -> Bool {
  match family.place {
    :on_bus(bus) => @buses[bus].is_broken
    :at_stop(_) => true
  }
}

pub fn Trip.needs_seats(self, family: Family) -> Bool {
  @is_stranded(family) and family.pickup is none
}

pub fn Trip.is_under_way(self, bus: Size) -> Bool {
  bus < @buses.size and @buses[bus].is_under_way()
}

// Buses don't turn back, so only one that has yet to pass a point can pick anyone up there.
pub fn Trip.is_behind(self, bus: Size, point: Int) -> Bool {
  @is_under_way(bus) and @buses[bus].position() <= point
}

pub fn Trip.tick(edit self) {
  claim has_same_people(old @manifest, @manifest)

  for pickup in fleet.tick(edit @buses) { @board(pickup) }
}

fn Trip.board(edit self, pickup: Pickup) {
  claim has_same_people(old @manifest, @manifest)

  for id in 0..@manifest.families.size {
    family = @manifest.families[id]
    if family.pickup == pickup.bus and @point_of(family) == pickup.point { @manifest.board(id) }
  }
}

pub fn Trip.break_down(edit self, id: Size) {
  claim has_same_people(old @manifest, @manifest)

  @buses[id].break_down()
  bus = @buses[id]
  @manifest.abandon(id, if bus.along == 0 { bus.stop } else { none })
}

// Sends a bus for a stranded family, unless it has gone by or can't seat them all.
pub fn Trip.send_for(edit self, id: Size, bus: Size) -> Bool {
  claim has_same_people(old @manifest, @manifest)
  claim if result { old @is_behind(bus, @point_of(@manifest.families[id])) }

  family = @manifest.families.get(id) else return false
  point = @point_of(family)
  if not @needs_seats(family) or not @is_behind(bus, point) { return false }
  if not @manifest.reserve(id, bus) { return false }
  @buses[bus].add_pickup(point)
  true
}

pub fn Trip.hire_relief(edit self, town: Stop) {
  @buses.push(Bus(relief_speed, leaves_in: relief_call_out_minutes, from: town))
}

pub fn Trip.hold(edit self, bus: Size, minutes: Size) { @buses[bus].hold(minutes) }

pub fn Trip.leave_in(edit self, bus: Size, minutes: Size) { @buses[bus].leave_in(minutes) }

pub fn Trip.choose_rests(edit self, bus: Size, stops: [Stop]) { @buses[bus].choose_rests(stops) }
