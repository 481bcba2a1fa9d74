// The club's twelve buses, their hours, and the fans who have booked them.
import json { Json }
import ./bus { Bus }
import ./made_up
import ./manifest { seats }
import ./route { Speed }
import ./trip { Trip }

pub const bus_count = 12
pub type ClubBus = Int where 0 <= it < bus_count

// Relief buses are numbered after the club's own.
pub fn is_relief(bus: Int) -> Bool { bus >= bus_count }

const minutes_between_buses = 3
const speeds: List<Speed> = [71, 73, 72, 73, 72, 69, 70, 68, 71, 69, 70, 68]

pub const fewest_per_bus = 20
pub type FansPerBus = Int where fewest_per_bus <= it <= seats

// Times of day are in minutes since the midnight before the buses leave, so that they keep their
// order.
pub const earliest_start = 18 * 60
pub const latest_start = 24 * 60
pub const earliest_escort = (24 + 5) * 60
pub const latest_escort = (24 + 12) * 60

pub type StartTime = Int where earliest_start <= it <= latest_start
pub type EscortTime = Int where earliest_escort <= it <= latest_escort

pub data Setup {
  start: StartTime = 21 * 60 + 40,
  escort: EscortTime = (24 + 8) * 60,
  fans_per_bus: FansPerBus = 37,
  own_list: PassengerList? = none,  // If there is one, it takes the place of the made-up fans.
}

pub Setup is Json

// Everywhere else, a time is the number of minutes since the first bus left.
pub fn Setup.escort_minute(self) -> Size { @escort - @start }

pub fn Setup.bookings(self) -> List<Booking> { @own_list else made_up.families(@fans_per_bus) }

pub fn Setup.has_same_crowd(self, other: Setup) -> Bool {
  @own_list == other.own_list and (@own_list is not none or @fans_per_bus == other.fans_per_bus)
}

// A booking has the same place in its list as its family has in the manifest. A fan who travels
// alone may have no surname.
pub data Booking { surname: Text, members: List<Text>, bus: Size }
pub Booking is Json

pub type PassengerList = List<Booking> where can_set_out(it)

fn can_set_out(booked: [Booking]) -> Bool {
  not booked.is_empty()
    and booked.all(booking => booking.members.size > 0 and booking.bus < bus_count)
    and List.filled_by(bus_count, bus => booked_on(booked, bus)).all(load => load <= seats)
}

// What the page calls a booking: "Silva family", or a lone fan's whole name.
pub fn Booking.label(self) -> Text {
  [only] = @members else return "{@surname} family"

  // The club's own list may have the surname in the name already.
  if only.ends_with(@surname) { only } else { "{only} {@surname}" }
}

pub fn head_count(booked: [Booking]) -> Int { booked.sum(booking => booking.members.size) }

pub fn booked_on(booked: [Booking], bus: Int) -> Int {
  booked.sum(booking => if booking.bus == bus { booking.members.size } else { 0 })
}

// The caravan before it leaves, with no rests planned.
pub fn line_up(booked: [Booking]) -> Trip {
  claim result.buses.size == bus_count and result.manifest.families.size == booked.size
  claim every id, family in result.manifest.families {
    family.size == booked[id].members.size and family.place == :on_bus(booked[id].bus)
  }

  var trip = Trip(List.filled_by(bus_count, id => Bus(speeds[id], id * minutes_between_buses)))
  for booking in booked {
    if not trip.book(booking.members.size, booking.bus) { panic("a bus was oversold") }
  }

  trip
}

test "a lone fan's surname is given once, if there is one" {
  (name, surname) = each(("Ana", "Silva"), ("Ana Silva", "Silva"), ("Ana Silva", ""))
  expect Booking { surname, members: [name], bus: 0 }.label() == "Ana Silva"
}
