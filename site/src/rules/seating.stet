// Turns the rows of the club's own list into bookings. A list is taken whole or not at all.
import unicode
import ./club { Booking, ClubBus, PassengerList, bus_count }
import ./manifest { seats }

pub const most_passengers = bus_count * seats

pub type BusCell = blank | bus(ClubBus) | bad(Text)

// `number` is the one that her spreadsheet shows beside the row.
pub data Row { number: Int, name: Text, family: Text = "", bus: BusCell = :blank }

// Rows with the same key are one family, unless the key is empty.
fn Row.family_key(self) -> Text { unicode.name_key(@family) }

pub type Fault =
  | no_name_column
  | unreadable(row: Int)
  | no_name(row: Int)
  | no_such_bus(row: Int, cell: Text)
  | second_bus(row: Int, family: Text, first: ClubBus)
  | no_passengers
  | too_many(passengers: Int)
  | overbooked(bus: Int, fans: Int)
  | no_room(family: Text, fans: Int)

pub data Refusal { faults: List<Fault> }

// The bookings are in the order of each family's first row.
pub fn book(rows: [Row]) -> PassengerList {
  faults = faulty_rows(rows)
  if not faults.is_empty() { fail Refusal { faults } }
  if rows.is_empty() { fail Refusal { faults: [:no_passengers] } }
  if rows.size > most_passengers { fail Refusal { faults: [:too_many(rows.size)] } }

  families = gather(rows)
  buses = seat(families)
  List.filled_by(families.size, id => Booking {
    surname: families[id].surname,
    members: families[id].rows.map(row => row.name),
    bus: buses[id] else panic("a family has no bus"),
  })
}

pub fn faulty_rows(rows: [Row]) -> List<Fault> {
  var faults = List<Fault>(), first_buses = Map<Text, ClubBus>()
  for row in rows {
    if row.name.is_empty() { faults.push(:no_name(row.number)) }
    if row.bus is :bad(cell) { faults.push(:no_such_bus(row.number, cell)) }
    key = row.family_key()
    if row.bus is :bus(bus) and not key.is_empty() {
      first = first_buses.get_or_insert(key, bus)
      if first != bus { faults.push(:second_bus(row.number, row.family, first)) }
    }
  }

  faults
}

data Household { key: Text, surname: Text, rows: List<Row> }

fn Household.named_bus(self) -> ClubBus? {
  for row in @rows {
    if row.bus is :bus(bus) { return bus }
  }

  none
}

fn gather(rows: [Row]) -> List<Household> {
  var families = List<Household>()
  for row in rows {
    key = row.family_key()
    if not key.is_empty() and families.find_where(family => family.key == key) is some(id) {
      families[id].rows.push(row)
    } else {
      families.push(Household { key, surname: row.family, rows: [row] })
    }
  }

  families
}

// Gives each family a bus. Those that name none go largest first, each to the emptiest bus.
fn seat(families: [Household]) -> List<ClubBus?> {
  var buses = families.map(family => family.named_bus())
  var loads = List.filled_by(bus_count, bus => load_of(bus, families, buses))
  overbooked = positions(bus_count).filter(bus => loads[bus] > seats)
  if not overbooked.is_empty() {
    fail Refusal { faults: overbooked.map(bus => Fault.overbooked(bus, loads[bus])) }
  }

  for id in positions(families.size).sorted_by(id => -families[id].rows.size) {
    if buses[id] is not none { continue }
    fans = families[id].rows.size
    bus = positions(bus_count).min_by(other => loads[other]) else panic("there are no buses")
    if loads[bus] + fans > seats {
      fail Refusal { faults: [:no_room(families[id].surname, fans)] }
    }

    buses[id] = bus
    loads[bus] += fans
  }

  buses
}

fn load_of(bus: Int, families: [Household], buses: [ClubBus?]) -> Int {
  positions(families.size).sum(id => if buses[id] == bus { families[id].rows.size } else { 0 })
}

fn positions(count: Size) -> List<Size> { List.filled_by(count, position => position) }
