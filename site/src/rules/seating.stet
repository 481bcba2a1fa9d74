// Turns the rows of the club's own list into bookings. A list is taken whole or not at all.
import unicode
import ./club { Booking, ClubBus, PassengerList, bus_count }
import ./lists { positions }
import ./manifest { seats }

pub const most_passengers = bus_count * seats

pub type BusCell = blank | bus(ClubBus) | bad(Text)

// A sign that a row's cells aren't the ones that she meant.
pub type Misreading = runs_on | extra_cells | tab_in_name

// `number` is the one that her spreadsheet shows beside the row.
pub data Row {
  number: Int,
  name: Text,
  family: Text = "",
  bus: BusCell = :blank,
  misreading: Misreading? = none,
}

// Rows with the same key are one family, unless the key is empty.
fn Row.family_key(self) -> Text { unicode.name_key(@family) }

pub type Fault =
  | no_name_column
  | unreadable(row: Int)
  | misread(row: Int, sign: Misreading)
  | no_name(row: Int)
  | no_such_bus(row: Int, cell: Text)
  | second_bus(row: Int, family: Text, first: ClubBus)
  | no_passengers
  | too_many(passengers: Int)
  | overbooked(bus: Int, fans: Int)
  | no_room(family: Text, fans: Int)

// Rows are numbered from 1, so a fault of the whole list comes before theirs.
fn Fault.row(self) -> Int {
  match self {
    :unreadable(row) | :misread(row, _) | :no_name(row) => row
    :no_such_bus(row, _) | :second_bus(row, _, _) => row
    else => 0
  }
}

pub data Refusal { faults: List<Fault> }

// The bookings are in the order of each family's first row. `other_faults` are those of rows that
// aren't passengers', such as the heading. A refusal gives all the faults from the top of the list
// down.
pub fn book(rows: [Row], other_faults: [Fault] = []) -> PassengerList {
  claim if succeeds { are_sound(rows) and result.size == gather(rows).size }
  claim if succeeds { other_faults.is_empty() }

  // Each family has one booking, with all of its rows' names, on any bus that one of them names.
  claim if succeeds {
    every id, family in gather(rows) {
      result[id].members == family.rows.map(row => row.name) and every row in family.rows {
        if row.bus is :bus(named) { result[id].bus == named }
      }
    }
  }

  // Nobody is lost or doubled.
  claim if succeeds { result.sum(booking => booking.members.size) == rows.size }

  faults = faulty_rows(rows) + other_faults
  if not faults.is_empty() {
    fail Refusal { faults: faults.sorted_by(fault => fault.row()) }
  }

  if rows.is_empty() { fail Refusal { faults: [:no_passengers] } }
  if rows.size > most_passengers { fail Refusal { faults: [:too_many(rows.size)] } }

  seat(gather(rows)).map(family => Booking {
    surname: family.surname,
    members: family.rows.map(row => row.name),
    bus: family.bus else panic("a family has no bus"),
  })
}

spec fn are_kin(a: Row, b: Row) -> Bool {
  a.family_key() != "" and a.family_key() == b.family_key()
}

spec fn are_sound(rows: [Row]) -> Bool {
  every row in rows {
    row.misreading is none and row.name != "" and row.bus is not :bad(_) and every other in rows {
      if are_kin(row, other) and row.bus is :bus(a) and other.bus is :bus(b) { a == b }
    }
  }
}

fn faulty_rows(rows: [Row]) -> List<Fault> {
  claim result.is_empty() == are_sound(rows)

  var faults = List<Fault>(), first_buses = Map<Text, ClubBus>()
  for at, row in rows {
    // While the rows are sound, the first bus that a family named is the only one.
    invariant faults.is_empty() == are_sound(rows[..at])
    invariant every key, bus in first_buses {
      any earlier in rows[..at] { earlier.family_key() == key and earlier.bus == :bus(bus) }
    }

    invariant if faults.is_empty() {
      every earlier in rows[..at] {
        if earlier.family_key() != "" and earlier.bus is :bus(bus) {
          first_buses.get(earlier.family_key()) == bus
        }
      }
    }

    if row.misreading is some(sign) { faults.push(:misread(row.number, sign)) }
    if row.name.is_empty() { faults.push(:no_name(row.number)) }
    if row.bus is :bad(cell) { faults.push(:no_such_bus(row.number, cell)) }
    key = row.family_key()
    if row.bus is :bus(bus) and not key.is_empty() {
      first = first_buses.get_or_insert(key, bus)
      if first != bus { faults.push(:second_bus(row.number, row.family, first)) }
    }
  }

  faults
}

// `bus` is one that a row names, until the rest have been seated.
data Household { key: Text, surname: Text, rows: List<Row> = [], bus: ClubBus? = none }

// Every row is in just one family, with all of its kin and nobody else.
spec fn are_gathered(rows: [Row], families: [Household]) -> Bool {
  families.sum(family => family.rows.size) == rows.size
    and (every row: Row {
      families.sum(family => family.rows.count_of(row)) == rows.count_of(row)
    })
    and (every id, family in families {
      family.rows.size > 0
        and (every row in family.rows { row.family_key() == family.key })
        and if family.key == "" {
          family.rows.size == 1
        } else {
          every other in 0..id { families[other].key != family.key }
        }
    })
}

spec fn Household.has_named_bus(self) -> Bool {
  if @bus is some(bus) {
    any row in @rows { row.bus == :bus(bus) }
  } else {
    every row in @rows { row.bus is not :bus(_) }
  }
}

fn gather(rows: [Row]) -> List<Household> {
  claim are_gathered(rows, result)
  claim every family in result {
    family.has_named_bus() and every row in family.rows { rows.has(row) }
  }

  var families = List<Household>()
  for at, row in rows {
    invariant are_gathered(rows[..at], families)

    key = row.family_key()
    named = if row.bus is :bus(bus) { some(bus) } else { none }
    if not key.is_empty() and families.find_where(family => family.key == key) is some(id) {
      families[id].rows.push(row)
      if named is not none { families[id].bus = named }
    } else {
      families.push(Household { key, surname: row.family, rows: [row], bus: named })
    }
  }

  families
}

// Those that name no bus go largest first, each to the emptiest.
fn seat(take families: List<Household>) -> List<Household> {
  claim if succeeds { are_only_seated(old families, result) }
  claim if succeeds {
    every bus: ClubBus { load_of(result, bus) <= seats }
  }

  var loads = List.filled(bus_count, 0)
  for done, family in families {
    invariant every bus: ClubBus { load_of(families[..done], bus) == loads[bus] }

    if family.bus is some(bus) { loads[bus] += family.rows.size }
  }

  overbooked = positions(bus_count).filter(bus => loads[bus] > seats)
  if not overbooked.is_empty() {
    fail Refusal { faults: overbooked.map(bus => Fault.overbooked(bus, loads[bus])) }
  }

  largest_first = positions(families.size).sorted_by(id => -families[id].rows.size)
  for id in largest_first {
    invariant every bus: ClubBus { load_of(families, bus) == loads[bus] <= seats }

    if families[id].bus is not none { continue }
    fans = families[id].rows.size
    bus = positions(bus_count).min_by(other => loads[other]) else panic("there are no buses")
    if loads[bus] + fans > seats {
      fail Refusal { faults: [:no_room(families[id].surname, fans)] }
    }

    families[id].bus = bus
    loads[bus] += fans
  }

  families
}

spec fn are_only_seated(before: [Household], after: [Household]) -> Bool {
  after.size == before.size and every id, family in before {
    after[id].rows == family.rows and (family.bus is none or after[id].bus == family.bus)
  }
}

spec fn load_of(families: [Household], bus: Int) -> Int {
  families.sum(family => if family.bus == bus { family.rows.size } else { 0 })
}
