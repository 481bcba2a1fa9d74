// Rows from number 2 on. Each group is a family, how many rows it has, and the bus that they name.
fn rows_of(groups: [(Text, Int, BusCell)]) -> List<Row> {
  var rows = List<Row>()
  for (family, count, bus) in groups {
    for _ in 0..count {
      rows.push(Row { number: rows.size + 2, name: "Ana", family, bus })
    }
  }

  rows
}

fn faults_of(rows: [Row]) -> List<Fault> {
  _ = book(rows) catch refusal { return refusal.faults }
  []
}

fn seated(groups: [(Text, Int, BusCell)]) -> List<Text> {
  book(rows_of(groups)).map(booking => "{booking.surname} {booking.members.size} on {booking.bus}")
}

test "one member's bus is the family's, and the rest go largest first to the emptiest bus" {
  expect seated([
    ("A", 1, :blank),
    ("Conceição", 1, :blank),
    ("B", 2, :blank),
    ("", 2, :blank),
    ("CONCEIC\u{327}A\u{303}O", 1, :bus(1)),
    ("C", 2, :blank),
  ]) == ["A 1 on 3", "Conceição 2 on 1", "B 2 on 0", " 1 on 4", " 1 on 5", "C 2 on 2"]
}

test "every faulty row is given, with each of its faults" {
  expect faults_of([
    Row { number: 2, name: "Ana", family: "Silva", bus: :bad("0") },
    Row { number: 3, name: "", family: "Silva", bus: :bus(0) },
    Row { number: 5, name: "", family: "SILVA", bus: :bus(1) },
    Row { number: 6, name: "Caio", family: "Silva", bus: :bus(1) },
    Row { number: 7, name: "Davi", family: "Silva", bus: :bus(0) },
  ])
    == [
      :no_such_bus(2, "0"),
      :no_name(3),
      :no_name(5),
      :second_bus(5, "SILVA", 0),
      :second_bus(6, "Silva", 0),
    ]
}

test "a list has 1 to 528 passengers" {
  expect faults_of([]) == [:no_passengers]
  expect faults_of(rows_of([("", 528, :blank)])) == []
  expect faults_of(rows_of([("", 529, :blank)])) == [:too_many(529)]
}

test "every bus with over 44 is named, counting those who only follow their family" {
  expect faults_of(rows_of([
    ("", 44, :bus(0)),
    ("", 45, :bus(1)),
    ("A", 45, :blank),
    ("A", 1, :bus(11)),
  ])) == [:overbooked(1, 45), :overbooked(11, 46)]
}

test "a family may fill a bus, but no more" {
  expect seated([("A", 44, :blank)]) == ["A 44 on 0"]
  expect faults_of(rows_of([("A", 45, :blank)])) == [:no_room("A", 45)]
}

// The README's seating rule, worked slowly: a family rides any bus that it names, and the others go
// largest first, each to the bus with the most free seats. This is none if the list is refused.
fn model(rows: [Row]) -> List<Booking>? {
  var families = List<List<Row>>()
  for at, row in rows {
    surname = row.family.lower_ascii()
    if surname == "" {
      families.push([row])
    } else if rows[..at].all(earlier => earlier.family.lower_ascii() != surname) {
      families.push(rows.filter(other => other.family.lower_ascii() == surname))
    }
  }

  var free = List.filled(12, 44), buses = List.filled(families.size, -1)
  for id, family in families {
    for row in family {
      :bus(bus) = row.bus else continue
      if buses[id] >= 0 and buses[id] != bus { return none }
      buses[id] = bus
    }

    if buses[id] >= 0 { free[buses[id]] -= family.size }
  }

  for size in reverse 1..=rows.size {
    for id, family in families {
      if family.size != size or buses[id] >= 0 { continue }
      buses[id] = try free.find(try free.max())
      free[buses[id]] -= size
    }
  }

  if rows.is_empty() or free.any(count => count < 0) { return none }
  List.filled_by(families.size, id => Booking {
    surname: families[id][0].family,
    members: families[id].map(row => row.name),
    bus: buses[id],
  })
}

type Surname = Int where 0 <= it < 26
type Heads = Int where 0 <= it <= 30
data Run { surname: Surname, is_capital: Bool, heads: Heads, bus: ClubBus? }

test "the seating agrees with a slow model of its rule" (runs: [Run; 20], named: u8) {
  var rows = List<Row>()
  for at, run in runs {
    letter = "abcdefghijklmnopqrstuvwxyz"[run.surname..run.surname + 1]
    family: Text = if run.surname < 3 {
      ""
    } else if run.is_capital {
      letter.upper_ascii()
    } else {
      letter
    }

    for member in 0..run.heads {
      bus: BusCell = if run.bus is some(id) and member == 1 and at < named % 8 {
        :bus(id)
      } else {
        :blank
      }

      rows.push(Row { number: rows.size + 2, name: "Fan {rows.size}", family, bus })
    }
  }

  match model(rows) {
    some(booked) => expect book(rows) == booked
    none => expect book(rows) fails Refusal { .. }
  }
}
