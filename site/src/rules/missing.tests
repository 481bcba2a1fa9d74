import ./spreadsheet

// There are few names and families, so that they repeat.
data Fan { is_ana: Bool, is_silva: Bool?, is_shouted: Bool }

fn Fan.cells(self) -> List<Text> {
  family: Text = match @is_silva {
    none => ""
    some(true) => "Silva"
    some(false) => "Conceição"
  }

  [if @is_ana { "Ana" } else { "João" }, family]
}

fn list_of(fans: [Fan]) -> List<Booking> {
  rows = fans.map(fan => if fan.is_shouted {
    unicode.upper(fan.cells().join(";"))
  } else {
    fan.cells().join(";")
  })

  spreadsheet.read("name;family\n{rows.join("\n")}")
}

test "whatever the two lists, the missing are just those who would lose their seats" (
  mine: [Fan; 6],
  next: [Fan; 5],
) {
  var unmatched = mine.map(fan => fan.cells())
  for fan in next {
    if unmatched.find(fan.cells()) is some(at) { unmatched.remove(at) }
  }

  found = left_off(list_of(mine), list_of(next))
  expect found.map(fan => unicode.lower("{fan.name};{fan.surname}")).sorted()
    == unmatched.map(cells => unicode.lower(cells.join(";"))).sorted()
}
