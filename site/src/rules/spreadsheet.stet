// The passenger list as a spreadsheet has it: a CSV file, or rows that were copied from one.
import csv
import unicode
import ./club { Booking, ClubBus, PassengerList }
import ./names { has_line_break, is_loadable_name }
import ./seating { BusCell, Fault, Misreading, Refusal, Row }

table Column | portuguese: Str | unaccented: Str {
  name       | "nome"          | "nome"
  family     | "família"       | "familia"
  bus        | "ônibus"        | "onibus"
}

// A tie goes to the earliest, so that a list with one column keeps the commas in its names.
const separators: List<csv.Separator> = ['\t', ';', ',']

// A spreadsheet in Brazil expects semicolons, and needs the byte order mark to show accents.
pub fn write(booked: [Booking]) -> Text {
  var sheet = csv.Writer.for_people(';', [:words, :words])
  sheet.write_row(["name", "family", "bus"])
  for booking in booked {
    for name in booking.members {
      sheet.write_row([name, booking.surname, "{booking.bus + 1}"])
    }
  }

  "\u{feff}{sheet.take_text()}"
}

pub fn read(text: Str) -> PassengerList {
  separator = separators.max_by(tried => columns_named(text, tried)) else panic("there are three")
  (lines, broken_row) = split(text, separator)
  header = lines.first()?.cells else []
  if Column.name.place_in(header) is none {
    fail Refusal {
      faults: [
        if lines.is_empty() and broken_row is some(row) {
          :unreadable(row)
        } else {
          :no_name_column
        },
      ],
    }
  }

  places = Column.all.map(column => column.place_in(header))
  rows = lines[1..].map(line => Row {
    number: line.number,
    name: line.cell(places[Int(Column.name)]),
    family: line.cell(places[Int(Column.family)]),
    bus: read_bus(line.cell(places[Int(Column.bus)])),
    misreading: line.misreading(separator, places, header.size),
  })

  var faults = seating.faulty_rows(rows)
  if lines[0].runs_on(separator, []) { faults.insert(0, :misread(lines[0].number, :runs_on)) }
  if broken_row is some(row) { faults.push(:unreadable(row)) }
  if not faults.is_empty() { fail Refusal { faults } }

  seating.book(rows)
}

// A heading may have another separator in it, so each is judged by the columns that it finds.
fn columns_named(text: Str, separator: csv.Separator) -> Int {
  header = split(text, separator, most_lines: 1).0.first()?.cells else []
  Column.all.count(column => column.place_in(header) is not none)
}

fn Column.place_in(self, header: [Text]) -> Size? {
  keys = header.map(cell => unicode.name_key(tidy(cell)))
  keys.find_where(key => key == @name or key == @portuguese or key == @unaccented)
}

fn read_bus(cell: Str) -> BusCell {
  if cell.is_empty() { return :blank }
  if cell.bytes.parse_digits(10) is some(number) and ClubBus.of(number - 1) is some(bus) {
    :bus(bus)
  } else {
    :bad(cell)
  }
}

// The cells aren't trimmed, since what ditto marks have swallowed may be only spaces.
data Line { number: Int, cells: List<Text> }

// A row may leave off its last cells.
fn Line.cell(self, place: Size?) -> Text { tidy(@cells.get(place else return "") else "") }

// A row gets only the first of these, which may well be the cause of the others.
fn Line.misreading(self, separator: csv.Separator, places: [Size?], headings: Size) -> Misreading? {
  if @runs_on(separator, places) { return :runs_on }
  for place in headings..@cells.size {
    if not @cell(place).is_empty() { return :extra_cells }
  }

  if is_loadable_name(@cell(places[Int(Column.name)])) { none } else { :tab_in_name }
}

// Two ditto marks read as the quotes around one cell, which swallows the rows between them. An
// address may have several lines too, but the cells at `one_line_places` may not.
fn Line.runs_on(self, separator: csv.Separator, one_line_places: [Size?]) -> Bool {
  for place, cell in @cells {
    if not has_line_break(cell) { continue }
    if cell.has(separator) or one_line_places.has(place) { return true }

    // If the first mark ends its row, there may be no separator, but neither mark touches a word.
    first_line = cell.cut('\n').0.cut('\r').0
    if first_line.is_blank() and cell[cell.size - 1].is_space() { return true }
  }

  false
}

// The rows that aren't blank, and the number of a row that can't be read, which ends them.
fn split(text: Str, separator: csv.Separator, most_lines: Int? = none) -> (List<Line>, Int?) {
  strict =
    csv.repair(text, separator, csv.Leniency { quotes: :allow_stray, trim_around_quotes: true })
  var reader = csv.reader(strict, separator), lines = List<Line>()
  while lines.size != most_lines {
    has_row = reader.next() catch _ { return (lines, reader.row_number) }
    if not has_row { break }

    // A row of ditto marks reads as cells of tabs and line breaks, and isn't a blank one.
    if reader.row.any(
      cell => not tidy(cell).is_empty() or cell.has(separator) or has_line_break(cell)
    ) {
      lines.push(Line { number: reader.row_number, cells: reader.row })
    }
  }

  (lines, none)
}

// `write` puts a ' before what a spreadsheet would run or change.
fn tidy(cell: Str) -> Text { unicode.trim(csv.unescape_formula(unicode.trim(cell))) }
