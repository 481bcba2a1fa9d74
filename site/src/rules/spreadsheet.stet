// The passenger list as a spreadsheet has it: a CSV file, or rows that were copied from one.
import csv
import unicode
import ./club { Booking, ClubBus, PassengerList }
import ./lines { Line, tidy }
import ./names
import ./seating { BusCell, Fault, Misreading, Refusal, Row }

table Column | portuguese: Str | unaccented: Str {
  name       | "nome"          | "nome"
  family     | "família"       | "familia"
  bus        | "ônibus"        | "onibus"
}

// A tie goes to the earliest, so that a list with one column keeps the commas in its names.
const separators: List<csv.Separator> = ['\t', ';', ',']

// A spreadsheet in Brazil expects semicolons, and needs the byte order mark to show accents.
pub fn write(booked: [Booking]) -> Text {
  var sheet = csv.Writer.for_people(';', [:words, :words])
  sheet.write_row(["name", "family", "bus"])
  for booking in booked {
    for name in booking.members {
      sheet.write_row([name, booking.surname, "{booking.bus + 1}"])
    }
  }

  "\u{feff}{sheet.take_text()}"
}

pub fn read(text: Str) -> PassengerList {
  split = lines.split(text, separator_of(text))
  unreadable = split.unreadable_row.map(row => Fault.unreadable(row))
  heading = split.lines.first() else fail Refusal { faults: [unreadable else :no_name_column] }
  layout = layout_of(heading.cells) else fail Refusal { faults: [:no_name_column] }

  var other_faults = List<Fault>()
  if heading.has_swallowed_rows { other_faults.push(:misread(heading.number, :runs_on)) }
  if unreadable is some(fault) { other_faults.push(fault) }
  seating.book(split.lines[1..].map(line => layout.row_of(line)), other_faults)
}

// A heading may have another separator in it, so each is judged by the columns that it finds.
fn separator_of(text: Str) -> csv.Separator {
  separators.max_by(separator => {
    headings = lines.split(text, separator, most_lines: 1).lines.first()?.cells else []
    Column.all.count(column => column.place_in(headings) is not none)
  }) else panic("there are three")
}

fn Column.place_in(self, headings: [Text]) -> Size? {
  keys = headings.map(cell => unicode.name_key(tidy(cell)))
  keys.find_where(key => key == @name or key == @portuguese or key == @unaccented)
}

// Where each column is in a row, and how many cells the heading row has.
data Layout { name: Size, family: Size?, bus: Size?, width: Size }

fn layout_of(headings: [Text]) -> Layout? {
  Layout {
    name: try Column.name.place_in(headings),
    family: Column.family.place_in(headings),
    bus: Column.bus.place_in(headings),
    width: headings.size,
  }
}

fn Layout.row_of(self, line: Line) -> Row {
  name = tidy(line.cell(@name))
  Row {
    number: line.number,
    name,
    family: tidy(line.cell(@family)),
    bus: read_bus(tidy(line.cell(@bus))),
    misreading: @misreading(line, name),
  }
}

// A row gets only the first of these, which may well be the cause of the others.
fn Layout.misreading(self, line: Line, name: Str) -> Misreading? {
  // Only a column that's ignored may have several lines.
  in_use = [some(@name), @family, @bus]
  if line.has_swallowed_rows or in_use.any(place => names.has_line_break(line.cell(place))) {
    return :runs_on
  }

  for place in @width..line.cells.size {
    if not tidy(line.cells[place]).is_empty() { return :extra_cells }
  }

  if names.is_loadable_name(name) { none } else { :tab_in_name }
}

fn read_bus(cell: Str) -> BusCell {
  if cell.is_empty() { return :blank }
  if cell.bytes.parse_digits(10) is some(number) and ClubBus.of(number - 1) is some(bus) {
    :bus(bus)
  } else {
    :bad(cell)
  }
}
