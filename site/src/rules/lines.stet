// Splits a list's text into rows of cells, whatever its columns mean.
import csv
import unicode
import ./names { has_line_break }

// `number` is the one that her spreadsheet shows beside the row. The cells aren't trimmed, so a
// line break at either end of one can still be seen.
pub data Line { number: Int, cells: List<Text>, has_swallowed_rows: Bool }

// A list may lack a column, and a row may leave off its last cells.
pub fn Line.cell(self, place: Size?) -> Str { @cells.get(place else return "") else "" }

// The rows that aren't blank. They end before any row whose quotes can't be made out.
pub data Split { lines: List<Line> = [], unreadable_row: Int? = none }

pub fn split(text: Str, separator: csv.Separator, most_lines: Int? = none) -> Split {
  strict =
    csv.repair(text, separator, csv.Leniency { quotes: :allow_stray, trim_around_quotes: true })
  var reader = csv.reader(strict, separator), lines = List<Line>()
  while lines.size != most_lines {
    has_row = reader.next() catch _ { return Split { lines, unreadable_row: reader.row_number } }
    if not has_row { break }
    if reader.row.all(cell => is_blank(cell, separator)) { continue }
    lines.push(Line {
      number: reader.row_number,
      cells: reader.row,
      has_swallowed_rows: reader.row.any(cell => has_swallowed_rows(cell, separator)),
    })
  }

  Split { lines }
}

// A download has a ' before what a spreadsheet would run or change.
pub fn tidy(cell: Str) -> Text { unicode.trim(csv.unescape_formula(unicode.trim(cell))) }

// The rule for ditto marks. Two of them read as the quotes around one cell, which swallows all that
// lies between them.

// What they've swallowed may be only tabs and line breaks, and that isn't a blank cell.
fn is_blank(cell: Str, separator: csv.Separator) -> Bool {
  if cell.is_empty() { return true }
  tidy(cell).is_empty() and not cell.has(separator) and not has_line_break(cell)
}

// An address may have several lines too, so a line break alone isn't enough.
fn has_swallowed_rows(cell: Str, separator: csv.Separator) -> Bool {
  if not has_line_break(cell) { return false }
  if cell.has(separator) { return true }

  // If the first mark ends its row, there may be no separator, but neither mark touches a word.
  first_line = cell.cut('\n').0.cut('\r').0
  first_line.is_blank() and cell[cell.size - 1].is_space()
}
