// Writes a table of text, either lined up for reading or as CSV.
import csv
import printf
import unicode

pub data Column { heading: Text, align: unicode.Align }

// An empty cell means that there's no such value.
pub data Table { columns: List<Column>, rows: List<List<Text>> }

pub fn words(headings: [Text]) -> List<Column> {
  headings.map(heading => Column { heading, align: :left })
}

pub fn numbers(headings: [Text]) -> List<Column> {
  headings.map(heading => Column { heading, align: :right })
}

fn Table.headings(self) -> List<Text> { @columns.map(column => column.heading) }

pub fn Table.aligned(self) -> Text {
  var lines: List<List<Text>> = [@headings()]
  for row in @rows {
    lines.push(row.map(cell => if cell.is_empty() { "-" } else { cell }))
  }

  unicode.format_table(lines, @columns.map(column => column.align))
}

pub fn Table.csv(take self) -> Text {
  var text = csv_line(@headings())
  for edit row in @rows {
    for edit cell in row { make_printable(edit cell) }
    text.add(csv_line(row))
  }

  text
}

// The library quotes a whole row if a cell starts with any punctuation, which "?Aus" doesn't need.
// Only the library knows its other reasons for quotes, such as a formula or a comma. So a row with
// such a cell is tried with one '?' taken off each, and is left unquoted just if that one would be.
fn csv_line(row: [Text]) -> Text {
  if row.any(cell => cell.starts_with("?")) {
    unmarked = row.map(cell => copy cell.trim_prefix("?"))
    if spreadsheet_line(unmarked) == unquoted_line(unmarked) { return unquoted_line(row) }
  }

  spreadsheet_line(row)
}

// Contributors choose the names of sites, so no cell is left for a spreadsheet to run as a formula.
fn spreadsheet_line(row: [Text]) -> Text {
  var writer = csv.Writer.for_people(',', line_ending: :lf)
  writer.write_row(row)
  writer.take_text()
}

fn unquoted_line(row: [Text]) -> Text { row.join(",") + "\n" }

// These are invisible, and common in Hebrew and Arabic.
const direction_marks: List<Text> = ["\u{200e}", "\u{200f}", "\u{61c}"]

// Does what unicode.format_table does to a cell of an aligned table.
fn make_printable(edit cell: Text) {
  if not cell.chars.any(c => c.is_unsafe_to_print()) { return }
  for mark in direction_marks { cell = cell.replace(mark, "") }
  cell = printf.replace_control_chars(cell)
}
