// Reads the CSV tables that are supplied with a run.
import csv
import unicode
import ./line_ends { has_line_end }

// A mistake that makes a whole table unusable.
pub data TableError { line: Int, message: Text }

// The cells of one row, trimmed, in the order that their columns were asked for.
pub data Row { line: Int, cells: List<Text> }

pub fn Row.error(self, message: Str) -> TableError { TableError { line: @line, message } }

// Finds columns by name, and ignores any others. Rows whose cells are all blank are skipped, since
// spreadsheets often export some.
pub fn read_rows(text: Str, columns: [Text]) -> List<Row> {
  for at, line in text.lines() {
    cause = why_row_runs_on(line) else continue
    fail TableError { line: at + 1, message: "{cause}, and a row has to be on one line" }
  }

  parse_rows(text, columns) catch csv.ParseError(e) {
    fail TableError { line: e.line, message: "{e.kind.message()}" }
  }
}

// CSV lets a cell run over several lines, but such a cell may have swallowed the rows below it.
// Any other mistake in the line is left for parse_rows.
fn why_row_runs_on(line: Str) -> Text? {
  if has_line_end(line) { return "a cell has a line break in it" }
  _ = csv.rows(line, ',') catch e {
    if e.kind is :unclosed_quote { return "a quote isn't closed" }
  }

  none
}

fn parse_rows(text: Str, columns: [Text]) -> List<Row> {
  var reader = csv.named_reader(text, ',')
  reader.rename_columns(name => unicode.name_key(name))
  positions = columns.map(column => {
    reader.names.find(column) else fail TableError {
      line: 1,
      message: "the first row has to name the columns {columns.join(", ")}",
    }
  })

  var rows = List<Row>()
  while reader.next() {
    if reader.row.all(cell => cell.is_blank()) { continue }
    cells: List<Text> = positions.map(at => unicode.words(reader.row[at]).join(" "))
    rows.push(Row { line: reader.line, cells })
  }

  rows
}
