test "columns are found by name, whatever their order, case and spacing" {
  expect read_rows("\u{feff}B ,note, a\r\n 1 ,x,\"two,  words\"\r\n,,\r\n3,y,4\r\n", ["a", "b"])
    == [Row { line: 2, cells: ["two, words", "1"] }, Row { line: 4, cells: ["4", "3"] }]
}

test "a missing column is refused" {
  expect read_rows(each("", "a\n1\n", "1,2\n"), ["a", "b"]) fails TableError {
    line: 1,
    message: "the first row has to name the columns a, b",
  }
}

test "damaged CSV is refused at its line" {
  expect read_rows(each("a,b\n1,2\n3\n", "a,b\n1,2\n\"3,4\n"), ["a", "b"]) fails TableError {
    line: 3,
    ..,
  }
}

const unclosed: Str = "a quote isn't closed, and a row has to be on one line"
const broken: Str = "a cell has a line break in it, and a row has to be on one line"

// What may be written in a column that isn't read, and the message that it should get, if any.
table Note       | text: Str              | message: Str {
  empty          | ""                     | ""
  plain          | "Smith"                | ""
  with_comma     | `"Smith, 1900"`        | ""
  quoted_ditto   | `""""`                 | ""
  ditto          | `"`                    | unclosed
  half_quoted    | `"Smith ""Jr""`        | unclosed
  long           | "\"see\nbelow\""       | unclosed
  just_a_break   | "\"\r\n\""             | unclosed
  old_mac        | "\"see\rbelow\""       | broken
  vertical_tab   | "see\u{b}below"        | broken
  line_separator | "\"see\u{2028}below\"" | broken
  paragraph      | "see\u{2029}below"     | broken
}

type Position = Int where 0 <= it <= 2

test "a table gives every row, or is refused at the first that isn't on one line" (
  notes: List<Note>,
  position: Position,
) {
  if not notes.is_empty() {
    expect_every_row(notes, position, each("\n", "\r\n", "\n\n"))
  }
}

test "no notes in three rows can lose one of them" {
  position = each(0..3)
  for first in Note.all {
    for second in Note.all {
      for third in Note.all { expect_every_row([first, second, third], position, "\n") }
    }
  }
}

// Writes a row for each note. The first row names the columns.
fn expect_every_row(notes: [Note], position: Position, line_end: Str) {
  var text = "", rows = List<Row>(), mistakes = List<TableError>()
  for at, note in notes {
    line = text.count("\n") + 1
    var cells: List<Text> = if at == 0 { ["a", "b"] } else { ["a{at}", "b{at}"] }
    if at > 0 { rows.push(Row { line, cells }) }
    if note.message != "" { mistakes.push(TableError { line, message: note.message }) }
    cells.insert(position, note.text)
    text.add(cells.join(",") + line_end)
  }

  given = read_rows(text, ["a", "b"]) catch mistake {
    expect mistakes.first() == mistake
    return
  }

  expect mistakes == [] and given == rows
}

test "any other line end is refused wherever it stands, and ahead of any other mistake" {
  line_end = each("\r", "\u{b}", "\u{c}", "\u{85}", "\u{2028}", "\u{2029}")
  lines: List<Text> = [
    each("a,b,note", "a,wrong,note", "a,b,b"),
    each("1,2,x", "1", `1,5" long,x`, `"1"x,2,y`),
    "",
    `3,4,"Smith, 1900"`,
  ]
  for at, line in lines {
    for cut in 0..=line.size {
      var damaged = copy lines
      damaged[at].insert(cut, line_end)
      expect read_rows(damaged.join("\r\n"), ["a", "b"]) fails TableError {
        line: at + 1,
        message: broken,
      }
    }
  }
}

test "a row on two lines is refused as that, even if it's blank or has the wrong length" {
  row = each(",\"\n\"", "\"\n\"", "1,2,\"\n3,4,\"")
  expect read_rows("a,b\n{row}", ["a", "b"]) fails TableError { line: 2, message: unclosed }
}

test "a stray quote inside a line keeps its own message" {
  expect read_rows("a,b\n1,5\" long\n2,6\" long\n", ["a", "b"]) fails TableError {
    line: 2,
    message: "an unquoted cell contains a quote",
  }
}
