test "columns are found by name, whatever their order, case and spacing" {
  expect read_rows("\u{feff}B ,note, a\r\n 1 ,x,\"two,  words\"\r\n,,\r\n3,y,4\r\n", ["a", "b"])
    == [Row { line: 2, cells: ["two, words", "1"] }, Row { line: 4, cells: ["4", "3"] }]
}

test "a missing column is refused" {
  expect read_rows(each("", "a\n1\n", "1,2\n"), ["a", "b"]) fails TableError {
    line: 1,
    message: "the first row has to name the columns a, b",
  }
}

test "damaged CSV is refused at its line" {
  expect read_rows(each("a,b\n1,2\n3\n", "a,b\n1,2\n\"3,4\n"), ["a", "b"]) fails TableError {
    line: 3,
    ..,
  }
}
