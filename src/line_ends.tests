import unicode

// This is taken from Unicode's own tables, so it can't share a gap with the list in the code.
fn ends_a_line(c: Char) -> Bool {
  c.is_space() and c != '\t' and unicode.category(c) is not :space_separator
}

test "a line ends at any white space but a space or a tab, and at nothing else" {
  var mistaken = List<Int>()
  for code in 0..=0xffff {
    c = Char.of(u32(code)) else continue
    text = "a{c}b"
    plain = if ends_a_line(c) { "a\nb" } else { text }
    if with_plain_line_ends(text) != plain or has_line_end(text) != ends_a_line(c) {
      mistaken.push(code)
    }
  }

  expect mistaken == []
}
