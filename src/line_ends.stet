// The ways in which a line of an input file can end.

// These are all that Unicode has. CR LF comes ahead of CR, so that it's taken for just one.
const besides_lf: List<Text> = ["\r\n", "\r", "\u{b}", "\u{c}", "\u{85}", "\u{2028}", "\u{2029}"]

pub fn has_line_end(text: Str) -> Bool {
  text.has('\n') or besides_lf.any(line_end => text.contains(line_end))
}

pub fn with_plain_line_ends(take text: Text) -> Text {
  for line_end in besides_lf { text = text.replace(line_end, "\n") }
  text
}
