// The table of named intervals, and the ages that are written with their names.
import unicode
import ./spans { Ma, Span }
import ./tables

// An interval of the table, or a range of two.
pub data Interval { name: Text, span: Span }

pub type Timescale { by_key: Map<Text, Interval>, longest_key: Size }

pub type AgeError = unknown | ambiguous

const range_separators: List<Text> = ["-", "–", "—", " to "]

fn key_of(name: Str) -> Text { unicode.name_key(unicode.words(name).join(" ")) }

fn parse_ma(row: tables.Row, cell: Str) -> Ma {
  if Ma.read(cell) is some(ma) and ma >= 0 { return ma }
  fail row.error("'{cell}' isn't a number of millions of years, from 0 up, with at most 6 decimals")
}

pub fn Timescale.parse(text: Str) -> Timescale {
  var by_key = Map<Text, Interval>(), longest_key: Size = 0
  for row in tables.read_rows(text, ["name", "start_ma", "end_ma"]) {
    name = row.cells[0]
    if name.is_empty() { fail row.error("the interval has no name") }
    if name.has('#') or name.has('|') {
      fail row.error("a header can't give the name '{name}', as it has a '#' or a '|'")
    }

    older = parse_ma(row, row.cells[1])
    younger = parse_ma(row, row.cells[2])
    if older <= younger { fail row.error("{name} has to start before it ends") }

    key = key_of(name)
    if by_key.has(key) { fail row.error("{name} is listed twice") }
    longest_key = max(longest_key, key.size)
    by_key[key] = Interval { name, span: Span { older, younger } }
  }

  Timescale { by_key, longest_key }
}

// Oldest first, with each interval ahead of its subdivisions.
pub fn Timescale.intervals(self) -> List<Interval> {
  @by_key.values().sorted_by(interval => (-interval.span.older, interval.span.younger))
}

// Reads the name of an interval, or a range such as "Campanian to Maastrichtian".
pub fn Timescale.resolve(self, age: Str) -> Interval {
  key = key_of(age)
  if @by_key.get(key) is some(interval) { return interval }

  match @readings_as_range(key) {
    [] => fail AgeError.unknown
    [range] => range
    else => fail AgeError.ambiguous
  }
}

pub fn Timescale.is_age(self, text: Str) -> Bool {
  _ = @resolve(text) catch e { return e is :ambiguous }
  true
}

// Whether an interval's name stands anywhere in the text, other than as part of a longer word.
pub fn Timescale.is_named_in(self, text: Str) -> Bool {
  key = key_of(text)
  var starts: List<Int> = [0], ends = List<Int>()
  for (at, c) in unicode.char_indices(key) {
    if unicode.is_letter(c) or c.is_digit() { continue }
    ends.push(at)
    starts.push(at + c.utf8_size())
  }

  ends.push(key.size)
  for first, start in starts {
    for end in ends[first..] {
      if end - start > @longest_key { break }
      if @by_key.has(key[start..end]) { return true }
    }
  }

  false
}

// A name may itself hold a separator, so each one is tried, as far as the first name could reach.
fn Timescale.readings_as_range(self, key: Str) -> List<Interval> {
  var readings = List<Interval>()
  for (at, _) in unicode.char_indices(key) {
    if at > @longest_key + 1 { break }  // There may be a space before the separator.
    for separator in range_separators {
      rest = key[at..].strip_prefix(separator) else continue
      from = @by_key.get(key[..at].trim()) else continue
      to = @by_key.get(rest.trim()) else continue
      readings.push(Interval { name: "{from.name} to {to.name}", span: from.span.joined(to.span) })
    }
  }

  readings
}
