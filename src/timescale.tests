import ./samples

fn sample() -> Timescale { Timescale.parse(samples.intervals_csv) }
fn with_rows(rows: Str) -> Timescale { Timescale.parse("name,start_ma,end_ma\n{rows}") }

test "an interval is found whatever its case and spacing" {
  expect sample().resolve(each("Late Cretaceous", " late \t CRETACEOUS "))
    == Interval { name: "Late Cretaceous", span: Span { older: 100.5, younger: 66 } }
}

test "a range runs from the start of one interval to the end of the other" {
  separator = each("-", " - ", "–", " — ", " to ", " TO ")
  expect sample().resolve("Santonian{separator}Danian")
    == Interval { name: "Santonian to Danian", span: Span { older: 86.3, younger: 61.6 } }
  expect sample().resolve("Late Cretaceous{separator}Danian").span
    == Span { older: 100.5, younger: 61.6 }
}

test "a range may be written youngest first" {
  expect sample().resolve("Danian - Santonian").span == Span { older: 86.3, younger: 61.6 }
}

test "a range that names a subdivision still takes in the whole broad interval" {
  expect sample().resolve(each("Late Cretaceous - Campanian", "Campanian - Late Cretaceous")).span
    == Span { older: 100.5, younger: 66 }
}

test "an age that the table doesn't give isn't guessed at" {
  age = each("", "Jurassic", "late Campanian", "Campanian?", "Danian -", "Danian-Danian-Danian")
  expect sample().resolve(age) fails :unknown
}

test "names may hold a separator, unless a range could then be read in two ways" {
  scale = with_rows("A,9,8\nA-B,8,7\nB-C,7,6\nC,6,5\nB,5,4")
  expect scale.resolve("A-B").span == Span { older: 8, younger: 7 }
  expect scale.resolve("A-B to C").span == Span { older: 8, younger: 5 }
  expect scale.resolve("A-B-C") fails :ambiguous
}

test "an interval's name is noticed among other words, but not inside one" {
  expect sample().is_named_in(each("Danian", "Pit 5:danian?", "é–late  Cretaceous, perhaps"))
  expect not sample().is_named_in(each("", "Jordanian", "Danian2", "late, Cretaceous", "é – ?"))
}

test "intervals are listed oldest first, each ahead of its subdivisions" {
  expect with_rows("Late,5,0\nEarly,9,5\nWhole,9,0").intervals().map(interval => interval.name)
    == ["Whole", "Early", "Late"]
}

test "a row that isn't an interval is refused" {
  row = each(",2,1", "B,1,2", "B,1,1", "B,1,-1", "B,old,1", "B,2,", "B,1.0000001,0", "a,2,1")
  expect with_rows("A,9,8\n{row}") fails tables.TableError { line: 3, .. }
}

expect spans.format_ma(100) == "100" and spans.format_ma(0.0042) == "0.0042"
expect spans.format_ma(0) == "0"
