import csv
import ./sample_finds { sure }

// Has the text in every cell that comes from the input.
fn results_with(text: Str) -> Results {
  find = sure(2, 1, text: text)
  Results([find], [find.site.age], :whole)
}

// The two are compared apart from their spaces, since those are what lines a table up.
fn expect_shown_alike(text: Str, section: Section) {
  results = results_with("<{text}>")
  rows = csv.rows(results.csv(section), ',')
    .map(row => row.map(cell => if cell.is_empty() { "-" } else { cell }).join("").replace(" ", ""))
  expect rows == results.text([section]).lines()[1..].map(line => line.replace(" ", ""))
  expect rows.all(row => not row.chars.any(c => c.is_unsafe_to_print()))
}

test "every CSV cell shows any text as the aligned table does" (text: Text) {
  // A sign that could begin a formula gets a ' in CSV, unless something comes before it.
  plain = text.chars.map(c => "_{c}").join("")
  for section in Section.all { expect_shown_alike(plain, section) }
}

test "CSV and the aligned tables agree on every control character and direction mark" {
  (first, last) = each((0, 0xff), (0x600, 0x6ff), (0x2000, 0x206f), (0xfeff, 0xffff))
  section = each(Section.all)
  for code in first..=last {
    expect_shown_alike("{Char.of(u32(code)) else panic("it isn't a surrogate")}", section)
  }
}

test "a formula can't hide behind a mark that's left out" {
  expect csv.rows(results_with("\u{200e}=1").csv(:counts), ',')[1][0] == "'=1"
}

test "a question mark at the start of a cell is no reason for quotes" {
  expect results_with("?Aus").csv(:finds).lines()[1] == "?Aus:1,?Aus,?Aus,2,1,?Aus,?Aus,,sure"
}

test "whatever follows a question mark is read back as one cell, and isn't a formula" {
  (text, shown) = each(("?a,b", "?a,b"), (`?"a"`, `?"a"`), ("?a;=1", "?a;'=1"), ("?", "?"))
  expect csv.rows(results_with(text).csv(:counts), ',')[1] == [shown, "2", "1", "1", "0", "1"]
}
