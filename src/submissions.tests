import unicode
import ./samples
import ./spans

fn submit(text: Str, taxa: Taxa? = none) -> Submission {
  renamings = Renamings.parse("{samples.renamings_csv}\nOus ous,Ous ous")
  parse("in", text, Timescale.parse(samples.intervals_csv), renamings, taxa)
}

fn Submission.placed(self) -> List<Text> {
  @finds.map(find => "{find.line} {find.genus() else "-"} {find.site.name} {find.site.age.name}")
}

test "each find takes the age of the header above it" {
  lines: List<Text> = [
    "\u{feff}# Summer's work",
    "site Quarry #3 | campanian | Alberta | 2026",
    "  Aus bus  # one tooth | worn?",
    "",
    "SITE B|Campanian-Danian # roughly",
    " Cus sp.",
    "\tTheropoda indet.",
  ]
  submission = submit(lines.join(each("\n", "\r\n", "\r")))
  expect submission.placed()
    == ["3 Aus Quarry #3 Campanian", "6 Cus B Campanian to Danian", "7 - B Campanian to Danian"]
  expect submission.finds.all(find => not find.is_doubtful)
  expect submission.rejections == []
}

test "any white space indents a find, and a byte order mark is passed over" {
  lines: List<Text> = [
    "\u{feff}site A | Campanian",
    " Aus bus",
    "# collected in two seasons",
    "",
    "\tCus?",
    "  site B | Danian",
    "{each("\u{a0}", "\u{2003}", "\u{3000}")}Eus sp.",
    "\u{feff}  Gus hus",
  ]
  submission = submit(lines.join("\n"))
  expect submission.placed()
    == ["2 Aus A Campanian", "5 Cus A Campanian", "7 Eus B Danian", "8 Gus B Danian"]
  expect submission.rejections == []
}

test "a renamed species moves to its latest genus, and keeps its doubt" {
  submission =
    submit("site A | Danian\n Manospondylus gigas\n Manospondylus cf. gigas\n Manospondylus sp.")
  expect submission.placed()
    == ["2 Tyrannosaurus A Danian", "3 Tyrannosaurus A Danian", "4 Manospondylus A Danian"]
  expect submission.finds.map(find => find.is_doubtful) == [false, true, false]
}

test "finds below a damaged header aren't given to the site above it" {
  (header, reason) = each(
    ("site B | Jurassic", Reason.unknown_age("Jurassic")),
    ("site B | Campanian | Danian", Reason.second_age("Danian")),
    ("site B Campanian", Reason.bad_header),
    ("  site B Campanian", Reason.bad_header),
    ("  stie B | Campanian", Reason.bad_header),
    ("site | Campanian", Reason.bad_header),
    ("site B |", Reason.bad_header),
    ("Locality 5: Campanian", Reason.bad_name_or_header("Locality 5: Campanian")),
    ("Quarry #3 | Campanian", Reason.hidden_header),
    ("  stie Quarry #3 | Campanian - Danian | Alberta", Reason.hidden_header),
    // This is what joining two files gives, if the first doesn't end its last line.
    ("  Aus bus  # a tooth | wornsite B | Campanian # roughly", Reason.hidden_header),
  )
  submission = submit("site A | Danian\n{header}\n  Aus bus\nsite C | Santonian\n  Cus dus")
  expect submission.placed() == ["5 Cus C Santonian"]
  expect submission.rejections
    == [Rejection { line: 2, reason }, Rejection { line: 3, reason: :below_bad_header(2) }]
}

test "finds below a header that's commented out aren't given to the site above it" {
  header =
    each("# site B | Campanian", "  ##site B|Campanian", "# site B | Jurassic", "#3 | Campanian")
  submission = submit("site A | Danian\n# site was flooded\n  Aus bus\n{header}\n  Cus dus")
  expect submission.placed() == ["3 Aus A Danian"]
  expect submission.rejections == [Rejection { line: 5, reason: :below_bad_header(4) }]
}

test "finds aren't given to the site above a header that has several slips" {
  header = each(
    "# site B Campanian",
    "# # site B | Jurassic",
    "Quarry #3 | late Campanian",
    "Quarry #3: Campanian",
    "  Site: B",
    "  Pit 5: Campanian",
  )
  submission = submit("site A | Danian\n{header}\n  Aus bus")
  expect submission.placed() == []
  expect submission.rejections.last() == Rejection { line: 3, reason: :below_bad_header(2) }
}

test "a header with any one or two slips still ends the site above it" {
  // The first choice in each list is right, and the others are slips.
  margins: List<Text> = ["", "  ", "\t"]
  comments: List<Text> = ["", "# ", "#", "## ", "# # "]
  keywords: List<Text> = ["site ", "", "Site: ", "site-", "stie ", "Locality "]
  bars: List<Text> = [" | ", " ", ": ", ", ", "\t", " / "]
  ages: List<Text> = [each("Campanian", "Late Cretaceous"), "", "Jurassic", "late Campanian"]
  name = each("B", "Quarry", "Pit 5", "Quarry #3", "Hell creek")

  var headers: List<(Text, Int)> = [("", 0)]
  for choices in [margins, comments, keywords, [name], bars, ages] {
    var longer = List<(Text, Int)>()
    for (start, slips) in headers {
      for at, choice in choices { longer.push((start + choice, slips + min(at, 1))) }
    }

    headers = longer.filter(((_, slips)) => slips <= 2)
  }

  passed_over = headers.map(((header, _)) => header).filter(header => {
    submit("site A | Danian\n{header}\n  Aus bus").finds.any(find => find.site.name == "A")
  })

  expect passed_over == []
}

// What may follow a header's age, any number of times: a sign, and then some words.
table Sign | text: Str | is_bar: Bool {
  bar      | " | "     | true
  tight    | "|"       | true
  hash     | " # "     | false
}

table Words | text: Str              | is_age: Bool {
  nothing   | ""                     | false
  place     | "Montana"              | false
  mention   | "near the Danian"      | false
  misspelt  | "Danain"               | false
  interval  | "Danian"               | true
  the_same  | "CAMPANIAN"            | true
  range     | "Santonian to  Danian" | true
}

test "a header dates its finds just if no later bar has an age after it" (
  notes: List<(Sign, Words)>,
) {
  tail = notes.map(((sign, words)) => "{sign.text}{words.text}").join("")
  submission = submit("site {each("A", "Pit #2", "Danian")} | Campanian{tail}\n  Aus")
  if notes.first_where(((sign, words)) => sign.is_bar and words.is_age) is some((_, second)) {
    expect submission.finds == []
    expect submission.rejections.map(rejection => rejection.reason)
      == [:second_age(second.text), :below_bad_header(1)]
  } else {
    expect submission.finds.map(find => find.site.age.name) == ["Campanian"]
    expect submission.rejections == []
  }
}

test "however a file ends, joining the next one to it gives no find the wrong age" {
  last_line = each("site A | Campanian", "site A | Campanian | Montana", "  Aus bus", "  ", "")
    + each("", " | barren", " # barren", " #3", " # barren | flooded", " |", " #")
  header = each("", "\u{feff}", "  ")
    + "site {each("B", "Pit #2")} | Danian{each("", " | Montana", " # roughly")}"
  submission = submit("site Z | Santonian\n{last_line}{header}\n  Cus dus")
  expect submission.finds.any(find => find.line == 3 and find.site.age.name == "Danian")
    or submission.rejections.has(Rejection { line: 3, reason: :below_bad_header(2) })
}

// Lists each name with dates of its own. Returns false if that table is refused.
fn expect_own_dates(interval_names: [Text]) -> Bool {
  var rows = "name,start_ma,end_ma\n", text = ""
  for at, name in interval_names {
    rows.add("\"{name.replace(`"`, `""`)}\",{at + 1},{at}\n")
    text.add("site A | {name}\n  Aus\n")
  }

  scale = Timescale.parse(rows) catch _ { return false }
  dates = parse("in", text, scale, Renamings.empty(), none).finds
    .map(find => spans.format_ma(find.span().younger))
  expect dates == List.filled_by(interval_names.size, at => "{at}")
  true
}

test "whatever character is in an interval's name, a header gives that interval's dates" {
  var refused = ""
  for code in 0..0x2100 {
    c = Char.of(u32(code)) else panic("it isn't a surrogate")
    if not expect_own_dates(["Bed", "Top", "Bed{c}Top"]) { refused.push_char(c) }
  }

  expect refused == "\n\u{b}\u{c}\r#|\u{85}\u{2028}\u{2029}"
}

table Joint | text: Str {
  space     | " "
  dash      | "-"
  to        | " to "
  hash      | " #"
  bar       | "|"
}

test "in a table whose names are made of one another, a header gives each its own dates" (
  joins: List<(u8, Joint, u8)>,
) {
  var interval_names: List<Text> = ["Bed", "Top"]
  for (first, joint, second) in joins.first_items(6) {
    count = interval_names.size
    interval_names.push_unique(
      "{interval_names[first % count]}{joint.text}{interval_names[second % count]}"
    )
  }

  expect expect_own_dates(interval_names)
    == joins.first_items(6).all(((_, joint, _)) => joint is not :hash | :bar)
}

test "an indented name that can't be used loses only its own line" {
  (name, reason) =
    each(("T. rex", Reason.bad_name("T. rex")), ("Ous ous", Reason.circular_name("Ous ous")))
  submission = submit("site A | Danian\n  {name}\n  Aus bus")
  expect submission.placed() == ["3 Aus A Danian"]
  expect submission.rejections == [Rejection { line: 2, reason }]
}

test "a name that the taxa rule out loses only its own line, whatever its remark" {
  (name, reason) = each(
    ("Tyranosaurus rex", Reason.unlisted("Tyranosaurus")),
    ("Danian", Reason.unlisted("Danian")),
    ("Hadrosauridae bus", Reason.unlisted("Hadrosauridae")),
    ("Manospondylus gen. et sp. indet.", Reason.unlisted("Manospondylus")),
    ("Triceratops gen. et sp. indet.", Reason.genus_as_group("Triceratops")),
    ("Theropoda bus", Reason.group_with_epithet(Species { genus: "Theropoda", epithet: "bus" })),
    (
      "Ceratopsidae bus",
      Reason.group_with_epithet(Species { genus: "Ceratopsidae", epithet: "bus" }),
    ),
  )
  text = "site A | Danian\n  {name}{each("", "  # Campanian | reworked")}\n  Manospondylus gigas"
  submission = submit(text, Taxa.parse(samples.taxa_csv))
  expect submission.placed() == ["3 Tyrannosaurus A Danian"]
  expect submission.rejections == [Rejection { line: 2, reason }]
}

test "remarks and notes cast no doubt, and change no age" {
  submission = submit("site A | Campanian | or Maastrichtian\n# Pit 5: Danian\n  Aus bus  # ?")
  expect submission.placed() == ["3 Aus A Campanian"] and submission.rejections == []
  expect not submission.finds[0].is_doubtful
}

test "a remark may name an age, or have a bar that no age follows" {
  remark = each("# Campanian", "# Campanian | reworked", "# tooth | not Campanian", "#|")
  submission = submit("site A | Danian\n{remark}\n  Aus bus {remark}")
  expect submission.placed() == ["3 Aus A Danian"] and submission.rejections == []
}

test "a remark may be a specimen's number, even with a bar or an age" {
  find = each("  Aus bus #12", "  Aus bus #12 | worn", "  Aus bus #12 from the Campanian")
  submission = submit("site A | Danian\n{find}\n  Sitenia bus")
  expect submission.placed() == ["2 Aus A Danian", "3 Sitenia A Danian"]
  expect submission.rejections == []
}

test "a find after a word processor's line break isn't lost in the remark above" {
  expect submit("site A | Danian\n  Aus bus  # a tooth\u{2028}  Cus dus").placed()
    == ["2 Aus A Danian", "3 Cus A Danian"]
}

test "a name at the margin is told to be indented, even before any header" {
  expect submit(each("Aus bus", "Aus bus #12", "Ous ous", "?Aus", "Theropoda indet."))
    == Submission { rejections: [Rejection { line: 1, reason: :not_indented }] }
}

test "a find needs a header" {
  expect submit("  Aus bus")
    == Submission { rejections: [Rejection { line: 1, reason: :no_header }] }
}

test "any line below a header is a find, a header, a remark or a rejection" (line: Text) {
  if line.chars.any(c => c is '\n'..='\r' | '\u{85}' | '\u{2028}' | '\u{2029}') { return }
  submission = submit("site A | Danian\n{line}")
  is_ignored = unicode.trim(line.trim_prefix("\u{feff}").cut('#').0).is_empty()
  is_header = submit("{line}\n  Aus bus").finds.size == 1
  expect submission.finds.size + submission.rejections.size
    == if is_ignored or is_header { 0 } else { 1 }
}
