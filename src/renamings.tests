fn with_rows(rows: Str) -> Renamings { Renamings.parse("old_name,new_name\n{rows}") }

fn Renamings.latest(self, name: Str) -> Text? {
  some(:species(species)) = names.parse_plain(name) else panic("a test's names are plain species")
  @latest_name(species)?.name()
}

test "a chain is followed to its end, in whatever order its rows come" {
  renamings = with_rows(each("Aus aa,Bus aa\nBus aa,Cus cc", "Bus aa,Cus cc\nAus aa,Bus aa"))
  expect renamings.latest(each("Aus aa", "Bus aa", "Cus cc")) == "Cus cc"
  expect renamings.circles() == []
}

test "renaming one species leaves the rest of its genus alone" {
  expect with_rows("Aus aa,Bus aa").latest("Aus bb") == "Aus bb"
}

test "a species may go back to its genus under another epithet" {
  expect with_rows("Aus aa,Bus aa\nBus aa,Aus bb").latest("Aus aa") == "Aus bb"
}

test "a circle is listed once, without the names that only lead into it" {
  renamings = with_rows("Aus aa,Bus aa\nBus aa,Cus aa\nCus aa,Bus aa\nDus aa,Dus aa")
  expect renamings.circles().map(circle => "{circle.line}: {circle.description()}")
    == ["3: Bus aa -> Cus aa -> Bus aa", "5: Dus aa -> Dus aa"]
  expect renamings.latest(each("Aus aa", "Bus aa", "Cus aa", "Dus aa")) is none
}

test "a row may be repeated, but a species can't have two new names" {
  expect with_rows("Aus aa,Bus aa\nAus aa,Bus aa").latest("Aus aa") == "Bus aa"
  expect with_rows("Aus aa,Bus aa\nAus aa,Cus aa") fails tables.TableError {
    line: 3,
    message: "Aus aa was already renamed Bus aa on line 2",
  }
}

test "a name with a mark of doubt, or that's blank or a family, is refused" {
  row = each(
    "Aus aa,Bus? aa",
    "Aus aa,",
    "Aus,",
    "Aus?,Bus",
    "Aus,Bus sp.",
    "Aus,Cf",
    "Aus,Busidae",
  )
  expect with_rows(row) fails tables.TableError { line: 2, .. }
}

test "a genus can't be paired with a species" {
  expect with_rows(each("Aus,Bus aa", "Aus aa,Bus")) fails tables.TableError {
    line: 2,
    message: "a row needs a genus on both sides, or a species on both sides",
  }
}

test "a genus's row may be repeated, but a genus can't have two new names" {
  expect with_rows("Aus,Bus\nAus,Bus").latest_genus("Aus") == "Bus"
  expect with_rows("Aus,Bus\nAus aa,Cus aa\nAus,Cus") fails tables.TableError {
    line: 4,
    message: "Aus was already renamed Bus on line 2",
  }
}

fn circles_of(rows: Str) -> List<Text> {
  with_rows(rows).circles().map(circle => "{circle.line}: {circle.description()}")
}

test "a circle of genera is listed once, however many species are led into it" {
  expect circles_of("Xus aa,Aus aa\nXus bb,Bus bb\nAus,Bus\nBus,Aus\nCus,Cus")
    == ["4: Aus -> Bus -> Aus", "6: Cus -> Cus"]
}

test "a species may have a circle of its own inside a circle of genera" {
  expect circles_of("Aus aa,Bus aa\nAus,Bus\nBus,Aus")
    == ["3: Aus -> Bus -> Aus", "2: Aus aa -> Bus aa -> Aus aa"]
}

test "a long run of sunk genera is cut short in a circle's message" {
  genera = "ABCDEFGHIJKL".chars.map(letter => "{letter}us")
  (last, rest) = each((10, ""), (11, "... -> "))
  var rows = "{genera[last]} aa,Aus aa\n"
  for at in 0..last { rows.add("{genera[at]},{genera[at + 1]}\n") }
  first_ten = genera[..10].map(genus => "{genus} aa -> ").join("")
  expect circles_of(rows) == ["2: {genera[last]} aa -> {first_ten}{rest}{genera[last]} aa"]
}

// Each of four species is renamed to any of them, or isn't renamed.
test "every table of four species agrees with following it a step at a time" {
  all: List<Text> = ["Aus aa", "Bus aa", "Cus aa", "Dus aa"]
  next: List<Int> = [each(0..5), each(0..5), each(0..5), each(0..5)]
  var rows = ""
  for from, to in next {
    if to < 4 { rows.add("{all[from]},{all[to]}\n") }
  }

  renamings = with_rows(rows)
  for start, name in all {
    var at: Int = start, comes_back = false
    for _ in 0..4 {
      if next[at] == 4 { break }
      at = next[at]
      if at == start { comes_back = true }
    }

    expect renamings.latest(name) == if next[at] == 4 { all[at] } else { none }
    expect renamings.circles().count(circle => circle.names.has(name))
      == if comes_back { 1 } else { 0 }
  }
}

// The names are three genera, each alone and with two epithets.
type Place = Int where 0 <= it <= 2
type Row = genus(from: Place, to: Place) | species(from: (Place, Bool), to: (Place, Bool))

fn genus_at(place: Place) -> Text { ["Aus", "Bus", "Cus"][place] }

fn species_at(place: (Place, Bool)) -> Text {
  genus_at(place.0) + if place.1 { " aa" } else { " bb" }
}

// The name and the next nine, which are enough to go round any circle.
fn trail_of(name: Str, moves: Map<Text, Text>) -> List<Text> {
  var trail: List<Text> = [name]
  while trail.size < 10 {
    last = trail[trail.size - 1]
    trail.push(moves.get(last) else moves.get(last[..3]).map(genus => genus + last[3..]) else break)
  }

  trail
}

fn expect_as_stepped(rows: [Row]) {
  var moves = Map<Text, Text>()
  for row in rows {
    match row {
      :genus(from, to) => moves[genus_at(from)] = genus_at(to)
      :species(from, to) => moves[species_at(from)] = species_at(to)
    }
  }

  renamings = with_rows(moves.map((from, to) => "{from},{to}\n").join(""))
  circles = renamings.circles()
  for place in 0..3 {
    for name in [genus_at(place), species_at((place, true)), species_at((place, false))] {
      trail = trail_of(name, moves)
      latest = if name.has(' ') { renamings.latest(name) } else { renamings.latest_genus(name) }
      expect latest == if trail.size < 10 { trail[trail.size - 1] } else { none }

      // A species that only goes round with its genus has no circle of its own.
      has_circle = trail[1..].has(name) and trail.any(other => moves.has(other))
      expect circles.count(circle => circle.names.has(name)) == if has_circle { 1 } else { 0 }
    }
  }

  for circle in circles {
    expect circle.description()
      == trail_of(circle.names[0], moves)[..circle.names.size + 1].join(" -> ")
    expect Set.of(circle.names).size == circle.names.size
    expect moves.position(circle.names[0]) == circle.line - 2
  }
}

test "any table with both kinds of row agrees with following it a step at a time" (
  rows: List<Row>,
) {
  expect_as_stepped(rows)
}

test "every table of three genera and two species agrees with following it a step at a time" {
  var genus_rows = List<Row>()
  for from, to in [each(0..4), each(0..4), each(0..4)] {
    if to < 3 { genus_rows.push(:genus(from, to)) }
  }

  all = [0, 1, 2].flat_map(place => [(place, true), (place, false)])
  for first_to in all {
    for second in all {
      for second_to in all {
        expect_as_stepped(genus_rows + [:species((0, true), first_to), :species(second, second_to)])
      }
    }
  }
}
