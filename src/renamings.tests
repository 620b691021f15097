fn with_rows(rows: Str) -> Renamings { Renamings.parse("old_name,new_name\n{rows}") }

fn Renamings.latest(self, name: Str) -> Text? {
  @latest_name(names.parse_species(name) else panic("a test's names are plain"))?.name()
}

test "a chain is followed to its end, in whatever order its rows come" {
  renamings = with_rows(each("Aus aa,Bus aa\nBus aa,Cus cc", "Bus aa,Cus cc\nAus aa,Bus aa"))
  expect renamings.latest(each("Aus aa", "Bus aa", "Cus cc")) == "Cus cc"
  expect renamings.circles() == []
}

test "renaming one species leaves the rest of its genus alone" {
  expect with_rows("Aus aa,Bus aa").latest("Aus bb") == "Aus bb"
}

test "a species may go back to its genus under another epithet" {
  expect with_rows("Aus aa,Bus aa\nBus aa,Aus bb").latest("Aus aa") == "Aus bb"
}

test "a circle is listed once, without the names that only lead into it" {
  renamings = with_rows("Aus aa,Bus aa\nBus aa,Cus aa\nCus aa,Bus aa\nDus aa,Dus aa")
  expect renamings.circles().map(circle => "{circle.line}: {circle.description()}")
    == ["3: Bus aa -> Cus aa -> Bus aa", "5: Dus aa -> Dus aa"]
  expect renamings.latest(each("Aus aa", "Bus aa", "Cus aa", "Dus aa")) is none
}

test "a row may be repeated, but a species can't have two new names" {
  expect with_rows("Aus aa,Bus aa\nAus aa,Bus aa").latest("Aus aa") == "Bus aa"
  expect with_rows("Aus aa,Bus aa\nAus aa,Cus aa") fails tables.TableError {
    line: 3,
    message: "Aus aa was already renamed Bus aa on line 2",
  }
}

test "a name with a mark of doubt, or with no species, is refused" {
  expect with_rows(each("Aus aa,Bus? aa", "Aus,Bus", "Aus aa,")) fails tables.TableError {
    line: 2,
    ..,
  }
}

// Each of four species is renamed to any of them, or isn't renamed.
test "every table of four species agrees with following it a step at a time" {
  all: List<Text> = ["Aus aa", "Bus aa", "Cus aa", "Dus aa"]
  next: List<Int> = [each(0..5), each(0..5), each(0..5), each(0..5)]
  var rows = ""
  for from, to in next {
    if to < 4 { rows.add("{all[from]},{all[to]}\n") }
  }

  renamings = with_rows(rows)
  for start, name in all {
    var at: Int = start, comes_back = false
    for _ in 0..4 {
      if next[at] == 4 { break }
      at = next[at]
      if at == start { comes_back = true }
    }

    expect renamings.latest(name) == if next[at] == 4 { all[at] } else { none }
    expect renamings.circles().count(circle => circle.names.has(name))
      == if comes_back { 1 } else { 0 }
  }
}
