import ./samples

fn with_rows(rows: Str) -> Taxa { Taxa.parse("name,rank,parent\n{rows}") }

test "a name is matched exactly, and a parent may be listed after its children" {
  taxa = Taxa.parse(samples.taxa_csv)
  expect taxa.rank(each("Tyrannosaurus", "Triceratops", "Myledaphus")) == :genus
  expect taxa.rank(each("Ceratopsidae", "Theropoda", "Dinosauria")) == :group
  expect taxa.rank(each("Tyranosaurus", "tyrannosaurus", "THEROPODA", "")) is none
}

test "only the rank 'genus' makes a genus, in any case" {
  expect with_rows("Aus,{each("genus", "GENUS", " Genus ")},").rank("Aus") == :genus
  expect with_rows("Aus,{each("family", "gneus", "genera", "no rank")},").rank("Aus") == :group
}

test "a rank with anything before or after 'genus' is refused, ahead of a bad parent above it" {
  rank = each("", "ichno", "Sub", "form ", "oo-", "?", "(", "é")
    + each("genus", "GENUS", "geNus")
    + each("", ".", "?", "es", " group", ")")
  if rank.equals_no_case_ascii("genus") { return }
  expect with_rows("Bus,genus,Unlisted\nAus,{rank},") fails tables.TableError {
    line: 3,
    message: "Aus has the rank '{rank}'; write 'genus' or a group's rank",
  }
}

test "a name has to be one that a find could have" {
  name = each("", "aus", "AUS", "A", "Aus bus", "Aus?", "Aus sp.", "(Aus)", "Aüs", "Probably", "Cf")
  expect with_rows("{name},{each("genus", "clade")},") fails tables.TableError {
    line: 2,
    message: "'{name}' isn't just a name of one capitalized word",
  }
}

test "each other mistake is reported at its row" {
  (row, message) = each(
    ("Bus, ,Ausia", "Bus has no rank"),
    ("Bus,subgenus,Ausia", "Bus has the rank 'subgenus'; write 'genus' or a group's rank"),
    ("Bus,genus?,Ausia", "Bus has the rank 'genus?'; write 'genus' or a group's rank"),
    ("Aus,genus,Ausia", "Aus is listed twice"),
    ("Aus,clade,", "Aus is listed twice"),
    ("Busidae,genus,", "Busidae ends like a family, so it can't be a genus"),
    ("Businae,Genus,", "Businae ends like a family, so it can't be a genus"),
    ("Busaceae,genus,", "Busaceae ends like a family, so it can't be a genus"),
    ("Bus,genus,ausia", "the parent of Bus has to be a group, and 'ausia' isn't listed"),
    ("Busia,clade,Aus", "the parent of Busia has to be a group, and Aus is a genus"),
    ("Bus,genus,Bus", "the parent of Bus has to be a group, and Bus is a genus"),
    ("Busia,clade,Busia", "Busia is its own ancestor"),
    ("Bus,genus,\"", "a quote isn't closed, and a row has to be on one line"),
  )
  expect with_rows("Aus,genus,Ausia\n{row}\nAusia,clade,") fails tables.TableError {
    line: 3,
    message,
  }
}

test "the group that's reported is in the circle, and not just below it" {
  expect with_rows(
    "Aus,genus,Ausia\nAusia,clade,Busia\nBusia,clade,Cusia\nCusia,clade,Busia"
  ) fails tables.TableError { line: 4, message: "Busia is its own ancestor" }
}

test "only a listed group is a group" {
  expect Taxa.parse(samples.taxa_csv).group(each("Triceratops", "theropoda", "Aves", "")) is none
}

// Each of four groups has any of them for its parent, or has none.
test "every table of four groups agrees with going up a parent at a time" {
  all: List<Text> = ["Ausia", "Busia", "Cusia", "Dusia"]
  parents: List<Int> = [each(0..5), each(0..5), each(0..5), each(0..5)]
  var rows = "", ancestors = List<List<Int>>()
  for at, parent in parents {
    rows.add("{all[at]},clade,{all.get(parent) else ""}\n")
    var above = List<Int>(), next: Int = parent
    while next < 4 and above.size < 4 {
      above.push(next)
      next = parents[next]
    }

    ancestors.push(above)
  }

  taxa = with_rows(rows) catch tables.TableError(e) {
    at = e.line - 2
    expect ancestors[at].has(at) and e.message == "{all[at]} is its own ancestor"
    return
  }

  for top, name in all {
    expect not ancestors[top].has(top)
    group = taxa.group(name) else panic("it's listed")
    for at, other in all {
      expect group.has(other) == (at == top or ancestors[at].has(top))
    }
  }
}
