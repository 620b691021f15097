test "a species is carried to the first genus in which it has a row" {
  var sunk = Map<Text, Step<Text>>(), rows = Map<Species, Step<Species>>()
  sunk["Aus"] = Step { to: "Bus", line: 1 }
  sunk["Bus"] = Step { to: "Cus", line: 2 }
  for (genus, epithet) in [("Aus", "alba"), ("Bus", "alba"), ("Cus", "rex")] {
    rows[Species { genus, epithet }] = Step { to: Species { genus: "Xus", epithet }, line: 3 }
  }

  shortcuts = Shortcuts(rows, chains.follow_all(sunk))
  (genus, epithet, stop) = each(
    ("Aus", "alba", "Aus"),
    ("Bus", "alba", "Bus"),
    ("Aus", "rex", "Cus"),
    ("Bus", "rex", "Cus"),
    ("Aus", "nova", "Aus"),
  )
  expect shortcuts.carry_to_own_row(Species { genus, epithet }) == Species { genus: stop, epithet }
}

// Each of four genera is sunk into any of them, or isn't sunk. Each epithet has rows in a different
// set of the genera, and between them they have every set.
test "every table of four genera agrees with going a row at a time" {
  all: List<Text> = ["Aus", "Bus", "Cus", "Dus"]
  next: List<Int> = [each(0..5), each(0..5), each(0..5), each(0..5)]
  var genera = Map<Text, Step<Text>>(), rows = Map<Species, Step<Species>>()
  for from, to in next {
    if to < 4 { genera[all[from]] = Step { to: all[to], line: 1 } }
    for set in 0..16 {
      species = Species { genus: all[from], epithet: "e{set}" }
      if (set >> from) % 2 == 1 { rows[species] = Step { to: species, line: 1 } }
    }
  }

  shortcuts = Shortcuts(rows, chains.follow_all(genera))
  for start, genus in all {
    var trail: List<Int> = [start]
    while trail.size < 4 and next[trail[trail.size - 1]] < 4 {
      trail.push(next[trail[trail.size - 1]])
    }

    for set in 0..16 {
      stop = trail.first_where(at => (set >> at) % 2 == 1) else start
      expect shortcuts.carry_to_own_row(Species { genus, epithet: "e{set}" })
        == Species { genus: all[stop], epithet: "e{set}" }
    }
  }
}
