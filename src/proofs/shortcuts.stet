// Lemmas about the tree that each genus gets.
part of shortcuts

// Whether `found` is the genus in which the species first has a row of its own.
spec fn is_answer(rows: SpeciesRows, genera: GenusRows, species: Species, found: Text?) -> Bool {
  genus = found else return meets_no_row(rows, genera, species)
  rows.has(Species { ..species, genus })
    and drifts_to(rows, genera, species, Species { ..species, genus })
}

spec fn OwnRows.is_right(self, tree: Tree, genus: Text, genera: GenusRows) -> Bool {
  opaque
  every epithet, number in @numbers {
    is_answer(@rows, genera, Species { genus, epithet }, tree.at(number))
  }
}

spec fn OwnRows.extends(self, tree: Tree, later: Tree, genus: Text) -> Bool {
  opaque
  every epithet, number in @numbers {
    tree.at(number) == if @rows.has(Species { genus, epithet }) { genus } else { later.at(number) }
  }
}

// The tree is right for the member at this position, as far as the circle's last member.
spec fn OwnRows.is_right_so_far(
  self,
  tree: Tree,
  members: [Text],
  at: Int,
  genera: GenusRows,
) -> Bool {
  opaque
  0 <= at <= members.size and every epithet, number in @numbers {
    if tree.at(number) is none {
      every i in at..members.size { not @rows.has(Species { genus: members[i], epithet }) }
    } else {
      at < members.size
        and is_answer(@rows, genera, Species { genus: members[at], epithet }, tree.at(number))
    }
  }
}

proof fn drifts_in(rows: SpeciesRows, genera: GenusRows, species: Species, times: Times) {
  claim drifts_to(rows, genera, species, drifted(rows, genera, species, times.count))
}

pub proof fn stays(rows: SpeciesRows, genera: GenusRows, species: Species) {
  require rows.has(species) or not genera.has(species.genus)
  claim every to: Species { drifts_to(rows, genera, species, to) == (to == species) }
  claim meets_no_row(rows, genera, species) == not rows.has(species)
}

proof fn drifts_a_row_earlier(
  rows: SpeciesRows,
  genera: GenusRows,
  species: Species,
  found: Text?,
) {
  require not rows.has(species), genera.has(species.genus)

  spec next = Species { ..species, genus: genera[species.genus].to }

  require is_answer(rows, genera, next, found)

  claim is_answer(rows, genera, species, found)

  if found is some(genus) {
    prove every times: Times {
      drifts_to(rows, genera, species, drifted(rows, genera, next, times.count))
    } by {
      drifts_in(rows, genera, species, Times { count: max(times.count, 0) + 1 })
    }
  } else {
    prove every times: Times { not rows.has(drifted(rows, genera, species, times.count)) } by {
      never_has_row(rows, genera, next, Times { count: times.count - 1 })
    }
  }
}

proof fn never_has_row(rows: SpeciesRows, genera: GenusRows, species: Species, times: Times) {
  require meets_no_row(rows, genera, species)
  claim not rows.has(drifted(rows, genera, species, times.count))
}

proof fn is_right_a_row_earlier(
  own: OwnRows,
  genera: GenusRows,
  genus: Text,
  later: Tree,
  tree: Tree,
) {
  require genera.has(genus), own.is_right(later, genera[genus].to, genera)
  require own.extends(tree, later, genus)
  claim own.is_right(tree, genus, genera)

  prove every epithet, number in own.numbers {
    is_answer(own.rows, genera, Species { genus, epithet }, tree.at(number))
  } by {
    species = Species { genus, epithet }
    if not own.rows.has(species) {
      drifts_a_row_earlier(own.rows, genera, species, later.at(number))
    }
  }
}

proof fn is_right_further_round(
  own: OwnRows,
  genera: GenusRows,
  circle: Circle<Text>,
  at: Int,
  later: Tree,
  tree: Tree,
) {
  require chains.is_circle(circle, genera), 0 <= at < circle.members.size
  require own.is_right_so_far(later, circle.members, at + 1, genera)
  require own.extends(tree, later, circle.members[at])
  claim own.is_right_so_far(tree, circle.members, at, genera)

  prove every epithet, number in own.numbers {
    tree.at(number) is none
      or is_answer(
        own.rows,
        genera,
        Species { genus: circle.members[at], epithet },
        tree.at(number),
      )
  } by {
    species = Species { genus: circle.members[at], epithet }
    if own.rows.has(species) {
      stays(own.rows, genera, species)
    } else if later.at(number) is not none {
      drifts_a_row_earlier(own.rows, genera, species, later.at(number))
    }
  }
}

proof fn goes_round(
  rows: SpeciesRows,
  genera: GenusRows,
  circle: Circle<Text>,
  epithet: Text,
  at: Int,
  times: Int,
) {
  require chains.is_circle(circle, genera), 0 <= at < circle.members.size
  require every i in 0..circle.members.size {
    not rows.has(Species { genus: circle.members[i], epithet })
  }

  claim not rows.has(drifted(rows, genera, Species { genus: circle.members[at], epithet }, times))
  decreases times

  if times <= 0 { return }
  goes_round(
    rows,
    genera,
    circle,
    epithet,
    if at + 1 < circle.members.size { at + 1 } else { 0 },
    times - 1,
  )
}

proof fn is_right_all_round(own: OwnRows, genera: GenusRows, circle: Circle<Text>, tree: Tree) {
  require chains.is_circle(circle, genera), own.is_right_so_far(tree, circle.members, 0, genera)
  claim own.is_right(tree, circle.members[0], genera)

  prove every epithet, number in own.numbers {
    is_answer(own.rows, genera, Species { genus: circle.members[0], epithet }, tree.at(number))
  } by {
    if tree.at(number) is none {
      prove every times: Times {
        not own.rows.has(
          drifted(own.rows, genera, Species { genus: circle.members[0], epithet }, times.count)
        )
      } by {
        goes_round(own.rows, genera, circle, epithet, 0, times.count)
      }
    }
  }
}

proof fn keeps_epithet(rows: SpeciesRows, genera: GenusRows, species: Species, times: Int) {
  claim drifted(rows, genera, species, times).epithet == species.epithet
}

proof fn skips_rightly(shortcuts: Shortcuts, own: OwnRows, genera: GenusRows, species: Species) {
  require identical(shortcuts.numbers, own.numbers)
  require every genus, tree in shortcuts.ahead { own.is_right(tree, genus, genera) }
  require every genus, _ in genera { shortcuts.ahead.has(genus) }
  claim is_skip(own.rows, genera, species, shortcuts.skip_to_own_row(species))

  if not own.numbers.has(species.epithet) {
    prove every times: Times {
      not own.rows.has(drifted(own.rows, genera, species, times.count))
    } by {
      keeps_epithet(own.rows, genera, species, times.count)
    }
  }
}

proof fn meets_one_row(rows: SpeciesRows, genera: GenusRows, species: Species, a: Int, b: Int) {
  require rows.has(drifted(rows, genera, species, a)), rows.has(drifted(rows, genera, species, b))
  claim drifted(rows, genera, species, a) == drifted(rows, genera, species, b)
  decreases a

  if a > 0 and b > 0 and not rows.has(species) and genera.has(species.genus) {
    meets_one_row(
      rows,
      genera,
      Species { ..species, genus: genera[species.genus].to },
      a - 1,
      b - 1,
    )
  }
}

proof fn has_one_answer(
  rows: SpeciesRows,
  genera: GenusRows,
  species: Species,
  to: Species,
  found: Text?,
) {
  require is_skip(rows, genera, species, to), is_answer(rows, genera, species, found)
  claim to == Species { ..species, genus: found else species.genus }

  prove every a: Times {
    every b: Times {
      first = drifted(rows, genera, species, a.count)
      second = drifted(rows, genera, species, b.count)
      not rows.has(first) or not rows.has(second) or first == second
    }
  } by {
    if rows.has(drifted(rows, genera, species, a.count))
        and rows.has(drifted(rows, genera, species, b.count)) {
      meets_one_row(rows, genera, species, a.count, b.count)
    }
  }
}

// A species skips to the same row before and after a genus's row moves it, or else to none.
pub proof fn skips_alike(
  rows: SpeciesRows,
  genera: GenusRows,
  species: Species,
  to: Species,
  next_to: Species,
) {
  require not rows.has(species), genera.has(species.genus), is_skip(rows, genera, species, to)

  spec next = Species { ..species, genus: genera[species.genus].to }

  require is_skip(rows, genera, next, next_to)

  claim to == if rows.has(next_to) { next_to } else { species }

  prove every times: Times {
    drifted(rows, genera, next, times.count).epithet == species.epithet
  } by {
    keeps_epithet(rows, genera, next, times.count)
  }

  found: Text? = if rows.has(next_to) { next_to.genus } else { none }
  drifts_a_row_earlier(rows, genera, species, found)
  has_one_answer(rows, genera, species, to, found)
}
